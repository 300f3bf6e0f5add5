# Reviews

## 2027-01-06, at 559f4d9

I found one bug. The cases below use TICKET.md's methods and actions, and were run on the built server.

### Bug: renaming a device and then undoing it lets one laptop count as two

1. Ann has `password` with no device and `totp` on `phone`. She opens a session on `laptop`, and passes
   the password on `laptop`.
2. She renames `phone` to `laptop` by mistake, and at once renames `laptop` back to `phone`. Both give
   204, and her list of enrollments is exactly as it was.
3. She enrolls `key` on `laptop`, as its passkey, and passes it on `laptop`. The app asks about `export`.

**The right answer** is `step_up`, naming `totp` on `phone`, as it is without step 2. Both checks were
made on the laptop and reported as `laptop`, and SPEC.md says that two checks through one physical device
never count as independent (NOTES.md's rule 2).

**The program** answered `allow`, and redeeming gave 204. After step 2, `GET /sessions/:id` shows both
the session and its password check on `phone`, where neither has ever been.

It shows in two other ways:
- **She has to prove herself again.** In place of step 3, she passes `totp` on `phone`. `export` should
  be `allow`, as it is without step 2 (the ticket's must-hold 1). It's `deny` until she types her
  password again, which the answer doesn't ask for.
- **Enrolling afresh, which NOTES.md gives as the way to part two devices, is no safer.** Ann also has
  `key` on `fob`, and her session and password check are on `phone`. She renames `phone` to `fob`, removes
  `totp` and enrolls it on `phone` again. `export` should name `key`. It names `totp` on `phone`, and
  then gives `allow` on two checks from that phone.

README.md and NOTES.md say that two devices with one name become one, so that a user may be asked for
more. Neither says that she can then be allowed on less.

### For the owner to decide

README.md or NOTES.md names all but the last two. I saw each one, and each could hurt a user.
1. **A check that's under way during a rename lets one phone count as two.** Ann's session is on `phone`,
   and `payee` asks for her password there. She renames it `work-phone`. The verifier reports the password
   on `phone`, as it was asked for, and gets 204. Asking again names `totp` on `work-phone`, and then gives
   `allow`, which can be redeemed. Callers are told to stop using the old name, but the service doesn't
   tell a verifier of a rename. Should the old name be refused for a while?
2. **A rename to a name that's in use can end an elevation,** despite must-hold 1. Ann has just `password`
   and `totp`, and a session on `laptop`. She has confirmed `payee` with `totp`, and only her password is
   left. Renaming `phone` to `laptop` gives 204, and asking again gives `deny` and ends the elevation.
   `laptop` isn't in her list of enrollments, so an app that checks the list can't warn her. Should such a
   rename always be refused?
3. **A new phone inherits the old one's `without`.** She says that she can't use `phone`, removes it, and
   renames her new phone to `phone`. That elevation goes from `step_up` to `blocked`.
4. **Typing a password on a third device can cost trust.** In a laptop session, a password on `tablet`
   and `totp` on `phone` give `allow`. After the password is typed on `phone` too, it's `step_up`.
5. **Large questions can hold up other work.** With eleven sessions of 100 largest questions whose
   `without` names a device, renaming it got 413. About 1,340 such questions filled a 128 MB server.
   Removals still worked, but reports and lifting a lock got 507 if they had an idempotency key.
6. **A key gets 100,000 idempotency keys a day,** by the server library's default. After that, the
   verifier's reports that had one got 429, so those failures weren't counted. Reports with none still
   worked. Is that enough for a busy verifier?
7. **Removing a locked enrollment and adding it again** gives one with no failures and no lock.

### What I tried that held
- 150 random histories of 80 steps, each run for two users, of whom one kept renaming devices to free
  names, including ones that another device had had. Over 2,206 renames, every answer was the same for both.
- Racing renames and redemptions, ten kills in a stream of renames, repeats under one idempotency key,
  strangers and wrong roles. Removing an enrollment, a method or a key after a rename canceled its grant.
- Data saved by the builds at 6ee076e and e606afa, with a lock, a live grant, a pair from before rule 9
  and a session of over 100 elevations. It opened, was renamed and outlasted a restart.
- Odd users' ids, devices' names and details, and over 40 bodies and content types for asking again.
- The largest decisions took up to 0.13 s, and a rename for a user with 500,000 elevations took 0.6 s.

I didn't try setting the clock back, or a full disk.

### What README.md calls proved
The claims and stored rules about a rename share `Renaming.elevation` with the code. In a scratch copy I
had it drop every confirmation, and then had it turn a used elevation back into a pending one. Each time,
all 123 claims were still proved, though README.md said that the proofs rule both out. A test in
src/devices.tests fails for each.

## 2027-01-07, at 13bd00a

I looked where the last review didn't, and found one small bug. **The last review's bug is still there.**
The cases use TICKET.md's methods and actions unless they say otherwise. Those that move the clock or
fill the disk ran the unchanged server in scenario tests, and the rest ran on the built server.

### Bug (small): after the clock steps back a few seconds, a session shows no trust but is allowed

1. Ann passes her password on `laptop` and `totp` on `phone`, and is granted `export`.
2. The machine's clock is set back 5 s, as a time service might do. 50 s gives the same.
3. The app reads her session, asks about `export` afresh, and redeems the grant from step 1.

**The right answer** is worths of 0 and 0, `step_up` and 409 `canceled`. NOTES.md says that a check is
worth nothing while the clock is set back before it, and that a grant is refused in the same way. The
program does answer so after a step of 70 s, or after one of 50 s and a restart.

**The program** showed worths of 0 and 0, but answered `allow`, and redeeming gave 204. A `totp` check
that was reported 2 s after the step was shown as worth 0 too, where README.md gives it its full 40.
Her checks really were fresh, so the owner may prefer the `allow`. Then it's the worths and NOTES.md
that are wrong.

### For the owner to decide

I saw each one, and each could hurt a user.
1. **A rename to a free name can also let one phone count as two,** if two phones shared the old name.
   Ann's `totp` is on her work phone, as `phone`. Her own phone is `phone` too, and has her session and her
   password check. She renames `phone` to `work-phone` to tell them apart, and that session and check go
   with it. She enrolls `key` on her own phone, still `phone`, and passes it. `export` gives `allow` and is
   redeemed, on two checks from her own phone. Refusing renames to names that are in use wouldn't stop
   this. README.md asks for one name for each device. Should it also ask for one device for each name?
2. **The weakest method can confirm the riskiest action.** In a session that has passed the password and
   `totp`, `payee` asks only for the password. So a hijacker who knows it changes the payee without her
   phone. With a method of strength 1 and nuisance 1 on a third device, it asks only for that, and then
   allows. Should an action be able to say how strong its confirmation has to be?
3. **Revoking an app's key leaves what it did.** The enrollments and sessions that a leaked key added
   still take checks, and the API doesn't show which key added them.
4. **A clock that was fast leaves long locks.** A five-minute lock that began while it was 30 days fast
   still held a day after it was put right. NOTES.md names this, and an app has to lift each such lock.
5. **`retry_at` can be too early.** With two methods locked and a passed check that faded meanwhile, a
   user was told to wait 3 s, and was then blocked for ten minutes more. NOTES.md and README.md allow it.
6. **`/healthz` says 200 while the disk is full or failing.** Reports and redemptions get 507 or 503 then,
   so no failure is counted. A verifier that still tells users whether they guessed right has no limit.
7. **A journal that's cut short after a kill can undo a removal.** With its last 60 bytes gone, the server
   logged that it dropped a torn line, and started with the removed enrollment listed again. This is the
   store's way. Cutting off half, or cutting at all after a clean stop, made it refuse to start.

### What I tried that held
- With no free disk space, removing an enrollment, a session or a method worked, canceled its grants and
  outlasted a power loss. When no write at all could be saved, each was refused and nothing changed.
- With memory full, every kind of removal worked, with an idempotency key or without, and the server
  restarted. Failures with no such key were counted, and locked.
- 600 removals, revocations and weakened methods, each followed at once by reads, questions and
  redemptions on eight other connections. None saw the old trust.
- A clock that ran 30 days fast and was put right over a power loss. Enrolling, renaming and asking
  went on, and an elevation still worked once.
- One idempotency key on two routes, two sessions and two apps, from eight callers at once, and after a
  kill. A second server on the same data, data reached through a link, and a flipped bit in it.
- Details that are 100 levels deep, have huge numbers or differ only in escapes, through the verifier's
  view to redeeming. Repeated fields, and policies with fractions, strings or nulls for numbers.
- Twenty largest decisions with demands that most combinations meet took up to 0.07 s. 148,000 sessions
  that expired while the server was down didn't slow its start. A 64 MB server kept up with 3,200
  two-second sessions a second. At about 7,000 it gave some 507s, and recovered by itself.
