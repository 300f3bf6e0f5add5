# Reviews

## 2027-01-06, at 559f4d9

I found one bug. The cases below use TICKET.md's methods and actions, and were run on the built server.

### Bug: renaming a device and then undoing it lets one laptop count as two

1. Ann has `password` with no device and `totp` on `phone`. She opens a session on `laptop`, and passes
   the password on `laptop`.
2. She renames `phone` to `laptop` by mistake, and at once renames `laptop` back to `phone`. Both give
   204, and her list of enrollments is exactly as it was.
3. She enrolls `key` on `laptop`, as its passkey, and passes it on `laptop`. The app asks about `export`.

**The right answer** is `step_up`, naming `totp` on `phone`, as it is without step 2. Both checks were
made on the laptop and reported as `laptop`, and SPEC.md says that two checks through one physical device
never count as independent (NOTES.md's rule 2).

**The program** answered `allow`, and redeeming gave 204. After step 2, `GET /sessions/:id` shows both
the session and its password check on `phone`, where neither has ever been.

It shows in two other ways:
- **She has to prove herself again.** In place of step 3, she passes `totp` on `phone`. `export` should
  be `allow`, as it is without step 2 (the ticket's must-hold 1). It's `deny` until she types her
  password again, which the answer doesn't ask for.
- **Enrolling afresh, which NOTES.md gives as the way to part two devices, is no safer.** Ann also has
  `key` on `fob`, and her session and password check are on `phone`. She renames `phone` to `fob`, removes
  `totp` and enrolls it on `phone` again. `export` should name `key`. It names `totp` on `phone`, and
  then gives `allow` on two checks from that phone.

README.md and NOTES.md say that two devices with one name become one, so that a user may be asked for
more. Neither says that she can then be allowed on less.

### For the owner to decide

README.md or NOTES.md names all but the last two. I saw each one, and each could hurt a user.
1. **A check that's under way during a rename lets one phone count as two.** Ann's session is on `phone`,
   and `payee` asks for her password there. She renames it `work-phone`. The verifier reports the password
   on `phone`, as it was asked for, and gets 204. Asking again names `totp` on `work-phone`, and then gives
   `allow`, which can be redeemed. Callers are told to stop using the old name, but the service doesn't
   tell a verifier of a rename. Should the old name be refused for a while?
2. **A rename to a name that's in use can end an elevation,** despite must-hold 1. Ann has just `password`
   and `totp`, and a session on `laptop`. She has confirmed `payee` with `totp`, and only her password is
   left. Renaming `phone` to `laptop` gives 204, and asking again gives `deny` and ends the elevation.
   `laptop` isn't in her list of enrollments, so an app that checks the list can't warn her. Should such a
   rename always be refused?
3. **A new phone inherits the old one's `without`.** She says that she can't use `phone`, removes it, and
   renames her new phone to `phone`. That elevation goes from `step_up` to `blocked`.
4. **Typing a password on a third device can cost trust.** In a laptop session, a password on `tablet`
   and `totp` on `phone` give `allow`. After the password is typed on `phone` too, it's `step_up`.
5. **Large questions can hold up other work.** With eleven sessions of 100 largest questions whose
   `without` names a device, renaming it got 413. About 1,340 such questions filled a 128 MB server.
   Removals still worked, but reports and lifting a lock got 507 if they had an idempotency key.
6. **A key gets 100,000 idempotency keys a day,** by the server library's default. After that, the
   verifier's reports that had one got 429, so those failures weren't counted. Reports with none still
   worked. Is that enough for a busy verifier?
7. **Removing a locked enrollment and adding it again** gives one with no failures and no lock.

### What I tried that held
- 150 random histories of 80 steps, each run for two users, of whom one kept renaming devices to free
  names, including ones that another device had had. Over 2,206 renames, every answer was the same for both.
- Racing renames and redemptions, ten kills in a stream of renames, repeats under one idempotency key,
  strangers and wrong roles. Removing an enrollment, a method or a key after a rename canceled its grant.
- Data saved by the builds at 6ee076e and e606afa, with a lock, a live grant, a pair from before rule 9
  and a session of over 100 elevations. It opened, was renamed and outlasted a restart.
- Odd users' ids, devices' names and details, and over 40 bodies and content types for asking again.
- The largest decisions took up to 0.13 s, and a rename for a user with 500,000 elevations took 0.6 s.

I didn't try setting the clock back, or a full disk.

### What README.md calls proved
The claims and stored rules about a rename share `Renaming.elevation` with the code. In a scratch copy I
had it drop every confirmation, and then had it turn a used elevation back into a pending one. Each time,
all 123 claims were still proved, though README.md said that the proofs rule both out. A test in
src/devices.tests fails for each.
