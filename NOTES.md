# Notes

## Open questions about the spec
None.

## Rules that must always hold
1. Nothing is allowed in my name on less proof or a weaker confirmation than the action demands, or on
   proof that has gone stale.
2. Two checks that I made through one device never count as two. Renaming a device, or undoing that, never
   lets it count as two, or two of mine as one, so long as each name stands for just one device.
3. I'm asked only for checks that aren't locked and that I haven't said I can't make, and for no more bother
   than the action needs of those. I'm never blocked when those would do, nor denied when all of my methods
   would. There's a limit for a method with no device, such as a password. It's asked for only on my
   session's device, so I can be denied, blocked or asked for more, where typing it on another would have done.
4. My elevation works once, and only for my session, that action and exactly those details.
5. Once a method is removed, nothing that was proved with it works, and no key that was issued before
   then can vouch for it, even if it's defined again.
6. Only an administrator sets the policy, and only a verifier of a method can say that I passed it.
7. No question takes my session past 100 elevations, or ends one of another session. One that ended to make
   room never works again.
8. I'm never enrolled in a method that I already have, unless the two are on different named devices.
9. However many sessions a guesser opens, once my enrollment is locked no check with it is accepted
   until the lock ends or is lifted.
10. A failure, a lock or `without` never lowers what an action demands, and never takes away trust that
    I have.
11. Renaming my device never makes me prove myself again, never lifts a lock, and changes nothing for any
    other user.
12. A GET saves nothing.

## Other rules that a user would notice

### Policy
- An edit replaces the whole method or action. So leaving out `max_failures` and `lock_seconds` stops new
  locks, and leaving out `confirmation_strength`, or making it null, lets any method confirm.
- An edit applies at once, to checks that were already passed and to grants that are unused. It can add
  trust, as when a longer shelf life revives a check that had run out.
- A grant that an edit canceled is usable again if the edit is undone. So is one whose action is removed and
  then defined again.

### Checks and elevations
- For each enrollment, a session keeps the latest check on its own device and the latest on any other. So
  a password that was typed on a second device stops counting there once it's typed on a third. An elevation
  keeps its confirmations in the same way, and a confirmation is a session's check too.
- Trust can fade while a user is passing the checks that were named. Asking again then names what's
  still missing.
- Fading doesn't cancel a grant during its minute. It's canceled with any of the checks that it rests on,
  even if others would do.
- An elevation's details are fixed when it's asked about. `1` and `1.0` differ in them, and a mismatch
  doesn't use the elevation up.
- `retry_at` can be after the elevation or its session has ended, and then the app has to ask afresh.
- If the reply to a redemption is lost, the retry gets `already_used`, and the app has to ask afresh.
- A check that was accepted before a lock, and is repeated under its idempotency key, gets its first 204 and
  records nothing.

### `without`
- One that has the session's device rules out a method with no device, since that's where it's asked for.
- An entry that matches nothing is kept, and applies once a device has that name, whether by enrolling or by
  a rename. An old name that's sent after a rename is such an entry.
- A `without` of null is the same as none. Asking again gets 400 for a body that isn't a JSON object,
  has any other field or has a bad `without`, even if the elevation is granted. A blank body is no body.

### Devices and users
- Undoing a rename leaves the mistaken name as an old one. If that's the name of a device that wasn't in
  use at the time, no session opens on it until the user enrolls on it.
- A check keeps its device's name in use even once it has faded, since an edit can revive it. A `without`
  keeps no name in use.
- Lifting the lock of an enrollment that's no longer listed gets 404.
- A user's id that can't go in a path can't be enrolled, so opening a session for it gets 400. That's one
  with an ASCII control character, or with `.` or `..` as the whole of it or as a part that `;` or `\` sets
  off, or just the character U+FFFD.

### Access and size
- The service is for one organization, so every app's key reaches every user and session. Any verifier with
  a method left may see an elevation's details if it has the id, which can't be guessed.
- Decisions take turns with all other writes.
- A change that rewrites over 64 MiB is refused, and changes nothing. A rename does so if its device is named
  in six sessions full of the largest questions, or in 50,000 with eight checks each, and works once enough
  have ended. Removing a method does so if about a thousand of the largest keys list it, and works once
  enough are revoked.

### The clock
- A small step back makes time stand still. While the clock is up to a minute behind the last change that
  was saved, everything goes by that change's time, so nothing fades or expires until the clock catches up.
- A larger step back is followed at once, and so is a small one after a restart. It makes faded checks young
  again, and lengthens sessions, pending elevations and locks. It can bring back a lock that had run out, if
  nothing has been reported or lifted for that enrollment since.
- A check's time is when it was reported. While the clock is set back before that it's worth nothing, and a
  grant is refused as `canceled` in the same way. Both count again when the clock gets there.
- Showing a session, an elevation or a list with a lock waits its turn with writes to learn the time, so a
  slow disk delays it. While the disk is failing it goes by the machine's clock. Those three routes get 405
  for HEAD, and are logged as writes are.

### Data that was saved before a rule
- A session with over 100 elevations keeps them until its next question that isn't denied or refused. That
  one brings it down to 100, ending them in the usual order.
- A key keeps a name whose method was removed before rule 5 covered keys. Revoke it to cut it off.
- The proof that a canceled check never counts again leaves out removals from before ids were retired.
- A pair of enrollments that breaks rule 8 counts twice until the app removes one.
- A session whose user's id can't go in a path lasts until it ends.
