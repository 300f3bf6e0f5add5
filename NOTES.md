# Notes

## Open questions about the spec
None.

## Rules that must always hold
1. Nothing is allowed in my name on less proof than the action demands, or on proof that has gone stale.
2. Two checks that I made through one device never count as two.
3. I'm never asked for more bother than the action needs of the methods that I can use now, nor blocked
   when those would do, nor denied when all of my methods would. There's a limit for a method with no
   device, such as a password. It's asked for only on my session's device, so I can be denied, blocked
   or asked for more, where typing it on another would have done. Once it's reported there, it counts
   there, until I type it on a third.
4. My elevation works once, and only for my session, that action and exactly those details.
5. Once a method is removed, nothing that was proved with it works, and no key that was issued before
   then can vouch for it, even if it's defined again.
6. Only an administrator sets the policy, and only a verifier of a method can say that I passed it.
7. No question takes my session past 100 elevations, or ends one of another session.
8. An elevation that ended to make room never works again.
9. I'm never enrolled in a method that I already have, unless the two are on different named devices.
10. However many sessions a guesser opens, once my enrollment is locked no check with it is accepted
    until the lock ends or is lifted.
11. A failure, a lock or `without` never lowers what an action demands, and never takes away trust that
    I have.
12. I'm never asked for a check that's locked, or that I said I can't make.
13. Renaming my device never makes me prove myself again, and never lifts a lock.
14. Renaming my device changes nothing for any other user.
15. Renaming my device, or undoing that, never lets it count as two, or two of mine as one. That takes
    each name to stand for just one device (README.md).
16. Nothing is allowed in my name on a weaker confirmation than the action demands.
17. A GET saves nothing.

## Other rules that a user would notice
- Revoking a verifier's key cancels the checks that it reported, so rotating one makes users prove
  themselves again.
- An edit to a method or an action applies at once, to checks that were already passed and to
  elevations that are granted but unused. Undoing the edit makes such an elevation usable again.
- A granted elevation is judged as of its grant, so fading doesn't cancel it during its one minute. It
  rests only on the checks that it needed, and is canceled with any of them, even if others would do.
- A session that was saved with over 100 elevations keeps them until its next question that isn't
  denied or refused. That one brings it down to 100, ending them in the usual order.
- An answer's `expires_at` is the end of its session, if that comes before its time is up.
- Trust can fade while a user is passing the checks that were named. Asking again then names what's
  still missing. A `deny` ends the elevation.
- A method with no device is asked for on the session's, so a `without` that has that device rules it
  out. An entry that matches nothing is kept, and applies if the user then enrolls on that device.
- A `without` of null is the same as none. Asking again gets 400 for a body that isn't a JSON object,
  has any other field or has a bad `without`, even if the elevation is granted. A blank body is no body.
- A rename reaches all that the user has on record under the old name: the device that a session runs on,
  checks and confirmations (a password's too), and each elevation's `without`. Rules 2 and 12 need that.
  A `without` that already has the new name applies to the device from then on.
- Undoing a rename leaves the mistaken name as an old one. If that's the name of a device that wasn't in
  use at the time, no session opens on it until the user enrolls on it.
- An old name in a `without` that's sent after the rename matches nothing, and isn't refused.
- A rename rewrites the sessions and elevations that name the device in one change. If they come to over
  64 MiB, as six sessions full of the largest questions do, or 50,000 with eight checks each, it's refused
  and nothing changes. It works once enough of them have expired, or the app has ended them.
- A check keeps its device's name in use until it's canceled or replaced, or its session ends, even if
  it has faded, since an edit can revive it. A `without` keeps no name in use.
- A `confirmation_strength` of null is the same as none. An edit replaces the whole action, so one that
  leaves it out lets any method confirm.
- `retry_at` can be after the elevation or its session has ended, and then the app has to ask afresh.
- An edit replaces the whole method, so one that leaves out `max_failures` and `lock_seconds` stops new
  locks.
- **A small step back of the clock** makes time stand still. While the clock is up to a minute behind the
  last change that was saved, everything goes by that change's time. So fresh checks keep their worth, grants
  can be redeemed, and nothing fades or expires until the clock catches up. A larger step is followed at
  once, and so is a small one after a restart. Where these notes set the clock back, they mean those.
- A session, a verifier's view of an elevation and a listed lock are shown as of the time that a question
  would go by. To learn it they wait their turn with writes, so a slow disk delays them. While the disk is
  failing they go by the machine's clock. Their three routes get 405 for HEAD, and are logged as writes are.
- Setting the clock back lengthens a lock, and can bring back one that had run out, if nothing has been
  reported or lifted for that enrollment since.
- Lifting the lock of an enrollment whose method was removed gets 404, since it's no longer listed.
- For each enrollment, a session keeps the latest check on its own device and the latest on any other,
  and an elevation keeps its confirmations in the same way. A confirmation is a session's check too.
- A check's time is when it was reported. It's worth nothing while the clock is set back before that,
  and a grant is refused as `canceled` in the same way.
- Details match whatever their members' order, spacing or escapes, but `1` and `1.0` differ. A
  mismatch doesn't use the elevation up.
- Asking, granting and redeeming ignore `idempotency-key`. If the reply to a redemption is lost, the
  retry gets `already_used`, and the app has to ask again. Other writes honor the header, so a
  failure that's repeated under one key counts once. A repeat of a check that was accepted before a lock
  gets its first 204, and records nothing.
- Removing a method rewrites its keys in one change. If they come to over 64 MiB, which takes about a
  thousand of the largest, it's refused and nothing changes until some of them are revoked.
- A saved key keeps a name whose method was removed before rule 5 covered keys. Revoke it to cut it off.
- Names of methods, actions, keys and devices are 1 to 100 of `a-z 0-9 . _ : -`, and start with a letter
  or a digit. A user's id is 1 to 200 bytes with no slash, and is compared exactly. One that
  can't go in a path can't be enrolled, so opening a session for it gets 400. That's one with an ASCII
  control character, or with `.` or `..` as the whole of it or as a part that `;` or `\` sets off, or
  just the character U+FFFD. A session that was already saved for such an id lasts until it ends.
- The service is for one organization: every app's key reaches every user and session.

### Settled by the owner
- **Fading.** A check keeps its full strength for the first half of its shelf life, and then falls in
  a straight line to nothing. So the first of two requested checks is still strong after the second.
- **A password's device** is whichever the verifier reports. So a password typed on a phone and a code
  from that phone count as one check, and a user who has only that phone can't meet a demand for two
  kinds.
- **Confirming.** An elevation's details are fixed when the action is asked about. By default, any
  trust that the session has can back them. An action can also demand that the user pass a check for
  those very details.
- **Removing a method.** An administrator can remove it for everyone, and an app can remove one user's
  enrollment. Both cancel trust.
- **"Few"** is at most 8 enrollments for a user, so every combination can be compared.
- **A password is asked for only on the session's device.** So a user with a password and a laptop's
  passkey is denied two kinds on that laptop.
- **The machine's clock is trusted.** Setting it back makes faded checks young again, and lengthens
  sessions and pending elevations. A check or a grant that it's set back before counts again when the
  clock gets there.
- **An edit can add trust to a check that was already passed.** A longer shelf life revives a check
  that had run out, and a new strength or kind applies to old checks.
- **Any verifier with a method left may see an elevation's details,** if it has the id, which can't be
  guessed.
- **One method on two named devices counts twice,** as two security keys should.
- **A pair of enrollments that was saved before rule 9** counts twice until the app removes one.
- **There's no quota** but a session's 100 elevations. Decisions take turns with all other writes.
