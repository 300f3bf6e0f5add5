# Fresh Proof for Risky Actions

An HTTP service that lets a session's trust fade over time, and picks the least bothersome extra
checks that a sensitive action needs.

Administrators define **methods** and **actions**. An app **enrolls** its users and opens
**sessions**. Verifiers report the **checks** that users pass or fail. Before a sensitive action the
app asks about it, and gets either an **elevation** or the easiest checks that would earn one. It then
redeems the elevation, and does the action only if that succeeds.

## Running it

    stet build
    ADMIN_TOKENS=root:a-long-random-admin-token tmp/main

`ADMIN_TOKENS` is a comma-separated list of `name:token`. It listens on `HOST` and `PORT`
(127.0.0.1:8080), and keeps its data in `DATA` (./data). In another shell:

```sh
call() { curl -s -X "$2" "127.0.0.1:8080$3" -H "Authorization: Bearer $1" --json "$4"; echo; }
field() { python3 -c "import json, sys; print(json.load(sys.stdin)['$1'])"; }
admin=a-long-random-admin-token

call $admin PUT /methods/password '{"kind":"knowledge","strength":30,"nuisance":20,"shelf_life_seconds":28800}'
call $admin PUT /methods/totp '{"kind":"possession","strength":40,"nuisance":30,"shelf_life_seconds":3600}'
call $admin PUT /actions/change-payee '{"strength":70,"kinds":2,"needs_confirmation":true}'
app=$(call $admin POST /keys '{"name":"bank","role":"app"}' | field token)
verifier=$(call $admin POST /keys '{"name":"login","role":"verifier","methods":["password","totp"]}' | field token)

# Ann signs in on her laptop with her password.
password=$(call $app POST /users/ann/enrollments '{"method":"password"}' | field id)
totp=$(call $app POST /users/ann/enrollments '{"method":"totp","device":"phone"}' | field id)
session=$(call $app POST /sessions '{"user":"ann","device":"laptop"}' | field id)
call $verifier POST /sessions/$session/checks '{"enrollment":"'$password'","device":"laptop"}'

# To change her payee, she's asked for the code on her phone.
what='"action":"change-payee","details":{"iban":"DE02120300000000202051"}'
answer=$(call $app POST /sessions/$session/elevations "{$what}"); echo "$answer"
elevation=$(echo "$answer" | field elevation)
call $verifier POST /sessions/$session/checks '{"enrollment":"'$totp'","device":"phone","confirms":"'$elevation'"}'
call $app POST /elevations/$elevation/grant                                        # allow
call $app POST /elevations/$elevation/redeem '{"session":"'$session'",'$what'}'    # 204
call $app POST /elevations/$elevation/redeem '{"session":"'$session'",'$what'}'    # already_used
```

## How it decides

- A **method** has a `kind` (`knowledge`, `possession` or `inherence`), a `strength` and a `nuisance`
  (each 1 to 100), and `shelf_life_seconds` (up to 366 days). A check is worth the full strength for
  half of the shelf life, and then falls in a straight line to 0, rounded down.
- An **action** demands a total `strength` (0 to 1000) and a number of different `kinds` (0 to 3).
  With `max_age_seconds`, checks of that age or more don't count. With `needs_confirmation`, one of
  the counted checks has to be reported as confirming that very elevation. Set that for anything
  that a hijacked session mustn't do on the trust it already has. Such an action may also have a
  `confirmation_strength` (1 to 100), and any other gets 400 for one. The counted confirmation's method
  then needs at least that `strength`, whatever the check has faded to. A weaker confirmation is accepted,
  and counts as an ordinary check.
- A combination counts at most one check from each device, and one from each enrollment.
- The **easiest** combination has the least total nuisance of new checks, and then the fewest of
  them. Checks that have been passed are free.
- An enrollment with no `device`, such as a password, is asked for on the session's device, and
  counts on whichever the verifier reports.
- A user can't have one method twice on one device, or both with a device and without. The second gets
  409 `already_enrolled`. One method on two named devices counts twice, as two security keys should,
  so a password that's enrolled on two named devices does too. Enroll a password with no device.
- A user has ten minutes to pass the checks, and the app then has one minute to redeem. Both end
  with the session.
- A session keeps at most 100 unexpired elevations, whether pending, granted or used. A question that
  would make a 101st is answered as usual, and ends the earliest asked of the session's used ones, or
  of them all if none is used. That one then gets 404 `no_elevation`, and the session's checks stay. A
  question that's denied or refused ends nothing, and nor does asking again.
- Removing a method takes it from every key that lists it, for good, so one that's defined again needs
  a new key. Editing it takes it from none, and a key can be issued for a name that isn't defined yet.
  A key with no method left stays listed until it's revoked. It gets 403 `wrong_method` when it
  reports a check or asks to see an elevation.

### What the user can't use now

A question, or asking again, can have a `without`, with the optional lists `devices` and `enrollments`
(ids), of up to 8 entries each. Entries that match nothing are ignored. The answer asks for no check on
those devices or with those enrollments, though one that's passed still counts. The elevation keeps its
`without` until asking again gives another, and `"without": {}` clears it. It has no effect on an
elevation that's granted, and redeeming doesn't repeat it.

### Failed checks

- Each enrollment has one count of `failures`, across all of its user's sessions. A verifier's report of
  a failure adds one, and is refused wherever a passed check would be. An accepted check sets it to 0.
- A method can have `max_failures` (1 to 100) and `lock_seconds` (up to 366 days), both or neither. A
  failure that leaves the count at `max_failures` or more locks the enrollment for that long. At
  `locked_until` it's unlocked, with a count of 0. An app can do the same at any time.
- A locked enrollment is never asked for. A report of it, passed or failed, that would otherwise be
  accepted gets 409 `locked` and changes nothing. Earlier checks still count, and grants stay usable.
- Editing the method, revoking a key, ending a session and restarting change no count or lock.

### Renaming a device

- The user's enrollments on it are listed, asked for and reported under the new name, and keep their ids,
  failures and locks.
- The name also changes in that user's sessions, their checks and each elevation's `without`. So passed
  checks still count, and elevations go on with the same expiry.
- It gets 404 unless a listed enrollment is on the device. Giving it the name that it has changes nothing.
- It never joins two devices. It gets 409 `already_enrolled` if the user has one of the device's methods
  under the new name. Otherwise it gets 409 `device_in_use` if the name is *in use*: that user has it on a
  listed enrollment, as a live session's device, or on a standing check in a live session or its unexpired
  elevations.
- The old name then gets 409 `wrong_device` in that user's reports, passed or failed, and new sessions, and
  nothing changes. The app should ask again, which gives the new name. That outlasts restarts, removals and
  further renames, until the user enrolls on that name or renames a device to it.

That has three limits:
- **A name that's taken again means the new device.** A caller that still uses it for the old one is believed.
- **Each name must stand for just one device.** No rename can part two that shared it, since all that's on
  record under the name moves together.
- **Renames from before old names were kept aren't covered.**

## The API

Callers send a bearer token, and each route serves one role. Bodies are JSON of up to 64 KiB, or 65 KiB
to redeem, and `?` marks an optional field. An error is `{"error": code, "message": text}`.

| Role | Route | Body, or reply |
|-|-|-|
| admin | `PUT /methods/:name` | `kind`, `strength`, `nuisance`, `shelf_life_seconds`, `max_failures?`, `lock_seconds?` |
| admin | `PUT /actions/:name` | `strength`, `kinds`, `needs_confirmation`, `confirmation_strength?`, `max_age_seconds?` |
| admin | `POST /keys` | `name`, `role` (`app` or `verifier`), and a verifier's `methods`. The reply has its `token`, once |
| admin | `GET /methods`, `/actions`, `/keys` | The whole list |
| admin | `DELETE /methods/:name`, `/actions/:name`, `/keys/:id` | |
| app | `POST /users/:user/enrollments` | `method`, `device?` |
| app | `GET /users/:user/enrollments` | The user's enrollments, each with its `failures`, and `locked_until` while it's locked |
| app | `DELETE /users/:user/enrollments/:id` | |
| app | `DELETE /users/:user/enrollments/:id/lock` | Lifts any lock, and sets the count to 0 |
| app | `POST /users/:user/devices/:device/rename` | `to` |
| app | `POST /sessions` | `user`, `device`, `lifetime_seconds?` (a day by default) |
| app | `GET /sessions/:id` | The session, with what each check is `worth` to a question now |
| app | `DELETE /sessions/:id` | |
| app | `POST /sessions/:id/elevations` | `action`, `details` (any object), `without?`. The reply is an answer |
| app | `POST /elevations/:id/grant` | Asks again, with no body or with just `without?`. The reply is an answer |
| app | `POST /elevations/:id/redeem` | `session`, `action`, `details`. 204 means go ahead |
| verifier | `GET /elevations/:id` | A pending elevation's `session`, `user`, `action` and `details`, to show the user |
| verifier | `POST /sessions/:id/checks` | `enrollment`, `device`, `confirms?` (an elevation's id) |
| verifier | `POST /sessions/:id/failures` | `enrollment`, `device`. The reply has `failures`, and `locked_until` if this one locked it |
| anyone | `GET /healthz` | |

An answer is a 200 whose `decision` is `allow`, `step_up` (with the `checks` to pass), `blocked` or
`deny`. The first three have an `elevation` and its `expires_at`.

`blocked` means that no combination would do now, but one would with no `without` and no locks. The
elevation stays pending with its confirmations, for the rest of its ten minutes. If waiting would help,
`retry_at` is the earliest `locked_until` by which enough would be unlocked, keeping `without` and
taking passed checks at their present worth.

`deny` means that no combination is enough, of the checks that were passed and those that the service
could ask for with everything at hand and unlocked. It asks for a password only on the session's device,
since it can't tell which others have a keyboard. So a laptop session that needs both a password and the
laptop's passkey is denied, though it's allowed once the passkey is passed and the password is reported
on a phone.

Redeeming is refused with 409 `mismatch`, `not_granted`, `already_used` or `canceled`, or with 404
`no_elevation` or `no_session`.

The service takes its callers' word for two things. Each physical device has to have just one name,
and each name just one device. And an app has to guard enrolling a method, renaming a device and lifting a
lock, as the sensitive actions that they are.

Limiting how many sessions are opened, how fast questions come and how often devices are renamed is the
app's job. Each session can hold 100 questions of 64 KiB, each with a later `without` of as much again, and
old names never expire. Once memory is full every app gets 507, though removals still work.

### Repeats, and reports that aren't saved

A write that's repeated under one `idempotency-key` header gets its first reply, and counts once. Asking,
granting and redeeming ignore the header. A key is remembered for 24 hours, through restarts, and no caller
is refused for how many it has used. A report's key takes about 300 bytes of memory, or 30 MB for 100,000,
and one with a longer reply takes more. So allow about 26 MB for each report a second, all day. Memory counts
as full at three quarters of `STET_MEMORY`, or of the machine's. Then a report with a new key gets 507,
whoever sends it.

**A verifier whose report gets 503 or 507 mustn't tell the user whether the guess was right.** The failure may
not have been counted, so a guesser would have no limit. **`/healthz` doesn't show a full disk,** or a failing
one. It gives 200 all the same, so watch the disk and those replies.

## What's proved, and what isn't

The proofs take the store and Stet's other libraries at their word. They start from a request that
has been read and signed in, and stop before its reply is written as JSON. They don't rule out a panic
or a limit, either of which fails the request. Every age and deadline is by the machine's clock, so
setting that back by over a minute, or before a restart, can make a faded check count again (NOTES.md).

**To the proofs, a device is just its name.** One device counts as two if its checks are on record under two
names. The rules below stop a rename from causing that, within the limits in "Renaming a device".

**Proved of the functions that the routes call**
- A check is worth its full strength for half of its shelf life, and then falls in a straight line to
  nothing, rounded down. From the time of its report on, it never gains by waiting.
- A check *stands* until its enrollment, its method or its verifier's key is removed, which cancels it.
- A decision weighs every standing check of the session and the elevation, and a new check with each
  of the user's live enrollments, and nothing else. A new check with an enrollment that has no device is
  weighed only on the session's device, so the next four points say nothing of typing a password elsewhere.
- It's `allow` just when checks on record meet the demand: each stands, is fresh and worth something, and
  has a device and an enrollment of its own. Together they have the strength and the kinds, and a
  confirmation if one is needed, whose method is as strong as the action demands.
- It's `deny` just when no combination would do, even with no `without` and no locks, and that removes
  the elevation.
- It's `blocked` just when some would, but each has a new check that's locked or in the elevation's
  `without`. That leaves the elevation as it was. `retry_at` is the first time at which one of them could
  be made, with passed checks at their present worth, and is left out just when there's no such time.
- Otherwise it's `step_up`, and names just the new checks of an easiest combination that can be made
  now. No two of them are on one device, and none is locked or in the elevation's `without`.
- Counts, locks and `without` have no part in which checks meet a demand. Nor do counts and locks have
  any in whether a grant is still backed.
- A question about a live session and a defined action is always answered, with that decision and the
  elevation's real id and expiry. One that's allowed can be redeemed at that moment.
- Redeeming succeeds just when it's for the elevation's own session, action and details, between its
  grant and its expiry, and the counted checks still stand and meet today's demand as of the grant. It
  marks the elevation as used, and a used one is refused. Details that differ as JSON never match.
- Redeeming never succeeds without a standing confirmation of that elevation whose method has the action's
  `confirmation_strength`, if it has one, both as they are at that moment.
- A report is accepted just when it comes from a verifier of that method, about a live session and a
  live enrollment that isn't locked, on the enrollment's device and under no old name, and confirms
  nothing but a pending elevation of that session. It goes on record for that session and that elevation,
  and no others, and sets that enrollment's count to 0.
- A failure is accepted just when a passed check would be. It adds one to that enrollment's count, which
  starts afresh after a lock, and locks it just when that reaches the method's limit or is over it, for
  the method's time. It changes nothing else.
- Making room for a question ends no more elevations than it has to, and never the new one. Expired
  ones go first, then used ones and then the rest, the earliest asked first. That order relies on the
  store's ids. It leaves every session's checks alone.
- Deciding about one elevation, as asking again does, touches no other. A denied question ends nothing.
- A rename is refused just when no listed enrollment is on the device, or it's to another name that's in
  use or has one of the device's methods. A refusal changes nothing, and nor does keeping the name. No
  rename changes a count, a lock, an expiry or anything of another user's.
- A live session keeps its checks through a rename, and they meet just the same demands as before. What
  an elevation's `without` ruled out is still ruled out.
- Showing a session or an elevation reads the saved data before the time, so that a check which has just
  been reported doesn't seem to be from the future.

**Proved for every route and job**
- An enrollment's device changes only by a rename. That changes the name in all of its user's listed
  enrollments, sessions and elevations at once. It makes the former name an old one and frees the new one,
  and changes nothing else.
- Through a rename, a session gains no check and loses none. An elevation keeps just its confirmations, and
  stays pending, granted or used, with a grant's time and the checks that it rests on. Nothing in those
  checks changes but the device's name.
- No rename gives one name to two devices whose names are in use.

**Proved for every route and job,** and checked on every write as well
- A check or a confirmation is recorded only if the caller's key verifies that method, with the present
  time and the enrollment's device, and never while the enrollment is locked. While it stands, only
  another for the same enrollment replaces it: one from the session's device if it was made there, and
  otherwise one from elsewhere.
- A name is old only from a rename, and until one of that user's enrollments takes it. Meanwhile no new
  session, check or confirmation of theirs has it.
- An enrollment starts with no failures and no lock. Apart from being cleared, those change only as one
  failure would change them, for a verifier of that method, while it's unlocked. So a lock never moves.
- A grant rests on checks of its own session or elevation that meet the whole demand. It ends within a
  minute, and no later than its session. A pending elevation ends within ten, and with its session too.
- While an elevation is on record, what it's for never changes. Once granted it can only become used,
  between its grant and its expiry and while backed, and then it stays used.
- A question that adds an elevation leaves its session with 100 at most, and ends none of another
  session. The id of one that it ends is never given to another, so it never works again.
- A new or renamed enrollment shares its method with another of that user's only if they're on two named
  devices. A pair from before this rule isn't covered.
- A session keeps its user, and an enrollment its method. An enrollment never gains or loses a device.
- A removed method is taken from every key. A key never gains a method, and loses only one that's
  removed. So no key that was issued before a removal can report that method again. A key that
  outlasted a removal from before this rule keeps the name.
- The id of a removed method, enrollment or key never comes back. From that it's proved that a canceled
  check never counts again, whatever is added later. That the store's next id is greater than every
  removed one is checked each time that one is made. Removals from before this rule aren't covered.

**Checked on every write**, which is refused otherwise
- Only administrators change methods, actions and keys. Only apps add and remove enrollments or rename
  devices, and a user has at most 8 enrollments.
- Only an app lifts a lock, and only an app or a verifier of that method clears a count.

**Only tested**
- Reading requests, passing them to those functions, and writing replies. The whole server is compared
  with a plain model over generated histories of two users and three sessions, which also revoke keys,
  edit methods and actions, guess, lift locks, rename devices, and ask again after only some of the named
  checks.
- That a user who renames her devices, and whose callers go on using old names, gets the same answers as a
  twin who doesn't, over generated histories.
- That a rename finds every place where a session or an elevation names the device, and that a grant can
  be redeemed after it.
- Which error a refused rename gets, and that a rename is made wholly or not at all through races,
  crashes and disk faults.
- That an elevation gets the `without` that was sent, and keeps it until it's replaced.
- Which error a refused report gets, what the list of enrollments shows, and lifting a lock.
- That counts and locks outlast edits, revoked keys, ended sessions and restarts, and that guesses which
  race are each counted once, up to the limit.
- That passing the named checks is enough, that a grant counts no check that it doesn't need, and that
  a session keeps at most two checks for each enrollment.
- That a user gets all of the ten minutes, the answer about an elevation that's already granted, and
  that details match however they're spaced, ordered or escaped.
- That the largest question can be redeemed, and that a check shows its worth while others are reported.
- That a session shows the worths that a question goes by, and a list the locks that a report does, however
  the clock moves. That reads go on while the disk is full or failing.
- That a flood of the largest questions in one session doesn't fill the memory.
- That failures still count, and repeats count once, after 100,000 idempotency keys.
- That a session opens just for the users who can be enrolled.
- That a removal route removes what it names, and that an idempotency key replays no `allow`.
- Signing in, the role that each route needs, that a revoked key stops a write that's on its way, and
  that a key with no method left sees no elevation.
- That a token is shown once and never logged or saved, and that a caller with no key can't tell that
  an action was asked about. Timing isn't compared.
- That an elevation works at most once, and a removal holds, through races, crashes and disk faults.
