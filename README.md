# Fresh Proof for Risky Actions

This is an HTTP service that decides whether a signed-in user has proved enough for a sensitive action.
Reading a profile should take less proof than changing where payments go. The service lets a session's
trust fade over time, and when there's too little, it picks the least bothersome extra checks.

It has three kinds of caller:
- An **administrator** defines sign-in **methods**, and says what each **action** demands.
- An **app** **enrolls** its users in methods, and opens their **sessions**.
- A **verifier** tests a password or a code, and reports the **checks** that users pass or fail. The
  service never sees those secrets itself.

Before a sensitive action, the app asks a **question** about it, which opens an **elevation** for that
action's details. The answer either grants the elevation or names the easiest checks that would earn it.
The app then **redeems** the elevation, and does the action only if that succeeds.

## Running it

Build the server and start it:

    stet build
    ADMIN_TOKENS=root:a-long-random-admin-token tmp/main

`ADMIN_TOKENS` is a comma-separated list of `name:token`. The server listens on `HOST` and `PORT`
(127.0.0.1:8080), and keeps its data in `DATA` (./data).

Then run this in another shell, to take one user through a change of payee. It needs Python 3, curl 7.82 or
later, and a server with no data yet. `call` prints a reply and its status, and `field` picks one value from it.

```sh
call() { curl -s -X "$2" "127.0.0.1:8080$3" -H "Authorization: Bearer $1" --json "$4" -w '\n%{http_code}\n'; }
field() { python3 -c "import json; print(json.loads(input())['$1'])"; }
admin=a-long-random-admin-token

# The administrator sets the policy, and issues a key each to the app and the verifier.
call $admin PUT /methods/password '{"kind":"knowledge","strength":30,"nuisance":20,"shelf_life_seconds":28800}'
call $admin PUT /methods/totp '{"kind":"possession","strength":40,"nuisance":30,"shelf_life_seconds":3600}'
call $admin PUT /actions/change-payee '{"strength":70,"kinds":2,"needs_confirmation":true}'
app=$(call $admin POST /keys '{"name":"bank","role":"app"}' | field token)
verifier=$(call $admin POST /keys '{"name":"login","role":"verifier","methods":["password","totp"]}' | field token)

# Ann signs in on her laptop with her password.
password=$(call $app POST /users/ann/enrollments '{"method":"password"}' | field id)
totp=$(call $app POST /users/ann/enrollments '{"method":"totp","device":"phone"}' | field id)
session=$(call $app POST /sessions '{"user":"ann","device":"laptop"}' | field id)
call $verifier POST /sessions/$session/checks '{"enrollment":"'$password'","device":"laptop"}'

# She wants to change her payee. The answer is step_up, and names the code on her phone.
what='"action":"change-payee","details":{"iban":"DE02120300000000202051"}'
answer=$(call $app POST /sessions/$session/elevations "{$what}"); echo "$answer"
elevation=$(echo "$answer" | field elevation)

# She passes that check for these very details, so asking again gives allow.
call $verifier POST /sessions/$session/checks '{"enrollment":"'$totp'","device":"phone","confirms":"'$elevation'"}'
call $app POST /elevations/$elevation/grant

# The elevation works once. The first of these gets 204, and the second 409 already_used.
call $app POST /elevations/$elevation/redeem '{"session":"'$session'",'$what'}'
call $app POST /elevations/$elevation/redeem '{"session":"'$session'",'$what'}'
```

### Names

The name of a method, an action, a key or a device is 1 to 100 of `a-z 0-9 . _ : -`, and starts with a
letter or a digit. **It can't have a capital.** A name that breaks this rule gets 404 `not_found` in a path
and 400 in a body, so write `PUT /actions/change-payee` and not `PUT /actions/changePayee`.

A user's id is 1 to 200 bytes with no slash. It can have capitals, and is compared exactly.

## How it decides

- A **method** has a `kind` (`knowledge`, `possession` or `inherence`), a `strength` and a `nuisance`
  (each 1 to 100), and `shelf_life_seconds` (up to 366 days). A check is worth the full strength for
  half of the shelf life, and then falls in a straight line to 0, rounded down.
- An **action** demands a total `strength` (0 to 1000) and a number of different `kinds` (0 to 3).
  With `max_age_seconds`, checks of that age or more don't count. With `needs_confirmation`, one of
  the counted checks has to be reported as confirming that very elevation. Set that for anything
  that a hijacked session mustn't do on the trust it already has. Such an action may also have a
  `confirmation_strength` (1 to 100), and any other gets 400 for one. The counted confirmation's method
  then needs at least that `strength`, whatever the check has faded to. A weaker confirmation is accepted,
  and counts as an ordinary check.
- A combination counts at most one check from each device, and one from each enrollment.
- The **easiest** combination has the least total nuisance of new checks, and then the fewest of
  them. Checks that have been passed are free.
- A user has at most 8 enrollments, so every combination can be compared.
- An enrollment with no `device`, such as a password, is asked for on the session's device, and
  counts on whichever the verifier reports. So a password that's typed on a phone and a code from that
  phone count as one check.
- A user can't have one method twice on one device, or both with a device and without. The second gets
  409 `already_enrolled`. One method on two named devices counts twice, as two security keys should,
  so a password that's enrolled on two named devices does too. Enroll a password with no device.
- A user has ten minutes to pass the checks, and the app then has one minute to redeem. Both end
  with the session.
- A session keeps at most 100 unexpired elevations, whether pending, granted or used. A question that
  would make a 101st is answered as usual, and ends the earliest asked of the session's used ones, or
  of them all if none is used. That one then gets 404 `no_elevation`, and the session's checks stay. A
  question that's denied or refused ends nothing, and nor does asking again.

### Removals

- A check **stands** until its method or its enrollment is removed, or its verifier's key is revoked. Any of
  those cancels it at once in every session, and cancels any grant that rests on it. So replacing a
  verifier's key makes users prove themselves again.
- An enrollment is **listed** for its user until it or its method is removed.
- Removing a method takes it from every key that lists it, for good, so one that's defined again needs
  a new key. Editing it takes it from none, and a key can be issued for a name that isn't defined yet.
  A key with no method left is kept until it's revoked. It gets 403 `wrong_method` when it reports a
  check or asks to see an elevation.
- Revoking an app's key leaves the enrollments and sessions that it added.

### What the user can't use now

A question, or asking again, can have a `without`, with the optional lists `devices` and `enrollments`
(ids), of up to 8 entries each. Entries that match nothing are ignored. The answer asks for no check on
those devices or with those enrollments, though one that's passed still counts. The elevation keeps its
`without` until asking again gives another, and `"without": {}` clears it. It has no effect on an
elevation that's granted, and redeeming doesn't repeat it.

### Failed checks

- Each enrollment has one count of `failures`, across all of its user's sessions. A verifier's report of
  a failure adds one, and is refused wherever a passed check would be. An accepted check sets it to 0.
- A method can have `max_failures` (1 to 100) and `lock_seconds` (up to 366 days), both or neither. A
  failure that leaves the count at `max_failures` or more locks the enrollment for that long. At
  `locked_until` it's unlocked, with a count of 0. An app can do the same at any time.
- A locked enrollment is never asked for. A report of it, passed or failed, that would otherwise be
  accepted gets 409 `locked` and changes nothing. Earlier checks still count, and grants stay usable.
- Editing the method, revoking a key, ending a session and restarting change no count or lock. But a
  locked enrollment that's removed and added again has no lock.

### Renaming a device

- The user's enrollments on it are listed, asked for and reported under the new name, and keep their ids,
  failures and locks.
- The name also changes in that user's sessions, their checks and each elevation's `without`. So passed
  checks still count, and elevations go on with the same expiry.
- It gets 404 unless a listed enrollment is on the device. Giving it the name that it has changes nothing.
- It never joins two devices. It gets 409 `already_enrolled` if the user has one of the device's methods
  under the new name. Otherwise it gets 409 `device_in_use` if the name is *in use*: that user has it on a
  listed enrollment, as a live session's device, or on a standing check in a live session or its unexpired
  elevations.
- The old name then gets 409 `wrong_device` in that user's reports, passed or failed, and new sessions, and
  nothing changes. The app should ask again, which gives the new name. That outlasts restarts, removals and
  further renames, until the user enrolls on that name or renames a device to it.

That has three limits:
- **A name that's taken again means the new device.** A caller that still uses it for the old one is believed.
- **Each name must stand for just one device.** No rename can part two that shared it, since all that's on
  record under the name moves together.
- **Renames from before old names were kept aren't covered.**

## The API

Callers send a bearer token, and each route serves one role. Bodies are JSON of up to 64 KiB, or 65 KiB
to redeem, and `?` marks an optional field. An error is `{"error": code, "message": text}`.

| Role | Route | Body, or reply |
|-|-|-|
| admin | `PUT /methods/:name` | `kind`, `strength`, `nuisance`, `shelf_life_seconds`, `max_failures?`, `lock_seconds?` |
| admin | `PUT /actions/:name` | `strength`, `kinds`, `needs_confirmation`, `confirmation_strength?`, `max_age_seconds?` |
| admin | `POST /keys` | `name`, `role` (`app` or `verifier`), and a verifier's `methods`. The reply has its `token`, once |
| admin | `GET /methods`, `/actions`, `/keys` | The whole list |
| admin | `DELETE /methods/:name`, `/actions/:name`, `/keys/:id` | |
| app | `POST /users/:user/enrollments` | `method`, `device?` |
| app | `GET /users/:user/enrollments` | The user's enrollments, each with its `failures`, and `locked_until` while it's locked |
| app | `DELETE /users/:user/enrollments/:id` | |
| app | `DELETE /users/:user/enrollments/:id/lock` | Lifts any lock, and sets the count to 0 |
| app | `POST /users/:user/devices/:device/rename` | `to` |
| app | `POST /sessions` | `user`, `device`, `lifetime_seconds?` (a day by default) |
| app | `GET /sessions/:id` | The session, with what each check is `worth` to a question now |
| app | `DELETE /sessions/:id` | |
| app | `POST /sessions/:id/elevations` | `action`, `details` (any object), `without?`. The reply is an answer |
| app | `POST /elevations/:id/grant` | Asks again, with no body or with just `without?`. The reply is an answer |
| app | `POST /elevations/:id/redeem` | `session`, `action`, `details`. 204 means go ahead |
| verifier | `GET /elevations/:id` | A pending elevation's `session`, `user`, `action` and `details`, to show the user |
| verifier | `POST /sessions/:id/checks` | `enrollment`, `device`, `confirms?` (an elevation's id) |
| verifier | `POST /sessions/:id/failures` | `enrollment`, `device`. The reply has `failures`, and `locked_until` if this one locked it |
| anyone | `GET /healthz` | |

An answer is a 200 whose `decision` is `allow`, `step_up` (with the `checks` to pass), `blocked` or
`deny`. The first three have an `elevation` and its `expires_at`.

`blocked` means that no combination would do now, but one would with no `without` and no locks. The
elevation stays pending with its confirmations, for the rest of its ten minutes. If waiting would help,
`retry_at` is the earliest `locked_until` by which enough would be unlocked, keeping `without` and
taking passed checks at their present worth. So it can be too early, if a passed check fades meanwhile.

`deny` means that no combination is enough, of the checks that were passed and those that the service
could ask for with everything at hand and unlocked. That ends the elevation. The service asks for a password
only on the session's device, since it can't tell which others have a keyboard. So a laptop session that
needs both a password and the laptop's passkey is denied, though it's allowed once the passkey is passed
and the password is reported on a phone.

Redeeming is refused with 409 `mismatch`, `not_granted`, `already_used` or `canceled`, or with 404
`no_elevation` or `no_session`.

The service takes its callers' word for two things. Each physical device has to have just one name,
and each name just one device. And an app has to guard enrolling a method, renaming a device and lifting a
lock, as the sensitive actions that they are.

Limiting how many sessions are opened, how fast questions come and how often devices are renamed is the
app's job. Each session can hold 100 questions of 64 KiB, each with a later `without` of as much again, and
old names never expire. Once memory is full every app gets 507, though removals still work.

### Repeats, and what isn't saved

A write that's repeated under one `idempotency-key` header gets its first reply, and counts once. Asking,
granting and redeeming ignore the header. A key is remembered for 24 hours, through restarts, and no caller
is refused for how many it has used. A report's key takes about 300 bytes of memory, or 30 MB for 100,000,
and one with a longer reply takes more. So allow about 26 MB for each report a second, all day. Memory counts
as full at three quarters of `STET_MEMORY`, or of the machine's. Then a report with a new key gets 507,
whoever sends it.

**A verifier whose report gets 503 or 507 mustn't tell the user whether the guess was right.** The failure may
not have been counted, so a guesser would have no limit. **`/healthz` doesn't show a full disk,** or a failing
one. It gives 200 all the same, so watch the disk and those replies.

Each change is written to a journal on the disk before it's answered. But a journal that's cut short after
the server was killed can lose its last change, even a removal. The server then logs that it dropped a torn
line, and starts without it.

## What's proved, and what's only tested

`stet prove --list-claims` checks the proofs and lists them in full, and `stet test --scripts` runs the tests.
Below, **proved** covers every input to the function that a route calls for the job, and **proved of every
change** also covers any route or job that's added later. What's **checked on every write** isn't proved, but a
write that breaks it is refused.

The proofs have these limits:
- They start from a request that has been read and signed in, and stop before its reply is written. Reading
  requests, passing them to the proved functions and writing replies are only tested. For that, the whole
  server is compared with a plain model over generated histories.
- They take the store and Stet's other libraries at their word, and don't rule out a panic or a limit,
  either of which fails the request.
- They trust the machine's clock. Setting it back can make a faded check count again.
- They don't mend data that was saved before a rule existed. NOTES.md has those cases, and the clock's.

### The three promises

**1. Two checks through one device never count as independent.** It's proved that each check behind a grant
or a redemption has a device and an enrollment of its own, and that a `step_up` never names two on one
device. To the proofs a device is just its name, so one that callers report under two names counts as two.

**2. An elevation works once, for exactly the details that were confirmed.** It's proved that redeeming
succeeds just when it's for the elevation's own live session, action and details, comes between its grant
and its expiry, and is still backed. That means that the counted checks still stand, and meet today's demand
as of the grant. Details that differ as JSON never match, and redeeming marks the elevation as used. It's
proved of every change that while an elevation is on record, what it's for never changes, and once it's used
it stays used.

It's only tested that this holds through races, crashes and disk faults, that an idempotency key replays no
`allow`, and that details match however they're spaced, ordered or escaped.

**3. Removing a method immediately cancels the trust that was drawn from it.** It's proved that a check
stands just while its method, its enrollment and its verifier's key are all there, and that no grant or
redemption rests on one that doesn't. It's proved of every change that a canceled check never counts again,
whatever is added later. That relies on each new id being greater than every removed one, which is checked
whenever an id is made. It's also proved of every change that a removed method is taken from every key, and
that a key never gains a method, and loses only one that's removed.

It's only tested that a removal route removes what it names, and that a removal holds through races, crashes
and disk faults.

### The rest, by subject

**Answers.** It's proved that a check fades as "How it decides" says, and that a question about a live
session and a defined action is always answered. The answer is `allow` just when checks on record meet the
whole demand, and can then be redeemed at once. It's `deny` or `blocked` just when "The API" says so, with
the `retry_at` that it describes. Otherwise it names just the new checks of an easiest combination that can
be made now, taking a method with no device to be on the session's. It's only tested that passing those is
enough, that a grant counts no check that it doesn't need, that an elevation keeps the `without` that was
sent, and what asking again says once it's granted.

**Reports.** It's proved that a check is accepted just when it comes from a verifier of its method, about a
live session and a listed, unlocked enrollment, on that enrollment's device and under no old name, and
confirms nothing but a pending elevation of that session. It's recorded for those and no others, and nothing
is redeemed on a weaker confirmation than its action demands. It's proved of every change that only such a
verifier adds a check, with the present time, and that a standing one is only ever replaced by another of
its enrollment. It's only tested which error a refusal gets, and that a session keeps at most two checks for
each enrollment.

**Failures and locks.** It's proved that a failure is accepted just when a passed check would be, adds one
to the count, locks just as its method says and changes nothing else. A passed check clears the count. No
count, lock or `without` changes which checks meet a demand. It's proved of every change that a count or a
lock changes only by such a failure or by being cleared. Who may clear it is checked on every write. It's
only tested that lifting a lock works, that counts outlast restarts, and that guesses which race or are
repeated each count once.

**Elevations' limits.** It's proved of every change that a grant rests on enough of its own session's checks
and ends within a minute, that a pending elevation ends within ten, and that both end with their session. A
question leaves its session with 100 at most, and ends none of another session. It's proved that it ends no
more than it has to, expired ones first and then in the order given above, taking the store's ids for the
order of asking. It's only tested that a user gets all of the ten minutes, and that the largest questions
can be redeemed and don't fill the memory.

**Renaming.** It's proved that a rename is refused just when "Renaming a device" says so, and then changes
nothing. None changes a count, a lock, an expiry or anything of another user's, and a live session's checks
meet the same demands afterwards. It's proved of every change that a rename is applied to all of its user's
rows at once, adds and drops no check, moves no elevation to another stage, and never joins two names that
are in use. No new session or check takes an old name. It's only tested that a rename finds every field that
names the device, that a grant can be redeemed after it, which error a refusal gets, and that it's whole
through races, crashes and disk faults.

**Enrollments and access.** It's proved of every change that a session keeps its user and an enrollment its
method, and that a user is given one method twice only on two named devices. It's checked on every write
that only administrators change the policy and keys, that only apps enroll and rename, and that a user has
at most 8 enrollments. Signing in and each route's role are only tested. So is that a revoked key stops a
write that's on its way, that a token is never logged or saved, and that a caller with no key learns of no
question, timing aside.

**Reads.** The compiler checks that no GET changes the store, apart from the change by which three of them
learn its time, and that change is proved to edit nothing. It's only tested that a read shows the worths and
locks that a write would go by, however the clock moves, and that reads go on while the disk is full or
failing.
