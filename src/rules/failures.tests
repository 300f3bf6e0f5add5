import ../state { Enrollment }
import ./sample { is_allowed, locked, now, sample_with, set_tally, totp }

test "failures start at 0, and only the method's verifier adds one" {
  once = Tally { failures: 1 }
  (role, caller) =
    each((access.Role.verifier, "v"), (:verifier, "w"), (:app, "a"), (:admin, "root"))
  expect is_allowed(role, caller: caller, state => set_tally(edit state, once)) == (caller == "v")
  expect not is_allowed(:app, state => {
    state.enrollments.put(("bo", "y"), Enrollment { ..totp, tally: once })
  })
}

test "a failure adds just one, locks just as its method says, and never moves a lock" {
  (was, tally, is_right) = each(
    (Tally {}, Tally { failures: 2 }, false),
    (Tally {}, Tally { ..locked, failures: 1 }, false),
    (Tally { failures: 1 }, locked, true),
    (Tally { failures: 1 }, Tally { failures: 2 }, false),
    (Tally { failures: 1 }, Tally { ..locked, locked_until: now + 59s }, false),
    (Tally { ..locked, locked_until: now + 1s }, Tally { ..locked, failures: 3 }, false),
    (Tally { ..locked, locked_until: now }, Tally { failures: 1 }, true),
  )

  expect is_right
    == is_allowed(:verifier, before: sample_with(was), state => set_tally(edit state, tally))
}

test "only an app lifts a lock, and only it or the method's verifier clears a count" {
  (role, caller) =
    each((access.Role.verifier, "v"), (:verifier, "w"), (:app, "a"), (:admin, "root"))
  was = each(Tally { failures: 1 }, locked)
  expect (role is :app or (caller == "v" and was != locked)) == is_allowed(
    role,
    caller: caller,
    before: sample_with(was),
    state => set_tally(edit state, Tally {}),
  )
}
