import ../lockout { Tally }
import ../state { Enrollment }
import ./sample { fresh, is_allowed, locked, now, passed, sample, sample_with, totp }

test "a session keeps its user" {
  expect not is_allowed(:app, state => _ = state.sessions.update("s", row => { row.user = "bo" }))
}

test "a check or a confirmation comes from its method's verifier, with its true time and device" {
  (check, caller, is_fair) = each(
    (fresh, "v", true),
    (fresh, "w", false),
    (Check { ..fresh, verifier: "w" }, "w", false),
    (Check { ..fresh, verifier: "w" }, "v", false),
    (Check { ..fresh, passed_at: now + 1s }, "v", false),
    (Check { ..fresh, device: "tablet" }, "v", false),
    (Check { ..fresh, enrollment: "other" }, "v", false),
  )

  expect is_fair == is_allowed(:verifier, caller: caller, state => {
    _ = state.sessions.update("s", row => row.checks.push(check))
  })

  expect is_fair == is_allowed(:verifier, caller: caller, state => {
    _ = state.elevations.update("pending", row => row.confirmations.push(check))
  })
}

test "no check or confirmation is recorded while its enrollment is locked" {
  (end, has_ended) = each((now + 1ms, false), (now, true))
  before = sample_with(Tally { ..locked, locked_until: end })
  expect has_ended == is_allowed(:verifier, before: before, state => {
    _ = state.sessions.update("s", row => row.checks.push(fresh))
  })

  expect has_ended == is_allowed(:verifier, before: before, state => {
    _ = state.elevations.update("pending", row => row.confirmations.push(fresh))
  })
}

test "a check or a confirmation is dropped only for a later one, or once it's canceled" {
  var before = sample()
  _ = before.elevations.update("pending", row => row.confirmations.push(passed))
  (left, is_canceled, may_drop) =
    each<(List<Check>, Bool, Bool)>(([], false, false), ([fresh], false, true), ([], true, true))
  if is_canceled { before.enrollments.remove(("ann", "e")) }

  expect may_drop == is_allowed(:verifier, before: before, state => {
    _ = state.sessions.update("s", row => { row.checks = left })
  })

  expect may_drop == is_allowed(:verifier, before: before, state => {
    _ = state.elevations.update("pending", row => { row.confirmations = left })
  })
}

test "a check on the session's device and one away from it don't stand in for each other" {
  (first, second, may_replace) = each(
    ("laptop", "laptop", true),
    ("laptop", "phone", false),
    ("phone", "laptop", false),
    ("phone", "tablet", true),
  )

  (earlier, later) = (Check { ..passed, device: first }, Check { ..fresh, device: second })
  var before = sample()
  before.enrollments.put(("ann", "e"), Enrollment { ..totp, device: none })
  _ = before.sessions.update("s", row => { row.checks = [earlier] })
  _ = before.elevations.update("pending", row => { row.confirmations = [earlier] })

  expect may_replace == is_allowed(:verifier, before: before, state => {
    _ = state.sessions.update("s", row => { row.checks = [later] })
  })

  expect may_replace == is_allowed(:verifier, before: before, state => {
    _ = state.elevations.update("pending", row => { row.confirmations = [later] })
  })
}
