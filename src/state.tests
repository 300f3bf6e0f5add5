import ./rules/sample {
  fresh, is_allowed, locked, now, passed, sample, sample_with, set_tally, totp,
}

fn may_move(id: Str, stage: Stage) -> Bool {
  is_allowed(:app, state => _ = state.elevations.update(id, row => { row.stage = stage }))
}

const to_pixel = renaming.Renaming { user: "ann", from: "phone", to: "pixel" }

fn rename_phone(edit state: State) {
  _ = state.enrollments.update(("ann", "e"), row => { row.device = "pixel" })
}

test "a name becomes old only as its user's device is renamed from it" {
  (does_rename, user, name) = (each(true, false), each("ann", "bo"), each("phone", "laptop"))
  expect (does_rename and user == "ann" and name == "phone") == is_allowed(:app, state => {
    if does_rename { rename_phone(edit state) }
    state.old_names.put((user, name), ())
  })
}

test "a name stops being old just when one of its user's enrollments takes it" {
  var before = sample()
  before.old_names.put(("ann", "pixel"), ())
  (taker, is_freed) = (each("rename", "ann", "bo", "nobody"), each(true, false))
  expect (is_freed == (taker is "rename" | "ann")) == is_allowed(:app, before: before, state => {
    match taker {
      "rename" => rename_phone(edit state)
      "nobody" => {}
      else => state.enrollments.put((taker, "y"), Enrollment { ..totp, device: "pixel" })
    }

    if is_freed { state.old_names.remove(("ann", "pixel")) }
  })
}

test "no session, check or confirmation takes one of its user's old names" {
  user = each("ann", "bo")
  var before = sample()
  before.enrollments.put(("ann", "e"), Enrollment { ..totp, device: none })
  before.old_names.put((user, "desk"), ())
  check = Check { ..fresh, device: "desk" }
  expect (user == "bo") == is_allowed(:verifier, before: before, state => match each(0..3) {
    0 => state.sessions.put("t", Session { user: "ann", device: "desk", expires_at: now + 1h })
    1 => _ = state.sessions.update("s", row => row.checks.push(check))
    else => _ = state.elevations.update("pending", row => row.confirmations.push(check))
  })
}

test "only an app renames a device, and that lifts no lock" {
  (role, does_lift) = (each(access.Role.all), each(false, true))
  expect (role is :app and not does_lift)
    == is_allowed(role, before: sample_with(locked), state => {
      rename_phone(edit state)
      if does_lift { set_tally(edit state, Tally {}) }
    })
}

test "a rename gives no device to an enrollment that has none" {
  var before = sample()
  before.enrollments.put(("ann", "e"), Enrollment { ..totp, device: none })
  expect not is_allowed(:app, before: before, state => rename_phone(edit state))
}

test "a rename doesn't put a method twice on one device, and an old pair doesn't stop it" {
  device = each<Name?>("pixel", "tablet", none)
  var before = sample()
  before.enrollments.put(("ann", "f"), Enrollment { ..totp, device })
  expect is_allowed(:app, before: before, state => rename_phone(edit state)) == (device != "pixel")
}

test "a check follows its user's rename, and changes in no other way with it" {
  moved = Check { ..passed, device: "pixel" }
  (does_rename, check, is_right) = each(
    (true, moved, true),
    (false, moved, false),
    (true, Check { ..moved, device: "tablet" }, false),
    (true, Check { ..moved, passed_at: now }, false),
  )

  user = each("ann", "bo")
  var before = sample()
  _ = before.sessions.update("s", row => { row.user = user })
  expect (is_right and user == "ann") == is_allowed(:app, before: before, state => {
    if does_rename { rename_phone(edit state) }
    _ = state.sessions.update("s", row => { row.checks = [check] })
  })
}

test "a grant follows a rename, and isn't lengthened by it" {
  (does_rename, extra) = (each(true, false), each(0s, 1s))
  expect (does_rename and extra == 0s) == is_allowed(:app, state => {
    if does_rename { rename_phone(edit state) }
    _ = state.elevations.update(each("granted", "expired"), row => {
      row = Elevation { ..to_pixel.elevation(row), expires_at: row.expires_at + extra }
    })
  })
}

test "no check or confirmation is recorded while its enrollment is locked" {
  (end, has_ended) = each((now + 1ms, false), (now, true))
  before = sample_with(Tally { ..locked, locked_until: end })
  expect has_ended == is_allowed(:verifier, before: before, state => {
    _ = state.sessions.update("s", row => row.checks.push(fresh))
  })

  expect has_ended == is_allowed(:verifier, before: before, state => {
    _ = state.elevations.update("pending", row => row.confirmations.push(fresh))
  })
}

test "a session keeps its user, and an elevation its details" {
  expect not is_allowed(:app, state => _ = state.sessions.update("s", row => { row.user = "bo" }))
  expect not is_allowed(:app, state => {
    _ = state.elevations.update("pending", row => { row.intent.details = `{"to":"bo"}` })
  })
}

test "a check or a confirmation comes from its method's verifier, with its true time and device" {
  (check, caller, is_fair) = each(
    (fresh, "v", true),
    (fresh, "w", false),
    (Check { ..fresh, verifier: "w" }, "w", false),
    (Check { ..fresh, verifier: "w" }, "v", false),
    (Check { ..fresh, passed_at: now + 1s }, "v", false),
    (Check { ..fresh, device: "tablet" }, "v", false),
    (Check { ..fresh, enrollment: "other" }, "v", false),
  )

  expect is_fair == is_allowed(:verifier, caller: caller, state => {
    _ = state.sessions.update("s", row => row.checks.push(check))
  })

  expect is_fair == is_allowed(:verifier, caller: caller, state => {
    _ = state.elevations.update("pending", row => row.confirmations.push(check))
  })
}

test "a check or a confirmation is dropped only for a later one, or once it's canceled" {
  var before = sample()
  _ = before.elevations.update("pending", row => row.confirmations.push(passed))
  (left, is_canceled, may_drop) =
    each<(List<Check>, Bool, Bool)>(([], false, false), ([fresh], false, true), ([], true, true))
  if is_canceled { before.enrollments.remove(("ann", "e")) }

  expect may_drop == is_allowed(:verifier, before: before, state => {
    _ = state.sessions.update("s", row => { row.checks = left })
  })

  expect may_drop == is_allowed(:verifier, before: before, state => {
    _ = state.elevations.update("pending", row => { row.confirmations = left })
  })
}

test "a check on the session's device and one away from it don't stand in for each other" {
  (first, second, may_replace) = each(
    ("laptop", "laptop", true),
    ("laptop", "phone", false),
    ("phone", "laptop", false),
    ("phone", "tablet", true),
  )

  (earlier, later) = (Check { ..passed, device: first }, Check { ..fresh, device: second })
  var before = sample()
  before.enrollments.put(("ann", "e"), Enrollment { ..totp, device: none })
  _ = before.sessions.update("s", row => { row.checks = [earlier] })
  _ = before.elevations.update("pending", row => { row.confirmations = [earlier] })

  expect may_replace == is_allowed(:verifier, before: before, state => {
    _ = state.sessions.update("s", row => { row.checks = [later] })
  })

  expect may_replace == is_allowed(:verifier, before: before, state => {
    _ = state.elevations.update("pending", row => { row.confirmations = [later] })
  })
}

fn question_in(session: Str) -> Elevation {
  Elevation {
    intent: Intent { session, action: "pay", details: "\{}" },
    stage: :pending,
    expires_at: now + 1m,
  }
}

test "a question is refused past its session's hundredth place, and other changes aren't" {
  var before = sample()
  before.sessions.put("t", Session { user: "ann", device: "phone", expires_at: now + 1h })
  size = each(99, 100, 150)
  for i in before.elevations.size()..size { before.elevations.put("q{i}", question_in("s")) }

  session = each("s", "t")
  expect is_allowed(:app, before: before, state => state.elevations.put("y", question_in(session)))
    == (size < 100 or session == "t")
  expect is_allowed(:app, before: before, state => {
    _ = state.elevations.update("granted", row => { row.stage = :used })
  })
}

test "a question ends only its own session's elevation, retires it, and takes no retired id" {
  var before = sample()
  before.sessions.put("t", Session { user: "ann", device: "phone", expires_at: now + 1h })
  before.elevations.put("y", question_in("s"))
  (id, session, does_retire, is_right) = each(
    ("z", "s", true, true),
    ("z", "t", true, false),
    ("z", "s", false, false),
    ("x", "s", true, false),
  )

  expect is_right == is_allowed(:app, before: before, state => {
    state.elevations.put(id, question_in(session))
    state.elevations.remove("y")
    if does_retire { state.retire("y") }
  })
}

test "a grant needs enough checks, which were really passed, judged at the present time" {
  expect may_move("pending", :granted(at: now, basis: [passed]))
  expect not may_move("pending", :granted(at: now, basis: []))
  expect not may_move("pending", :granted(at: now, basis: [passed, passed]))
  expect not may_move("pending", :granted(at: now, basis: [fresh]))
  expect not may_move("pending", :granted(at: now - 1s, basis: [passed]))
}

test "a grant ends within a minute, and no later than its session" {
  (session_left, grant_left, is_in_time) =
    each((1h, 1m, true), (1h, 1m + 1ms, false), (30s, 30s, true), (30s, 30s + 1ms, false))

  var before = sample()
  _ = before.sessions.update("s", row => { row.expires_at = now + session_left })
  expect is_in_time == is_allowed(:app, before: before, state => {
    _ = state.elevations.update("pending", row => {
      row.stage = :granted(at: now, basis: [passed])
      row.expires_at = now + grant_left
    })
  })
}

test "a question ends within ten minutes, and no later than its session" {
  (session_left, question_left, is_in_time) =
    each((1h, 10m, true), (1h, 10m + 1ms, false), (2m, 2m, true), (2m, 2m + 1ms, false))

  var before = sample()
  _ = before.sessions.update("s", row => { row.expires_at = now + session_left })
  pending = before.elevations.get("pending") else panic("it's in the sample")
  expect is_in_time == is_allowed(:app, before: before, state => {
    question = Elevation { ..pending, expires_at: now + question_left }
    state.elevations.put(each("y", "pending"), question)
  })
}

test "only a granted elevation is used, and it's never granted again" {
  expect may_move("granted", :used)
  expect not may_move(each("pending", "early", "expired", "unbacked"), :used)
  expect not may_move("granted", :pending) and not may_move("used", :pending)
  expect not may_move("used", :granted(at: now, basis: [passed]))
}
