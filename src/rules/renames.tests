import ../access
import ../lockout { Tally }
import ../names { Name }
import ../state { Check, Enrollment }
import ./sample { fresh, is_allowed, locked, now, passed, sample, sample_with, set_tally, totp }

const to_pixel = Renaming { user: "ann", from: "phone", to: "pixel" }

fn rename_phone(edit state: State) {
  _ = state.enrollments.update(("ann", "e"), row => { row.device = "pixel" })
}

test "a name becomes old only as its user's device is renamed from it" {
  (does_rename, user, name) = (each(true, false), each("ann", "bo"), each("phone", "laptop"))
  expect (does_rename and user == "ann" and name == "phone") == is_allowed(:app, state => {
    if does_rename { rename_phone(edit state) }
    state.old_names.put((user, name), ())
  })
}

test "a name stops being old just when one of its user's enrollments takes it" {
  var before = sample()
  before.old_names.put(("ann", "pixel"), ())
  (taker, is_freed) = (each("rename", "ann", "bo", "nobody"), each(true, false))
  expect (is_freed == (taker is "rename" | "ann")) == is_allowed(:app, before: before, state => {
    match taker {
      "rename" => rename_phone(edit state)
      "nobody" => {}
      else => state.enrollments.put((taker, "y"), Enrollment { ..totp, device: "pixel" })
    }

    if is_freed { state.old_names.remove(("ann", "pixel")) }
  })
}

test "no session, check or confirmation takes one of its user's old names" {
  user = each("ann", "bo")
  var before = sample()
  before.enrollments.put(("ann", "e"), Enrollment { ..totp, device: none })
  before.old_names.put((user, "desk"), ())
  check = Check { ..fresh, device: "desk" }
  expect (user == "bo") == is_allowed(:verifier, before: before, state => match each(0..3) {
    0 => state.sessions.put("t", Session { user: "ann", device: "desk", expires_at: now + 1h })
    1 => _ = state.sessions.update("s", row => row.checks.push(check))
    else => _ = state.elevations.update("pending", row => row.confirmations.push(check))
  })
}

test "only an app renames a device, and that lifts no lock" {
  (role, does_lift) = (each(access.Role.all), each(false, true))
  expect (role is :app and not does_lift)
    == is_allowed(role, before: sample_with(locked), state => {
      rename_phone(edit state)
      if does_lift { set_tally(edit state, Tally {}) }
    })
}

test "a rename gives no device to an enrollment that has none" {
  var before = sample()
  before.enrollments.put(("ann", "e"), Enrollment { ..totp, device: none })
  expect not is_allowed(:app, before: before, state => rename_phone(edit state))
}

test "a rename doesn't put a method twice on one device, and an old pair doesn't stop it" {
  device = each<Name?>("pixel", "tablet", none)
  var before = sample()
  before.enrollments.put(("ann", "f"), Enrollment { ..totp, device })
  expect is_allowed(:app, before: before, state => rename_phone(edit state)) == (device != "pixel")
}

test "a check follows its user's rename, and changes in no other way with it" {
  moved = Check { ..passed, device: "pixel" }
  (does_rename, check, is_right) = each(
    (true, moved, true),
    (false, moved, false),
    (true, Check { ..moved, device: "tablet" }, false),
    (true, Check { ..moved, passed_at: now }, false),
  )

  user = each("ann", "bo")
  var before = sample()
  _ = before.sessions.update("s", row => { row.user = user })
  expect (is_right and user == "ann") == is_allowed(:app, before: before, state => {
    if does_rename { rename_phone(edit state) }
    _ = state.sessions.update("s", row => { row.checks = [check] })
  })
}

test "a grant follows a rename, and isn't lengthened by it" {
  (does_rename, extra) = (each(true, false), each(0s, 1s))
  expect (does_rename and extra == 0s) == is_allowed(:app, state => {
    if does_rename { rename_phone(edit state) }
    _ = state.elevations.update(each("granted", "expired"), row => {
      row = Elevation { ..to_pixel.elevation(row), expires_at: row.expires_at + extra }
    })
  })
}
