import ../lockout { Tally }
import ../names { Name }
import ./sample { is_allowed, sample, set_tally, totp }

test "only an app changes enrollments" {
  role = each(access.Role.all)
  expect is_allowed(role, state => state.enrollments.remove(("ann", "e"))) == (role is :app)
  expect is_allowed(role, state => state.enrollments.put(("bo", "y"), totp)) == (role is :app)
}

test "a user has at most eight enrollments" {
  added = each(7, 8)
  expect (added == 7) == is_allowed(
    :app,
    state => for i in 0..added {
      state.enrollments.put(("ann", "y{i}"), Enrollment { ..totp, device: "fob-{i}" })
    },
  )
}

test "a user has a method twice only on two named devices" {
  (first, second, is_distinct) = each<(Name?, Name?, Bool)>(
    ("phone", "tablet", true),
    ("phone", "phone", false),
    ("phone", none, false),
    (none, "phone", false),
    (none, none, false),
  )

  var before = sample()
  before.enrollments.put(("ann", "e"), Enrollment { ..totp, device: first })
  user = each("ann", "bo")
  expect (is_distinct or user == "bo") == is_allowed(:app, before: before, state => {
    state.enrollments.put((user, "y"), Enrollment { ..totp, device: second })
  })
}

test "a pair that was saved before that rule doesn't stop a user's other changes" {
  var before = sample()
  before.enrollments.put(("ann", "f"), Enrollment { ..totp, device: none })
  palm = Enrollment { method: "palm", method_id: "p", device: none }
  expect is_allowed(:verifier, before: before, state => set_tally(edit state, Tally {
    failures: 1,
  }))

  expect is_allowed(:app, before: before, state => state.enrollments.put(("ann", "y"), palm))
  expect is_allowed(
    :app,
    before: before,
    state => state.enrollments.remove(("ann", each("e", "f"))),
  )
}

test "an enrollment keeps its method, and never loses its device" {
  edited = each(
    Enrollment { ..totp, method: "sms" },
    Enrollment { ..totp, method_id: "y" },
    Enrollment { ..totp, method: "sms", device: "tablet" },
    Enrollment { ..totp, device: none },
  )

  expect not is_allowed(:app, state => state.enrollments.put(("ann", "e"), edited))
}
