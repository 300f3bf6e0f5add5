import ../access
import ../state { ApiKey, Definition }
import ./sample { is_allowed, sample, totp }

test "a method, an enrollment or a key can't take an id that may have been removed" {
  (id, is_unused) = each(("a", false), ("x", false), ("y", true))
  definition = Definition { ..sample().methods.get("totp") else panic("it's in the sample"), id }
  expect is_unused
    == is_allowed(:admin, state => state.methods.put(each("sms", "palm"), definition))
  expect is_unused == is_allowed(:app, state => state.enrollments.put(("bo", id), totp))
  expect is_unused == is_allowed(:admin, state => {
    state.keys.put(id, ApiKey { name: "shop", holder: :app, hash: "3" })
  })
}

test "a removal retires its id, and no id is ever let out of retirement" {
  var before = sample()
  before.retired_through = ""
  (role, id) = each((access.Role.admin, "p"), (:admin, "w"), (:app, "e"))
  does_retire = each(true, false)
  expect does_retire == is_allowed(role, before: before, state => {
    match id {
      "p" => state.methods.remove("palm")
      "w" => state.keys.remove(id)
      else => state.enrollments.remove(("ann", id))
    }

    if does_retire { state.retire(id) }
  })

  expect not is_allowed(role, state => { state.retired_through = "w" })
}
