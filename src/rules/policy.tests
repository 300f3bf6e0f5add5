import ../names { Name }
import ../state { ApiKey, Holder }
import ./sample { is_allowed, sample }

test "only an administrator changes the policy and keys" {
  role = each(access.Role.all)
  expect is_allowed(role, state => state.methods.remove("palm")) == (role is :admin)
  expect is_allowed(role, state => state.actions.remove("pay")) == (role is :admin)
  expect is_allowed(role, state => state.keys.remove("w")) == (role is :admin)
}

fn set_holder(edit state: State, id: Str, holder: Holder) {
  _ = state.keys.update(id, key => { key.holder = holder })
}

test "a method that's removed or replaced is taken from every key, and no other is" {
  var before = sample()
  set_holder(edit before, "w", :verifier(["sms", "totp", "palm"]))
  (first, second, is_right) = each<(List<Name>, List<Name>, Bool)>(
    ([], ["sms", "palm"], true),
    (["totp"], ["sms", "palm"], false),
    ([], ["sms", "totp", "palm"], false),
    ([], ["sms"], false),
    ([], ["palm"], false),
  )

  is_replaced = each(false, true)
  expect is_right == is_allowed(:admin, before: before, state => {
    _ = state.methods.update("totp", row => { row.id = "y" })
    if not is_replaced { state.methods.remove("totp") }
    set_holder(edit state, "v", :verifier(first))
    set_holder(edit state, "w", :verifier(second))
  })
}

test "a key keeps its role and its methods while none is removed" {
  var before = sample()
  before.keys.put("a", ApiKey { name: "a", holder: :app, hash: "3" })
  (id, holder) = each(
    ("v", Holder.verifier(["totp", "sms"])),
    ("v", :verifier([])),
    ("v", :app),
    ("a", :verifier(["totp"])),
  )

  expect not is_allowed(:admin, before: before, state => set_holder(edit state, id, holder))
}
