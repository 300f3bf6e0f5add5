// One story, in which each of a bank's customers meets a way to be allowed on too little proof.
// Each part goes on from the last.
import server/scenarios
import ./scene { Bank, asked, define_action, define_method, with_bank }

with scenarios

// A user's enrollments.
data Customer { password: Text, totp: Text }

fn sign_up(bank: Bank, user: Str, has_key: Bool = false) -> Customer {
  customer = Customer {
    password: bank.enroll(user, "password"),
    totp: bank.enroll(user, "totp", "phone"),
  }

  if has_key { _ = bank.enroll(user, "key", "fob") }
  customer
}

test "no customer is allowed on too little proof" {
  with_bank(bank => {
    define_method("totp", "possession", strength: 40, nuisance: 30, shelf_life: 1h, locks: (3, 5m))
    define_method("key", "possession", strength: 60, nuisance: 40, shelf_life: 1h, locks: (1, 10m))
    define_action("export", `{"strength":70,"kinds":2,"needs_confirmation":false}`)
    define_action("payee", `{"strength":70,"kinds":2,"needs_confirmation":true}`)

    ann_renames_by_mistake(bank, sign_up(bank, "ann"))
    bob_picks_names_in_use(bank, sign_up(bank, "bob", has_key: true))
  })
}

fn ann_renames_by_mistake(bank: Bank, ann: Customer) {
  session = bank.open("ann", "laptop")
  bank.pass(session, ann.password, "laptop")
  paths = ["/users/ann/enrollments", "/sessions/{session}"]
  shown = paths.map(path => bank.app.get(path).body)
  refusal = bank.app.post("/users/ann/devices/phone/rename", `{"to":"laptop"}`)
  expect refusal.status() == 409 and refusal.text_at("error") == "device_in_use"
  expect paths.map(path => bank.app.get(path).body) == shown

  bank.pass(session, bank.enroll("ann", "key", "laptop"), "laptop")
  question = bank.ask(session, "export")
  expect asked(question) == "totp on phone"
  bank.pass(session, ann.totp, "phone")
  expect asked(bank.grant(question.text_at("elevation"))) == "allow"
}

fn bob_picks_names_in_use(bank: Bank, bob: Customer) {
  expect bank.rename("bob", "phone", "fob") == "device_in_use"
  _ = bank.enroll("bob", "key", "spare")
  expect bank.rename("bob", "spare", "fob") == "already_enrolled"

  session = bank.open("bob", "laptop")
  bank.pass(session, bob.password, "tablet")
  for name in ["laptop", "tablet"] { expect bank.rename("bob", "phone", name) == "device_in_use" }
  expect bank.app.delete("/sessions/{session}").status() == 204
  expect bank.rename("bob", "phone", "tablet") == "done"
}
