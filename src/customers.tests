// One story, in which a bank's customers rename devices, confirm a payout and see the clock step.
// Each part goes on from the last.
import json
import server/scenarios { Reply, kill, move_clock, start }
import ./scene {
  Bank, Missing, Tally, User, admin, asked, define_action, define_usual, is_conflict, with_bank,
}

with scenarios

fn payout_with(confirmation_strength: Int, needs_confirmation: Bool = true) -> Text {
  json.object()
    .put("strength", 70)
    .put("kinds", 2)
    .put("needs_confirmation", needs_confirmation)
    .put("confirmation_strength", confirmation_strength)
    .finish()
}

test "each customer is allowed on just the proof that they have" {
  with_bank(bank => {
    define_usual(:totp, locks: (3, 5m))
    define_usual(:key, locks: (1, 10m))
    define_action("payout", payout_with(40))

    ann_renames_by_mistake(bank, bank.sign_up("ann"))
    bob_picks_names_in_use(bank, bank.sign_up("bob"))
    cal_renames_while_asked(bank, bank.sign_up("cal"))
    cal_takes_names_again(bank)
    (session, elevation) = dee_confirms_a_payout(bank, bank.sign_up("dee"))
    payouts_get_stricter(bank, session, elevation)

    // test/run.py has the part in which a busy verifier reports Dee's failures.
    eves_clock_steps_back(bank, bank.sign_up("eve"))
  })
}

fn ann_renames_by_mistake(bank: Bank, ann: User) {
  session = bank.open("ann", "laptop")
  bank.pass(session, ann.password, "laptop")
  paths = ["/users/ann/enrollments", "/sessions/{session}"]
  shown = paths.map(path => bank.app.get(path).body)
  refusal = bank.app.post("/users/ann/devices/phone/rename", `{"to":"laptop"}`)
  expect is_conflict(refusal, "device_in_use")
  expect paths.map(path => bank.app.get(path).body) == shown

  bank.pass(session, bank.enroll("ann", "key", "laptop"), "laptop")
  question = bank.ask(session, "export")
  expect asked(question) == "totp on phone"
  bank.pass(session, ann.totp, "phone")
  expect asked(bank.grant(question.text_at("elevation"))) == "allow"
}

fn bob_picks_names_in_use(bank: Bank, bob: User) {
  _ = bank.enroll("bob", "key", "fob")
  expect bank.rename("bob", "phone", "fob") == "device_in_use"
  _ = bank.enroll("bob", "key", "spare")
  expect bank.rename("bob", "spare", "fob") == "already_enrolled"

  session = bank.open("bob", "laptop")
  bank.pass(session, bob.password, "tablet")
  for name in ["laptop", "tablet"] { expect bank.rename("bob", "phone", name) == "device_in_use" }
  expect bank.app.delete("/sessions/{session}").status() == 204
  expect bank.rename("bob", "phone", "tablet") == "done"
}

fn cal_renames_while_asked(bank: Bank, cal: User) {
  _ = bank.enroll("cal", "key", "fob")
  session = bank.open("cal", "phone")
  bank.pass(session, cal.totp, "phone")
  question = bank.ask(session, "payee")
  expect asked(question) == "password on phone, key on fob"
  elevation = question.text_at("elevation")

  expect bank.rename("cal", "phone", "pixel") == "done"
  expect is_conflict(
    bank.report(session, cal.password, "phone", confirms: elevation),
    "wrong_device",
  )
  expect is_conflict(bank.report_failure(session, cal.password, "phone"), "wrong_device")
  expect bank.tally("cal", cal.password) == Tally { failures: 0 }
  expect asked(bank.grant(elevation)) == "password on pixel, key on fob"

  expect is_conflict(bank.try_to_open("cal", "phone"), "wrong_device")
  kill()
  start([])
  expect is_conflict(bank.try_to_open("cal", "phone"), "wrong_device")
  expect bank.try_to_open("ann", "phone").status() == 201
}

fn cal_takes_names_again(bank: Bank) {
  expect bank.rename("cal", "pixel", "blue") == "done"
  for name in ["phone", "pixel"] {
    expect is_conflict(bank.try_to_open("cal", name), "wrong_device")
  }

  expect bank.rename("cal", "blue", "phone") == "done"
  expect bank.try_to_open("cal", "phone").status() == 201
  for name in ["pixel", "blue"] {
    expect is_conflict(bank.try_to_open("cal", name), "wrong_device")
  }

  _ = bank.enroll("cal", "key", "pixel")
  expect bank.try_to_open("cal", "pixel").status() == 201
}

// Returns her session, and the elevation that she's granted.
fn dee_confirms_a_payout(bank: Bank, dee: User) -> (Text, Text) {
  _ = bank.enroll("dee", "key", "fob")
  session = bank.open("dee", "laptop")
  bank.pass(session, dee.password, "laptop")
  bank.pass(session, dee.totp, "phone")
  expect asked(bank.ask(session, "payee")) == "password on laptop"
  question = bank.ask(session, "payout")
  expect asked(question) == "totp on phone"

  elevation = question.text_at("elevation")
  bank.pass(session, dee.password, "laptop", confirms: elevation)
  expect asked(bank.grant(elevation)) == "totp on phone"
  expect asked(bank.grant_without(elevation, Missing { devices: ["phone"] })) == "key on fob"
  expect asked(bank.grant_without(elevation, Missing { devices: ["phone", "fob"] })) == "blocked"

  bank.pass(session, dee.totp, "phone", confirms: elevation)
  expect asked(bank.grant(elevation)) == "allow"
  (session, elevation)
}

fn payouts_get_stricter(bank: Bank, session: Str, elevation: Str) {
  define_action("payout", payout_with(41))
  expect admin().get("/actions").contains(`"confirmation_strength":41`)
  expect bank.redeem(elevation, session, "payout") == "canceled"
  expect asked(bank.ask(session, "payout")) == "key on fob"

  define_action("payout", payout_with(61))
  expect asked(bank.ask(session, "payout")) == "deny"
  for bad in [payout_with(0), payout_with(101), payout_with(40, needs_confirmation: false)] {
    expect admin().put("/actions/payout", bad).status() == 400
  }
}

fn eves_clock_steps_back(bank: Bank, eve: User) {
  session = bank.open("eve", "laptop")
  bank.pass(session, eve.password, "laptop")
  bank.pass(session, eve.totp, "phone")
  granted = bank.ask(session, "export")
  expect asked(granted) == "allow"

  (step, worths, decision, outcome) =
    each((5s, [30, 40], "allow", "done"), (70s, [0, 0], "step_up", "canceled"))
  move_clock(-step)
  expect bank.worths(session) == worths
  expect bank.ask(session, "export").text_at("decision") == decision
  expect bank.redeem(granted.text_at("elevation"), session, "export") == outcome
}
