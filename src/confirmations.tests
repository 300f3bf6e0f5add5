// Checks that are passed for one elevation's very details, and how strong they have to be.
import json
import server/scenarios { wait }
import ./scene { Missing, User, admin, asked, define_action, define_method, with_bank }

with scenarios

test "a confirmation backs only the elevation whose details the user was shown" {
  with_bank(bank => {
    (password, face) = (bank.enroll("ann", "password"), bank.enroll("ann", "face", "phone"))
    session = bank.open("ann", "laptop")
    bank.pass(session, password, "laptop")
    bank.pass(session, face, "phone")

    // The session has enough trust, so it only takes the easiest check to confirm.
    question = bank.ask(session, "payee", `{"to":"bo","cents":5}`)
    expect asked(question) == "face on phone"
    (mine, thiefs) =
      (question.text_at("elevation"), bank.ask(session, "payee").text_at("elevation"))
    shown = bank.verifier.get("/elevations/{mine}")
    expect shown.json_at("details") == `{"cents":5,"to":"bo"}` and shown.text_at("user") == "ann"

    bank.pass(session, face, "phone", confirms: mine)
    expect asked(bank.grant(thiefs)) == "face on phone"

    wait(1s)
    bank.pass(session, face, "phone")  // A later check doesn't undo the confirmation.
    expect asked(bank.grant(mine)) == "allow"
    expect bank.redeem(mine, session, "payee", `{"to":"bo","cents":5}`) == "done"
    expect asked(bank.ask(session, "payee", `{"to":"bo","cents":5}`)) == "face on phone"
  })
}

test "a confirmation has to be for a pending elevation of the same session" {
  with_bank(bank => {
    (key, session) = (bank.enroll("ann", "key", "fob"), bank.open("ann", "laptop"))
    elevation = bank.ask(session, "read-profile").text_at("elevation")
    other = bank.open("ann", "tablet")
    expect bank.report(other, key, "fob", confirms: elevation).text_at("error") == "mismatch"
    expect bank.report(session, key, "fob", confirms: "made-up").text_at("error") == "no_elevation"
    expect bank.worths(other).is_empty() and bank.worths(session).is_empty()

    bank.pass(session, key, "fob")
    _ = bank.grant(elevation)
    late = bank.report(session, key, "fob", confirms: elevation)
    expect late.text_at("error") == "already_granted"
  })
}

test "a confirmation is canceled with its enrollment" {
  with_bank(bank => {
    (password, session) = (bank.enroll("ann", "password"), bank.open("ann", "laptop"))
    (face, key) = (bank.enroll("ann", "face", "phone"), bank.enroll("ann", "key", "fob"))
    bank.pass(session, password, "laptop")
    bank.pass(session, key, "fob")
    elevation = bank.ask(session, "payee").text_at("elevation")
    bank.pass(session, face, "phone", confirms: elevation)
    _ = bank.app.delete("/users/ann/enrollments/{face}")
    expect asked(bank.grant(elevation)) == "password on laptop"
  })
}

test "an elevation keeps a confirmation for each enrollment, so either can outlast the other" {
  with_bank(bank => {
    (password, session) = (bank.enroll("ann", "password"), bank.open("ann", "laptop"))
    (face, key) = (bank.enroll("ann", "face", "phone"), bank.enroll("ann", "key", "fob"))
    bank.pass(session, password, "laptop")
    elevation = bank.ask(session, "payee").text_at("elevation")
    bank.pass(session, face, "phone", confirms: elevation)
    bank.pass(session, key, "fob", confirms: elevation)

    expect bank.app.delete("/users/ann/enrollments/{each(key, face)}").status() == 204
    expect asked(bank.grant(elevation)) == "allow"
    expect bank.redeem(elevation, session, "payee") == "done"
  })
}

test "confirming with a password on another device doesn't undo its first confirmation" {
  with_bank(bank => {
    User { password, totp, .. } = bank.sign_up("ann")
    session = bank.open("ann", "laptop")
    bank.pass(session, totp, "phone")
    elevation = bank.ask(session, "payee").text_at("elevation")
    for device in ["laptop", "phone"] { bank.pass(session, password, device, confirms: elevation) }
    expect asked(bank.grant(elevation)) == "allow"
  })
}

test "a password that's on record twice, as a confirmation and from another device, counts once" {
  with_bank(bank => {
    define_action("close", `{"strength":60,"kinds":1,"needs_confirmation":true}`)
    (password, session) = (bank.enroll("ann", "password"), bank.open("ann", "laptop"))
    _ = bank.enroll("ann", "key", "fob")
    elevation = bank.ask(session, "close").text_at("elevation")
    bank.pass(session, password, "laptop", confirms: elevation)
    bank.pass(session, password, "phone")
    expect asked(bank.grant(elevation)) == "key on fob"
  })
}

fn payout_with(
  confirmation_strength: Int,
  strength: Int = 70,
  needs_confirmation: Bool = true,
) -> Text {
  json.object()
    .put("strength", strength)
    .put("kinds", 2)
    .put("needs_confirmation", needs_confirmation)
    .put("confirmation_strength", confirmation_strength)
    .finish()
}

test "a confirmation needs a method as strong as the action demands today" {
  with_bank(bank => {
    define_action("payout", payout_with(40))
    dee = bank.sign_up("dee")
    _ = bank.enroll("dee", "key", "fob")
    session = bank.sign_in(dee, "laptop")
    bank.pass(session, dee.totp, "phone")
    expect asked(bank.ask(session, "payee")) == "password on laptop"
    question = bank.ask(session, "payout")
    expect asked(question) == "totp on phone"

    elevation = question.text_at("elevation")
    bank.pass(session, dee.password, "laptop", confirms: elevation)
    expect asked(bank.grant(elevation)) == "totp on phone"
    expect asked(bank.grant_without(elevation, Missing { devices: ["phone"] })) == "key on fob"
    expect asked(bank.grant_without(elevation, Missing { devices: ["phone", "fob"] })) == "blocked"

    bank.pass(session, dee.totp, "phone", confirms: elevation)
    expect asked(bank.grant(elevation)) == "allow"

    define_action("payout", payout_with(41))
    expect admin().get("/actions").contains(`"confirmation_strength":41`)
    expect bank.redeem(elevation, session, "payout") == "canceled"
    expect asked(bank.ask(session, "payout")) == "key on fob"

    define_action("payout", payout_with(61))
    expect asked(bank.ask(session, "payout")) == "deny"
    for bad in [payout_with(0), payout_with(101), payout_with(40, needs_confirmation: false)] {
      expect admin().put("/actions/payout", bad).status() == 400
    }
  })
}

test "a confirmation is as strong as its method is today, however far it has faded" {
  with_bank(bank => {
    define_action("payout", payout_with(40, strength: 50))
    define_method("face", "inherence", strength: 40, nuisance: 5, shelf_life: 4m)
    (password, face) = (bank.enroll("ann", "password"), bank.enroll("ann", "face", "phone"))
    session = bank.open("ann", "laptop")
    elevation = bank.ask(session, "payout").text_at("elevation")
    bank.pass(session, face, "phone", confirms: elevation)
    bank.pass(session, password, "laptop")
    wait(2m + 28s)
    expect bank.worths(session) == [30, 30] and asked(bank.grant(elevation)) == "allow"

    for (strength, outcome) in [(39, "canceled"), (40, "done")] {
      define_method("face", "inherence", strength: strength, nuisance: 5, shelf_life: 4m)
      expect bank.redeem(elevation, session, "payout") == outcome
    }
  })
}

test "a weak confirmation counts as an ordinary check, and doesn't undo a strong one" {
  with_bank(bank => {
    define_action("payout", payout_with(40))
    enrolled = [bank.enroll("ann", "password"), bank.enroll("ann", "totp", "phone")]
    session = bank.open("ann", "laptop")
    elevation = bank.ask(session, "payout").text_at("elevation")
    for at in each([0, 1], [1, 0]) {
      bank.pass(session, enrolled[at], ["laptop", "phone"][at], confirms: elevation)
    }

    expect asked(bank.grant(elevation)) == "allow"
  })
}

test "a strong confirmation has to be among the checks that are counted" {
  with_bank(bank => {
    define_action("payout", payout_with(40))
    (password, totp) = (bank.enroll("ann", "password"), bank.enroll("ann", "totp", "laptop"))
    (key, session) = (bank.enroll("ann", "key", "fob"), bank.open("ann", "laptop"))
    bank.pass(session, key, "fob")
    elevation = bank.ask(session, "payout").text_at("elevation")

    // The second kind has to be the password, which leaves no room for the laptop's code.
    for enrollment in [password, totp] {
      bank.pass(session, enrollment, "laptop", confirms: elevation)
    }

    expect asked(bank.grant(elevation)) == "key on fob"
  })
}
