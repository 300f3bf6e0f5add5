import tasks
import server/scenarios { day, move_clock, power_loss, start, wait }
import ./scene {
  Bank, User, admin, asked, define_action, define_method, define_usual, holder_of, issue_app_key,
  issue_verifier_key, with_bank,
}

with scenarios

test "a session's trust fades, and a new check renews it" {
  with_bank(bank => {
    (totp, session) = (bank.enroll("ann", "totp", "phone"), bank.open("ann", "laptop"))
    expect bank.worths(session).is_empty()
    bank.pass(session, totp, "phone")
    expect bank.worths(session) == [40]
    expect bank.worths(bank.open("ann", "laptop")).is_empty()

    wait(44m + 30s)
    expect bank.worths(session) == [20]
    bank.pass(session, totp, "phone")
    expect bank.worths(session) == [40]
    wait(1h)
    expect bank.worths(session) == [0]
  })
}

test "typing a password on another device doesn't cost a session the trust that it had" {
  with_bank(bank => {
    define_action("close", `{"strength":90,"kinds":2,"needs_confirmation":false}`)
    (first, second) = each(("laptop", "phone"), ("phone", "laptop"))
    (password, key) = (bank.enroll("ann", "password"), bank.enroll("ann", "key", second))
    session = bank.open("ann", "laptop")
    bank.pass(session, password, first)
    bank.pass(session, key, second)
    expect asked(bank.ask(session, "close")) == "allow"

    bank.pass(session, password, second)
    expect asked(bank.ask(session, "close")) == "allow"
  })
}

test "a session keeps two checks of a password at most, and counts one" {
  with_bank(bank => {
    define_action("close", `{"strength":31,"kinds":1,"needs_confirmation":false}`)
    (password, session) = (bank.enroll("ann", "password"), bank.open("ann", "laptop"))
    for device in ["phone", "laptop", "tablet", "laptop"] { bank.pass(session, password, device) }
    shown = bank.app.get("/sessions/{session}")
    expect shown.int_at("checks.size") == 2
    expect (shown.text_at("checks.0.device"), shown.text_at("checks.1.device"))
      == ("tablet", "laptop")
    expect asked(bank.ask(session, "close")) == "deny"
  })
}

test "confirming with a password on another device doesn't undo its first confirmation" {
  with_bank(bank => {
    User { password, totp, .. } = bank.sign_up("ann")
    session = bank.open("ann", "laptop")
    bank.pass(session, totp, "phone")
    elevation = bank.ask(session, "payee").text_at("elevation")
    for device in ["laptop", "phone"] { bank.pass(session, password, device, confirms: elevation) }
    expect asked(bank.grant(elevation)) == "allow"
  })
}

test "a report has to come from the method's verifier, about that user's enrollment and device" {
  with_bank(bank => {
    (totp, session) = (bank.enroll("ann", "totp", "phone"), bank.open("ann", "laptop"))
    other = holder_of(issue_verifier_key("v", ["key"]))
    for (client, code) in [
      (bank.app, "wrong_role"),
      (admin(), "wrong_role"),
      (other, "wrong_method"),
    ] {
      expect Bank { ..bank, verifier: client }.report(session, totp, "phone").text_at("error")
        == code
    }

    expect bank.report(session, totp, "tablet").text_at("error") == "wrong_device"
    bos = bank.enroll("bo", "totp", "phone")
    expect bank.report(session, bos, "phone").text_at("error") == "not_enrolled"
    expect bank.worths(session).is_empty()
  })
}

test "a removal cancels trust in every session, and adding the same again doesn't restore it" {
  with_bank(bank => {
    totp = bank.enroll("ann", "totp", "phone")
    opened = [bank.open("ann", "laptop"), bank.open("ann", "tablet")]
    for session in opened { bank.pass(session, totp, "phone") }

    (client, path) = each(
      (bank.app, "/users/ann/enrollments/{totp}"),
      (admin(), "/methods/totp"),
      (admin(), "/keys/{bank.verifier_key}"),
    )

    expect client.delete(path).status() == 204
    for session in opened { expect bank.worths(session).is_empty() }

    define_usual(:totp)
    _ = bank.app.post("/users/ann/enrollments", `{"method":"totp","device":"phone"}`)
    expect bank.report(opened[0], totp, "phone").status()
      == if path.contains("keys") { 401 } else { 422 }
    for session in opened { expect bank.worths(session).is_empty() }
  })
}

test "what's added again gets a new id, even after a power loss and with the clock set back" {
  with_bank(bank => {
    totp = bank.enroll("ann", "totp", "phone")
    session = bank.open("ann", "laptop")
    bank.pass(session, totp, "phone")
    expect bank.app.delete("/users/ann/enrollments/{totp}").status() == 204
    expect admin().delete("/methods/totp").status() == 204
    power_loss()
    move_clock(-day)
    start([])

    define_usual(:totp)
    expect bank.enroll("ann", "totp", "phone") > totp
    expect issue_app_key("shop").text_at("id") > totp
    move_clock(day)
    expect bank.worths(session).is_empty()
  })
}

test "two checks that are reported at once are both kept" {
  with_bank(bank => {
    enrolled = [bank.enroll("ann", "password"), bank.enroll("ann", "totp", "phone")]
    session = bank.open("ann", "laptop")
    _ = simulate(
      only: [],
      () => tasks.map_index(2, i => bank.report(session, enrolled[i], "phone")),
    )
    expect bank.worths(session).sorted() == [30, 40]
  })
}

test "a confirmation backs only the elevation whose details the user was shown" {
  with_bank(bank => {
    (password, face) = (bank.enroll("ann", "password"), bank.enroll("ann", "face", "phone"))
    session = bank.open("ann", "laptop")
    bank.pass(session, password, "laptop")
    bank.pass(session, face, "phone")

    // The session has enough trust, so it only takes the easiest check to confirm.
    question = bank.ask(session, "payee", `{"to":"bo","cents":5}`)
    expect asked(question) == "face on phone"
    (mine, thiefs) =
      (question.text_at("elevation"), bank.ask(session, "payee").text_at("elevation"))
    shown = bank.verifier.get("/elevations/{mine}")
    expect shown.json_at("details") == `{"cents":5,"to":"bo"}` and shown.text_at("user") == "ann"

    bank.pass(session, face, "phone", confirms: mine)
    expect asked(bank.grant(thiefs)) == "face on phone"

    wait(1s)
    bank.pass(session, face, "phone")  // A later check doesn't undo the confirmation.
    expect asked(bank.grant(mine)) == "allow"
    expect bank.redeem(mine, session, "payee", `{"to":"bo","cents":5}`) == "done"
    expect asked(bank.ask(session, "payee", `{"to":"bo","cents":5}`)) == "face on phone"
  })
}

const payout = `{"strength":70,"kinds":2,"needs_confirmation":true,"confirmation_strength":40}`

test "a confirmation is as strong as its method is today, however far it has faded" {
  with_bank(bank => {
    define_action("payout", payout.replace("70", "50"))
    define_method("face", "inherence", strength: 40, nuisance: 5, shelf_life: 4m)
    (password, face) = (bank.enroll("ann", "password"), bank.enroll("ann", "face", "phone"))
    session = bank.open("ann", "laptop")
    elevation = bank.ask(session, "payout").text_at("elevation")
    bank.pass(session, face, "phone", confirms: elevation)
    bank.pass(session, password, "laptop")
    wait(2m + 28s)
    expect bank.worths(session) == [30, 30] and asked(bank.grant(elevation)) == "allow"

    for (strength, outcome) in [(39, "canceled"), (40, "done")] {
      define_method("face", "inherence", strength: strength, nuisance: 5, shelf_life: 4m)
      expect bank.redeem(elevation, session, "payout") == outcome
    }
  })
}

test "a weak confirmation counts as an ordinary check, and doesn't undo a strong one" {
  with_bank(bank => {
    define_action("payout", payout)
    enrolled = [bank.enroll("ann", "password"), bank.enroll("ann", "totp", "phone")]
    session = bank.open("ann", "laptop")
    elevation = bank.ask(session, "payout").text_at("elevation")
    for at in each([0, 1], [1, 0]) {
      bank.pass(session, enrolled[at], ["laptop", "phone"][at], confirms: elevation)
    }

    expect asked(bank.grant(elevation)) == "allow"
  })
}

test "a strong confirmation has to be among the checks that are counted" {
  with_bank(bank => {
    define_action("payout", payout)
    (password, totp) = (bank.enroll("ann", "password"), bank.enroll("ann", "totp", "laptop"))
    (key, session) = (bank.enroll("ann", "key", "fob"), bank.open("ann", "laptop"))
    bank.pass(session, key, "fob")
    elevation = bank.ask(session, "payout").text_at("elevation")

    // The second kind has to be the password, which leaves no room for the laptop's code.
    for enrollment in [password, totp] {
      bank.pass(session, enrollment, "laptop", confirms: elevation)
    }

    expect asked(bank.grant(elevation)) == "key on fob"
  })
}

test "a confirmation has to be for a pending elevation of the same session" {
  with_bank(bank => {
    (key, session) = (bank.enroll("ann", "key", "fob"), bank.open("ann", "laptop"))
    elevation = bank.ask(session, "read-profile").text_at("elevation")
    other = bank.open("ann", "tablet")
    expect bank.report(other, key, "fob", confirms: elevation).text_at("error") == "mismatch"
    expect bank.report(session, key, "fob", confirms: "made-up").text_at("error") == "no_elevation"
    expect bank.worths(other).is_empty() and bank.worths(session).is_empty()

    bank.pass(session, key, "fob")
    _ = bank.grant(elevation)
    late = bank.report(session, key, "fob", confirms: elevation)
    expect late.text_at("error") == "already_granted"
  })
}

test "a confirmation is canceled with its enrollment" {
  with_bank(bank => {
    (password, session) = (bank.enroll("ann", "password"), bank.open("ann", "laptop"))
    (face, key) = (bank.enroll("ann", "face", "phone"), bank.enroll("ann", "key", "fob"))
    bank.pass(session, password, "laptop")
    bank.pass(session, key, "fob")
    elevation = bank.ask(session, "payee").text_at("elevation")
    bank.pass(session, face, "phone", confirms: elevation)
    _ = bank.app.delete("/users/ann/enrollments/{face}")
    expect asked(bank.grant(elevation)) == "password on laptop"
  })
}

test "an elevation keeps a confirmation for each enrollment, so either can outlast the other" {
  with_bank(bank => {
    (password, session) = (bank.enroll("ann", "password"), bank.open("ann", "laptop"))
    (face, key) = (bank.enroll("ann", "face", "phone"), bank.enroll("ann", "key", "fob"))
    bank.pass(session, password, "laptop")
    elevation = bank.ask(session, "payee").text_at("elevation")
    bank.pass(session, face, "phone", confirms: elevation)
    bank.pass(session, key, "fob", confirms: elevation)

    expect bank.app.delete("/users/ann/enrollments/{each(key, face)}").status() == 204
    expect asked(bank.grant(elevation)) == "allow"
    expect bank.redeem(elevation, session, "payee") == "done"
  })
}

test "a password that's on record twice, as a confirmation and from another device, counts once" {
  with_bank(bank => {
    define_action("close", `{"strength":60,"kinds":1,"needs_confirmation":true}`)
    (password, session) = (bank.enroll("ann", "password"), bank.open("ann", "laptop"))
    _ = bank.enroll("ann", "key", "fob")
    elevation = bank.ask(session, "close").text_at("elevation")
    bank.pass(session, password, "laptop", confirms: elevation)
    bank.pass(session, password, "phone")
    expect asked(bank.grant(elevation)) == "key on fob"
  })
}
