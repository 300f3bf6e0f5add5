import tasks
import server/scenarios { day, move_clock, power_loss, start, wait }
import ./scene {
  Bank, admin, asked, define_action, define_usual, holder_of, issue_app_key, issue_verifier_key,
  with_bank,
}

with scenarios

test "a session's trust fades, and a new check renews it" {
  with_bank(bank => {
    (totp, session) = (bank.enroll("ann", "totp", "phone"), bank.open("ann", "laptop"))
    expect bank.worths(session).is_empty()
    bank.pass(session, totp, "phone")
    expect bank.worths(session) == [40]
    expect bank.worths(bank.open("ann", "laptop")).is_empty()

    wait(44m + 30s)
    expect bank.worths(session) == [20]
    bank.pass(session, totp, "phone")
    expect bank.worths(session) == [40]
    wait(1h)
    expect bank.worths(session) == [0]
  })
}

test "typing a password on another device doesn't cost a session the trust that it had" {
  with_bank(bank => {
    define_action("close", `{"strength":90,"kinds":2,"needs_confirmation":false}`)
    (first, second) = each(("laptop", "phone"), ("phone", "laptop"))
    (password, key) = (bank.enroll("ann", "password"), bank.enroll("ann", "key", second))
    session = bank.open("ann", "laptop")
    bank.pass(session, password, first)
    bank.pass(session, key, second)
    expect asked(bank.ask(session, "close")) == "allow"

    bank.pass(session, password, second)
    expect asked(bank.ask(session, "close")) == "allow"
  })
}

test "a session keeps two checks of a password at most, and counts one" {
  with_bank(bank => {
    define_action("close", `{"strength":31,"kinds":1,"needs_confirmation":false}`)
    (password, session) = (bank.enroll("ann", "password"), bank.open("ann", "laptop"))
    for device in ["phone", "laptop", "tablet", "laptop"] { bank.pass(session, password, device) }
    shown = bank.app.get("/sessions/{session}")
    expect shown.int_at("checks.size") == 2
    expect (shown.text_at("checks.0.device"), shown.text_at("checks.1.device"))
      == ("tablet", "laptop")
    expect asked(bank.ask(session, "close")) == "deny"
  })
}

test "a password that's typed on a third device replaces the one from the second" {
  with_bank(bank => {
    (eve, session) = (bank.sign_up("eve"), bank.open("eve", "laptop"))
    bank.pass(session, eve.password, "tablet")
    bank.pass(session, eve.totp, "phone")
    expect asked(bank.ask(session, "export")) == "allow"

    bank.pass(session, eve.password, "phone")
    expect asked(bank.ask(session, "export")) == "password on laptop"
  })
}

test "a report has to come from the method's verifier, about that user's enrollment and device" {
  with_bank(bank => {
    (totp, session) = (bank.enroll("ann", "totp", "phone"), bank.open("ann", "laptop"))
    other = holder_of(issue_verifier_key("v", ["key"]))
    for (client, code) in [
      (bank.app, "wrong_role"),
      (admin(), "wrong_role"),
      (other, "wrong_method"),
    ] {
      expect Bank { ..bank, verifier: client }.report(session, totp, "phone").text_at("error")
        == code
    }

    expect bank.report(session, totp, "tablet").text_at("error") == "wrong_device"
    bos = bank.enroll("bo", "totp", "phone")
    expect bank.report(session, bos, "phone").text_at("error") == "not_enrolled"
    expect bank.worths(session).is_empty()
  })
}

test "a removal cancels trust in every session, and adding the same again doesn't restore it" {
  with_bank(bank => {
    totp = bank.enroll("ann", "totp", "phone")
    opened = [bank.open("ann", "laptop"), bank.open("ann", "tablet")]
    for session in opened { bank.pass(session, totp, "phone") }

    (client, path) = each(
      (bank.app, "/users/ann/enrollments/{totp}"),
      (admin(), "/methods/totp"),
      (admin(), "/keys/{bank.verifier_key}"),
    )

    expect client.delete(path).status() == 204
    for session in opened { expect bank.worths(session).is_empty() }

    define_usual(:totp)
    _ = bank.app.post("/users/ann/enrollments", `{"method":"totp","device":"phone"}`)
    expect bank.report(opened[0], totp, "phone").status()
      == if path.contains("keys") { 401 } else { 422 }
    for session in opened { expect bank.worths(session).is_empty() }
  })
}

test "what's added again gets a new id, even after a power loss and with the clock set back" {
  with_bank(bank => {
    totp = bank.enroll("ann", "totp", "phone")
    session = bank.open("ann", "laptop")
    bank.pass(session, totp, "phone")
    expect bank.app.delete("/users/ann/enrollments/{totp}").status() == 204
    expect admin().delete("/methods/totp").status() == 204
    power_loss()
    move_clock(-day)
    start([])

    define_usual(:totp)
    expect bank.enroll("ann", "totp", "phone") > totp
    expect issue_app_key("shop").text_at("id") > totp
    move_clock(day)
    expect bank.worths(session).is_empty()
  })
}

test "two checks that are reported at once are both kept" {
  with_bank(bank => {
    enrolled = [bank.enroll("ann", "password"), bank.enroll("ann", "totp", "phone")]
    session = bank.open("ann", "laptop")
    _ = simulate(
      only: [],
      () => tasks.map_index(2, i => bank.report(session, enrolled[i], "phone")),
    )
    expect bank.worths(session).sorted() == [30, 40]
  })
}
