import server/scenarios { move_clock, wait }
import ./scene { admin, asked, with_bank }

with scenarios

test "a password is enough to read a profile, but a change of payee needs another kind of check" {
  with_bank(bank => {
    (password, totp) = (bank.enroll("ann", "password"), bank.enroll("ann", "totp", "phone"))
    _ = bank.enroll("ann", "key", "fob")
    session = bank.open("ann", "laptop")
    expect asked(bank.ask(session, "read-profile")) == "password on laptop"

    bank.pass(session, password, "laptop")
    expect asked(bank.ask(session, "read-profile")) == "allow"
    question = bank.ask(session, "change-payee")
    expect asked(question) == "totp on phone" and question.text_at("checks.0.enrollment") == totp

    elevation = question.text_at("elevation")
    expect asked(bank.grant(elevation)) == "totp on phone"
    bank.pass(session, totp, "phone")
    granted = bank.grant(elevation)
    expect asked(granted) == "allow" and bank.grant(elevation).body == granted.body
  })
}

test "faded trust has to be renewed, and sooner for an action with a maximum age" {
  with_bank(bank => {
    (password, totp) = (bank.enroll("ann", "password"), bank.enroll("ann", "totp", "phone"))
    session = bank.open("ann", "laptop")
    bank.pass(session, password, "laptop")
    bank.pass(session, totp, "phone")
    wait(14m)
    expect asked(bank.ask(session, "change-payee")) == "allow"
    wait(1m)
    expect asked(bank.ask(session, "change-payee")) == "password on laptop, totp on phone"

    wait(5h)  // The password is now worth 20, which is just what a profile demands.
    expect asked(bank.ask(session, "read-profile")) == "allow"
    wait(10m)
    expect asked(bank.ask(session, "read-profile")) == "password on laptop"
  })
}

test "a password that's typed on the phone isn't independent of the phone's code" {
  with_bank(bank => {
    (password, totp) = (bank.enroll("ann", "password"), bank.enroll("ann", "totp", "phone"))
    (laptop, phone) = (bank.open("ann", "laptop"), bank.open("ann", "phone"))
    for session in [laptop, phone] {
      bank.pass(session, password, "phone")
      bank.pass(session, totp, "phone")
    }

    expect asked(bank.ask(laptop, "change-payee")) == "password on laptop"
    expect asked(bank.ask(phone, "change-payee")) == "deny"
    _ = bank.enroll("ann", "key", "fob")
    expect asked(bank.ask(phone, "change-payee")) == "key on fob"
  })
}

test "a check isn't trusted once the clock is set back to before it" {
  with_bank(bank => {
    session = bank.open("ann", "laptop")
    bank.pass(session, bank.enroll("ann", "password"), "laptop")
    move_clock(-1h)
    expect asked(bank.ask(session, "read-profile")) == "password on laptop"
  })
}

test "a user has ten minutes to pass their checks" {
  with_bank(bank => {
    (password, session) = (bank.enroll("ann", "password"), bank.open("ann", "laptop"))
    elevation = bank.ask(session, "read-profile").text_at("elevation")
    wait(10m)
    bank.pass(session, password, "laptop")
    expect bank.grant(elevation).text_at("error") == "no_elevation"
  })
}

test "a question needs a live session, a defined action and unambiguous details" {
  with_bank(bank => {
    session = bank.open("ann", "laptop")
    expect bank.ask("nobody", "read-profile").text_at("error") == "no_session"
    expect bank.ask(session, "launch").text_at("error") == "unknown_action"
    for details in ["null", "[]", `{"to":"a","to":"b"}`, `{"to":"a","\u0074o":"b"}`] {
      expect bank.ask(session, "read-profile", details).status() == 400
    }
  })
}
