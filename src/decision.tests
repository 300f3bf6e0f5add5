// What a question is answered: an allow, a deny or the easiest checks. without.tests has the
// answers for a user who can't use all of their methods.
import server/scenarios { move_clock, wait }
import ./scene { User, asked, define_action, with_bank }

with scenarios

test "a password is enough to read a profile, but showing a card needs another kind of check" {
  with_bank(bank => {
    User { password, totp, .. } = bank.sign_up("ann")
    _ = bank.enroll("ann", "key", "fob")
    session = bank.open("ann", "laptop")
    expect asked(bank.ask(session, "read-profile")) == "password on laptop"

    bank.pass(session, password, "laptop")
    expect asked(bank.ask(session, "read-profile")) == "allow"
    question = bank.ask(session, "show-card")
    expect asked(question) == "totp on phone" and question.text_at("checks.0.enrollment") == totp

    elevation = question.text_at("elevation")
    expect asked(bank.grant(elevation)) == "totp on phone"
    bank.pass(session, totp, "phone")
    granted = bank.grant(elevation)
    expect asked(granted) == "allow" and bank.grant(elevation).body == granted.body
  })
}

test "faded trust has to be renewed, and sooner for an action with a maximum age" {
  with_bank(bank => {
    User { password, totp, .. } = bank.sign_up("ann")
    session = bank.open("ann", "laptop")
    bank.pass(session, password, "laptop")
    bank.pass(session, totp, "phone")
    wait(14m)
    expect asked(bank.ask(session, "show-card")) == "allow"
    wait(1m)
    expect asked(bank.ask(session, "show-card")) == "password on laptop, totp on phone"

    wait(5h)  // The password is now worth 20, which is just what a profile demands.
    expect asked(bank.ask(session, "read-profile")) == "allow"
    wait(10m)
    expect asked(bank.ask(session, "read-profile")) == "password on laptop"
  })
}

test "a password that's typed on the phone isn't independent of the phone's code" {
  with_bank(bank => {
    User { password, totp, .. } = bank.sign_up("ann")
    (laptop, phone) = (bank.open("ann", "laptop"), bank.open("ann", "phone"))
    for session in [laptop, phone] {
      bank.pass(session, password, "phone")
      bank.pass(session, totp, "phone")
    }

    expect asked(bank.ask(laptop, "show-card")) == "password on laptop"
    expect asked(bank.ask(phone, "show-card")) == "deny"
    _ = bank.enroll("ann", "key", "fob")
    expect asked(bank.ask(phone, "show-card")) == "key on fob"
  })
}

// The service can't tell which other devices have a keyboard (NOTES.md, rule 3).
test "a password is asked for only on the session's device, even if another would avoid a deny" {
  with_bank(bank => {
    define_action("close", `{"strength":90,"kinds":2,"needs_confirmation":false}`)
    (password, passkey) = (bank.enroll("ann", "password"), bank.enroll("ann", "key", "laptop"))
    _ = bank.enroll("ann", "totp", "phone")  // With the password, it's worth only 70.
    session = bank.open("ann", "laptop")
    expect asked(bank.ask(session, "close")) == "deny"
    bank.pass(session, passkey, "laptop")
    expect asked(bank.ask(session, "close")) == "deny"

    bank.pass(session, password, "phone")
    granted = bank.ask(session, "close")
    expect asked(granted) == "allow"
    expect bank.redeem(granted.text_at("elevation"), session, "close") == "done"
  })
}

test "a password is asked for only on the session's device, even if another would be easier" {
  with_bank(bank => {
    (password, face) = (bank.enroll("ann", "password"), bank.enroll("ann", "face", "laptop"))
    _ = bank.enroll("ann", "totp", "phone")
    session = bank.open("ann", "laptop")
    bank.pass(session, face, "laptop")
    question = bank.ask(session, "show-card")
    expect asked(question) == "totp on phone"

    bank.pass(session, password, "phone")
    expect asked(bank.grant(question.text_at("elevation"))) == "allow"
  })
}

test "a check isn't trusted once the clock is set back to before it" {
  with_bank(bank => {
    session = bank.open("ann", "laptop")
    bank.pass(session, bank.enroll("ann", "password"), "laptop")
    move_clock(-1h)
    expect asked(bank.ask(session, "read-profile")) == "password on laptop"
  })
}
