// What becomes of a verifier's key when one of its methods is removed.
import tasks
import server/scenarios { power_loss, start }
import ./scene {
  Bank, admin, asked, define_method, define_usual, define_usual_actions, holder_of, issue_app_key,
  issue_verifier_key, with_server,
}

with scenarios

// `dropped` verifies sms, and `both` verifies passwords too. Ann has typed hers in `session`.
data Vendors { dropped: Bank, both: Bank, session: Text }

// This sets up less than `with_bank` does, so that the race below is tried in more orders.
fn with_vendors(scene: fn(Vendors)) {
  with_server(() => {
    define_usual(:password)
    define_usual(:sms)
    app = holder_of(issue_app_key("app"))
    issued = issue_verifier_key("old", ["sms"])
    dropped = Bank { app, verifier: holder_of(issued), verifier_key: issued.text_at("id") }
    both = dropped.with_vendor("both", ["password", "sms"])
    session = both.open("ann", "laptop")
    both.pass(session, both.enroll("ann", "password"), "laptop")
    scene(Vendors { dropped, both, session })
  })
}

// Removes sms and defines it again. Returns Ann's enrollment in the new one.
fn replace_sms(bank: Bank) -> Text {
  expect admin().delete("/methods/sms").status() == 204
  define_usual(:sms)
  bank.enroll("ann", "sms", "phone")
}

test "removing a method takes it from its keys for good, and leaves them their others" {
  with_vendors(vendors => {
    Vendors { dropped, both, session } = vendors
    define_usual_actions()
    sms = replace_sms(both)
    if each(false, true) {
      power_loss()
      start([])
    }

    for vendor in [dropped, both] {
      refusal = vendor.report(session, sms, "phone")
      expect refusal.status() == 403 and refusal.text_at("error") == "wrong_method"
    }

    listed = admin().get("/keys")
    expect listed.json_at("keys.1.methods") == "[]"
    expect listed.json_at("keys.2.methods") == `["password"]`
    expect asked(both.ask(session, "read-profile")) == "allow"
  })
}

test "a key with no method left sees no elevation, and the new vendor confirms it" {
  with_vendors(vendors => {
    Vendors { dropped, both, session } = vendors
    define_usual_actions()
    sms = replace_sms(both)
    question = both.ask(session, "payee")
    expect asked(question) == "sms on phone"

    elevation = question.text_at("elevation")
    for id in [elevation, "made-up"] {
      refusal = dropped.verifier.get("/elevations/{id}")
      expect refusal.status() == 403 and refusal.text_at("error") == "wrong_method"
    }

    expect both.verifier.get("/elevations/{elevation}").status() == 200
    both.with_vendor("new", ["sms"]).pass(session, sms, "phone", confirms: elevation)
    expect asked(both.grant(elevation)) == "allow"
    expect both.redeem(elevation, session, "payee") == "done"
    expect admin().delete("/keys/{dropped.verifier_key}").status() == 204
  })
}

test "a key keeps a method that's edited, or that isn't defined yet" {
  with_vendors(vendors => {
    Vendors { both, session, .. } = vendors
    sms = replace_sms(both)
    new = both.with_vendor("new", ["sms"])
    define_method("sms", "possession", strength: 40, nuisance: 16, shelf_life: 1h)
    new.pass(session, sms, "phone")

    early = both.with_vendor("early", ["palm"])
    expect admin().delete("/methods/palm").status() == 404
    define_method("palm", "inherence", strength: 40, nuisance: 3, shelf_life: 15m)
    early.pass(both.open("cy", "tablet"), both.enroll("cy", "palm", "tablet"), "tablet")
  })
}

test "a key that's issued during a removal verifies the new method just if it still lists it" {
  with_vendors(vendors => {
    Vendors { both, session, .. } = vendors
    (late, sms) = simulate(only: [], () => {
      tasks.all(() => both.with_vendor("late", ["sms", "sms"]), () => replace_sms(both))
    })

    expect [("[]", 403), (`["sms","sms"]`, 204)].has(
      (admin().get("/keys").json_at("keys.3.methods"), late.report(session, sms, "phone").status())
    )
  })
}
