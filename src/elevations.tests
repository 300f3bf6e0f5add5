import json
import tasks
import server/scenarios { move_clock, power_loss, start, wait }
import ./scene {
  Bank, admin, asked, define_action, define_method, define_usual, holder_of, is_conflict,
  issue_app_key, with_bank,
}

with scenarios

test "a user has ten minutes to pass their checks" {
  with_bank(bank => {
    (password, session) = (bank.enroll("ann", "password"), bank.open("ann", "laptop"))
    elevation = bank.ask(session, "read-profile").text_at("elevation")
    wait(9m + 59s)
    expect asked(bank.grant(elevation)) == "password on laptop"
    wait(1s)
    bank.pass(session, password, "laptop")
    expect bank.grant(elevation).text_at("error") == "no_elevation"
  })
}

test "a deny ends the elevation, even if the user then enrolls in enough" {
  with_bank(bank => {
    (password, session) = (bank.enroll("ann", "password"), bank.open("ann", "laptop"))
    elevation = bank.ask(session, "read-profile").text_at("elevation")
    expect bank.app.delete("/users/ann/enrollments/{password}").status() == 204
    expect bank.grant(elevation).body == `{"decision":"deny","checks":[]}`

    key = bank.enroll("ann", "key", "fob")
    expect bank.verifier.get("/elevations/{elevation}").text_at("error") == "no_elevation"
    expect bank.report(session, key, "fob", confirms: elevation).text_at("error") == "no_elevation"
    bank.pass(session, key, "fob")
    expect bank.grant(elevation).text_at("error") == "no_elevation"
  })
}

test "a grant expires with its session, if that ends within the minute" {
  with_bank(bank => {
    opened = bank.open_for("ann", "kiosk", 30s)
    session = opened.text_at("id")
    bank.pass(session, bank.enroll("ann", "password"), "kiosk")
    granted = bank.ask(session, "read-profile")
    elevation = granted.text_at("elevation")
    for answer in [granted, bank.grant(elevation)] {
      expect asked(answer) == "allow"
      expect answer.text_at("expires_at") == opened.text_at("expires_at")
    }

    wait(30s)
    expect bank.redeem(elevation, session, "read-profile") == "no_elevation"
  })
}

test "a user isn't promised more time to pass their checks than their session has left" {
  with_bank(bank => {
    opened = bank.open_for("ann", "kiosk", 120s)
    _ = bank.enroll("ann", "password")
    question = bank.ask(opened.text_at("id"), "read-profile")
    for answer in [question, bank.grant(question.text_at("elevation"))] {
      expect asked(answer) == "password on kiosk"
      expect answer.text_at("expires_at") == opened.text_at("expires_at")
    }
  })
}

test "a question needs a live session, a defined action and unambiguous details" {
  with_bank(bank => {
    session = bank.open("ann", "laptop")
    expect bank.ask("nobody", "read-profile").text_at("error") == "no_session"
    expect bank.ask(session, "launch").text_at("error") == "unknown_action"
    for details in [
      "null",
      "[]",
      `{"to":"a","to":"b"}`,
      `{"to":"a","\u0074o":"b"}`,
      `{"to":"\ud800"}`,
    ] {
      expect bank.ask(session, "read-profile", details).status() == 400
    }
  })
}

// An elevation to show Ann's card, which was granted on her password and her phone's code.
data Granted { id: Text, session: Text, totp: Text }

fn granted_by(bank: Bank, details: Str = scene.usual_details) -> Granted {
  (session, totp) = (bank.open("ann", "laptop"), bank.enroll("ann", "totp", "phone"))
  bank.pass(session, bank.enroll("ann", "password"), "laptop")
  bank.pass(session, totp, "phone")
  Granted { id: bank.ask(session, "show-card", details).text_at("elevation"), session, totp }
}

fn Granted.redeem(self, bank: Bank) -> Text { bank.redeem(@id, @session, "show-card") }

test "an elevation works once, even under the same idempotency key" {
  with_bank(bank => {
    granted = granted_by(bank)
    repeater = Bank { ..bank, app: bank.app.with_header("idempotency-key", "k") }
    expect granted.redeem(repeater) == "done"
    expect granted.redeem(repeater) == "already_used"
    expect bank.grant(granted.id).text_at("error") == "already_used"
  })
}

test "a repeated idempotency key doesn't replay an allow that's no longer true" {
  with_bank(bank => {
    granted = granted_by(bank)
    asker = Bank { ..bank, app: bank.app.with_header("idempotency-key", "ask") }
    granter = Bank { ..bank, app: bank.app.with_header("idempotency-key", "grant") }
    expect asked(asker.ask(granted.session, "show-card")) == "allow"
    expect asked(granter.grant(granted.id)) == "allow"

    expect bank.app.delete("/users/ann/enrollments/{granted.totp}").status() == 204
    expect asked(asker.ask(granted.session, "show-card")) == "deny"
    expect granter.grant(granted.id).text_at("error") == "canceled"
  })
}

test "an elevation works only for its session, its action and exactly its details" {
  with_bank(bank => {
    Granted { id, session, .. } = granted_by(bank, `{"to":["a","b"],"cents":9007199254740993}`)
    for other in [
      `{"to":["a","B"],"cents":9007199254740993}`,
      `{"to":["b","a"],"cents":9007199254740993}`,
      `{"to":["a","b"],"cents":9007199254740992}`,
      `{"to":["a","b"],"cents":"9007199254740993"}`,
      `{"to":["a","b"],"cents":9007199254740993,"memo":null}`,
      `{"to":["a","b"],"cents":9007199254740993.0}`,
      `{"to":["a","b"]}`,
    ] {
      expect bank.redeem(id, session, "show-card", other) == "mismatch"
    }

    same = ` { "cents": 9007199254740993, "to": ["\u0061", "b"] }`
    expect bank.redeem(id, session, "read-profile", same) == "mismatch"
    expect bank.redeem(id, bank.open("ann", "laptop"), "show-card", same) == "mismatch"
    expect bank.redeem(id, session, "show-card", same) == "done"
  })
}

// Details that make a question about this action `size` bytes long.
fn details_filling(size: Int, action: Str) -> Text {
  frame = `{"action":"","details":{"memo":""}}`
  json.object().put("memo", "x".repeat(size - frame.size - action.size)).finish()
}

test "the largest question can be redeemed" {
  with_bank(bank => {
    details = details_filling(65_536, "show-card")
    Granted { id, session, .. } = granted_by(bank, details)
    expect bank.redeem(id, session, "show-card", details) == "done"
  })
}

type NameSize = Int where 1 <= it <= 100
type NearLimit = Int where 65_400 <= it <= 65_600

test "a question is refused for its size at once, or can be taken all the way" (
  size: NearLimit,
  name_size: NameSize,
) {
  with_bank(bank => {
    action = "a".repeat(name_size)
    define_action(action, `{"strength":1,"kinds":1,"needs_confirmation":true}`)
    (key, session) = (bank.enroll("ann", "key", "fob"), bank.open("ann", "laptop"))
    details = details_filling(size, action)
    question = bank.ask(session, action, details)
    expect question.status() == if size <= 65_536 { 200 } else { 413 }
    if size > 65_536 { return }

    elevation = question.text_at("elevation")
    expect bank.verifier.get("/elevations/{elevation}").json_at("details") == details
    bank.pass(session, key, "fob", confirms: elevation)
    expect asked(bank.grant(elevation)) == "allow"
    expect bank.redeem(elevation, session, action, details) == "done"
  })
}

test "an elevation works only for the minute after it's granted" {
  with_bank(bank => {
    (password, session) = (bank.enroll("ann", "password"), bank.open("ann", "laptop"))
    ids = List.filled_by(2, _ => bank.ask(session, "read-profile").text_at("elevation"))
    bank.pass(session, password, "laptop")
    expect bank.redeem(ids[0], session, "read-profile") == "not_granted"

    wait(5m)
    for id in ids { expect asked(bank.grant(id)) == "allow" }
    wait(59s)
    expect bank.redeem(ids[0], session, "read-profile") == "done"
    _ = bank.grant(ids[1])
    wait(1s)
    expect bank.redeem(ids[1], session, "read-profile") == "no_elevation"
  })
}

test "setting the clock back doesn't keep a grant usable" {
  with_bank(bank => {
    granted = granted_by(bank)
    move_clock(-1h)
    wait(each(0s, 2m, 59m))
    expect bank.worths(granted.session) == [0, 0]
    expect granted.redeem(bank) == "canceled"
    expect bank.grant(granted.id).text_at("error") == "canceled"
  })
}

test "a removal cancels an elevation that has already been granted" {
  with_bank(bank => {
    granted = granted_by(bank)
    (client, path, code) = each(
      (bank.app, "/users/ann/enrollments/{granted.totp}", "canceled"),
      (admin(), "/methods/totp", "canceled"),
      (admin(), "/keys/{bank.verifier_key}", "canceled"),
      (bank.app, "/sessions/{granted.session}", "no_session"),
    )

    expect client.delete(path).status() == 204
    expect granted.redeem(bank) == code and bank.grant(granted.id).text_at("error") == code

    define_usual(:totp)
    again = bank.app.post("/users/ann/enrollments", `{"method":"totp","device":"phone"}`)
    if again.status() == 201 {
      bank.with_vendor("new", ["totp"]).pass(granted.session, again.text_at("id"), "phone")
    }

    expect granted.redeem(bank) == code
  })
}

test "a stricter policy applies to an elevation that has already been granted" {
  with_bank(bank => {
    granted = granted_by(bank)
    match each(0..3) {
      0 => define_method("totp", "possession", strength: 39, nuisance: 30, shelf_life: 1h)
      1 => define_action("show-card", `{"strength":70,"kinds":3,"needs_confirmation":false}`)
      else => _ = admin().delete("/actions/show-card")
    }

    expect granted.redeem(bank) == "canceled"
  })
}

test "a grant is canceled while its action is removed, and works once that's defined again" {
  with_bank(bank => {
    bob = bank.sign_up("bob")
    session = bank.sign_in(bob, "laptop")
    bank.pass(session, bob.totp, "phone")
    granted = bank.ask(session, "export")
    expect asked(granted) == "allow"
    elevation = granted.text_at("elevation")

    expect admin().delete("/actions/export").status() == 204
    expect is_conflict(bank.try_to_redeem(elevation, session, "export"), "canceled")
    define_action("export", `{"strength":70,"kinds":2,"needs_confirmation":false}`)
    expect bank.redeem(elevation, session, "export") == "done"
    expect is_conflict(bank.try_to_redeem(elevation, session, "export"), "already_used")
  })
}

test "of three requests to use an elevation at once, one succeeds" {
  with_bank(bank => {
    granted = granted_by(bank)
    outcomes = simulate(only: [], () => tasks.map_index(3, _ => granted.redeem(bank)))
    expect outcomes.sorted() == ["already_used", "already_used", "done"]
  })
}

test "whatever fails, an elevation doesn't work twice" {
  with_bank(bank => {
    granted = granted_by(bank)
    var outcomes = simulate(() => tasks.map_index(2, _ => granted.redeem(bank)))
    outcomes.push(granted.redeem(bank))
    power_loss()
    start([])
    outcomes.push(granted.redeem(bank))
    expect outcomes.count(outcome => outcome == "done") <= 1
  })
}

test "whatever fails, a removal that was acknowledged has canceled its trust" {
  with_bank(bank => {
    granted = granted_by(bank)
    removal = simulate(() => bank.app.delete("/users/ann/enrollments/{granted.totp}"))
    if removal.end is :status(204) {
      expect granted.redeem(bank) != "done"
      expect asked(bank.ask(granted.session, "show-card")) == "deny"
    }
  })
}

test "a request that's already on its way is refused once its key is revoked" {
  with_bank(bank => {
    granted = granted_by(bank)
    issued = issue_app_key("shop")

    // After a long wait, the server library turns the request away before it reaches the store. Its
    // code depends on whether the route has a larger limit on its body than the server's.
    (sending, redeem_refusal, ask_refusal) =
      each((1s, "key_revoked", "key_revoked"), (10s, "bad_key", "unavailable"))
    slow = Bank { ..bank, app: holder_of(issued).with_slow_body(sending) }
    (outcome, answer, _) = tasks.all(
      () => granted.redeem(slow),
      () => slow.ask(granted.session, "show-card"),
      () => {
        wait(200ms)
        expect admin().delete("/keys/{issued.text_at("id")}").status() == 204
      },
    )

    expect outcome == redeem_refusal and answer.text_at("error") == ask_refusal
    expect granted.redeem(Bank { ..bank, app: bank.app.with_slow_body(sending) }) == "done"
  })
}

test "a grant that races with a removal can't be redeemed after it" {
  with_bank(bank => {
    (key, session) = (bank.enroll("ann", "key", "fob"), bank.open("ann", "laptop"))
    elevation = bank.ask(session, "read-profile").text_at("elevation")
    bank.pass(session, key, "fob")
    (answer, removal) = simulate(only: [], () => {
      tasks.all(() => bank.grant(elevation), () => admin().delete("/methods/key"))
    })

    expect removal.status() == 204
    expect [("allow", "canceled"), ("deny", "no_elevation")].has(
      (asked(answer), bank.redeem(elevation, session, "read-profile"))
    )
  })
}

test "asking again while an elevation is being used doesn't grant it afresh" {
  with_bank(bank => {
    (key, session) = (bank.enroll("ann", "key", "fob"), bank.open("ann", "laptop"))
    elevation = bank.ask(session, "read-profile").text_at("elevation")
    bank.pass(session, key, "fob")
    outcomes = simulate(only: [], () => tasks.map_index(3, _ => {
      _ = bank.grant(elevation)
      bank.redeem(elevation, session, "read-profile")
    }))

    expect outcomes.sorted() == ["already_used", "already_used", "done"]
  })
}
