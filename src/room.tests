// A session keeps at most 100 elevations, and these test which one ends to make room for another.
import tasks
import server/scenarios { power_loss, start, stored_rows, wait }
import ./scene { Bank, asked, define_action, with_bank }
import ./state { Elevation, Intent }

with scenarios

// Returns the elevations' ids.
fn Bank.ask_many(self, session: Str, action: Str, count: Size) -> List<Text> {
  List.filled_by(count, _ => @ask(session, action).text_at("elevation"))
}

// The places of those that have ended. A redemption that doesn't match changes nothing.
fn Bank.ended_among(self, ids: [Text]) -> List<Int> {
  var ended = List<Int>()
  for i, id in ids {
    outcome = @redeem(id, "elsewhere", "payee")
    if outcome == "no_elevation" { ended.push(i) } else { expect outcome == "mismatch" }
  }

  ended
}

test "a 101st question ends its session's earliest, and none of another session" {
  with_bank(bank => {
    first_session = bank.sign_in(bank.sign_up("ann"), "laptop")
    other = bank.ask(first_session, "payee", `{"to":"bo"}`).text_at("elevation")
    ids = bank.ask_many(bank.open("ann", "laptop"), "payee", 101)
    expect bank.grant(ids[0]).text_at("error") == "no_elevation"
    for id in [ids[1], ids[100], other] { expect bank.grant(id).text_at("decision") == "step_up" }
  })
}

test "used elevations end before one that's waiting" {
  with_bank(bank => {
    session = bank.sign_in(bank.sign_up("ann"), "laptop")
    waiting = bank.ask(session, "payee").text_at("elevation")
    used = List.filled_by(150, _ => {
      id = bank.ask(session, "read-profile").text_at("elevation")
      expect bank.redeem(id, session, "read-profile") == "done"
      id
    })

    expect asked(bank.grant(waiting)) == "totp on phone"
    expect bank.redeem(used[50], session, "read-profile") == "no_elevation"
    expect bank.redeem(used[51], session, "read-profile") == "already_used"
  })
}

test "elevations end in the order that they were asked, however they were granted and used" {
  with_bank(bank => {
    ann = bank.sign_up("ann")
    session = bank.sign_in(ann, "laptop")
    var ids = bank.ask_many(session, "show-card", 100)
    bank.pass(session, ann.totp, "phone")
    for i in [70, 30, 1] { expect asked(bank.grant(ids[i])) == "allow" }
    for i in [70, 30] { expect bank.redeem(ids[i], session, "show-card") == "done" }

    var ended = List<Int>()
    for next in [30, 70, 0, 1, 2] {
      ids += bank.ask_many(session, "payee", 1)
      ended.push(next)
      expect bank.ended_among(ids) == ended.sorted()
    }
  })
}

test "an elevation that ended is gone for good, but the check that confirmed it stays" {
  with_bank(bank => {
    ann = bank.sign_up("ann")
    session = bank.sign_in(ann, "laptop")
    first = bank.ask(session, "payee").text_at("elevation")
    bank.pass(session, ann.totp, "phone", confirms: first)
    if each(false, true) { expect asked(bank.grant(first)) == "allow" }
    _ = bank.ask_many(session, "payee", 100)
    power_loss()
    start([])

    for reply in [
      bank.grant(first),
      bank.verifier.get("/elevations/{first}"),
      bank.report(session, ann.totp, "phone", confirms: first),
    ] {
      expect reply.status() == 404 and reply.text_at("error") == "no_elevation"
    }

    expect bank.redeem(first, session, "payee") == "no_elevation"
    expect bank.worths(session) == [30, 40]
  })
}

test "a question that's denied or refused ends nothing, and nor does asking again" {
  with_bank(bank => {
    define_action("launch", `{"strength":1000,"kinds":3,"needs_confirmation":false}`)
    ann = bank.sign_up("ann")
    session = bank.sign_in(ann, "laptop")
    ids = bank.ask_many(session, "payee", 100)
    expect asked(bank.ask(session, "launch")) == "deny"
    expect bank.ask(session, "made-up").status() == 422
    expect bank.ask(session, "payee", "[]").status() == 400
    expect asked(bank.grant(ids[99])) == "totp on phone"
    bank.pass(session, ann.totp, "phone", confirms: ids[99])
    expect asked(bank.grant(ids[99])) == "allow"
    expect bank.ended_among(ids).is_empty()
  })
}

test "an elevation that has expired takes no place" {
  with_bank(bank => {
    session = bank.sign_in(bank.sign_up("ann"), "laptop")
    waiting = bank.ask_many(session, "payee", 99)
    _ = bank.ask(session, "read-profile")
    wait(1m)
    _ = bank.ask(session, "payee")
    expect bank.ended_among(waiting).is_empty()
  })
}

test "questions that are asked at once each end one elevation" {
  with_bank(bank => {
    session = bank.sign_in(bank.sign_up("ann"), "laptop")
    ids = bank.ask_many(session, "payee", 99)
    answers = simulate(only: [], () => tasks.map_index(3, _ => bank.ask(session, "payee")))
    expect answers.all(answer => asked(answer) == "totp on phone")
    expect bank.ended_among(ids[..3]) == [0, 1] and stored_rows("elevations").size == 100
  })
}

// The running server clears expired rows at once, and never lets a session get over its limit.
test "an expired row goes first, and a session that was saved over the limit comes down to it" {
  (size, ended) = each<(Int, List<Int>)>((101, [90]), (102, [50, 90]), (104, [0, 1, 50, 90]))
  now = Moment.epoch() + 1h
  ids = List.filled_by(size, i => i.zero_pad(3))
  var saved = State {}
  for i, id in ids {
    saved.elevations.put(id, Elevation {
      intent: Intent { session: "s", action: "payee", details: "\{}" },
      stage: if i == 50 { :used } else { :pending },
      expires_at: if i == 90 { now } else { now + 1m },
    })
  }

  make_room(edit saved, "s", newest: ids[size - 1], now: now)
  expect ids.filter(id => not saved.elevations.has(id)) == ended.map(i => copy ids[i])
}
