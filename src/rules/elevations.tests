import ../state { Elevation, Intent, Session, Stage }
import ./sample { fresh, is_allowed, now, passed, sample }

test "an elevation keeps its details" {
  expect not is_allowed(:app, state => {
    _ = state.elevations.update("pending", row => { row.intent.details = `{"to":"bo"}` })
  })
}

fn question_in(session: Str) -> Elevation {
  Elevation {
    intent: Intent { session, action: "pay", details: "\{}" },
    stage: :pending,
    expires_at: now + 1m,
  }
}

test "a question is refused past its session's hundredth place, and other changes aren't" {
  var before = sample()
  before.sessions.put("t", Session { user: "ann", device: "phone", expires_at: now + 1h })
  size = each(99, 100, 150)
  for i in before.elevations.size()..size { before.elevations.put("q{i}", question_in("s")) }

  session = each("s", "t")
  expect is_allowed(:app, before: before, state => state.elevations.put("y", question_in(session)))
    == (size < 100 or session == "t")
  expect is_allowed(:app, before: before, state => {
    _ = state.elevations.update("granted", row => { row.stage = :used })
  })
}

test "a question ends only its own session's elevation, retires it, and takes no retired id" {
  var before = sample()
  before.sessions.put("t", Session { user: "ann", device: "phone", expires_at: now + 1h })
  before.elevations.put("y", question_in("s"))
  (id, session, does_retire, is_right) = each(
    ("z", "s", true, true),
    ("z", "t", true, false),
    ("z", "s", false, false),
    ("x", "s", true, false),
  )

  expect is_right == is_allowed(:app, before: before, state => {
    state.elevations.put(id, question_in(session))
    state.elevations.remove("y")
    if does_retire { state.retire("y") }
  })
}

test "a question ends within ten minutes, and no later than its session" {
  (session_left, question_left, is_in_time) =
    each((1h, 10m, true), (1h, 10m + 1ms, false), (2m, 2m, true), (2m, 2m + 1ms, false))

  var before = sample()
  _ = before.sessions.update("s", row => { row.expires_at = now + session_left })
  pending = before.elevations.get("pending") else panic("it's in the sample")
  expect is_in_time == is_allowed(:app, before: before, state => {
    question = Elevation { ..pending, expires_at: now + question_left }
    state.elevations.put(each("y", "pending"), question)
  })
}

fn may_move(id: Str, stage: Stage) -> Bool {
  is_allowed(:app, state => _ = state.elevations.update(id, row => { row.stage = stage }))
}

test "a grant needs enough checks, which were really passed, judged at the present time" {
  expect may_move("pending", :granted(at: now, basis: [passed]))
  expect not may_move("pending", :granted(at: now, basis: []))
  expect not may_move("pending", :granted(at: now, basis: [passed, passed]))
  expect not may_move("pending", :granted(at: now, basis: [fresh]))
  expect not may_move("pending", :granted(at: now - 1s, basis: [passed]))
}

test "a grant ends within a minute, and no later than its session" {
  (session_left, grant_left, is_in_time) =
    each((1h, 1m, true), (1h, 1m + 1ms, false), (30s, 30s, true), (30s, 30s + 1ms, false))

  var before = sample()
  _ = before.sessions.update("s", row => { row.expires_at = now + session_left })
  expect is_in_time == is_allowed(:app, before: before, state => {
    _ = state.elevations.update("pending", row => {
      row.stage = :granted(at: now, basis: [passed])
      row.expires_at = now + grant_left
    })
  })
}

test "only a granted elevation is used, and it's never granted again" {
  expect may_move("granted", :used)
  expect not may_move(each("pending", "early", "expired", "unbacked"), :used)
  expect not may_move("granted", :pending) and not may_move("used", :pending)
  expect not may_move("used", :granted(at: now, basis: [passed]))
}
