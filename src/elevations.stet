// The routes by which an app asks about an action, is granted an elevation, and uses it.
import error
import json { Json, RawJson }
import server/http { Request, Response }
import server/jobs
import server/rules
import server/verbs { Verbs }
import ./access { App }
import ./backing
import ./evidence { Ask }
import ./names { Name }
import ./room
import ./sessions
import ./standing
import ./state { Elevation, Intent, State, Without, database }

// How long a user has to pass their checks, and then how long the app has to use the elevation.
const time_to_pass = 10m
const time_to_use = 1m

// A redemption repeats a question and adds the session's id, so it needs more room.
const max_question_bytes = 65_536
const max_redemption_bytes = max_question_bytes + 1_024

pub fn add_routes(edit router: http.Router<Text>) {
  router.with(http.Options { max_body: max_question_bytes }, group => {
    group.write("POST /sessions/:id/elevations", ask)
  })

  router.write("POST /elevations/:id/grant", ask_again)
  router.with(http.Options { max_body: max_redemption_bytes }, group => {
    group.write("POST /elevations/:id/redeem", redeem)
  })

  // This only frees the space. `live_elevation` is what ends an elevation on time.
  router.background(() => {
    jobs.when_due(
      database,
      s => s.elevations.times(it => it.expiry),
      (state, _, id) => { state.elevations.remove(id) },
    )
  })
}

// Fails with 404 if the elevation has expired, or its session has ended.
pub fn live_elevation(state: State, id: Str, now: Moment) -> Elevation {
  if state.elevations.get(id) is some(elevation) and now < elevation.expires_at {
    _ = sessions.live_session(state, elevation.intent.session, now)
    return elevation
  }

  fail error.new(404, "There's no such elevation, or it has expired.", code: "no_elevation")
}

// These routes never replay a stored reply, since an "allow" may have stopped being true, and a
// second success from `redeem` would let the action be done twice.
fn afresh(app: App) -> rules.Actor<Text> { rules.caller(app.caller).ignore_idempotency_key() }

// Details are kept and compared as text, with their members sorted and no whitespace.
fn intent_of(session: Str, action: Name, details: RawJson) -> Intent {
  sorted = if details.text().starts_with("\{") { json.sort_keys(details.text()) } else { none }
  problem: Literal = "must be an object with no repeated names, at most 100 levels deep"
  Intent { session, action, details: error.check_field("details", sorted, problem) }
}

// A redemption matches a question only if its session, its action and its JSON are the same.
pub proof fn only_the_same_matches(session: Str, asked: Question, sent: Redemption) {
  claim if intent_of(session, asked.action, asked.details) returns intent {
    if intent_of(sent.session, sent.action, sent.details) returns other {
      if intent == other {
        session == sent.session
          and asked.action == sent.action
          and json.equals(asked.details.text(), sent.details.text())
      }
    }
  }
}

data Question is Json { action: Name, details: RawJson, without: Without? }

type Verdict = allow | step_up | blocked | deny

data Answer is Json {
  decision: Verdict,
  elevation: Text?,
  expires_at: Moment?,
  checks: List<Ask>,
  retry_at: Moment? = none,
}

fn ask(app: App, request: Request, id: Str, question: Question) -> Response {
  intent = intent_of(id, question.action, question.details)
  database.write(request, afresh(app), (state, tx) => {
    expires_at = min(tx.now + time_to_pass, sessions.live_session(state, id, tx.now).expires_at)
    elevation_id = state.unused_id(edit tx)
    without = question.without else Without {}
    elevation = Elevation { intent, stage: :pending, expires_at, without }
    http.json_of(200, add_question(edit state, elevation_id, elevation, tx.now))
  })
}

// Answers a new question, and makes room for it unless it's denied.
fn add_question(edit state: State, id: Str, elevation: Elevation, now: Moment) -> Answer {
  proved require elevation.stage is :pending

  // A grant rests on what was there before the question.
  claim if succeeds and state.elevations.row(id) is some(saved) and saved.stage is :granted(_, _) {
    backing.is_backed_spec(old state, saved)
  }

  // A question that's denied ends nothing.
  claim if succeeds and result.decision is :deny {
    every other: Text {
      state.elevations.row(other) == (old state).elevations.row(other)
    }
  }

  state.elevations.insert(id, elevation)
  reply = answer(edit state, id, elevation, now)
  if reply.decision is not :deny {
    room.make_room(edit state, elevation.intent.session, id, now)
  }

  reply
}

data Retry is Json { without: Without? }

// The body is optional, but reading a blank one as a Retry would get 400. So it's taken twice:
// `body` shows whether it's blank, and `retry` reads it if it isn't.
fn ask_again(
  app: App,
  request: Request,
  id: Str,
  body: http.Body,
  retry: http.Later<Retry>,
) -> Response {
  new_without = if body.bytes.trim().is_empty() { none } else { retry.read().without }
  database.write(request, afresh(app), (state, tx) => {
    var elevation = live_elevation(state, id, tx.now)
    if elevation.stage is :pending {
      if new_without is some(without) {
        elevation.without = without
        state.elevations.put(id, elevation)
      }

      return http.json_of(200, answer(edit state, id, elevation, tx.now))
    }

    // The app may have missed the reply that granted it.
    require_usable(state, elevation, tx.now)
    http.json_of(200, allowed(id, elevation))
  })
}

// Grants a pending elevation if the user has proved enough, and otherwise says what's missing. If
// nothing would be enough, even with all of their methods at hand, it's removed.
fn answer(edit state: State, id: Str, elevation: Elevation, now: Moment) -> Answer {
  proved require state.elevations.row(id) == elevation and elevation.stage is :pending

  // Every question about a live session and a defined action is answered.
  claim succeeds
    == ((old state).sessions.row(elevation.intent.session) is some(session)
      and now < session.expires_at
      and (old state).actions.row(elevation.intent.action) is not none)

  // The reply, and what's saved, are just what was decided.
  claim if succeeds {
    follows_decision(old state, elevation, now, result, state.elevations.row(id))
  }

  // The reply gives the elevation's real id and expiry, if there still is one.
  claim if succeeds {
    result.elevation == state.elevations.row(id).map(_ => id)
      and result.expires_at == state.elevations.row(id)?.expires_at
  }

  // It's still for the same thing, and no other elevation is touched.
  claim if succeeds and result.decision is not :deny {
    state.elevations.row(id)?.intent == elevation.intent
  }

  claim state.elevations.differs_only_at(old state.elevations, id)

  // An app that's told "allow" has an elevation that it can redeem.
  claim if succeeds and result.decision is :allow {
    state.elevations.row(id) is some(granted)
      and granted.stage is :granted(at, _)
      and at <= now < granted.expires_at
      and backing.is_backed_spec(state, granted)
  }

  session = sessions.live_session(state, elevation.intent.session, now)
  demand = state.actions.get(elevation.intent.action)
    else fail error.new(422, "No action has that name.", code: "unknown_action")

  case = evidence.Case { session, demand, confirmations: elevation.confirmations, now }
  match case.decide(state, elevation.without) {
    :deny => {
      state.elevations.remove(id)
      Answer { decision: :deny, elevation: none, expires_at: none, checks: [] }
    }
    :step_up(checks) => {
      Answer { decision: :step_up, elevation: id, expires_at: elevation.expires_at, checks }
    }
    :blocked(retry_at) => {
      Answer {
        decision: :blocked,
        elevation: id,
        expires_at: elevation.expires_at,
        checks: [],
        retry_at,
      }
    }
    :allow(basis) => {
      granted = Elevation {
        ..elevation,
        stage: :granted(at: now, basis: basis),
        expires_at: min(now + time_to_use, session.expires_at),
      }

      state.elevations.put(id, granted)
      allowed(id, granted)
    }
  }
}

// The minute is written out, so that a slip in `time_to_use` would break the claim that uses this.
spec fn follows_decision(
  before: State,
  elevation: Elevation,
  now: Moment,
  reply: Answer,
  saved: Elevation?,
) -> Bool {
  session = before.sessions.row(elevation.intent.session) else return false
  demand = before.actions.row(elevation.intent.action) else return false
  case = evidence.Case { session, demand, confirmations: elevation.confirmations, now }
  match case.decide(before, elevation.without) {
    :deny => reply.decision is :deny and reply.checks.is_empty() and saved is none
    :step_up(asks) => reply.decision is :step_up and reply.checks == asks and saved == elevation
    :blocked(retry_at) => reply.decision is :blocked
      and reply.checks.is_empty()
      and reply.retry_at == retry_at
      and saved == elevation
    :allow(basis) => reply.decision is :allow
      and reply.checks.is_empty()
      and saved?.stage == some(:granted(at: now, basis: basis))
      and saved?.expires_at == min(now + 1m, session.expires_at)
  }
}

fn allowed(id: Str, elevation: Elevation) -> Answer {
  Answer { decision: :allow, elevation: id, expires_at: elevation.expires_at, checks: [] }
}

data Redemption is Json { session: Text, action: Name, details: RawJson }

fn redeem(app: App, request: Request, id: Str, sent: Redemption) -> Response {
  intent = intent_of(sent.session, sent.action, sent.details)
  database.write(request, afresh(app), (state, tx) => {
    use_up(edit state, id, intent, tx.now)
    http.empty(204)
  })
}

fn use_up(edit state: State, id: Str, intent: Intent, now: Moment) {
  // An elevation works just when it's for this very intent, in time and backed.
  claim succeeds
    == ((old state).elevations.row(id) is some(was)
      and was.intent == intent
      and was.stage is :granted(at, _)
      and at <= now < was.expires_at
      and (old state).sessions.row(intent.session) is some(session)
      and now < session.expires_at
      and backing.is_backed(old state, was))

  // It never works on a canceled or stale check, or on two from one device.
  claim if succeeds {
    (old state).elevations.row(id) is some(was) and backing.is_backed_spec(old state, was)
  }

  // However much else the session has proved, it never works on a weaker confirmation than the
  // action demands today.
  claim if succeeds
      and (old state).actions.row(intent.action)?.confirmation_strength is some(least) {
    (old state).sessions.row(intent.session) is some(session)
      and (old state).elevations.row(id) is some(was)
      and any check in was.confirmations {
        standing.stands(old state, session.user, check)
          and evidence.strength_of(old state, session.user, check) >= least
      }
  }

  // It never works twice.
  claim if succeeds { state.elevations.row(id)?.stage == some(:used) }
  claim if (old state).elevations.row(id)?.stage == some(:used) { fails }

  var elevation = live_elevation(state, id, now)
  if elevation.intent != intent {
    fail error.conflict("This elevation is for something else.", code: "mismatch")
  }

  require_usable(state, elevation, now)
  elevation.stage = :used
  state.elevations.put(id, elevation)
}

fn require_usable(state: State, elevation: Elevation, now: Moment) {
  match elevation.stage {
    :pending => fail error.conflict("This elevation hasn't been granted.", code: "not_granted")
    :used => fail error.conflict("This elevation has been used.", code: "already_used")
    :granted(at, _) => if now < at {
      // As with a check, its real age is then unknown.
      fail error.conflict("The clock has been set back to before this grant.", code: "canceled")
    }
  }

  if not backing.is_backed(state, elevation) {
    fail error.conflict("The trust behind this elevation no longer holds.", code: "canceled")
  }
}
