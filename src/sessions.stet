// The routes by which an app opens and ends sessions.
import error
import json { Json }
import server/http { Request, Response }
import server/jobs
import server/saved_state
import server/verbs { Verbs }
import ./access { App }
import ./names { EnrollableId, Name }
import ./standing
import ./state { Check, Session, State, database }
import ./store_clock
import ./trust { Kind, Seconds }

pub fn add_routes(edit router: http.Router<Text>) {
  router.write("POST /sessions", open)
  router.write("DELETE /sessions/:id", end)

  // This only reads, but learning the store's time takes an empty change, which `read` forbids.
  router.write("GET /sessions/:id", show)

  // This only frees the space. `live_session` is what ends a session on time.
  router.background(() => {
    jobs.when_due(
      database,
      s => s.sessions.times(it => it.expiry),
      (state, _, id) => { state.sessions.remove(id) },
    )
  })
}

// Fails with 404 if the session has ended.
pub fn live_session(state: State, id: Str, now: Moment) -> Session {
  if state.sessions.get(id) is some(session) and now < session.expires_at { return session }
  fail error.new(404, "There's no such session, or it has ended.", code: "no_session")
}

data NewSession is Json { user: EnrollableId, device: Name, lifetime_seconds: Seconds = 24 * 3600 }

data CheckReply is Json {
  enrollment: Text,
  device: Text,
  passed_at: Moment,
  kind: Kind,
  worth: Int,
}

data SessionReply is Json {
  id: Text,
  user: Text,
  device: Text,
  expires_at: Moment,
  checks: List<CheckReply>,
}

fn reply_for(state: State, id: Str, session: Session, now: Moment) -> SessionReply {
  checks = session.checks.filter_map(check => {
    method = try standing.method_behind(state, session.user, check)
    Check { enrollment, device, passed_at, .. } = check
    worth = method.worth_at((now - passed_at).ms())
    CheckReply { enrollment, device, passed_at, kind: method.kind, worth }
  })

  Session { user, device, expires_at, .. } = session
  SessionReply { id, user, device, expires_at, checks }
}

fn open(app: App, request: Request, new: NewSession) -> Response {
  database.write(request, app.caller, (state, tx) => {
    state.refuse_old_name(new.user, new.device)
    expires_at = tx.now + Duration.from_seconds(new.lifetime_seconds)
    (id, session) = (tx.new_id(), Session { user: new.user, device: new.device, expires_at })
    state.sessions.insert(id, session)
    http.json_of(201, reply_for(state, id, session, tx.now))
  })
}

fn show(_: App, id: Str) -> SessionReply {
  // It saves nothing.
  claim never uses saved_state.Store except [saved_state.Database.state, store_clock.wait_for_time]

  // The data comes before the time, so nothing in it can seem to be from the future.
  claim before store_clock.wait_for_time() { saved_state.Database.state called }

  state = database.state()
  now = store_clock.wait_for_time()
  reply_for(state, id, live_session(state, id, now), now)
}

fn end(app: App, request: Request, id: Str) -> Response {
  database.write(request, app.caller, (state, tx) => {
    _ = live_session(state, id, tx.now)
    state.sessions.remove(id)
    http.empty(204)
  })
}
