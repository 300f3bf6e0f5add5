// The routes by which a verifier learns what a user is confirming, and reports the checks that they
// pass or fail.
import error
import json { Json, RawJson }
import server/http { Request, Response }
import server/saved_state
import server/verbs { Verbs }
import ./access { Verifier }
import ./elevations
import ./lockout { Tally }
import ./names { Name }
import ./sessions
import ./standing
import ./state { Check, Elevation, Enrollment, State, database }
import ./store_clock
import ./trust { Method }

pub fn add_routes(edit router: http.Router<Text>) {
  router.write("POST /sessions/:id/checks", report)
  router.write("POST /sessions/:id/failures", report_failure)

  // This only reads, but learning the store's time takes an empty change, which `read` forbids.
  router.write("GET /elevations/:id", show_intent)
}

data IntentReply is Json { session: Text, user: Text, action: Text, details: RawJson }

// A verifier reads the details from here, so that the user sees just what will be granted.
fn show_intent(verifier: Verifier, id: Str) -> IntentReply {
  // It saves nothing.
  claim never uses saved_state.Store except [saved_state.Database.state, store_clock.wait_for_time]

  // The data comes before the time, so nothing in it can seem to be from the future.
  claim before store_clock.wait_for_time() { saved_state.Database.state called }

  state = database.state()
  if not access.may_see_intents(state, verifier.caller.id) {
    fail error.forbidden("This key has no method left to verify.", code: "wrong_method")
  }

  now = store_clock.wait_for_time()
  intent = pending_elevation(state, id, now).intent
  IntentReply {
    session: intent.session,
    user: sessions.live_session(state, intent.session, now).user,
    action: intent.action,
    details: RawJson.read_json(intent.details) else panic("saved details are JSON"),
  }
}

fn pending_elevation(state: State, id: Str, now: Moment) -> Elevation {
  elevation = elevations.live_elevation(state, id, now)
  if elevation.stage is not :pending {
    fail error.conflict("This elevation has already been granted.", code: "already_granted")
  }

  elevation
}

// `confirms` is the elevation whose details the user was shown, if there was one.
data Report is Json { enrollment: Text, device: Name, confirms: Text? }

fn report(verifier: Verifier, request: Request, id: Str, sent: Report) -> Response {
  database.write(request, verifier.caller, (state, tx) => {
    save_check(edit state, id, sent, tx.user_id, tx.now)
    http.empty(204)
  })
}

fn save_check(edit state: State, id: Str, sent: Report, verifier: Str, now: Moment) {
  claim succeeds == is_acceptable(old state, id, sent, verifier, now)

  // The check goes on record for its session, and for no other.
  spec reported = Check {
    enrollment: sent.enrollment,
    device: sent.device,
    passed_at: now,
    verifier,
  }

  claim if succeeds {
    state.sessions.row(id) is some(saved) and saved.checks.has(reported)
  }

  claim state.sessions.differs_only_at(old state.sessions, id)

  // It confirms the elevation that the verifier named, and no other.
  claim every other: Text {
    if sent.confirms == other and succeeds {
      state.elevations.row(other) is some(saved) and saved.confirmations.has(reported)
    } else {
      state.elevations.row(other) == (old state).elevations.row(other)
    }
  }

  // It clears that enrollment's failures.
  claim if succeeds {
    only_sets_tally(old state, state, id, sent.enrollment, Tally {})
  }

  var session = sessions.live_session(state, id, now)
  (enrollment, _) = reported_enrollment(state, session.user, sent.enrollment, sent.device, verifier)
  confirmed = sent.confirms.map(elevation_id => elevation_to_confirm(state, elevation_id, id, now))

  // Every other refusal comes before this one.
  if enrollment.tally.is_locked(now) { fail locked() }

  check = Check { enrollment: sent.enrollment, device: sent.device, passed_at: now, verifier }
  if sent.confirms is some(elevation_id) and take confirmed is some(pending) {
    var elevation = pending
    record(edit elevation.confirmations, check, state, session.user, session.device)
    state.elevations.put(elevation_id, elevation)
  }

  record(edit session.checks, check, state, session.user, session.device)
  if enrollment.tally != Tally {} {
    state.enrollments.put((session.user, sent.enrollment), Enrollment {
      ..enrollment,
      tally: Tally {},
    })
  }

  state.sessions.put(id, session)
}

// Fails unless it's a pending elevation of that session.
fn elevation_to_confirm(state: State, id: Str, session: Str, now: Moment) -> Elevation {
  elevation = pending_elevation(state, id, now)
  if elevation.intent.session != session {
    fail error.conflict("That elevation is for another session.", code: "mismatch")
  }

  elevation
}

data Failure is Json { enrollment: Text, device: Name }

fn report_failure(verifier: Verifier, request: Request, id: Str, sent: Failure) -> Response {
  database.write(request, verifier.caller, (state, tx) => {
    http.json_of(200, save_failure(edit state, id, sent, tx.user_id, tx.now))
  })
}

// Returns the enrollment's new tally.
fn save_failure(edit state: State, id: Str, sent: Failure, verifier: Str, now: Moment) -> Tally {
  // It's refused just where a passed check would be.
  spec passed = Report { enrollment: sent.enrollment, device: sent.device, confirms: none }
  claim succeeds == is_acceptable(old state, id, passed, verifier, now)

  // It's added to that enrollment's failures, under the limit that its method has now.
  claim if succeeds {
    (old state).sessions.row(id) is some(session)
      and (old state).enrollments.row((session.user, sent.enrollment)) is some(was)
      and (old state).methods.row(was.method) is some(definition)
      and not was.tally.is_locked(now)
      and result == was.tally.after_failure(definition.method, now)
  }

  // It changes that enrollment's tally, and no check, elevation or demand.
  claim if succeeds {
    only_sets_tally(old state, state, id, sent.enrollment, result)
  }

  claim identical(state, State { ..old state, enrollments: state.enrollments })

  user = sessions.live_session(state, id, now).user
  (enrollment, method) = reported_enrollment(state, user, sent.enrollment, sent.device, verifier)
  if enrollment.tally.is_locked(now) { fail locked() }

  tally = enrollment.tally.after_failure(method, now)
  state.enrollments.put((user, sent.enrollment), Enrollment { ..enrollment, tally })
  tally
}

// Returns an enrollment and its method. Fails unless it's the user's, is listed, is on that device
// and is in a method of that verifier's.
fn reported_enrollment(
  state: State,
  user: Str,
  id: Str,
  device: Str,
  verifier: Str,
) -> (Enrollment, Method) {
  enrollment = state.enrollments.get((user, id)) else fail not_enrolled()
  method = state.method_of(enrollment) else fail not_enrolled()

  if not access.may_report(state, verifier, enrollment) {
    fail error.forbidden("This key doesn't verify that method.", code: "wrong_method")
  }

  if enrollment.device is some(own) and own != device {
    fail error.conflict("That enrollment is on another device.", code: "wrong_device")
  }

  state.refuse_old_name(user, device)
  (enrollment, method)
}

// Whether this enrollment of the session's user now has that tally, and the rest are as they were.
spec fn only_sets_tally(before: State, after: State, session: Str, id: Str, tally: Tally) -> Bool {
  user = before.sessions.row(session)?.user else return false
  was = before.enrollments.row((user, id)) else return false
  after.enrollments.row((user, id)) == Enrollment { ..was, tally }
    and after.enrollments.differs_only_at(before.enrollments, (user, id))
}

// Whether a report is about a live session and a listed enrollment that isn't locked, comes from a
// verifier of that method, uses no old name, and confirms nothing but a pending elevation of the
// same session.
spec fn is_acceptable(state: State, id: Str, sent: Report, verifier: Str, now: Moment) -> Bool {
  session = state.sessions.row(id) else return false
  enrollment = state.enrollments.row((session.user, sent.enrollment)) else return false
  now < session.expires_at
    and state.methods.row(enrollment.method)?.id == some(enrollment.method_id)
    and access.may_report(state, verifier, enrollment)
    and (enrollment.device is none or enrollment.device == sent.device)
    and state.old_names.row((session.user, sent.device)) is none
    and not (enrollment.tally.locked_until is some(end) and now < end)
    and if sent.confirms is some(elevation_id) {
      state.elevations.row(elevation_id) is some(elevation)
        and elevation.stage is :pending
        and now < elevation.expires_at
        and elevation.intent.session == id
    }
}

// For each enrollment that still stands, keeps the latest check on the session's device and the
// latest on any other, since either may be the one that's independent of the rest. Keeping one for
// every device would leave the planner's work without a limit.
fn record(edit checks: List<Check>, latest: Check, state: State, user: Str, session_device: Str) {
  checks.retain(check => {
    is_replaced = check.enrollment == latest.enrollment
      and (check.device == session_device) == (latest.device == session_device)
    not is_replaced and standing.method_behind(state, user, check) is not none
  })

  checks.push(latest)
}

fn locked() -> error.Error {
  error.conflict("That enrollment is locked after too many failures.", code: "locked")
}

fn not_enrolled() -> error.Error {
  error.new(422, "The session's user has no such enrollment.", code: "not_enrolled")
}
