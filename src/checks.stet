// The route by which a verifier reports a check that a user has passed.
import error
import json { Json }
import server/http { Request, Response }
import server/verbs { Verbs }
import ./access { Verifier }
import ./evidence
import ./names { Name }
import ./sessions
import ./state { Check, database }

pub fn add_routes(edit router: http.Router<Text>) {
  router.write("POST /sessions/:id/checks", report)
}

data Report is Json { enrollment: Text, device: Name }

fn report(verifier: Verifier, request: Request, id: Str, sent: Report) -> Response {
  database.write(request, verifier.caller, (state, tx) => {
    var session = sessions.live_session(state, id, tx.now)
    enrollment = state.enrollments.get((session.user, sent.enrollment)) else fail not_enrolled()
    if state.method_of(enrollment) is none { fail not_enrolled() }

    if not access.may_report(state, tx.user_id, enrollment) {
      fail error.forbidden("This key doesn't verify that method.", code: "wrong_method")
    }

    if enrollment.device is some(device) and device != sent.device {
      fail error.conflict("That enrollment is on another device.", code: "wrong_device")
    }

    // A session keeps only the latest check for each enrollment that still stands.
    user = copy session.user
    session.checks.retain(check => {
      check.enrollment != sent.enrollment and evidence.method_behind(state, user, check) is not none
    })

    session.checks.push(Check {
      enrollment: sent.enrollment,
      device: sent.device,
      passed_at: tx.now,
      verifier: tx.user_id,
    })

    state.sessions.put(id, session)
    http.empty(204)
  })
}

fn not_enrolled() -> error.Error {
  error.new(422, "The session's user has no such enrollment.", code: "not_enrolled")
}
