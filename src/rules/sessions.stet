// The rules about sessions, and the checks and confirmations that are on record for them.
import server/saved_state { Tx }
import ../access
import ../standing
import ../state { Check, Session, State }
import ./renames { all_unrenamed_elevations, all_unrenamed_sessions }

pub fn keep_their_user(before: State, after: State, edit tx: Tx) {
  holds = after.sessions.all_changes(before.sessions, (_, earlier, later) => {
    earlier is none or later is none or earlier?.user == later?.user
  })

  kept = tx.keeps_rule("a session never passes to another user", holds)
  proved require kept
}

pub fn checks_are_vouched_for(before: State, after: State, edit tx: Tx) {
  holds = all_unrenamed_sessions(before, after, (earlier, session) => {
    session.checks.all(check => {
      (earlier is some(was) and was.checks.has(check))
        or is_fair_report(before, session.user, check, tx.user_id, tx.now)
    })
  })

  kept = tx.keeps_rule("only a method's verifier reports a check, and can't misdate it", holds)
  proved require kept
}

pub fn confirmations_are_vouched_for(before: State, after: State, edit tx: Tx) {
  holds = all_unrenamed_elevations(before, after, (earlier, elevation) => {
    elevation.confirmations.all(check => {
      (earlier is some(was) and was.confirmations.has(check))
        or (before.sessions.get(elevation.intent.session) is some(session)
          and is_fair_report(before, session.user, check, tx.user_id, tx.now))
    })
  })

  kept = tx.keeps_rule("only a method's verifier reports a confirmation", holds)
  proved require kept
}

fn is_fair_report(state: State, user: Str, check: Check, sender: Str, now: Moment) -> Bool {
  enrollment = state.enrollments.get((user, check.enrollment)) else return false
  access.may_report(state, sender, enrollment)
    and (enrollment.device is none or enrollment.device == check.device)
    and not state.old_names.has((user, check.device))
    and not enrollment.tally.is_locked(now)
    and check.verifier == sender
    and check.passed_at == now
}

pub fn checks_stay_on_record(before: State, after: State, edit tx: Tx) {
  holds = all_unrenamed_sessions(before, after, (earlier, session) => {
    was = earlier else return true
    drops_none(after, was, was.checks, session.checks)
  })
    and all_unrenamed_elevations(before, after, (earlier, elevation) => {
      was = earlier else return true
      session = before.sessions.get(was.intent.session) else return true
      drops_none(after, session, was.confirmations, elevation.confirmations)
    })

  kept = tx.keeps_rule("a check or a confirmation is kept until it's replaced or canceled", holds)
  proved require kept
}

// Whether each standing check among `earlier` has one among `later` with its enrollment and its
// device. One that was made away from the session's device may give way to another that was too.
fn drops_none(state: State, session: Session, earlier: [Check], later: [Check]) -> Bool {
  earlier.all(check => {
    later.any(other => {
      are_both_away = check.device != session.device and other.device != session.device
      other.enrollment == check.enrollment and (other.device == check.device or are_both_away)
    }) or standing.method_behind(state, session.user, check) is none
  })
}
