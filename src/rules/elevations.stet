// The rules about elevations, from the question to the use.
//
// They write out 100, 10m and 1m, and don't use `max_elevations`, `time_to_pass` or `time_to_use`.
// The routes go by those constants, so a slip in one would change its rule too, and go unnoticed.
import server/saved_state { Tx }
import ../backing
import ../state { State }
import ./renames { all_unrenamed_elevations }

pub fn keep_their_intent(before: State, after: State, edit tx: Tx) {
  holds = after.elevations.all_changes(before.elevations, (_, earlier, later) => {
    earlier is none or later is none or earlier?.intent == later?.intent
  })

  kept = tx.keeps_rule("an elevation's session, action and details never change", holds)
  proved require kept
}

pub fn questions_have_room(before: State, after: State, edit tx: Tx) {
  holds = after.elevations.all_changes(before.elevations, (_, earlier, later) => {
    question = later else return true
    earlier is not none
      or after.elevations.count_by(it => it.session, question.intent.session) <= 100
  })

  kept = tx.keeps_rule("no question takes its session past 100 elevations", holds)
  proved require kept
}

pub fn questions_spare_other_sessions(before: State, after: State, edit tx: Tx) {
  holds = after.elevations.all_changes(before.elevations, (new_id, earlier, later) => {
    question = later else return true
    if earlier is not none { return true }
    new_id > before.retired_through
      and after.elevations.all_changes(before.elevations, (id, was, left) => {
        left is not none
          or (was?.intent.session == question.intent.session and id <= after.retired_through)
      })
  })

  kept = tx.keeps_rule("a question ends only its own session's elevations, and for good", holds)
  proved require kept
}

pub fn questions_end_in_time(before: State, after: State, edit tx: Tx) {
  holds = after.elevations.all_changes(before.elevations, (_, earlier, later) => {
    elevation = later else return true
    if elevation.stage is not :pending or earlier?.expires_at == elevation.expires_at {
      return true
    }

    before.sessions.get(elevation.intent.session) is some(session)
      and elevation.expires_at <= min(tx.now + 10m, session.expires_at)
  })

  kept = tx.keeps_rule("a question ends within ten minutes, and with its session", holds)
  proved require kept
}

pub fn grants_are_earned(before: State, after: State, edit tx: Tx) {
  holds = all_unrenamed_elevations(before, after, (earlier, elevation) => {
    :granted(at, basis) = elevation.stage else return true
    if earlier == elevation { return true }
    session = before.sessions.get(elevation.intent.session) else return false
    at == tx.now
      and basis.all(check => session.checks.has(check) or elevation.confirmations.has(check))
      and backing.is_backed(before, elevation)
  })

  kept = tx.keeps_rule("an elevation is granted only on enough of its session's checks", holds)
  proved require kept
}

pub fn grants_end_in_time(before: State, after: State, edit tx: Tx) {
  holds = all_unrenamed_elevations(before, after, (earlier, elevation) => {
    if elevation.stage is not :granted(_, _) or earlier == elevation { return true }
    before.sessions.get(elevation.intent.session) is some(session)
      and elevation.expires_at <= min(tx.now + 1m, session.expires_at)
  })

  kept = tx.keeps_rule("a grant ends within a minute, and with its session", holds)
  proved require kept
}

pub fn grants_work_once(before: State, after: State, edit tx: Tx) {
  holds = all_unrenamed_elevations(before, after, (earlier, elevation) => {
    was = earlier else return elevation.stage is not :used
    if was.stage is :pending { return elevation.stage is not :used }
    was == elevation
      or (elevation.stage is :used
        and was.stage is :granted(at, _)
        and at <= tx.now < was.expires_at
        and backing.is_backed(before, was))
  })

  kept =
    tx.keeps_rule("a granted elevation can only be used, once, in time and while backed", holds)
  proved require kept
}
