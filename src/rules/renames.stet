// The rules about the names that renames leave behind, and how other rules allow for a rename.
// What a rename itself may do is at the end of `State.rules`.
import server/saved_state { Tx }
import ../renaming { Renaming }
import ../state { Elevation, Session, State }

pub fn old_names_stay_old(before: State, after: State, edit tx: Tx) {
  holds = after.old_names.all_changes(before.old_names, ((user, name), earlier, later) => {
    if later is not none {
      return earlier is not none or made_by(before, after, user)?.from == name
    }

    earlier is none or after.enrollments_of(user).any(((id, row)) => {
      row.device == name and before.enrollments.get((user, id))?.device != name
    })
  })

  kept = tx.keeps_rule("a name is old only from a rename, and until an enrollment takes it", holds)
  proved require kept
}

pub fn old_names_go_unused(before: State, after: State, edit tx: Tx) {
  holds = after.enrollments.all_changes(before.enrollments, ((user, _), earlier, later) => {
    device = later?.device else return true
    earlier?.device == device or not after.old_names.has((user, device))
  })
    and after.sessions.all_changes(before.sessions, (_, earlier, later) => {
      session = later else return true
      earlier?.device == session.device or not after.old_names.has((session.user, session.device))
    })

  kept = tx.keeps_rule("no enrollment or session takes a name that's still old", holds)
  proved require kept
}

// Whether `rule` holds of each session that a change adds or edits, unless all that happens to it
// is that it follows its user's rename. That's safe, since a rename is proved to keep each row's
// checks and stage (`Renaming.keeps_records`). `rule` is given the row as it was, if any, and as it
// is.
pub inline fn all_unrenamed_sessions(
  before: State,
  after: State,
  rule: fn(Session?, Session) -> Bool,
) -> Bool {
  after.sessions.all_changes(before.sessions, (_, earlier, later) => {
    session = later else return true
    if rule(earlier, session) { return true }
    was = earlier else return false
    made_by(before, after, was.user) is some(made) and session == made.session(was)
  })
}

// Whether `rule` holds of each elevation that a change adds or edits, unless all that happens to it
// is that it follows its user's rename.
pub inline fn all_unrenamed_elevations(
  before: State,
  after: State,
  rule: fn(Elevation?, Elevation) -> Bool,
) -> Bool {
  after.elevations.all_changes(before.elevations, (_, earlier, later) => {
    elevation = later else return true
    if rule(earlier, elevation) { return true }
    was = earlier else return false
    session = before.sessions.get(was.intent.session) else return false
    made_by(before, after, session.user) is some(made) and elevation == made.elevation(was)
  })
}

// The renaming that a change makes for this user, as their enrollments show it.
pub fn made_by(before: State, after: State, user: Str) -> Renaming? {
  claim if result is some(made) { made.user == user and made.moves_one(before, after) }
  claim every made: Renaming {
    if made.user == user and made.is_shown_by(before, after) { result == made }
  }

  for (id, was) in before.enrollments_of(user) {
    from = was.device else continue
    to = after.enrollments.get((user, id))?.device else continue
    if from != to { return Renaming { user, from, to } }
  }

  none
}
