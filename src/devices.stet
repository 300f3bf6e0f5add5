// The route by which an app renames a user's device. The specs that its claims use are all in
// renaming_spec.stet.
import error
import json { Json }
import server/http { Request, Response }
import server/verbs { Verbs }
import ./access { App }
import ./names { Name, UserId }
import ./renaming {
  Renaming, has_same_rows, holds_check_from_spec, is_in_use_spec, is_listed_on, shares_a_method,
}
import ./standing
import ./state { Check, Enrollment, Session, State, database }

pub fn add_routes(edit router: http.Router<Text>) {
  router.write("POST /users/:user/devices/:device/rename", rename)
}

data NewName is Json { to: Name }

fn rename(app: App, request: Request, user: UserId, device: Name, new: NewName) -> Response {
  database.write(request, app.caller, (state, tx) => {
    rename_device(edit state, Renaming { user, from: device, to: new.to }, tx.now)
    http.empty(204)
  })
}

fn rename_device(edit state: State, wanted: Renaming, now: Moment) {
  // It's refused just when nothing is listed on the device, or the new name is in use.
  spec renames = wanted.from != wanted.to
  spec is_found = any id: Text { is_listed_on(old state, wanted.user, id, wanted.from) }
  spec would_clash =
    shares_a_method(old state, wanted) or is_in_use_spec(old state, wanted.user, wanted.to, now)
  claim succeeds == (is_found and not (renames and would_clash))

  // It's made everywhere or nowhere, in a way that the stored rules recognize.
  claim if succeeds and renames { wanted.leads(old state, state) }
  claim if fails or not renames { identical(state, old state) }
  claim if succeeds and renames { wanted.is_shown_by(old state, state) }

  // It lifts no lock, and changes nothing for any other user.
  claim every key: (Text, Text) {
    state.enrollments.row(key)?.tally == (old state).enrollments.row(key)?.tally
  }

  claim every user: Text { user == wanted.user or has_same_rows(old state, state, user) }

  moving = listed_on(state, wanted.user, wanted.from)
  if moving.is_empty() { fail error.not_found() }
  if wanted.from == wanted.to { return }

  already_there = state.enrollments_of(wanted.user).filter(((_, row)) => row.device == wanted.to)
  if moving.any(((_, row)) => already_there.any(((_, other)) => other.method_id == row.method_id)) {
    fail error.conflict("The user already has that method there.", code: "already_enrolled")
  }

  if is_in_use(state, wanted.user, wanted.to, now) {
    fail error.conflict("Another of the user's devices has that name.", code: "device_in_use")
  }

  rename_in_enrollments(edit state, wanted)
  rename_in_sessions_and_elevations(edit state, wanted)
  state.old_names.put((wanted.user, wanted.from), ())
  state.old_names.remove((wanted.user, wanted.to))
}

fn listed_on(state: State, user: Str, device: Name) -> List<(Text, Enrollment)> {
  claim every (id, row) in result {
    state.enrollments.row((user, id)) == row and is_listed_on(state, user, id, device)
  }

  claim every id: Text {
    if is_listed_on(state, user, id, device) and state.enrollments.row((user, id)) is some(row) {
      result.has((id, row))
    }
  }

  state.enrollments_of(user).filter(((_, row)) => row.device == device and state.is_listed(row))
}

// Whether the user has this name on a listed enrollment, a live session or a check that such a
// session holds.
fn is_in_use(state: State, user: Str, device: Name, now: Moment) -> Bool {
  claim result == is_in_use_spec(state, user, device, now)

  if not listed_on(state, user, device).is_empty() { return true }
  state.sessions.all_with_key(it => it.user, user).keys().any(id => {
    session = state.sessions.get(id) else panic("it was just listed")
    (now < session.expires_at and session.device == device)
      or holds_check_from(state, id, device, now)
  })
}

// Whether a live session, or one of its unexpired elevations, holds a standing check from there.
fn holds_check_from(state: State, id: Str, device: Name, now: Moment) -> Bool {
  claim result == holds_check_from_spec(state, id, device, now)

  Session { user, expires_at, checks, .. } = state.sessions.get(id) else return false
  if expires_at <= now { return false }
  if any_is_from(state, user, checks, device) { return true }
  state.elevations.all_with_key(it => it.session, id).values().any(elevation => {
    if elevation.expires_at <= now { return false }
    any_is_from(state, user, elevation.confirmations, device)
      or (elevation.stage is :granted(_, basis) and any_is_from(state, user, basis, device))
  })
}

fn any_is_from(state: State, user: Str, checks: [Check], device: Name) -> Bool {
  checks.any(check => {
    check.device == device and standing.method_behind(state, user, check) is not none
  })
}

fn rename_in_enrollments(edit state: State, wanted: Renaming) {
  claim every key: (Text, Text) {
    state.enrollments.row(key) == wanted.enrollment_row(old state, key)
  }

  moving = listed_on(state, wanted.user, wanted.from)
  for done, (id, row) in moving {
    invariant every key: (Text, Text) {
      if key.0 == wanted.user and moving[..done].any(((moved, _)) => moved == key.1) {
        state.enrollments.row(key) == wanted.enrollment_row(old state, key)
      } else {
        state.enrollments.row(key) == (old state).enrollments.row(key)
      }
    }

    state.enrollments.put((wanted.user, id), wanted.enrollment(row))
  }
}

// A row that's put is written whole, so this and the next skip those that don't name the device.
fn rename_in_sessions_and_elevations(edit state: State, wanted: Renaming) {
  claim every id: Text {
    state.sessions.row(id) == wanted.session_row((old state).sessions.row(id))
  }

  claim every id: Text {
    state.elevations.row(id) == wanted.elevation_row(old state, (old state).elevations.row(id))
  }

  ids = state.sessions.all_with_key(it => it.user, wanted.user).keys()
  for done, id in ids {
    invariant every other: Text {
      state.sessions.row(other)
        == if ids[..done].has(other) {
          wanted.session_row((old state).sessions.row(other))
        } else {
          (old state).sessions.row(other)
        }
    }

    invariant every other: Text {
      state.elevations.row(other) == (old state).elevations.row(other).map(row => {
        if ids[..done].has(row.intent.session) { wanted.elevation(row) } else { row }
      })
    }

    was = state.sessions.get(id) else panic("it was just listed")
    renamed = wanted.session(was)
    if renamed != was { state.sessions.put(id, renamed) }
    rename_in_elevations(edit state, id, wanted)
  }
}

fn rename_in_elevations(edit state: State, session: Str, wanted: Renaming) {
  claim every id: Text {
    state.elevations.row(id) == (old state).elevations.row(id).map(row => {
      if row.intent.session == session { wanted.elevation(row) } else { row }
    })
  }

  ids = state.elevations.all_with_key(it => it.session, session).keys()
  for done, id in ids {
    invariant every other: Text {
      state.elevations.row(other) == (old state).elevations.row(other).map(row => {
        if ids[..done].has(other) { wanted.elevation(row) } else { row }
      })
    }

    was = state.elevations.get(id) else panic("it was just listed")
    renamed = wanted.elevation(was)
    if renamed != was { state.elevations.put(id, renamed) }
  }
}
