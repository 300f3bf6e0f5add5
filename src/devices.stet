// The route by which an app renames a user's device.
import error
import json { Json }
import server/http { Request, Response }
import server/verbs { Verbs }
import ./access { App }
import ./evidence
import ./names { Name, UserId }
import ./renaming { Renaming }
import ./state { Check, Enrollment, Session, State, database }

pub fn add_routes(edit router: http.Router<Text>) {
  router.write("POST /users/:user/devices/:device/rename", rename)
}

data NewName is Json { to: Name }

fn rename(app: App, request: Request, user: UserId, device: Name, new: NewName) -> Response {
  database.write(request, app.caller, (state, tx) => {
    rename_device(edit state, Renaming { user, from: device, to: new.to }, tx.now)
    http.empty(204)
  })
}

fn rename_device(edit state: State, wanted: Renaming, now: Moment) {
  moving = listed_on(state, wanted.user, wanted.from)
  if moving.is_empty() { fail error.not_found() }
  if wanted.from == wanted.to { return }

  already_there = state.enrollments_of(wanted.user).filter(((_, row)) => row.device == wanted.to)
  if moving.any(((_, row)) => already_there.any(((_, other)) => other.method_id == row.method_id)) {
    fail error.conflict("The user already has that method there.", code: "already_enrolled")
  }

  session_ids = state.sessions.all_with_key(it => it.user, wanted.user).keys()
  if session_ids.any(id => has_checks_from_both(state, id, wanted, now)) {
    fail error.conflict("A session has checks from both devices.", code: "device_in_use")
  }

  for (id, row) in moving {
    state.enrollments.put((wanted.user, id), wanted.enrollment(row))
  }

  for id in session_ids { rename_in_session(edit state, id, wanted) }
}

fn listed_on(state: State, user: Str, device: Name) -> List<(Text, Enrollment)> {
  state.enrollments_of(user)
    .filter(((_, row)) => { row.device == device and state.method_of(row) is not none })
}

// Such checks would count as one under one name, and the user would have to prove themselves again.
fn has_checks_from_both(state: State, id: Str, wanted: Renaming, now: Moment) -> Bool {
  has_check_from(state, id, wanted.to, now) and has_check_from(state, id, wanted.from, now)
}

// Whether a live session, or one of its unexpired elevations, holds a standing check from there.
fn has_check_from(state: State, id: Str, device: Name, now: Moment) -> Bool {
  Session { user, expires_at, checks, .. } = state.sessions.get(id) else return false
  if expires_at <= now { return false }
  if any_is_from(state, user, checks, device) { return true }
  state.elevations.all_with_key(it => it.session, id).values().any(elevation => {
    if elevation.expires_at <= now { return false }
    any_is_from(state, user, elevation.confirmations, device)
      or (elevation.stage is :granted(_, basis) and any_is_from(state, user, basis, device))
  })
}

fn any_is_from(state: State, user: Str, checks: [Check], device: Name) -> Bool {
  checks.any(check => {
    check.device == device and evidence.method_behind(state, user, check) is not none
  })
}

// A row that's put is written whole, so this skips those that don't name the device.
fn rename_in_session(edit state: State, id: Str, wanted: Renaming) {
  session = state.sessions.get(id) else panic("it was just listed")
  if wanted.session(session) != session { state.sessions.put(id, wanted.session(session)) }

  for elevation_id in state.elevations.all_with_key(it => it.session, id).keys() {
    was = state.elevations.get(elevation_id) else panic("it was just listed")
    renamed = wanted.elevation(was)
    if renamed != was { state.elevations.put(elevation_id, renamed) }
  }
}
