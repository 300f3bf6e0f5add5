// The routes by which an app says which methods each user has, and lifts their locks.
import error
import format { Flat }
import json { Json }
import server/http { Request, Response }
import server/saved_state
import server/verbs { Verbs }
import ./access { App }
import ./lockout { Tally }
import ./names { Name, UserId }
import ./state { Enrollment, State, database, max_enrollments }
import ./store_clock

pub fn add_routes(edit router: http.Router<Text>) {
  router.write("POST /users/:user/enrollments", enroll)
  router.write("DELETE /users/:user/enrollments/:id", remove)
  router.write("DELETE /users/:user/enrollments/:id/lock", lift_lock)

  // This only reads, but learning the store's time takes an empty change, which `read` forbids.
  router.write("GET /users/:user/enrollments", list)
}

data NewEnrollment is Json { method: Name, device: Name? }
data EnrollmentReply is Json { id: Text, method: Text, device: Text?, tally: Flat<Tally> }
data EnrollmentsReply is Json { enrollments: List<EnrollmentReply> }

fn reply_for(id: Str, enrollment: Enrollment) -> EnrollmentReply {
  Enrollment { method, device, tally, .. } = enrollment
  EnrollmentReply { id, method, device, tally: Flat(tally) }
}

fn enroll(app: App, request: Request, user: UserId, new: NewEnrollment) -> Response {
  database.write(request, app.caller, (state, tx) => {
    definition = state.methods.get(new.method)
      else fail error.new(422, "No method has that name.", code: "unknown_method")

    free_places(edit state, user)
    enrollment = Enrollment { method: new.method, method_id: definition.id, device: new.device }
    existing = state.enrollments_of(user)
    if existing.any(((_, other)) => overlap(other, enrollment)) {
      fail error.conflict("The user already has that method there.", code: "already_enrolled")
    }

    if existing.size >= max_enrollments {
      fail error.conflict("A user can have {max_enrollments} enrollments.", code: "too_many")
    }

    id = state.unused_id(edit tx)
    state.enrollments.insert((user, id), enrollment)
    if new.device is some(device) { state.old_names.remove((user, device)) }
    http.json_of(201, reply_for(id, enrollment))
  })
}

// An enrollment with no device can be used on any, so it overlaps every other of its method.
fn overlap(a: Enrollment, b: Enrollment) -> Bool {
  a.method_id == b.method_id and (a.device is none or b.device is none or a.device == b.device)
}

// Enrollments that are no longer listed give up their places.
fn free_places(edit state: State, user: Str) {
  claim only_drops_unlisted(old state, state)

  for (id, enrollment) in state.enrollments_of(user) {
    if not state.is_listed(enrollment) {
      state.enrollments.remove((user, id))
      state.retire(id)
    }
  }
}

spec fn only_drops_unlisted(before: State, after: State) -> Bool {
  after.retired_through >= before.retired_through and every key: (Text, Text) {
    after.enrollments.row(key) == before.enrollments.row(key)
      or (after.enrollments.row(key) is none
        and key.1 <= after.retired_through
        and before.enrollments.row(key) is some(was)
        and before.methods.row(was.method)?.id != was.method_id)
  }
}

fn list(_: App, user: UserId) -> EnrollmentsReply {
  // It saves nothing.
  claim never uses saved_state.Store except [saved_state.Database.state, store_clock.wait_for_time]

  state = database.state()
  var listed = state.enrollments_of(user).filter(((_, row)) => state.is_listed(row))

  // Only a lock depends on the time, so most lists needn't wait for it.
  if listed.any(((_, row)) => row.tally.locked_until is not none) {
    now = store_clock.wait_for_time()
    for edit (_, row) in listed { row.tally = row.tally.as_of(now) }
  }

  EnrollmentsReply { enrollments: listed.map(((id, row)) => reply_for(id, row)) }
}

fn remove(app: App, request: Request, user: UserId, id: Str) -> Response {
  database.write(request, app.caller, (state, _) => {
    if not state.enrollments.has((user, id)) { fail error.not_found() }
    state.enrollments.remove((user, id))
    state.retire(id)
    http.empty(204)
  })
}

fn lift_lock(app: App, request: Request, user: UserId, id: Str) -> Response {
  database.write(request, app.caller, (state, _) => {
    enrollment = state.enrollments.get((user, id)) else fail error.not_found()
    if not state.is_listed(enrollment) { fail error.not_found() }
    state.enrollments.put((user, id), Enrollment { ..enrollment, tally: Tally {} })
    http.empty(204)
  })
}
