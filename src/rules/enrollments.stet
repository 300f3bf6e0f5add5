// The rules about which enrollments a user has.
import server/saved_state { Tx }
import ../access
import ../state { Enrollment, State }
import ./renames

pub fn only_an_app_enrolls(before: State, after: State, edit tx: Tx) {
  holds = after.enrollments.all_changes(before.enrollments, (_, earlier, later) => {
    (earlier is some(was) and later is some(enrollment) and enrollment.device == was.device)
      or access.acts_as(tx, :app)
  })

  tx.guard_rule("only an app enrolls a user or renames a device", holds)
}

// The 8 is written out, so that a slip in `max_enrollments`, which the route goes by, breaks this.
pub fn stay_few(before: State, after: State, edit tx: Tx) {
  holds = after.enrollments.all_changes(before.enrollments, ((user, _), _, _) => {
    after.enrollments.count_under(user) <= 8
  })

  tx.guard_rule("a user has only a few enrollments", holds)
}

pub fn keep_method_and_device(before: State, after: State, edit tx: Tx) {
  holds = after.enrollments.all_changes(before.enrollments, ((user, _), earlier, later) => {
    was = earlier else return true
    enrollment = later else return true
    enrollment == Enrollment { ..was, tally: enrollment.tally }
      or (renames.made_by(before, after, user) is some(made) and enrollment == made.enrollment(was))
  })

  kept = tx.keeps_rule(
    "an enrollment keeps its method, and its device unless that's just renamed",
    holds,
  )
  proved require kept
}

// Rows from before this rule may break it, so it only looks at new ones and renamed ones. A pair
// that already broke it can be renamed.
pub fn never_overlap(before: State, after: State, edit tx: Tx) {
  holds = after.enrollments.all_changes(before.enrollments, ((user, id), earlier, later) => {
    new = later else return true
    if earlier is some(was) and was.device == new.device { return true }
    after.enrollments_of(user).all(((other_id, other)) => {
      other_id == id
        or other.method_id != new.method_id
        or (other.device is some(device) and new.device is some(own) and device != own)
        or (earlier is some(was)
          and (other.device is none
            or before.enrollments.get((user, other_id))?.device == was.device))
    })
  })

  kept = tx.keeps_rule("a user has a method twice only on two named devices", holds)
  proved require kept
}
