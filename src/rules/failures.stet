// The rules about an enrollment's failures and its lock.
import server/saved_state { Tx }
import ../access
import ../lockout { Tally }
import ../state { State }

pub fn grow_one_at_a_time(before: State, after: State, edit tx: Tx) {
  holds = after.enrollments.all_changes(before.enrollments, (_, earlier, later) => {
    enrollment = later else return true
    was = earlier else return enrollment.tally == Tally {}
    if enrollment.tally == was.tally or enrollment.tally == Tally {} { return true }
    method = before.method_of(was) else return false
    access.may_report(before, tx.user_id, was)
      and not was.tally.is_locked(tx.now)
      and enrollment.tally == was.tally.after_failure(method, tx.now)
  })

  kept = tx.keeps_rule(
    "failures start at 0, and only the method's verifier adds one, while it's unlocked",
    holds,
  )
  proved require kept
}

pub fn only_an_app_unlocks(before: State, after: State, edit tx: Tx) {
  holds = after.enrollments.all_changes(before.enrollments, (_, earlier, later) => {
    was = earlier else return true
    enrollment = later else return true
    enrollment.tally == was.tally
      or access.acts_as(tx, :app)
      or (access.may_report(before, tx.user_id, was) and not was.tally.is_locked(tx.now))
  })

  tx.guard_rule("only an app lifts a lock, and only it or the verifier clears a count", holds)
}
