// The rule that makes a removal last.
import server/saved_state { Tx }
import ../state { State }

pub fn ids_stay_retired(before: State, after: State, edit tx: Tx) {
  holds = after.retired_through >= before.retired_through
    and after.methods.all_changes(before.methods, (_, earlier, later) => {
      may_change_id(before, after, earlier?.id, later?.id)
    })
    and after.enrollments.all_changes(before.enrollments, ((_, id), earlier, later) => {
      may_change_id(before, after, earlier.map(_ => copy id), later.map(_ => copy id))
    })
    and after.keys.all_changes(before.keys, (id, earlier, later) => {
      may_change_id(before, after, earlier.map(_ => copy id), later.map(_ => copy id))
    })

  kept = tx.keeps_rule("a removed method, enrollment or key never comes back", holds)
  proved require kept
}

// Whether a row's id, which is none where there's no row, may change in this way.
fn may_change_id(before: State, after: State, earlier: Text?, later: Text?) -> Bool {
  earlier == later
    or ((if earlier is some(id) { id <= after.retired_through } else { true })
      and (if later is some(id) { id > before.retired_through } else { true }))
}
