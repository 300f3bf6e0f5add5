// The rules about methods, actions and keys.
import server/saved_state { Tx }
import ../access
import ../state { State }

pub fn only_an_admin_edits(before: State, after: State, edit tx: Tx) {
  is_admin = access.acts_as(tx, :admin)
  holds = after.methods.all_changes(before.methods, (_, _, _) => is_admin)
    and after.actions.all_changes(before.actions, (_, _, _) => is_admin)
    and after.keys.all_changes(before.keys, (_, _, _) => is_admin)

  tx.guard_rule("only an administrator sets the policy and issues keys", holds)
}

pub fn keys_lose_removed_methods(before: State, after: State, edit tx: Tx) {
  holds = after.methods.all_changes(before.methods, (name, _, _) => {
    not removes_method(before, after, name)
      or after.keys.all()
        .keys()
        .all(id => not (after.keys.get(id) is some(key) and key.holder.verifies(name)))
  })

  kept = tx.keeps_rule("a removed method is taken from every key", holds)
  proved require kept
}

pub fn keys_keep_other_methods(before: State, after: State, edit tx: Tx) {
  holds = after.keys.all_changes(before.keys, (_, earlier, later) => {
    was = earlier else return true
    key = later else return true
    :verifier(had) = was.holder else return key.holder is :app
    key.holder == :verifier(had.filter(name => not removes_method(before, after, name)))
  })

  kept = tx.keeps_rule("a key never gains a method, and only loses one that's removed", holds)
  proved require kept
}

// Whether a change ends the method that had this name, even if it defines another in its place.
fn removes_method(before: State, after: State, name: Str) -> Bool {
  before.methods.get(name) is some(was) and after.methods.get(name)?.id != was.id
}
