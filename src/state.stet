// The stored data, and the rules that every change has to follow.
import server/saved_state { Tx }
import server/store
import ./access
import ./trust { Demand, Method }

// A method as an administrator defined it. `id` stays the same through edits, but a method that's
// removed and defined again gets a new one, so nothing that referred to the old one comes back.
pub data Definition { id: Text, method: Method }

pub type State {
  pub methods: store.Table<Text, Definition> = store.Table(),  // by name
  pub actions: store.Table<Text, Demand> = store.Table(),      // by name
}

pub State is store.Tables

pub const database = saved_state.Database<State>.new()

pub State is saved_state.Stored {
  fn rules(before: State, after: State, edit tx: Tx) {
    // A new table won't compile until it's listed here.
    State { methods, actions } = after

    is_admin = access.acts_as(tx, :admin)
    by_admin = methods.all_changes(before.methods, (_, _, _) => is_admin)
      and actions.all_changes(before.actions, (_, _, _) => is_admin)
    tx.guard_rule("only an administrator sets the policy", by_admin)
  }
}
