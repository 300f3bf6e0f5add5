// The stored data, and the rules that every change has to follow.
import error
import server/saved_state { Tx }
import server/store
import ./access
import ./names { Name }
import ./trust { Demand, Method }

// A method as an administrator defined it. `id` stays the same through edits, but a method that's
// removed and defined again gets a new one, so nothing that referred to the old one comes back.
pub data Definition { id: Text, method: Method }

// A verifier may only report the methods that it was issued for.
pub type Holder = app | verifier(methods: List<Name>)

pub data ApiKey { name: Name, holder: Holder, hash: Text }
pub data ApiKeyIndexes { hash: store.Index<Text> }

pub ApiKeyIndexes is store.Indexes<Text, ApiKey> {
  fn add_keys(edit self, _id: Text, key: ApiKey) { @hash.add_unique(key.hash) }
}

pub type State {
  pub methods: store.Table<Text, Definition> = store.Table(),                          // by name
  pub actions: store.Table<Text, Demand> = store.Table(),                              // by name
  pub keys: store.Table<Text, ApiKey, store.InMemory, ApiKeyIndexes> = store.Table(),  // by id
}

pub State is store.Tables

pub const database = saved_state.Database<State>.new()

pub State is saved_state.Stored {
  // A key can be revoked while a request that used it is waiting for its turn.
  fn check_caller(self, user: saved_state.AppUser, _now: Moment) {
    if user.key_hash is not none and not @keys.has(user.id) {
      fail error.new(401, code: "key_revoked")
    }
  }

  fn rules(before: State, after: State, edit tx: Tx) {
    // A new table won't compile until it's listed here.
    State { methods, actions, keys } = after

    is_admin = access.acts_as(tx, :admin)
    by_admin = methods.all_changes(before.methods, (_, _, _) => is_admin)
      and actions.all_changes(before.actions, (_, _, _) => is_admin)
      and keys.all_changes(before.keys, (_, _, _) => is_admin)
    tx.guard_rule("only an administrator sets the policy and issues keys", by_admin)
  }
}
