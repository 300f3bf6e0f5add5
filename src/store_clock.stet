// The time that a read goes by. It has to be the store's, as a write's is. That isn't always the
// machine's, since the store's time stands still through a small step back.
import error
import server/rules
import server/saved_state
import ./state { database }

// Returns the time that a write would have now. Only a change is told it, so this makes an empty
// one, which waits for any save that's under way. `router.read` allows no change, so add a GET that
// calls this with `router.write`, and have its handler claim that it saves nothing.
pub fn wait_for_time() -> Moment {
  // The empty change below is all that it does with the store.
  claim never uses saved_state.Store except [saved_state.Database.change]
  claim saved_state.Database.change.calls.size <= 1

  database.change(rules.no_caller(), (state, tx) => {
    claim identical(state, old state) and identical(tx, old tx)

    tx.now
  }) catch error.Error { status: 503, .. } {
    // While the disk is failing no write is answered, but reads go on.
    Clock.now()
  }
}
