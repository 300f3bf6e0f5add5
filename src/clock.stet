// The time that a read goes by.
import error
import server/rules
import ./state { database }

// The time that a write would have now. That isn't always the machine's, since the store's time
// stands still through a small step back. Only a change is told it, so this makes an empty one,
// which saves nothing but takes its turn with writes. So a GET that calls it is a `write` route.
pub fn now() -> Moment {
  database.change(rules.no_caller(), (_, tx) => tx.now) catch error.Error { status: 503, .. } {
    // While the disk is failing no write is answered, but reads go on.
    Clock.now()
  }
}
