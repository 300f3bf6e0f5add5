// How an enrollment's failed checks are counted. Nothing here reads the store or the clock.

pub type FailureCount = Int where it >= 0

// The failures since an enrollment was last passed, in any of its user's sessions.
pub data Tally { failures: FailureCount = 0 }

pub fn Tally.after_failure(self) -> Tally { Tally { failures: @failures + 1 } }
