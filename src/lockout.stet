// How an enrollment's failed checks are counted, and when they lock it.
// Nothing here reads the store or the clock.
import json { Json }
import ./trust { Method }

pub type FailureCount = Int where it >= 0

// The failures since an enrollment was last passed, in any of its user's sessions. A lock that has
// run out stays on record until the next report, so read a saved one through `as_of`.
pub data Tally is Json { failures: FailureCount = 0, locked_until: Moment? = none }

pub fn Tally.is_locked(self, now: Moment) -> Bool {
  claim result == (@locked_until is some(end) and now < end)

  @as_of(now).locked_until is not none
}

// A lock takes its failures with it when it ends.
pub fn Tally.as_of(self, now: Moment) -> Tally {
  if @locked_until is some(end) and end <= now { Tally {} } else { self }
}

pub fn Tally.after_failure(self, method: Method, now: Moment) -> Tally {
  proved require not @is_locked(now)

  // It adds one, or is the first since a lock ran out.
  claim result.failures == if @locked_until is none { @failures + 1 } else { 1 }

  // It locks just when the count is at the method's limit or over it, and for the method's time.
  claim (result.locked_until is not none)
    == (method.max_failures is some(limit) and result.failures >= limit)
  claim if result.locked_until is some(end) {
    method.lock_seconds is some(seconds) and end == now + Duration.from_seconds(seconds)
  }

  failures = @as_of(now).failures + 1
  if method.max_failures is some(limit)
      and failures >= limit
      and method.lock_seconds is some(seconds) {
    return Tally { failures, locked_until: now + Duration.from_seconds(seconds) }
  }

  Tally { failures }
}
