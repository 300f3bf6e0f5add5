const now = Moment.epoch() + 1h

const sms = Method {
  kind: :possession,
  strength: 40,
  nuisance: 15,
  shelf_life_seconds: 3600,
  max_failures: 3,
  lock_seconds: 300,
}

const locked = Tally { failures: 3, locked_until: now + 5m }

expect Tally { failures: 1 }.after_failure(sms, now) == Tally { failures: 2 }
expect Tally { failures: 2 }.after_failure(sms, now) == locked

test "a lock ends at the very moment that it names, and its count goes with it" {
  expect locked.is_locked(now + 5m - 1us) and locked.as_of(now + 5m - 1us) == locked
  expect not locked.is_locked(now + 5m) and locked.as_of(now + 5m) == Tally {}
  expect locked.after_failure(sms, now + 5m) == Tally { failures: 1 }
}
