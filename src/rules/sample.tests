// Helpers for this folder's tests, which break each rule on purpose. The routes never do, so
// nothing else would notice if a rule were weakened or removed.
import server/saved_state
import ../access
import ../lockout { Tally }
import ../state { ApiKey, Check, Definition, Elevation, Enrollment, Intent, Session, State }
import ../trust { Demand, Method }

pub const now = Moment.epoch() + 1h
pub const passed = Check { enrollment: "e", device: "phone", passed_at: now - 1m, verifier: "v" }
pub const fresh = Check { ..passed, passed_at: now }
pub const totp = Enrollment { method: "totp", method_id: "m", device: "phone" }

// Ann has passed one check, which is just enough to pay. She has an elevation at each stage.
pub fn sample() -> State {
  var state = State {}
  method = Method { kind: :possession, strength: 40, nuisance: 30, shelf_life_seconds: 3600 }
  state.methods.put("totp", Definition { id: "m", method })
  state.methods.put("palm", Definition { id: "p", method })  // which no key lists
  demand = Demand { strength: 40, kinds: 1, needs_confirmation: false, max_age_seconds: none }
  state.actions.put("pay", demand)
  state.keys.put("v", ApiKey { name: "v", holder: :verifier(["totp"]), hash: "1" })
  state.keys.put("w", ApiKey { name: "w", holder: :verifier(["sms"]), hash: "2" })
  state.enrollments.put(("ann", "e"), totp)
  session = Session { user: "ann", device: "laptop", expires_at: now + 1h, checks: [passed] }
  state.sessions.put("s", session)
  state.retired_through = "x"  // which covers the ids above, so that any of them can be removed

  intent = Intent { session: "s", action: "pay", details: "\{}" }
  granted = Elevation { intent, stage: :granted(at: now, basis: [passed]), expires_at: now + 1m }
  state.elevations.put("granted", granted)
  state.elevations.put("expired", Elevation { ..granted, expires_at: now })
  early = Elevation { ..granted, stage: :granted(at: now + 1ms, basis: [passed]) }
  state.elevations.put("early", early)
  state.elevations.put("unbacked", Elevation { ..granted, stage: :granted(at: now, basis: []) })
  state.elevations.put("pending", Elevation { ..granted, stage: :pending })
  state.elevations.put("used", Elevation { ..granted, stage: :used })
  state
}

pub fn is_allowed(
  role: access.Role,
  make_edit: fn(edit State),
  caller: Str = "v",
  before: State = sample(),
) -> Bool {
  var after = copy before, tx = saved_state.fake_tx(caller, now, role.number)
  make_edit(edit after)
  saved_state.run_rules(before, after, edit tx)
  tx.broken_rule is none
}

pub fn set_tally(edit state: State, tally: Tally) {
  _ = state.enrollments.update(("ann", "e"), row => { row.tally = tally })
}

// The sample, where a second failure locks Ann's enrollment for a minute.
pub fn sample_with(tally: Tally) -> State {
  var state = sample()
  _ = state.methods.update("totp", row => {
    row.method = Method { ..row.method, max_failures: 2, lock_seconds: 60 }
  })

  set_tally(edit state, tally)
  state
}

pub const locked = Tally { failures: 2, locked_until: now + 1m }
