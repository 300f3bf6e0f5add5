// What the checks on record count for, and what it takes for them to meet a demand. decision.stet
// goes on from here to the answer, and backing.stet to whether a grant still holds.
part decision, decision_spec

import json { Json }
import ./planner { Factor }
import ./standing { stands }
import ./state { Check, Session, State, Without }
import ./trust { Demand, Kind, Method }

// An elevation's demand, and the checks on record for it, as they're judged at one moment.
pub data Case { session: Session, demand: Demand, confirmations: List<Check>, now: Moment }

// ## What it takes to meet a demand

// The main claims rest on this. Each check still stands, is fresh, and has a device and an
// enrollment of its own. Together they have the strength and the kinds that are demanded, and a
// strong enough confirmation if one is needed.
pub spec fn Case.is_met_by(self, state: State, checks: [Check]) -> Bool {
  user = @session.user
  checks.all(check => stands(state, user, check) and is_fresh(state, user, check, @demand, @now))
    and checks.all(check => worth_of(state, user, check, @now) > 0)
    and are_separate(checks)
    and checks.sum(check => worth_of(state, user, check, @now)) >= @demand.strength
    and kinds_among(state, user, checks) >= @demand.kinds
    and (not @demand.needs_confirmation or checks.any(check => @is_confirmed_by(state, check)))
}

// Whether a check is in the past, and younger than both its shelf life and the action's limit.
pub spec fn is_fresh(state: State, user: Str, check: Check, demand: Demand, now: Moment) -> Bool {
  age_ms = (now - check.passed_at).ms()
  state.enrollments.row((user, check.enrollment)) is some(enrollment)
    and state.methods.row(enrollment.method) is some(definition)
    and 0 <= age_ms < definition.method.shelf_life_seconds * 1000
    and (if demand.max_age_seconds is some(limit) { age_ms < limit * 1000 })
}

// A password can be on record more than once, from different devices.
spec fn are_separate(checks: [Check]) -> Bool {
  every j in 0..checks.size {
    every i in 0..j {
      checks[i].device != checks[j].device and checks[i].enrollment != checks[j].enrollment
    }
  }
}

// It's the method's strength that matters here, and not what the check has faded to.
spec fn Case.is_confirmed_by(self, state: State, check: Check) -> Bool {
  least = @demand.confirmation_strength else 0
  @confirmations.has(check) and strength_of(state, @session.user, check) >= least
}

spec fn kinds_among(state: State, user: Str, checks: [Check]) -> Int {
  Kind.all.count(kind => checks.any(check => kind_of(state, user, check) == kind))
}

spec fn kind_of(state: State, user: Str, check: Check) -> Kind? {
  enrollment = try state.enrollments.row((user, check.enrollment))
  state.methods.row(enrollment.method)?.method.kind
}

pub spec fn strength_of(state: State, user: Str, check: Check) -> Int {
  enrollment = state.enrollments.row((user, check.enrollment)) else return 0
  state.methods.row(enrollment.method)?.method.strength else 0
}

spec fn worth_of(state: State, user: Str, check: Check, now: Moment) -> Int {
  enrollment = state.enrollments.row((user, check.enrollment)) else return 0
  definition = state.methods.row(enrollment.method) else return 0
  definition.method.worth_at((now - check.passed_at).ms())
}

// ## Checks as the planner's factors

// What a check that has been passed counts for, or none if it has been canceled.
pub fn Case.factor_of(self, state: State, check: Check) -> Factor? {
  claim (result is not none) == stands(state, @session.user, check)
  claim if result is some(factor) { @counts_as(state, check, factor) }

  method = try standing.method_behind(state, @session.user, check)
  age_ms = (@now - check.passed_at).ms()
  is_too_old = @demand.max_age_seconds is some(limit) and age_ms >= limit * 1000
  Factor {
    enrollment: check.enrollment,
    device: check.device,
    kind: method.kind,
    worth: if is_too_old { 0 } else { method.worth_at(age_ms) },
    confirms: @confirmations.has(check) and @demand.lets_confirm(method),
    bother: 0,
  }
}

// Whether this is the factor for a check that has been passed. A stale one is worth nothing.
spec fn Case.counts_as(self, state: State, check: Check, factor: Factor) -> Bool {
  user = @session.user
  is_young = is_fresh(state, user, check, @demand, @now)
  stands(state, user, check)
    and factor.enrollment == check.enrollment
    and factor.device == check.device
    and kind_of(state, user, check) == factor.kind
    and factor.worth == (if is_young { worth_of(state, user, check, @now) } else { 0 })
    and factor.confirms == @is_confirmed_by(state, check)
    and factor.bother == 0
}

// Whether each check counts as the factor in the same place.
spec fn Case.each_counts_as(self, state: State, checks: [Check], factors: [Factor]) -> Bool {
  checks.size == factors.size
    and every i in 0..checks.size { @counts_as(state, checks[i], factors[i]) }
}

// What the planner calls enough is just what meets the demand.
pub proof fn factors_stand_for_checks(
  case: Case,
  state: State,
  checks: [Check],
  factors: [Factor],
) {
  require case.each_counts_as(state, checks, factors)
  claim planner.suffices(factors, case.demand) == case.is_met_by(state, checks)
}
