// What the checks on record count for. That's worked out each time that it's needed and never
// saved, so a removal takes effect in every session at once.
import json { Json }
import ./lockout { Tally }
import ./planner { Factor }
import ./state { Check, Elevation, Enrollment, Session, State, Without }
import ./trust { Demand, Kind, Method }

// Returns the method that a user's check was made with, or none if its trust has been canceled.
pub fn method_behind(state: State, user: Str, check: Check) -> Method? {
  // A check stands just as long as its enrollment, its method and its verifier's key all do.
  claim (result is not none) == stands(state, user, check)

  if not state.keys.has(check.verifier) { return none }
  state.method_of(try state.enrollments.get((user, check.enrollment)))
}

pub spec fn stands(state: State, user: Str, check: Check) -> Bool {
  state.enrollments.row((user, check.enrollment)) is some(enrollment)
    and state.methods.row(enrollment.method)?.id == some(enrollment.method_id)
    and state.keys.row(check.verifier) is not none
}

// Whether something that a check needs has been removed, and its id retired.
pub spec fn is_canceled_for_good(state: State, user: Str, check: Check) -> Bool {
  claim if result { not stands(state, user, check) }

  if state.keys.row(check.verifier) is none and check.verifier <= state.retired_through {
    return true
  }

  enrollment = state.enrollments.row((user, check.enrollment))
    else return check.enrollment <= state.retired_through
  state.methods.row(enrollment.method)?.id != some(enrollment.method_id)
    and enrollment.method_id <= state.retired_through
}

// A check that stops standing is canceled for good, and one that's canceled for good stays so. If
// that's true of each change, no series of them can make a canceled check count again.
pub spec fn revives_nothing(before: State, after: State) -> Bool {
  every user: Text {
    every check: Check {
      has_just_fallen = stands(before, user, check) and not stands(after, user, check)
      if has_just_fallen or is_canceled_for_good(before, user, check) {
        is_canceled_for_good(after, user, check)
      }
    }
  }
}

// Whether a check is in the past, and younger than both its shelf life and the action's limit.
pub spec fn is_fresh(state: State, user: Str, check: Check, demand: Demand, now: Moment) -> Bool {
  age_ms = (now - check.passed_at).ms()
  state.enrollments.row((user, check.enrollment)) is some(enrollment)
    and state.methods.row(enrollment.method) is some(definition)
    and 0 <= age_ms < definition.method.shelf_life_seconds * 1000
    and (if demand.max_age_seconds is some(limit) { age_ms < limit * 1000 })
}

// An elevation's demand, and the checks on record for it, as they're judged at one moment.
pub data Case { session: Session, demand: Demand, confirmations: List<Check>, now: Moment }

// Whether this is the factor for a check that has been passed. A stale one is worth nothing.
spec fn Case.counts_as(self, state: State, check: Check, factor: Factor) -> Bool {
  user = @session.user
  is_young = is_fresh(state, user, check, @demand, @now)
  stands(state, user, check)
    and factor.enrollment == check.enrollment
    and factor.device == check.device
    and kind_of(state, user, check) == factor.kind
    and factor.worth == (if is_young { worth_of(state, user, check, @now) } else { 0 })
    and factor.confirms == @is_confirmed_by(state, check)
    and factor.bother == 0
}

// What a check that has been passed counts for, or none if it has been canceled.
fn Case.factor_of(self, state: State, check: Check) -> Factor? {
  claim (result is not none) == stands(state, @session.user, check)
  claim if result is some(factor) { @counts_as(state, check, factor) }

  method = try method_behind(state, @session.user, check)
  age_ms = (@now - check.passed_at).ms()
  is_too_old = @demand.max_age_seconds is some(limit) and age_ms >= limit * 1000
  Factor {
    enrollment: check.enrollment,
    device: check.device,
    kind: method.kind,
    worth: if is_too_old { 0 } else { method.worth_at(age_ms) },
    confirms: @confirmations.has(check) and @demand.lets_confirm(method),
    bother: 0,
  }
}

pub spec fn Case.has_on_record(self, check: Check) -> Bool {
  @session.checks.has(check) or @confirmations.has(check)
}

// Every check on record that still stands.
fn Case.passed_checks(self, state: State) -> List<(Check, Factor)> {
  claim every (check, factor) in result {
    @has_on_record(check) and @counts_as(state, check, factor)
  }

  claim every check: Check {
    every factor: Factor {
      if @has_on_record(check) and @counts_as(state, check, factor) { result.has((check, factor)) }
    }
  }

  // A confirmation is one of the session's checks too, until a later check takes its place there.
  on_record = @session.checks + @confirmations.filter(check => not @session.checks.has(check))
  on_record.filter_map(check => (check, try @factor_of(state, check)))
}

// A check that the user is asked to make.
pub data Ask is Json { enrollment: Text, method: Text, kind: Kind, device: Text, nuisance: Int }

// Whether this is how one of the user's listed enrollments is asked for, and what it would count
// as. A method that isn't tied to a device is asked for on the session's own.
spec fn Case.is_askable(self, state: State, ask: Ask, factor: Factor) -> Bool {
  enrollment = state.enrollments.row((@session.user, ask.enrollment)) else return false
  definition = state.methods.row(enrollment.method) else return false
  definition.id == enrollment.method_id
    and ask.method == enrollment.method
    and ask.kind == definition.method.kind
    and ask.nuisance == definition.method.nuisance
    and ask.device == (enrollment.device else @session.device)
    and ask.names(factor)
    and factor.worth == definition.method.strength
    and factor.confirms == (definition.method.strength >= (@demand.confirmation_strength else 0))
}

spec fn Ask.names(self, factor: Factor) -> Bool {
  @enrollment == factor.enrollment
    and @device == factor.device
    and @kind == factor.kind
    and @nuisance == factor.bother
}

// Every check that the user could be asked to make.
fn Case.possible_asks(self, state: State) -> List<(Ask, Factor)> {
  claim every (ask, factor) in result { @is_askable(state, ask, factor) }
  claim every ask: Ask {
    every factor: Factor {
      if @is_askable(state, ask, factor) { result.has((ask, factor)) }
    }
  }

  state.enrollments_of(@session.user).filter_map(((id, enrollment)) => {
    method = try state.method_of(enrollment)
    Method { kind, strength, nuisance, .. } = method
    device = enrollment.device else @session.device
    confirms = @demand.lets_confirm(method)
    (
      Ask { enrollment: id, method: enrollment.method, kind, device, nuisance },
      Factor { enrollment: id, device, kind, worth: strength, confirms, bother: nuisance },
    )
  })
}

// `retry_at` is when enough will have been unlocked, if waiting would help.
pub type Decision =
  | allow(basis: List<Check>)
  | step_up(List<Ask>)
  | blocked(retry_at: Moment?)
  | deny

// Whether the user has passed this check, or could be asked for it.
spec fn Case.has_in_reach(self, state: State, factor: Factor) -> Bool {
  (any check: Check { @has_on_record(check) and @counts_as(state, check, factor) })
    or (any ask: Ask { @is_askable(state, ask, factor) })
}

spec fn Case.would_do(self, state: State, plan: [Factor]) -> Bool {
  plan.all(factor => @has_in_reach(state, factor)) and planner.suffices(plan, @demand)
}

// Whether a check isn't one that the user said they can't make, and isn't locked at that time.
spec fn Case.can_make(self, state: State, factor: Factor, without: Without, time: Moment) -> Bool {
  not without.devices.has(factor.device)
    and not without.enrollments.has(factor.enrollment)
    and not is_locked(state, @session.user, factor.enrollment, time)
}

spec fn is_locked(state: State, user: Str, enrollment: Str, time: Moment) -> Bool {
  state.enrollments.row((user, enrollment)) is some(row)
    and row.tally.locked_until is some(end)
    and time < end
}

// Whether a plan would do, and the user can make all of its new checks at that time. Passed checks
// keep their present worth.
spec fn Case.can_be_done(
  self,
  state: State,
  plan: [Factor],
  without: Without,
  time: Moment,
) -> Bool {
  @would_do(state, plan)
    and plan.all(factor => factor.bother == 0 or @can_make(state, factor, without, time))
}

spec fn Case.has_a_way(self, state: State, without: Without, time: Moment) -> Bool {
  any plan: [Factor] { @can_be_done(state, plan, without, time) }
}

spec fn Case.is_easiest(self, state: State, plan: [Factor], without: Without) -> Bool {
  @can_be_done(state, plan, without, @now) and every rival: [Factor] {
    if @can_be_done(state, rival, without, @now) { planner.is_no_harder(plan, rival) }
  }
}

spec fn Case.is_all_in_reach(self, state: State, offers: [Factor]) -> Bool {
  every factor: Factor { offers.has(factor) == @has_in_reach(state, factor) }
}

// The checks that have been passed, and those that the user will be able to make at that time.
fn Case.at_hand(
  self,
  state: State,
  offers: [Factor],
  without: Without,
  time: Moment,
) -> List<Factor> {
  claim every factor: Factor {
    result.has(factor)
      == (offers.has(factor) and (factor.bother == 0 or @can_make(state, factor, without, time)))
  }

  offers.filter(factor => {
    if factor.is_passed() { return true }
    not without.devices.has(factor.device)
      and not without.enrollments.has(factor.enrollment)
      and not (@lock_end(state, factor) is some(end) and time < end)
  })
}

fn Case.lock_end(self, state: State, factor: Factor) -> Moment? {
  (try state.enrollments.get((@session.user, factor.enrollment))).tally.locked_until
}

// The first end of a lock by which some combination can be made, for a user who can make none now.
fn Case.retry_at(self, state: State, offers: [Factor], without: Without) -> Moment? {
  proved require @is_all_in_reach(state, offers) and not @has_a_way(state, without, @now)
  claim every time: Moment {
    @has_a_way(state, without, time) == (result is some(first) and first <= time)
  }

  new = offers.filter(factor => not factor.is_passed())
  ends = new.filter_map(factor => @lock_end(state, factor)).filter(end => end > @now).sorted()
  prove every time: Moment {
    if @has_a_way(state, without, time) {
      any end in ends { end <= time and @has_a_way(state, without, end) }
    }
  } by {
    ways_open_as_locks_end(self, state, without, ends, time)
  }

  ends.first_where(end => @finds_a_way(state, offers, without, end))
}

fn Case.finds_a_way(self, state: State, offers: [Factor], without: Without, time: Moment) -> Bool {
  proved require @is_all_in_reach(state, offers)
  claim result == @has_a_way(state, without, time)

  planner.easiest(@at_hand(state, offers, without, time), @demand) is not none
}

// Nothing changes between the end of one lock and the next.
proof fn ways_open_as_locks_end(
  case: Case,
  state: State,
  without: Without,
  ends: [Moment],
  time: Moment,
) {
  require not case.has_a_way(state, without, case.now), case.has_a_way(state, without, time)
  require every factor: Factor {
    if case.has_in_reach(state, factor) and factor.bother > 0 {
      if case.lock_end(state, factor) is some(end) and end > case.now { ends.has(end) }
    }
  }

  claim any end in ends { end <= time and case.has_a_way(state, without, end) }

  last = ends.filter(end => end <= time).max() else case.now
  prove every plan: [Factor] {
    if case.can_be_done(state, plan, without, time) { case.can_be_done(state, plan, without, last) }
  }
}

// Whether `asks` has each of the plan's new checks once, and no others.
spec fn Case.asks_for(self, state: State, plan: [Factor], asks: [Ask]) -> Bool {
  new = plan.filter(factor => factor.bother > 0)
  asks.size == new.size
    and asks.all(ask => new.any(factor => @is_askable(state, ask, factor)))
    and new.all(factor => asks.any(ask => @is_askable(state, ask, factor)))
}

pub fn Case.decide(self, state: State, without: Without) -> Decision {
  // It denies just when nothing that the user has passed or could be asked for would do.
  claim (result is :deny) == not any plan: [Factor] { @would_do(state, plan) }

  // Short of that, it's blocked just when nothing that the user can do now would do.
  claim (result is :blocked(_) | :deny) == not @has_a_way(state, without, @now)

  // Then waiting helps from `retry_at` on, and never before it or without it.
  claim if result is :blocked(retry_at) {
    every time: Moment {
      @has_a_way(state, without, time) == (retry_at is some(first) and first <= time)
    }
  }

  // It allows only on checks that are on record and meet the whole demand.
  claim if result is :allow(basis) {
    basis.all(check => @has_on_record(check)) and @is_met_by(state, basis)
  }

  // Otherwise it names the new checks of an easiest combination that can be made now.
  claim if result is :step_up(asks) {
    asks.size > 0 and any plan: [Factor] {
      @is_easiest(state, plan, without) and @asks_for(state, plan, asks)
    }
  }

  // A user who has already proved enough is never bothered or turned away.
  claim every checks: [Check] {
    if checks.all(check => @has_on_record(check)) and @is_met_by(state, checks) {
      result is :allow(_)
    }
  } by {
    passed_checks_would_do(self, state, checks)
  }

  // A user is never asked for two checks through one device.
  claim if result is :step_up(asks) { asks.all_distinct(ask => ask.device) }

  // Nor for one that's locked, or that they said they can't make.
  claim if result is :step_up(asks) {
    every ask in asks {
      not is_locked(state, @session.user, ask.enrollment, @now)
        and not without.devices.has(ask.device)
        and not without.enrollments.has(ask.enrollment)
    }
  }

  passed = @passed_checks(state)
  possible = @possible_asks(state)
  offers = passed.map(((_, factor)) => factor) + possible.map(((_, factor)) => factor)
  prove @is_all_in_reach(state, offers)
  at_hand = @at_hand(state, offers, without, @now)
  plan = planner.easiest(at_hand, @demand) else {
    if at_hand == offers or planner.easiest(offers, @demand) is none { return :deny }
    return :blocked(@retry_at(state, offers, without))
  }

  prove @is_easiest(state, plan, without)

  new = plan.filter(factor => not factor.is_passed())
  if not new.is_empty() {
    asks = sources_of(possible, new).sorted_by(ask => (ask.nuisance, ask.method[..]))
    prove @asks_for(state, plan, asks)
    prove plan.sum(factor => factor.bother) > 0
    return :step_up(asks)
  }

  basis = sources_of(passed, plan)
  proof factors_stand_for_checks(self, state, basis, plan)
  :allow(basis)
}

// Where each of these factors came from.
fn sources_of<T: Copy + Owned + Equal>(offers: [(T, Factor)], factors: [Factor]) -> List<T> {
  proved require factors.all(factor => offers.any(((_, offer)) => offer == factor))
  claim result.size == factors.size
  claim every i in 0..factors.size { offers.has((result[i], factors[i])) }

  factors.map(factor => {
    (source, _) = offers.first_where(((_, offer)) => offer == factor) else panic("it was offered")
    source
  })
}

// Whether an elevation has been granted, and would be again on the same checks at the same moment.
// That stops being so if one of them is canceled, or if the policy becomes too strict for them.
pub fn is_backed(state: State, elevation: Elevation) -> Bool {
  claim result == is_well_founded(state, elevation)

  :granted(at, basis) = elevation.stage else return false
  session = state.sessions.get(elevation.intent.session) else return false
  demand = state.actions.get(elevation.intent.action) else return false
  case = Case { session, demand, confirmations: elevation.confirmations, now: at }

  var factors = List<Factor>()
  for check in basis { factors.push(case.factor_of(state, check) else return false) }

  proof factors_stand_for_checks(case, state, basis, factors)
  planner.is_enough(factors, demand)
}

spec fn Case.count_as(self, state: State, checks: [Check], factors: [Factor]) -> Bool {
  checks.size == factors.size
    and every i in 0..checks.size { @counts_as(state, checks[i], factors[i]) }
}

// What the planner calls enough is just what meets the demand.
proof fn factors_stand_for_checks(case: Case, state: State, checks: [Check], factors: [Factor]) {
  require case.count_as(state, checks, factors)
  claim planner.suffices(factors, case.demand) == case.is_met_by(state, checks)
}

// The checks that an elevation was granted on meet today's demand, as of the moment of its grant.
pub spec fn is_well_founded(state: State, elevation: Elevation) -> Bool {
  :granted(at, basis) = elevation.stage else return false
  session = state.sessions.row(elevation.intent.session) else return false
  demand = state.actions.row(elevation.intent.action) else return false
  Case { session, demand, confirmations: elevation.confirmations, now: at }.is_met_by(state, basis)
}

// Each check still stands, is fresh, and has a device and an enrollment of its own. Together they
// have the strength and the kinds that are demanded, and a strong enough confirmation if one is
// needed.
pub spec fn Case.is_met_by(self, state: State, checks: [Check]) -> Bool {
  user = @session.user
  checks.all(check => stands(state, user, check) and is_fresh(state, user, check, @demand, @now))
    and checks.all(check => worth_of(state, user, check, @now) > 0)
    and are_separate(checks)
    and checks.sum(check => worth_of(state, user, check, @now)) >= @demand.strength
    and kinds_among(state, user, checks) >= @demand.kinds
    and (not @demand.needs_confirmation or checks.any(check => @is_confirmed_by(state, check)))
}

// It's the method's strength that matters here, and not what the check has faded to.
spec fn Case.is_confirmed_by(self, state: State, check: Check) -> Bool {
  least = @demand.confirmation_strength else 0
  @confirmations.has(check) and strength_of(state, @session.user, check) >= least
}

// Whatever a guesser does to the counts and locks, the same checks meet the same demands, and the
// same elevations are backed. `without` has no part in either.
pub proof fn guessing_changes_no_trust(
  before: State,
  after: State,
  case: Case,
  checks: [Check],
  elevation: Elevation,
) {
  require identical(after, State { ..before, enrollments: after.enrollments })
  require every key: (Text, Text) {
    apart_from_tally(after.enrollments.row(key)) == apart_from_tally(before.enrollments.row(key))
  }

  claim case.is_met_by(after, checks) == case.is_met_by(before, checks)
  claim is_well_founded(after, elevation) == is_well_founded(before, elevation)
}

spec fn apart_from_tally(row: Enrollment?) -> Enrollment? {
  row.map(enrollment => Enrollment { ..enrollment, tally: Tally {} })
}

// A password can be on record more than once, from different devices.
spec fn are_separate(checks: [Check]) -> Bool {
  every j in 0..checks.size {
    every i in 0..j {
      checks[i].device != checks[j].device and checks[i].enrollment != checks[j].enrollment
    }
  }
}

spec fn kinds_among(state: State, user: Str, checks: [Check]) -> Int {
  Kind.all.count(kind => checks.any(check => kind_of(state, user, check) == kind))
}

spec fn kind_of(state: State, user: Str, check: Check) -> Kind? {
  enrollment = try state.enrollments.row((user, check.enrollment))
  state.methods.row(enrollment.method)?.method.kind
}

pub spec fn strength_of(state: State, user: Str, check: Check) -> Int {
  enrollment = state.enrollments.row((user, check.enrollment)) else return 0
  state.methods.row(enrollment.method)?.method.strength else 0
}

spec fn worth_of(state: State, user: Str, check: Check, now: Moment) -> Int {
  enrollment = state.enrollments.row((user, check.enrollment)) else return 0
  definition = state.methods.row(enrollment.method) else return 0
  definition.method.worth_at((now - check.passed_at).ms())
}

proof fn passed_checks_would_do(case: Case, state: State, checks: [Check]) {
  require checks.all(check => case.has_on_record(check)), case.is_met_by(state, checks)
  claim any plan: [Factor] {
    case.would_do(state, plan) and plan.sum(factor => factor.bother) == 0
  }

  factors = checks.filter_map(check => case.factor_of(state, check))
  factors_stand_for_checks(case, state, checks, factors)
  prove case.would_do(state, factors)
}
