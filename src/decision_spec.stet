// Every spec function and lemma about what to answer. None of this runs.
part of evidence

// ## What the user has passed, or could be asked for

pub spec fn Case.has_on_record(self, check: Check) -> Bool {
  @session.checks.has(check) or @confirmations.has(check)
}

// Whether this is how one of the user's listed enrollments is asked for, and what it would count
// as. A method that isn't tied to a device is asked for on the session's own.
spec fn Case.is_askable(self, state: State, ask: Ask, factor: Factor) -> Bool {
  enrollment = state.enrollments.row((@session.user, ask.enrollment)) else return false
  definition = state.methods.row(enrollment.method) else return false
  definition.id == enrollment.method_id
    and ask.method == enrollment.method
    and ask.kind == definition.method.kind
    and ask.nuisance == definition.method.nuisance
    and ask.device == (enrollment.device else @session.device)
    and ask.names(factor)
    and factor.worth == definition.method.strength
    and factor.confirms == (definition.method.strength >= (@demand.confirmation_strength else 0))
}

spec fn Ask.names(self, factor: Factor) -> Bool {
  @enrollment == factor.enrollment
    and @device == factor.device
    and @kind == factor.kind
    and @nuisance == factor.bother
}

// Whether the user has passed this check, or could be asked for it.
spec fn Case.has_in_reach(self, state: State, factor: Factor) -> Bool {
  (any check: Check { @has_on_record(check) and @counts_as(state, check, factor) })
    or (any ask: Ask { @is_askable(state, ask, factor) })
}

spec fn Case.is_all_in_reach(self, state: State, offers: [Factor]) -> Bool {
  every factor: Factor { offers.has(factor) == @has_in_reach(state, factor) }
}

spec fn Case.would_do(self, state: State, plan: [Factor]) -> Bool {
  plan.all(factor => @has_in_reach(state, factor)) and planner.suffices(plan, @demand)
}

// ## What they can do at a given time

// Whether a check isn't one that the user said they can't make, and isn't locked at that time.
spec fn Case.can_make(self, state: State, factor: Factor, without: Without, time: Moment) -> Bool {
  not without.devices.has(factor.device)
    and not without.enrollments.has(factor.enrollment)
    and not is_locked(state, @session.user, factor.enrollment, time)
}

spec fn is_locked(state: State, user: Str, enrollment: Str, time: Moment) -> Bool {
  state.enrollments.row((user, enrollment)) is some(row)
    and row.tally.locked_until is some(end)
    and time < end
}

// Whether a plan would do, and the user can make all of its new checks at that time. Passed checks
// keep their present worth.
spec fn Case.can_be_done(
  self,
  state: State,
  plan: [Factor],
  without: Without,
  time: Moment,
) -> Bool {
  @would_do(state, plan)
    and plan.all(factor => factor.bother == 0 or @can_make(state, factor, without, time))
}

spec fn Case.has_a_way(self, state: State, without: Without, time: Moment) -> Bool {
  any plan: [Factor] { @can_be_done(state, plan, without, time) }
}

spec fn Case.is_easiest(self, state: State, plan: [Factor], without: Without) -> Bool {
  @can_be_done(state, plan, without, @now) and every rival: [Factor] {
    if @can_be_done(state, rival, without, @now) { planner.is_no_harder(plan, rival) }
  }
}

// Whether `asks` has each of the plan's new checks once, and no others.
spec fn Case.asks_for(self, state: State, plan: [Factor], asks: [Ask]) -> Bool {
  new = plan.filter(factor => factor.bother > 0)
  asks.size == new.size
    and asks.all(ask => new.any(factor => @is_askable(state, ask, factor)))
    and new.all(factor => asks.any(ask => @is_askable(state, ask, factor)))
}

// ## Lemmas

proof fn passed_checks_would_do(case: Case, state: State, checks: [Check]) {
  require checks.all(check => case.has_on_record(check)), case.is_met_by(state, checks)
  claim any plan: [Factor] {
    case.would_do(state, plan) and plan.sum(factor => factor.bother) == 0
  }

  factors = checks.filter_map(check => case.factor_of(state, check))
  factors_stand_for_checks(case, state, checks, factors)
  prove case.would_do(state, factors)
}

// Nothing changes between the end of one lock and the next.
proof fn ways_open_as_locks_end(
  case: Case,
  state: State,
  without: Without,
  ends: [Moment],
  time: Moment,
) {
  require not case.has_a_way(state, without, case.now), case.has_a_way(state, without, time)
  require every factor: Factor {
    if case.has_in_reach(state, factor) and factor.bother > 0 {
      if case.lock_end(state, factor) is some(end) and end > case.now { ends.has(end) }
    }
  }

  claim any end in ends { end <= time and case.has_a_way(state, without, end) }

  last = ends.filter(end => end <= time).max() else case.now
  prove every plan: [Factor] {
    if case.can_be_done(state, plan, without, time) { case.can_be_done(state, plan, without, last) }
  }
}
