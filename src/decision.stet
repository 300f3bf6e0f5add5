// What to answer a question. The specs and lemmas that its claims use are in decision_spec.stet.
part of evidence

// `retry_at` is when enough will have been unlocked, if waiting would help.
pub type Decision =
  | allow(basis: List<Check>)
  | step_up(List<Ask>)
  | blocked(retry_at: Moment?)
  | deny

// A check that the user is asked to make.
pub data Ask is Json { enrollment: Text, method: Text, kind: Kind, device: Text, nuisance: Int }

pub fn Case.decide(self, state: State, without: Without) -> Decision {
  // It denies just when nothing that the user has passed or could be asked for would do.
  claim (result is :deny) == not any plan: [Factor] { @would_do(state, plan) }

  // Short of that, it's blocked just when nothing that the user can do now would do.
  claim (result is :blocked(_) | :deny) == not @has_a_way(state, without, @now)

  // Then waiting helps from `retry_at` on, and never before it or without it.
  claim if result is :blocked(retry_at) {
    every time: Moment {
      @has_a_way(state, without, time) == (retry_at is some(first) and first <= time)
    }
  }

  // It allows only on checks that are on record and meet the whole demand.
  claim if result is :allow(basis) {
    basis.all(check => @has_on_record(check)) and @is_met_by(state, basis)
  }

  // Otherwise it names the new checks of an easiest combination that can be made now.
  claim if result is :step_up(asks) {
    asks.size > 0 and any plan: [Factor] {
      @is_easiest(state, plan, without) and @asks_for(state, plan, asks)
    }
  }

  // A user who has already proved enough is never bothered or turned away.
  claim every checks: [Check] {
    if checks.all(check => @has_on_record(check)) and @is_met_by(state, checks) {
      result is :allow(_)
    }
  } by {
    passed_checks_would_do(self, state, checks)
  }

  // A user is never asked for two checks through one device.
  claim if result is :step_up(asks) { asks.all_distinct(ask => ask.device) }

  // Nor for one that's locked, or that they said they can't make.
  claim if result is :step_up(asks) {
    every ask in asks {
      not is_locked(state, @session.user, ask.enrollment, @now)
        and not without.devices.has(ask.device)
        and not without.enrollments.has(ask.enrollment)
    }
  }

  passed = @passed_checks(state)
  possible = @possible_asks(state)
  offers = passed.map(((_, factor)) => factor) + possible.map(((_, factor)) => factor)
  prove @is_all_in_reach(state, offers)
  at_hand = @at_hand(state, offers, without, @now)
  plan = planner.easiest(at_hand, @demand) else {
    // If nothing is locked or ruled out, the search that just failed was of all the offers. It's
    // the slow part, so it isn't run again.
    if at_hand == offers or planner.easiest(offers, @demand) is none { return :deny }
    return :blocked(@retry_at(state, offers, without))
  }

  prove @is_easiest(state, plan, without)

  new = plan.filter(factor => not factor.is_passed())
  if not new.is_empty() {
    asks = sources_of(possible, new).sorted_by(ask => (ask.nuisance, ask.method[..]))
    prove @asks_for(state, plan, asks)
    prove plan.sum(factor => factor.bother) > 0
    return :step_up(asks)
  }

  basis = sources_of(passed, plan)
  proof factors_stand_for_checks(self, state, basis, plan)
  :allow(basis)
}

// Every check on record that still stands.
fn Case.passed_checks(self, state: State) -> List<(Check, Factor)> {
  claim every (check, factor) in result {
    @has_on_record(check) and @counts_as(state, check, factor)
  }

  claim every check: Check {
    every factor: Factor {
      if @has_on_record(check) and @counts_as(state, check, factor) { result.has((check, factor)) }
    }
  }

  // A confirmation is one of the session's checks too, until a later check takes its place there.
  on_record = @session.checks + @confirmations.filter(check => not @session.checks.has(check))
  on_record.filter_map(check => (check, try @factor_of(state, check)))
}

// Every check that the user could be asked to make.
fn Case.possible_asks(self, state: State) -> List<(Ask, Factor)> {
  claim every (ask, factor) in result { @is_askable(state, ask, factor) }
  claim every ask: Ask {
    every factor: Factor {
      if @is_askable(state, ask, factor) { result.has((ask, factor)) }
    }
  }

  state.enrollments_of(@session.user).filter_map(((id, enrollment)) => {
    method = try state.method_of(enrollment)
    Method { kind, strength, nuisance, .. } = method
    device = enrollment.device else @session.device
    confirms = @demand.lets_confirm(method)
    (
      Ask { enrollment: id, method: enrollment.method, kind, device, nuisance },
      Factor { enrollment: id, device, kind, worth: strength, confirms, bother: nuisance },
    )
  })
}

// The checks that have been passed, and those that the user will be able to make at that time.
fn Case.at_hand(
  self,
  state: State,
  offers: [Factor],
  without: Without,
  time: Moment,
) -> List<Factor> {
  claim every factor: Factor {
    result.has(factor)
      == (offers.has(factor) and (factor.bother == 0 or @can_make(state, factor, without, time)))
  }

  offers.filter(factor => {
    if factor.is_passed() { return true }
    not without.devices.has(factor.device)
      and not without.enrollments.has(factor.enrollment)
      and not (@lock_end(state, factor) is some(end) and time < end)
  })
}

fn Case.lock_end(self, state: State, factor: Factor) -> Moment? {
  (try state.enrollments.get((@session.user, factor.enrollment))).tally.locked_until
}

// The first end of a lock by which some combination can be made, for a user who can make none now.
fn Case.retry_at(self, state: State, offers: [Factor], without: Without) -> Moment? {
  proved require @is_all_in_reach(state, offers) and not @has_a_way(state, without, @now)
  claim every time: Moment {
    @has_a_way(state, without, time) == (result is some(first) and first <= time)
  }

  new = offers.filter(factor => not factor.is_passed())
  ends = new.filter_map(factor => @lock_end(state, factor)).filter(end => end > @now).sorted()
  prove every time: Moment {
    if @has_a_way(state, without, time) {
      any end in ends { end <= time and @has_a_way(state, without, end) }
    }
  } by {
    ways_open_as_locks_end(self, state, without, ends, time)
  }

  ends.first_where(end => @finds_a_way(state, offers, without, end))
}

fn Case.finds_a_way(self, state: State, offers: [Factor], without: Without, time: Moment) -> Bool {
  proved require @is_all_in_reach(state, offers)
  claim result == @has_a_way(state, without, time)

  planner.easiest(@at_hand(state, offers, without, time), @demand) is not none
}

// Where each of these factors came from.
fn sources_of<T: Copy + Owned + Equal>(offers: [(T, Factor)], factors: [Factor]) -> List<T> {
  proved require factors.all(factor => offers.any(((_, offer)) => offer == factor))
  claim result.size == factors.size
  claim every i in 0..factors.size { offers.has((result[i], factors[i])) }

  factors.map(factor => {
    (source, _) = offers.first_where(((_, offer)) => offer == factor) else panic("it was offered")
    source
  })
}
