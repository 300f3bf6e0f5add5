// Finds the easiest combination of checks that meets a demand. Nothing here reads the store or the
// clock.
import ./trust { Demand, Kind, Worth }

pub type Bother = Int where 0 <= it <= 100

// A check that could count toward an action: one that the user has passed, or one that they could
// be asked for.
pub data Factor {
  enrollment: Text,
  device: Text,
  kind: Kind,
  worth: Worth,
  confirms: Bool,  // whether it's made for the very details, with a method that's strong enough
  bother: Bother,  // its method's nuisance, or 0 if the user has already passed it
}

pub fn Factor.is_passed(self) -> Bool { @bother == 0 }

// One enrollment can't count twice either, as a password would if it were typed on two devices.
fn Factor.overlaps(self, other: Factor) -> Bool {
  @device == other.device or @enrollment == other.enrollment
}

// What it means for some checks to be enough.
pub spec fn suffices(factors: [Factor], demand: Demand) -> Bool {
  are_independent(factors)
    and factors.all(factor => factor.worth > 0)
    and factors.sum(factor => factor.worth) >= demand.strength
    and kinds_in(factors) >= demand.kinds
    and (not demand.needs_confirmation or factors.any(factor => factor.confirms))
}

pub spec fn are_independent(factors: [Factor]) -> Bool {
  every j in 0..factors.size {
    every i in 0..j {
      factors[i].device != factors[j].device and factors[i].enrollment != factors[j].enrollment
    }
  }
}

spec fn kinds_in(factors: [Factor]) -> Int {
  (if factors.any(factor => factor.kind is :knowledge) { 1 } else { 0 })
    + (if factors.any(factor => factor.kind is :possession) { 1 } else { 0 })
    + (if factors.any(factor => factor.kind is :inherence) { 1 } else { 0 })
}

// The total nuisance comes first, and the number of checks to make breaks a tie.
pub spec fn is_no_harder(a: [Factor], b: [Factor]) -> Bool {
  (bother_a, bother_b) = (a.sum(factor => factor.bother), b.sum(factor => factor.bother))
  bother_a < bother_b
    or (bother_a == bother_b and a.count(f => f.bother > 0) <= b.count(f => f.bother > 0))
}

pub fn is_enough(factors: [Factor], demand: Demand) -> Bool {
  claim result == suffices(factors, demand)

  if factors.sum(factor => factor.worth) < demand.strength { return false }
  if factors.any(factor => factor.worth == 0) { return false }
  if demand.needs_confirmation and not factors.any(factor => factor.confirms) { return false }
  if Kind.all.count(kind => factors.any(factor => factor.kind == kind)) < demand.kinds {
    return false
  }

  for at, factor in factors {
    if factors[..at].any(earlier => earlier.overlaps(factor)) { return false }
  }

  true
}

fn effort(factors: [Factor]) -> (Int, Int) {
  (factors.sum(factor => factor.bother), factors.count(factor => not factor.is_passed()))
}

pub spec fn matches_or_beats(best: List<Factor>?, rival: [Factor], demand: Demand) -> Bool {
  if suffices(rival, demand) { best is some(plan) and is_no_harder(plan, rival) }
}

// Returns the easiest combination of the offers that's enough, or none if there isn't one. It has
// no factor to spare.
pub fn easiest(offers: [Factor], demand: Demand) -> List<Factor>? {
  // The plan is made of offers, and is enough.
  claim if result is some(plan) {
    suffices(plan, demand) and every factor in plan { offers.has(factor) }
  }

  // If any combination of the offers is enough, there's a plan, and it's no harder than that one.
  claim every rival: [Factor] {
    if rival.all(factor => offers.has(factor)) { matches_or_beats(result, rival, demand) }
  }

  // No two of its checks go through one device.
  claim if result is some(plan) {
    every i in 0..plan.size {
      every j in 0..plan.size { i == j or plan[i].device != plan[j].device }
    }
  }

  easiest_with(offers, [], demand)
}

// The same, among the combinations that add some of `offers` to `chosen`.
// allow(deep-input): it goes one level deep for each offer, and an enrollment gives five at most.
fn easiest_with(offers: [Factor], chosen: [Factor], demand: Demand) -> List<Factor>? {
  proved require are_independent(chosen)
  claim terminates
  claim if result is some(plan) {
    suffices(plan, demand) and every factor in plan { offers.has(factor) or chosen.has(factor) }
  }

  claim every rival: [Factor] {
    if extends(rival, chosen, offers) { matches_or_beats(result, rival, demand) }
  }

  offer = offers.last() else {
    prove every rival: [Factor] {
      if extends(rival, chosen, []) and suffices(rival, demand) {
        suffices(chosen, demand) and is_no_harder(chosen, rival)
      }
    } by {
      order_is_ignored(chosen, rival)
    }

    return if is_enough(chosen, demand) { copy chosen } else { none }
  }

  rest = offers[..offers.size - 1]
  skipping = easiest_with(rest, chosen, demand)
  if chosen.any(factor => factor.overlaps(offer)) { return skipping }

  taking = easiest_with(rest, [offer] + chosen, demand) else return skipping
  if skipping is some(plan) and effort(plan) <= effort(taking) { skipping } else { taking }
}

// Whether `rival` has all that's been chosen, and otherwise only offers.
spec fn extends(rival: [Factor], chosen: [Factor], offers: [Factor]) -> Bool {
  chosen.all(factor => rival.has(factor))
    and rival.all(factor => chosen.has(factor) or offers.has(factor))
}

proof fn order_is_ignored(a: [Factor], b: [Factor]) {
  require are_independent(a), are_independent(b), extends(b, a, [])
  claim is_permutation(a, b)
}
