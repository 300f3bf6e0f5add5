// What a sign-in method is worth, and what an action demands.
// Nothing here reads the store or the clock.
import json { Json }

pub type Kind = knowledge | possession | inherence
pub type Strength = Int where 1 <= it <= 100

// Every check is some bother, so the easiest combination never has one to spare.
pub type Nuisance = Int where 1 <= it <= 100

// A length of time, up to a year.
pub type Seconds = Int where 1 <= it <= 366 * 24 * 3600

pub type MaxFailures = Int where 1 <= it <= 100

pub data Method is Json {
  kind: Kind,
  strength: Strength,
  nuisance: Nuisance,
  shelf_life_seconds: Seconds,
  max_failures: MaxFailures? = none,  // the count of failures that locks an enrollment
  lock_seconds: Seconds? = none,
}
  where (max_failures is none) == (lock_seconds is none),
    "needs both max_failures and lock_seconds, or neither"

pub type Worth = Int where 0 <= it <= 100

// What a check made with this method is worth at an age. It doesn't begin to fade until half of its
// shelf life has gone, so that a user has time to pass the other checks that they were asked for.
pub fn Method.worth_at(self, age_ms: Int) -> Worth {
  claim result <= @strength
  claim if 0 <= age_ms <= @shelf_life_seconds * 500 { result == @strength }

  // An age is negative if the clock has been set back, and then the real age is unknown.
  claim if age_ms < 0 or age_ms >= @shelf_life_seconds * 1000 { result == 0 }

  // In the second half it's the share of that half which is left, of its strength, rounded down.
  spec half_ms = @shelf_life_seconds * 500
  claim if half_ms <= age_ms <= 2 * half_ms {
    result * half_ms <= @strength * (2 * half_ms - age_ms) < (result + 1) * half_ms
  }

  // So an old check never passes for a new one.
  claim if age_ms > half_ms { result < @strength }

  life_ms = @shelf_life_seconds * 1000
  if not (0 <= age_ms < life_ms) { return 0 }
  min(@strength, @strength * 2 * (life_ms - age_ms) / life_ms)
}

// Waiting never makes a check worth more.
pub proof fn trust_only_fades(method: Method, age_ms: Int, later_ms: Int) {
  require 0 <= age_ms <= later_ms
  claim method.worth_at(later_ms) <= method.worth_at(age_ms)
}

pub type TotalStrength = Int where 0 <= it <= 1_000
pub type KindCount = Int where 0 <= it <= 3

// What an action demands of a set of independent checks.
pub data Demand is Json {
  strength: TotalStrength,  // what they have to be worth together
  kinds: KindCount,  // how many different kinds they have to include
  needs_confirmation: Bool,  // whether one of them has to be passed for the action's very details
  max_age_seconds: Seconds?,  // the age at which a check stops counting for this action
  confirmation_strength: Strength? = none,  // the least that the confirming method may have
}
  where needs_confirmation or confirmation_strength is none,
    "can have a confirmation_strength only if needs_confirmation is true"

// Whether a method is strong enough to give the confirmation. A weaker one is an ordinary check.
pub fn Demand.lets_confirm(self, method: Method) -> Bool {
  least = @confirmation_strength else return true
  method.strength >= least
}
