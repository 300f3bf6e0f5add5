// What a sign-in method is worth, and what an action demands.
// Nothing here reads the store or the clock.
import json { Json }

pub type Kind = knowledge | possession | inherence
pub type Strength = Int where 1 <= it <= 100

// Every check is some bother, so the easiest combination never has one to spare.
pub type Nuisance = Int where 1 <= it <= 100

// A length of time, up to a year.
pub type Seconds = Int where 1 <= it <= 366 * 24 * 3600

pub data Method is Json {
  kind: Kind,
  strength: Strength,
  nuisance: Nuisance,
  shelf_life_seconds: Seconds,
}

pub type TotalStrength = Int where 0 <= it <= 1_000
pub type KindCount = Int where 0 <= it <= 3

// What an action demands of a set of independent checks.
pub data Demand is Json {
  strength: TotalStrength,    // what they have to be worth together
  kinds: KindCount,           // how many different kinds they have to include
  needs_confirmation: Bool,   // whether one of them has to be passed for the action's very details
  max_age_seconds: Seconds?,  // the age at which a check stops counting for this action
}
