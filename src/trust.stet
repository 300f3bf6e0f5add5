// What a sign-in method is worth. Nothing here reads the store or the clock.
import json { Json }

pub type Kind = knowledge | possession | inherence
pub type Strength = Int where 1 <= it <= 100

// Every check is some bother, so the easiest combination never has one to spare.
pub type Nuisance = Int where 1 <= it <= 100

// A length of time, up to a year.
pub type Seconds = Int where 1 <= it <= 366 * 24 * 3600

pub data Method is Json {
  kind: Kind,
  strength: Strength,
  nuisance: Nuisance,
  shelf_life_seconds: Seconds,
}
