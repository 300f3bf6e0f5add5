// Whether a check still stands, or has been canceled. That's worked out each time that it's needed
// and never saved, so a removal takes effect in every session at once.
import ./state { Check, State }
import ./trust { Method }

// Returns the method that a user's check was made with, or none if its trust has been canceled.
pub fn method_behind(state: State, user: Str, check: Check) -> Method? {
  // A check stands just as long as its enrollment, its method and its verifier's key all do.
  claim (result is not none) == stands(state, user, check)

  if not state.keys.has(check.verifier) { return none }
  state.method_of(try state.enrollments.get((user, check.enrollment)))
}

// ## Specs

// Whether the check's enrollment, its method and its verifier's key are all still there.
pub spec fn stands(state: State, user: Str, check: Check) -> Bool {
  state.enrollments.row((user, check.enrollment)) is some(enrollment)
    and state.methods.row(enrollment.method)?.id == some(enrollment.method_id)
    and state.keys.row(check.verifier) is not none
}

// Whether something that a check needs has been removed, and its id retired.
pub spec fn is_canceled_for_good(state: State, user: Str, check: Check) -> Bool {
  claim if result { not stands(state, user, check) }

  if state.keys.row(check.verifier) is none and check.verifier <= state.retired_through {
    return true
  }

  enrollment = state.enrollments.row((user, check.enrollment))
    else return check.enrollment <= state.retired_through
  state.methods.row(enrollment.method)?.id != some(enrollment.method_id)
    and enrollment.method_id <= state.retired_through
}

// A check that stops standing is canceled for good, and one that's canceled for good stays so. If
// that's true of each change, no series of them can make a canceled check count again.
pub spec fn revives_nothing(before: State, after: State) -> Bool {
  every user: Text {
    every check: Check {
      has_just_fallen = stands(before, user, check) and not stands(after, user, check)
      if has_just_fallen or is_canceled_for_good(before, user, check) {
        is_canceled_for_good(after, user, check)
      }
    }
  }
}
