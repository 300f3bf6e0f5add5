// What the checks on record count for. That's worked out each time that it's needed and never
// saved, so a removal takes effect in every session at once.
import ./state { Check, State }
import ./trust { Method }

// Returns the method that a user's check was made with, or none if its trust has been canceled.
pub fn method_behind(state: State, user: Str, check: Check) -> Method? {
  // A check stands just as long as its enrollment, its method and its verifier's key all do.
  claim (result is not none) == stands(state, user, check)

  if not state.keys.has(check.verifier) { return none }
  state.method_of(try state.enrollments.get((user, check.enrollment)))
}

pub spec fn stands(state: State, user: Str, check: Check) -> Bool {
  state.enrollments.row((user, check.enrollment)) is some(enrollment)
    and state.methods.row(enrollment.method)?.id == some(enrollment.method_id)
    and state.keys.row(check.verifier) is not none
}
