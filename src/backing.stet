// Whether a grant is still backed by the checks that it was made on.
import ./evidence { Case }
import ./lockout { Tally }
import ./planner { Factor }
import ./state { Check, Elevation, Enrollment, State }

// Whether an elevation has been granted, and would be again on the same checks at the same moment.
// That stops being so if one of them is canceled, or if the policy becomes too strict for them.
pub fn is_backed(state: State, elevation: Elevation) -> Bool {
  claim result == is_backed_spec(state, elevation)

  :granted(at, basis) = elevation.stage else return false
  session = state.sessions.get(elevation.intent.session) else return false
  demand = state.actions.get(elevation.intent.action) else return false
  case = Case { session, demand, confirmations: elevation.confirmations, now: at }

  var factors = List<Factor>()
  for check in basis { factors.push(case.factor_of(state, check) else return false) }

  proof evidence.factors_stand_for_checks(case, state, basis, factors)
  planner.is_enough(factors, demand)
}

// ## Specs

// The checks that an elevation was granted on meet today's demand, as of the moment of its grant.
pub spec fn is_backed_spec(state: State, elevation: Elevation) -> Bool {
  :granted(at, basis) = elevation.stage else return false
  session = state.sessions.row(elevation.intent.session) else return false
  demand = state.actions.row(elevation.intent.action) else return false
  Case { session, demand, confirmations: elevation.confirmations, now: at }.is_met_by(state, basis)
}

// ## Lemmas

// Whatever a guesser does to the counts and locks, the same checks meet the same demands, and the
// same elevations are backed. `without` has no part in either.
pub proof fn guessing_changes_no_trust(
  before: State,
  after: State,
  case: Case,
  checks: [Check],
  elevation: Elevation,
) {
  require identical(after, State { ..before, enrollments: after.enrollments })
  require every key: (Text, Text) {
    apart_from_tally(after.enrollments.row(key)) == apart_from_tally(before.enrollments.row(key))
  }

  claim case.is_met_by(after, checks) == case.is_met_by(before, checks)
  claim is_backed_spec(after, elevation) == is_backed_spec(before, elevation)
}

spec fn apart_from_tally(row: Enrollment?) -> Enrollment? {
  row.map(enrollment => Enrollment { ..enrollment, tally: Tally {} })
}
