// Every spec function and lemma about a rename. None of this runs.
part of renaming

// ## What a rename has to do

// Whether the device has its new name in all of its user's rows, its old name is on record as that,
// and nothing else has changed.
pub spec fn Renaming.leads(self, before: State, after: State) -> Bool {
  identical(after, State {
    ..before,
    enrollments: after.enrollments,
    sessions: after.sessions,
    elevations: after.elevations,
    old_names: after.old_names,
  })
    and (every key: (Text, Text) {
      (after.old_names.row(key) is not none) == @leaves_old(before, key)
    })
    and (every key: (Text, Text) { after.enrollments.row(key) == @enrollment_row(before, key) })
    and (every id: Text {
      after.sessions.row(id) == @session_row(before.sessions.row(id))
    })
    and (every id: Text {
      after.elevations.row(id) == @elevation_row(before, before.elevations.row(id))
    })
}

spec fn Renaming.leaves_old(self, state: State, key: (Text, Text)) -> Bool {
  if key.0 == @user and key.1 == @from { return true }
  if key.0 == @user and key.1 == @to { return false }
  state.old_names.row(key) is not none
}

pub spec fn Renaming.enrollment_row(self, state: State, key: (Text, Text)) -> Enrollment? {
  was = try state.enrollments.row(key)
  is_listed = state.methods.row(was.method)?.id == some(was.method_id)
  if key.0 == @user and is_listed { @enrollment(was) } else { was }
}

pub spec fn Renaming.session_row(self, row: Session?) -> Session? {
  was = try row
  if was.user == @user { @session(was) } else { was }
}

pub spec fn Renaming.elevation_row(self, state: State, row: Elevation?) -> Elevation? {
  was = try row
  if state.sessions.row(was.intent.session)?.user == @user { @elevation(was) } else { was }
}

// Whether one of the user's enrollments changed its device in this way.
pub spec fn Renaming.moves_one(self, before: State, after: State) -> Bool {
  @from != @to and any id: Text {
    @device_of(before, id) == @from and @device_of(after, id) == @to
  }
}

// Whether some of the user's enrollments changed their device, and all in just this way.
pub spec fn Renaming.is_shown_by(self, before: State, after: State) -> Bool {
  @moves_one(before, after) and every id: Text {
    (earlier, later) = (@device_of(before, id), @device_of(after, id))
    earlier == later or (earlier == @from and later == @to)
  }
}

spec fn Renaming.device_of(self, state: State, id: Str) -> Name? {
  (try state.enrollments.row((@user, id))).device
}

// ## What it has to leave alone

// Whether each session has just the checks that it had, and each elevation just its confirmations
// and its stage. This and its parts mustn't call renaming.stet's code, or they would share its
// mistakes.
pub spec fn Renaming.keeps_records(self, before: State, after: State) -> Bool {
  every id: Text {
    @keeps_session(before.sessions.row(id), after.sessions.row(id))
      and @keeps_elevation(before.elevations.row(id), after.elevations.row(id))
  }
}

spec fn Renaming.keeps_session(self, earlier: Session?, later: Session?) -> Bool {
  was = earlier else return later is none
  later is some(session) and @are_same_checks(was.checks, session.checks)
}

spec fn Renaming.keeps_elevation(self, earlier: Elevation?, later: Elevation?) -> Bool {
  was = earlier else return later is none
  elevation = later else return false
  @are_same_checks(was.confirmations, elevation.confirmations)
    and match (was.stage, elevation.stage) {
      (:pending, :pending) | (:used, :used) => true
      (:granted(at, basis), :granted(later_at, later_basis)) =>
        later_at == at and @are_same_checks(basis, later_basis)
      (_, _) => false
    }
}

// One for one, and differing in nothing but the renamed device's name.
spec fn Renaming.are_same_checks(self, earlier: [Check], later: [Check]) -> Bool {
  later.size == earlier.size and every i in 0..earlier.size {
    later[i] == earlier[i]
      or (earlier[i].device == @from and later[i] == Check { ..earlier[i], device: @to })
  }
}

// Whether this user's enrollments, old names, sessions and elevations are as they were.
pub spec fn has_same_rows(before: State, after: State, user: Str) -> Bool {
  every id: Text {
    is_own_elevation = before.elevations.row(id) is some(elevation)
      and before.sessions.row(elevation.intent.session)?.user == user
    after.enrollments.row((user, id)) == before.enrollments.row((user, id))
      and after.old_names.row((user, id)) == before.old_names.row((user, id))
      and (if before.sessions.row(id)?.user == user {
        after.sessions.row(id) == before.sessions.row(id)
      })
      and (if is_own_elevation { after.elevations.row(id) == before.elevations.row(id) })
  }
}

// ## When it has to be refused

// Whether no two of the user's devices end up with one name. If they did, their checks would count
// as one, and the next rename would carry one device's checks off to the other.
pub spec fn Renaming.keeps_apart(self, state: State, now: Moment) -> Bool {
  every one: Name {
    every other: Name {
      are_in_use =
        is_in_use_spec(state, @user, one, now) and is_in_use_spec(state, @user, other, now)
      if are_in_use and one != other { @name(one) != @name(other) }
    }
  }
}

// Whether the user already has one of the device's methods under the new name.
pub spec fn shares_a_method(state: State, wanted: Renaming) -> Bool {
  any id: Text {
    any other_id: Text {
      is_listed_on(state, wanted.user, id, wanted.from)
        and state.enrollments.row((wanted.user, other_id)) is some(other)
        and other.device == wanted.to
        and state.enrollments.row((wanted.user, id))?.method_id == other.method_id
    }
  }
}

// Whether the user has this name on anything that a decision could still go by.
pub spec fn is_in_use_spec(state: State, user: Str, device: Name, now: Moment) -> Bool {
  (any id: Text { is_listed_on(state, user, id, device) }) or any id: Text {
    state.sessions.row(id) is some(session)
      and session.user == user
      and ((now < session.expires_at and session.device == device)
        or holds_check_from_spec(state, id, device, now))
  }
}

pub spec fn is_listed_on(state: State, user: Str, id: Str, device: Name) -> Bool {
  state.enrollments.row((user, id)) is some(row)
    and row.device == device
    and state.methods.row(row.method)?.id == some(row.method_id)
}

pub spec fn holds_check_from_spec(state: State, id: Str, device: Name, now: Moment) -> Bool {
  user = state.sessions.row(id)?.user else return false
  any check: Check {
    holds(state, id, check, now) and check.device == device and standing.stands(state, user, check)
  }
}

// Whether a session is live, and has this check on record itself or in an unexpired elevation.
pub spec fn holds(state: State, id: Str, check: Check, now: Moment) -> Bool {
  session = state.sessions.row(id) else return false
  now < session.expires_at
    and (session.checks.has(check) or any elevation_id: Text {
      state.elevations.row(elevation_id) is some(elevation)
        and elevation.intent.session == id
        and now < elevation.expires_at
        and (elevation.confirmations.has(check)
          or (elevation.stage is :granted(_, basis) and basis.has(check)))
    })
}

// ## Lemmas

// A rename never makes the user prove themselves again, and never adds trust. Checks that a live
// session holds meet just the same demands afterwards, as of any time.
pub proof fn renaming_changes_no_trust(
  before: State,
  after: State,
  made: Renaming,
  now: Moment,
  id: Str,
  case: Case,
  checks: List<Check>,
) {
  require made.leads(before, after), made.keeps_apart(before, now)
  require before.sessions.row(id) == case.session, case.session.user == made.user
  require checks.all(check => holds(before, id, check, now))
  require case.confirmations.all(check => holds(before, id, check, now))
  claim case.is_met_by(before, checks)
    == Case {
      ..case,
      session: made.session(case.session),
      confirmations: made.checks(case.confirmations),
    }.is_met_by(after, made.checks(checks))
}
