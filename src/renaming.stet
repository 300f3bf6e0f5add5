// What renaming a device does to the stored rows. A name is all that tells one device from another,
// so it has to change everywhere at once. A check that kept the old one would count as independent
// of the device's later checks, and a `without` that kept it would stop ruling the device out.
import ./names { Name }
import ./state { Check, Elevation, Enrollment, Session, State, Without }

pub data Renaming { user: Text, from: Name, to: Name }

pub fn Renaming.name(self, device: Name) -> Name {
  if device == @from { @to } else { device }
}

pub fn Renaming.check(self, was: Check) -> Check { Check { ..was, device: @name(was.device) } }

pub fn Renaming.checks(self, checks: [Check]) -> List<Check> { checks.map(was => @check(was)) }

pub fn Renaming.enrollment(self, was: Enrollment) -> Enrollment {
  Enrollment { ..was, device: was.device.map(device => @name(device)) }
}

pub fn Renaming.session(self, was: Session) -> Session {
  Session { ..was, device: @name(was.device), checks: @checks(was.checks) }
}

pub fn Renaming.elevation(self, was: Elevation) -> Elevation {
  devices = was.without.devices.map(entry => if entry == @from { copy @to } else { copy entry })
  Elevation {
    ..was,
    stage: match was.stage {
      :granted(at, basis) => :granted(at: at, basis: @checks(basis))
      :pending | :used => was.stage
    },
    confirmations: @checks(was.confirmations),
    without: Without { ..was.without, devices },
  }
}

// The renaming that a change makes for this user, as their enrollments show it.
pub fn made_by(before: State, after: State, user: Str) -> Renaming? {
  for (id, was) in before.enrollments_of(user) {
    from = was.device else continue
    to = after.enrollments.get((user, id))?.device else continue
    if from != to { return Renaming { user, from, to } }
  }

  none
}

// Whether all that a change does to a session is to follow its user's renaming.
pub fn explains_session(before: State, after: State, earlier: Session?, later: Session) -> Bool {
  was = earlier else return false
  made_by(before, after, was.user) is some(made) and later == made.session(was)
}

// The same for an elevation.
pub fn explains_elevation(
  before: State,
  after: State,
  earlier: Elevation?,
  later: Elevation,
) -> Bool {
  was = earlier else return false
  session = before.sessions.get(was.intent.session) else return false
  made_by(before, after, session.user) is some(made) and later == made.elevation(was)
}
