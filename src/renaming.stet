// What renaming a device does to each stored row. A name is all that tells one device from another,
// so it has to change everywhere at once. A check that kept the old one would count as independent
// of the device's later checks, and a `without` that kept it would stop ruling the device out.
part renaming_spec

import ./evidence { Case }
import ./names { Name }
import ./standing
import ./state { Check, Elevation, Enrollment, Session, State, Without }

pub data Renaming { user: Text, from: Name, to: Name }

pub fn Renaming.name(self, device: Name) -> Name {
  if device == @from { @to } else { device }
}

pub fn Renaming.check(self, was: Check) -> Check { Check { ..was, device: @name(was.device) } }

pub fn Renaming.checks(self, checks: [Check]) -> List<Check> { checks.map(was => @check(was)) }

pub fn Renaming.enrollment(self, was: Enrollment) -> Enrollment {
  Enrollment { ..was, device: was.device.map(device => @name(device)) }
}

pub fn Renaming.session(self, was: Session) -> Session {
  claim result.expires_at == was.expires_at
  claim every check in was.checks { result.checks.has(@check(check)) }

  Session { ..was, device: @name(was.device), checks: @checks(was.checks) }
}

pub fn Renaming.elevation(self, was: Elevation) -> Elevation {
  // It has the same expiry, and what the user couldn't use is still ruled out.
  claim result.expires_at == was.expires_at
    and result.without.enrollments == was.without.enrollments
  claim every device: Name {
    if was.without.devices.has(device) { result.without.devices.has(@name(device)) }
  }

  devices = was.without.devices.map(entry => if entry == @from { copy @to } else { copy entry })
  Elevation {
    ..was,
    stage: match was.stage {
      :granted(at, basis) => :granted(at: at, basis: @checks(basis))
      :pending | :used => was.stage
    },
    confirmations: @checks(was.confirmations),
    without: Without { ..was.without, devices },
  }
}
