fn offer(name: Str, device: Str, kind: Kind, worth: Worth, bother: Bother) -> Factor {
  Factor { enrollment: name, device, kind, worth, confirms: bother > 0, bother }
}

fn demand_of(strength: trust.TotalStrength, kinds: trust.KindCount = 1) -> Demand {
  Demand { strength, kinds, needs_confirmation: false, max_age_seconds: none }
}

// The names in the easiest combination, or "none".
fn plan(offers: [Factor], demand: Demand) -> Text {
  factors = easiest(offers, demand) else return "none"
  factors.map(factor => copy factor.enrollment).join(" ")
}

const password = offer("password", "laptop", :knowledge, 30, 20)
const totp = offer("totp", "phone", :possession, 40, 30)
const face = offer("face", "phone", :inherence, 40, 5)
const key = offer("key", "fob", :possession, 60, 40)

test "the least total nuisance wins, however many checks it takes" {
  offers = [password, totp, face, key]
  expect plan(offers, demand_of(40)) == "face"
  expect plan(offers, demand_of(60)) == "password face"
  expect plan(offers, demand_of(100)) == "face key"
  expect plan(offers, demand_of(0, kinds: 3)) == "password face key"
  expect plan(offers, demand_of(131)) == "none"
}

test "the easiest check is passed over if it would take the device that a stronger one needs" {
  expect plan([face, offer("passkey", "phone", :possession, 70, 10)], demand_of(70)) == "passkey"
}

test "in a tie, fewer checks win" {
  one = offer("card", "reader", :possession, 70, 25)
  expect plan(each([one, password, face], [password, face, one]), demand_of(70)) == "card"
}

test "one device, or one enrollment, never counts twice" {
  expect plan([totp, face], demand_of(each(0, 41), kinds: 2)) == "none"
  expect plan([password, Factor { ..password, device: "phone" }], demand_of(31)) == "none"
}

test "a check that's passed is free, but isn't a confirmation, and isn't a kind once it's faded" {
  passed = offer("password", "laptop", :knowledge, 30, 0)
  expect plan([passed, face], demand_of(30)) == "password"
  expect plan([passed, face], Demand { ..demand_of(30), needs_confirmation: true }) == "face"
  expect plan([Factor { ..passed, worth: 0 }, face], demand_of(0, kinds: 2)) == "none"
}

test "an action that demands nothing needs nothing" {
  expect plan([], demand_of(0, kinds: 0)) == "" and plan([face], demand_of(0, kinds: 0)) == ""
  expect plan([], demand_of(0)) == "none"
}

type Few = Int where 0 <= it <= 4
data Draw { enrollment: Few, device: Few, kind: Kind, worth: Few, bother: Few }

test "a plan has nothing to spare" (draws: [Draw; 8], strength: Few, kinds: trust.KindCount) {
  offers = draws.map(d => offer("{d.enrollment}", "{d.device}", d.kind, d.worth, d.bother))
  demand = demand_of(2 * strength, kinds)
  factors = easiest(offers, demand) else return
  for at in 0..factors.size {
    expect not is_enough(factors[..at] + factors[at + 1..], demand)
  }
}
