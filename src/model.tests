// Drives the server through generated histories, and compares each reply with a slow, plain model.
// The model is written from README.md, and calls none of the server's code.
import json
import server/scenarios { Reply, wait }
import ./scene { Bank, admin, define_action, define_method, with_bank }

with scenarios

data Way { name: Text, kind: Text, strength: Int, nuisance: Int, life: Int }

// The model counts only the minutes that it waits, and not the milliseconds that requests take.
// With these shelf lives, no check's worth drops in the ten seconds after a whole minute.
const ways = [
  Way { name: "password", kind: "knowledge", strength: 3, nuisance: 2, life: 1199 },
  Way { name: "totp", kind: "possession", strength: 4, nuisance: 3, life: 639 },
  Way { name: "key", kind: "possession", strength: 6, nuisance: 5, life: 589 },
  Way { name: "face", kind: "inherence", strength: 4, nuisance: 1, life: 319 },
]

const devices: List<Text> = ["laptop", "phone", "fob"]

type Pick = Int where 0 <= it <= 11
type Kinds = Int where 0 <= it <= 3
data Want { strength: Pick, kinds: Kinds, needs_confirmation: Bool, is_urgent: Bool }

type Step =
  | enroll(way: Pick, device: Pick?)
  | unenroll(Pick)
  | remove_method(Pick)
  | pass(enrollment: Pick, device: Pick)
  | wait(minutes: Pick)
  | act(Want, follows_plan: Bool)
  | redeem(Pick)

data Enrolled { id: Text, way: Way, device: Text?, passed: (Text, Int)? = none }

// One way to count an enrollment. `cost` is 0 for a check that has been passed.
data Use { id: Text, device: Text, kind: Text, worth: Int, cost: Int }

// `uses` is all the trust that the session had when it was granted.
data Grant { id: Text, action: Text, at: Int, want: Want, uses: List<Use>, is_used: Bool = false }

type Model { enrolled: List<Enrolled> = [], grants: List<Grant> = [], seconds: Int = 0 }

fn Model.uses(self, want: Want) -> List<Use> {
  var uses = List<Use>()
  for Enrolled { id, way, device, passed } in @enrolled {
    kind = way.kind
    uses.push(Use {
      id,
      device: device else "laptop",
      kind,
      worth: way.strength,
      cost: way.nuisance,
    })

    (through, at) = passed else continue
    age = @seconds - at
    worth = if 2 * age <= way.life {
      way.strength
    } else {
      way.strength * 2 * (way.life - age) / way.life
    }

    if worth > 0 and not (want.is_urgent and age >= 150) {
      uses.push(Use { id, device: through, kind, worth, cost: 0 })
    }
  }

  uses
}

// Every set of uses that meets the demand. Only a new check can confirm a new question.
fn sufficient_sets(uses: [Use], want: Want) -> List<List<Use>> {
  var sets: List<List<Use>> = [[]]
  for use in uses {
    apart = sets.filter(set => set.all(other => other.device != use.device and other.id != use.id))
    sets += apart.map(set => set + [use])
  }

  sets.filter(set => {
    set.sum(use => use.worth) >= want.strength
      and Set.of(set.map(use => copy use.kind)).size >= want.kinds
      and (not want.needs_confirmation or set.any(use => use.cost > 0))
  })
}

fn effort(set: [Use]) -> (Int, Int) { (set.sum(use => use.cost), set.count(use => use.cost > 0)) }

fn Model.pass(edit self, bank: Bank, session: Str, at: Int, device: Str, confirms: Str? = none) {
  bank.pass(session, @enrolled[at].id, device, confirms)
  @enrolled[at].passed = (device, @seconds)
}

fn Model.act(edit self, bank: Bank, session: Str, action: Str, want: Want, follows_plan: Bool) {
  demand = json.object()
    .put("strength", want.strength)
    .put("kinds", want.kinds)
    .put("needs_confirmation", want.needs_confirmation)
    .put("max_age_seconds", if want.is_urgent { some(150) } else { none })
  define_action(action, demand.finish())

  answer = bank.ask(session, action)
  sets = sufficient_sets(@uses(want), want)
  least = sets.map(set => effort(set)).min() else {
    expect answer.text_at("decision") == "deny"
    return
  }

  // Several sets may tie, so the server's has to be one of the easiest.
  named = List.filled_by(answer.int_at("checks.size"), i => {
    (answer.text_at("checks.{i}.enrollment"), answer.text_at("checks.{i}.device"))
  })

  expect answer.text_at("decision") == if least.0 == 0 { "allow" } else { "step_up" }
  expect sets.any(set => {
    asks = set.filter(use => use.cost > 0).map(use => (copy use.id, copy use.device))
    effort(set) == least and asks.sorted() == named.sorted()
  })

  if not follows_plan and least.0 > 0 { return }

  // Doing as one is asked is always enough.
  id = answer.text_at("elevation")
  for (enrollment, device) in named {
    at = @enrolled.find_where(row => row.id == enrollment) else panic("it's in one of the sets")
    @pass(bank, session, at, device, confirms: id)
  }

  expect bank.grant(id).text_at("decision") == "allow"
  uses = @uses(want).filter(use => use.cost == 0)
  @grants.push(Grant {
    id,
    action,
    at: @seconds,
    want: Want { ..want, needs_confirmation: false },
    uses,
  })
}

fn Model.redeem(edit self, bank: Bank, session: Str, at: Int) {
  grant = copy @grants[at]
  outcome = bank.redeem(grant.id, session, grant.action)
  left = grant.uses.filter(use => @enrolled.any(row => row.id == use.id))
  if @seconds - grant.at >= 60 {
    expect outcome == "no_elevation"
  } else if grant.is_used {
    expect outcome == "already_used"
  } else if left == grant.uses {
    expect outcome == "done"
  } else if sufficient_sets(left, grant.want).is_empty() {
    expect outcome == "canceled"
  } else {
    // That depends on which of several sufficient sets the server counted.
    expect outcome == "done" or outcome == "canceled"
  }

  if outcome == "done" { @grants[at].is_used = true }
}

fn define(way: Way) {
  define_method(way.name, way.kind, way.strength, way.nuisance, Duration.from_seconds(way.life))
}

fn Model.take_step(edit self, bank: Bank, session: Str, number: Int, step: Step) {
  match step {
    :enroll(pick, on) => {
      (way, device) = (ways[pick % 4], on.map(n => copy devices[n % 3]))
      if @enrolled.size == 8 or @enrolled.any(row => row.way == way and row.device == device) {
        return
      }

      @enrolled.push(Enrolled { id: bank.enroll("ann", way.name, device), way, device })
    }
    :unenroll(pick) => if not @enrolled.is_empty() {
      removed = @enrolled.remove(pick % @enrolled.size)
      expect bank.app.delete("/users/ann/enrollments/{removed.id}").status() == 204
    }
    :remove_method(pick) => {
      way = ways[pick % 4]
      expect admin().delete("/methods/{way.name}").status() == 204
      define(way)
      @enrolled.retain(row => row.way != way)
    }
    :pass(pick, on) => if not @enrolled.is_empty() {
      at = pick % @enrolled.size
      @pass(bank, session, at, @enrolled[at].device else devices[on % 3])
    }
    :wait(minutes) => {
      wait(1m * minutes)
      @seconds += 60 * minutes
    }
    :act(want, follows_plan) => @act(bank, session, "action-{number}", want, follows_plan)
    :redeem(pick) => if not @grants.is_empty() {
      @redeem(bank, session, max(@grants.size - 1 - pick % 2, 0))
    }
  }
}

test "the server agrees with the model" (first: [(Pick, Pick?); 5], steps: [Step; 40]) {
  set_time_limit(120s)
  with_bank(bank => {
    for way in ways { define(way) }
    session = bank.open("ann", "laptop")
    var model = Model {}
    for (way, device) in first {
      model.take_step(bank, session, 0, :enroll(way: way, device: device))
    }

    for number, step in steps { model.take_step(bank, session, number, step) }
  })
}
