// Whatever the clock does, what's shown is what a write at that moment goes by.
import json
import server/scenarios { kill, move_clock, set_disk_fault, start }
import ./scene { Bank, asked, define_action, define_method, with_bank }

with scenarios

// The clock moves in tens of seconds, and no worth drops and no lock ends within five seconds after
// one of those. So the milliseconds that requests take change nothing.
type Tens = Int where 0 <= it <= 12

type Step = pass | guess | step_on(Tens) | step_back(Tens) | write_elsewhere | restart

// Ann's session and enrollments. She passes checks with `totp`, and one failure locks her `key`.
data Timeline { session: Text, totp: Text, key: Text }

fn set_up_timeline(bank: Bank) -> Timeline {
  define_method("totp", "possession", strength: 10, nuisance: 1, shelf_life: 210s)
  define_method("key", "possession", strength: 10, nuisance: 1, shelf_life: 1h, locks: (1, 45s))
  for strength in 0..=11 {
    demand = json.object().put("strength", strength).put("kinds", 0)
    define_action("needs-{strength}", demand.put("needs_confirmation", false).finish())
  }

  Timeline {
    session: bank.open("ann", "laptop"),
    totp: bank.enroll("ann", "totp", "phone"),
    key: bank.enroll("ann", "key", "fob"),
  }
}

fn Timeline.take_step(self, bank: Bank, step: Step) {
  match step {
    :pass => bank.pass(@session, @totp, "phone")
    :guess => {
      expected = if bank.tally("ann", @key).locked_until is none { 200 } else { 409 }
      expect bank.report_failure(@session, @key, "fob").status() == expected
    }
    :step_on(tens) => move_clock(10s * tens)
    :step_back(tens) => move_clock(-10s * tens)
    :write_elsewhere => _ = bank.open("bo", "laptop")
    :restart => {
      kill()
      start([])
    }
  }
}

// A question is a write too, so it's only asked after every few steps.
test "what's shown is what's gone by, however the clock moves" (rounds: [[Step; 3]; 20]) {
  set_time_limit(120s)
  with_bank(bank => {
    timeline = set_up_timeline(bank)
    timeline.take_step(bank, :pass)
    for steps in rounds {
      for step in steps { timeline.take_step(bank, step) }
      worth = bank.worths(timeline.session).sum()
      expect asked(bank.ask(timeline.session, "needs-{worth}")) == "allow"
      expect asked(bank.ask(timeline.session, "needs-{worth + 1}")) != "allow"
    }
  })
}

test "a lock that has run out isn't listed after a small step back" {
  with_bank(bank => {
    timeline = set_up_timeline(bank)
    for step in [Step.guess, :step_on(5), :write_elsewhere, :step_back(1), :guess] {
      timeline.take_step(bank, step)
    }
  })
}

test "an elevation that has expired isn't shown to a verifier after a small step back" {
  with_bank(bank => {
    timeline = set_up_timeline(bank)
    elevation = bank.ask(timeline.session, "needs-1").text_at("elevation")
    move_clock(10m)
    for step in [Step.write_elsewhere, :step_back(1)] { timeline.take_step(bank, step) }
    expect bank.verifier.get("/elevations/{elevation}").status() == 404
    expect bank.report(timeline.session, timeline.totp, "phone", confirms: elevation).status()
      == 404
  })
}

test "reads go on while the disk is full or failing" {
  with_bank(bank => {
    timeline = set_up_timeline(bank)
    timeline.take_step(bank, :pass)
    elevation = bank.ask(timeline.session, "needs-11").text_at("elevation")
    timeline.take_step(bank, :guess)
    (fault, status) = each((scenarios.DiskFault.full, 507), (:error, 503))
    set_disk_fault(fault)
    expect bank.try_to_open("bo").status() == status

    expect bank.worths(timeline.session) == [10] and bank.tally("ann", timeline.key).failures == 1
    expect bank.verifier.get("/elevations/{elevation}").status() == 200
  })
}

test "trust stands still through a small step back, and is lost in a large one" {
  with_bank(bank => {
    eve = bank.sign_up("eve")
    session = bank.sign_in(eve, "laptop")
    bank.pass(session, eve.totp, "phone")
    granted = bank.ask(session, "export")
    expect asked(granted) == "allow"

    (step, worths, decision, outcome) =
      each((5s, [30, 40], "allow", "done"), (70s, [0, 0], "step_up", "canceled"))
    move_clock(-step)
    expect bank.worths(session) == worths
    expect bank.ask(session, "export").text_at("decision") == decision
    expect bank.redeem(granted.text_at("elevation"), session, "export") == outcome
  })
}
