// Failed checks are counted for each enrollment, and too many lock it.
import tasks
import server/scenarios { power_loss, start, wait }
import ./scene {
  Bank, Tally, admin, asked, define_method, define_usual, is_conflict, tally_in, with_ann,
  with_bank,
}

with scenarios

test "an enrollment has one count across its user's sessions, until it's passed" {
  with_ann((bank, ann) => {
    expect bank.report_failure(ann.laptop, ann.key, "fob").body == `{"failures":1}`
    expect bank.report_failure(ann.tablet, ann.key, "fob").body == `{"failures":2}`
    expect bank.report_failure(ann.tablet, ann.password, "phone").body == `{"failures":1}`
    expect bank.worths(ann.tablet) == [30]

    bank.pass(bank.open("ann", "kiosk"), ann.key, "fob")
    expect bank.tally("ann", ann.key) == Tally { failures: 0 }
    expect bank.tally("ann", ann.password) == Tally { failures: 1 }
  })
}

test "a failure is refused as a passed check would be, and then neither changes the count" {
  with_ann((bank, ann) => {
    _ = bank.report_failure(ann.laptop, ann.key, "fob")
    bos = bank.enroll("bo", "key", "fob")
    expect admin().delete("/methods/totp").status() == 204
    other = bank.with_vendor("other", ["password"])
    for (reporter, session, enrollment, device, code) in [
      (Bank { ..bank, verifier: bank.app }, ann.laptop, ann.key, "fob", "wrong_role"),
      (bank, ann.laptop, ann.key, "Fob", "bad_request"),
      (bank, "ended", ann.key, "fob", "no_session"),
      (bank, ann.laptop, bos, "fob", "not_enrolled"),
      (bank, ann.laptop, ann.totp, "phone", "not_enrolled"),
      (other, ann.laptop, ann.key, "phone", "wrong_method"),
      (bank, ann.laptop, ann.key, "phone", "wrong_device"),
    ] {
      failed = reporter.report_failure(session, enrollment, device)
      passed = reporter.report(session, enrollment, device)
      expect failed.text_at("error") == code
      expect (failed.status(), failed.body) == (passed.status(), passed.body)
    }

    expect bank.report(ann.laptop, ann.key, "fob", confirms: "made-up").status() == 404
    expect bank.tally("ann", ann.key).failures == 1 and bank.tally("bo", bos).failures == 0
  })
}

test "a new enrollment starts at 0, even in the place of one that had failed" {
  with_ann((bank, ann) => {
    _ = bank.report_failure(ann.laptop, ann.key, "fob")
    expect bank.app.delete("/users/ann/enrollments/{ann.key}").status() == 204
    again = bank.app.post("/users/ann/enrollments", `{"method":"key","device":"fob"}`)
    expect tally_in(again) == Tally { failures: 0 }
    expect bank.tally("ann", again.text_at("id")) == Tally { failures: 0 }
  })
}

test "a locked enrollment that's removed and added again has no lock" {
  with_bank(bank => {
    define_usual(:key, locks: (1, 10m))
    _ = bank.sign_up("cal")
    (key, session) = (bank.enroll("cal", "key", "fob"), bank.open("cal", "laptop"))
    expect tally_in(bank.report_failure(session, key, "fob")).locked_until is not none
    expect bank.app.delete("/users/cal/enrollments/{key}").status() == 204

    again = bank.enroll("cal", "key", "fob")
    expect bank.tally("cal", again) == Tally { failures: 0, locked_until: none }
    bank.pass(session, again, "fob")
  })
}

test "a failure that's repeated under one idempotency key counts once" {
  with_ann((bank, ann) => {
    repeater = Bank { ..bank, verifier: bank.verifier.with_header("idempotency-key", "k") }
    for _ in 0..2 {
      expect tally_in(repeater.report_failure(ann.laptop, ann.key, "fob")).failures == 1
    }

    expect bank.tally("ann", ann.key).failures == 1
  })
}

test "whatever fails, every failure that was acknowledged has been counted" {
  set_time_limit(120s)
  with_ann((bank, ann) => {
    opened = [ann.laptop, ann.tablet]
    replies =
      simulate(() => tasks.map_index(2, i => bank.report_failure(opened[i], ann.key, "fob")))
    power_loss()
    start([])
    expect replies.count(reply => reply.end is :status(200))
      <= bank.tally("ann", ann.key).failures
      <= 2
  })
}

test "a locked enrollment refuses every report in every session, until its time is up" {
  with_ann((bank, ann) => {
    elevation = bank.ask(ann.laptop, "payee").text_at("elevation")
    locked = Tally { failures: 3, locked_until: bank.lock(ann.tablet, ann.sms, "phone") }
    wait(4m + 59s)
    for session in [ann.laptop, ann.tablet, bank.open("ann", "kiosk")] {
      for reply in [
        bank.report(session, ann.sms, "phone"),
        bank.report_failure(session, ann.sms, "phone"),
      ] {
        expect is_conflict(reply, "locked")
      }
    }

    expect bank.report(ann.laptop, ann.sms, "phone", confirms: elevation).text_at("error")
      == "locked"
    expect bank.tally("ann", ann.sms) == locked and bank.worths(ann.laptop) == [30]

    wait(1s)
    expect bank.tally("ann", ann.sms) == Tally { failures: 0 }
    expect asked(bank.grant(elevation)) == "sms on phone"
    expect tally_in(bank.report_failure(ann.tablet, ann.sms, "phone")) == Tally { failures: 1 }
    bank.pass(ann.laptop, ann.sms, "phone")
  })
}

test "a report that would be refused anyway gets that error, and not `locked`" {
  with_ann((bank, ann) => {
    (granted, others) = (bank.ask(ann.laptop, "read-profile"), bank.ask(ann.tablet, "payee"))
    _ = bank.lock(ann.tablet, ann.sms, "phone")
    for (confirms, code) in [
      ("made-up", "no_elevation"),
      (granted.text_at("elevation"), "already_granted"),
      (others.text_at("elevation"), "mismatch"),
    ] {
      expect bank.report(ann.laptop, ann.sms, "phone", confirms).text_at("error") == code
    }

    other = bank.with_vendor("other", ["password"])
    for (reporter, device, code) in [
      (other, "phone", "wrong_method"),
      (bank, "fob", "wrong_device"),
    ] {
      expect reporter.report(ann.laptop, ann.sms, device).text_at("error") == code
      expect reporter.report_failure(ann.laptop, ann.sms, device).text_at("error") == code
    }
  })
}

test "a guesser can't sign the user out" {
  with_ann((bank, ann) => {
    pending = bank.ask(ann.laptop, "payee").text_at("elevation")
    bank.pass(ann.laptop, ann.sms, "phone", confirms: pending)
    granted = bank.ask(ann.laptop, "export").text_at("elevation")
    _ = bank.lock(ann.laptop, ann.sms, "phone")

    expect bank.worths(ann.laptop) == [30, 40]
    expect bank.redeem(granted, ann.laptop, "export") == "done"
    expect asked(bank.grant(pending)) == "allow"
      and asked(bank.ask(ann.laptop, "export")) == "allow"
  })
}

test "counts and locks outlast an edit, a revoked key, an ended session and a power loss" {
  with_ann((bank, ann) => {
    locked = Tally { failures: 3, locked_until: bank.lock(ann.tablet, ann.sms, "phone") }
    _ = bank.report_failure(ann.tablet, ann.totp, "phone")
    for name in ["sms", "totp"] {
      define_method(name, "possession", 40, 15, 1h, locks: each<(Int, Duration)?>(none, (1, 1s)))
    }

    expect admin().delete("/keys/{bank.verifier_key}").status() == 204
    expect bank.app.delete("/sessions/{ann.tablet}").status() == 204
    power_loss()
    start([])
    wait(1m)
    expect bank.tally("ann", ann.sms) == locked
    expect bank.tally("ann", ann.totp) == Tally { failures: 1 }
    expect bank.with_vendor("new", ["sms"]).report(ann.laptop, ann.sms, "phone").status() == 409
  })
}

test "an app lifts a lock, or clears a count, of a user's own enrollment" {
  with_ann((bank, ann) => {
    _ = bank.lock(ann.tablet, ann.sms, "phone")
    _ = bank.report_failure(ann.tablet, ann.totp, "phone")
    expect bank.lift_lock("bo", ann.sms).status() == 404
    expect bank.lift_lock("ann", "made-up").status() == 404
    expect bank.tally("ann", ann.sms).locked_until is not none

    for enrollment in [ann.sms, ann.totp, ann.key] {
      expect bank.lift_lock("ann", enrollment).status() == 204
      expect bank.tally("ann", enrollment) == Tally { failures: 0 }
    }

    bank.pass(ann.laptop, ann.sms, "phone")
    expect admin().delete("/methods/sms").status() == 204
    expect bank.lift_lock("ann", ann.sms).status() == 404
  })
}

test "of five guesses at once from five sessions, just three are counted" {
  with_ann((bank, ann) => {
    opened = List.filled_by(5, _ => bank.open("ann", "kiosk"))
    replies = simulate(only: [], () => {
      tasks.map_index(5, i => bank.report_failure(opened[i], ann.sms, "phone"))
    })

    counted = replies.filter(reply => reply.status() == 200).map(reply => tally_in(reply))
    expect counted.map(tally => tally.failures).sorted() == [1, 2, 3]
    expect replies.count(reply => reply.status() == 409) == 2
    expect counted.filter(tally => tally.locked_until is not none) == [bank.tally("ann", ann.sms)]
  })
}

test "a check that races with the last failure comes wholly before it, or is refused" {
  with_ann((bank, ann) => {
    _ = bank.report_failure(ann.tablet, ann.totp, "phone")
    (passed, failed) = simulate(
      only: [],
      () => tasks.all(
        () => bank.report(ann.laptop, ann.totp, "phone"),
        () => bank.report_failure(ann.tablet, ann.totp, "phone"),
      ),
    )

    expect [(204, 1, 2), (409, 2, 1)].has(
      (passed.status(), tally_in(failed).failures, bank.worths(ann.laptop).size)
    )
    expect bank.tally("ann", ann.totp) == tally_in(failed)
  })
}
