// Failed checks are counted for each enrollment.
import tasks
import server/scenarios { power_loss, start }
import ./scene { Bank, Tally, admin, tally_in, with_ann }

with scenarios

test "an enrollment has one count across its user's sessions, until it's passed" {
  with_ann((bank, ann) => {
    expect bank.report_failure(ann.laptop, ann.key, "fob").body == `{"failures":1}`
    expect bank.report_failure(ann.tablet, ann.key, "fob").body == `{"failures":2}`
    expect bank.report_failure(ann.tablet, ann.password, "phone").body == `{"failures":1}`
    expect bank.worths(ann.tablet) == [30]

    bank.pass(bank.open("ann", "kiosk"), ann.key, "fob")
    expect bank.tally("ann", ann.key) == Tally { failures: 0 }
    expect bank.tally("ann", ann.password) == Tally { failures: 1 }
  })
}

test "a failure is refused as a passed check would be, and then neither changes the count" {
  with_ann((bank, ann) => {
    _ = bank.report_failure(ann.laptop, ann.key, "fob")
    bos = bank.enroll("bo", "key", "fob")
    expect admin().delete("/methods/totp").status() == 204
    other = bank.with_vendor("other", ["password"])
    for (reporter, session, enrollment, device, code) in [
      (Bank { ..bank, verifier: bank.app }, ann.laptop, ann.key, "fob", "wrong_role"),
      (bank, ann.laptop, ann.key, "Fob", "bad_request"),
      (bank, "ended", ann.key, "fob", "no_session"),
      (bank, ann.laptop, bos, "fob", "not_enrolled"),
      (bank, ann.laptop, ann.totp, "phone", "not_enrolled"),
      (other, ann.laptop, ann.key, "phone", "wrong_method"),
      (bank, ann.laptop, ann.key, "phone", "wrong_device"),
    ] {
      failed = reporter.report_failure(session, enrollment, device)
      passed = reporter.report(session, enrollment, device)
      expect failed.text_at("error") == code
      expect (failed.status(), failed.body) == (passed.status(), passed.body)
    }

    expect bank.report(ann.laptop, ann.key, "fob", confirms: "made-up").status() == 404
    expect bank.tally("ann", ann.key).failures == 1 and bank.tally("bo", bos).failures == 0
  })
}

test "a new enrollment starts at 0, even in the place of one that had failed" {
  with_ann((bank, ann) => {
    _ = bank.report_failure(ann.laptop, ann.key, "fob")
    expect bank.app.delete("/users/ann/enrollments/{ann.key}").status() == 204
    again = bank.app.post("/users/ann/enrollments", `{"method":"key","device":"fob"}`)
    expect tally_in(again) == Tally { failures: 0 }
    expect bank.tally("ann", again.text_at("id")) == Tally { failures: 0 }
  })
}

test "a failure that's repeated under one idempotency key counts once" {
  with_ann((bank, ann) => {
    repeater = Bank { ..bank, verifier: bank.verifier.with_header("idempotency-key", "k") }
    for _ in 0..2 {
      expect tally_in(repeater.report_failure(ann.laptop, ann.key, "fob")).failures == 1
    }

    expect bank.tally("ann", ann.key).failures == 1
  })
}

test "whatever fails, every failure that was acknowledged has been counted" {
  with_ann((bank, ann) => {
    opened = [ann.laptop, ann.tablet]
    replies =
      simulate(() => tasks.map_index(2, i => bank.report_failure(opened[i], ann.key, "fob")))
    power_loss()
    start([])
    expect replies.count(reply => reply.end is :status(200))
      <= bank.tally("ann", ann.key).failures
      <= 2
  })
}
