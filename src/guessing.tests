// One story, in which a thief guesses Ann's codes. Each part goes on from the last.
import server/scenarios { kill, move_clock, start }
import ./scene {
  Ann, Bank, Missing, Tally, admin, asked, define_usual, is_conflict, retry_at, tally_in, with_ann,
}

with scenarios

test "Ann uses other methods, while hers are guessed at, locked and unlocked" {
  with_ann((bank, ann) => {
    sms_end = has_sms_guessed(bank, ann)
    does_without_sms(bank, ann, sms_end)
    kill()
    start([])
    does_without_sms(bank, ann, sms_end)
    runs_out_of_ways(bank, ann, sms_end)
    is_unlocked(bank, ann, sms_end)
    has_password_guessed(bank, ann)
  })
}

// Returns when the lock ends.
fn has_sms_guessed(bank: Bank, ann: Ann) -> Moment {
  for failures in 1..=2 {
    expect tally_in(bank.report_failure(ann.tablet, ann.sms, "phone")) == Tally { failures }
  }

  bank.pass(ann.laptop, ann.sms, "phone")
  expect bank.tally("ann", ann.sms) == Tally { failures: 0 }
  expect tally_in(bank.report_failure(ann.tablet, ann.sms, "phone")) == Tally { failures: 1 }
  expect tally_in(bank.report_failure(ann.laptop, ann.sms, "phone")) == Tally { failures: 2 }

  last = bank.report_failure(ann.tablet, ann.sms, "phone")
  expect last.int_at("failures") == 3 and last.is_time_near("locked_until", 300s)
  tally_in(last).locked_until else panic("it was just read")
}

fn does_without_sms(bank: Bank, ann: Ann, sms_end: Moment) {
  for session in [ann.laptop, ann.tablet, bank.open("ann", "kiosk")] {
    for reply in [
      bank.report(session, ann.sms, "phone"),
      bank.report_failure(session, ann.sms, "phone"),
    ] {
      expect is_conflict(reply, "locked")
    }
  }

  expect bank.tally("ann", ann.sms) == Tally { failures: 3, locked_until: sms_end }
  expect asked(bank.ask(ann.laptop, "export")) == "allow"
  expect asked(bank.ask(ann.laptop, "payee")) == "password on laptop"
  expect asked(bank.ask(ann.tablet, "payee")) == "totp on phone"
}

fn runs_out_of_ways(bank: Bank, ann: Ann, sms_end: Moment) {
  expect tally_in(bank.report_failure(ann.tablet, ann.totp, "phone")) == Tally { failures: 1 }
  totp_end = tally_in(bank.report_failure(ann.tablet, ann.totp, "phone")).locked_until
  expect totp_end is not none
  expect asked(bank.ask(ann.tablet, "payee")) == "key on fob"

  no_fob = Missing { devices: ["fob"] }
  expect retry_at(bank.ask_without(ann.tablet, "payee", no_fob)) == sms_end
  no_sms = Missing { ..no_fob, enrollments: [ann.sms] }
  expect retry_at(bank.ask_without(ann.tablet, "payee", no_sms)) == totp_end
  no_phone = Missing { devices: ["fob", "phone"] }
  expect retry_at(bank.ask_without(ann.tablet, "payee", no_phone)) is none
}

fn is_unlocked(bank: Bank, ann: Ann, sms_end: Moment) {
  define_usual(:sms)
  expect bank.tally("ann", ann.sms).locked_until == sms_end

  expect Bank { ..bank, app: bank.verifier }.lift_lock("ann", ann.totp).status() == 403
  expect bank.lift_lock("ann", ann.totp).status() == 204
  expect bank.tally("ann", ann.totp) == Tally { failures: 0 }
  expect asked(bank.ask(ann.tablet, "payee")) == "totp on phone"

  move_clock(sms_end - Clock.now())
  while Clock.now() < sms_end { move_clock(1ms) }  // A move can fall just short.
  expect bank.tally("ann", ann.sms) == Tally { failures: 0 }
  expect asked(bank.ask(ann.tablet, "payee")) == "sms on phone"
}

fn has_password_guessed(bank: Bank, ann: Ann) {
  stranger = bank.with_vendor("other", ["password"]).report_failure(ann.tablet, ann.totp, "phone")
  expect stranger.status() == 403 and stranger.text_at("error") == "wrong_method"
  elsewhere = bank.report_failure(ann.tablet, ann.totp, "fob")
  expect is_conflict(elsewhere, "wrong_device")
  expect bank.tally("ann", ann.totp) == Tally { failures: 0 }

  for failures in 1..=5 {
    expect tally_in(bank.report_failure(ann.tablet, ann.password, "tablet")) == Tally { failures }
  }

  define_usual(:password, locks: (3, 1m))
  expect bank.tally("ann", ann.password) == Tally { failures: 5 }
  sixth = bank.report_failure(ann.tablet, ann.password, "tablet")
  expect sixth.int_at("failures") == 6 and sixth.is_time_near("locked_until", 1m)

  half = `{"kind":"knowledge","strength":30,"nuisance":20,"shelf_life_seconds":60,"max_failures":3}`
  expect admin().put("/methods/password", half).status() == 400
}
