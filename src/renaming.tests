// What a rename carries over to the device's new name. device_names.tests has the names that are
// refused, and renaming_twins.tests has generated histories.
import tasks
import server/scenarios { kill, power_loss, start, wait }
import ./scene {
  Ann, Bank, Missing, Tally, admin, asked, define_usual, is_conflict, with_ann, with_bank,
}

with scenarios

// Each part goes on from the last.
test "Ann renames her devices, and keeps her failures, her trust and her lock" {
  with_ann((bank, ann) => {
    define_usual(:key, locks: (1, 10m))
    bobs_session = bank.sign_in(bank.sign_up("bob"), "laptop")
    _ = bank.enroll("bob", "key", "fob")
    bobs_list = bank.list_of("bob")

    elevation = renames_while_asked(bank, ann)
    confirms_under_the_new_name(bank, ann, elevation)
    renames_while_granted(bank, ann)
    renames_while_locked(bank, ann)

    expect bank.list_of("bob") == bobs_list
    expect asked(bank.ask(bobs_session, "export")) == "totp on phone"
  })
}

// Returns the elevation's id.
fn renames_while_asked(bank: Bank, ann: Ann) -> Text {
  _ = bank.report_failure(ann.laptop, ann.sms, "phone")
  question = bank.ask(ann.laptop, "payee")
  expect asked(question) == "sms on phone"
  list = bank.list_of("ann")

  expect bank.rename("ann", "phone", "work-phone") == "done"
  expect bank.list_of("ann") == list.replace(`"phone"`, `"work-phone"`)
  expect bank.tally("ann", ann.sms) == Tally { failures: 1 }
  elevation = question.text_at("elevation")
  expect bank.grant(elevation).body == question.body.replace(`"phone"`, `"work-phone"`)
  elevation
}

fn confirms_under_the_new_name(bank: Bank, ann: Ann, elevation: Str) {
  for reply in [
    bank.report(ann.laptop, ann.sms, "phone"),
    bank.report_failure(ann.laptop, ann.sms, "phone"),
  ] {
    expect is_conflict(reply, "wrong_device")
  }

  bank.pass(ann.laptop, ann.sms, "work-phone", confirms: elevation)
  expect asked(bank.grant(elevation)) == "allow"
  expect bank.redeem(elevation, ann.laptop, "payee") == "done"
}

fn renames_while_granted(bank: Bank, ann: Ann) {
  granted = bank.ask(ann.laptop, "export")
  expect asked(granted) == "allow"
  expect bank.rename("ann", "work-phone", "pixel") == "done"
  expect bank.redeem(granted.text_at("elevation"), ann.laptop, "export") == "done"
  expect asked(bank.ask(ann.laptop, "export")) == "allow"
}

fn renames_while_locked(bank: Bank, ann: Ann) {
  end = bank.lock(ann.laptop, ann.key, "fob")
  expected = bank.list_of("ann").replace(`"fob"`, `"blue-fob"`)
  expect bank.rename("ann", "fob", "blue-fob") == "done"
  expect bank.list_of("ann") == expected
  expect bank.tally("ann", ann.key) == Tally { failures: 1, locked_until: end }
  refusal = bank.report(ann.laptop, ann.key, "blue-fob")
  expect is_conflict(refusal, "locked")

  kill()
  start([])
  expect bank.list_of("ann") == expected
}

test "a request that's refused, or keeps the name, changes no enrollment" {
  with_ann((bank, _) => {
    expect bank.rename("ann", "phone", "pixel") == "done"
    list = bank.list_of("ann")
    for (client, user, device, body, status) in [
      (bank.app, "ann", "phone", `{"to":"old-phone"}`, 404),
      (bank.app, "nobody", "phone", `{"to":"old-phone"}`, 404),
      (bank.app, "ann", "pixel", `{"to":"My Phone"}`, 400),
      (bank.app, "ann", "pixel", `{}`, 400),
      (bank.verifier, "ann", "pixel", `{"to":"old-phone"}`, 403),
      (bank.app, "ann", "pixel", `{"to":"pixel"}`, 204),
    ] {
      expect client.post("/users/{user}/devices/{device}/rename", body).status() == status
      expect bank.list_of("ann") == list
    }
  })
}

test "a password that was typed on the device never counts apart from the device's code" {
  with_ann((bank, ann) => {
    session = bank.open("ann", each("phone", "kiosk"))
    elevation = bank.ask(session, "payee").text_at("elevation")
    bank.pass(session, ann.password, "phone", confirms: elevation)
    expect bank.rename("ann", "phone", "pixel") == "done"

    bank.pass(session, ann.totp, "pixel", confirms: elevation)
    expect bank.grant(elevation).text_at("decision") == "step_up"
    expect bank.app.get("/sessions/{session}").text_at("checks.0.device") == "pixel"
  })
}

test "a session that runs on the device takes its new name" {
  with_ann((bank, _) => {
    (anns, bobs) = (bank.open("ann", "phone"), bank.open("bob", "phone"))
    expect bank.rename("ann", "phone", "pixel") == "done"
    expect asked(bank.ask(anns, "export")) == "password on pixel, key on fob"
    expect bank.app.get("/sessions/{anns}").text_at("device") == "pixel"
    expect bank.app.get("/sessions/{bobs}").text_at("device") == "phone"
  })
}

test "a device that the user can't use, by either name, isn't asked for after a rename" {
  with_ann((bank, ann) => {
    missing = Missing { devices: List.filled_by(7, i => "other-{i}") + [each("phone", "pixel")] }
    elevation = bank.ask_without(ann.laptop, "payee", missing).text_at("elevation")
    expect bank.rename("ann", "phone", "pixel") == "done"
    expect asked(bank.grant(elevation)) == "key on fob"
  })
}

test "a `without` that's sent after a rename goes by the new name alone" {
  with_bank(bank => {
    session = bank.sign_in(bank.sign_up("fay"), "laptop")
    expect bank.rename("fay", "phone", "pixel") == "done"
    for (device, answer) in [("phone", "totp on pixel"), ("pixel", "blocked")] {
      expect asked(bank.ask_without(session, "export", Missing { devices: [device] })) == answer
    }
  })
}

test "an elevation goes on through a rename at each of its stages, and works once" {
  with_ann((bank, ann) => {
    elevation = bank.ask(ann.laptop, "payee").text_at("elevation")
    bank.pass(ann.laptop, ann.totp, "phone", confirms: elevation)
    wait(10s)
    expect bank.rename("ann", "phone", "pixel") == "done"
    granted = bank.grant(elevation)
    expect asked(granted) == "allow"

    wait(10s)
    expect bank.rename("ann", "pixel", "work-phone") == "done"
    expect bank.grant(elevation).body == granted.body
    expect bank.redeem(elevation, ann.laptop, "payee") == "done"

    expect bank.rename("ann", "work-phone", "phone") == "done"
    expect bank.redeem(elevation, ann.laptop, "payee") == "already_used"
  })
}

test "a canceled grant doesn't stop a rename, and stays canceled" {
  with_ann((bank, ann) => {
    bank.pass(ann.laptop, ann.totp, "phone")
    elevation = bank.ask(ann.laptop, "export").text_at("elevation")
    expect admin().delete(each("/methods/totp", "/keys/{bank.verifier_key}")).status() == 204
    expect bank.rename("ann", "phone", "pixel") == "done"
    expect bank.redeem(elevation, ann.laptop, "export") == "canceled"
  })
}

test "a device whose methods were all removed isn't found" {
  with_ann((bank, _) => {
    expect admin().delete("/methods/key").status() == 204
    expect bank.rename("ann", each("fob", "Phone"), each("fob", "blue-fob")) == "not_found"
  })
}

test "of two renames of one device at once, one gets it" {
  with_ann((bank, ann) => {
    wanted = ["pixel", "work-phone"]
    outcomes =
      simulate(only: [], () => tasks.map_index(2, i => bank.rename("ann", "phone", wanted[i])))

    expect outcomes.sorted() == ["done", "not_found"]
    winner = wanted[if outcomes[0] == "done" { 0 } else { 1 }]
    expect asked(bank.ask(ann.laptop, "export")) == "sms on {winner}"
  })
}

test "of two devices that are given one name at once, one gets it" {
  with_ann((bank, _) => {
    names = ["phone", "fob"]
    outcomes =
      simulate(only: [], () => tasks.map_index(2, i => bank.rename("ann", names[i], "pixel")))

    expect outcomes.sorted() == ["device_in_use", "done"]
  })
}

test "a check that races with a rename takes the new name, or is refused" {
  with_ann((bank, ann) => {
    enrollment = each(ann.totp, ann.password)
    (report, outcome) = simulate(
      only: [],
      () => tasks.all(
        () => bank.report(ann.laptop, enrollment, "phone"),
        () => bank.rename("ann", "phone", "pixel"),
      ),
    )

    shown = bank.app.get("/sessions/{ann.laptop}")
    expect outcome == "done" and not shown.contains("phone")
    expect [(204, true), (409, false)].has((report.status(), shown.contains("pixel")))
  })
}

test "a session that races with a rename takes the new name, or is refused" {
  with_ann((bank, _) => {
    (opened, outcome) = simulate(only: [], () => {
      tasks.all(() => bank.try_to_open("ann", "phone"), () => bank.rename("ann", "phone", "pixel"))
    })

    expect outcome == "done"
    if opened.status() == 201 {
      expect bank.app.get("/sessions/{opened.text_at("id")}").text_at("device") == "pixel"
    } else {
      expect opened.text_at("error") == "wrong_device"
    }
  })
}

test "whatever fails, a rename is made everywhere or nowhere" {
  set_time_limit(120s)
  with_ann((bank, ann) => {
    bank.pass(ann.laptop, ann.totp, "phone")
    outcome = simulate(() => bank.rename("ann", "phone", "pixel"))
    power_loss()
    start([])

    device = bank.app.get("/sessions/{ann.laptop}").text_at("checks.1.device")
    if outcome == "done" { expect device == "pixel" }
    list = bank.app.get("/users/ann/enrollments")
    for at in [1, 2] { expect list.text_at("enrollments.{at}.device") == device }
    expect bank.try_to_open("ann", "phone").status() == if device == "pixel" { 409 } else { 201 }
  })
}
