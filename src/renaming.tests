// One story, in which Ann renames her devices and Bob keeps his. Each part goes on from the last.
import server/scenarios { kill, start }
import ./scene { Ann, Bank, Tally, asked, define_usual, is_conflict, with_ann }

with scenarios

test "Ann renames her devices, and keeps her failures, her trust and her lock" {
  with_ann((bank, ann) => {
    expect bank.app.delete("/users/ann/enrollments/{ann.sms}").status() == 204
    define_usual(:totp, locks: (3, 5m))
    define_usual(:key, locks: (1, 10m))
    bobs_session = bank.sign_in(bank.sign_up("bob"), "laptop")
    _ = bank.enroll("bob", "key", "fob")
    bobs_list = bank.list_of("bob")

    elevation = renames_while_asked(bank, ann)
    confirms_under_the_new_name(bank, ann, elevation)
    renames_while_granted(bank, ann)
    renames_while_locked(bank, ann)

    expect bank.list_of("bob") == bobs_list
    bobs_question = bank.ask(bobs_session, "export")
    expect asked(bobs_question) == "totp on phone"

    changes_nothing(bank)
    asks_again(bank, bobs_question.text_at("elevation"))
  })
}

// Returns the elevation's id.
fn renames_while_asked(bank: Bank, ann: Ann) -> Text {
  _ = bank.report_failure(ann.laptop, ann.totp, "phone")
  question = bank.ask(ann.laptop, "payee")
  expect asked(question) == "totp on phone"
  list = bank.list_of("ann")

  expect bank.rename("ann", "phone", "work-phone") == "done"
  expect bank.list_of("ann") == list.replace(`"phone"`, `"work-phone"`)
  expect bank.tally("ann", ann.totp) == Tally { failures: 1 }
  elevation = question.text_at("elevation")
  expect bank.grant(elevation).body == question.body.replace(`"phone"`, `"work-phone"`)
  elevation
}

fn confirms_under_the_new_name(bank: Bank, ann: Ann, elevation: Str) {
  for reply in [
    bank.report(ann.laptop, ann.totp, "phone"),
    bank.report_failure(ann.laptop, ann.totp, "phone"),
  ] {
    expect is_conflict(reply, "wrong_device")
  }

  bank.pass(ann.laptop, ann.totp, "work-phone", confirms: elevation)
  expect asked(bank.grant(elevation)) == "allow"
  expect bank.redeem(elevation, ann.laptop, "payee") == "done"
}

fn renames_while_granted(bank: Bank, ann: Ann) {
  granted = bank.ask(ann.laptop, "export")
  expect asked(granted) == "allow"
  expect bank.rename("ann", "work-phone", "pixel") == "done"
  expect bank.redeem(granted.text_at("elevation"), ann.laptop, "export") == "done"
  expect asked(bank.ask(ann.laptop, "export")) == "allow"
}

fn renames_while_locked(bank: Bank, ann: Ann) {
  end = bank.lock(ann.laptop, ann.key, "fob")
  expected = bank.list_of("ann").replace(`"fob"`, `"blue-fob"`)
  expect bank.rename("ann", "fob", "blue-fob") == "done"
  expect bank.list_of("ann") == expected
  expect bank.tally("ann", ann.key) == Tally { failures: 1, locked_until: end }
  refusal = bank.report(ann.laptop, ann.key, "blue-fob")
  expect is_conflict(refusal, "locked")

  kill()
  start([])
  expect bank.list_of("ann") == expected
}

fn changes_nothing(bank: Bank) {
  list = bank.list_of("ann")
  for (client, user, device, body, status) in [
    (bank.app, "ann", "phone", `{"to":"old-phone"}`, 404),
    (bank.app, "nobody", "phone", `{"to":"old-phone"}`, 404),
    (bank.app, "ann", "pixel", `{"to":"My Phone"}`, 400),
    (bank.app, "ann", "pixel", `{}`, 400),
    (bank.verifier, "ann", "pixel", `{"to":"old-phone"}`, 403),
    (bank.app, "ann", "pixel", `{"to":"pixel"}`, 204),
  ] {
    expect client.post("/users/{user}/devices/{device}/rename", body).status() == status
    expect bank.list_of("ann") == list
  }
}

fn asks_again(bank: Bank, elevation: Str) {
  path = "/elevations/{elevation}/grant"
  expect asked(bank.app.post(path, `{"without":{"devices":["phone"]}}`)) == "key on fob"
  for bad in [`{"devices":["fob"]}`, `{"witout":{}}`, "[]"] {
    expect bank.app.post(path, bad).status() == 400
  }

  for body in [`{}`, `{"without":null}`, ""] {
    expect asked(bank.app.post(path, body)) == "key on fob"
  }
}
