// Which names a device can be given, and what becomes of the name that it had.
import json
import server/scenarios { day, kill, move_clock, power_loss, start, wait }
import ./scene { Tally, admin, asked, is_conflict, with_ann, with_bank }

with scenarios

test "two devices that share a method don't get one name" {
  with_ann((bank, _) => {
    _ = bank.enroll("ann", "totp", "watch")
    list = bank.list_of("ann")
    expect bank.rename("ann", "phone", "watch") == "already_enrolled"
    expect bank.list_of("ann") == list

    expect admin().delete("/methods/totp").status() == 204
    expect bank.rename("ann", "phone", "watch") == "done"
  })
}

test "an enrollment's device keeps its name to itself until it's no longer listed" {
  with_ann((bank, ann) => {
    expect bank.rename("ann", "phone", "fob") == "device_in_use"
    (client, path) = each((bank.app, "/users/ann/enrollments/{ann.key}"), (admin(), "/methods/key"))
    expect client.delete(path).status() == 204
    expect bank.rename("ann", "phone", "fob") == "done"
  })
}

test "a session's device keeps its name to itself until the session ends" {
  with_ann((bank, _) => {
    session = bank.open("ann", "kiosk")
    _ = bank.open("bob", "kiosk")
    expect bank.rename("ann", "phone", "kiosk") == "device_in_use"

    if each(true, false) { wait(24h) } else { _ = bank.app.delete("/sessions/{session}") }
    expect bank.rename("ann", "phone", "kiosk") == "done"
  })
}

test "a check's device keeps its name to itself, even once it has faded, until it's canceled" {
  with_ann((bank, ann) => {
    bank.pass(ann.laptop, ann.password, "desk")
    wait(each(0s, 9h))
    shown = bank.app.get("/sessions/{ann.laptop}").body
    expect bank.rename("ann", "phone", "desk") == "device_in_use"
    expect bank.app.get("/sessions/{ann.laptop}").body == shown

    if each(true, false) { wait(24h) } else { _ = admin().delete("/methods/password") }
    expect bank.rename("ann", "phone", "desk") == "done"
  })
}

test "a check that only an elevation still holds keeps two devices apart too" {
  with_ann((bank, ann) => {
    session = bank.open("ann", "kiosk")
    elevation = bank.ask(session, "export").text_at("elevation")
    is_granted = each(true, false)
    bank.pass(session, ann.password, "desk", confirms: if is_granted { none } else { elevation })
    bank.pass(session, ann.totp, "phone")
    if is_granted { expect asked(bank.grant(elevation)) == "allow" }
    bank.pass(session, ann.password, "phone")  // In the session, this replaces the desk's.

    expect bank.rename("ann", each("phone", "fob"), "desk") == "device_in_use"
    expect asked(bank.grant(elevation)) == "allow"
    wait(1m)
    expect bank.rename("ann", "phone", "desk") == "done"
  })
}

test "a name is refused while a listed enrollment, a session or a check has it" {
  with_bank(bank => {
    bob = bank.sign_up("bob")
    _ = bank.enroll("bob", "key", "fob")
    expect bank.rename("bob", "phone", "fob") == "device_in_use"
    _ = bank.enroll("bob", "key", "spare")
    expect bank.rename("bob", "spare", "fob") == "already_enrolled"

    session = bank.open("bob", "laptop")
    bank.pass(session, bob.password, "tablet")
    for name in ["laptop", "tablet"] { expect bank.rename("bob", "phone", name) == "device_in_use" }
    expect bank.app.delete("/sessions/{session}").status() == 204
    expect bank.rename("bob", "phone", "tablet") == "done"
  })
}

test "a rename to the session's device is refused, and changes nothing" {
  with_bank(bank => {
    ann = bank.sign_up("ann")
    session = bank.sign_in(ann, "laptop")
    paths = ["/users/ann/enrollments", "/sessions/{session}"]
    shown = paths.map(path => bank.app.get(path).body)
    refusal = bank.app.post("/users/ann/devices/phone/rename", `{"to":"laptop"}`)
    expect is_conflict(refusal, "device_in_use")
    expect paths.map(path => bank.app.get(path).body) == shown

    bank.pass(session, bank.enroll("ann", "key", "laptop"), "laptop")
    question = bank.ask(session, "export")
    expect asked(question) == "totp on phone"
    bank.pass(session, ann.totp, "phone")
    expect asked(bank.grant(question.text_at("elevation"))) == "allow"
  })
}

test "a rename that's undone doesn't let the laptop count as two" {
  with_ann((bank, ann) => {
    _ = bank.rename("ann", "phone", "laptop")
    _ = bank.rename("ann", "laptop", "phone")
    bank.pass(ann.laptop, bank.enroll("ann", "key", "laptop"), "laptop")
    expect asked(bank.ask(ann.laptop, "export")) == "sms on phone"
  })
}

test "a password that's reported under the phone's old name doesn't let it count as two" {
  with_ann((bank, ann) => {
    session = bank.open("ann", "phone")
    bank.pass(session, ann.totp, "phone")
    elevation = bank.ask(session, "payee").text_at("elevation")
    expect bank.rename("ann", "phone", "pixel") == "done"
    _ = bank.report(session, ann.password, "phone", confirms: elevation)
    expect asked(bank.grant(elevation)) == "password on pixel, key on fob"
  })
}

test "an old name is refused in its user's reports and sessions, until it's taken again" {
  with_bank(bank => {
    cal = bank.sign_up("cal")
    _ = bank.enroll("cal", "key", "fob")
    session = bank.open("cal", "phone")
    bank.pass(session, cal.totp, "phone")
    question = bank.ask(session, "payee")
    expect asked(question) == "password on phone, key on fob"
    elevation = question.text_at("elevation")

    expect bank.rename("cal", "phone", "pixel") == "done"
    expect is_conflict(
      bank.report(session, cal.password, "phone", confirms: elevation),
      "wrong_device",
    )
    expect is_conflict(bank.report_failure(session, cal.password, "phone"), "wrong_device")
    expect bank.tally("cal", cal.password) == Tally { failures: 0 }
    expect asked(bank.grant(elevation)) == "password on pixel, key on fob"

    expect is_conflict(bank.try_to_open("cal", "phone"), "wrong_device")
    kill()
    start([])
    expect is_conflict(bank.try_to_open("cal", "phone"), "wrong_device")
    _ = bank.sign_up("ann")
    expect bank.try_to_open("ann", "phone").status() == 201

    expect bank.rename("cal", "pixel", "blue") == "done"
    for name in ["phone", "pixel"] {
      expect is_conflict(bank.try_to_open("cal", name), "wrong_device")
    }

    expect bank.rename("cal", "blue", "phone") == "done"
    expect bank.try_to_open("cal", "phone").status() == 201
    for name in ["pixel", "blue"] {
      expect is_conflict(bank.try_to_open("cal", name), "wrong_device")
    }

    _ = bank.enroll("cal", "key", "pixel")
    expect bank.try_to_open("cal", "pixel").status() == 201
  })
}

test "an old name outlasts removals, refusals and time" {
  with_ann((bank, ann) => {
    expect bank.rename("ann", "fob", "blue-fob") == "done"
    expect bank.app.delete("/users/ann/enrollments/{ann.key}").status() == 204
    expect admin().delete("/methods/key").status() == 204
    for (method, code) in [("key", "unknown_method"), ("password", "already_enrolled")] {
      body = json.object().put("method", method).put("device", "fob").finish()
      expect bank.app.post("/users/ann/enrollments", body).text_at("error") == code
    }

    _ = bank.enroll("bob", "totp", "fob")
    move_clock(day * 400)
    power_loss()
    start([])
    expect bank.try_to_open("ann", "fob").text_at("error") == "wrong_device"
  })
}

test "a rename that's refused, or keeps the name, leaves no old name" {
  with_ann((bank, _) => {
    (to, outcome) = each(("phone", "done"), ("laptop", "device_in_use"))
    expect bank.rename("ann", "phone", to) == outcome
    expect bank.try_to_open("ann", "phone").status() == 201
  })
}
