import json
import tasks
import server/scenarios { day, move_clock, power_loss, start, wait }
import ./scene { Missing, admin, asked, with_ann }

with scenarios

test "a password that was typed on the device never counts apart from the device's code" {
  with_ann((bank, ann) => {
    session = bank.open("ann", each("phone", "kiosk"))
    elevation = bank.ask(session, "payee").text_at("elevation")
    bank.pass(session, ann.password, "phone", confirms: elevation)
    expect bank.rename("ann", "phone", "pixel") == "done"

    bank.pass(session, ann.totp, "pixel", confirms: elevation)
    expect bank.grant(elevation).text_at("decision") == "step_up"
    expect bank.app.get("/sessions/{session}").text_at("checks.0.device") == "pixel"
  })
}

test "a session that runs on the device takes its new name" {
  with_ann((bank, _) => {
    (anns, bobs) = (bank.open("ann", "phone"), bank.open("bob", "phone"))
    expect bank.rename("ann", "phone", "pixel") == "done"
    expect asked(bank.ask(anns, "export")) == "password on pixel, key on fob"
    expect bank.app.get("/sessions/{anns}").text_at("device") == "pixel"
    expect bank.app.get("/sessions/{bobs}").text_at("device") == "phone"
  })
}

test "a device that the user can't use, by either name, isn't asked for after a rename" {
  with_ann((bank, ann) => {
    missing = Missing { devices: List.filled_by(7, i => "other-{i}") + [each("phone", "pixel")] }
    elevation = bank.ask_without(ann.laptop, "payee", missing).text_at("elevation")
    expect bank.rename("ann", "phone", "pixel") == "done"
    expect asked(bank.grant(elevation)) == "key on fob"
  })
}

test "an elevation goes on through a rename at each of its stages, and works once" {
  with_ann((bank, ann) => {
    elevation = bank.ask(ann.laptop, "payee").text_at("elevation")
    bank.pass(ann.laptop, ann.totp, "phone", confirms: elevation)
    wait(10s)
    expect bank.rename("ann", "phone", "pixel") == "done"
    granted = bank.grant(elevation)
    expect asked(granted) == "allow"

    wait(10s)
    expect bank.rename("ann", "pixel", "work-phone") == "done"
    expect bank.grant(elevation).body == granted.body
    expect bank.redeem(elevation, ann.laptop, "payee") == "done"

    expect bank.rename("ann", "work-phone", "phone") == "done"
    expect bank.redeem(elevation, ann.laptop, "payee") == "already_used"
  })
}

test "a canceled grant doesn't stop a rename, and stays canceled" {
  with_ann((bank, ann) => {
    bank.pass(ann.laptop, ann.totp, "phone")
    elevation = bank.ask(ann.laptop, "export").text_at("elevation")
    expect admin().delete(each("/methods/totp", "/keys/{bank.verifier_key}")).status() == 204
    expect bank.rename("ann", "phone", "pixel") == "done"
    expect bank.redeem(elevation, ann.laptop, "export") == "canceled"
  })
}

test "a device whose methods were all removed isn't found" {
  with_ann((bank, _) => {
    expect admin().delete("/methods/key").status() == 204
    expect bank.rename("ann", each("fob", "Phone"), each("fob", "blue-fob")) == "not_found"
  })
}

test "two devices that share a method don't get one name" {
  with_ann((bank, _) => {
    _ = bank.enroll("ann", "totp", "watch")
    list = bank.list_of("ann")
    expect bank.rename("ann", "phone", "watch") == "already_enrolled"
    expect bank.list_of("ann") == list

    expect admin().delete("/methods/totp").status() == 204
    expect bank.rename("ann", "phone", "watch") == "done"
  })
}

test "an enrollment's device keeps its name to itself until it's no longer listed" {
  with_ann((bank, ann) => {
    expect bank.rename("ann", "phone", "fob") == "device_in_use"
    (client, path) = each((bank.app, "/users/ann/enrollments/{ann.key}"), (admin(), "/methods/key"))
    expect client.delete(path).status() == 204
    expect bank.rename("ann", "phone", "fob") == "done"
  })
}

test "a session's device keeps its name to itself until the session ends" {
  with_ann((bank, _) => {
    session = bank.open("ann", "kiosk")
    _ = bank.open("bob", "kiosk")
    expect bank.rename("ann", "phone", "kiosk") == "device_in_use"

    if each(true, false) { wait(24h) } else { _ = bank.app.delete("/sessions/{session}") }
    expect bank.rename("ann", "phone", "kiosk") == "done"
  })
}

test "a check's device keeps its name to itself, even once it has faded, until it's canceled" {
  with_ann((bank, ann) => {
    bank.pass(ann.laptop, ann.password, "desk")
    wait(each(0s, 9h))
    shown = bank.app.get("/sessions/{ann.laptop}").body
    expect bank.rename("ann", "phone", "desk") == "device_in_use"
    expect bank.app.get("/sessions/{ann.laptop}").body == shown

    if each(true, false) { wait(24h) } else { _ = admin().delete("/methods/password") }
    expect bank.rename("ann", "phone", "desk") == "done"
  })
}

test "a check that only an elevation still holds keeps two devices apart too" {
  with_ann((bank, ann) => {
    session = bank.open("ann", "kiosk")
    elevation = bank.ask(session, "export").text_at("elevation")
    is_granted = each(true, false)
    bank.pass(session, ann.password, "desk", confirms: if is_granted { none } else { elevation })
    bank.pass(session, ann.totp, "phone")
    if is_granted { expect asked(bank.grant(elevation)) == "allow" }
    bank.pass(session, ann.password, "phone")  // In the session, this replaces the desk's.

    expect bank.rename("ann", each("phone", "fob"), "desk") == "device_in_use"
    expect asked(bank.grant(elevation)) == "allow"
    wait(1m)
    expect bank.rename("ann", "phone", "desk") == "done"
  })
}

test "a rename that's undone doesn't let the laptop count as two" {
  with_ann((bank, ann) => {
    _ = bank.rename("ann", "phone", "laptop")
    _ = bank.rename("ann", "laptop", "phone")
    bank.pass(ann.laptop, bank.enroll("ann", "key", "laptop"), "laptop")
    expect asked(bank.ask(ann.laptop, "export")) == "sms on phone"
  })
}

test "a password that's reported under the phone's old name doesn't let it count as two" {
  with_ann((bank, ann) => {
    session = bank.open("ann", "phone")
    bank.pass(session, ann.totp, "phone")
    elevation = bank.ask(session, "payee").text_at("elevation")
    expect bank.rename("ann", "phone", "pixel") == "done"
    _ = bank.report(session, ann.password, "phone", confirms: elevation)
    expect asked(bank.grant(elevation)) == "password on pixel, key on fob"
  })
}

test "an old name outlasts removals, refusals and time" {
  with_ann((bank, ann) => {
    expect bank.rename("ann", "fob", "blue-fob") == "done"
    expect bank.app.delete("/users/ann/enrollments/{ann.key}").status() == 204
    expect admin().delete("/methods/key").status() == 204
    for (method, code) in [("key", "unknown_method"), ("password", "already_enrolled")] {
      body = json.object().put("method", method).put("device", "fob").finish()
      expect bank.app.post("/users/ann/enrollments", body).text_at("error") == code
    }

    _ = bank.enroll("bob", "totp", "fob")
    move_clock(day * 400)
    power_loss()
    start([])
    expect bank.try_to_open("ann", "fob").text_at("error") == "wrong_device"
  })
}

test "a rename that's refused, or keeps the name, leaves no old name" {
  with_ann((bank, _) => {
    (to, outcome) = each(("phone", "done"), ("laptop", "device_in_use"))
    expect bank.rename("ann", "phone", to) == outcome
    expect bank.try_to_open("ann", "phone").status() == 201
  })
}

test "of two renames of one device at once, one gets it" {
  with_ann((bank, ann) => {
    wanted = ["pixel", "work-phone"]
    outcomes =
      simulate(only: [], () => tasks.map_index(2, i => bank.rename("ann", "phone", wanted[i])))

    expect outcomes.sorted() == ["done", "not_found"]
    winner = wanted[if outcomes[0] == "done" { 0 } else { 1 }]
    expect asked(bank.ask(ann.laptop, "export")) == "sms on {winner}"
  })
}

test "of two devices that are given one name at once, one gets it" {
  with_ann((bank, _) => {
    names = ["phone", "fob"]
    outcomes =
      simulate(only: [], () => tasks.map_index(2, i => bank.rename("ann", names[i], "pixel")))

    expect outcomes.sorted() == ["device_in_use", "done"]
  })
}

test "a check that races with a rename takes the new name, or is refused" {
  with_ann((bank, ann) => {
    enrollment = each(ann.totp, ann.password)
    (report, outcome) = simulate(
      only: [],
      () => tasks.all(
        () => bank.report(ann.laptop, enrollment, "phone"),
        () => bank.rename("ann", "phone", "pixel"),
      ),
    )

    shown = bank.app.get("/sessions/{ann.laptop}")
    expect outcome == "done" and not shown.contains("phone")
    expect [(204, true), (409, false)].has((report.status(), shown.contains("pixel")))
  })
}

test "a session that races with a rename takes the new name, or is refused" {
  with_ann((bank, _) => {
    (opened, outcome) = simulate(only: [], () => {
      tasks.all(() => bank.try_to_open("ann", "phone"), () => bank.rename("ann", "phone", "pixel"))
    })

    expect outcome == "done"
    if opened.status() == 201 {
      expect bank.app.get("/sessions/{opened.text_at("id")}").text_at("device") == "pixel"
    } else {
      expect opened.text_at("error") == "wrong_device"
    }
  })
}

test "whatever fails, a rename is made everywhere or nowhere" {
  set_time_limit(120s)
  with_ann((bank, ann) => {
    bank.pass(ann.laptop, ann.totp, "phone")
    outcome = simulate(() => bank.rename("ann", "phone", "pixel"))
    power_loss()
    start([])

    device = bank.app.get("/sessions/{ann.laptop}").text_at("checks.1.device")
    if outcome == "done" { expect device == "pixel" }
    list = bank.app.get("/users/ann/enrollments")
    for at in [1, 2] { expect list.text_at("enrollments.{at}.device") == device }
    expect bank.try_to_open("ann", "phone").status() == if device == "pixel" { 409 } else { 201 }
  })
}
