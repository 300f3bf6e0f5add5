// A user can say which devices and enrollments they can't use now. Those, and the ones that are
// locked, aren't asked for.
import json
import server/scenarios { kill, start, wait }
import ./scene { Missing, asked, define_action, define_usual, retry_at, with_ann, with_bank }

with scenarios

const no_phone = Missing { devices: ["phone"] }
const no_devices = Missing { devices: ["phone", "fob"] }

test "a user tries other ways until one works, and then keeps her trust" {
  with_ann((bank, ann) => {
    question = bank.ask(ann.laptop, "payee")
    expect asked(question) == "sms on phone"
    id = question.text_at("elevation")
    expect asked(bank.grant_without(id, Missing { enrollments: [ann.sms] })) == "totp on phone"
    expect asked(bank.grant(id)) == "totp on phone"
    expect asked(bank.grant_without(id, Missing { devices: ["phone"] })) == "key on fob"

    blocked = bank.grant_without(id, Missing { devices: ["phone", "fob"] })
    expect retry_at(blocked) is none and blocked.text_at("elevation") == id
    expect blocked.text_at("expires_at") == question.text_at("expires_at")
    expect bank.redeem(id, ann.laptop, "payee") == "not_granted"

    expect asked(bank.app.post("/elevations/{id}/grant", `{"without":{}}`)) == "sms on phone"
    bank.pass(ann.laptop, ann.sms, "phone", confirms: id)
    expect asked(bank.grant_without(id, Missing { devices: ["phone"] })) == "allow"
    expect bank.redeem(id, ann.laptop, "payee") == "done"

    everything = Missing { devices: ["phone", "fob", "laptop"] }
    expect asked(bank.ask_without(ann.laptop, "export", everything)) == "allow"
    expect asked(bank.ask(ann.laptop, "vault")) == "deny"
    expect asked(bank.ask_without(ann.laptop, "vault", Missing { devices: ["phone"] })) == "deny"
    nine = Missing { devices: List.filled_by(9, i => "device-{i}") }
    expect bank.ask_without(ann.laptop, "export", nine).status() == 400
  })
}

test "an elevation keeps what the user can't use, until that's replaced or cleared" {
  with_ann((bank, ann) => {
    question = bank.ask_without(ann.laptop, "payee", Missing { enrollments: [ann.sms] })
    expect asked(question) == "totp on phone"
    elevation = question.text_at("elevation")
    expect asked(bank.grant(elevation)) == "totp on phone"
    expect asked(bank.ask(ann.laptop, "payee")) == "sms on phone"

    expect asked(bank.grant_without(elevation, no_phone)) == "key on fob"
    kill()
    start([])
    expect asked(bank.grant(elevation)) == "key on fob"
    expect asked(bank.grant_without(elevation, Missing { devices: ["fob"] })) == "sms on phone"

    _ = bank.grant_without(elevation, no_phone)
    expect asked(bank.app.post("/elevations/{elevation}/grant", `{"without":{}}`)) == "sms on phone"
  })
}

test "asking again takes no body, or an object with no field but `without`" {
  with_ann((bank, ann) => {
    elevation = bank.ask_without(ann.laptop, "payee", no_phone).text_at("elevation")
    path = "/elevations/{elevation}/grant"
    for bad in [
      `{"without":{"devices":["fob"]}`,
      `{"without":{"device":["fob"]}}`,
      `{"without":{"devices":"fob"}}`,
      `{"without":[]}`,
      `{"action":"payee"}`,
      `{"devices":["fob"]}`,
      `{"witout":null}`,
      `{"without":{},"action":"payee"}`,
      `{"without":null,"action":"payee"}`,
      "null",
      "[]",
      "7",
      `""`,
    ] {
      expect bank.app.post(path, bad).status() == 400
    }

    for body in ["", "\n", "\{}", `{"without":null}`] {
      expect asked(bank.app.post(path, body)) == "key on fob"
    }
  })
}

test "a body that's refused or empty leaves the `without` that asking again gave" {
  with_bank(bank => {
    session = bank.sign_in(bank.sign_up("bob"), "laptop")
    _ = bank.enroll("bob", "key", "fob")
    elevation = bank.ask(session, "export").text_at("elevation")
    path = "/elevations/{elevation}/grant"
    expect asked(bank.app.post(path, `{"without":{"devices":["phone"]}}`)) == "key on fob"
    for bad in [`{"devices":["fob"]}`, `{"witout":{}}`, "[]"] {
      expect bank.app.post(path, bad).status() == 400
    }

    for body in [`{}`, `{"without":null}`, ""] {
      expect asked(bank.app.post(path, body)) == "key on fob"
    }
  })
}

test "each list takes eight entries, and those that match nothing are ignored" {
  with_ann((bank, ann) => {
    eight: List<Text> = ["Phone", "", "phone ", "sms", "a/b", "x".repeat(300), "fob", "fob"]
    elevation = bank.ask(ann.laptop, "payee").text_at("elevation")
    full = Missing { devices: eight, enrollments: eight }
    expect asked(bank.ask_without(ann.laptop, "payee", full)) == "sms on phone"
    expect asked(bank.grant_without(elevation, full)) == "sms on phone"

    for over in [Missing { devices: eight + ["a"] }, Missing { enrollments: eight + ["a"] }] {
      expect bank.ask_without(ann.laptop, "payee", over).status() == 400
      expect bank.grant_without(elevation, over).status() == 400
    }
  })
}

test "a password isn't asked for if the user can't use the session's device" {
  with_ann((bank, ann) => {
    kiosk = bank.open("ann", "kiosk")
    expect asked(bank.ask(kiosk, "export")) == "sms on phone, password on kiosk"
    expect asked(bank.ask_without(kiosk, "export", Missing { devices: ["kiosk"] })) == "blocked"
    expect asked(bank.ask_without(ann.laptop, "export", Missing { devices: ["laptop"] }))
      == "sms on phone"
  })
}

test "a check counts even if the user said that they couldn't make it" {
  with_ann((bank, ann) => {
    elevation = bank.ask_without(ann.laptop, "payee", no_devices).text_at("elevation")
    bank.pass(ann.laptop, ann.sms, "phone", confirms: elevation)
    granted = bank.grant(elevation)
    expect asked(granted) == "allow"

    everything = Missing { devices: ["laptop", "phone", "fob"], enrollments: [ann.sms] }
    expect bank.grant_without(elevation, everything).body == granted.body
    expect bank.redeem(elevation, ann.laptop, "payee") == "done"
    expect asked(bank.ask_without(ann.laptop, "export", everything)) == "allow"
  })
}

test "a blocked elevation keeps its confirmations, so the user can go back" {
  with_ann((bank, ann) => {
    elevation = bank.ask(ann.laptop, "payee").text_at("elevation")
    bank.pass(ann.laptop, ann.password, "laptop", confirms: elevation)
    expect asked(bank.grant_without(elevation, no_devices)) == "blocked"
    expect bank.redeem(elevation, ann.laptop, "payee") == "not_granted"

    bank.pass(ann.laptop, ann.key, "fob")
    expect asked(bank.grant(elevation)) == "allow"
  })
}

test "being blocked doesn't lengthen an elevation's ten minutes" {
  with_ann((bank, ann) => {
    question = bank.ask(ann.laptop, "payee")
    elevation = question.text_at("elevation")
    wait(9m)
    expected = json.object()
      .put("decision", "blocked")
      .put("elevation", elevation)
      .put("expires_at", question.text_at("expires_at"))
      .put("checks", List<Text>())
    expect bank.grant_without(elevation, no_devices).body == expected.finish()
    wait(1m)
    expect bank.grant(elevation).text_at("error") == "no_elevation"
  })
}

test "a blocked question is one of its session's hundred" {
  with_ann((bank, ann) => {
    ids = List.filled_by(101, _ => {
      bank.ask_without(ann.laptop, "payee", no_devices).text_at("elevation")
    })

    expect bank.grant(ids[0]).text_at("error") == "no_elevation"
    expect asked(bank.grant(ids[1])) == "blocked"
  })
}

test "it's denied, and not blocked, if nothing would do with everything at hand" {
  with_ann((bank, ann) => {
    expect asked(bank.ask_without(ann.laptop, "vault", no_phone)) == "deny"
    elevation = bank.ask_without(ann.laptop, "payee", no_devices).text_at("elevation")
    define_action("payee", `{"strength":70,"kinds":3,"needs_confirmation":true}`)
    expect asked(bank.grant(elevation)) == "deny"
    expect bank.grant(elevation).text_at("error") == "no_elevation"
  })
}

test "a locked enrollment isn't asked for until its lock ends, even by a question from before" {
  with_ann((bank, ann) => {
    elevation = bank.ask(ann.laptop, "payee").text_at("elevation")
    _ = bank.lock(ann.tablet, ann.sms, "phone")
    wait(4m + 59s)
    expect asked(bank.grant(elevation)) == "totp on phone"
    wait(1s)
    expect asked(bank.grant(elevation)) == "sms on phone"
  })
}

test "`retry_at` is when enough is unlocked, which may take more than one lock" {
  with_ann((bank, ann) => {
    define_usual(:password, locks: (1, 7m))
    ends = [
      bank.lock(ann.tablet, ann.sms, "phone"),
      bank.lock(ann.tablet, ann.password, "tablet"),
      bank.lock(ann.tablet, ann.totp, "phone"),
    ]

    kiosk = bank.open("ann", "kiosk")
    question = bank.ask(kiosk, "export")
    expect retry_at(question) == ends[1]
    no_sms = Missing { devices: ["fob"], enrollments: [ann.sms] }
    expect retry_at(bank.ask_without(kiosk, "export", no_sms)) == ends[2]
    expect retry_at(bank.ask_without(kiosk, "export", no_devices)) is none
    expect asked(bank.ask(kiosk, "vault")) == "deny"

    wait(5m)
    expect bank.grant(question.text_at("elevation")).body == question.body
    wait(2m)
    expect asked(bank.grant(question.text_at("elevation"))) == "sms on phone, password on kiosk"
  })
}

test "`retry_at` takes passed checks at their present worth, and may be after the session's end" {
  with_ann((bank, ann) => {
    define_usual(:sms, locks: (1, 24h * 366))
    end = bank.lock(ann.tablet, ann.sms, "phone")
    only_sms = Missing { devices: ["laptop", "fob"], enrollments: [ann.totp] }
    expect retry_at(bank.ask_without(ann.laptop, "export", only_sms)) == end
    wait(5h)  // The password has begun to fade.
    expect retry_at(bank.ask_without(ann.laptop, "export", only_sms)) is none
  })
}
