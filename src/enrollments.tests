import tasks
import server/scenarios
import ./scene { admin, define_method, define_usual, is_conflict, with_bank }

with scenarios

const path = "/users/ann/enrollments"

fn key_on(device: Str) -> Text {
  json.encode(Map.of_pairs([("method", "key"), ("device", device)]))
}

test "an enrollment is listed for its user until it's removed" {
  with_bank(bank => {
    id = bank.enroll("ann", "totp", "phone")
    expect bank.app.get(path).text_at("enrollments.0.device") == "phone"
    expect bank.app.get("/users/bo/enrollments").int_at("enrollments.size") == 0

    expect bank.app.delete("/users/bo/enrollments/{id}").status() == 404
    expect bank.app.delete("{path}/{id}").status() == 204
    expect bank.app.get(path).int_at("enrollments.size") == 0
  })
}

test "an enrollment needs an app, a defined method, a plain device name, and not to be a repeat" {
  with_bank(bank => {
    expect bank.verifier.post(path, key_on("fob")).status() == 403
    expect bank.app.post(path, `{"method":"palm"}`).text_at("error") == "unknown_method"
    expect bank.app.post(path, key_on("Fob")).status() == 400
    expect bank.app.post(path, key_on("fob")).status() == 201
    expect bank.app.post(path, key_on("fob")).text_at("error") == "already_enrolled"
  })
}

test "of two requests for a user's eighth place, one gets it" {
  with_bank(bank => {
    for i in 0..7 { _ = bank.enroll("ann", "key", "fob-{i}") }
    statuses = simulate(only: [], () => {
      tasks.map_index(2, i => bank.app.post(path, key_on("spare-{i}")).status())
    })

    expect statuses.sorted() == [201, 409]
  })
}

test "enrollments outlast an edit of their method, but not its removal" {
  with_bank(bank => {
    for i in 0..8 { _ = bank.enroll("ann", "key", "fob-{i}") }
    define_method("key", "possession", strength: 70, nuisance: 5, shelf_life: 1h)
    expect bank.app.get(path).int_at("enrollments.size") == 8

    _ = admin().delete("/methods/key")
    define_method("key", "possession", strength: 70, nuisance: 5, shelf_life: 1h)
    expect bank.app.get(path).int_at("enrollments.size") == 0
    expect bank.app.post(path, key_on("fob-0")).status() == 201
  })
}

test "a user can have one method on two devices, but not both with a device and without" {
  with_bank(bank => {
    bobs = "/users/bob/enrollments"
    (typed, on_phone) = (`{"method":"password"}`, `{"method":"password","device":"phone"}`)
    password = bank.enroll("bob", "password")
    for device in ["phone", "tablet"] { _ = bank.enroll("bob", "totp", device) }
    for second in [on_phone, `{"method":"totp"}`] {
      refusal = bank.app.post(bobs, second)
      expect is_conflict(refusal, "already_enrolled")
    }

    (client, removed) = each((bank.app, "{bobs}/{password}"), (admin(), "/methods/password"))
    expect client.delete(removed).status() == 204
    define_usual(:password)
    expect bank.app.post(bobs, on_phone).status() == 201
    expect bank.app.post(path, typed).status() == 201
  })
}

test "of two requests for one method, with a device and without, one gets it" {
  with_bank(bank => {
    bodies = [`{"method":"key"}`, `{"method":"key","device":"fob"}`]
    statuses = simulate(only: [], () => {
      tasks.map_index(2, i => bank.app.post(path, bodies[i]).status())
    })

    expect statuses.sorted() == [201, 409]
  })
}
