import tasks
import server/scenarios { wait }
import ./scene { Bank, admin, define_method, holder_of, with_bank }

with scenarios

test "a session's trust fades, and a new check renews it" {
  with_bank(bank => {
    (totp, session) = (bank.enroll("ann", "totp", "phone"), bank.open("ann", "laptop"))
    expect bank.worths(session).is_empty()
    bank.pass(session, totp, "phone")
    expect bank.worths(session) == [40]
    expect bank.worths(bank.open("ann", "laptop")).is_empty()

    wait(44m + 30s)
    expect bank.worths(session) == [20]
    bank.pass(session, totp, "phone")
    expect bank.worths(session) == [40]
    wait(1h)
    expect bank.worths(session) == [0]
  })
}

test "a report has to come from the method's verifier, about that user's enrollment and device" {
  with_bank(bank => {
    (totp, session) = (bank.enroll("ann", "totp", "phone"), bank.open("ann", "laptop"))
    other = holder_of(admin().post("/keys", `{"name":"v","role":"verifier","methods":["key"]}`))
    for (client, code) in [
      (bank.app, "wrong_role"),
      (admin(), "wrong_role"),
      (other, "wrong_method"),
    ] {
      expect Bank { ..bank, verifier: client }.report(session, totp, "phone").text_at("error")
        == code
    }

    expect bank.report(session, totp, "tablet").text_at("error") == "wrong_device"
    bos = bank.enroll("bo", "totp", "phone")
    expect bank.report(session, bos, "phone").text_at("error") == "not_enrolled"
    expect bank.worths(session).is_empty()
  })
}

test "a removal cancels trust in every session, and adding the same again doesn't restore it" {
  with_bank(bank => {
    totp = bank.enroll("ann", "totp", "phone")
    opened = [bank.open("ann", "laptop"), bank.open("ann", "tablet")]
    for session in opened { bank.pass(session, totp, "phone") }

    (client, path) = each(
      (bank.app, "/users/ann/enrollments/{totp}"),
      (admin(), "/methods/totp"),
      (admin(), "/keys/{bank.verifier_key}"),
    )

    expect client.delete(path).status() == 204
    for session in opened { expect bank.worths(session).is_empty() }

    define_method("totp", "possession", strength: 40, nuisance: 30, shelf_life: 1h)
    _ = bank.app.post("/users/ann/enrollments", `{"method":"totp","device":"phone"}`)
    expect bank.report(opened[0], totp, "phone").status()
      == if path.contains("keys") { 401 } else { 422 }
    for session in opened { expect bank.worths(session).is_empty() }
  })
}

test "two checks that are reported at once are both kept" {
  with_bank(bank => {
    enrolled = [bank.enroll("ann", "password"), bank.enroll("ann", "totp", "phone")]
    session = bank.open("ann", "laptop")
    _ = simulate(
      only: [],
      () => tasks.map_index(2, i => bank.report(session, enrolled[i], "phone")),
    )
    expect bank.worths(session).sorted() == [30, 40]
  })
}
