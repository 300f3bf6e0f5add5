import sha256
import server/scenarios { anonymous, checkpoint, count_writes_containing }
import server/two_worlds
import ./scene { Bank, admin, holder_of, issue_app_key, set_up_bank, with_bank, with_server }

with scenarios

test "a key signs in with its own role, until it's revoked" {
  with_server(() => {
    issued = admin().post(
      "/keys",
      each(`{"name":"shop","role":"app"}`, `{"name":"sms","role":"verifier","methods":["sms"]}`),
    )

    holder = holder_of(issued)
    expect holder.get("/methods").status() == 403
    expect holder.post("/keys", `{"name":"spare","role":"app"}`).status() == 403

    listed = admin().get("/keys")
    expect listed.text_at("keys.0.id") == issued.text_at("id")
    expect not listed.contains(issued.text_at("token"))

    expect admin().delete("/keys/{issued.text_at("id")}").status() == 204
    expect holder.get("/methods").status() == 401
  })
}

test "revoking an app's key leaves the enrollments and sessions that it added" {
  with_bank(bank => {
    _ = bank.sign_up("dee")
    issued = issue_app_key("second")
    second = Bank { ..bank, app: holder_of(issued) }
    (key, session) = (second.enroll("dee", "key", "fob"), second.open("dee", "laptop"))
    expect admin().delete("/keys/{issued.text_at("id")}").status() == 204
    expect second.app.get("/sessions/{session}").status() == 401

    expect bank.list_of("dee").contains(key)
    bank.pass(session, key, "fob")
  })
}

test "a key is for an app, or for a verifier of named methods" {
  with_server(() => {
    for bad in [
      `{"name":"a","role":"admin"}`,
      `{"name":"a","role":"verifier"}`,
      `{"name":"a","role":"app","methods":["sms"]}`,
    ] {
      expect admin().post("/keys", bad).status() == 400
    }
  })
}

test "a token is shown once, and is never logged or saved" {
  with_server(() => {
    since = checkpoint()
    (issuer, body) = (admin().with_header("idempotency-key", "k"), `{"name":"shop","role":"app"}`)
    issued = issuer.post("/keys", body)
    token = issued.text_at("token")
    repeat = issuer.post("/keys", body)
    expect repeat.text_at("error") == "already_done"

    for reply in [repeat, admin().get("/keys"), holder_of(issued).get("/keys")] {
      expect not reply.contains(token) and not reply.contains(codec.hex(sha256.sha256(token)))
    }

    expect since.places_reached(token).is_empty() and count_writes_containing(token) == 0
    expect count_writes_containing(codec.hex(sha256.sha256(token))) > 0
  })
}

test "nobody without a key can tell that a user has asked about an action" {
  two_worlds.run(with_server, worlds => {
    bank = set_up_bank()
    former = issue_app_key("former")
    expect admin().delete("/keys/{former.text_at("id")}").status() == 204
    session = bank.open("ann", "laptop")
    _ = bank.enroll("ann", "password")
    _ = worlds.secretly(
      owner: bank.verifier,
      outsiders: [anonymous(), holder_of(former)],
      () => bank.ask(session, "read-profile"),
    )
  })
}
