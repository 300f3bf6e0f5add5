import server/scenarios
import ./scene { admin, holder_of, with_server }

with scenarios

test "a key signs in with its own role, until it's revoked" {
  with_server(() => {
    issued = admin().post(
      "/keys",
      each(`{"name":"shop","role":"app"}`, `{"name":"sms","role":"verifier","methods":["sms"]}`),
    )

    holder = holder_of(issued)
    expect holder.get("/methods").status() == 403
    expect holder.post("/keys", `{"name":"spare","role":"app"}`).status() == 403

    listed = admin().get("/keys")
    expect listed.text_at("keys.0.id") == issued.text_at("id")
    expect not listed.contains(issued.text_at("token"))

    expect admin().delete("/keys/{issued.text_at("id")}").status() == 204
    expect holder.get("/methods").status() == 401
  })
}

test "a key is for an app, or for a verifier of named methods" {
  with_server(() => {
    for bad in [
      `{"name":"a","role":"admin"}`,
      `{"name":"a","role":"verifier"}`,
      `{"name":"a","role":"app","methods":["sms"]}`,
    ] {
      expect admin().post("/keys", bad).status() == 400
    }
  })
}
