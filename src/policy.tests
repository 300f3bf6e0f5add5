import server/scenarios { anonymous, kill, start }
import ./scene { admin, with_server }

with scenarios

const password = `{"kind":"knowledge","strength":30,"nuisance":20,"shelf_life_seconds":3600}`

test "an administrator defines a method, and it outlasts a crash" {
  with_server(() => {
    expect anonymous().put("/methods/password", password).status() == 401
    expect admin().put("/methods/password", password).status() == 201
    kill()
    start([])
    edited = admin().put("/methods/password", password.replace("30", "35"))
    expect edited.status() == 200 and edited.int_at("strength") == 35
  })
}

test "a method's values have to be in range" {
  with_server(() => {
    for (good, bad) in [("knowledge", "luck"), ("30", "101"), ("20", "0"), ("3600", "0")] {
      expect admin().put("/methods/password", password.replace(good, bad)).status() == 400
    }
  })
}
