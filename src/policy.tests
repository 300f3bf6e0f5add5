import server/scenarios { anonymous, kill, start }
import ./scene { admin, with_bank, with_server }

with scenarios

const password = `{"kind":"knowledge","strength":30,"nuisance":20,"shelf_life_seconds":3600}`

test "an administrator defines a method, and it outlasts a crash" {
  with_server(() => {
    expect anonymous().put("/methods/password", password).status() == 401
    expect admin().put("/methods/password", password).status() == 201
    kill()
    start([])
    edited = admin().put("/methods/password", password.replace("30", "35"))
    expect edited.status() == 200 and edited.int_at("strength") == 35
  })
}

test "a method's values have to be in range" {
  with_server(() => {
    for (good, bad) in [("knowledge", "luck"), ("30", "101"), ("20", "0"), ("3600", "0")] {
      expect admin().put("/methods/password", password.replace(good, bad)).status() == 400
    }
  })
}

fn password_with(fields: Str) -> Text { password.replace("}", ",{fields}}") }

test "a method has both a limit on failures and a lock's length, in range, or neither" {
  with_server(() => {
    for bad in [
      `"max_failures":3`,
      `"lock_seconds":60`,
      `"max_failures":3,"lock_seconds":null`,
      `"max_failures":0,"lock_seconds":60`,
      `"max_failures":101,"lock_seconds":60`,
      `"max_failures":3,"lock_seconds":0`,
      `"max_failures":3,"lock_seconds":31622401`,
    ] {
      expect admin().put("/methods/password", password_with(bad)).status() == 400
    }

    for body in [
      password_with(`"max_failures":1,"lock_seconds":1`),
      password_with(`"max_failures":100,"lock_seconds":31622400`),
      password,
    ] {
      _ = admin().put("/methods/password", body)
      expect admin().get("/methods").json_at("methods.0")
        == body.replace("\{", `{"name":"password",`)
    }
  })
}

test "a method is listed until it's removed" {
  with_server(() => {
    _ = admin().put("/methods/password", password)
    expect admin().get("/methods").text_at("methods.0.name") == "password"
    expect admin().delete("/methods/password").status() == 204
    expect admin().delete("/methods/password").status() == 404
    expect admin().get("/methods").int_at("methods.size") == 0
  })
}

const pay = `{"strength":60,"kinds":2,"needs_confirmation":true,"max_age_seconds":300}`

test "an action is defined, edited and removed" {
  with_server(() => {
    expect admin().put("/actions/pay", pay).status() == 201
    expect admin().put("/actions/pay", pay.replace("60", "70")).status() == 200
    expect admin().get("/actions").int_at("actions.0.strength") == 70
    expect admin().delete("/actions/pay").status() == 204
    expect admin().delete("/actions/pay").status() == 404
  })
}

test "an action shows a confirmation's strength just while it has one" {
  with_server(() => {
    for field in [`,"confirmation_strength":1`, `,"confirmation_strength":100`, ""] {
      body = pay.replace("}", "{field}}")
      _ = admin().put("/actions/pay", body)
      expect admin().get("/actions").json_at("actions.0") == body.replace("\{", `{"name":"pay",`)
    }
  })
}

test "a demand that's misspelled or incomplete is refused, and not read as a weaker one" {
  with_server(() => {
    for bad in [pay.replace("max_age", "maxage"), pay.replace(`"kinds":2,`, ""), "\{}"] {
      expect admin().put("/actions/pay", bad).status() == 400
    }
  })
}

test "a name with a capital gets 404 in a path, and 400 in a body" {
  with_bank(bank => {
    actions = admin().get("/actions").body
    for (path, body) in [("/actions/changePayee", pay), ("/methods/SMS", password)] {
      refusal = admin().put(path, body)
      expect refusal.status() == 404 and refusal.text_at("error") == "not_found"
    }

    expect admin().get("/actions").body == actions
    _ = bank.sign_up("bob")
    expect bank.app.post("/users/bob/enrollments", `{"method":"SMS"}`).status() == 400
  })
}
