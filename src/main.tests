// These tests find every route by themselves, including any that's added later.
import server/access_test { Customer }
import server/request_search
import server/scenarios { anonymous }
import ./scene { admin, set_up_bank, with_server }

with scenarios

// Takes a user through each stage of an elevation, so that every route has been seen to work.
fn set_up(name: Str) -> Customer {
  bank = set_up_bank()
  (password, face) = (bank.enroll(name, "password"), bank.enroll(name, "face", "phone"))
  session = bank.open(name, "laptop")
  _ = bank.report_failure(session, password, "laptop")
  _ = bank.lift_lock(name, password)
  bank.pass(session, password, "laptop")
  _ = bank.ask(session, "read-profile")
  _ = bank.ask(session, "payee")

  elevation = bank.ask(session, "payee").text_at("elevation")
  _ = bank.verifier.get("/elevations/{elevation}")
  bank.pass(session, face, "phone", confirms: elevation)
  _ = bank.grant(elevation)
  expect bank.rename(name, "phone", "pixel") == "done"
  expect bank.redeem(elevation, session, "payee") == "done"

  Customer { people: [admin(), bank.app, bank.verifier] }
}

test "no sequence of requests breaks a rule, panics or gets a 500" (seed: request_search.Seed) {
  set_time_limit(120s)
  request_search.run(with_server, seed, set_up)
}

fn role_for(method: Str, pattern: Str) -> Str {
  if ["/methods", "/actions", "/keys"].any(prefix => pattern.starts_with(prefix)) { return "admin" }
  is_for_verifier = pattern.ends_with("/checks")
    or pattern.ends_with("/failures")
    or (method == "GET" and pattern == "/elevations/:id")
  if is_for_verifier { "verifier" } else { "app" }
}

test "each route serves one role, and nobody without a real credential" {
  with_server(() => {
    bank = set_up_bank()
    forger = anonymous().with_header("authorization", "Bearer [REDACTED]")
    for (method, pattern) in scenarios.served_routes() {
      if pattern == "/healthz" { continue }
      path = scenarios.fill_in_path(pattern, ["x"])[0]
      for stranger in [anonymous(), forger] {
        expect stranger.call(method, path, "").status() == 401
      }

      for client in [admin(), bank.app, bank.verifier] {
        is_refused = client.call(method, path, "").status() == 403
        expect is_refused == (client.name != role_for(method, pattern))
      }
    }
  })
}
