// Helpers for the tests that run the real server on a simulated network, disk and clock.
import json { Json }
import server/scenarios { Reply, TestClient, as_user }
import ./main

const admin_token = "the-administrators-token"

pub fn with_server(scene: fn()) {
  scenarios.run(main.main, settings: ["ADMIN_TOKENS=root:{admin_token}"], scene)
}

pub fn admin() -> TestClient {
  as_user("admin").with_header("authorization", "Bearer {admin_token}")
}

pub fn issue_app_key(name: Str) -> Reply {
  admin().post("/keys", json.object().put("name", name).put("role", "app").finish())
}

pub fn issue_verifier_key(name: Str, methods: [Text]) -> Reply {
  body = json.object().put("name", name).put("role", "verifier").put("methods", methods)
  admin().post("/keys", body.finish())
}

// A client that has the key which this reply issued.
pub fn holder_of(issued: Reply) -> TestClient {
  as_user(issued.text_at("name")).with_header("authorization", "Bearer {issued.text_at("token")}")
}

// `locks` is after how many failures, and for how long.
pub fn define_method(
  name: Str,
  kind: Str,
  strength: Int,
  nuisance: Int,
  shelf_life: Duration,
  locks: (Int, Duration)? = none,
) {
  body = json.object()
    .put("kind", kind)
    .put("strength", strength)
    .put("nuisance", nuisance)
    .put("shelf_life_seconds", shelf_life.seconds())
    .put("max_failures", locks.map(((limit, _)) => limit))
    .put("lock_seconds", locks.map(((_, length)) => length.seconds()))
  expect admin().put("/methods/{name}", body.finish()).status() is 200 | 201
}

pub fn define_action(name: Str, demand: Str) {
  expect admin().put("/actions/{name}", demand).status() is 200 | 201
}

// The bank's methods. None of them locks unless a test says so.
pub table UsualMethod | kind: Str    | strength: Int | nuisance: Int | shelf_life: Duration {
  password            | "knowledge"  | 30            | 20            | 8h
  sms                 | "possession" | 40            | 15            | 1h
  totp                | "possession" | 40            | 30            | 1h
  key                 | "possession" | 60            | 40            | 1h
  face                | "inherence"  | 40            | 5             | 20m
}

pub fn define_usual(method: UsualMethod, locks: (Int, Duration)? = none) {
  define_method(
    method.name, method.kind, method.strength, method.nuisance, method.shelf_life, locks,
  )
}

// `payee` is the action that README.md calls change-payee.
pub fn define_usual_actions() {
  define_action("read-profile", `{"strength":20,"kinds":1,"needs_confirmation":false}`)
  define_action("export", `{"strength":70,"kinds":2,"needs_confirmation":false}`)
  define_action("payee", `{"strength":70,"kinds":2,"needs_confirmation":true}`)
  define_action("vault", `{"strength":70,"kinds":3,"needs_confirmation":false}`)
  define_action(
    "show-card",
    `{"strength":70,"kinds":2,"needs_confirmation":false,"max_age_seconds":900}`,
  )
}

// A server with a bank's policy, its app, and a verifier of all its methods.
pub data Bank { app: TestClient, verifier: TestClient, verifier_key: Text }

pub fn with_bank(scene: fn(Bank)) { with_server(() => scene(set_up_bank())) }

pub fn set_up_bank() -> Bank {
  for method in UsualMethod.all { define_usual(method) }
  define_usual_actions()

  app = issue_app_key("app")
  verifier = issue_verifier_key("verifier", UsualMethod.all.map(method => copy method.name))
  Bank { app: holder_of(app), verifier: holder_of(verifier), verifier_key: verifier.text_at("id") }
}

// The bank as it is with a new verifier of these methods.
pub fn Bank.with_vendor(self, name: Str, methods: [Text]) -> Bank {
  issued = issue_verifier_key(name, methods)
  Bank { app: @app, verifier: holder_of(issued), verifier_key: issued.text_at("id") }
}

// A user, with the ids of the two enrollments that everyone starts with.
pub data User { name: Text, password: Text, totp: Text }

// Enrolls the user in `password` with no device, and in `totp` on `phone`.
pub fn Bank.sign_up(self, name: Str) -> User {
  User { name, password: @enroll(name, "password"), totp: @enroll(name, "totp", "phone") }
}

// Opens a session, and passes the user's password on its device. Returns the session's id.
pub fn Bank.sign_in(self, user: User, device: Str) -> Text {
  session = @open(user.name, device)
  @pass(session, user.password, device)
  session
}

// Ann's enrollments, and her two sessions, in each of which she has typed her password.
pub data Ann { password: Text, totp: Text, sms: Text, key: Text, laptop: Text, tablet: Text }

// A bank whose customer has several ways to prove who she is.
pub fn with_ann(scene: fn(Bank, Ann)) {
  with_bank(bank => {
    define_usual(:sms, locks: (3, 5m))
    define_usual(:totp, locks: (2, 10m))
    ann = bank.sign_up("ann")
    scene(bank, Ann {
      password: ann.password,
      totp: ann.totp,
      sms: bank.enroll("ann", "sms", "phone"),
      key: bank.enroll("ann", "key", "fob"),
      laptop: bank.sign_in(ann, "laptop"),
      tablet: bank.sign_in(ann, "tablet"),
    })
  })
}

// Returns the enrollment's id.
pub fn Bank.enroll(self, user: Str, method: Str, device: Str? = none) -> Text {
  body = json.object().put("method", method).put("device", device).finish()
  @app.post("/users/{user}/enrollments", body).text_at("id")
}

pub fn Bank.try_to_open(self, user: Str, device: Str = "laptop") -> Reply {
  @app.post("/sessions", json.object().put("user", user).put("device", device).finish())
}

pub fn Bank.open_for(self, user: Str, device: Str, lifetime: Duration) -> Reply {
  body = json.object().put("user", user).put("device", device)
  @app.post("/sessions", body.put("lifetime_seconds", lifetime.seconds()).finish())
}

// Returns the session's id.
pub fn Bank.open(self, user: Str, device: Str) -> Text { @try_to_open(user, device).text_at("id") }

pub fn Bank.report(
  self,
  session: Str,
  enrollment: Str,
  device: Str,
  confirms: Str? = none,
) -> Reply {
  body = json.object().put("enrollment", enrollment).put("device", device).put("confirms", confirms)
  @verifier.post("/sessions/{session}/checks", body.finish())
}

pub fn Bank.pass(self, session: Str, enrollment: Str, device: Str, confirms: Str? = none) {
  expect @report(session, enrollment, device, confirms).status() == 204
}

pub fn Bank.report_failure(self, session: Str, enrollment: Str, device: Str) -> Reply {
  body = json.object().put("enrollment", enrollment).put("device", device)
  @verifier.post("/sessions/{session}/failures", body.finish())
}

pub fn is_conflict(reply: Reply, code: Str) -> Bool {
  reply.status() == 409 and reply.text_at("error") == code
}

// The user's list of enrollments, as the JSON that was sent.
pub fn Bank.list_of(self, user: Str) -> Text { @app.get("/users/{user}/enrollments").body }

// What a reply shows of an enrollment's failures.
pub data Tally is Json { failures: Int, locked_until: Moment? = none }

pub fn tally_in(reply: Reply) -> Tally { json.decode<Tally>(reply.body) }

// The tally that the list of a user's enrollments shows for one of them.
pub fn Bank.tally(self, user: Str, enrollment: Str) -> Tally {
  list = @app.get("/users/{user}/enrollments")
  ids = List.filled_by(list.int_at("enrollments.size"), i => list.text_at("enrollments.{i}.id"))
  at = ids.find(enrollment) else panic("it isn't listed")
  json.decode<Tally>(list.json_at("enrollments.{at}"))
}

// Reports failures until one locks the enrollment, and returns when the lock ends.
pub fn Bank.lock(self, session: Str, enrollment: Str, device: Str) -> Moment {
  for _ in 0..100 {
    if tally_in(@report_failure(session, enrollment, device)).locked_until is some(end) {
      return end
    }
  }

  panic("it never locks")
}

pub fn Bank.lift_lock(self, user: Str, enrollment: Str) -> Reply {
  @app.delete("/users/{user}/enrollments/{enrollment}/lock")
}

// Returns "done", or the error's code.
pub fn Bank.rename(self, user: Str, device: Str, to: Str) -> Text {
  body = json.object().put("to", to).finish()
  outcome_of(@app.post("/users/{user}/devices/{device}/rename", body))
}

// What each of the session's checks is worth now.
pub fn Bank.worths(self, session: Str) -> List<Int> {
  reply = @app.get("/sessions/{session}")
  List.filled_by(reply.int_at("checks.size"), i => reply.int_at("checks.{i}.worth"))
}

pub const usual_details = `{"to":"DE02","limit":500}`

pub fn Bank.ask(self, session: Str, action: Str, details: Str = usual_details) -> Reply {
  body = "\{\"action\":{json.quote(action)},\"details\":{details}}"
  @app.post("/sessions/{session}/elevations", body)
}

pub fn Bank.grant(self, elevation: Str) -> Reply { @app.post("/elevations/{elevation}/grant", "") }

// What a user can't use now.
pub data Missing is Json { devices: List<Text> = [], enrollments: List<Text> = [] }

pub fn Bank.ask_without(self, session: Str, action: Str, missing: Missing) -> Reply {
  body = "\{\"action\":\"{action}\",\"details\":{usual_details},\"without\":{json.encode(missing)}}"
  @app.post("/sessions/{session}/elevations", body)
}

pub fn Bank.grant_without(self, elevation: Str, missing: Missing) -> Reply {
  @app.post("/elevations/{elevation}/grant", json.object().put("without", missing).finish())
}

// The checks that an answer asks for, or else its decision.
pub fn asked(answer: Reply) -> Text {
  if answer.text_at("decision") != "step_up" { return answer.text_at("decision") }
  List
    .filled_by(answer.int_at("checks.size"), i => {
      "{answer.text_at("checks.{i}.method")} on {answer.text_at("checks.{i}.device")}"
    })
    .join(", ")
}

data Blocked is Json { decision: Text, retry_at: Moment? }

// When a blocked answer says to try again, if it does.
pub fn retry_at(answer: Reply) -> Moment? {
  blocked = json.decode<Blocked>(answer.body)
  expect blocked.decision == "blocked"
  blocked.retry_at
}

pub fn Bank.try_to_redeem(
  self,
  elevation: Str,
  session: Str,
  action: Str,
  details: Str = usual_details,
) -> Reply {
  body = "\{\"session\":\"{session}\",\"action\":\"{action}\",\"details\":{details}}"
  @app.post("/elevations/{elevation}/redeem", body)
}

// Returns "done", or the error's code.
pub fn Bank.redeem(
  self,
  elevation: Str,
  session: Str,
  action: Str,
  details: Str = usual_details,
) -> Text {
  outcome_of(@try_to_redeem(elevation, session, action, details))
}

fn outcome_of(reply: Reply) -> Text {
  match reply.end {
    :status(204) => "done"
    :status(_) => reply.text_at("error")
    else => "no reply"
  }
}
