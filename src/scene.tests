// Helpers for the tests that run the real server on a simulated network, disk and clock.
import server/scenarios { Reply, TestClient, as_user }
import ./main

const admin_token = "the-administrators-token"

pub fn with_server(scene: fn()) {
  scenarios.run(main.main, settings: ["ADMIN_TOKENS=root:{admin_token}"], scene)
}

pub fn admin() -> TestClient {
  as_user("admin").with_header("authorization", "Bearer {admin_token}")
}

// A client that has the key which this reply issued.
pub fn holder_of(issued: Reply) -> TestClient {
  as_user(issued.text_at("name")).with_header("authorization", "Bearer {issued.text_at("token")}")
}
