// Helpers for scenes, which run the real server on a simulated network, disk and clock. Each starts
// at about noon on 2027-03-01, camp time.
import server/scenarios { TestClient, as_user }
import ./fixtures { small_camp_json }
import ./main as program

pub fn engineer() -> TestClient {
  as_user("lina").with_header("authorization", "Bearer [REDACTED]")
}

// Issues the key that this JSON describes, and returns a client that holds it.
pub fn key_holder(holder: Str) -> TestClient {
  reply = engineer().post("/keys", holder)
  expect reply.status() == 201
  as_user(reply.text_at("name")).with_login(reply, token_at: "key")
}

// Runs a scene on a server that has had the small camp's network since 2027-02-01.
pub fn with_small_camp(scene: fn()) {
  scenarios.run(program.main, settings: ["ENGINEER_TOKENS=lina:[REDACTED]"], () => {
    expect engineer().put("/networks/2027-02-01", small_camp_json).status() == 204
    scene()
  })
}
