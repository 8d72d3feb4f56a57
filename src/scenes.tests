// Helpers for the tests that run the real server on a simulated network, disk and clock.
import json
import server/scenarios { Reply, TestClient, as_user, checkpoint }
import ./exam { Question }
import ./main

const admin_token = "the-admin-token-of-the-tests"

pub fn with_server(scene: fn()) {
  scenarios.run(main.main, settings: ["ADMIN_TOKEN={admin_token}"], scene)
}

pub fn admin() -> TestClient {
  as_user("admin").with_header("authorization", "Bearer {admin_token}")
}

pub fn create_account(id: Str, role: Str) -> Reply {
  admin().post("/accounts", json.object().put("id", id).put("name", id).put("role", role).finish())
}

pub fn enroll(id: Str, role: Str) -> TestClient { as_user(id).with_login(create_account(id, role)) }

pub fn now() -> Moment { Moment.from_ms(checkpoint().at) }

// The body of a request for an exam that lasts an hour.
pub fn exam_json(id: Str, starts_at: Moment, questions: [Question]) -> Text {
  json.object()
    .put("id", id)
    .put("title", "Mock {id}")
    .put("starts_at", starts_at)
    .put("deadline", starts_at + 1h)
    .put("questions", questions)
    .finish()
}
