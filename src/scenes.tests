// Helpers for the tests that run the real server beside an empty database, on a simulated network
// and clock. A scene begins on Monday 2027-03-01, at 09:00.
import json
import server/db { Schema }
import server/scenarios { Reply, TestClient, anonymous, as_user }
import server/test_db
import ./database
import ./main

pub const password: Str = "a password for tests"

pub fn with_server(scene: fn()) {
  settings = ["ADMIN_EMAIL=admin@example.com", "ADMIN_PASSWORD={password}"]
  test_db.run(main.main, database.Migrations.steps, settings: settings.map(it => it[..]), scene)
}

pub fn try_login(name: Str, typed: Str = password) -> Reply {
  body = json.object().put("name", "{name}@example.com").put("password", typed).finish()
  anonymous().post("/login", body)
}

pub fn log_in(name: Str) -> TestClient { as_user(name).with_login(try_login(name)) }

// The JSON of a plan for the night that begins on `day`.
pub fn plan_on(day: Str, line: Str = "Up Main") -> Text {
  json.object()
    .put("line", line)
    .put("from_mileage", "12m 40ch")
    .put("to_mileage", "14m 05ch")
    .put("starts_at", "{day}T01:00:00Z")
    .put("ends_at", "{day}T05:30:00Z")
    .finish()
}
