// Helpers for the tests that run the real server on a simulated network, disk and clock.
import json
import server/scenarios { Reply, TestClient, anonymous, as_user }
import ./main

pub fn with_server(scene: fn()) {
  scenarios.run(main.main, settings: ["ADMIN_NAME=boss", "ADMIN_PASSWORD=boss password"], scene)
}

pub fn try_log_in(name: Str) -> Reply {
  login = json.object().put("name", name).put("password", "{name} password").finish()
  anonymous().post("/login", login)
}

pub fn log_in(name: Str) -> TestClient { as_user(name).with_login(try_log_in(name)) }

pub fn add_hotel(boss: TestClient, name: Str) -> Text {
  boss.post("/hotels", json.object().put("name", name).finish()).text_at("id")
}

pub fn add_account(by: TestClient, name: Str, kind: Str, hotel: Text? = none) -> Reply {
  fields = json.object().put("name", name).put("password", "{name} password").put("kind", kind)
  by.post("/accounts", fields.put("hotel", hotel).finish())
}
