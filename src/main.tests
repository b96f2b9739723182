// These tests run the real server on a simulated network, disk and clock.
import json
import server/scenarios { TestClient, anonymous, as_user }

fn with_server(scene: fn()) {
  scenarios.run(main, settings: ["ADMIN_NAME=boss", "ADMIN_PASSWORD=boss password"], scene)
}

fn log_in(name: Str) -> TestClient {
  login = json.object().put("name", name).put("password", "{name} password").finish()
  as_user(name).with_login(anonymous().post("/login", login))
}

test "adding a hotel takes a login and a name" with scenarios {
  with_server(() => {
    boss = log_in("boss")
    expect anonymous().post("/hotels", `{"name":"Astor"}`).status() == 401
    expect boss.post("/hotels", `{"name":" "}`).status() == 400
    expect boss.post("/hotels", `{"name":"Astor"}`).text_at("name") == "Astor"
  })
}
