// Steps that the scenes share. A scene runs the real server on a simulated network, disk and clock.
import json
import server/scenarios { TestClient, anonymous, as_user }
import ./main

pub fn with_server(scene: fn()) { scenarios.run(main.main, scene) }

fn login_form(name: Str) -> Text {
  json.object().put("name", name).put("password", "{name} password").finish()
}

pub fn log_in(name: Str) -> TestClient {
  as_user(name).with_login(anonymous().post("/login", login_form(name)))
}

pub fn uploader(name: Str) -> TestClient {
  as_user(name).with_login(anonymous().post("/join", login_form(name)))
}

// Returns the new session's id.
pub fn open_session(client: TestClient, name: Str = "a.bin") -> Text {
  client.post("/sessions", json.object().put("name", name).finish()).text_at("id")
}
