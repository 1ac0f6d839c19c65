// The set-up that the scenes share. They run the real server on a simulated network, disk and
// clock.
import json
import server/scenarios { TestClient, as_user }
import ../main

const admin_token = "an-admin-token-for-the-tests"

pub fn with_server(scene: fn()) {
  scenarios.run(main.main, settings: ["REGIONS=de,fr,us", "ADMIN_TOKENS=ada:{admin_token}"], scene)
}

pub fn admin() -> TestClient {
  as_user("ada").with_header("authorization", "Bearer {admin_token}")
}

pub fn hire(region: Str, role: Str) -> TestClient {
  name = "{region}-{role}"
  key = json.object().put("holder", name).put("region", region).put("role", role).finish()
  as_user(name).with_login(admin().post("/keys", key), "token")
}
