// The set-up that the scenes share. They run the real server on a simulated network, disk and
// clock.
import json
import server/scenarios { Reply, TestClient, as_user }
import ../../main

const admin_token = "an-admin-token-for-the-tests"

pub fn with_server(scene: fn()) {
  scenarios.run(main.main, settings: ["REGIONS=de,fr,us", "ADMIN_TOKENS=ada:{admin_token}"], scene)
}

pub fn admin() -> TestClient {
  as_user("ada").with_header("authorization", "Bearer {admin_token}")
}

pub fn hire(region: Str, role: Str) -> TestClient {
  name = "{region}-{role}"
  key = json.object().put("holder", name).put("region", region).put("role", role).finish()
  as_user(name).with_login(admin().post("/keys", key), "token")
}

// The alloy and the cost stay in Germany, the hours stay in France, and the US may have some
// totals, however few batches are in them.
pub const batch_type = """
  \{"fields": \{
    "plant":    \{"kind": "text",    "kept_in": "us", "read_in": ["de", "fr", "us"]},
    "made":     \{"kind": "date",    "kept_in": "us", "read_in": ["de", "fr", "us"]},
    "alloy":    \{"kind": "text",    "kept_in": "de", "read_in": ["de"]},
    "cost":     \{"kind": "number",  "kept_in": "de", "read_in": ["de"]},
    "scrapped": \{"kind": "boolean", "kept_in": "de", "read_in": ["de", "fr"]},
    "hours":    \{"kind": "number",  "kept_in": "fr", "read_in": ["fr"]}},
   "totals": [\{"read_in": ["us"], "sum": ["cost", "hours"], "by": ["plant", "scrapped"],
               "min_group": 1}]}
  """

pub const plant_type = """
  \{"fields": \{
    "name":    \{"kind": "text", "kept_in": "us", "read_in": ["de", "fr", "us"]},
    "country": \{"kind": "text", "kept_in": "us", "read_in": ["de", "fr", "us"]},
    "furnace": \{"kind": "text", "kept_in": "de", "read_in": ["de"]}}}
  """

pub fn define_batch() {
  expect admin().put("/types/batch", batch_type).status() == 200
}

// Sends one write. Each entry is a record's id, and its fields as a JSON object.
pub fn save_all(clerk: TestClient, entries: [(Text, Text)], type_name: Str = "batch") -> Reply {
  records = entries.map(((id, fields)) => "\{\"id\":\"{id}\",\"fields\":{fields}}")
  clerk.post("/types/{type_name}/records", "\{\"records\":[{records.join(",")}]}")
}

pub fn save(clerk: TestClient, id: Str, fields: Str, type_name: Str = "batch") -> Reply {
  save_all(clerk, [(id, fields)], type_name)
}

// Defines a type whose fields are all of one kind, and are kept and read only in Germany.
pub fn define_in_germany(type_name: Str, kind: Str, field_names: [Text]) -> Reply {
  field = "\{\"kind\":\"{kind}\",\"kept_in\":\"de\",\"read_in\":[\"de\"]}"
  fields = field_names.map(name => "\"{name}\":{field}")
  admin().put("/types/{type_name}", "\{\"fields\":\{{fields.join(",")}}}")
}

// Defines a smaller type of batch, which has no allowance, and saves b1.
pub fn set_up_one_batch() {
  definition = """
    \{"fields": \{
      "plant": \{"kind": "text",   "kept_in": "us", "read_in": ["de", "fr", "us"]},
      "cost":  \{"kind": "number", "kept_in": "de", "read_in": ["de"]},
      "made":  \{"kind": "date",   "kept_in": "de", "read_in": ["de"]}}}
    """
  expect admin().put("/types/batch", definition).status() == 200
  expect save(hire("de", "clerk"), "b1", `{"plant":"Ulm","cost":10}`).status() == 200
}

pub fn is_refused(reply: Reply, field: Str, code: Str = "restricted") -> Bool {
  reply.status() == 403 and reply.text_at("error") == code and reply.text_at("field") == field
}

// Restarts the server on the files that an older build saved.
pub fn start_on(old_data: [(Str, [u8])]) {
  scenarios.kill()
  for (file, contents) in old_data { scenarios.write_file("data/{file}", contents) }
  scenarios.start([])
}
