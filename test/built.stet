// Starts and calls the built server, for the scripts in this folder.
import exec
import json { Json }
import settings
import system { Setting }
import tasks
import web

pub const admin_token = "an-admin-token-for-the-script"

const regions: List<Text> = ["de", "fr", "us"]

data Issued is Json { token: Text }

// Starts the server, and waits until it says that it's ready.
pub fn start(memory: Setting = "2G", folder: Setting = "data") -> exec.Child {
  program = settings.program("PROGRAM") else panic("PROGRAM isn't set")
  options = exec.Start {
    output: :pipe,
    error: :inherit,
    overrides: exec.any_environment(),
    settings: [
      exec.EnvVar { name: "STET_MEMORY", value: memory },
      exec.EnvVar { name: "DATA", value: folder },
      exec.EnvVar { name: "REGIONS", value: "de,fr,us" },
      exec.EnvVar { name: "ADMIN_TOKENS", value: "ada:an-admin-token-for-the-script" },
    ],
  }

  :started(server) = exec.start(program, options) else panic("the server didn't start")
  if Exec.stream(server, :output)?.next() is none { panic("the server didn't start") }
  server
}

pub fn client(token: Str) -> web.Client {
  url = settings.url("URL") else panic("URL isn't set")
  web.Client { site: web.site(url), auth: web.bearer_from_secret(copy token, url), timeout: 60s }
}

pub fn hire(admin: web.Client, region: Str, role: Str) -> web.Client {
  key = json.object().put("holder", role).put("region", region).put("role", role).finish()
  client(admin.post_json<Issued>("/keys", key).token)
}

pub fn put(caller: web.Client, path: Url, body: Str) {
  _ = caller.request(path, web.Request {
    method: "PUT",
    body: :bytes("application/json", copy body.bytes),
  })
}

pub fn send(
  caller: web.Client,
  method: Str,
  path: Url,
  body: Str,
  idempotency_key: Str? = none,
) -> web.Response {
  var headers = List<(Str, Str)>()
  if idempotency_key is some(key) { headers.push(("idempotency-key", key)) }
  request = web.Request { method, headers, body: :bytes("application/json", copy body.bytes) }
  :response(response) = caller.send(path, request) else panic("the server didn't answer")
  response
}

pub fn status_of(caller: web.Client, method: Str, path: Url, body: Str = "") -> Int {
  send(caller, method, path, body).status
}

pub fn check(what: Str, status: Int, expected: Int) {
  if status != expected { panic("{what} got {status}, and not {expected}") }
}

pub fn stop(take server: exec.Child, time_limit: Duration = 10s) {
  if exec.stop(server, :term, time_limit) is not :exited(0) {
    panic("the server didn't stop cleanly")
  }
}

pub fn kill(take server: exec.Child) { _ = exec.stop(server, :kill, 0s) }

// Defines a type that every region may read. Each field is a name, a kind and where it's kept.
pub fn define(admin: web.Client, type_name: Str, fields: [(Text, Text, Text)]) {
  var defined = json.object()
  for (name, kind, home) in fields {
    field = json.object().put("kind", kind).put("kept_in", home).put("read_in", regions)
    defined = defined.object(name, field)
  }

  put(admin, "/types/{type_name}", json.object().object("fields", defined).finish())
}

// One record of a write. `fields` is the members of a JSON object, without its braces.
pub fn entry(id: Str, fields: Str) -> Text { "\{\"id\":\"{id}\",\"fields\":\{{fields}}}" }

// Gives each of these fields the same JSON value.
pub fn each_field(names: [Text], value: Str) -> Text {
  names.map(name => "\"{name}\":{value}").join(",")
}

pub fn write_of(entries: [Text]) -> Text { "\{\"records\":[{entries.join(",")}]}" }

pub fn save(
  clerk: web.Client,
  type_name: Str,
  entries: [Text],
  idempotency_key: Str? = none,
) -> Int {
  send(clerk, "POST", "/types/{type_name}/records", write_of(entries), idempotency_key).status
}

// Adds records in writes of each size, until one is refused for memory. Returns how many it added.
pub fn fill(clerk: web.Client, type_name: Str, sizes: [Size], entry_at: fn(Int) -> Text) -> Int {
  var saved = 0
  for size in sizes {
    loop {
      status = save(clerk, type_name, List.filled_by(size, n => entry_at(saved + n)))
      if status == 507 { break }
      check("adding records", status, 200)
      saved += size
    }

    _ = tasks.sleep(500ms)  // The store frees some memory when it has rewritten its log.
  }

  saved
}

// Takes the memory that's kept for administrators, by defining types.
pub fn fill_as_administrator(admin: web.Client) {
  field = `{"kind": "text", "kept_in": "de", "read_in": ["de"]}`
  fields = each_field(List.filled_by(200, n => n.zero_pad(64)), field)
  var defined = 0
  loop {
    status = status_of(admin, "PUT", "/types/ballast-{defined}", "\{\"fields\": \{{fields}}}")
    if status == 507 { return }
    check("defining a type", status, 200)
    defined += 1
  }
}
