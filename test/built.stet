// Starts and calls the built server, for the scripts in this folder.
import exec
import json { Json }
import settings
import system { Setting }
import web

pub const admin_token = "an-admin-token-for-the-script"

data Issued is Json { token: Text }

// Starts the server, and waits until it says that it's ready.
pub fn start(memory: Setting = "2G") -> exec.Child {
  program = settings.program("PROGRAM") else panic("PROGRAM isn't set")
  options = exec.Start {
    output: :pipe,
    error: :inherit,
    overrides: exec.any_environment(),
    settings: [
      exec.EnvVar { name: "STET_MEMORY", value: memory },
      exec.EnvVar { name: "REGIONS", value: "de,us" },
      exec.EnvVar { name: "ADMIN_TOKENS", value: "ada:an-admin-token-for-the-script" },
    ],
  }

  :started(server) = exec.start(program, options) else panic("the server didn't start")
  if Exec.stream(server, :output)?.next() is none { panic("the server didn't start") }
  server
}

pub fn client(token: Str) -> web.Client {
  url = settings.url("URL") else panic("URL isn't set")
  web.Client { site: web.site(url), auth: web.bearer_from_secret(copy token, url), timeout: 60s }
}

pub fn hire(admin: web.Client, region: Str, role: Str) -> web.Client {
  key = json.object().put("holder", role).put("region", region).put("role", role).finish()
  client(admin.post_json<Issued>("/keys", key).token)
}

pub fn put(caller: web.Client, path: Url, body: Str) {
  _ = caller.request(path, web.Request {
    method: "PUT",
    body: :bytes("application/json", copy body.bytes),
  })
}

pub fn status_of(caller: web.Client, method: Str, path: Url, body: Str = "") -> Int {
  request = web.Request { method, body: :bytes("application/json", copy body.bytes) }
  :response(response) = caller.send(path, request) else panic("the server didn't answer")
  response.status
}

pub fn check(what: Str, status: Int, expected: Int) {
  if status != expected { panic("{what} got {status}, and not {expected}") }
}
