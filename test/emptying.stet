// Empties fields in a built server that's full of long texts.
import json { Json }
import web
import ./built {
  admin_token, check, client, define, entry, fill, hire, save, start, stop, write_of,
}

data Note { text: Text?, cost: Int? }
data Shown is Json { fields: Note }

fn empty_cost_once(clerk: web.Client, id: Str) -> Int {
  request = web.Request {
    method: "POST",
    headers: [("idempotency-key", "once")],
    body: :bytes("application/json", write_of([entry(id, `"cost":null`)]).into_bytes()),
  }

  :response(response) =
    clerk.send("/types/note/records", request) else panic("the server didn't answer")
  response.status
}

fn main() {
  server = start(memory: "256M")
  admin = client(admin_token)
  clerk = hire(admin, "de", "clerk")
  define(admin, "note", [("text", "text", "de"), ("cost", "number", "de")])
  define(admin, "batch", [
    ("cost", "number", "de"),
    ("plant", "text", "us"),
    ("line", "text", "fr"),
  ])
  check("adding a batch", save(clerk, "batch", [entry("b1", `"cost":1`)]), 200)

  // Each round fills it again, with notes whose ids begin with the round's size.
  text = "x".repeat(4_000)
  var emptied = 0
  for count in [10_000, 100, 1_000, 5_000] {
    _ = fill(clerk, "note", [400, 400, 40, 40, 1], n => {
      entry("{count}-{n}", "\"text\":\"{text}\",\"cost\":{n}")
    })

    if emptied == 0 {
      _ = hire(admin, "us", "clerk")
      check("emptying under a key", empty_cost_once(clerk, "10000-20000"), 200)
      check("its repeat", empty_cost_once(clerk, "10000-20000"), 409)
      nothing_left = entry("b1", `"cost":null,"plant":null,"line":null`)
      check("emptying in unused regions", save(clerk, "batch", [nothing_left]), 200)
    }

    entries = List.filled_by(count, n => entry("10000-{emptied + n}", `"text":null`))
    check("emptying {count} texts", save(clerk, "note", entries), 200)
    for n in emptied..emptied + count {
      note = clerk.get_json<Shown>("/types/note/records/10000-{n}").fields
      if note != Note { text: none, cost: n } { panic("note {n} is wrong") }
    }

    emptied += count
  }

  stop(server)
}
