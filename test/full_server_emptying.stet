// Empties fields in a built server that's full of long texts.
import json { Json }
import ./built { admin_token, check, client, define, entry, fill, hire, save, start, stop }

data Note { text: Text?, cost: Int? }
data Shown is Json { fields: Note }

fn main() {
  server = start(memory: "256M")
  admin = client(admin_token)
  clerk = hire(admin, "de", "clerk")
  define(admin, "note", [("text", "text", "de"), ("cost", "number", "de")])
  define(admin, "batch", [
    ("cost", "number", "de"),
    ("plant", "text", "us"),
    ("line", "text", "fr"),
  ])
  check("adding a batch", save(clerk, "batch", [entry("b1", `"cost":1`)]), 200)

  // Each round fills it again, with notes whose ids begin with the round's size.
  text = "x".repeat(4_000)
  var emptied = 0
  for count in [10_000, 100, 1_000, 5_000] {
    _ = fill(clerk, "note", [400, 400, 40, 40, 1], n => {
      entry("{count}-{n}", "\"text\":\"{text}\",\"cost\":{n}")
    })

    if emptied == 0 {
      _ = hire(admin, "us", "clerk")
      no_cost = entry("10000-20000", `"cost":null`)
      check("emptying under a key", save(clerk, "note", [no_cost], idempotency_key: "once"), 200)
      check("its repeat", save(clerk, "note", [no_cost], idempotency_key: "once"), 409)
      nothing_left = entry("b1", `"cost":null,"plant":null,"line":null`)
      check("emptying in unused regions", save(clerk, "batch", [nothing_left]), 200)
    }

    entries = List.filled_by(count, n => entry("10000-{emptied + n}", `"text":null`))
    check("emptying {count} texts", save(clerk, "note", entries), 200)
    for n in emptied..emptied + count {
      note = clerk.get_json<Shown>("/types/note/records/10000-{n}").fields
      if note != Note { text: none, cost: n } { panic("note {n} is wrong") }
    }

    emptied += count
  }

  stop(server)
}
