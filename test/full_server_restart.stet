// Makes room in a built server that was killed while it was full. The same rows can take more
// memory once they've been read back.
import ./built {
  admin_token, check, client, define, entry, fill, hire, kill, save, start, status_of, stop,
}

fn id(n: Int) -> Text { n.zero_pad(100) }

fn main() {
  var server = start(memory: "256M")
  admin = client(admin_token)
  clerk = hire(admin, "de", "clerk")
  define(admin, "t", [("cost", "number", "de"), ("plant", "text", "us"), ("line", "text", "fr")])
  _ = fill(clerk, "t", [10_000, 1_000, 1_000, 100, 1], n => entry(id(n), ""))
  kill(server)
  server = start(memory: "256M")

  check("a clerk's deletion", status_of(clerk, "DELETE", "/types/t/records/{id(0)}"), 204)
  check("an administrator's deletion", status_of(admin, "DELETE", "/types/t/records/{id(1)}"), 204)
  check("emptying a field", save(clerk, "t", [entry(id(2), `"cost":null`)]), 200)
  stop(server)
}
