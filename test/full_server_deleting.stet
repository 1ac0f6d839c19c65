// Makes room in a built server whose memory is full. A scene can't do this, since it has no limit
// on memory.
import json { Json }
import tasks
import web
import ./built {
  admin_token, check, client, entry, fill, fill_as_administrator, hire, put, save, start, status_of,
  stop,
}

const note_type = """
  \{"fields": \{
    "title": \{"kind": "text", "kept_in": "us", "read_in": ["de", "us"]},
    "text": \{"kind": "text", "kept_in": "de", "read_in": ["de"]}}}
  """

const count_of_drafts = """
  \{"from": "note", "where": [\{"field": "note.title", "op": "=", "value": "draft"}],
   "columns": [\{"total": "count"}]}
  """

data Key { id: Text }
data Keys is Json { keys: List<Key> }

fn note(id: Int) -> Text { entry("{id}", "\"text\":\"{"x".repeat(4_000)}\"") }

fn finds_room(clerk: web.Client) -> Bool {
  for _ in 0..60 {
    if save(clerk, "note", [note(0)]) == 200 { return true }
    _ = tasks.sleep(500ms)  // Deleted rows stay in memory while the log is being rewritten.
  }

  false
}

fn main() {
  server = start(memory: "256M")
  admin = client(admin_token)
  _ = hire(admin, "us", "clerk")
  spare_key = admin.get_json<Keys>("/keys").keys[0].id
  (clerk, analyst) = (hire(admin, "de", "clerk"), hire(admin, "de", "analyst"))
  put(admin, "/types/note", note_type)
  put(admin, "/types/spare", note_type)
  put(analyst, "/reports/drafts", count_of_drafts)
  _ = fill(clerk, "note", [400, 40, 40, 1], note)
  fill_as_administrator(admin)

  // Whatever only takes something away has to work.
  emptied = entry("0", `"title":null,"text":null`)
  narrower = note_type.replace(`["de", "us"]`, `["us"]`)
  check("revoking a key", status_of(admin, "DELETE", "/keys/{spare_key}"), 204)
  check("narrowing a field", status_of(admin, "PUT", "/types/spare", narrower), 200)
  check("deleting a type", status_of(admin, "DELETE", "/types/spare"), 204)
  check("deleting a report", status_of(analyst, "DELETE", "/reports/drafts"), 204)
  check("emptying fields", save(clerk, "note", [emptied]), 200)
  for id in 0..5_000 {
    check("deleting a record", status_of(clerk, "DELETE", "/types/note/records/{id}"), 204)
  }

  if not finds_room(clerk) { panic("deleting records made no room") }
  stop(server)
}
