// Tries to add to a built server whose memory is full, and reads what it already has.
import json { Json }
import web
import ./built {
  admin_token, check, client, define, entry, fill, fill_as_administrator, hire, put, save, start,
  status_of, stop, write_of,
}

const batch_type = """
  \{"fields": \{
    "plant": \{"kind": "text", "kept_in": "us", "read_in": ["de", "fr", "us"]},
    "cost": \{"kind": "number", "kept_in": "de", "read_in": ["de"]},
    "made": \{"kind": "date", "kept_in": "de", "read_in": ["de"]}}}
  """

const count_of_batches = `{"from": "batch", "columns": [{"total": "count"}]}`

data Batch { cost: Int }
data Shown is Json { fields: Batch }
data Results is Json { rows: List<List<Int>> }
data Refusal is Json { error: Text }

fn check_no_room(caller: web.Client, method: Str, path: Url, body: Str) {
  response = built.send(caller, method, path, body)
  check("{method} {Str(path)}", response.status, 507)
  if json.decode<Refusal>(response.body).error != "memory" { panic("the refusal isn't for memory") }
}

fn main() {
  server = start(memory: "256M")
  admin = client(admin_token)
  (clerk, analyst) = (hire(admin, "de", "clerk"), hire(admin, "de", "analyst"))
  put(admin, "/types/batch", batch_type)
  batch = entry("b1", `"plant":"Ulm","cost":10`)
  check("adding a batch", save(clerk, "batch", [batch], idempotency_key: "once"), 200)
  put(analyst, "/reports/count", count_of_batches)

  define(admin, "note", [("text", "text", "de")])
  _ = fill(clerk, "note", [400], n => entry("{n}", "\"text\":\"{"x".repeat(4_000)}\""))
  fill_as_administrator(admin)

  check_no_room(clerk, "POST", "/types/batch/records", write_of([entry("b1", `"cost":11`)]))
  if clerk.get_json<Shown>("/types/batch/records/b1").fields.cost != 10 {
    panic("a refused write was saved")
  }

  // The owner accepts that this isn't a 409, and README.md says so.
  check("repeating a write", save(clerk, "batch", [batch], idempotency_key: "once"), 507)

  check_no_room(analyst, "PUT", "/reports/new", count_of_batches)
  check("reading a refused report", status_of(analyst, "GET", "/reports/new"), 404)
  if analyst.get_json<Results>("/reports/count/results").rows != [[1]] {
    panic("the count is wrong")
  }

  stop(server)
}
