// Runs reports on the longest ids through the built server, and then saves many of the largest
// filters on ids.
import json { Json }
import web
import ./built { admin_token, check, client, entry, hire, put, save, start, status_of, stop }

const batch_type = `{"fields":{"after":{"kind":"text","kept_in":"de","read_in":["de","us"]}}}`

const pairs = """
  \{"from": "batch", "join": [\{"type": "batch", "as": "b", "on": \{"@id": "batch.after"}}],
   "columns": [\{"field": "batch.@id"}, \{"field": "b.@id"}]}
  """

data Results is Json { rows: List<(Text, Text)> }

fn id(n: Int) -> Text { n.zero_pad(100) }

fn batch(n: Int) -> Text { entry(id(n), "\"after\":\"{id(n + 1)}\"") }

fn with_largest_filters(report: Str) -> Text {
  filter = "\{\"field\": \"batch.@id\", \"op\": \"<\", \"value\": \"{"x".repeat(4_000)}\"}"
  report.replace(`"columns"`, "\"where\": [{List.filled(50, filter).join(",")}], \"columns\"")
}

fn main() {
  server = start()
  admin = client(admin_token)
  (clerk, analyst) = (hire(admin, "de", "clerk"), hire(admin, "us", "analyst"))
  put(admin, "/types/batch", batch_type)
  for first in 0..100_000 by 5_000 {
    entries = List.filled_by(5_000, n => batch(first + n))
    check("adding batches", save(clerk, "batch", entries), 200)
  }

  report = with_largest_filters(pairs)
  put(analyst, "/reports/pairs", report)
  expected = List.filled_by(99_999, n => (id(n), id(n + 1)))
  reply = analyst.request("/reports/pairs/results", web.Request { max_body: 32 << 20 })
  if json.decode<Results>(reply.body).rows != expected { panic("the rows are wrong") }

  // Together these are more than one request has the memory to copy.
  for n in 0..1_500 { put(analyst, "/reports/r{n}", report) }
  put(admin, "/types/unused", batch_type)
  check("deleting another type", status_of(admin, "DELETE", "/types/unused"), 204)

  stop(server, time_limit: 60s)
}
