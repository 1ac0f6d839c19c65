// Runs the built server on real sockets and files, with the largest write that it accepts and a
// report over 100,000 records. Tests of behavior, races and failures are in src/scenes/.
import io
import json { Json }
import ./built { admin_token, check, client, entry, hire, kill, put, save, start, stop }

const batch_type = """
  \{"fields": \{
    "plant": \{"kind": "text", "kept_in": "us", "read_in": ["de", "us"]},
    "line": \{"kind": "number", "kept_in": "us", "read_in": ["de", "us"]},
    "alloy": \{"kind": "text", "kept_in": "de", "read_in": ["de"]},
    "cost": \{"kind": "number", "kept_in": "de", "read_in": ["de"]},
    "scrapped": \{"kind": "boolean", "kept_in": "de", "read_in": ["de"]}},
   "totals": [\{"read_in": ["us"], "sum": ["cost"], "by": ["plant", "scrapped"]}]}
  """

const cost_by_plant = """
  \{"from": "batch", "where": [\{"field": "batch.scrapped", "op": "=", "value": false}],
   "columns": [\{"field": "batch.plant"}, \{"total": "sum", "field": "batch.cost"}]}
  """

data Results is Json { rows: List<(Text, Int)> }

fn batch(n: Int) -> Text {
  open = "\"plant\":\"plant {n % 4}\",\"line\":{n}"
  entry("b{n}", "{open},\"alloy\":\"secret-alloy\",\"cost\":{n},\"scrapped\":{n % 7 == 0}")
}

fn holds_alloy(folder: Path) -> Bool {
  io.list_names(folder).any(name => io.read("{folder}/{name}").contains("secret-alloy"))
}

fn main() {
  var server = start()
  admin = client(admin_token)
  (clerk, analyst) = (hire(admin, "de", "clerk"), hire(admin, "us", "analyst"))
  put(admin, "/types/batch", batch_type)
  put(analyst, "/reports/cost", cost_by_plant)

  var expected = List.filled_by(4, plant => ("plant {plant}", 0))
  for first in 0..100_000 by 10_000 {
    records = List.filled_by(10_000, n => batch(first + n))
    check("adding batches", save(clerk, "batch", records), 200)
    for n in first..first + 10_000 {
      if n % 7 != 0 { expected[n % 4].1 += n }
    }
  }

  // What was acknowledged is really on the disk.
  kill(server)
  server = start()
  if analyst.get_json<Results>("/reports/cost/results").rows != expected {
    panic("the totals are wrong")
  }

  stop(server)

  if not holds_alloy("data/regions/de") { panic("the alloy isn't in Germany's folder") }
  if holds_alloy("data/regions/us") or holds_alloy("data/catalog") {
    panic("the alloy left Germany")
  }
}
