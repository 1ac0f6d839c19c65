// Runs a year's costs by month through the built server, and then the largest write of corrections.
import exec
import json { Json }
import time { Date }
import web
import ./built { admin_token, check, client, hire, put, start, status_of }

fn batch_type(date_read_in: Str) -> Text {
  """
    \{"fields": \{
      "plant": \{"kind": "text", "kept_in": "us", "read_in": ["de", "us"]},
      "made": \{"kind": "date", "kept_in": "de", "read_in": {date_read_in}},
      "cost": \{"kind": "number", "kept_in": "de", "read_in": ["de"]}},
     "totals": [\{"read_in": ["us"], "sum": ["cost"], "by": ["plant", "made:month"]}]}
    """
}

const cost_by_month = """
  \{"from": "batch",
   "columns": [\{"field": "batch.made:month"}, \{"total": "sum", "field": "batch.cost"}]}
  """

data Fields { plant: Text? = none, made: Date, cost: Int? = none }
data Record { id: Text, fields: Fields }
data Records is Json { records: List<Record> }
data Results is Json { rows: List<(Text, Int)> }

fn made(n: Int) -> Date {
  Date.of(2026, 1, 1)?.plus_days(n % 365) else panic("it's in 2026")
}

fn batch(n: Int) -> Record {
  Record { id: "b{n}", fields: Fields { plant: "plant {n % 4}", made: made(n), cost: n } }
}

fn save(clerk: web.Client, records: List<Record>) -> Int {
  status_of(clerk, "POST", "/types/batch/records", json.encode(Records { records }))
}

fn main() {
  server = start()
  admin = client(admin_token)
  (german, american) = (hire(admin, "de", "clerk"), hire(admin, "us", "clerk"))
  analyst = hire(admin, "us", "analyst")
  put(admin, "/types/batch", batch_type(`["de", "us"]`))
  put(analyst, "/reports/monthly", cost_by_month)

  var expected = List.filled_by(12, month => ("2026-{(month + 1).zero_pad(2)}", 0))
  for first in 0..100_000 by 10_000 {
    records = List.filled_by(10_000, n => batch(first + n))
    check("adding batches", save(german, records), 200)
    for n in first..first + 10_000 { expected[made(n).month - 1].1 += n }
  }

  var corrections =
    List.filled_by(10_000, n => Record { id: "b{n}", fields: Fields { made: made(n).with_day(1) } })
  check("correcting their days", save(american, corrections), 200)
  corrections[9_999].fields.made = made(0)
  check("moving the last to January", save(american, corrections), 403)

  for readers in [`["de", "us"]`, `["de"]`] {
    put(admin, "/types/batch", batch_type(readers))
    if analyst.get_json<Results>("/reports/monthly/results").rows != expected {
      panic("the totals are wrong")
    }
  }

  if exec.stop(server, :term, 10s) is not :exited(0) { panic("the server didn't stop cleanly") }
}
