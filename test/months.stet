// Runs a year's costs by month through the built server, and then the largest write of corrections.
import json { Json }
import time { Date }
import ./built { admin_token, check, client, entry, hire, put, save, start, status_of, stop }

fn batch_type(date_read_in: Str) -> Text {
  """
    \{"fields": \{
      "plant": \{"kind": "text", "kept_in": "us", "read_in": ["de", "us"]},
      "made": \{"kind": "date", "kept_in": "de", "read_in": {date_read_in}},
      "cost": \{"kind": "number", "kept_in": "de", "read_in": ["de"]}},
     "totals": [\{"read_in": ["us"], "sum": ["cost"], "by": ["plant", "made:month"]}]}
    """
}

const cost_by_month = """
  \{"from": "batch",
   "columns": [\{"field": "batch.made:month"}, \{"total": "sum", "field": "batch.cost"}]}
  """

data Results is Json { rows: List<(Text, Int)> }

fn made(n: Int) -> Date {
  Date.of(2026, 1, 1)?.plus_days(n % 365) else panic("it's in 2026")
}

fn batch(n: Int) -> Text {
  entry("b{n}", "\"plant\":\"plant {n % 4}\",\"made\":\"{made(n)}\",\"cost\":{n}")
}

fn correction(n: Int, date: Date) -> Text { entry("b{n}", "\"made\":\"{date}\"") }

fn main() {
  server = start()
  admin = client(admin_token)
  (german, american) = (hire(admin, "de", "clerk"), hire(admin, "us", "clerk"))
  analyst = hire(admin, "us", "analyst")
  put(admin, "/types/batch", batch_type(`["de", "us"]`))
  put(analyst, "/reports/monthly", cost_by_month)

  var expected = List.filled_by(12, month => ("2026-{(month + 1).zero_pad(2)}", 0))
  for first in 0..100_000 by 10_000 {
    records = List.filled_by(10_000, n => batch(first + n))
    check("adding batches", save(german, "batch", records), 200)
    for n in first..first + 10_000 { expected[made(n).month - 1].1 += n }
  }

  var corrections = List.filled_by(10_000, n => correction(n, made(n).with_day(1)))
  check("correcting their days", save(american, "batch", corrections), 200)
  corrections[9_999] = correction(9_999, made(0))
  check("moving the last to January", save(american, "batch", corrections), 403)

  for readers in [`["de", "us"]`, `["de"]`] {
    put(admin, "/types/batch", batch_type(readers))
    if analyst.get_json<Results>("/reports/monthly/results").rows != expected {
      panic("the totals are wrong")
    }
  }

  stop(server)
}
