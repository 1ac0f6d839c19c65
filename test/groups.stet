// Sends the built server the widest type, with as many allowances as fit in its definition, and
// then the largest write and report that have to be checked against them.
import exec
import json { Json }
import web
import ./built { admin_token, check, client, hire, put, start, status_of }

data Record { id: Text, fields: Map<Text, Int> }
data Records is Json { records: List<Record> }
data Results is Json { rows: List<List<Int>> }

const keys = List.filled_by(150, n => "k{n}")
const sums = List.filled_by(50, n => "s{n}")

fn wide_type(allowances: Size) -> Text {
  open = `{"kind":"number","kept_in":"us","read_in":["de","us"]}`
  hidden = `{"kind":"number","kept_in":"de","read_in":["de"]}`
  fields = keys.map(name => "\"{name}\":{open}") + sums.map(name => "\"{name}\":{hidden}")
  allowance = json.object().put("read_in", ["us"]).put("sum", sums).put("by", keys).finish()
  "\{\"fields\":\{{fields.join(",")}},\"totals\":[{List.filled(allowances, allowance).join(",")}]}"
}

// Record n has n / 3 in each of these fields, so there are three in a group.
fn records(count: Size, names: [Text]) -> Records {
  Records {
    records: List.filled_by(count, n => Record {
      id: "{n}",
      fields: Map.of(names, name => (copy name, n / 3)),
    }),
  }
}

fn save(clerk: web.Client, sent: Records) -> Int {
  status_of(clerk, "POST", "/types/wide/records", json.encode(sent))
}

fn main() {
  server = start()
  admin = client(admin_token)
  (german, american) = (hire(admin, "de", "clerk"), hire(admin, "us", "clerk"))
  analyst = hire(admin, "us", "analyst")
  put(admin, "/types/wide", wide_type(1_400))
  columns = sums.map(name => "\{\"total\":\"sum\",\"field\":\"wide.{name}\"}")
  put(analyst, "/reports/all", "\{\"from\":\"wide\",\"columns\":[{columns.join(",")}]}")
  check("adding records", save(german, records(249, keys + sums)), 200)

  var again = records(333, keys)
  check("sending their groups again", save(american, again), 200)
  again.records[332].fields["k149"] = 0
  check("regrouping the last", save(american, again), 403)

  check("the plan", status_of(analyst, "GET", "/reports/all/plan"), 200)
  if analyst.get_json<Results>("/reports/all/results").rows != [List.filled(50, 3 * 82 * 83 / 2)] {
    panic("the totals are wrong")
  }

  // A refusal takes a scan for every allowance, so all of them would use up a run's CPU time.
  put(admin, "/types/wide", wide_type(20))
  check("deleting a record", status_of(admin, "DELETE", "/types/wide/records/0"), 204)
  check("a small group's total", status_of(analyst, "GET", "/reports/all/results"), 403)
  if exec.stop(server, :term, 10s) is not :exited(0) { panic("the server didn't stop cleanly") }
}
