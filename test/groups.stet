// Sends the built server the widest type, with as many allowances as fit in its definition, and
// then the largest write and report that have to be checked against them.
import json { Json }
import ./built {
  admin_token, check, client, each_field, entry, hire, put, save, start, status_of, stop,
}

data Results is Json { rows: List<List<Int>> }

const keys = List.filled_by(150, n => "k{n}")
const sums = List.filled_by(50, n => "s{n}")

fn wide_type(allowances: Size) -> Text {
  open = `{"kind":"number","kept_in":"us","read_in":["de","us"]}`
  hidden = `{"kind":"number","kept_in":"de","read_in":["de"]}`
  fields = "{each_field(keys, open)},{each_field(sums, hidden)}"
  allowance = json.object().put("read_in", ["us"]).put("sum", sums).put("by", keys).finish()
  "\{\"fields\":\{{fields}},\"totals\":[{List.filled(allowances, allowance).join(",")}]}"
}

// Record n has n / 3 in each of these fields, so there are three in a group.
fn records(count: Size, names: [Text]) -> List<Text> {
  List.filled_by(count, n => entry("{n}", each_field(names, "{n / 3}")))
}

fn main() {
  server = start()
  admin = client(admin_token)
  (german, american) = (hire(admin, "de", "clerk"), hire(admin, "us", "clerk"))
  analyst = hire(admin, "us", "analyst")
  put(admin, "/types/wide", wide_type(1_400))
  columns = sums.map(name => "\{\"total\":\"sum\",\"field\":\"wide.{name}\"}")
  put(analyst, "/reports/all", "\{\"from\":\"wide\",\"columns\":[{columns.join(",")}]}")
  check("adding records", save(german, "wide", records(249, keys + sums)), 200)

  var again = records(333, keys)
  check("sending their groups again", save(american, "wide", again), 200)
  again[332] = again[332].replace(`"k149":110`, `"k149":0`)
  check("regrouping the last", save(american, "wide", again), 403)

  check("the plan", status_of(analyst, "GET", "/reports/all/plan"), 200)
  if analyst.get_json<Results>("/reports/all/results").rows != [List.filled(50, 3 * 82 * 83 / 2)] {
    panic("the totals are wrong")
  }

  // A refusal takes a scan for every allowance, so all of them would use up a run's CPU time.
  put(admin, "/types/wide", wide_type(20))
  check("deleting a record", status_of(admin, "DELETE", "/types/wide/records/0"), 204)
  check("a small group's total", status_of(analyst, "GET", "/reports/all/results"), 403)
  stop(server)
}
