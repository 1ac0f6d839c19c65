// Batches that were made around a new year, and two monthly budgets.
import server/scenarios { Reply, TestClient }
import ./company { admin, hire, save }

pub const everywhere = `"kept_in": "us", "read_in": ["de", "fr", "us"]`

pub const only_in_germany = `"kept_in": "de", "read_in": ["de"]`

pub fn allowance(by: Str) -> Text {
  "\{\"read_in\":[\"us\"],\"sum\":[\"cost\"],\"by\":[{by}],\"min_group\":2}"
}

pub fn by_month() -> Text { allowance(`"made:month"`) }

pub fn define(allowances: Str, made: Str = everywhere) -> Reply {
  definition = """
    \{"fields": \{
      "made": \{"kind": "date",   {made}},
      "tons": \{"kind": "number", {everywhere}},
      "cost": \{"kind": "number", {only_in_germany}}},
     "totals": [{allowances}]}
    """
  admin().put("/types/batch", definition)
}

// Returns the German clerk.
pub fn set_up(allowances: Str, made: Str = everywhere) -> TestClient {
  expect define(allowances, made).status() == 200
  budget = """
    \{"fields": \{"starts": \{"kind": "date", {everywhere}}, "amount": \{"kind": "number", {everywhere}}}}
    """
  expect admin().put("/types/budget", budget).status() == 200

  clerk = hire("de", "clerk")
  saves = [
    save(clerk, "b1", `{"made":"2026-11-30","tons":1,"cost":10}`),
    save(clerk, "b2", `{"made":"2026-11-02","tons":2,"cost":20}`),
    save(clerk, "b3", `{"made":"2026-12-28","tons":3,"cost":40}`),
    save(clerk, "b4", `{"made":"2026-12-31","tons":4,"cost":5}`),
    save(clerk, "b5", `{"made":"2027-01-01","tons":5,"cost":100}`),
    save(clerk, "b6", `{"made":"2027-01-04","tons":6,"cost":200}`),
    save(clerk, "b7", `{"made":null,"tons":7,"cost":null}`),
    save(clerk, "nov", `{"starts":"2026-11-01","amount":25}`, "budget"),
    save(clerk, "dec", `{"starts":"2026-12-01","amount":50}`, "budget"),
  ]
  expect saves.all(reply => reply.status() == 200)
  clerk
}

pub const weekly_rows =
  `[[null,0],["2026-W45",20],["2026-W49",10],["2026-W53",145],["2027-W01",200]]`

pub fn move(clerk: TestClient, id: Str, date: Str) -> Reply {
  save(clerk, id, "\{\"made\":\"{date}\"}")
}
