// Germany's costs by week, month, quarter and year.
import tasks
import server/scenarios { Reply, TestClient, kill, start }
import server/two_worlds
import ./helpers/company { admin, hire, is_refused, save, start_on, with_server }
import ./helpers/reporting { column, cost_by, count, filter_by, report, rows, run, total_cost }

with scenarios

const open = `"kept_in": "us", "read_in": ["de", "fr", "us"]`
const german = `"kept_in": "de", "read_in": ["de"]`

fn allowance(by: Str) -> Text {
  "\{\"read_in\":[\"us\"],\"sum\":[\"cost\"],\"by\":[{by}],\"min_group\":2}"
}

fn by_month() -> Text { allowance(`"made:month"`) }

fn define(allowances: Str, made: Str = open) -> Reply {
  definition = """
    \{"fields": \{
      "made": \{"kind": "date",   {made}},
      "tons": \{"kind": "number", {open}},
      "cost": \{"kind": "number", {german}}},
     "totals": [{allowances}]}
    """
  admin().put("/types/batch", definition)
}

// Returns the German clerk.
fn set_up(allowances: Str, made: Str = open) -> TestClient {
  expect define(allowances, made).status() == 200
  budget = """
    \{"fields": \{"starts": \{"kind": "date", {open}}, "amount": \{"kind": "number", {open}}}}
    """
  expect admin().put("/types/budget", budget).status() == 200

  clerk = hire("de", "clerk")
  saves = [
    save(clerk, "b1", `{"made":"2026-11-30","tons":1,"cost":10}`),
    save(clerk, "b2", `{"made":"2026-11-02","tons":2,"cost":20}`),
    save(clerk, "b3", `{"made":"2026-12-28","tons":3,"cost":40}`),
    save(clerk, "b4", `{"made":"2026-12-31","tons":4,"cost":5}`),
    save(clerk, "b5", `{"made":"2027-01-01","tons":5,"cost":100}`),
    save(clerk, "b6", `{"made":"2027-01-04","tons":6,"cost":200}`),
    save(clerk, "b7", `{"made":null,"tons":7,"cost":null}`),
    save(clerk, "nov", `{"starts":"2026-11-01","amount":25}`, "budget"),
    save(clerk, "dec", `{"starts":"2026-12-01","amount":50}`, "budget"),
  ]
  expect saves.all(reply => reply.status() == 200)
  clerk
}

fn beside_budget(on: Str = `{"starts:month":"batch.made:month"}`) -> Text {
  columns = [column("made:month"), `{"field":"budget.amount"}`, total_cost]
  report(columns, join: "\{\"type\":\"budget\",\"on\":{on}}")
}

const weekly_rows = `[[null,0],["2026-W45",20],["2026-W49",10],["2026-W53",145],["2027-W01",200]]`

test "a period is a column, a total's field or a filter, and is shown as it was written" {
  with_server(() => {
    _ = set_up("")
    analyst = hire("de", "analyst")
    expect rows(analyst, cost_by("made:week")) == weekly_rows
    expect rows(analyst, cost_by("made:year", filter_by("made:week", "=", `"2026-W53"`)))
      == `[["2026",45],["2027",100]]`
    expect rows(analyst, cost_by("made:year", filter_by("made:month", "=", "null"))) == "[[null,0]]"

    filter = filter_by("made:quarter", ">", `"2026-Q4"`)
    reply = run(analyst, report([column("made:month"), `{"field":"batch.made"}`], filter))
    expect reply.json_at("columns") == `["batch.made:month","batch.made"]`
    expect reply.json_at("rows") == `[["2027-01","2027-01-01"],["2027-01","2027-01-04"]]`
    expect reply.json_at("plan.steps.0.filtered_by") == `["batch.made:quarter"]`
    expect reply.json_at("plan.steps.0.fields") == `["batch.made:month","batch.made"]`
    kill()
    start([])
    expect analyst.get("/reports/r").json_at("where.0") == filter
  })
}

test "a join pairs a period only with the same sort of period" {
  with_server(() => {
    _ = set_up("")
    analyst = hire("de", "analyst")
    expect rows(analyst, beside_budget()) == `[["2026-11",25,30],["2026-12",50,45]]`
    expect analyst.get("/reports/r").json_at("join.0.on") == `{"starts:month":"batch.made:month"}`
    for on in [
      `{"starts":"batch.made:month"}`,
      `{"starts:year":"batch.made:month"}`,
      `{"starts:month":"batch.made"}`,
      `{"starts:day":"batch.made:day"}`,
      `{"amount:month":"batch.tons:month"}`,
    ] {
      expect analyst.put("/reports/r", beside_budget(on)).status() == 400
    }
  })
}

test "a period that doesn't exist, or is used as something else, is refused when it's saved" {
  with_server(() => {
    _ = set_up("")
    analyst = hire("us", "analyst")
    for (definition, place) in [
      (report([`{"field":"batch.cost:month"}`]), "columns[0].field"),
      (report([column("made:day")]), "columns[0].field"),
      (report([`{"total":"sum","field":"batch.made:year"}`]), "columns[0]"),
      (report([count], filter_by("made:month", "=", `"2026-13"`)), "where[0].value"),
      (report([count], filter_by("made:month", "=", `"2026-12-01"`)), "where[0].value"),
      (report([count], filter_by("made:week", "=", `"2027-W53"`)), "where[0].value"),
      (report([count], filter_by("made:year", "=", "2026")), "where[0].value"),
      (report([count], filter_by("made:year", "<", "null")), "where[0].value"),
      (report([count], `{"field":"batch.made","op":"=","value":"2026-12"}`), "where[0].value"),
    ] {
      refusal = analyst.put("/reports/r", definition)
      expect refusal.status() == 400 and refusal.text_at("field") == place
    }
  })
}

test "the longest names have room for a period" {
  with_server(() => {
    long = "n".repeat(64)
    fields = "\{\"fields\":\{\"{long}\":\{\"kind\":\"date\",{open}}}}"
    expect admin().put("/types/{long}", fields).status() == 200
    expect save(hire("us", "clerk"), "a", "\{\"{long}\":\"2026-05-05\"}", long).status() == 200
    definition = """
      \{"from": "{long}", "columns": [\{"field": "{long}.{long}:quarter"}],
       "join": [\{"type": "{long}", "as": "b", "on": \{"{long}:quarter": "{long}.{long}:quarter"}}]}
      """
    expect rows(hire("us", "analyst"), definition) == `[["2026-Q2"]]`
  })
}

test "a period is as restricted as its date, and so is what a filter compares it with" {
  with_server(() => {
    _ = set_up("", german)
    american = hire("us", "analyst")
    for definition in [
      cost_by("made:year"),
      report([count], filter_by("made:year", "=", `"2026"`)),
    ] {
      expect is_refused(run(american, definition), "batch.made")
    }

    expect american.get("/reports/r").json_at("where.0") == `{"field":"batch.made:year","op":"="}`
  })
}

fn expect_monthly_figures(american: TestClient) {
  reply = run(american, cost_by("made:month"))
  expect reply.json_at("columns") == `["batch.made:month","sum(batch.cost)"]`
  expect reply.json_at("rows") == `[[null,0],["2026-11",30],["2026-12",45],["2027-01",300]]`
  expect rows(american, cost_by("made:quarter")) == `[[null,0],["2026-Q4",75],["2027-Q1",300]]`
  expect rows(american, cost_by("made:year", filter_by("made:month", ">=", `"2026-12"`)))
    == `[["2026",45],["2027",300]]`
}

test "an allowance by month covers months, quarters and years, before and after a restart" {
  with_server(() => {
    _ = set_up(by_month())
    american = hire("us", "analyst")
    expect_monthly_figures(american)
    kill()
    start([])
    expect american.get("/reports/r/results").json_at("rows") == `[["2026",45],["2027",300]]`
    expect_monthly_figures(american)
    expect rows(american, beside_budget()) == `[["2026-11",25,30],["2026-12",50,45]]`
    expect american.get("/types/batch").json_at("totals.0") == by_month()
  })
}

test "it covers neither weeks nor the date, even on the first of a month" {
  with_server(() => {
    _ = set_up(by_month())
    american = hire("us", "analyst")
    from_december = `{"field":"batch.made","op":">=","value":"2026-12-01"}`
    for definition in [cost_by("made:month", from_december), cost_by("made:week")] {
      expect is_refused(run(american, definition), "batch.cost")
    }

    expect hire("de", "analyst").get("/reports/r/results").json_at("rows") == weekly_rows

    first = `{"total":"min","field":"batch.made:week"}`
    last = `{"total":"max","field":"batch.made:quarter"}`
    expect rows(american, report([first, last])) == `[["2026-W45","2027-Q1"]]`
  })
}

test "small groups go by the allowance's period, even if the report only asks for years" {
  with_server(() => {
    clerk = set_up(by_month())
    expect save(clerk, "b8", `{"made":"2027-02-01","tons":8,"cost":7}`).status() == 200
    american = hire("us", "analyst")
    expect is_refused(run(american, cost_by("made:year")), "batch.cost", "group_too_small")
    expect rows(american, cost_by("made:year", filter_by("made:month", "!=", `"2027-02"`)))
      == `[["2026",75],["2027",300]]`
  })
}

test "an allowance by a period names a date, and names it only once" {
  with_server(() => {
    for by in [
      `"made","made:month"`,
      `"made:month","tons","made"`,
      `"made:month","made:year"`,
      `"made:month","made:month"`,
      `"tons:month"`,
      `"sold:month"`,
      `"made:day"`,
    ] {
      refusal = define(allowance(by))
      expect refusal.status() == 400 and refusal.text_at("field").starts_with("totals[0].by")
    }

    expect define(allowance(each(`"made","made"`, `"tons","made:week"`))).status() == 200
  })
}

fn move(clerk: TestClient, id: Str, date: Str) -> Reply {
  save(clerk, id, "\{\"made\":\"{date}\"}")
}

fn date_of_b1(clerk: TestClient) -> Text {
  clerk.get("/types/batch/records/b1").text_at("fields.made")
}

fn by_month_and_by_week() -> Text { "{by_month()},{allowance(`"made:week"`)}" }

test "a clerk may correct a date only within each of their allowances' periods" {
  with_server(() => {
    _ = set_up(by_month())
    clerk = hire("us", "clerk")
    expect move(clerk, "b1", "2026-11-03").status() == 200
    for refusal in [
      move(clerk, "b1", "2026-12-01"),
      move(clerk, "b1", "2027-11-03"),
      move(clerk, "b7", "2026-11-03"),
      save(clerk, "b1", `{"made":null}`),
    ] {
      expect is_refused(refusal, "batch.made")
    }

    expect date_of_b1(clerk) == "2026-11-03"
    expect save(clerk, "b7", `{"made":null}`).status() == 200

    expect define(by_month_and_by_week()).status() == 200
    expect move(clerk, "b1", "2026-11-08").status() == 200
    expect is_refused(move(clerk, "b1", "2026-11-09"), "batch.made")
    expect is_refused(move(clerk, "b4", "2027-01-01"), "batch.made")

    expect define("{by_month()},{allowance(`"made"`)}").status() == 200
    expect is_refused(move(clerk, "b1", "2026-11-07"), "batch.made")
    expect date_of_b1(clerk) == "2026-11-08"
  })
}

test "a hidden date's period is enough to fix the rest of an allowance's `by`" {
  with_server(() => {
    _ = set_up(`{"read_in":["us"],"by":["made:month","tons"]}`, german)
    expect is_refused(save(hire("us", "clerk"), "b1", `{"tons":2}`), "batch.tons")
  })
}

// A short set-up leaves a race time to try more orders.
fn set_up_only_b1() -> TestClient {
  expect define(by_month()).status() == 200
  clerk = hire("de", "clerk")
  expect move(clerk, "b1", "2026-11-30").status() == 200
  clerk
}

test "a correction that's under way can't leave the week once an allowance goes by weeks" {
  set_time_limit(5m)
  with_server(() => {
    german_clerk = set_up_only_b1()
    clerk = hire("us", "clerk")
    (reply, seen) = simulate(
      only: [],
      () => tasks.all(
        () => move(clerk, "b1", "2026-11-03"),
        () => {
          expect define(by_month_and_by_week()).status() == 200
          date_of_b1(german_clerk)
        },
      ),
    )

    expect date_of_b1(clerk) == seen
    expect (reply.status(), seen) is (200, "2026-11-03") | (403, "2026-11-30")
  })
}

test "a correction can't undo another clerk's move to a different month" {
  set_time_limit(5m)
  with_server(() => {
    german_clerk = set_up_only_b1()
    clerk = hire("us", "clerk")
    statuses = simulate(
      only: [],
      () => tasks.all(
        () => move(clerk, "b1", "2026-11-03").status(),
        () => move(german_clerk, "b1", "2026-12-01").status(),
      ),
    )

    expect statuses is (200 | 403, 200) and date_of_b1(clerk) == "2026-12-01"
  })
}

fn expect_only_months_to_get_out(american: TestClient, french: TestClient) {
  expect_monthly_figures(american)
  for definition in [
    report([column("made:week"), count]),
    report([column("made:month")]),
    report([`{"total":"max","field":"batch.made:month"}`]),
    report([`{"field":"batch.made"}`, count]),
    beside_budget(),
    report([column("made:month"), `{"total":"sum","field":"batch.tons"}`]),
    report([column("made:month"), `{"total":"max","field":"batch.tons"}`]),
    report([column("made:month"), `{"field":"batch.tons"}`, count]),
    report([count], filter_by("made:week", "=", `"2026-W49"`)),
  ] {
    expect is_refused(run(american, definition), "batch.made")
  }

  expect run(american, report([column("made:year"), count])).json_at("rows")
    == `[[null,1],["2026",4],["2027",2]]`
  expect is_refused(french.get("/reports/r/results"), "batch.made")
}

fn with_tons(allowances: Str) -> Text { allowances.replace(`["cost"]`, `["cost","tons"]`) }

test "a hidden date's allowed periods can stand beside allowed totals, and nowhere else" {
  with_server(() => {
    clerk = set_up(by_month(), german)
    (american, french) = (hire("us", "analyst"), hire("fr", "analyst"))
    for date in ["2026-11-30", "2026-11-03"] {
      expect move(clerk, "b1", date).status() == 200
      expect define(by_month(), german).status() == 200
      expect_only_months_to_get_out(american, french)

      expect define(with_tons(by_month()), german).status() == 200
      expect rows(american, report([column("made:month"), `{"total":"sum","field":"batch.tons"}`]))
        == `[[null,7],["2026-11",3],["2026-12",7],["2027-01",11]]`
    }
  })
}

test "a hidden date becomes a period at home, and the plan lists that as an allowed total" {
  with_server(() => {
    _ = set_up(by_month(), german)
    reply = run(hire("us", "analyst"), cost_by("made:month"))
    expect reply.json_at("plan.steps.2.fields") == `["batch.made:month","batch.cost"]`
      and reply.text_at("plan.steps.2.region") == "de"
    expect reply.int_at("plan.transfers.size") == 2
      and reply.text_at("plan.transfers.0.carries") == "verdict"
    expect reply.json_at("plan.transfers.1.allowed_totals") == `["batch.made:month","batch.cost"]`
    expect not reply.contains(`"batch.made"`)
  })
}

test "a hidden period can't be joined on from either side, even if it's a column too" {
  with_server(() => {
    _ = set_up(by_month(), german)
    definition = """
      \{"from": "budget", "join": [\{"type": "batch", "on": \{"made:month": "budget.starts:month"}}],
       "columns": [{each("", "{column("made:month")},")}{count}]}
      """
    expect is_refused(run(hire("us", "analyst"), definition), "batch.made")
  })
}

test "nobody abroad can tell on which day of its month a batch was made" {
  set_time_limit(5m)
  two_worlds.run(with_server, worlds => {
    clerk = set_up(by_month(), german)
    (american, french) = (hire("us", "analyst"), hire("fr", "analyst"))
    american_clerk = hire("us", "clerk")
    _ = worlds.secretly_either(
      owner: clerk,
      outsiders: [american, french, american_clerk],
      () => move(clerk, "b1", "2026-11-30"),
      () => move(clerk, "b1", "2026-11-02"),
    )

    expect is_refused(move(american_clerk, "b1", "2026-11-30"), "batch.made")
    expect_only_months_to_get_out(american, french)
  })
}

// The folders in which the last build without periods saved those batches, less their padding. Its
// allowance is by `made`, with a `min_group` of 1, and the report `old` has a join and a filter.
const old_data = embed "before_periods/"

test "an allowance by a date that was saved earlier covers its periods, and still fixes the day" {
  with_server(() => {
    start_on(old_data)
    analyst = hire("us", "analyst")
    expect admin().get("/types/batch").json_at("totals.0.by") == `["made"]`
    expect analyst.get("/reports/old").json_at("join.0.on") == `{"made":"batch.made"}`
    expect analyst.get("/reports/old/results").json_at("rows")
      == `[["2027-01-01",100],["2027-01-04",200]]`
    expect rows(analyst, cost_by("made:week")) == weekly_rows
    expect is_refused(save(hire("us", "clerk"), "b1", `{"made":"2026-11-03"}`), "batch.made")
  })
}
