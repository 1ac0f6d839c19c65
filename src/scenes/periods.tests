// Germany's costs by week, month, quarter and year.
import server/scenarios { TestClient, kill, start }
import server/two_worlds
import ./helpers/company { admin, hire, is_refused, save, with_server }
import ./helpers/dated_costs {
  allowance, by_month, define, everywhere, move, only_in_germany, set_up, weekly_rows,
}
import ./helpers/reporting { column, cost_by, count, filter_by, report, rows, run, total_cost }

with scenarios

fn beside_budget(on: Str = `{"starts:month":"batch.made:month"}`) -> Text {
  columns = [column("made:month"), `{"field":"budget.amount"}`, total_cost]
  report(columns, join: "\{\"type\":\"budget\",\"on\":{on}}")
}

test "a period is a column, a total's field or a filter, and is shown as it was written" {
  with_server(() => {
    _ = set_up("")
    analyst = hire("de", "analyst")
    expect rows(analyst, cost_by("made:week")) == weekly_rows
    expect rows(analyst, cost_by("made:year", filter_by("made:week", "=", `"2026-W53"`)))
      == `[["2026",45],["2027",100]]`
    expect rows(analyst, cost_by("made:year", filter_by("made:month", "=", "null"))) == "[[null,0]]"

    filter = filter_by("made:quarter", ">", `"2026-Q4"`)
    reply = run(analyst, report([column("made:month"), `{"field":"batch.made"}`], filter))
    expect reply.json_at("columns") == `["batch.made:month","batch.made"]`
    expect reply.json_at("rows") == `[["2027-01","2027-01-01"],["2027-01","2027-01-04"]]`
    expect reply.json_at("plan.steps.0.filtered_by") == `["batch.made:quarter"]`
    expect reply.json_at("plan.steps.0.fields") == `["batch.made:month","batch.made"]`
    kill()
    start([])
    expect analyst.get("/reports/r").json_at("where.0") == filter
  })
}

test "a join pairs a period only with the same sort of period" {
  with_server(() => {
    _ = set_up("")
    analyst = hire("de", "analyst")
    expect rows(analyst, beside_budget()) == `[["2026-11",25,30],["2026-12",50,45]]`
    expect analyst.get("/reports/r").json_at("join.0.on") == `{"starts:month":"batch.made:month"}`
    for on in [
      `{"starts":"batch.made:month"}`,
      `{"starts:year":"batch.made:month"}`,
      `{"starts:month":"batch.made"}`,
      `{"starts:day":"batch.made:day"}`,
      `{"amount:month":"batch.tons:month"}`,
    ] {
      expect analyst.put("/reports/r", beside_budget(on)).status() == 400
    }
  })
}

test "a period that doesn't exist, or is used as something else, is refused when it's saved" {
  with_server(() => {
    _ = set_up("")
    analyst = hire("us", "analyst")
    for (definition, place) in [
      (report([`{"field":"batch.cost:month"}`]), "columns[0].field"),
      (report([column("made:day")]), "columns[0].field"),
      (report([`{"total":"sum","field":"batch.made:year"}`]), "columns[0]"),
      (report([count], filter_by("made:month", "=", `"2026-13"`)), "where[0].value"),
      (report([count], filter_by("made:month", "=", `"2026-12-01"`)), "where[0].value"),
      (report([count], filter_by("made:week", "=", `"2027-W53"`)), "where[0].value"),
      (report([count], filter_by("made:year", "=", "2026")), "where[0].value"),
      (report([count], filter_by("made:year", "<", "null")), "where[0].value"),
      (report([count], `{"field":"batch.made","op":"=","value":"2026-12"}`), "where[0].value"),
    ] {
      refusal = analyst.put("/reports/r", definition)
      expect refusal.status() == 400 and refusal.text_at("field") == place
    }
  })
}

test "the longest names have room for a period" {
  with_server(() => {
    long = "n".repeat(64)
    fields = "\{\"fields\":\{\"{long}\":\{\"kind\":\"date\",{everywhere}}}}"
    expect admin().put("/types/{long}", fields).status() == 200
    expect save(hire("us", "clerk"), "a", "\{\"{long}\":\"2026-05-05\"}", long).status() == 200
    definition = """
      \{"from": "{long}", "columns": [\{"field": "{long}.{long}:quarter"}],
       "join": [\{"type": "{long}", "as": "b", "on": \{"{long}:quarter": "{long}.{long}:quarter"}}]}
      """
    expect rows(hire("us", "analyst"), definition) == `[["2026-Q2"]]`
  })
}

test "a period is as restricted as its date, and so is what a filter compares it with" {
  with_server(() => {
    _ = set_up("", only_in_germany)
    american = hire("us", "analyst")
    for definition in [
      cost_by("made:year"),
      report([count], filter_by("made:year", "=", `"2026"`)),
    ] {
      expect is_refused(run(american, definition), "batch.made")
    }

    expect american.get("/reports/r").json_at("where.0") == `{"field":"batch.made:year","op":"="}`
  })
}

fn expect_monthly_figures(american: TestClient) {
  reply = run(american, cost_by("made:month"))
  expect reply.json_at("columns") == `["batch.made:month","sum(batch.cost)"]`
  expect reply.json_at("rows") == `[[null,0],["2026-11",30],["2026-12",45],["2027-01",300]]`
  expect rows(american, cost_by("made:quarter")) == `[[null,0],["2026-Q4",75],["2027-Q1",300]]`
  expect rows(american, cost_by("made:year", filter_by("made:month", ">=", `"2026-12"`)))
    == `[["2026",45],["2027",300]]`
}

test "an allowance by month covers months, quarters and years, before and after a restart" {
  with_server(() => {
    _ = set_up(by_month())
    american = hire("us", "analyst")
    expect_monthly_figures(american)
    kill()
    start([])
    expect american.get("/reports/r/results").json_at("rows") == `[["2026",45],["2027",300]]`
    expect_monthly_figures(american)
    expect rows(american, beside_budget()) == `[["2026-11",25,30],["2026-12",50,45]]`
    expect american.get("/types/batch").json_at("totals.0") == by_month()
  })
}

test "it covers neither weeks nor the date, even on the first of a month" {
  with_server(() => {
    _ = set_up(by_month())
    american = hire("us", "analyst")
    from_december = `{"field":"batch.made","op":">=","value":"2026-12-01"}`
    for definition in [cost_by("made:month", from_december), cost_by("made:week")] {
      expect is_refused(run(american, definition), "batch.cost")
    }

    expect hire("de", "analyst").get("/reports/r/results").json_at("rows") == weekly_rows

    first = `{"total":"min","field":"batch.made:week"}`
    last = `{"total":"max","field":"batch.made:quarter"}`
    expect rows(american, report([first, last])) == `[["2026-W45","2027-Q1"]]`
  })
}

test "an allowance by a period names a date, and names it only once" {
  with_server(() => {
    for by in [
      `"made","made:month"`,
      `"made:month","tons","made"`,
      `"made:month","made:year"`,
      `"made:month","made:month"`,
      `"tons:month"`,
      `"sold:month"`,
      `"made:day"`,
    ] {
      refusal = define(allowance(by))
      expect refusal.status() == 400 and refusal.text_at("field").starts_with("totals[0].by")
    }

    expect define(allowance(each(`"made","made"`, `"tons","made:week"`))).status() == 200
  })
}

fn expect_only_months_to_get_out(american: TestClient, french: TestClient) {
  expect_monthly_figures(american)
  for definition in [
    report([column("made:week"), count]),
    report([column("made:month")]),
    report([`{"total":"max","field":"batch.made:month"}`]),
    report([`{"field":"batch.made"}`, count]),
    beside_budget(),
    report([column("made:month"), `{"total":"sum","field":"batch.tons"}`]),
    report([column("made:month"), `{"total":"max","field":"batch.tons"}`]),
    report([column("made:month"), `{"field":"batch.tons"}`, count]),
    report([count], filter_by("made:week", "=", `"2026-W49"`)),
  ] {
    expect is_refused(run(american, definition), "batch.made")
  }

  expect run(american, report([column("made:year"), count])).json_at("rows")
    == `[[null,1],["2026",4],["2027",2]]`
  expect is_refused(french.get("/reports/r/results"), "batch.made")
}

fn with_tons(allowances: Str) -> Text { allowances.replace(`["cost"]`, `["cost","tons"]`) }

test "a hidden date's allowed periods can stand beside allowed totals, and nowhere else" {
  with_server(() => {
    clerk = set_up(by_month(), only_in_germany)
    (american, french) = (hire("us", "analyst"), hire("fr", "analyst"))
    for date in ["2026-11-30", "2026-11-03"] {
      expect move(clerk, "b1", date).status() == 200
      expect define(by_month(), only_in_germany).status() == 200
      expect_only_months_to_get_out(american, french)

      expect define(with_tons(by_month()), only_in_germany).status() == 200
      expect rows(american, report([column("made:month"), `{"total":"sum","field":"batch.tons"}`]))
        == `[[null,7],["2026-11",3],["2026-12",7],["2027-01",11]]`
    }
  })
}

test "a hidden date becomes a period at home, and the plan lists that as an allowed total" {
  with_server(() => {
    _ = set_up(by_month(), only_in_germany)
    reply = run(hire("us", "analyst"), cost_by("made:month"))
    expect reply.json_at("plan.steps.2.fields") == `["batch.made:month","batch.cost"]`
      and reply.text_at("plan.steps.2.region") == "de"
    expect reply.int_at("plan.transfers.size") == 2
      and reply.text_at("plan.transfers.0.carries") == "verdict"
    expect reply.json_at("plan.transfers.1.allowed_totals") == `["batch.made:month","batch.cost"]`
    expect not reply.contains(`"batch.made"`)
  })
}

test "a hidden period can't be joined on from either side, even if it's a column too" {
  with_server(() => {
    _ = set_up(by_month(), only_in_germany)
    definition = """
      \{"from": "budget", "join": [\{"type": "batch", "on": \{"made:month": "budget.starts:month"}}],
       "columns": [{each("", "{column("made:month")},")}{count}]}
      """
    expect is_refused(run(hire("us", "analyst"), definition), "batch.made")
  })
}

test "nobody abroad can tell on which day of its month a batch was made" {
  set_time_limit(5m)
  two_worlds.run(with_server, worlds => {
    clerk = set_up(by_month(), only_in_germany)
    (american, french) = (hire("us", "analyst"), hire("fr", "analyst"))
    american_clerk = hire("us", "clerk")
    _ = worlds.secretly_either(
      owner: clerk,
      outsiders: [american, french, american_clerk],
      () => move(clerk, "b1", "2026-11-30"),
      () => move(clerk, "b1", "2026-11-02"),
    )

    expect is_refused(move(american_clerk, "b1", "2026-11-30"), "batch.made")
    expect_only_months_to_get_out(american, french)
  })
}
