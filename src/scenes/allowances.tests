// The ways in which README.md says that an allowance lets out single values. The owner accepts
// them, so if one of these scenes changes, change those words too.
import server/scenarios
import ./helpers/company { admin, batch_type, define_batch, hire, save, with_server }
import ./helpers/reporting { cost_by, count, count_where, filter_by, report, rows, total_cost }

with scenarios

fn save_batches() {
  define_batch()
  german = hire("de", "clerk")
  saves = [
    save(german, "b1", `{"plant":"Ulm","alloy":"X-17","cost":10.25,"scrapped":false}`),
    save(german, "b2", `{"plant":"Ulm","alloy":"Y-2","cost":4,"scrapped":true}`),
    save(german, "b3", `{"plant":"Ulm","alloy":"Y-2","cost":7,"scrapped":false}`),
  ]
  expect saves.all(reply => reply.status() == 200)
}

test "another region's clerk can give each record a group of its own" {
  with_server(() => {
    save_batches()
    (clerk, analyst) = (hire("fr", "clerk"), hire("us", "analyst"))
    expect rows(analyst, cost_by("plant")) == `[["Ulm",21.25]]`

    for id in ["b1", "b2", "b3"] {
      expect save(clerk, id, "\{\"plant\":\"{id}\"}").status() == 200
    }

    expect rows(analyst, cost_by("plant")) == `[["b1",10.25],["b2",4],["b3",7]]`
    scrapped = `{"field":"batch.scrapped","op":"=","value":true}`
    expect rows(analyst, cost_by("plant", scrapped)) == `[["b2",4]]`
  })
}

test "totals from before and after a deletion give that record's value, even with no `by`" {
  with_server(() => {
    save_batches()
    expect admin().put("/types/batch", batch_type.replace(`["plant", "scrapped"]`, "[]")).status()
      == 200
    (analyst, cost) = (hire("us", "analyst"), report([total_cost]))
    expect rows(analyst, cost) == "[[21.25]]"
    expect admin().delete("/types/batch/records/b2").status() == 204
    expect rows(analyst, cost) == "[[17.25]]"
  })
}

test "two allowances that overlap give a record's value, though neither has a small group" {
  with_server(() => {
    save_batches()
    by_scrapped = `"by": ["plant"]}, {"read_in": ["us"], "sum": ["cost"], "by": ["scrapped"],`
    overlapping = batch_type.replace(`"by": ["plant", "scrapped"],`, by_scrapped)
    expect admin()
        .put("/types/batch", overlapping.replace(`"min_group": 1`, `"min_group": 3`))
        .status()
      == 200
    expect save(hire("de", "clerk"), "b4", `{"plant":"Ulm","cost":1,"scrapped":false}`).status()
      == 200

    analyst = hire("us", "analyst")
    expect rows(analyst, cost_by("plant")) == `[["Ulm",22.25]]`
    kept = `{"field":"batch.scrapped","op":"=","value":false}`
    expect rows(analyst, report([total_cost], kept)) == "[[18.25]]"
  })
}

test "so do allowances by week and by month, where a week has days in two months" {
  with_server(() => {
    by_week = `"by": ["made:week"], "min_group": 2}, {"read_in": ["us"], "sum": ["cost"], `
    both = batch_type.replace(`"by": ["plant", "scrapped"],`, by_week + `"by": ["made:month"],`)
    expect admin().put("/types/batch", both.replace(`"min_group": 1`, `"min_group": 2`)).status()
      == 200
    german = hire("de", "clerk")
    for at, day in ["11-23", "11-24", "11-30", "12-01", "12-02"] {
      expect save(german, day, "\{\"made\":\"2026-{day}\",\"cost\":{1 << at}}").status() == 200
    }

    // November less its one whole week is the cost of November 30.
    analyst = hire("us", "analyst")
    expect rows(analyst, cost_by("made:month")) == `[["2026-11",7],["2026-12",24]]`
    expect rows(analyst, cost_by("made:week")) == `[["2026-W48",3],["2026-W49",28]]`
  })
}

test "filters find the values of a restricted field in `by`, and another region's filter's" {
  with_server(() => {
    save_batches()
    expect admin().put("/types/batch", batch_type.replace(`"scrapped"]`, `"alloy"]`)).status()
      == 200
    american = hire("us", "analyst")
    expect rows(american, report([count], filter_by("alloy", "<", `"X-17"`))) == "[[0]]"
    expect rows(american, report([count], filter_by("alloy", "<", `"X-18"`))) == "[[1]]"

    // The US isn't shown what this one looks for, but only Y-2 gives the same count.
    expect hire("de", "analyst").put("/reports/de", count_where("alloy", `"Y-2"`)).status() == 204
    expect not american.get("/reports/de").contains("Y-2")
    expect american.get("/reports/de/results").json_at("rows") == "[[2]]"
    expect rows(american, count_where("alloy", `"Y-2"`)) == "[[2]]"
  })
}

test "narrowing a field's readers doesn't withdraw an allowance that names it" {
  with_server(() => {
    save_batches()
    open_type = batch_type.replace(`"read_in": ["de"]`, `"read_in": ["de", "us"]`)
    expect admin().put("/types/batch", open_type).status() == 200
    american = hire("us", "analyst")
    expect rows(american, cost_by("plant")) == `[["Ulm",21.25]]`
    define_batch()
    expect american.get("/reports/r/results").json_at("rows") == `[["Ulm",21.25]]`
  })
}
