// A hidden sum is refused while one of its allowance's groups is smaller than `min_group`.
import tasks
import server/scenarios
import ./helpers/company { hire, is_refused, save, with_server }
import ./helpers/dated_costs { by_month }
import ./helpers/plant_costs { by_plant, expect_only_ulm_to_get_out, french_shift }
import ./helpers/reporting { cost_by, filter_by, report, rows, run, total_cost }

with scenarios

test "a total that has a small group in it is refused" {
  with_server(() => {
    _ = plant_costs.set_up()
    expect_only_ulm_to_get_out(hire("us", "analyst"))
  })
}

test "totals get out as their groups fill up, and as the allowances change" {
  with_server(() => {
    german = plant_costs.set_up()
    (clerk, analyst) = (hire("us", "clerk"), hire("us", "analyst"))

    // Only records that hold a cost make a group large enough, and one with none isn't small.
    for (id, plant) in [("b5", "Kiel"), ("b6", "Kiel"), ("b7", "Reno")] {
      expect save(clerk, id, "\{\"plant\":\"{plant}\"}").status() == 200
    }

    expect is_refused(run(analyst, cost_by("plant")), "batch.cost", "group_too_small")
    expect save(german, "b5", `{"cost":0}`).status() == 200
    expect save(german, "b6", `{"cost":5}`).status() == 200
    expect rows(analyst, cost_by("plant")) == `[["Kiel",12],["Reno",0],["Ulm",70]]`

    expect save(clerk, "b3", `{"plant":"Ulm","line":"C"}`).status() == 200
    expect save(german, "b7", `{"plant":"Waco"}`).status() == 200

    // The groups go by all of `by`, and any one allowance is enough.
    by_line = `{"read_in":["us"],"sum":["cost"],"by":["plant","line"]}`
    ulm = `{"field":"batch.plant","op":"=","value":"Ulm"}`
    expect plant_costs.define(by_line) == 200
    expect is_refused(run(analyst, cost_by("plant", ulm)), "batch.cost", "group_too_small")
    for allowances in ["{by_line},{by_plant}", with_min_group(by_line, "1")] {
      expect plant_costs.define(allowances) == 200
      expect rows(analyst, cost_by("plant", ulm)) == `[["Ulm",70]]`
    }

    for size in ["0", "2.5"] {
      expect plant_costs.define(with_min_group(by_line, size)) == 400
    }

    for id in ["b6", "b7"] {
      expect german.delete("/types/batch/records/{id}").status() == 204
    }

    // No region may read both the cost and the shift, so none could look for small groups.
    by_shift = `{"read_in":["us"],"sum":["cost"],"by":["shift"]}`
    expect plant_costs.define(by_shift, french_shift) == 200
    expect is_refused(run(analyst, report([total_cost])), "batch.cost")
    expect is_refused(analyst.get("/reports/r/plan"), "batch.cost")
    expect plant_costs.define(with_min_group(by_shift, "1"), french_shift) == 200
    expect rows(analyst, report([total_cost])) == "[[77]]"
  })
}

fn with_min_group(allowance: Str, size: Str) -> Text {
  allowance.replace("}", ",\"min_group\":{size}}")
}

test "small groups go by the allowance's period, even if the report only asks for years" {
  with_server(() => {
    clerk = dated_costs.set_up(by_month())
    expect save(clerk, "b8", `{"made":"2027-02-01","tons":8,"cost":7}`).status() == 200
    american = hire("us", "analyst")
    expect is_refused(run(american, cost_by("made:year")), "batch.cost", "group_too_small")
    expect rows(american, cost_by("made:year", filter_by("made:month", "!=", `"2027-02"`)))
      == `[["2026",75],["2027",300]]`
  })
}

test "a report that runs while a group shrinks gets its whole total, or is refused" {
  set_time_limit(5m)
  with_server(() => {
    german = plant_costs.set_up()
    analyst = hire("us", "analyst")
    expect german.delete("/types/batch/records/b4").status() == 204
    expect rows(analyst, report([total_cost])) == "[[70]]"
    (_, reply) = simulate(
      only: [],
      () => tasks.all(
        () => expect save(german, "b1", `{"cost":null}`).status() == 200,
        () => analyst.get("/reports/r/results"),
      ),
    )

    expect is_refused(reply, "batch.cost", "group_too_small") or reply.json_at("rows") == "[[70]]"
  })
}
