// Data that earlier builds saved still loads. Each folder has one build's files, less their
// padding.
import server/scenarios
import ./helpers/company { admin, hire, is_refused, save, start_on, with_server }
import ./helpers/dated_costs { weekly_rows }
import ./helpers/plant_costs { expect_only_ulm_to_get_out }
import ./helpers/reporting { column, cost_by, report, rows }

with scenarios

// This has plant_costs' set-up, and the report `costs`.
const before_min_group = embed "before_min_group/"

test "an allowance that was saved without a min_group has one of 3, which is enforced" {
  with_server(() => {
    start_on(before_min_group)
    expect admin().get("/types/batch").json_at("totals")
      == `[{"read_in":["us"],"sum":["cost"],"by":["plant"],"min_group":3}]`
    american = hire("us", "analyst")
    expect_only_ulm_to_get_out(american)

    // The old report can still be replaced.
    expect american.put("/reports/costs", cost_by("plant")).status() == 204
  })
}

// This has dated_costs' batches. Its allowance is by `made`, with a `min_group` of 1, and the
// report `old` has a join and a filter.
const before_periods = embed "before_periods/"

test "an allowance by a date that was saved earlier covers its periods, and still fixes the day" {
  with_server(() => {
    start_on(before_periods)
    analyst = hire("us", "analyst")
    expect admin().get("/types/batch").json_at("totals.0.by") == `["made"]`
    expect analyst.get("/reports/old").json_at("join.0.on") == `{"made":"batch.made"}`
    expect analyst.get("/reports/old/results").json_at("rows")
      == `[["2027-01-01",100],["2027-01-04",200]]`
    expect rows(analyst, cost_by("made:week")) == weekly_rows
    expect is_refused(save(hire("us", "clerk"), "b1", `{"made":"2026-11-03"}`), "batch.made")
  })
}

// These batches have a field called id, which their allowance and the report `old` use together
// with a month.
const before_ids = embed "before_ids/"

test "what was saved earlier reads as it did, and has ids at once" {
  with_server(() => {
    start_on(before_ids)
    analyst = hire("us", "analyst")
    expect admin().get("/types/batch").json_at("totals.0.by") == `["id","made:month"]`
    saved = analyst.get("/reports/old")
    expect saved.json_at("join.0.on") == `{"id":"batch.id","made:month":"batch.made:month"}`
    expect saved.json_at("where") == `[{"field":"batch.id","op":"=","value":"X"}]`
    expect analyst.get("/reports/old/results").json_at("rows") == `[["X",10]]`
    expect rows(analyst, report([column("@id"), column("id")]))
      == `[["b1","X"],["b2","Y"],["b4",null]]`
  })
}
