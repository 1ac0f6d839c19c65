// Which writes add a record, and who may send them.
import tasks
import server/scenarios { TestClient }
import ./helpers/company { admin, hire, save, save_all, with_server }
import ./helpers/reporting { count, report, total_cost }

with scenarios

// France may read nothing of it.
const batch_type = """
  \{"fields": \{
    "plant": \{"kind": "text",   "kept_in": "us", "read_in": ["de", "us"]},
    "cost":  \{"kind": "number", "kept_in": "de", "read_in": ["de"]}}}
  """

const no_cost = `{"cost":null}`

// Saves three batches, and returns a German clerk and analyst.
fn set_up() -> (TestClient, TestClient) {
  expect admin().put("/types/batch", batch_type).status() == 200
  (clerk, analyst) = (hire("de", "clerk"), hire("de", "analyst"))
  expect analyst.put("/reports/totals", report([count, total_cost])).status() == 204
  for n in 1..=3 {
    expect save(clerk, "b{n}", "\{\"plant\":\"Ulm\",\"cost\":{n * 10}}").status() == 200
  }

  (clerk, analyst)
}

fn totals(analyst: TestClient) -> Text { analyst.get("/reports/totals/results").json_at("rows") }

test "emptying a field of a deleted record doesn't bring it back" {
  with_server(() => {
    (clerk, analyst) = set_up()
    expect clerk.delete("/types/batch/records/b3").status() == 204
    refusal = save(clerk, "b3", no_cost)
    expect refusal.status() == 404 and refusal.text_at("error") == "not_found"
    expect refusal.text_at("message").contains("b3")
    expect clerk.get("/types/batch/records/b3").status() == 404
    expect totals(analyst) == "[[2,30]]"

    expect save_all(clerk, [("b1", no_cost), ("b3", no_cost)]).status() == 404
    expect clerk.get("/types/batch/records/b1").int_at("fields.cost") == 10
    expect save(clerk, "b1", no_cost).status() == 200
    expect totals(analyst) == "[[2,20]]"
  })
}

test "an entry with no fields or with a value adds a record, which the same write may empty" {
  with_server(() => {
    (clerk, analyst) = set_up()
    expect save(clerk, "b4", "\{}").status() == 200
    expect save(clerk, "b5", `{"plant":"Kiel","cost":null}`).status() == 200
    expect save_all(clerk, [("b6", `{"cost":5}`), ("b6", no_cost)]).status() == 200
    expect save_all(clerk, [("b7", no_cost), ("b7", `{"cost":7}`)]).status() == 200
    expect totals(analyst) == "[[7,67]]"
  })
}

test "a write's 400 or 403 comes before its 404" {
  with_server(() => {
    _ = set_up()
    allowance = `}}, "totals": [{"read_in": ["us"], "sum": ["cost"], "by": ["plant"]}]}`
    expect admin().put("/types/batch", batch_type.replace("}}}", allowance)).status() == 200
    (fields, status) = each((`{"plant":1}`, 400), (`{"cost":1}`, 403), (`{"plant":"Kiel"}`, 403))
    reply = save_all(hire("us", "clerk"), [("b9", `{"plant":null}`), ("b1", fields)])
    expect reply.status() == status
  })
}

test "a repeat of a write that emptied a field gets 409, even once the record is deleted" {
  with_server(() => {
    (clerk, _) = set_up()
    expect save(clerk.with_header("idempotency-key", "k"), "b3", no_cost).status() == 200
    expect clerk.delete("/types/batch/records/b3").status() == 204
    repeat = save(clerk.with_header("idempotency-key", "k"), "b3", no_cost)
    expect repeat.text_at("error") == "already_done"

    refusal = save(clerk.with_header("idempotency-key", "other"), "b3", no_cost)
    expect refusal.status() == 404 and not refusal.contains("x-partly-done")
  })
}

test "a clerk can only add a record if their region may read one of its type's fields" {
  with_server(() => {
    (_, analyst) = set_up()
    french = hire("fr", "clerk")
    refusal = save(french, "b9", each("\{}", no_cost))
    expect refusal.status() == 403 and refusal.text_at("error") == "restricted"
    expect refusal.text_at("field") is "batch.plant" | "batch.cost"
    expect save(french, "b1", "\{}").status() == 200  // This adds nothing.
    expect totals(analyst) == "[[3,60]]"

    expect save(hire("us", "clerk"), "b9", "\{}").status() == 200
    expect totals(analyst) == "[[4,60]]"
  })
}

test "a write that's under way can't add a record once its region has lost the last field" {
  set_time_limit(5m)
  with_server(() => {
    american = hire("us", "clerk")
    all_in_germany = batch_type.replace(`"kept_in": "us"`, `"kept_in": "de"`)
    expect admin().put("/types/order", all_in_germany).status() == 200
    statuses = simulate(
      only: [],
      () => tasks.all(
        () => save(american, "o1", "\{}", "order").status(),
        () => {
          narrower = all_in_germany.replace(`["de", "us"]`, `["de"]`)
          expect admin().put("/types/order", narrower).status() == 200
          american.get("/types/order/records/o1").status()
        },
      ),
    )

    expect statuses is (200, 200) | (403, 404)
    expect american.get("/types/order/records/o1").status() == statuses.1
  })
}

test "a record stays deleted if one of its fields is emptied at the same time" {
  set_time_limit(5m)
  with_server(() => {
    (clerk, analyst) = set_up()
    statuses = simulate(
      only: [],
      () => tasks.all(
        () => save(clerk, "b3", no_cost).status(),
        () => admin().delete("/types/batch/records/b3").status(),
      ),
    )

    expect statuses is (200, 204) | (404, 204)
    expect totals(analyst) == "[[2,30]]"
  })
}
