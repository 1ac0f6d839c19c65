import server/scenarios { Reply, TestClient }
import ./helpers/company {
  admin, batch_type, define_batch, hire, plant_type, save, set_up_one_batch, with_server,
}

with scenarios

fn set_up() {
  define_batch()
  expect admin().put("/types/plant", plant_type).status() == 200
  (german, french) = (hire("de", "clerk"), hire("fr", "clerk"))
  saves = [
    save(german, "p1", `{"name":"Ulm","country":"Germany"}`, "plant"),
    save(german, "p2", `{"name":"Kiel","country":"Germany"}`, "plant"),
    save(german, "p3", `{"name":"Lyon","country":"France"}`, "plant"),
    save(german, "b1", `{"plant":"Ulm","alloy":"X-17","cost":10.25,"scrapped":false}`),
    save(german, "b2", `{"plant":"Ulm","alloy":"Y-2","cost":99,"scrapped":true}`),
    save(german, "b3", `{"plant":"Kiel","alloy":"X-17","cost":0.5,"scrapped":false}`),
    save(german, "b4", `{"plant":"Lyon","cost":7,"scrapped":false}`),
    save(french, "b1", `{"hours":2}`),
    save(french, "b4", `{"hours":3}`),
  ]
  expect saves.all(reply => reply.status() == 200)
}

// Defines the report in Germany, and runs it in `region`.
fn run_in(region: Str, report: Str) -> Reply {
  expect hire("de", "analyst").put("/reports/r", report).status() == 204
  hire(region, "analyst").get("/reports/r/results")
}

const good_batches_by_country = """
  \{"from": "batch",
   "join": [\{"type": "plant", "on": \{"name": "batch.plant"}}],
   "where": [\{"field": "batch.scrapped", "op": "=", "value": false}],
   "columns": [\{"field": "plant.country"}, \{"total": "count"},
               \{"total": "sum", "field": "batch.cost"}, \{"total": "sum", "field": "batch.hours"}]}
  """

test "the US gets allowed totals of two fields that it can't read and that may never meet" {
  with_server(() => {
    set_up()
    reply = run_in("us", good_batches_by_country)
    expect reply.json_at("columns")
      == `["plant.country","count","sum(batch.cost)","sum(batch.hours)"]`
    expect reply.json_at("rows") == `[["France",1,7,3],["Germany",2,10.75,2]]`
    expect reply.json_at("plan") == hire("us", "analyst").get("/reports/r/plan").body

    // The totals are allowed in the US, and nowhere else.
    expect run_in("de", good_batches_by_country).text_at("field") == "batch.hours"
    expect run_in("fr", good_batches_by_country).text_at("field") == "batch.cost"
  })
}

test "one report gives rows at home, and names the field in its way abroad" {
  with_server(() => {
    set_up()
    report = """
      \{"from": "batch", "where": [\{"field": "batch.alloy", "op": "!=", "value": null}],
       "columns": [\{"field": "batch.plant"}]}
      """
    expect run_in("de", report).json_at("rows") == `[["Kiel"],["Ulm"],["Ulm"]]`

    refusal = run_in("us", report)
    expect refusal.status() == 403 and refusal.text_at("error") == "restricted"
    expect refusal.text_at("field") == "batch.alloy"
    expect refusal.text_at("message")
      == "batch.alloy may only be read in de. The report's rows are filtered by it."
    expect hire("us", "analyst").get("/reports/r/plan").body == refusal.body
  })
}

test "a refusal says what the report does with the field" {
  (column, message) = each(
    (
      `{"field":"batch.cost"}`,
      "batch.cost may only be read in de. The report shows it, groups by it or joins on it.",
    ),
    (
      `{"total":"max","field":"batch.cost"}`,
      "batch.cost may only be read in de. The report takes its least or greatest.",
    ),
    (
      `{"field":"batch.made:month"}`,
      "batch.made may only be read in de. The report lists its periods, with no totals.",
    ),
  )
  with_server(() => {
    set_up_one_batch()
    refusal = run_in("us", "\{\"from\":\"batch\",\"columns\":[{column}]}")
    expect refusal.status() == 403 and refusal.text_at("error") == "restricted"
    expect refusal.text_at("message") == message
  })
}

test "a refused total says which breakdown isn't allowed" {
  with_server(() => {
    set_up()
    report =
      `{"from":"batch","columns":[{"field":"batch.made"},{"total":"sum","field":"batch.cost"}]}`
    expect run_in("us", report).text_at("message")
      == "batch.cost may only be read in de. No allowance for us covers this report's totals of batch by made."
  })
}

test "withdrawing an allowance stops a saved report at once" {
  with_server(() => {
    set_up()
    expect run_in("us", good_batches_by_country).status() == 200
    expect admin().put("/types/batch", batch_type.replace(`["us"]`, "[]")).status() == 200
    expect hire("us", "analyst").get("/reports/r/results").text_at("field") == "batch.scrapped"
  })
}

test "only analysts run reports" {
  with_server(() => {
    set_up()
    expect run_in("us", good_batches_by_country).status() == 200
    for other in [hire("us", "clerk"), admin()] {
      expect other.get("/reports/r/{each("plan", "results")}").status() == 403
    }

    expect hire("us", "analyst").get("/reports/other/results").status() == 404
  })
}

test "an allowed sum can stand beside the latest of an open field that isn't in `by`" {
  with_server(() => {
    set_up()
    american = hire("us", "clerk")
    expect save(american, "b1", `{"made":"2027-01-05"}`).status() == 200
    expect save(american, "b2", `{"made":"2027-01-02"}`).status() == 200
    report = """
      \{"from": "batch",
       "columns": [\{"field": "batch.plant"}, \{"total": "sum", "field": "batch.cost"},
                   \{"total": "max", "field": "batch.made"}]}
      """
    expect run_in("us", report).json_at("rows")
      == `[["Kiel",0.5,null],["Lyon",7,null],["Ulm",109.25,"2027-01-05"]]`
  })
}
