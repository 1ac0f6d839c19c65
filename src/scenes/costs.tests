// The US may have totals of Germany's costs, and tries to get at single ones.
import tasks
import server/scenarios { Reply, TestClient, kill, start }
import ./helpers/company { admin, hire, is_refused, save, save_all, start_on, with_server }
import ./helpers/reporting { column, cost_by, count, report, rows, run, total_cost }

with scenarios

const by_plant = `{"read_in":["us"],"sum":["cost"],"by":["plant"]}`

fn define(allowances: Str, more_fields: Str = "") -> Int {
  definition = """
    \{"fields": \{{more_fields}
      "plant": \{"kind": "text",   "kept_in": "us", "read_in": ["de", "fr", "us"]},
      "line":  \{"kind": "text",   "kept_in": "us", "read_in": ["de", "fr", "us"]},
      "cost":  \{"kind": "number", "kept_in": "de", "read_in": ["de"]}},
     "totals": [{allowances}]}
    """
  admin().put("/types/batch", definition).status()
}

// Returns the German clerk.
fn set_up() -> TestClient {
  expect define(by_plant) == 200
  german = hire("de", "clerk")
  saves = [
    save(german, "b1", `{"plant":"Ulm","line":"A","cost":10}`),
    save(german, "b2", `{"plant":"Ulm","line":"A","cost":20}`),
    save(german, "b3", `{"plant":"Ulm","line":"B","cost":40}`),
    save(german, "b4", `{"plant":"Kiel","line":"A","cost":7}`),
  ]
  expect saves.all(reply => reply.status() == 200)
  german
}

fn expect_only_ulm_to_get_out(american: TestClient) {
  for definition in [report([total_cost]), cost_by("plant")] {
    refusal = run(american, definition)
    expect is_refused(refusal, "batch.cost", "group_too_small") and not refusal.contains("Kiel")
  }

  expect american.get("/reports/r/plan").status() == 200
  expect hire("de", "analyst").get("/reports/r/results").json_at("rows")
    == `[["Kiel",7],["Ulm",70]]`
  not_kiel = `{"field":"batch.plant","op":"!=","value":"Kiel"}`
  expect rows(american, cost_by("plant", not_kiel)) == `[["Ulm",70]]`
  expect rows(american, report([column("plant"), count])) == `[["Kiel",1],["Ulm",3]]`
}

// The folders in which the last build without `min_group` saved that set-up and the report `costs`,
// less their padding.
const old_data = embed "before_min_group/"

test "an allowance that was saved without a min_group has one of 3, which is enforced" {
  with_server(() => {
    start_on(old_data)
    expect admin().get("/types/batch").json_at("totals")
      == `[{"read_in":["us"],"sum":["cost"],"by":["plant"],"min_group":3}]`
    expect_only_ulm_to_get_out(hire("us", "analyst"))
  })
}

test "a clerk can't delete a record that has a field which their region may not read" {
  with_server(() => {
    german = set_up()
    refusal = hire("us", "clerk").delete("/types/batch/records/{each("b1", "no-such-record")}")
    expect is_refused(refusal, "batch.cost")
    expect german.get("/types/batch/records/b1").int_at("fields.cost") == 10
  })
}

test "a clerk can't move a record to another of their allowance's groups" {
  with_server(() => {
    german = set_up()
    american = hire("us", "clerk")
    moved = each(`{"plant":"b1"}`, `{"plant":null}`)
    refusal = save_all(american, [("b8", `{"plant":"Ulm"}`), ("b1", moved)])
    expect is_refused(refusal, "batch.plant")
    expect german.get("/types/batch/records/b8").status() == 404
    expect plant_of("b1", german) == "Ulm"
  })
}

test "a record that a write adds may be in it twice, but one that exists can't be moved and put back" {
  with_server(() => {
    german = set_up()
    american = hire("us", "clerk")
    for (id, status) in [("b8", 200), ("b1", 403)] {
      expect save_all(american, [(id, `{"plant":"Reno"}`), (id, `{"plant":"Ulm"}`)]).status()
        == status
      expect plant_of(id, german) == "Ulm"
    }
  })
}

fn plant_of(id: Str, clerk: TestClient) -> Text {
  clerk.get("/types/batch/records/{id}").text_at("fields.plant")
}

test "a write that's under way can't regroup a record once the allowance is there" {
  set_time_limit(5m)
  with_server(() => {
    german = set_up()
    american = hire("us", "clerk")
    expect define("") == 200
    (reply, seen) = simulate(
      only: [],
      () => tasks.all(
        () => save(american, "b1", `{"plant":"b1"}`),
        () => {
          expect define(by_plant) == 200
          plant_of("b1", german)
        },
      ),
    )

    expect plant_of("b1", german) == seen
    expect (reply.status(), seen) is (200, "b1") | (403, "Ulm")
    if reply.status() == 403 { expect reply.text_at("field") == "batch.plant" }
  })
}

test "a clerk can't regroup a record by racing another who adds or moves it" {
  set_time_limit(5m)
  (id, plant) = each(("b8", "b8"), ("b1", "Ulm"))
  with_server(() => {
    german = set_up()
    american = hire("us", "clerk")
    statuses = simulate(
      only: [],
      () => tasks.all(
        () => save(american, id, "\{\"plant\":\"{plant}\"}").status(),
        () => save(german, id, `{"plant":"Kiel","cost":5}`).status(),
      ),
    )

    expect statuses is (200 | 403, 200) and plant_of(id, german) == "Kiel"
  })
}

test "a total that has a small group in it is refused" {
  with_server(() => {
    _ = set_up()
    expect_only_ulm_to_get_out(hire("us", "analyst"))
  })
}

test "totals get out as their groups fill up, and as the allowances change" {
  with_server(() => {
    german = set_up()
    (clerk, analyst) = (hire("us", "clerk"), hire("us", "analyst"))

    // Only records that hold a cost make a group large enough, and one with none isn't small.
    for (id, plant) in [("b5", "Kiel"), ("b6", "Kiel"), ("b7", "Reno")] {
      expect save(clerk, id, "\{\"plant\":\"{plant}\"}").status() == 200
    }

    expect is_refused(run(analyst, cost_by("plant")), "batch.cost", "group_too_small")
    expect save(german, "b5", `{"cost":0}`).status() == 200
    expect save(german, "b6", `{"cost":5}`).status() == 200
    expect rows(analyst, cost_by("plant")) == `[["Kiel",12],["Reno",0],["Ulm",70]]`

    expect save(clerk, "b3", `{"plant":"Ulm","line":"C"}`).status() == 200
    expect save(german, "b7", `{"plant":"Waco"}`).status() == 200

    // The groups go by all of `by`, and any one allowance is enough.
    by_line = `{"read_in":["us"],"sum":["cost"],"by":["plant","line"]}`
    ulm = `{"field":"batch.plant","op":"=","value":"Ulm"}`
    expect define(by_line) == 200
    expect is_refused(run(analyst, cost_by("plant", ulm)), "batch.cost", "group_too_small")
    for allowances in ["{by_line},{by_plant}", with_min_group(by_line, "1")] {
      expect define(allowances) == 200
      expect rows(analyst, cost_by("plant", ulm)) == `[["Ulm",70]]`
    }

    for size in ["0", "2.5"] { expect define(with_min_group(by_line, size)) == 400 }

    expect is_refused(clerk.delete("/types/batch/records/b1"), "batch.cost")
    expect german.delete("/types/batch/records/b7").status() == 204
    shift = `"shift": {"kind": "text", "kept_in": "fr", "read_in": ["fr"]},`
    expect define(with_min_group(by_line, "1"), shift) == 200
    expect is_refused(german.delete("/types/batch/records/b6"), "batch.shift")
    expect admin().delete("/types/batch/records/b6").status() == 204
    expect admin().get("/types/batch/records/b5").status() == 403

    // No region may read both the cost and the shift, so none could look for small groups.
    by_shift = `{"read_in":["us"],"sum":["cost"],"by":["shift"]}`
    expect define(by_shift, shift) == 200
    expect is_refused(run(analyst, report([total_cost])), "batch.cost")
    expect is_refused(analyst.get("/reports/r/plan"), "batch.cost")
    expect define(with_min_group(by_shift, "1"), shift) == 200
    expect rows(analyst, report([total_cost])) == "[[77]]"
  })
}

fn with_min_group(allowance: Str, size: Str) -> Text {
  allowance.replace("}", ",\"min_group\":{size}}")
}

test "a report that runs while a group shrinks gets its whole total, or is refused" {
  set_time_limit(5m)
  with_server(() => {
    german = set_up()
    analyst = hire("us", "analyst")
    expect german.delete("/types/batch/records/b4").status() == 204
    expect rows(analyst, report([total_cost])) == "[[70]]"
    (_, reply) = simulate(
      only: [],
      () => tasks.all(
        () => expect save(german, "b1", `{"cost":null}`).status() == 200,
        () => analyst.get("/reports/r/results"),
      ),
    )

    expect is_refused(reply, "batch.cost", "group_too_small") or reply.json_at("rows") == "[[70]]"
  })
}
