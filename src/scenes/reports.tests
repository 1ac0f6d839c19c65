import server/scenarios { count_files_containing, kill, start, wait }
import ./helpers/company {
  admin, define_batch, define_in_germany, hire, set_up_one_batch, with_server,
}
import ./helpers/reporting { count, report, total_cost }

with scenarios

const by_alloy = """
  \{"from": "batch",
   "where": [\{"field": "batch.alloy", "op": "=", "value": "X-17"},
             \{"field": "batch.made", "op": ">=", "value": "2027-01-01"}],
   "columns": [\{"field": "batch.plant"}, \{"total": "count"}]}
  """

test "a saved report shows a filter's value only where its field may be read" {
  with_server(() => {
    define_batch()
    (german, american) = (hire("de", "analyst"), hire("us", "analyst"))
    expect german.put("/reports/x", by_alloy).status() == 204
    kill()
    start([])

    expect american.get("/reports").body == `{"reports":["x"]}`
    expect german.get("/reports/x").text_at("where.0.value") == "X-17"
    abroad = american.get("/reports/x")
    expect abroad.json_at("where.0") == `{"field":"batch.alloy","op":"="}`
    expect abroad.text_at("where.1.value") == "2027-01-01"
    expect abroad.json_at("columns") == `[{"field":"batch.plant"},{"total":"count"}]`
  })
}

test "only analysts of the defining region change a report" {
  with_server(() => {
    define_batch()
    expect hire("de", "analyst").put("/reports/x", by_alloy).status() == 204
    for other in [hire("us", "analyst"), hire("de", "clerk")] {
      expect other.put("/reports/x", by_alloy).status() == 403
      expect other.delete("/reports/x").status() == 403
    }

    expect hire("de", "clerk").get("/reports/x").status() == 403
    expect hire("de", "clerk").get("/reports").status() == 403
    expect hire("de", "analyst").delete("/reports/x").status() == 204
    expect hire("de", "analyst").delete("/reports/x").status() == 404
  })
}

test "an administrator can list and delete reports, but not read, save or run one" {
  with_server(() => {
    define_batch()
    analyst = hire("de", "analyst")
    expect analyst.put("/reports/x", by_alloy).status() == 204
    expect admin().get("/reports").body == `{"reports":["x"]}`
    for path in ["x", "x/plan", "x/results"] {
      expect admin().get("/reports/{path}").status() == 403
    }

    for name in ["x", "y"] {
      expect admin().put("/reports/{name}", by_alloy).status() == 403
    }

    expect admin().delete("/reports/x").status() == 204
    expect analyst.get("/reports/x").status() == 404
    expect admin().delete("/reports/x").status() == 404
  })
}

test "replacing or deleting a report leaves none of its values behind" {
  with_server(() => {
    define_batch()
    analyst = hire("de", "analyst")
    expect analyst.put("/reports/x", by_alloy).status() == 204
    expect count_files_containing("X-17") > 0
    reply = if each(true, false) {
      analyst.put("/reports/x", report([count]))
    } else {
      analyst.delete("/reports/x")
    }

    expect reply.status() == 204
    wait(25h)  // A store erases what was removed within a day.
    expect count_files_containing("X-17") == 0
  })
}

test "a filter's value has to suit its field" {
  with_server(() => {
    define_batch()
    analyst = hire("de", "analyst")
    refusal = analyst.put("/reports/x", by_alloy.replace(`"2027-01-01"`, each("20270101", "null")))
    expect refusal.status() == 400 and refusal.text_at("field") == "where[1].value"
    expect analyst.get("/reports/x").status() == 404
  })
}

test "a type can't be deleted while a report uses it" {
  with_server(() => {
    define_batch()
    analyst = hire("de", "analyst")
    expect analyst.put("/reports/x", by_alloy).status() == 204
    refusal = admin().delete("/types/batch")
    expect refusal.status() == 409 and not refusal.contains("x-partly-done")
    expect analyst.delete("/reports/x").status() == 204
    expect admin().delete("/types/batch").status() == 204
  })
}

test "nor can a type that a report only joins" {
  with_server(() => {
    set_up_one_batch()
    expect define_in_germany("plant", "text", ["name"]).status() == 200
    analyst = hire("de", "analyst")
    joined = report([count], join: `{"type":"plant","as":"p","on":{"name":"batch.plant"}}`)
    expect analyst.put("/reports/x", joined).status() == 204
    refusal = admin().delete("/types/plant")
    expect refusal.status() == 409 and refusal.text_at("error") == "in_use"

    expect analyst.put("/reports/x", report([count])).status() == 204
    expect admin().delete("/types/plant").status() == 204
  })
}

test "a repeat under an idempotency key doesn't bring a replaced report back" {
  with_server(() => {
    set_up_one_batch()
    analyst = hire("de", "analyst")
    with_key = analyst.with_header("idempotency-key", "k")
    first = report([count])
    second = report([total_cost])
    expect with_key.put("/reports/q", first).status() == 204
    expect analyst.put("/reports/q", second).status() == 204

    repeat = with_key.put("/reports/q", first)
    expect repeat.status() == 409 and repeat.text_at("error") == "already_done"
    expect analyst.get("/reports/q/results").json_at("rows") == "[[10]]"
  })
}
