// Reports that use records' ids.
import server/scenarios { Reply, TestClient, kill, start }
import ./helpers/company { admin, hire, is_refused, save, with_server }
import ./helpers/reporting { count, delete_report, filter_by, plant, report, rows, run, total_cost }

with scenarios

const everywhere = `"read_in": ["de", "fr", "us"]`

// `more` is a field or two, each followed by a comma.
fn define(more: Str = "", allowances: Str = "") -> Reply {
  definition = """
    \{"fields": \{{more}
      "plant": \{"kind": "text",   "kept_in": "us", {everywhere}},
      "tons":  \{"kind": "number", "kept_in": "us", {everywhere}},
      "cost":  \{"kind": "number", "kept_in": "de", "read_in": ["de"]}},
     "totals": [{allowances}]}
    """
  admin().put("/types/batch", definition)
}

fn open_text(name: Str) -> Text {
  "\"{name}\": \{\"kind\": \"text\", \"kept_in\": \"us\", {everywhere}},"
}

// Returns the German clerk.
fn set_up() -> TestClient {
  expect define().status() == 200
  clerk = hire("de", "clerk")
  saves = [
    save(clerk, "b1", `{"plant":"Ulm","tons":1,"cost":10}`),
    save(clerk, "b2", `{"plant":"Ulm","tons":2,"cost":20}`),
    save(clerk, "b10", `{"plant":"Kiel","tons":4,"cost":40}`),
    save(clerk, "B3", `{"plant":"Kiel","tons":8,"cost":5}`),
    save(clerk, "b4", `{}`),
  ]
  expect saves.all(reply => reply.status() == 200)
  clerk
}

fn add_inspections(clerk: TestClient) {
  definition = """
    \{"fields": \{
      "batch":   \{"kind": "text",   "kept_in": "fr", {everywhere}},
      "defects": \{"kind": "number", "kept_in": "fr", {everywhere}}}}
    """
  expect admin().put("/types/inspection", definition).status() == 200
  saves = [
    save(clerk, "i1", `{"batch":"b1","defects":2}`, "inspection"),
    save(clerk, "i2", `{"batch":"b1","defects":3}`, "inspection"),
    save(clerk, "i3", `{"batch":"b10","defects":1}`, "inspection"),
    save(clerk, "i4", `{"batch":"gone","defects":9}`, "inspection"),
  ]
  expect saves.all(reply => reply.status() == 200)
}

const id = `{"field":"batch.@id"}`
const least_id = `{"total":"min","field":"batch.@id"}`
const greatest_id = `{"total":"max","field":"batch.@id"}`
const tons = `{"total":"sum","field":"batch.tons"}`

fn id_is(op: Str, value: Str) -> Text { filter_by("@id", op, value) }

fn inspections_on(on: Str) -> Text { "\{\"type\":\"inspection\",\"on\":{on}}" }

test "every region can list ids, which sort as texts do" {
  with_server(() => {
    _ = set_up()
    american = hire("us", "analyst")
    reply = run(american, report([id, plant]))
    expect reply.json_at("columns") == `["batch.@id","batch.plant"]`
    expect reply.json_at("rows")
      == `[["B3","Kiel"],["b1","Ulm"],["b10","Kiel"],["b2","Ulm"],["b4",null]]`
    expect reply.json_at("plan.steps.0.fields") == `["batch.@id","batch.plant"]`

    extremes = run(american, report([plant, least_id, greatest_id]))
    expect extremes.json_at("columns") == `["batch.plant","min(batch.@id)","max(batch.@id)"]`
    expect extremes.json_at("rows") == `[[null,"b4","b4"],["Kiel","B3","b10"],["Ulm","b1","b2"]]`

    delete_report(american)
    expect rows(hire("fr", "analyst"), report([id])) == `[["B3"],["b1"],["b10"],["b2"],["b4"]]`
  })
}

test "a filter finds the ids of records, and records by their ids" {
  with_server(() => {
    _ = set_up()
    (german, american) = (hire("de", "analyst"), hire("us", "analyst"))
    expect rows(german, report([id], `{"field":"batch.cost","op":"=","value":null}`)) == `[["b4"]]`
    expect rows(german, report([id, `{"field":"batch.cost"}`], id_is("=", `"b2"`))) == `[["b2",20]]`
    delete_report(german)
    for (op, value, expected) in [
      (">=", `"b10"`, "[[3,6]]"),
      ("=", `"no such id"`, "[[0,0]]"),
      ("=", "null", "[[0,0]]"),
      ("!=", "null", "[[5,15]]"),
      (">", `""`, "[[5,15]]"),
      ("<", "\"{"ä".repeat(2_000)}\"", "[[5,15]]"),
    ] {
      expect rows(american, report([count, tons], id_is(op, value))) == expected
      delete_report(american)
    }
  })
}

test "an id is joined to a text field from either side, or to another id" {
  with_server(() => {
    add_inspections(set_up())
    american = hire("us", "analyst")
    columns = [plant, `{"total":"sum","field":"inspection.defects"}`]
    to_batches = `{"type":"batch","on":{"@id":"inspection.batch"}}`
    both = [
      report(columns, join: to_batches, from: "inspection"),
      report(columns, join: inspections_on(`{"batch":"batch.@id"}`)),
    ]
    for definition in both {
      expect rows(american, definition) == `[["Kiel",1],["Ulm",5]]`
    }

    expect admin().delete("/types/batch/records/b10").status() == 204
    for definition in both { expect rows(american, definition) == `[["Ulm",5]]` }

    to_itself = `{"type":"batch","as":"b","on":{"@id":"batch.@id"}}`
    expect rows(american, report([`{"field":"b.@id"}`, tons], join: to_itself))
      == `[["B3",8],["b1",1],["b2",2],["b4",0]]`
  })
}

test "everyone sees what an id is compared with, before and after a restart" {
  (value, expected) = each((`"b2"`, `[["Ulm"]]`), (`""`, "[]"), ("null", "[]"))
  with_server(() => {
    _ = set_up()
    filter = id_is("=", value)
    expect hire("de", "analyst").put("/reports/r", report([plant], filter)).status() == 204
    french = hire("fr", "analyst")
    for _ in 0..2 {
      expect french.get("/reports/r").json_at("where.0") == filter
      expect french.get("/reports/r/results").json_at("rows") == expected
      kill()
      start([])
    }
  })
}

test "a field that's called id is an ordinary one" {
  with_server(() => {
    clerk = set_up()
    expect define(open_text("id")).status() == 200
    expect save(clerk, "b1", `{"id":"X"}`).status() == 200
    in_ulm = `{"field":"batch.plant","op":"=","value":"Ulm"}`
    expect rows(hire("us", "analyst"), report([id, `{"field":"batch.id"}`], in_ulm))
      == `[["b1","X"],["b2",null]]`
  })
}

test "an id is only a text, and only a report can name it" {
  with_server(() => {
    clerk = set_up()
    add_inspections(clerk)
    analyst = hire("us", "analyst")
    for (definition, place) in [
      (report([`{"total":"sum","field":"batch.@id"}`]), "columns[0]"),
      (report([`{"field":"batch.@id:month"}`]), "columns[0].field"),
      (report([`{"field":"inspection.@id"}`]), "columns[0].field"),
      (report([`{"field":"@id"}`]), "columns[0].field"),
      (report([id], id_is("=", "2")), "where[0].value"),
      (report([id], id_is("=", `["b2"]`)), "where[0].value"),
      (report([id], id_is("<", "null")), "where[0].value"),
      (report([id], id_is("=", "\"{"x".repeat(4_001)}\"")), "where[0].value"),
      (report([id], join: inspections_on(`{"defects":"batch.@id"}`)), "join[0].on.defects"),
      (report([id], join: inspections_on(`{"@id":"batch.tons"}`)), "join[0].on.@id"),
      (report([id], join: inspections_on(`{"@id:year":"batch.@id:year"}`)), "join[0].on.@id:year"),
    ] {
      refusal = analyst.put("/reports/r", definition)
      expect refusal.status() == 400 and refusal.text_at("field") == place
    }

    expect analyst.get("/reports/r").status() == 404
    expect define(open_text("@id")).status() == 400
    expect define(allowances: `{"read_in":["us"],"sum":["cost"],"by":["@id"]}`).status() == 400
    expect define(allowances: `{"read_in":["us"],"sum":["@id"]}`).status() == 400
    expect save(clerk, "b1", `{"@id":"b9"}`).status() == 400
  })
}

const alloy = `"alloy": {"kind": "text", "kept_in": "de", "read_in": ["de"]},`

const by_plant_and_alloy =
  `{"read_in":["us"],"sum":["cost"],"by":["plant","alloy","id"],"min_group":2}`

const no_alloy = `{"field":"batch.alloy","op":"=","value":null}`

test "an id can't pick a record out of an allowed total, and the hidden field gets the blame" {
  with_server(() => {
    add_inspections(set_up())
    expect define(alloy + open_text("id"), by_plant_and_alloy).status() == 200
    american = hire("us", "analyst")
    to_batches = `{"type":"batch","on":{"@id":"inspection.batch"}}`
    for (definition, field) in [
      (report([id, total_cost]), "batch.cost"),
      (report([total_cost], id_is("=", `"b2"`)), "batch.cost"),
      (report([total_cost], id_is("!=", "null")), "batch.cost"),
      (report([total_cost], join: inspections_on(`{"batch":"batch.@id"}`)), "batch.cost"),
      (report([total_cost], join: to_batches, from: "inspection"), "batch.cost"),
      (report([id], `{"field":"batch.cost","op":"=","value":null}`), "batch.cost"),
      (report([id, count], no_alloy), "batch.alloy"),
      (report([least_id], no_alloy), "batch.alloy"),
      (report([count], "{id_is("=", `"b2"`)},{no_alloy}"), "batch.alloy"),
      (report([count], join: inspections_on(`{"@id":"batch.alloy"}`)), "batch.alloy"),
    ] {
      expect is_refused(run(american, definition), field)
      delete_report(american)
    }

    expect rows(american, report([count, total_cost], no_alloy)) == "[[5,75]]"
    expect rows(american, report([plant, greatest_id, total_cost]))
      == `[[null,"b4",0],["Kiel","b10",45],["Ulm","b2",30]]`
  })
}

test "ids are scanned where they're tallied, so they add no crossing to a plan" {
  with_server(() => {
    _ = set_up()
    french = hire("fr", "analyst")
    alone = run(french, report([id], id_is(">", `"b1"`)))
    expect alone.text_at("plan.steps.0.region") == "fr" and alone.json_at("plan.transfers") == "[]"
    expect alone.json_at("plan.steps.0.filtered_by") == `["batch.@id"]`

    with_plant = run(french, report([id, plant]))
    expect with_plant.text_at("plan.steps.0.region") == "us"
    expect with_plant.int_at("plan.transfers.size") == 1
      and with_plant.json_at("plan.transfers.0.fields") == `["batch.@id","batch.plant"]`
  })
}

test "a field's filter beside an id's stays out of the catalog, and neither outlasts its report" {
  with_server(() => {
    expect define(alloy).status() == 200
    german = hire("de", "analyst")
    by_id = id_is("=", `"wanted-id"`)
    by_alloy = `{"field":"batch.alloy","op":"=","value":"X-17"}`
    for filters in ["{by_alloy},{by_id}", "{by_id},{by_alloy}"] {
      expect german.put("/reports/r", report([id], filters)).status() == 204
    }

    expect hire("us", "analyst").get("/reports/r").json_at("where")
      == "[{by_id},{`{"field":"batch.alloy","op":"="}`}]"
    listed = scenarios.read_file_bytes("data/catalog/state.1") else panic("it's the catalog's log")
    expect listed.contains("wanted-id") and not listed.contains("X-17")

    expect german.delete("/reports/r").status() == 204
    scenarios.wait(25h)  // A store erases what was removed within a day.
    for text in ["wanted-id", "X-17"] { expect scenarios.count_files_containing(text) == 0 }
  })
}

test "a filter on an id outlasts the region that defined it, and works in a new one" {
  with_server(() => {
    kept_at_home = `{"fields":{"cost":{"kind":"number","kept_in":"de","read_in":["de"]}}}`
    expect admin().put("/types/batch", kept_at_home).status() == 200
    filter = id_is("=", `"b2"`)
    expect hire("fr", "analyst").put("/reports/r", report([id], filter)).status() == 204
    expect admin().delete("/keys/{admin().get("/keys").text_at("keys.0.id")}").status() == 204
    clerk = hire("de", "clerk")
    for name in ["b1", "b2"] { expect save(clerk, name, `{"cost":1}`).status() == 200 }
    kill()
    start(["REGIONS=jp,de"])

    japanese = hire("jp", "analyst")
    expect japanese.get("/reports/r").json_at("where.0") == filter
    expect japanese.get("/reports/r/results").json_at("rows") == `[["b2"]]`
  })
}
