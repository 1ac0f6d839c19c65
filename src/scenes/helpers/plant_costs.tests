// Four batches at two plants. The US may have the totals of their costs by plant.
import server/scenarios { TestClient }
import ./company { admin, hire, is_refused, save }
import ./reporting { column, cost_by, count, report, rows, run, total_cost }

pub const by_plant = `{"read_in":["us"],"sum":["cost"],"by":["plant"]}`

pub const french_shift = `"shift": {"kind": "text", "kept_in": "fr", "read_in": ["fr"]},`

pub fn define(allowances: Str, more_fields: Str = "") -> Int {
  definition = """
    \{"fields": \{{more_fields}
      "plant": \{"kind": "text",   "kept_in": "us", "read_in": ["de", "fr", "us"]},
      "line":  \{"kind": "text",   "kept_in": "us", "read_in": ["de", "fr", "us"]},
      "cost":  \{"kind": "number", "kept_in": "de", "read_in": ["de"]}},
     "totals": [{allowances}]}
    """
  admin().put("/types/batch", definition).status()
}

// Returns the German clerk.
pub fn set_up() -> TestClient {
  expect define(by_plant) == 200
  german = hire("de", "clerk")
  saves = [
    save(german, "b1", `{"plant":"Ulm","line":"A","cost":10}`),
    save(german, "b2", `{"plant":"Ulm","line":"A","cost":20}`),
    save(german, "b3", `{"plant":"Ulm","line":"B","cost":40}`),
    save(german, "b4", `{"plant":"Kiel","line":"A","cost":7}`),
  ]
  expect saves.all(reply => reply.status() == 200)
  german
}

pub fn expect_only_ulm_to_get_out(american: TestClient) {
  for definition in [report([total_cost]), cost_by("plant")] {
    refusal = run(american, definition)
    expect is_refused(refusal, "batch.cost", "group_too_small") and not refusal.contains("Kiel")
  }

  expect american.get("/reports/r/plan").status() == 200
  expect hire("de", "analyst").get("/reports/r/results").json_at("rows")
    == `[["Kiel",7],["Ulm",70]]`
  not_kiel = `{"field":"batch.plant","op":"!=","value":"Kiel"}`
  expect rows(american, cost_by("plant", not_kiel)) == `[["Ulm",70]]`
  expect rows(american, report([column("plant"), count])) == `[["Kiel",1],["Ulm",3]]`
}
