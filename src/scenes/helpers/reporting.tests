// Writes reports, and runs them. Columns, filters and joins are JSON text.
import server/scenarios { Reply, TestClient }

pub const plant = `{"field":"batch.plant"}`
pub const count = `{"total":"count"}`
pub const total_cost = `{"total":"sum","field":"batch.cost"}`

// In these, a facet is one of a batch's, such as alloy, made:month or @id.
pub fn column(facet: Str) -> Text { "\{\"field\":\"batch.{facet}\"}" }

pub fn filter_by(facet: Str, op: Str, value: Str) -> Text {
  "\{\"field\":\"batch.{facet}\",\"op\":\"{op}\",\"value\":{value}}"
}

pub fn count_where(facet: Str, value: Str) -> Text { report([count], filter_by(facet, "=", value)) }

pub fn cost_by(facet: Str, filter: Str = "") -> Text { report([column(facet), total_cost], filter) }

// Commas separate several filters or joins.
pub fn report(columns: [Str], filter: Str = "", join: Str = "", from: Str = "batch") -> Text {
  "\{\"from\":\"{from}\",\"join\":[{join}],\"where\":[{filter}],\"columns\":[{columns.join(",")}]}"
}

// Saves the report as `r`, in place of any other, and asks for its results.
pub fn run(analyst: TestClient, definition: Str) -> Reply {
  expect analyst.put("/reports/r", definition).status() == 204
  analyst.get("/reports/r/results")
}

pub fn rows(analyst: TestClient, definition: Str) -> Text {
  run(analyst, definition).json_at("rows")
}

// Deletes `r`, so that another region may save it.
pub fn delete_report(analyst: TestClient) { expect analyst.delete("/reports/r").status() == 204 }
