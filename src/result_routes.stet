// Runs saved reports. Each run is planned afresh, for the caller's region and today's restrictions.
import error
import json
import server/http { Request, Response }
import server/verbs { Verbs }
import ./access { Analyst }
import ./catalog { Catalog, database }
import ./names { Name, Region }
import ./planner { Plan, Refusal }
import ./problems
import ./results
import ./snapshot { Snapshot }
import ./steps { PlanView }

pub fn add_routes(edit router: http.Router<Text>) {
  router.read("GET /reports/:name/plan", show_plan)
  router.with(http.Options { cpu: 60s, time_limit: 2m, memory: 2 << 30 }, group => {
    group.read("GET /reports/:name/results", run)
  })
}

fn show_plan(analyst: Analyst, name: Name) -> PlanView {
  steps.describe(plan_for(database.state(), name, analyst.region))
}

fn run(analyst: Analyst, request: Request, name: Name) -> Response {
  (saved, reader) = (snapshot.now(), analyst.region)
  http.json(200, request.compute(() => results_for(saved, name, reader)))
}

fn results_for(saved: Snapshot, name: Name, reader: Region) -> Text {
  plan = plan_for(saved.catalog, name, reader)
  headings = error.found(saved.catalog.reports.get(name)).columns.map(column => column.heading())
  rows =
    results.run(saved, name, plan).map(row => json.encode_raw(row.map(value => value.to_json())))
  json.object()
    .put("columns", headings)
    .put("rows", rows)
    .put("plan", steps.describe(plan))
    .finish()
}

fn plan_for(catalog: Catalog, name: Name, reader: Region) -> Plan {
  asked = catalog.resolve(error.found(catalog.reports.get(name)))
  planner.plan(asked, reader) catch refusal {
    field = "{refusal.source.type_name}.{refusal.used.name}"
    readers = refusal.used.field.read_in.join(", ")
    fail problems.restricted(
      field,
      "{field} may only be read in {readers}. {explain(refusal, asked.has_totals, reader)}",
    )
  }
}

fn explain(refusal: Refusal, has_totals: Bool, reader: Region) -> Text {
  source = refusal.source
  if refusal.reason is :cannot_meet(fields) {
    return "No one region may read all of {Set.of(fields).keys().join(", ")} to work out the total."
  }

  if source.keys.has(refusal.used) { return "The report shows it, groups by it or joins on it." }
  if not has_totals { return "The report's rows are filtered by it." }

  breakdown =
    Set.of(source.filters.map(filter => filter.used.name) + source.keys.map(key => key.name))
  by = if breakdown.is_empty() { "" } else { " by {breakdown.keys().join(", ")}" }
  "No allowance for {reader} covers this report's totals of {source.type_name}{by}."
}
