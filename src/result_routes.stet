// Runs saved reports. Each run is planned afresh, for the caller's region and today's restrictions.
import error
import json
import server/http { Request, Response }
import server/verbs { Verbs }
import ./access { Analyst }
import ./catalog { Catalog, database }
import ./names { Name, Region }
import ./planner { Plan, Refusal }
import ./policy
import ./problems
import ./results
import ./snapshot { Snapshot }
import ./steps { PlanView }

pub fn add_routes(edit router: http.Router<Text>) {
  router.read("GET /reports/:name/plan", show_plan)
  router.with(http.Options { cpu: 60s, time_limit: 2m, memory: 2 << 30 }, group => {
    group.read("GET /reports/:name/results", run)
  })
}

fn show_plan(analyst: Analyst, request: Request, name: Name) -> PlanView {
  reader = analyst.region
  database.read(request, catalog => steps.describe(plan_for(catalog, name, reader)))
}

fn run(analyst: Analyst, request: Request, name: Name) -> Response {
  // The only plan that's run is this report's, for the caller's own region.
  claim before plan_for(_, planned, reader) { planned == name and reader == analyst.region }
  claim before results.run(_, ran, plan, _) {
    ran == name and any plan_for(_, _, _) returned made { identical(made, plan) }
  }

  (saved, reader) = (snapshot.now(), analyst.region)
  http.json(200, request.compute(() => results_for(saved, name, reader)))
}

fn results_for(saved: Snapshot, name: Name, reader: Region) -> Text {
  // It's planned by the definitions of the same instant as the values that it reads.
  claim before plan_for(catalog, _, _) { identical(catalog, saved.catalog) }
  claim before results.run(read_from, _, _, _) { identical(read_from, saved) }

  plan = plan_for(saved.catalog, name, reader)
  headings = error.found(saved.catalog.reports.get(name)).columns.map(column => column.heading())
  rows =
    results.run(saved, name, plan).map(row => json.encode_raw(row.map(value => value.to_json())))
  json.object()
    .put("columns", headings)
    .put("rows", rows)
    .put("plan", steps.describe(plan))
    .finish()
}

fn plan_for(catalog: Catalog, name: Name, reader: Region) -> Plan {
  claim if succeeds {
    catalog.reports.row(name) is some(report)
      and result.query.stands_for(report)
      and result.reader == reader
  }

  claim if succeeds {
    every source in result.query.sources {
      catalog.types.row(source.type_name) is some(record_type) and source.is_defined_by(record_type)
    }
  }

  // The report that's saved under this name is permitted by its types, as they are now.
  claim if succeeds {
    catalog.reports.row(name) is some(report) and every index in 0..=report.joins.size {
      (alias, type_name) = report.sources()[index]
      catalog.types.row(type_name) is some(record_type)
        and policy.permits(report, alias, record_type, reader)
    }
  }

  // A refusal names a field that the report uses, and that the reader may not read.
  claim before problems.restricted(blamed, _) {
    catalog.reports.row(name) is some(report) and any index in 0..=report.joins.size {
      (alias, type_name) = report.sources()[index]
      catalog.types.row(type_name) is some(record_type)
        and any field_name, field in record_type.fields {
          blamed == full_name(type_name, field_name)
            and report.uses_field(alias, field_name)
            and not field.read_in.has(reader)
        }
    }
  }

  defined = error.found(catalog.reports.get(name))
  asked = catalog.resolve(defined)
  prove every index, source in asked.sources {
    if catalog.types.row(source.type_name) is some(record_type) {
      policy.is_permitted(source, asked.has_totals, reader)
        == policy.permits(defined, source.alias, record_type, reader)
    }
  } by {
    if catalog.types.row(source.type_name) is some(record_type) {
      policy.is_about_the_report(asked, defined, index, record_type, reader)
    }
  }

  planner.plan(asked, reader) catch refusal {
    hidden = refusal.used.field else panic("an id is never to blame")
    field = full_name(refusal.source.type_name, refusal.used.name)
    prove defined.uses_facet(refusal.source.alias, refusal.used.facet())
    prove catalog.types.row(refusal.source.type_name) is some(record_type)
      and record_type.fields.get(refusal.used.name) == refusal.used.field
    readers = hidden.read_in.join(", ")
    fail problems.restricted(
      field,
      "{field} may only be read in {readers}. {explain(refusal, reader)}",
    )
  }
}

fn full_name(type_name: Name, field_name: Name) -> Text { "{type_name}.{field_name}" }

fn explain(refusal: Refusal, reader: Region) -> Text {
  match refusal.reason {
    :restricted(:key) => "The report shows it, groups by it or joins on it."
    :restricted(:extreme) => "The report takes its least or greatest."
    :restricted(:period_without_totals) => "The report lists its periods, with no totals."
    :restricted(:filter_without_totals) => "The report's rows are filtered by it."
    :restricted(:totals_not_allowed(breakdown)) => {
      facets = Set.of(breakdown.map(used => used.facet().text()))
      by = if facets.is_empty() { "" } else { " by {facets.keys().join(", ")}" }
      "No allowance for {reader} covers this report's totals of {refusal.source.type_name}{by}."
    }
    :cannot_meet(fields) =>
      "No one region may read all of {Set.of(fields).keys().join(", ")} to work out the total."
    :cannot_check =>
      "No one region may read it and all of an allowance's `by`, to look for small groups."
  }
}
