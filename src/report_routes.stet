// Analysts save reports. Every analyst can see them, but only the defining region's can change one.
// An administrator can list their names and delete any, so that none is stranded by its region.
import error
import json { Json }
import server/http { Request, Response }
import server/verbs { Verbs }
import ./access { Analyst, AnalystOrAdmin, Authority }
import ./catalog { Catalog, database }
import ./cells { Put }
import ./names { Name }
import ./periods { Facet, id_name }
import ./problems
import ./query { Filter, Query, Used }
import ./report { Comparison, Condition, Join, Output, Reference, Report }
import ./snapshot
import ./values { Value }
import ./views { ReportView }
import ./writes { Prepared }

pub fn add_routes(edit router: http.Router<Text>) {
  // Without `sensitive`, the catalog would keep a hash of the body with an idempotency key.
  router.with(http.Options { sensitive: true }, group => group.write("PUT /reports/:name", define))
  router.write("DELETE /reports/:name", delete)
  router.read("GET /reports", list)
  router.read("GET /reports/:name", show)
}

data SentFilter { field: Reference, op: Comparison, value: json.Tree }

data SentReport {
  from: Name,
  join: List<Join> = [],
  filters: List<SentFilter> = [],
  columns: List<Output>,
}

SentReport is Json { filters as "where" }

fn define(analyst: Analyst, request: Request, name: Name, sent: SentReport) -> Response {
  region = analyst.region
  defined = Report {
    defined_in: region,
    from: sent.from,
    joins: sent.join,
    filters: sent.filters.map(condition_for),
    columns: sent.columns,
  }

  writes.save(
    request,
    analyst.caller,
    saved => {
      puts = clear_constants(saved.catalog, name, :employee_in(region))
        + put_constants(name, saved.catalog.resolve(defined), sent.filters)
      Prepared { puts, adds_to_catalog: true }
    },
    (catalog, _) => {
      catalog.reports.put(name, defined)
      http.empty(204)
    },
  )
}

// The catalog's part of a filter. `put_constants` refuses a value that doesn't suit it.
fn condition_for(sent: SentFilter) -> Condition {
  claim result.field == sent.field and result.op == sent.op

  // It has the text that an id is compared with, and nothing that a field is.
  claim every alias: Name {
    every facet: Facet {
      if report.refers_to(sent.field, alias, facet) {
        if facet == Facet { name: id_name } and sent.value is :text(text) {
          result.id == text
        } else {
          result.id is none
        }
      }
    }
  }

  id: Text? = if report.names_id(sent.field) and sent.value is :text(text) { text } else { none }
  Condition { field: sent.field, op: sent.op, id }
}

fn delete(by: AnalystOrAdmin, request: Request, name: Name) -> Response {
  writes.delete(
    request,
    by.caller,
    catalog => {
      _ = error.found(catalog.reports.get(name))
      clear_constants(catalog, name, by.authority)
    },
    catalog => catalog.reports.remove(name),
  )
}

fn put_constants(name: Name, asked: Query, sent: [SentFilter]) -> List<Put> {
  // Each filter's value goes to the home of the field that it's compared with, and nowhere else.
  claim if succeeds {
    every source in asked.sources {
      every filter in source.filters {
        filter.used.field is none or any put in result { is_put_for(put, name, filter, sent) }
      }
    }
  }

  claim if succeeds {
    every put in result {
      any source in asked.sources {
        any filter in source.filters { is_put_for(put, name, filter, sent) }
      }
    }
  }

  asked.filters().filter_map(
    filter => put_constant(name, filter, constant_for(filter, sent[filter.position].value))
  )
}

spec fn is_put_for(put: Put, name: Name, filter: Filter, sent: [SentFilter]) -> Bool {
  filter.used.field?.kept_in == put.region
    and put.address == cells.in_report(name, filter.position)
    and sent.get(filter.position) is some(given)
    and read_constant(filter.used, given.value) == put.value
}

fn constant_for(filter: Filter, sent: json.Tree) -> Value {
  claim if succeeds { read_constant(filter.used, sent) == result }
  claim if succeeds {
    (if filter.used.period is some(period) {
      result.is_period(period)
    } else {
      result.is_of(filter.used.kind())
    }) and (result is not :missing or filter.op is :equal | :not_equal)
  }

  (path, used) = ("where[{filter.position}].value", filter.used)
  constant = read_constant(used, sent) else {
    expected = used.period?.expected() else values.expected(used.kind())
    fail problems.invalid(path, "It must be {expected}, or null.")
  }

  if constant is :missing and filter.op is not :equal | :not_equal {
    fail problems.invalid(path, "Only = and != can compare with null.")
  }

  constant
}

fn read_constant(used: Used, sent: json.Tree) -> Value? {
  match used.period {
    some(period) => values.period_from_json(period, sent)
    none => values.from_json(used.kind(), sent)
  }
}

// What a field is compared with may well be one of its values, so it's kept where they are. A
// filter on an id has no cell.
fn put_constant(name: Name, filter: Filter, constant: Value) -> Put? {
  claim result?.region == filter.used.field?.kept_in
  claim if result is some(put) {
    put.address == cells.in_report(name, filter.position) and put.value == constant
  }

  cells.put(try filter.used.field, cells.in_report(name, filter.position), constant)
}

// Empties the cells of the report that has this name, if there is one and `by` may change it.
fn clear_constants(catalog: Catalog, name: Name, by: Authority) -> List<Put> {
  claim if succeeds and catalog.reports.row(name) is some(earlier) {
    by is :administrator or by == :employee_in(earlier.defined_in)
  }

  earlier = catalog.reports.get(name) else return []
  if by is :employee_in(region) and region != earlier.defined_in {
    fail error.forbidden(code: "another_regions_report")
  }

  catalog.resolve(earlier).filters().filter_map(filter => put_constant(name, filter, :missing))
}

data ReportList is Json { reports: List<Text> }

fn list(_: AnalystOrAdmin, request: Request) -> ReportList {
  database.read(request, catalog => ReportList { reports: catalog.reports.all().keys() })
}

fn show(analyst: Analyst, name: Name) -> ReportView {
  claim before views.definition(_, _, reader) { reader == analyst.region }

  views.definition(snapshot.now(), name, analyst.region)
}
