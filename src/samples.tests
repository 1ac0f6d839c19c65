// Types and reports for the tests that need no server.
import json
import ./names { Name }
import ./query { Query }
import ./report { Condition, Join, Output, Report, Total }
import ./scenes/helpers/company
import ./schema { RecordType }

pub fn find_type(name: Name) -> RecordType? {
  text = match name {
    "batch" => company.batch_type
    "plant" => company.plant_type
    else => return none
  }

  json.decode<RecordType>(text) catch _ { panic("the sample types are valid") }
}

// Columns are written as their headings are, such as batch.plant, count and sum(batch.cost).
fn output(heading: Str) -> Output {
  (word, rest) = heading.cut('(')
  total = Total.from_name(word) else return Output { field: heading }
  Output { total, field: rest?.trim_suffix(")") }
}

// A report on batches. `filters` are the fields that it filters by, and `joins` is a JSON list.
pub fn on_batches(columns: [Str], filters: [Str] = [], joins: Str = "[]") -> Query {
  defined = Report {
    defined_in: "us",
    from: "batch",
    joins: json.decode<List<Join>>(joins) catch _ { panic("the test's joins are valid") },
    filters: filters.map(field => Condition { field, op: :equal }),
    columns: columns.map(output),
  }

  query.resolve(defined, find_type)
}

pub const plants = `[{"type":"plant","on":{"name":"batch.plant"}}]`
