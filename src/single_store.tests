// What a report gives when all the records are in one place: nested loops, with no regions, groups
// or plan. It shares nothing with the code that it checks but the report's definition.
import ./examples { Example, Record, look_up }
import ./report { Comparison, Output }

// One record of each type so far, by the type's alias.
type Joined = Map<Text, Record>

fn field(joined: Joined, reference: Str) -> Int? {
  (alias, name) = reference.cut('.')
  value_of(joined[alias], name else panic("a reference has a dot"))
}

fn value_of(record: Record, facet: Str) -> Int? {
  if facet == "@id" { record["id"] } else { look_up(record, facet) }
}

// Here an id is one more field. The first record's is the least text, which is -1.
fn records_of(example: Example, type_name: Str) -> List<Record> {
  var records = copy example.records[type_name]
  for position, edit record in records { record["id"] = position - 1 }
  records
}

pub fn holds(value: Int?, op: Comparison, constant: Int?) -> Bool {
  b = constant else return (value is none) == (op is :equal)
  a = value else return false
  match op {
    :equal => a == b
    :not_equal => a != b
    :less => a < b
    :at_most => a <= b
    :greater => a > b
    :at_least => a >= b
  }
}

fn joined_and_filtered(example: Example) -> List<Joined> {
  asked = example.report
  var rows: List<Joined> =
    records_of(example, asked.from).map(record => Map.of_pairs([(asked.from, record)]))
  for join in asked.joins {
    var longer = List<Joined>()
    for row in rows {
      for record in records_of(example, join.type_name) {
        if join.on.all(
          (own, other) => value_of(record, own.name) is not none
            and value_of(record, own.text()) == field(row, other)
        ) {
          var next = copy row
          next[join.alias else join.type_name] = record
          longer.push(next)
        }
      }
    }

    rows = longer
  }

  for at, filter in asked.filters {
    rows.retain(row => holds(field(row, filter.field), filter.op, example.constants[at]))
  }

  rows
}

fn cell(rows: [Joined], column: Output) -> Int? {
  reference = column.field else return rows.size
  present = rows.filter_map(row => field(row, reference))
  match column.total else return field(rows[0], reference) {
    :count => rows.size
    :sum => present.sum()
    :min => present.min()
    :max => present.max()
  }
}

pub fn rows(example: Example) -> List<List<Int?>> {
  columns = example.report.columns
  plain = columns.filter(column => column.total is none)
  all = joined_and_filtered(example).sorted_by(row => key(row, plain))
  groups: List<List<Joined>> = if plain.size == columns.size {
    all.map(row => [row])
  } else if plain.is_empty() {
    [all]
  } else {
    all.chunks_by(row => key(row, plain)).map(group => copy group)
  }

  groups.map(group => columns.map(column => cell(group, column)))
}

// A missing value sorts first.
fn key(row: Joined, plain: [Output]) -> List<Int> {
  plain.map(column => cell([row], column) else -99)
}
