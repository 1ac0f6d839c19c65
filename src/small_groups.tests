// A model of the smallest group. It works on one list of records, and shares nothing with the code
// that plans and runs the checks.
import ./calendar
import ./examples { Answer, Example, Record, look_up, regions }
import ./names { Name, Region }
import ./report { Output }
import ./schema { Allowance }
import ./single_store

// A column that sums a field which the reader may not read.
pub data HiddenSum { alias: Text, type_name: Name, name: Name }

fn split(reference: Str) -> (Text, Text) {
  (alias, facet) = reference.cut('.')
  (alias, facet else panic("a reference has a dot"))
}

pub fn hidden_sums(example: Example, reader: Region) -> List<HiddenSum> {
  asked = example.report
  asked.columns.filter(column => column.total == :sum).filter_map(column => {
    (alias, name) = split(try column.field)
    type_name = asked.joins.first_where(join => join.alias == alias)?.type_name else asked.from
    if example.types[type_name].fields[name].read_in.has(reader) { return none }
    HiddenSum { alias, type_name, name }
  })
}

// The fields and periods that the report groups, filters or joins this use of a type by.
fn breakdown(example: Example, alias: Str) -> List<Text> {
  asked = example.report
  var references = List<Text>()
  for column in asked.columns {
    if column.total is none and column.field is some(field) { references.push(field) }
  }

  for filter in asked.filters { references.push(filter.field) }
  for join in asked.joins {
    for own, other in join.on {
      references.extend(["{join.alias else join.type_name}.{own}", other])
    }
  }

  references
    .map(reference => split(reference))
    .filter(found => found.0 == alias)
    .map(found => found.1)
}

fn permitting(example: Example, sum: HiddenSum, reader: Region) -> List<Allowance> {
  record_type = example.types[sum.type_name]
  record_type.totals.filter(allowance => {
    can_meet = regions.any(region => {
      (allowance.by.map(facet => facet.name) + [sum.name]).all(
        name => record_type.fields[name].read_in.has(region)
      )
    })

    allowance.read_in.has(reader)
      and allowance.sum.has(sum.name)
      and breakdown(example, sum.alias)
        .all(used => allowance.by.any(named => calendar.covered_by(named.text()).has(used)))
      and (allowance.min_group == 1 or can_meet)
  })
}

fn has_small_group(example: Example, sum: HiddenSum, allowance: Allowance) -> Bool {
  var records: List<Record> = copy example.records[sum.type_name]
  for at, filter in example.report.filters {
    (alias, facet) = split(filter.field)
    if alias != sum.alias { continue }
    records.retain(
      record => single_store.holds(look_up(record, facet), filter.op, example.constants[at])
    )
  }

  records.any(record => {
    group = records.filter(
      other => allowance.by.all(
        facet => look_up(other, facet.text()) == look_up(record, facet.text())
      )
    )
    0 < group.count(other => other[sum.name] is not none) < allowance.min_group
  })
}

// Any of these would be right. For the rest of the rule it goes by `lenient`, which is the answer
// if no allowance has a smallest group.
pub fn right_answers(example: Example, reader: Region, lenient: Answer) -> List<Answer> {
  var restricted = List<Answer>(), too_small = List<Answer>()
  if lenient is :restricted(field) { restricted.push(:restricted(field)) }
  for sum in hidden_sums(example, reader) {
    (field, allowances) = ("{sum.type_name}.{sum.name}", permitting(example, sum, reader))
    if allowances.is_empty() { restricted.push(:restricted(field)) }
    if allowances.all(allowance => has_small_group(example, sum, allowance)) {
      too_small.push(:group_too_small(field))
    }
  }

  if not restricted.is_empty() {
    restricted
  } else if not too_small.is_empty() {
    too_small
  } else {
    [:rows]
  }
}

// How many times the record at `at` goes into this sum, in each of the report's rows.
pub fn weights(example: Example, sum: HiddenSum, at: Size) -> List<Int?> {
  var marked = copy example
  for index, edit record in marked.records[sum.type_name] {
    record["mark"] = if index == at { 1 } else { 0 }
  }

  marked.report.columns.push(Output { total: :sum, field: "{sum.alias}.mark" })
  single_store.rows(marked).map(row => row[row.size - 1])
}
