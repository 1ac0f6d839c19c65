// Checks the smallest group on made-up reports. Its model of the rule works on one list of records,
// and shares nothing with the code that plans and runs the checks.
import random
import ./calendar
import ./examples { Example, Record, any_example, look_up, mixes, regions }
import ./names { Name, Region }
import ./planner
import ./report { Output }
import ./results
import ./schema { Allowance }
import ./single_store

// A refusal has the field that it names.
pub type Answer = rows | restricted(Text) | group_too_small(Text)

pub fn answer(example: Example, reader: Region) -> Answer {
  asked = example.query()
  plan = planner.plan(asked, reader) catch refusal {
    return :restricted("{refusal.source.type_name}.{refusal.used.name}")
  }

  _ = results.run(example.snapshot(), "r", plan) catch failure {
    expect failure.status == 403 and failure.client_code() == "group_too_small"
    (_, details) = failure.sentence() else panic("a refusal has details")
    return :group_too_small(Map.of_pairs(details)["field"])
  }

  :rows
}

// A column that sums a field which the reader may not read.
data HiddenSum { alias: Text, type_name: Name, name: Name }

fn split(reference: Str) -> (Text, Text) {
  (alias, facet) = reference.cut('.')
  (alias, facet else panic("a reference has a dot"))
}

fn hidden_sums(example: Example, reader: Region) -> List<HiddenSum> {
  asked = example.report
  asked.columns.filter(column => column.total == :sum).filter_map(column => {
    (alias, name) = split(try column.field)
    type_name = asked.joins.first_where(join => join.alias == alias)?.type_name else asked.from
    if example.types[type_name].fields[name].read_in.has(reader) { return none }
    HiddenSum { alias, type_name, name }
  })
}

// The fields and periods that the report groups, filters or joins this use of a type by.
fn breakdown(example: Example, alias: Str) -> List<Text> {
  asked = example.report
  var references = List<Text>()
  for column in asked.columns {
    if column.total is none and column.field is some(field) { references.push(field) }
  }

  for filter in asked.filters { references.push(filter.field) }
  for join in asked.joins {
    for own, other in join.on {
      references.extend(["{join.alias else join.type_name}.{own}", other])
    }
  }

  references
    .map(reference => split(reference))
    .filter(found => found.0 == alias)
    .map(found => found.1)
}

fn permitting(example: Example, sum: HiddenSum, reader: Region) -> List<Allowance> {
  record_type = example.types[sum.type_name]
  record_type.totals.filter(allowance => {
    can_meet = regions.any(region => {
      (allowance.by.map(facet => facet.name) + [sum.name]).all(
        name => record_type.fields[name].read_in.has(region)
      )
    })

    allowance.read_in.has(reader)
      and allowance.sum.has(sum.name)
      and breakdown(example, sum.alias)
        .all(used => allowance.by.any(named => calendar.covered_by(named.text()).has(used)))
      and (allowance.min_group == 1 or can_meet)
  })
}

fn has_small_group(example: Example, sum: HiddenSum, allowance: Allowance) -> Bool {
  var records: List<Record> = copy example.records[sum.type_name]
  for at, filter in example.report.filters {
    (alias, facet) = split(filter.field)
    if alias != sum.alias { continue }
    records.retain(
      record => single_store.holds(look_up(record, facet), filter.op, example.constants[at])
    )
  }

  records.any(record => {
    group = records.filter(
      other => allowance.by.all(
        facet => look_up(other, facet.text()) == look_up(record, facet.text())
      )
    )
    0 < group.count(other => other[sum.name] is not none) < allowance.min_group
  })
}

// Any of these would be right. The rest of the rule is what it is with no smallest group.
fn right_answers(example: Example, reader: Region) -> List<Answer> {
  var lenient = copy example
  for _, edit record_type in lenient.types {
    for edit allowance in record_type.totals { allowance.min_group = 1 }
  }

  var restricted = List<Answer>(), too_small = List<Answer>()
  if answer(lenient, reader) is :restricted(field) { restricted.push(:restricted(field)) }
  for sum in hidden_sums(example, reader) {
    (field, allowances) = ("{sum.type_name}.{sum.name}", permitting(example, sum, reader))
    if allowances.is_empty() { restricted.push(:restricted(field)) }
    if allowances.all(allowance => has_small_group(example, sum, allowance)) {
      too_small.push(:group_too_small(field))
    }
  }

  if not restricted.is_empty() {
    restricted
  } else if not too_small.is_empty() {
    too_small
  } else {
    [:rows]
  }
}

test "a hidden sum is given exactly when an allowance that permits it has no small group" {
  set_time_limit(120s)
  var given = 0, refused = 0
  features = each(mixes)
  for seed in 0..7_000 {
    var rng = random.new(u64(seed))
    example = any_example(edit rng, features + [:min_groups])
    for reader in regions {
      found = answer(example, reader)
      expect right_answers(example, reader).has(found)
      if found is :group_too_small(_) { refused += 1 }
      if found is :rows and not hidden_sums(example, reader).is_empty() { given += 1 }
    }
  }

  expect given > 200 and refused > 200
}

// How many times the record at `at` goes into this sum, in each of the report's rows.
fn weights(example: Example, sum: HiddenSum, at: Size) -> List<Int?> {
  var marked = copy example
  for index, edit record in marked.records[sum.type_name] {
    record["mark"] = if index == at { 1 } else { 0 }
  }

  marked.report.columns.push(Output { total: :sum, field: "{sum.alias}.mark" })
  single_store.rows(marked).map(row => row[row.size - 1])
}

// This doesn't consult the rule, or look at any allowance's `by`.
test "each hidden value in a sum is mixed with enough others that no row tells apart from it" {
  set_time_limit(120s)
  features = each(mixes)
  for seed in 0..2_000 {
    var rng = random.new(u64(seed))
    example = any_example(edit rng, features + [:min_groups])
    reader = regions[seed % 3]
    if answer(example, reader) is not :rows { continue }
    for sum in hidden_sums(example, reader) {
      var found = List<List<Int?>>()
      for at, record in example.records[sum.type_name] {
        if record[sum.name] is not none { found.push(weights(example, sum, at)) }
      }

      for own in found.filter(each => each.any(weight => weight != 0)) {
        expect example.types[sum.type_name].totals.any(allowance => {
          allowance.read_in.has(reader)
            and allowance.sum.has(sum.name)
            and found.count(other => other == own) >= allowance.min_group
        })
      }
    }
  }
}
