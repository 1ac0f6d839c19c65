import random
import ./examples {
  Example, Feature, Record, any_example, as_value, each_mix_of, mixes, period_mixes, regions,
  type_names, value_for,
}
import ./names { Region }
import ./periods { Facet }
import ./planner
import ./real_run
import ./report { Join, Output, Report }
import ./schema { Field, RecordType }
import ./single_store

// Returns none if the report is refused.
fn rows_for(example: Example, reader: Region, max_rows: Int = 1_000) -> List<Row>? {
  plan = planner.plan(example.query(), reader) catch _ { return none }
  run(example.snapshot(), "r", plan, max_rows)
}

fn expected_rows(example: Example) -> List<Row> {
  columns = example.report.columns
  single_store.rows(example)
    .map(row => List.filled_by(row.size, at => value_for(columns[at].field else "n", row[at])))
}

// Returns how many regions were permitted the report.
fn compare_with_single_store(seed: u64, features: [Feature]) -> Int {
  var rng = random.new(seed), permitted = 0
  example = any_example(edit rng, features)
  for reader in regions {
    expect (rows_for(example, reader) else continue) == expected_rows(example)
    permitted += 1
  }

  permitted
}

test "a permitted report gives exactly the rows of a single store" (seed: u64) {
  _ = compare_with_single_store(seed, each_mix_of([:periods, :ids]))
}

test "plenty of the made-up reports are permitted, and plenty refused" {
  var permitted = 0
  features = each_mix_of([:periods, :ids])
  for seed in 0..2_000 { permitted += compare_with_single_store(u64(seed), features) }

  expect 1_500 < permitted < 4_500
}

test "a report that passes its checks for small groups has no row dropped or blanked" {
  set_time_limit(120s)
  features = each(mixes)
  for seed in 0..2_000 {
    var rng = random.new(u64(seed))
    example = any_example(edit rng, features + [:min_groups])
    for reader in regions {
      if real_run.answer(example, reader) is not :rows { continue }
      expect rows_for(example, reader, max_rows: 10_000) == expected_rows(example)
    }
  }
}

test "a result that's too large is refused, and never cut short" (seed: u64) {
  var rng = random.new(seed)
  example = any_example(edit rng)
  found = rows_for(example, "de", max_rows: 3) catch failure {
    expect failure.status == 422
    return
  }

  if found is some(rows) { expect rows.size <= 3 and rows == expected_rows(example) }
}

fn with_columns(example: Example, columns: List<Output>) -> Example {
  Example { ..example, report: Report { ..example.report, columns } }
}

fn is_permitted(example: Example, reader: Region) -> Bool {
  _ = planner.plan(example.query(), reader) catch _ { return false }
  true
}

test "totals that are permitted one at a time are permitted together" {
  set_time_limit(120s)
  features = each_mix_of([:periods])
  for seed in 0..4_000 {
    var rng = random.new(u64(seed))
    example = any_example(edit rng, features)
    plain = example.report.columns.filter(column => column.total is none)
    totals = example.report.columns.filter(column => column.total is not none)
    if totals.size < 2 { continue }
    for reader in regions {
      expect is_permitted(example, reader)
        == totals.all(total => is_permitted(with_columns(example, plain + [total]), reader))
    }
  }
}

test "beside totals, a period is permitted as a plain column exactly when it is as a filter" {
  set_time_limit(120s)
  var hidden_but_permitted = 0
  for seed in 0..4_000 {
    var rng = random.new(u64(seed))
    example = any_example(edit rng, period_mixes[seed % period_mixes.size])
    if not example.query().has_totals { continue }
    field = "a.d:{examples.pick(edit rng, ["week", "month", "quarter", "year"])}"
    shown = with_columns(example, example.report.columns + [Output { field }])
    var filtered = copy example
    filtered.report.filters.push(report.Condition { field, op: :equal })
    for reader in regions {
      expect is_permitted(shown, reader) == is_permitted(filtered, reader)
      if is_permitted(shown, reader) and not example.types["a"].fields["d"].read_in.has(reader) {
        hidden_but_permitted += 1
      }
    }
  }

  expect hidden_but_permitted > 100
}

fn is_too_large(example: Example) -> Bool {
  _ = rows_for(example, "de", max_rows: 3) catch _ { return true }
  false
}

test "which totals a report has makes no difference to whether it's too large" {
  set_time_limit(120s)
  for seed in 0..2_000 {
    var rng = random.new(u64(seed))
    example = any_example(edit rng)
    if not is_permitted(example, "de") { continue }
    counts = example.report.columns.map(column => {
      if column.total is none { copy column } else { Output { total: :count } }
    })

    expect is_too_large(example) == is_too_large(with_columns(example, counts))
  }
}

// Lists the `n` of each record of a, once for each record of b that has the same.
fn joined_example(in_a: [Int], in_b: [Int]) -> Example {
  open = Field { kind: :number, kept_in: "de", read_in: ["de"] }
  Example {
    types: Map.of(type_names, name => (name, RecordType { fields: Map.of_pairs([("n", open)]) })),
    records: Map.of_pairs([("a", in_a.map(record_with)), ("b", in_b.map(record_with))]),
    report: Report {
      defined_in: "de",
      from: "a",
      joins: [Join { type_name: "b", on: Map.of_pairs([(Facet { name: "n" }, "a.n")]) }],
      filters: [],
      columns: [Output { field: "a.n" }],
    },
    constants: [],
  }
}

fn record_with(n: Int) -> Record { Map.of_pairs([("n", n)]) }

test "the limit on rows is exact, in the result and in each tally" {
  expect rows_for(joined_example([1, 2, 3], [1, 2, 3]), "de", max_rows: 3)?.size == 3
  expect rows_for(joined_example([1, 1], [1, 1]), "de", max_rows: 3) fails e and e.status == 422
  expect rows_for(joined_example([1, 2, 3, 4], [1]), "de", max_rows: 3) fails e and e.status == 422
  expect rows_for(joined_example([1], [1, 2, 3, 4]), "de", max_rows: 3) fails e and e.status == 422
}

test "the greatest values of two joined types make one row, however many pairs there are" {
  var example = joined_example([], [])
  for name in type_names {
    example.types[name].fields["m"] = example.types[name].fields["n"]
    example.records[name] = List.filled_by(1_001, m => Map.of_pairs([("n", 1), ("m", some(m))]))
  }

  example.report.columns = type_names.map(name => Output { total: :max, field: "{name}.m" })
  greatest = as_value(:number, 1_000)
  expect rows_for(example, "de", max_rows: 1_000_000) == [[greatest, greatest]]
}

test "a total that's too large is refused" {
  expect times(i128.max_value() / 2, 3) fails e and e.status == 422
  expect plus(i128.max_value(), 1) fails e and e.status == 422
}
