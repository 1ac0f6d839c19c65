// Looks for leaks without consulting the policy. If two sets of records differ only in what a
// region isn't entitled to know, any report has to give that region the same rows for both.
import random { Rng }
import ./calendar
import ./examples {
  Example, Feature, Record, any_example, any_small, each_mix_of, field_names, look_up, mixes,
  period_mixes, pick, regions, type_names,
}
import ./names { Name, Region }
import ./planner
import ./real_run
import ./results
import ./schema { Allowance }

// What an allowance lets out: for each combination of its `by`, the count and then the sums.
fn allowed_totals(records: [Record], allowance: Allowance) -> Map<List<Int?>, List<Int>> {
  var totals = Map<List<Int?>, List<Int>>()
  for record in records {
    key = allowance.by.map(facet => look_up(record, facet.text()))
    edit cell = totals.get_or_insert(key, List.filled(allowance.sum.size + 1, 0))
    cell[0] += 1
    for at, name in allowance.sum { cell[at + 1] += record[name] else 0 }
  }

  totals
}

// Changes or swaps values that `reader` may not read, wherever that leaves its allowed totals
// alone.
fn with_other_secrets(edit rng: Rng, example: Example, reader: Region) -> Example {
  var other = copy example
  for _ in 0..30 {
    type_name = pick(edit rng, type_names)
    record_type = example.types[type_name]
    name = pick(edit rng, field_names)
    var records = copy other.records[type_name]
    if records.is_empty() or record_type.fields[name].read_in.has(reader) { continue }

    (i, j) = (rng.below(records.size), rng.below(records.size))
    (first, second) = (records[i][name], records[j][name])
    records[i][name] = second
    records[j][name] = if rng.below(2) == 0 { first } else { any_small(edit rng) }
    is_unnoticeable = record_type.totals.all(allowance => {
      not allowance.read_in.has(reader)
        or allowed_totals(records, allowance)
          == allowed_totals(example.records[type_name], allowance)
    })

    if is_unnoticeable { other.records[type_name] = records }
  }

  other
}

fn look_for_leak(seed: u64, features: [Feature]) {
  var rng = random.new(seed)
  example = any_example(edit rng, features)
  for reader in regions {
    plan = planner.plan(example.query(), reader) catch _ { continue }
    other = with_other_secrets(edit rng, example, reader)
    expect results.run(example.snapshot(), "r", plan) == results.run(other.snapshot(), "r", plan)
  }
}

test "a report tells a region only what its fields and allowed totals do" (seed: u64) {
  look_for_leak(seed, each_mix_of([:periods, :ids]))
}

// A leak needs a rare mix of report and records, so this tries more than the test above would.
test "nor does any of the first few thousand reports" {
  set_time_limit(120s)
  features = each(mixes)
  for seed in 0..4_000 { look_for_leak(u64(seed), features) }
}

// Wherever the date is hidden from `reader`, and its allowances name just one period of it, moves
// each record to any day of that period.
fn with_other_days(edit rng: Rng, example: Example, reader: Region) -> Example {
  var other = copy example
  for type_name, record_type in example.types {
    by = record_type.totals.filter(each => each.read_in.has(reader)).flat_map(each => each.by)
    [named] =
      Set.of(by.filter(facet => facet.name == "d").map(facet => facet.text())).keys() else continue
    if record_type.fields["d"].read_in.has(reader) { continue }
    for edit record in other.records[type_name] {
      period = look_up(record, named) else continue
      record["d"] =
        pick(edit rng, calendar.days.filter(day => calendar.seen_as(named, day) == period))
    }
  }

  other
}

test "neither rows nor a refusal depend on a hidden date's day within its allowed period" {
  set_time_limit(120s)
  var compared = 0
  for seed in 0..12_000 {
    var rng = random.new(u64(seed))
    example = any_example(edit rng, period_mixes[seed % period_mixes.size])
    for reader in regions {
      other = with_other_days(edit rng, example, reader)
      if other.records == example.records { continue }
      answer = real_run.answer(example, reader)
      expect real_run.answer(other, reader) == answer
      if answer is not :rows { continue }
      plan = planner.plan(example.query(), reader)
      expect results.run(example.snapshot(), "r", plan) == results.run(other.snapshot(), "r", plan)
      if plan.query.sources.any(
        source => source.breakdown().any(used => used.name == "d" and not used.is_read_in(reader))
      ) {
        compared += 1
      }
    }
  }

  expect compared > 50
}

// What a clerk does to the record at `at`, which is a new one if it's past the end. With no values,
// it's deleted.
data Write { type_name: Name, at: Size, values: Record }

fn any_write(edit rng: Rng, example: Example, from: Region) -> Write {
  type_name = pick(edit rng, type_names)
  var values = Record()
  for name, field in example.types[type_name].fields {
    if field.read_in.has(from) and rng.below(3) > 0 { values[name] = any_small(edit rng) }
  }

  Write { type_name, at: rng.below(7), values }
}

fn apply(write: Write, edit example: Example) {
  edit records = example.records[write.type_name]
  if write.at >= records.size { records.push(Map.of(field_names, name => (name, none))) }
  at = min(write.at, records.size - 1)
  if write.values.is_empty() { _ = records.remove(at) }
  for name, value in write.values { records[at][name] = value }
}

// Draws new values for each field that `reader` may not read, and that none of its allowances
// names.
fn with_other_unnamed_secrets(edit rng: Rng, example: Example, reader: Region) -> Example {
  var other = copy example
  for type_name, record_type in example.types {
    for name, field in record_type.fields {
      is_named = record_type.totals.any(allowance => {
        allowance.read_in.has(reader)
          and (allowance.sum.has(name) or allowance.by.any(facet => facet.name == name))
      })

      if is_named or field.read_in.has(reader) { continue }
      for edit record in other.records[type_name] { record[name] = any_small(edit rng) }
    }
  }

  other
}

fn look_for_leak_by_writing(seed: u64) {
  var rng = random.new(seed)
  var example = any_example(edit rng)
  reader = pick(edit rng, regions)
  plan = planner.plan(example.query(), reader) catch _ { return }
  var other = with_other_unnamed_secrets(edit rng, example, reader)
  for _ in 0..4 {
    write = any_write(edit rng, example, reader)
    apply(write, edit example)
    apply(write, edit other)
    expect results.run(example.snapshot(), "r", plan) == results.run(other.snapshot(), "r", plan)
  }
}

test "whatever a region writes, it learns nothing of a field that its allowances don't name" {
  set_time_limit(120s)
  for seed in 0..2_000 { look_for_leak_by_writing(u64(seed)) }
}

test "nor does a refusal for a small group tell it anything of such a field" {
  set_time_limit(120s)
  for seed in 0..2_000 {
    var rng = random.new(u64(seed))
    example = any_example(edit rng, [:min_groups])
    reader = pick(edit rng, regions)
    other = with_other_unnamed_secrets(edit rng, example, reader)
    expect real_run.answer(example, reader) == real_run.answer(other, reader)
  }
}
