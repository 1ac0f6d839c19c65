// The steps of a plan that run in the reader's region: weighing the checks' verdicts, joining the
// sources' groups, and totaling.
//
// A joined row pairs one group from each source, and stands for every pairing of their records. So
// its count is the product of theirs, and a group's sum is repeated for each pairing of the others.
part results_terms

import error
import ./names { Name, Region }
import ./planner { Check, Plan }
import ./policy
import ./problems
import ./query { Column, Query, Slot, Source, Used }
import ./snapshot { Snapshot }
import ./tallying { Group }
import ./values { Value, are_comparable, is_less, units_in_one }

pub type Row = List<Value>

// Returns the report's rows, sorted by its plain columns from left to right. It fails if a hidden
// sum has a small group, or if the result, or a source's groups or a join on the way to it, has
// more than `max_rows`.
pub fn run(saved: Snapshot, report_name: Name, plan: Plan, max_rows: Int = 1_000_000) -> List<Row> {
  // Rows are only returned, and a tally is only sent, if no hidden sum has a small group.
  claim if succeeds { has_large_groups(saved, report_name, plan) }
  claim before tallying.groups_of(_, _, _, _, measure) {
    measure is :holders or has_large_groups(saved, report_name, plan)
  }

  claim before problems.group_too_small(_) { not has_large_groups(saved, report_name, plan) }

  // No tally is sent to the reader until every source has passed.
  check_sources(saved, report_name, plan)

  query = plan.query
  var groups = List<List<Group>>(), spans = List<List<List<Span>>>(), joined: List<Pairing> = [[]]
  for index, source in query.sources {
    groups.push(tallying.groups_of(saved, report_name, source, plan.tallies[index]))
    if groups[index].size > max_rows { fail too_many_rows(max_rows) }
    joined = join(joined, groups, source, max_rows)
    spans.push(List.filled_by(source.extremes.size, at => {
      split = source.split_by(source.extremes[at])
      spans_of(
        groups[index],
        tallying.groups_of(saved, report_name, split, plan.extreme_tallies[index][at]),
      )
    }))
  }

  var rows = List<Row>()
  for outcome in outcomes(query, joined, groups, spans) {
    copies = if query.has_totals { 1 } else { outcome.count }
    if copies > max_rows - rows.size { fail too_many_rows(max_rows) }
    rows.grow_by(Int(copies), outcome.row)
  }

  rows
}

fn check_sources(saved: Snapshot, report_name: Name, plan: Plan) {
  claim succeeds == has_large_groups(saved, report_name, plan)
  claim before tallying.groups_of(_, _, _, _, measure) { measure is :holders }
  claim before problems.group_too_small(_) { not has_large_groups(saved, report_name, plan) }

  for index, source in plan.query.sources {
    check_groups(saved, report_name, source, plan.checks[index], plan.reader)
  }
}

// Fails unless each of the source's hidden sums has an allowance under which no group is small.
fn check_groups(
  saved: Snapshot,
  report_name: Name,
  source: Source,
  checks: [Check],
  reader: Region,
) {
  proved require planner.check_all_of(checks, source, reader)
  claim succeeds
    == every sum in source.sums { may_have_sum(saved, report_name, source, sum, reader) }

  var waiting = policy.sums_to_check(source, reader)
  for done, check in checks {
    invariant every sum: Used {
      waiting.has(sum)
        == (policy.needs_check(source, sum, reader) and not any earlier in checks[..done] {
          earlier.tally.sums.has(sum)
            and tallying.has_no_small_group(saved, report_name, source, earlier.allowance, sum)
        })
    }

    if not check.tally.sums.any(sum => waiting.has(sum)) { continue }
    passed = tallying.verdict_of(saved, report_name, source, check)
    waiting.retain(sum => not passed.has(sum))
  }

  if waiting.first() is some(sum) {
    fail problems.group_too_small("{source.type_name}.{sum.name}")
  }
}

// The least and the greatest value that a group's records have in one field.
data Span { least: Value = :missing, greatest: Value = :missing }

// Returns a span for each of `groups`. `split` has the same records, with the field as a last key.
fn spans_of(groups: [Group], split: [Group]) -> List<Span> {
  var spans = Map.of(groups, group => (copy group.keys, Span {}))
  for part in split {
    last = part.keys.size - 1
    edit span = spans.get(part.keys[..last]) else panic("both tallies have the same records")
    span.least = extreme(span.least, part.keys[last], is_min: true)
    span.greatest = extreme(span.greatest, part.keys[last], is_min: false)
  }

  spans.values()
}

// For each source so far, the position of one of its groups.
type Pairing = List<Size>

fn key_at(groups: [List<Group>], pairing: Pairing, slot: Slot) -> read Value {
  groups[slot.source][pairing[slot.source]].keys[slot.at]
}

// `spans` is by source, then by extreme, and then by group.
fn span_at(spans: [List<List<Span>>], pairing: Pairing, slot: Slot) -> read Span {
  spans[slot.source][slot.at][pairing[slot.source]]
}

// Pairs each of `earlier` with the matching groups of `source`, which are the last in `groups`. The
// first source has no links, so all of its groups match. A missing value matches nothing.
fn join(earlier: [Pairing], groups: [List<Group>], source: Source, max_rows: Int) -> List<Pairing> {
  claim if succeeds {
    result == earlier.flat_map(pairing => extensions(pairing, groups, source))
  }

  matches = by_linked_values(groups[groups.size - 1], source)
  var joined = List<Pairing>()
  for pairing in earlier {
    wanted = source.links.map(link => copy key_at(groups, pairing, link.earlier))
    prove wanted == wanted_values(groups, pairing, source)
    add_pairings(edit joined, pairing, matches.get(wanted) else continue)
    if joined.size > max_rows { fail too_many_rows(max_rows) }
  }

  joined
}

fn add_pairings(edit joined: List<Pairing>, pairing: Pairing, positions: [Size]) {
  claim joined == old joined + positions.map(position => pairing + [position])

  for position in positions { joined.push(copy pairing + [position]) }
}

fn by_linked_values(candidates: [Group], source: Source) -> Map<List<Value>, List<Size>> {
  claim every wanted: List<Value> {
    (result.get(wanted) else []) == matching(candidates, source, wanted)
  }

  var matches = Map<List<Value>, List<Size>>()
  for position, group in candidates {
    invariant every wanted: List<Value> {
      (matches.get(wanted) else []) == matching(candidates[..position], source, wanted)
    }

    linked = source.links.map(link => group.keys[link.at])
    if not linked.has(:missing) { matches.get_or_insert(linked, []).push(position) }
  }

  matches
}

// One of the result's rows, and the number of joined records that it stands for.
data Outcome { row: Row, count: i128 }

fn outcomes(
  query: Query,
  joined: [Pairing],
  groups: [List<Group>],
  spans: [List<List<Span>>],
) -> List<Outcome> {
  plain = query.columns.filter_map(column => if column is :value(slot) { slot } else { none })
  empty = Outcome { row: query.columns.map(of_no_records), count: 0 }

  // Totals that aren't broken down make one row, even when there are no records.
  var by_key = Map<List<Value>, Outcome>()
  if plain.is_empty() { by_key[[]] = empty }

  for pairing in joined {
    var count: i128 = 1
    for source, position in pairing { count = times(count, groups[source][position].count) }

    key = plain.map(slot => copy key_at(groups, pairing, slot))
    edit outcome = by_key.get_or_insert_by(key, () => empty)
    outcome.count = plus(outcome.count, count)
    for at, column in query.columns {
      outcome.row[at] = match column {
        :value(slot) => copy key_at(groups, pairing, slot)
        :min(slot) => extreme(outcome.row[at], span_at(spans, pairing, slot).least, is_min: true)
        :max(slot) =>
          extreme(outcome.row[at], span_at(spans, pairing, slot).greatest, is_min: false)
        :count => :number(times(outcome.count, units_in_one))
        :sum(slot) => {
          group = groups[slot.source][pairing[slot.source]]
          :number(sum) = outcome.row[at] else panic("a sum starts at zero")
          :number(plus(sum, times(group.sums[slot.at], count / group.count)))
        }
      }
    }
  }

  var sorted = by_key.entry_list()
  sorted.sort_with((a, b) => values.sorts_before(a.key, b.key))
  sorted.map(entry => entry.value)
}

// A sum of nothing is zero. A null would tell the reader that a group's values are all missing,
// which is more than an allowance lets out.
fn of_no_records(column: Column) -> Value {
  match column {
    :count | :sum(_) => :number(0)
    :value(_) | :min(_) | :max(_) => :missing
  }
}

fn extreme(best: Value, next: Value, is_min: Bool) -> Value {
  claim result == best or result == next
  claim if are_comparable(best, next) {
    every value in [best, next] {
      value is :missing
        or (result is not :missing
          and not if is_min { is_less(value, result) } else { is_less(result, value) })
    }
  }

  if next is :missing { return best }
  if best is :missing or (next.sort_key() < best.sort_key()) == is_min { next } else { best }
}

fn plus(a: i128, b: i128) -> i128 { a.checked_add(b) else fail total_too_large() }

fn times(a: i128, b: i128) -> i128 { a.checked_mul(b) else fail total_too_large() }

fn total_too_large() -> error.Error { problems.too_large(422, "A total has over 34 digits.") }

fn too_many_rows(max_rows: Int) -> error.Error {
  problems.too_large(422, "The report has over {max_rows} rows, at its end or on the way.")
}
