// The steps of a plan that come before the reader's region: scans, and the tallies and checks that
// they feed.
part tallying_terms

import ./cells
import ./names { Name, Region }
import ./periods { Facet, id_name }
import ./planner { Check, Scan, Tally, do_all_of, is_fed, stays_home }
import ./policy
import ./query { Filter, Source, Used }
import ./report { Comparison }
import ./schema { Allowance, RecordType }
import ./snapshot { Folder, Snapshot }
import ./values { Value, are_comparable, is_less }

// The records that share one combination of a source's keys. `sums` is in the source's order.
pub data Group { keys: List<Value>, count: Int, sums: List<i128> }

// What a tally adds up for each of its sums: the values, or the number of records that hold one.
pub type Measure = amounts | holders

fn Measure.of(self, value: Value) -> i128 {
  claim result == units_of(self, value)

  match (self, value) {
    (:amounts, :number(units)) => units
    (:amounts, _) | (:holders, :missing) => 0
    (:holders, _) => 1
  }
}

// Records are scanned this many at a time, so a report holds its groups and not all of their
// records.
const batch_size = 1_000

// Returns those of the check's sums that have no small group. That's all that leaves its region.
pub fn verdict_of(saved: Snapshot, report_name: Name, source: Source, check: Check) -> List<Used> {
  proved require stays_home(check.tally)
    and is_fed(check.tally, source.grouped_for(check.allowance, []))
  claim every sum: Used {
    result.has(sum)
      == (check.tally.sums.has(sum)
        and has_no_small_group(saved, report_name, source, check.allowance, sum))
  }

  grouped = source.grouped_for(check.allowance, check.tally.sums)
  groups = groups_of(saved, report_name, grouped, [check.tally], :holders)
  var passed = List<Used>()
  for at, sum in grouped.sums {
    proof small_groups_show(saved, report_name, source, check, groups, at)
    if not groups.any(group => 0 < group.sums[at] < check.allowance.min_group) { passed.push(sum) }
  }

  passed
}

// Runs a source's tallies, and merges their groups.
pub fn groups_of(
  saved: Snapshot,
  report_name: Name,
  source: Source,
  tallies: [Tally],
  measure: Measure = :amounts,
) -> List<Group> {
  proved require do_all_of(tallies, source) and every tally in tallies { stays_home(tally) }
  spec subject = Subject { saved, report_name, source, measure }
  claim subject.are_groups(result, ids_of(saved, source.type_name))

  ids = ids_of(saved, source.type_name)
  var merged = run_tally(saved, report_name, source, tallies[0], ids, measure)
  spec var summed = tallies[0].sums[..]
  for next in 1..tallies.size {
    // The groups have the totals of the tallies so far, and zeros for the rest.
    invariant subject.is_tallied(merged, ids, summed)
    invariant every sum: Used {
      summed.has(sum) == any i in 0..next { tallies[i].sums.has(sum) }
    }

    more = run_tally(saved, report_name, source, tallies[next], ids, measure)
    spec before = merged
    add_sums(edit merged, more)
    proof with_tally(subject, before, more, merged, ids, summed, tallies[next].sums)
    spec summed = summed + tallies[next].sums
  }

  proof when_all_are_summed(subject, merged, ids, summed)
  merged.values()
}

fn ids_of(saved: Snapshot, type_name: Name) -> List<Text> {
  claim every id: Text {
    result.has(id) == (saved.catalog.records.row((type_name, id)) is not none)
  }

  claim result.all_distinct(id => id)

  saved.catalog.records.all().under(type_name).keys().map(key => key.1)
}

// Each tally has the same groups and counts, and leaves the other tallies' sums at zero.
fn add_sums(edit groups: Map<List<Value>, Group>, more: Map<List<Value>, Group>) {
  claim every keys: List<Value> { groups.has(keys) == (old groups).has(keys) }
  claim every keys, group in groups {
    (old groups).get(keys) is some(was)
      and more.get(keys) is some(other)
      and is_sum_of(group, was, other)
  }

  for keys, edit group in groups {
    group.add_sums(more.get(keys) else panic("each tally has the same groups"))
  }
}

fn Group.add_sums(edit self, other: Group) {
  claim is_sum_of(self, old self, other)

  for at in 0..@sums.size { @sums[at] += other.sums[at] }
}

fn run_tally(
  saved: Snapshot,
  report_name: Name,
  source: Source,
  tally: Tally,
  ids: [Text],
  measure: Measure,
) -> Map<List<Value>, Group> {
  proved require stays_home(tally) and is_fed(tally, source)
  spec subject = Subject { saved, report_name, source, measure }
  claim subject.is_tallied(result, ids, tally.sums)

  // A record's values arrive in the order of the scans.
  carried = tally.scans.flat_map(scan => scan.carried)
  key_places = source.keys.map(key => carried.find(key) else panic("a scan carries each key"))
  sum_places = source.sums.map(sum => if tally.sums.has(sum) { carried.find(sum) } else { none })
  prove every sum in tally.sums { carried.has(sum) }

  var groups = Map<List<Value>, Group>(), first: Size = 0
  while first < ids.size {
    invariant first <= ids.size and subject.is_tallied(groups, ids[..first], tally.sums)

    batch = ids[first..].first_items(batch_size)
    for index, arrived in run_scans(saved, report_name, source, tally, batch) {
      invariant subject.is_tallied(groups, ids[..first + index], tally.sums)

      spec id = ids[first + index]
      spec before = groups
      prove batch[index] == id
      if arrived is some(record) {
        keys = key_places.map(place => record[place])
        prove every at, sum in source.sums {
          amount(measure, record, sum_places[at])
            == if tally.sums.has(sum) { units_of(measure, subject.value(id, sum)) } else { 0 }
        }

        add_record(edit groups, keys, record, sum_places, measure)
        proof with_record(
          subject,
          before,
          groups,
          ids,
          first + index,
          tally.sums,
          keys,
          record,
          sum_places,
        )
      } else {
        proof without_record(subject, groups, ids, first + index, tally.sums)
      }
    }

    first += batch.size
  }

  groups
}

// `sum_places` says where the record has each of the sums that this tally adds up.
fn add_record(
  edit groups: Map<List<Value>, Group>,
  keys: List<Value>,
  record: [Value],
  sum_places: [Int?],
  measure: Measure,
) {
  proved require if groups.get(keys) is some(group) { group.sums.size == sum_places.size }
  claim is_added(old groups, groups, keys, record, sum_places, measure)

  edit group = groups.get_or_insert_by(keys, () => {
    Group { keys, count: 0, sums: List.filled(sum_places.size, i128(0)) }
  })

  group.add(record, sum_places, measure)
}

fn Group.add(edit self, record: [Value], sum_places: [Int?], measure: Measure) {
  proved require @sums.size == sum_places.size
  claim @keys == old @keys and @count == old @count + 1 and @sums.size == sum_places.size
  claim every at, place in sum_places {
    @sums[at] == (old @sums)[at] + amount(measure, record, place)
  }

  @count += 1
  for at, place in sum_places {
    if place is some(found) { @sums[at] += measure.of(record[found]) }
  }
}

// Returns what reaches the tally of each record: the values from all of its scans, or none for a
// record that fails any of the source's filters.
fn run_scans(
  saved: Snapshot,
  report_name: Name,
  source: Source,
  tally: Tally,
  ids: [Text],
) -> List<List<Value>?> {
  proved require stays_home(tally) and is_fed(tally, source)
  spec subject = Subject { saved, report_name, source }
  claim subject.are_scanned(result, ids, source.filters, tally.scans.flat_map(scan => scan.carried))

  sent = tally.scans.map(scan => {
    run_scan(saved.folder(scan.region), report_name, source, scan, ids)
  })

  prove every at, scan in tally.scans {
    subject.are_scanned(sent[at], ids, scan.filters, scan.carried)
  }

  prove every index in 0..ids.size {
    subject.is_assembled(sent, index, ids[index], tally.scans)
  } by {
    scans_add_up(subject, sent, ids, index, tally.scans)
  }

  prove every id in ids {
    subject.meets_all(id, source.filters)
      == every scan in tally.scans { subject.meets_all(id, scan.filters) }
  }

  prove every index, id in ids {
    subject.meets_all(id, source.filters) == every records in sent { records[index] is not none }
  }

  List.filled_by(ids.size, index => assemble(sent, index))
}

// Returns each record's carried values, or none for one that fails a filter. A scan is given one
// region's folder, and that's where it finds what its fields are compared with. It turns dates
// into periods itself, so a date that's only wanted for its period goes no further.
fn run_scan(
  folder: Folder,
  report_name: Name,
  source: Source,
  scan: Scan,
  ids: [Text],
) -> List<List<Value>?> {
  claim every saved: Snapshot {
    if (every address: cells.Address { folder.cell(address) == saved.cell(scan.region, address) })
        and (every used in scan.carried { used.home_for(scan.region) == scan.region })
        and (every filter in scan.filters { filter.used.home_for(scan.region) == scan.region }) {
      Subject { saved, report_name, source }.are_scanned(result, ids, scan.filters, scan.carried)
    }
  }

  type_name = source.type_name
  tests = scan.filters.map(filter => (filter, constant_in(folder, report_name, filter)))
  ids.map(id => {
    is_wanted = tests.all(((filter, constant)) => {
      passes(value_in(folder, type_name, filter.used, id), filter.op, constant)
    })

    if is_wanted {
      some(scan.carried.map(used => value_in(folder, type_name, used, id)))
    } else {
      none
    }
  })
}

fn constant_in(folder: Folder, report_name: Name, filter: Filter) -> Value {
  if filter.used.field is none { return filter.id_constant() }
  folder.get(cells.in_report(report_name, filter.position))
}

fn value_in(folder: Folder, type_name: Name, used: Used, id: Str) -> Value {
  if used.field is none { return :text(id) }
  folder.get(cells.in_record(type_name, used.name, id)).rounded_to(used.period)
}

// Puts a record's values together, if every scan sent it.
fn assemble(sent: [List<List<Value>?>], index: Size) -> List<Value>? {
  proved require every records in sent { index < records.size }
  claim (result is not none) == every records in sent { records[index] is not none }
  claim if result is some(record) { record == sent.flat_map(records => records[index] else []) }

  var record = List<Value>()
  for records in sent { record.extend(try records[index]) }
  record
}

// A missing value passes no comparison, except that `= null` and `!= null` ask whether it's
// missing.
fn passes(value: Value, op: Comparison, constant: Value) -> Bool {
  claim if are_comparable(value, constant)
      and (constant is not :missing or op is :equal | :not_equal) {
    result == match op {
      :equal => value == constant
      :not_equal => value is not :missing and value != constant
      :less => value is not :missing and is_less(value, constant)
      :at_most => value is not :missing and (value == constant or is_less(value, constant))
      :greater => is_less(constant, value)
      :at_least => value == constant or is_less(constant, value)
    }
  }

  if value is :missing { return op is :equal and constant is :missing }
  (left, right) = (value.sort_key(), constant.sort_key())
  match op {
    :equal => left == right
    :not_equal => left != right
    :less => left < right
    :at_most => left <= right
    :greater => left > right
    :at_least => left >= right
  }
}
