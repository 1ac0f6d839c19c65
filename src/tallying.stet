// The steps of a plan that come before the reader's region: scans, and the tallies that they feed.
import ./cells
import ./names { Name }
import ./planner { Scan, Tally }
import ./query { Source }
import ./report { Comparison }
import ./snapshot { Folder, Snapshot }
import ./values { Value, are_comparable, is_less }

// The records that share one combination of a source's keys. `sums` is in the source's order.
pub data Group { keys: List<Value>, count: Int, sums: List<i128> }

// Records are scanned this many at a time, so a report holds its groups and not all of their
// records.
const batch_size = 1_000

// Runs a source's tallies, and merges what they send to the reader.
pub fn groups_of(
  saved: Snapshot,
  report_name: Name,
  source: Source,
  tallies: [Tally],
) -> List<Group> {
  ids = saved.catalog.records.all().under(source.type_name).keys().map(key => key.1)
  var merged = Map<List<Value>, Group>()
  for tally in tallies {
    for keys, group in run_tally(saved, report_name, source, tally, ids) {
      // Each tally has the same groups and counts, and leaves the other tallies' sums at zero.
      if edit merged.get(keys) is some(known) {
        for at, sum in group.sums { known.sums[at] += sum }
      } else {
        merged[keys] = group
      }
    }
  }

  merged.values()
}

fn run_tally(
  saved: Snapshot,
  report_name: Name,
  source: Source,
  tally: Tally,
  ids: [Text],
) -> Map<List<Value>, Group> {
  // A record's values arrive in the order of the scans.
  carried = tally.scans.flat_map(scan => scan.carried)
  key_places = source.keys.map(key => carried.find(key) else panic("a scan carries each key"))
  sum_places = source.sums.map(sum => if tally.sums.has(sum) { carried.find(sum) } else { none })

  var groups = Map<List<Value>, Group>()
  for batch in ids.chunks(batch_size) {
    sent = tally.scans.map(scan => {
      run_scan(saved.folder(scan.region), report_name, source.type_name, scan, batch)
    })

    for index in 0..batch.size {
      record = assemble(sent, index) else continue
      keys = key_places.map(place => record[place])
      edit group = groups.get_or_insert_by(keys, () => {
        Group { keys, count: 0, sums: List.filled(source.sums.size, i128(0)) }
      })

      group.count += 1
      for at, place in sum_places {
        if place is some(found) and record[found] is :number(units) { group.sums[at] += units }
      }
    }
  }

  groups
}

// Returns each record's carried values, or none for one that fails a filter. A scan is given one
// region's folder, and that's where it finds what its filters compare with.
fn run_scan(
  folder: Folder,
  report_name: Name,
  type_name: Name,
  scan: Scan,
  ids: [Text],
) -> List<List<Value>?> {
  tests =
    scan.filters.map(filter => (filter, folder.get(cells.in_report(report_name, filter.position))))
  ids.map(id => {
    is_wanted = tests.all(((filter, constant)) => {
      passes(folder.get(cells.in_record(type_name, filter.used.name, id)), filter.op, constant)
    })

    if is_wanted {
      some(scan.carried.map(used => folder.get(cells.in_record(type_name, used.name, id))))
    } else {
      none
    }
  })
}

// Puts a record's values together, if every scan sent it.
fn assemble(sent: [List<List<Value>?>], index: Size) -> List<Value>? {
  var record = List<Value>()
  for records in sent { record.extend(try records[index]) }
  record
}

// A missing value passes no comparison, except that `= null` and `!= null` ask whether it's
// missing.
fn passes(value: Value, op: Comparison, constant: Value) -> Bool {
  claim if are_comparable(value, constant)
      and (constant is not :missing or op is :equal | :not_equal) {
    result == match op {
      :equal => value == constant
      :not_equal => value is not :missing and value != constant
      :less => value is not :missing and is_less(value, constant)
      :at_most => value is not :missing and (value == constant or is_less(value, constant))
      :greater => is_less(constant, value)
      :at_least => value == constant or is_less(constant, value)
    }
  }

  if value is :missing { return op is :equal and constant is :missing }
  (left, right) = (value.sort_key(), constant.sort_key())
  match op {
    :equal => left == right
    :not_equal => left != right
    :less => left < right
    :at_most => left <= right
    :greater => left > right
    :at_least => left >= right
  }
}
