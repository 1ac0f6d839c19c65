// Records and reports as a region is shown them. Apart from a report's results, these are the only
// replies that are made from saved values, so privacy.stet proves that they give none away.
part privacy

import error
import json { Json }
import ./catalog { Catalog }
import ./cells
import ./names { Name, RecordId, Region }
import ./periods { Facet, Period }
import ./problems
import ./query { Filter }
import ./report { Comparison, Join, Output, Report }
import ./schema { Field, RecordType }
import ./snapshot { Snapshot }
import ./values { Value }

pub data RecordView is Json { id: Text, fields: Map<Text, json.Tree>, withheld: List<Text> }

pub fn record(saved: Snapshot, name: Name, id: RecordId, reader: Region) -> RecordView {
  record_type = error.found(saved.catalog.types.get(name))
  _ = error.found(saved.catalog.records.get((name, id)))
  view(saved, name, record_type, id, reader)
}

pub data RecordPage { records: List<RecordView>, next: Text? }
pub RecordPage is Json { writes_null = true }

pub fn page(saved: Snapshot, name: Name, from: Str, limit: Int, reader: Region) -> RecordPage {
  record_type = error.found(saved.catalog.types.get(name))
  if from != "" and not is_cursor(saved.catalog, name, from) {
    fail problems.invalid("from", "It must be the next of a page of this type's records.")
  }

  (wanted, _) = page_of_ids(saved.catalog, name, from, limit)
  count = count_that_fit(saved, name, record_type, wanted, reader)
  (ids, next) = page_of_ids(saved.catalog, name, from, count)
  RecordPage { records: ids.map(id => view(saved, name, record_type, id, reader)), next }
}

// A page ends with the record that takes it past about this size.
const page_bytes = 2_000_000

// Only what the reader is shown counts, or a page's length would tell of the rest.
fn count_that_fit(
  saved: Snapshot,
  name: Name,
  record_type: RecordType,
  ids: [Text],
  reader: Region,
) -> Size {
  claim result == count_within_page(sizes_shown(saved, name, record_type, ids, reader), 0)

  spec sizes = sizes_shown(saved, name, record_type, ids, reader)
  var bytes = 0
  for count, id in ids {
    invariant count_within_page(sizes, 0) == count + count_within_page(sizes[count..], bytes)

    if bytes >= page_bytes { return count }
    bytes += bytes_of(saved, name, record_type, id, reader)
  }

  ids.size
}

fn bytes_of(saved: Snapshot, name: Name, record_type: RecordType, id: Str, reader: Region) -> Int {
  claim result == shown_bytes(saved, name, record_type, id, reader)

  record_type.fields.entry_list().sum(entry => {
    value = saved.read_for(reader, entry.value, cells.in_record(name, entry.key, id))
    entry.key.size + if value is some(:text(text)) { text.size } else { 8 }
  })
}

fn page_of_ids(listed: Catalog, name: Name, from: Str, limit: Int) -> (List<Text>, Text?) {
  found = listed.records.all().under(name).page(from, limit, ((_, id), _) => id)
  (found.items, found.next)
}

// The store starts over if it doesn't know a cursor. A real one can lead to the first record too,
// once those before it are deleted, so this tries it on a copy that has a row before every id.
fn is_cursor(listed: Catalog, name: Name, from: Str) -> Bool {
  var marked = copy listed

  // allow(lost-edit): the copy is only for this test of the cursor.
  marked.records.put((name, ""), true)
  (first, _) = page_of_ids(marked, name, from, 1)
  not first.has("")
}

fn view(
  saved: Snapshot,
  name: Name,
  record_type: RecordType,
  id: Str,
  reader: Region,
) -> RecordView {
  arrange(id, values_of(saved, name, record_type, id, reader))
}

fn values_of(
  saved: Snapshot,
  name: Name,
  record_type: RecordType,
  id: Str,
  reader: Region,
) -> List<(Name, Value?)> {
  claim result.size == record_type.fields.size
  claim every at, entry in record_type.fields.entry_list() {
    value = saved.cell(entry.value.kept_in, cells.in_record(name, entry.key, id))
    result[at].0 == entry.key
      and result[at].1 == if entry.value.read_in.has(reader) { some(value) } else { none }
  }

  record_type.fields.map((field_name, field) => {
    (field_name, saved.read_for(reader, field, cells.in_record(name, field_name, id)))
  })
}

fn arrange(id: Str, found: [(Name, Value?)]) -> RecordView {
  var shown = RecordView { id, fields: Map(), withheld: [] }
  for (field_name, readable) in found {
    match readable {
      some(value) => shown.fields[field_name] = value.to_json()
      none => shown.withheld.push(field_name)
    }
  }

  shown
}

// `value` is left out for a region that may not read the field.
pub data FilterView { field: Text, op: Comparison, value: json.Tree? }

pub data ReportView {
  defined_in: Region,
  from: Name,
  join: List<Join>,
  filters: List<FilterView>,
  columns: List<Output>,
}

pub ReportView is Json { filters as "where" }

pub fn definition(saved: Snapshot, name: Name, reader: Region) -> ReportView {
  defined = error.found(saved.catalog.reports.get(name))
  with_constants(defined, constants_of(saved, name, filters_of(saved.catalog, defined), reader))
}

fn filters_of(listed: Catalog, defined: Report) -> List<Filter> {
  listed.resolve(defined).filters()
}

fn constants_of(saved: Snapshot, name: Name, filters: [Filter], reader: Region) -> List<Value?> {
  claim result.size == filters.size
  claim every at, filter in filters {
    result[at] == match filter.used.field {
      none => some(filter.id_constant())
      some(field) if field.read_in.has(reader) =>
        some(saved.cell(field.kept_in, cells.in_report(name, filter.position)))
      some(_) => none
    }
  }

  filters.map(filter => {
    field = filter.used.field else return some(filter.id_constant())
    saved.read_for(reader, field, cells.in_report(name, filter.position))
  })
}

fn with_constants(defined: Report, constants: [Value?]) -> ReportView {
  filters = List.filled_by(constants.size, position => FilterView {
    field: defined.filters[position].field,
    op: defined.filters[position].op,
    value: constants[position]?.to_json(),
  })

  ReportView {
    defined_in: defined.defined_in,
    from: defined.from,
    join: defined.joins,
    filters,
    columns: defined.columns,
  }
}
