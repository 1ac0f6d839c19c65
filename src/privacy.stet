// Proves that a value which a region may not read makes no difference to what it's shown, or to how
// it's refused. Nothing calls this code.
part of views

spec fn agree_on(a: Snapshot, b: Snapshot, field: Field, address: cells.Address) -> Bool {
  a.cell(field.kept_in, address) == b.cell(field.kept_in, address)
}

// The two have the same definitions and ids, and the same values in each field that `reader` may
// read. Any other cell may differ.
pub spec fn agree_on_records(a: Snapshot, b: Snapshot, reader: Region) -> Bool {
  identical(a.catalog, b.catalog) and every type_name: Name {
    if a.catalog.types.row(type_name) is some(record_type) {
      every name, field in record_type.fields {
        if field.read_in.has(reader) {
          every id: Text { agree_on(a, b, field, cells.in_record(type_name, name, id)) }
        }
      }
    }
  }
}

// The same, for what the report with this name compares those fields with.
pub spec fn agree_on_filters(a: Snapshot, b: Snapshot, name: Name, reader: Region) -> Bool {
  identical(a.catalog, b.catalog)
    and if a.catalog.reports.row(name) is some(defined) {
      every (alias, type_name) in defined.sources() {
        if a.catalog.types.row(type_name) is some(record_type) {
          every position, condition in defined.filters {
            every field_name, field in record_type.fields {
              if (any period: Period? {
                report.refers_to(condition.field, alias, Facet { name: field_name, period })
              }) and field.read_in.has(reader) {
                agree_on(a, b, field, cells.in_report(name, position))
              }
            }
          }
        }
      }
    }
}

// What a record adds to a page's size, in terms of the cells that `reader` may read.
spec fn shown_bytes(
  saved: Snapshot,
  name: Name,
  record_type: RecordType,
  id: Str,
  reader: Region,
) -> Int {
  record_type.fields.entry_list().sum(entry => {
    value = saved.cell(entry.value.kept_in, cells.in_record(name, entry.key, id))
    entry.key.size
      + if entry.value.read_in.has(reader) and value is :text(text) { text.size } else { 8 }
  })
}

spec fn sizes_shown(
  saved: Snapshot,
  name: Name,
  record_type: RecordType,
  ids: [Text],
  reader: Region,
) -> [Int] {
  ids.map(id => shown_bytes(saved, name, record_type, id, reader))
}

spec fn count_within_page(sizes: [Int], used: Int) -> Int {
  if sizes.is_empty() or used >= page_bytes { return 0 }
  1 + count_within_page(sizes[1..], used + sizes[0])
}

proof fn pages_end_together(a: Snapshot, b: Snapshot, name: Name, reader: Region) {
  claim if agree_on_records(a, b, reader) and a.catalog.types.row(name) is some(record_type) {
    every ids: List<Text> {
      sizes_shown(a, name, record_type, ids, reader)
        == sizes_shown(b, name, record_type, ids, reader)
    }
  }
}

type Outcome<T> = replied(T) | refused(error.Error)

fn outcome<T>(reply: fn() -> T fails error.Error) -> Outcome<T> {
  :replied(reply() catch failure { return :refused(failure) })
}

pub fn a_record_hides_the_rest(
  a: Snapshot,
  b: Snapshot,
  name: Name,
  id: RecordId,
  reader: Region,
) -> ProofOnly<Bool> fails nothing {
  claim if agree_on_records(a, b, reader) { result }

  (first, second) =
    (outcome(() => record(a, name, id, reader)), outcome(() => record(b, name, id, reader)))
  proof_only(identical(first, second))
}

pub fn a_page_hides_the_rest(
  a: Snapshot,
  b: Snapshot,
  name: Name,
  from: Str,
  limit: Int,
  reader: Region,
) -> ProofOnly<Bool> fails nothing {
  claim if agree_on_records(a, b, reader) { result }

  proof pages_end_together(a, b, name, reader)
  (first, second) = (
    outcome(() => page(a, name, from, limit, reader)),
    outcome(() => page(b, name, from, limit, reader)),
  )
  proof_only(identical(first, second))
}

pub fn a_definition_hides_the_rest(
  a: Snapshot,
  b: Snapshot,
  name: Name,
  reader: Region,
) -> ProofOnly<Bool> fails nothing {
  claim if agree_on_filters(a, b, name, reader) { result }

  prove if agree_on_filters(a, b, name, reader)
      and a.catalog.reports.row(name) is some(defined)
      and filters_of(a.catalog, defined) returns filters {
    every filter in filters {
      if filter.used.field is some(field) and field.read_in.has(reader) {
        agree_on(a, b, field, cells.in_report(name, filter.position))
      }
    }
  }

  prove if agree_on_filters(a, b, name, reader)
      and a.catalog.reports.row(name) is some(defined)
      and filters_of(a.catalog, defined) returns filters
      and constants_of(a, name, filters, reader) returns x
      and constants_of(b, name, filters, reader) returns y {
    x == y
  }

  (first, second) =
    (outcome(() => definition(a, name, reader)), outcome(() => definition(b, name, reader)))
  proof_only(identical(first, second))
}
