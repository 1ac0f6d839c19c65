// Clerks save and delete records. A caller can only touch the fields that their region may read.
import error
import json { Json }
import server/http { Request, Response }
import server/verbs { Verbs }
import ./access { Authority, Clerk, ClerkOrAdmin, Employee }
import ./catalog { Catalog, database }
import ./cells { Put }
import ./names { Name, RecordId, Region }
import ./periods { Facet, Period }
import ./problems
import ./schema { RecordType }
import ./snapshot { Snapshot }
import ./values
import ./views { RecordPage, RecordView }
import ./writes { Prepared }

pub fn add_routes(edit router: http.Router<Text>) {
  // Without `sensitive`, the catalog would keep a hash of the body with an idempotency key.
  router.with(http.Options { sensitive: true, cpu: 10s }, group => {
    group.write("POST /types/:name/records", save)
  })

  router.write("DELETE /types/:name/records/:id", delete)
  router.read("GET /types/:name/records", list)
  router.read("GET /types/:name/records/:id", show)
}

// These keep a write well within what one change to a store may hold.
const max_records = 10_000
const max_values = 50_000

data SentRecord { id: RecordId, fields: Map<Name, json.Tree> }
data SentRecords is Json { records: List<SentRecord> }
data Saved is Json { saved: Int }

fn save(clerk: Clerk, request: Request, name: Name, sent: SentRecords) -> Response {
  claim before puts_for(type_name, _, _, from) { type_name == name and from == clerk.region }
  claim before add_ids(_, _, type_name, _, from) { type_name == name and from == clerk.region }

  records = sent.records
  if records.size > max_records or records.sum(record => record.fields.size) > max_values {
    fail problems.too_large(
      413,
      "A write has at most {max_records} records and {max_values} values.",
    )
  }

  writes.save(
    request,
    clerk.caller,
    saved => {
      record_type = error.found(saved.catalog.types.get(name))
      puts = puts_for(name, record_type, records, clerk.region)
      check_groups_stay(saved, name, record_type, records, clerk.region)
      adds = adds_a_record(saved.catalog, name, records)
      if adds { check_may_add(name, record_type, clerk.region) }
      check_records_exist(saved.catalog, name, records)
      Prepared { puts, adds_to_catalog: adds }
    },
    (catalog, saved) => {
      add_ids(edit catalog, saved, name, records, clerk.region)
      http.json_of(200, Saved { saved: records.size })
    },
  ) catch failure {
    if failure.status != 404 { fail failure }

    // A repeat gets 409 even if its record has since been deleted, and only the store can tell one.
    database.write(request, clerk.caller, (_, _) => fail failure)
  }
}

spec fn is_put_for(
  put: Put,
  name: Name,
  record_type: RecordType,
  id: RecordId,
  field_name: Name,
  sent: json.Tree,
) -> Bool {
  put.address == cells.in_record(name, field_name, id)
    and record_type.fields.get(field_name) is some(field)
    and values.from_json(field.kind, sent) == put.value
}

fn puts_for(name: Name, record_type: RecordType, records: [SentRecord], from: Region) -> List<Put> {
  // A clerk writes only fields that their region may read, and each value goes to its field's home.
  claim if succeeds {
    every put in result {
      record_type.fields.get(put.address.1) is some(field)
        and put.address.0 == name
        and field.read_in.has(from)
        and put.region == field.kept_in
    }
  }

  // What's saved is all that was sent, and nothing else.
  claim if succeeds {
    every record in records {
      every field_name, sent in record.fields {
        any put in result {
          is_put_for(put, name, record_type, record.id, field_name, sent)
        }
      }
    }
  }

  claim if succeeds {
    every put in result {
      any record in records {
        any field_name, sent in record.fields {
          is_put_for(put, name, record_type, record.id, field_name, sent)
        }
      }
    }
  }

  claim succeeds == every record in records {
    every field_name, sent in record.fields {
      record_type.fields.get(field_name) is some(field)
        and field.read_in.has(from)
        and values.from_json(field.kind, sent) is not none
    }
  }

  var puts = List<Put>()
  for index, record in records {
    for field_name, sent in record.fields {
      path = "records[{index}].fields.{field_name}"
      field = record_type.fields.get(field_name)
        else fail problems.invalid(path, "There is no such field.")
      if not field.read_in.has(from) { fail not_writable(name, field_name, from) }

      value = values.from_json(field.kind, sent)
        else fail problems.invalid(path, "It must be {values.expected(field.kind)}, or null.")
      puts.push(cells.put(field, cells.in_record(name, field_name, record.id), value))
    }
  }

  puts
}

// The record is either new, or is sent the values that it already has in its fixed fields, and
// dates in the fixed periods that it's already in.
spec fn stays_in_groups(
  saved: Snapshot,
  name: Name,
  record_type: RecordType,
  record: SentRecord,
  from: Region,
) -> Bool {
  saved.catalog.records.row((name, record.id)) is none or every field_name, sent in record.fields {
    every period: Period? {
      if record_type.fields.get(field_name) is some(field)
          and record_type.is_fixed_for(from, Facet { name: field_name, period }) {
        values.from_json(field.kind, sent)?.rounded_to(period)
          == saved.cell(field.kept_in, cells.in_record(name, field_name, record.id))
            .rounded_to(period)
      }
    }
  }
}

// Call this once `from` is known to be able to read every field that it sent.
fn check_groups_stay(
  saved: Snapshot,
  name: Name,
  record_type: RecordType,
  records: [SentRecord],
  from: Region,
) {
  claim succeeds
    == every record in records { stays_in_groups(saved, name, record_type, record, from) }

  fixed = record_type.fixed_facets(from)
  for record in records {
    changed = changed_facet(saved, name, record_type, record, fixed, from) else continue
    message = match changed.period {
      none => "Allowed totals go by it, so {from} can only give it when adding a record."
      some(period) => "Allowed totals go by its {period.name}, which {from} can't change."
    }

    fail problems.restricted("{name}.{changed.name}", message)
  }
}

// Returns one of `fixed` that a record which exists is sent another value for.
fn changed_facet(
  saved: Snapshot,
  name: Name,
  record_type: RecordType,
  record: SentRecord,
  fixed: Set<Facet>,
  from: Region,
) -> Facet? {
  proved require every facet: Facet { fixed.has(facet) == record_type.is_fixed_for(from, facet) }

  claim (result is none) == stays_in_groups(saved, name, record_type, record, from)

  if fixed.is_empty() or not saved.catalog.records.has((name, record.id)) { return none }
  for field_name, sent in record.fields {
    for period in periods.forms {
      facet = Facet { name: field_name, period }
      if not fixed.has(facet) { continue }
      field = record_type.fields[field_name]
      present = saved.read_for(from, field, cells.in_record(name, field_name, record.id))
        else panic("a clerk only writes what they may read")
      if values.from_json(field.kind, sent)?.rounded_to(period) != present.rounded_to(period) {
        return facet
      }
    }
  }

  none
}

// The write has an entry for this id that names no fields, or that gives one a value.
spec fn asks_to_add(records: [SentRecord], id: Text) -> Bool {
  any record in records {
    record.id == id
      and (record.fields.size == 0 or any _, sent in record.fields { sent is not :null })
  }
}

fn SentRecord.only_empties(self) -> Bool {
  not @fields.is_empty() and @fields.all((_, sent) => sent is :null)
}

fn adds_a_record(catalog: Catalog, name: Name, records: [SentRecord]) -> Bool {
  claim result == any record in records {
    asks_to_add(records, record.id) and catalog.records.row((name, record.id)) is none
  }

  records.any(record => not record.only_empties() and not catalog.records.has((name, record.id)))
}

fn check_may_add(name: Name, record_type: RecordType, from: Region) {
  claim succeeds == any _, field in record_type.fields { field.read_in.has(from) }

  if record_type.fields.any((_, field) => field.read_in.has(from)) { return }
  message = "A record can't be added from {from}, which may read none of its fields."
  fail problems.restricted("{name}.{record_type.fields.keys()[0]}", message)
}

fn check_records_exist(catalog: Catalog, name: Name, records: [SentRecord]) {
  claim succeeds == every record in records {
    asks_to_add(records, record.id) or catalog.records.row((name, record.id)) is not none
  }

  if not records.any(record => record.only_empties()) { return }
  var added = Set<Text>()
  for at, record in records {
    invariant every id in added { asks_to_add(records, id) }
    invariant every earlier in records[..at] { earlier.only_empties() or added.has(earlier.id) }

    if not record.only_empties() { added.add(record.id) }
  }

  for record in records {
    if not added.has(record.id) and not catalog.records.has((name, record.id)) {
      fail problems.not_found("There is no record {record.id} whose fields could be emptied.")
    }
  }
}

// The catalog's part of a write. A type's readers and allowances can change while the values are
// being staged, so they're checked again here.
fn add_ids(
  edit catalog: Catalog,
  saved: Snapshot,
  name: Name,
  records: [SentRecord],
  from: Region,
) {
  // It adds exactly the records that it's asked to, so none is added by emptying fields.
  claim if succeeds {
    every key: (Text, Text) {
      (catalog.records.row(key) is not none)
        == ((old catalog).records.row(key) is not none
          or (key.0 == name and asks_to_add(records, key.1)))
    }
  }

  // A region that may read nothing of a type leaves its records as they were.
  claim every key: (Text, Text) {
    catalog.records.row(key) == (old catalog).records.row(key)
      or ((old catalog).types.row(key.0) is some(record_type)
        and any _, field in record_type.fields { field.read_in.has(from) })
  }

  // No entry is reported saved unless its record is there.
  claim if succeeds {
    every record in records { catalog.records.row((name, record.id)) is not none }
  }

  claim if succeeds {
    (old catalog).types.row(name) is some(record_type)
      and every record in records { stays_in_groups(saved, name, record_type, record, from) }
  }

  claim if succeeds {
    (old catalog).types.row(name) is some(record_type) and every record in records {
      every field_name, _ in record.fields {
        record_type.fields.get(field_name) is some(field) and field.read_in.has(from)
      }
    }
  }

  record_type = catalog.types.get(name) else panic("a type isn't deleted during another write")
  for record in records {
    for field_name, _ in record.fields {
      if not record_type.fields[field_name].read_in.has(from) {
        fail not_writable(name, field_name, from)
      }
    }
  }

  prove every record in records {
    every field_name, _ in record.fields {
      record_type.fields.get(field_name) is some(field) and field.read_in.has(from)
    }
  }

  check_groups_stay(saved, name, record_type, records, from)
  adds = adds_a_record(catalog, name, records)
  if adds { check_may_add(name, record_type, from) }
  check_records_exist(catalog, name, records)

  // Putting an id that's already there takes memory, which a full server may not have.
  if not adds { return }
  for record in records { catalog.records.put((name, record.id), true) }
}

fn not_writable(name: Name, field_name: Name, from: Region) -> error.Error {
  problems.restricted("{name}.{field_name}", "It can't be written from {from}.")
}

fn delete(by: ClerkOrAdmin, request: Request, name: Name, id: RecordId) -> Response {
  claim before remove_id(_, type_name, _, authority) {
    type_name == name and authority == by.authority
  }

  writes.save(
    request,
    by.caller,
    saved => {
      record_type = error.found(saved.catalog.types.get(name))
      check_may_delete(name, record_type, by.authority)
      _ = error.found(saved.catalog.records.get((name, id)))
      Prepared { puts: clear_record(name, record_type, id), adds_to_catalog: false }
    },
    (catalog, _) => {
      remove_id(edit catalog, name, id, by.authority)
      http.empty(204)
    },
  )
}

spec fn may_delete(record_type: RecordType, authority: Authority) -> Bool {
  match authority {
    :administrator => true
    :employee_in(region) => every _, field in record_type.fields { field.read_in.has(region) }
  }
}

// So a clerk can't regroup a record by deleting it and adding it again, either.
pub proof fn deleters_have_no_fixed_fields(record_type: RecordType, region: Region, facet: Facet) {
  claim not (may_delete(record_type, :employee_in(region))
    and record_type.is_fixed_for(region, facet))
}

// This goes by the type alone, or a refusal would tell whether a record holds a hidden value.
fn check_may_delete(name: Name, record_type: RecordType, authority: Authority) {
  claim succeeds == may_delete(record_type, authority)

  :employee_in(region) = authority else return
  for field_name, field in record_type.fields {
    if not field.read_in.has(region) {
      fail problems.restricted("{name}.{field_name}", "It can't be erased from {region}.")
    }
  }
}

// The catalog's part of a deletion. The type can change while it's staged, so it's checked again.
fn remove_id(edit catalog: Catalog, name: Name, id: RecordId, authority: Authority) {
  claim if succeeds {
    (old catalog).types.row(name) is some(record_type) and may_delete(record_type, authority)
  }

  record_type = catalog.types.get(name) else panic("a type isn't deleted during another write")
  check_may_delete(name, record_type, authority)
  catalog.records.remove((name, id))
}

fn clear_record(name: Name, record_type: RecordType, id: RecordId) -> List<Put> {
  // Each of the record's cells is emptied where it's kept, and no other cell is touched.
  claim result.size == record_type.fields.size
  claim every at, entry in record_type.fields.entry_list() {
    put = result[at]
    put.region == entry.value.kept_in
      and put.address == cells.in_record(name, entry.key, id)
      and put.value is :missing
  }

  record_type.fields.map((field_name, field) => {
    cells.put(field, cells.in_record(name, field_name, id), :missing)
  })
}

fn show(employee: Employee, name: Name, id: RecordId) -> RecordView {
  claim before views.record(_, _, _, reader) { reader == employee.region }

  views.record(snapshot.now(), name, id, employee.region)
}

type PageSize = Int where 1 <= it <= 1_000
data Wanted is http.Query { from: Text = "", limit: PageSize = 100 }

fn list(employee: Employee, request: Request, name: Name, wanted: Wanted) -> RecordPage {
  claim before views.page(_, _, _, _, reader) { reader == employee.region }

  (saved, reader) = (snapshot.now(), employee.region)
  request.compute(() => views.page(saved, name, wanted.from, wanted.limit, reader))
}
