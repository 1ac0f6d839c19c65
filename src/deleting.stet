// The rules on deleting a record. `prepare` and `finish` are its two halves, for `writes.delete`.
import error
import ./access { Authority }
import ./catalog { Catalog }
import ./cells { Put }
import ./names { Name, RecordId, Region }
import ./periods { Facet }
import ./problems
import ./schema { RecordType }

pub fn prepare(catalog: Catalog, name: Name, id: RecordId, authority: Authority) -> List<Put> {
  record_type = error.found(catalog.types.get(name))
  check_may_delete(name, record_type, authority)
  _ = error.found(catalog.records.get((name, id)))
  clear_record(name, record_type, id)
}

// The catalog's part of a deletion. The type can change while it's staged, so it's checked again.
pub fn finish(edit catalog: Catalog, name: Name, id: RecordId, authority: Authority) {
  claim if succeeds {
    (old catalog).types.row(name) is some(record_type) and may_delete(record_type, authority)
  }

  record_type = catalog.types.get(name) else panic("a type isn't deleted during another write")
  check_may_delete(name, record_type, authority)
  catalog.records.remove((name, id))
}

spec fn may_delete(record_type: RecordType, authority: Authority) -> Bool {
  match authority {
    :administrator => true
    :employee_in(region) => every _, field in record_type.fields { field.read_in.has(region) }
  }
}

// So a clerk can't regroup a record by deleting it and adding it again, either.
pub proof fn deleters_have_no_fixed_fields(record_type: RecordType, region: Region, facet: Facet) {
  claim not (may_delete(record_type, :employee_in(region))
    and record_type.is_fixed_for(region, facet))
}

// This goes by the type alone, or a refusal would tell whether a record holds a hidden value.
fn check_may_delete(name: Name, record_type: RecordType, authority: Authority) {
  claim succeeds == may_delete(record_type, authority)

  :employee_in(region) = authority else return
  for field_name, field in record_type.fields {
    if not field.read_in.has(region) {
      fail problems.restricted("{name}.{field_name}", "It can't be erased from {region}.")
    }
  }
}

fn clear_record(name: Name, record_type: RecordType, id: RecordId) -> List<Put> {
  // Each of the record's cells is emptied where it's kept, and no other cell is touched.
  claim result.size == record_type.fields.size
  claim every at, entry in record_type.fields.entry_list() {
    put = result[at]
    put.region == entry.value.kept_in
      and put.address == cells.in_record(name, entry.key, id)
      and put.value is :missing
  }

  record_type.fields.map((field_name, field) => {
    cells.put(field, cells.in_record(name, field_name, id), :missing)
  })
}
