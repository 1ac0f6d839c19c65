// The rules on a clerk's write to a type's records. `prepare` and `finish` are its two halves, for
// `writes.save`.
part adding, regrouping

import error
import json
import ./catalog { Catalog }
import ./cells { Put }
import ./names { Name, RecordId, Region }
import ./periods { Facet, Period }
import ./problems
import ./schema { RecordType }
import ./snapshot { Snapshot }
import ./values
import ./writes { Prepared }

pub data SentRecord { id: RecordId, fields: Map<Name, json.Tree> }

pub fn prepare(saved: Snapshot, name: Name, records: [SentRecord], from: Region) -> Prepared {
  claim before puts_for(type_name, _, _, region) { type_name == name and region == from }

  record_type = error.found(saved.catalog.types.get(name))
  puts = puts_for(name, record_type, records, from)
  check_groups_stay(saved, name, record_type, records, from)
  adds = adds_a_record(saved.catalog, name, records)
  if adds { check_may_add(name, record_type, from) }
  check_records_exist(saved.catalog, name, records)
  Prepared { puts, adds_to_catalog: adds }
}

// The catalog's part of a write. A type's readers and allowances can change while the values are
// being staged, so they're checked again here.
pub fn finish(
  edit catalog: Catalog,
  saved: Snapshot,
  name: Name,
  records: [SentRecord],
  from: Region,
) {
  // It adds exactly the records that it's asked to, so none is added by emptying fields.
  claim if succeeds {
    every key: (Text, Text) {
      (catalog.records.row(key) is not none)
        == ((old catalog).records.row(key) is not none
          or (key.0 == name and asks_to_add(records, key.1)))
    }
  }

  // A region that may read nothing of a type leaves its records as they were.
  claim every key: (Text, Text) {
    catalog.records.row(key) == (old catalog).records.row(key)
      or ((old catalog).types.row(key.0) is some(record_type)
        and any _, field in record_type.fields { field.read_in.has(from) })
  }

  // No entry is reported saved unless its record is there.
  claim if succeeds {
    every record in records { catalog.records.row((name, record.id)) is not none }
  }

  claim if succeeds {
    (old catalog).types.row(name) is some(record_type)
      and every record in records { stays_in_groups(saved, name, record_type, record, from) }
  }

  claim if succeeds {
    (old catalog).types.row(name) is some(record_type) and every record in records {
      every field_name, _ in record.fields {
        record_type.fields.get(field_name) is some(field) and field.read_in.has(from)
      }
    }
  }

  record_type = catalog.types.get(name) else panic("a type isn't deleted during another write")
  for record in records {
    for field_name, _ in record.fields {
      if not record_type.fields[field_name].read_in.has(from) {
        fail not_writable(name, field_name, from)
      }
    }
  }

  prove every record in records {
    every field_name, _ in record.fields {
      record_type.fields.get(field_name) is some(field) and field.read_in.has(from)
    }
  }

  check_groups_stay(saved, name, record_type, records, from)
  adds = adds_a_record(catalog, name, records)
  if adds { check_may_add(name, record_type, from) }
  check_records_exist(catalog, name, records)

  // Putting an id that's already there takes memory, which a full server may not have.
  if not adds { return }
  for record in records { catalog.records.put((name, record.id), true) }
}

spec fn is_put_for(
  put: Put,
  name: Name,
  record_type: RecordType,
  id: RecordId,
  field_name: Name,
  sent: json.Tree,
) -> Bool {
  put.address == cells.in_record(name, field_name, id)
    and record_type.fields.get(field_name) is some(field)
    and values.from_json(field.kind, sent) == put.value
}

fn puts_for(name: Name, record_type: RecordType, records: [SentRecord], from: Region) -> List<Put> {
  // A clerk writes only fields that their region may read, and each value goes to its field's home.
  claim if succeeds {
    every put in result {
      record_type.fields.get(put.address.1) is some(field)
        and put.address.0 == name
        and field.read_in.has(from)
        and put.region == field.kept_in
    }
  }

  // What's saved is all that was sent, and nothing else.
  claim if succeeds {
    every record in records {
      every field_name, sent in record.fields {
        any put in result {
          is_put_for(put, name, record_type, record.id, field_name, sent)
        }
      }
    }
  }

  claim if succeeds {
    every put in result {
      any record in records {
        any field_name, sent in record.fields {
          is_put_for(put, name, record_type, record.id, field_name, sent)
        }
      }
    }
  }

  claim succeeds == every record in records {
    every field_name, sent in record.fields {
      record_type.fields.get(field_name) is some(field)
        and field.read_in.has(from)
        and values.from_json(field.kind, sent) is not none
    }
  }

  var puts = List<Put>()
  for index, record in records {
    for field_name, sent in record.fields {
      path = "records[{index}].fields.{field_name}"
      field = record_type.fields.get(field_name)
        else fail problems.invalid(path, "There is no such field.")
      if not field.read_in.has(from) { fail not_writable(name, field_name, from) }

      value = values.from_json(field.kind, sent)
        else fail problems.invalid(path, "It must be {values.expected(field.kind)}, or null.")
      puts.push(cells.put(field, cells.in_record(name, field_name, record.id), value))
    }
  }

  puts
}

fn not_writable(name: Name, field_name: Name, from: Region) -> error.Error {
  problems.restricted("{name}.{field_name}", "It can't be written from {from}.")
}
