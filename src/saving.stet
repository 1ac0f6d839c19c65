// The rules on a clerk's write to a type's records. `prepare` and `finish` are its two halves, for
// `writes.save`.
part adding, regrouping

import error
import json
import ./catalog { Catalog }
import ./cells { Put }
import ./names { Name, RecordId, Region }
import ./periods { Facet, Period }
import ./problems
import ./schema { RecordType }
import ./snapshot { Snapshot }
import ./values
import ./writes { Prepared }

pub data SentRecord { id: RecordId, fields: Map<Name, json.Tree> }

pub fn prepare(saved: Snapshot, name: Name, records: [SentRecord], from: Region) -> Prepared {
  claim before puts_for(type_name, _, _, region) { type_name == name and region == from }

  record_type = error.found(saved.catalog.types.get(name))
  puts = puts_for(name, record_type, records, from)
  effect = check_rules(saved.catalog, saved, name, record_type, records, from)
  Prepared { puts, adds_to_catalog: effect is :adds_records }
}

// The catalog's part of a write. A type's readers and allowances can change while the values are
// being staged, so they're checked again here.
pub fn finish(
  edit catalog: Catalog,
  saved: Snapshot,
  name: Name,
  records: [SentRecord],
  from: Region,
) {
  // It adds exactly the records that it's asked to, so none is added by emptying fields.
  claim if succeeds {
    every key: (Text, Text) {
      (catalog.records.row(key) is not none)
        == ((old catalog).records.row(key) is not none
          or (key.0 == name and asks_to_add(records, key.1)))
    }
  }

  // A region that may read nothing of a type leaves its records as they were.
  claim every key: (Text, Text) {
    catalog.records.row(key) == (old catalog).records.row(key)
      or ((old catalog).types.row(key.0) is some(record_type)
        and any _, field in record_type.fields { field.read_in.has(from) })
  }

  // No entry is reported saved unless its record is there.
  claim if succeeds {
    every record in records { catalog.records.row((name, record.id)) is not none }
  }

  claim if succeeds {
    (old catalog).types.row(name) is some(record_type)
      and every record in records { stays_in_groups(saved, name, record_type, record, from) }
  }

  claim if succeeds {
    (old catalog).types.row(name) is some(record_type) and every record in records {
      every field_name, _ in record.fields {
        record_type.fields.get(field_name) is some(field) and field.read_in.has(from)
      }
    }
  }

  record_type = catalog.types.get(name) else panic("a type isn't deleted during another write")
  effect = check_rules(catalog, saved, name, record_type, records, from)

  // Putting an id that's already there takes memory, which a full server may not have.
  if effect is :only_changes_records { return }
  for record in records { catalog.records.put((name, record.id), true) }
}

type Effect = adds_records | only_changes_records

// Refuses a write that breaks a rule, or else says what it does. Both halves call this, so a new
// rule goes here. `catalog` and `record_type` are as they are now, and `saved` is from when the
// write began.
fn check_rules(
  catalog: Catalog,
  saved: Snapshot,
  name: Name,
  record_type: RecordType,
  records: [SentRecord],
  from: Region,
) -> Effect {
  check_may_write(name, record_type, records, from)
  check_groups_stay(saved, name, record_type, records, from)
  adds = adds_a_record(catalog, name, records)
  if adds { check_may_add(name, record_type, from) }
  check_records_exist(catalog, name, records)
  if adds { :adds_records } else { :only_changes_records }
}

// Call this once `puts_for` has found that the type has every field that was sent.
fn check_may_write(name: Name, record_type: RecordType, records: [SentRecord], from: Region) {
  claim succeeds == every record in records {
    every field_name, _ in record.fields {
      record_type.fields.get(field_name) is some(field) and field.read_in.has(from)
    }
  }

  for record in records {
    for field_name, _ in record.fields {
      if not record_type.fields[field_name].read_in.has(from) {
        fail not_writable(name, field_name, from)
      }
    }
  }
}

spec fn is_put_for(
  put: Put,
  name: Name,
  record_type: RecordType,
  id: RecordId,
  field_name: Name,
  sent: json.Tree,
) -> Bool {
  put.address == cells.in_record(name, field_name, id)
    and record_type.fields.get(field_name) is some(field)
    and values.from_json(field.kind, sent) == put.value
}

fn puts_for(name: Name, record_type: RecordType, records: [SentRecord], from: Region) -> List<Put> {
  // A clerk writes only fields that their region may read, and each value goes to its field's home.
  claim if succeeds {
    every put in result {
      record_type.fields.get(put.address.1) is some(field)
        and put.address.0 == name
        and field.read_in.has(from)
        and put.region == field.kept_in
    }
  }

  // What's saved is all that was sent, and nothing else.
  claim if succeeds {
    every record in records {
      every field_name, sent in record.fields {
        any put in result {
          is_put_for(put, name, record_type, record.id, field_name, sent)
        }
      }
    }
  }

  claim if succeeds {
    every put in result {
      any record in records {
        any field_name, sent in record.fields {
          is_put_for(put, name, record_type, record.id, field_name, sent)
        }
      }
    }
  }

  claim succeeds == every record in records {
    every field_name, sent in record.fields {
      record_type.fields.get(field_name) is some(field)
        and field.read_in.has(from)
        and values.from_json(field.kind, sent) is not none
    }
  }

  var puts = List<Put>()
  for index, record in records {
    for field_name, sent in record.fields {
      field = record_type.fields.get(field_name)
        else fail invalid_value(index, field_name, "There is no such field.")
      if not field.read_in.has(from) { fail not_writable(name, field_name, from) }

      value = values.from_json(field.kind, sent) else fail invalid_value(
        index,
        field_name,
        "It must be {values.expected(field.kind)}, or null.",
      )
      puts.push(cells.put(field, cells.in_record(name, field_name, record.id), value))
    }
  }

  puts
}

fn invalid_value(index: Size, field_name: Name, message: Str) -> error.Error {
  problems.invalid("records[{index}].fields.{field_name}", message)
}

fn not_writable(name: Name, field_name: Name, from: Region) -> error.Error {
  problems.restricted("{name}.{field_name}", "It can't be written from {from}.")
}
