// Which of a write's entries add a record, and who may add one.
part of saving

// The write has an entry for this id that names no fields, or that gives one a value.
spec fn asks_to_add(records: [SentRecord], id: Text) -> Bool {
  any record in records {
    record.id == id
      and (record.fields.size == 0 or any _, sent in record.fields { sent is not :null })
  }
}

fn SentRecord.only_empties(self) -> Bool {
  not @fields.is_empty() and @fields.all((_, sent) => sent is :null)
}

fn adds_a_record(catalog: Catalog, name: Name, records: [SentRecord]) -> Bool {
  claim result == any record in records {
    asks_to_add(records, record.id) and catalog.records.row((name, record.id)) is none
  }

  records.any(record => not record.only_empties() and not catalog.records.has((name, record.id)))
}

fn check_may_add(name: Name, record_type: RecordType, from: Region) {
  claim succeeds == any _, field in record_type.fields { field.read_in.has(from) }

  if record_type.fields.any((_, field) => field.read_in.has(from)) { return }
  message = "A record can't be added from {from}, which may read none of its fields."
  fail problems.restricted("{name}.{record_type.fields.keys()[0]}", message)
}

fn check_records_exist(catalog: Catalog, name: Name, records: [SentRecord]) {
  claim succeeds == every record in records {
    asks_to_add(records, record.id) or catalog.records.row((name, record.id)) is not none
  }

  if not records.any(record => record.only_empties()) { return }
  var added = Set<Text>()
  for at, record in records {
    invariant every id in added { asks_to_add(records, id) }
    invariant every earlier in records[..at] { earlier.only_empties() or added.has(earlier.id) }

    if not record.only_empties() { added.add(record.id) }
  }

  for record in records {
    if not added.has(record.id) and not catalog.records.has((name, record.id)) {
      fail problems.not_found("There is no record {record.id} whose fields could be emptied.")
    }
  }
}
