// Keeps a clerk from moving a record to another group, under an allowance that tells their region
// of a hidden field. The totals would move by that record's value.
part of saving

// The record is either new, or is sent the values that it already has in its fixed fields, and
// dates in the fixed periods that it's already in.
spec fn stays_in_groups(
  saved: Snapshot,
  name: Name,
  record_type: RecordType,
  record: SentRecord,
  from: Region,
) -> Bool {
  saved.catalog.records.row((name, record.id)) is none or every field_name, sent in record.fields {
    every period: Period? {
      if record_type.fields.get(field_name) is some(field)
          and record_type.is_fixed_for(from, Facet { name: field_name, period }) {
        values.from_json(field.kind, sent)?.rounded_to(period)
          == saved.cell(field.kept_in, cells.in_record(name, field_name, record.id))
            .rounded_to(period)
      }
    }
  }
}

// Call this once `from` is known to be able to read every field that it sent.
fn check_groups_stay(
  saved: Snapshot,
  name: Name,
  record_type: RecordType,
  records: [SentRecord],
  from: Region,
) {
  claim succeeds
    == every record in records { stays_in_groups(saved, name, record_type, record, from) }

  fixed = record_type.fixed_facets(from)
  for record in records {
    changed = changed_facet(saved, name, record_type, record, fixed, from) else continue
    message = match changed.period {
      none => "Allowed totals go by it, so {from} can only give it when adding a record."
      some(period) => "Allowed totals go by its {period.name}, which {from} can't change."
    }

    fail problems.restricted("{name}.{changed.name}", message)
  }
}

// Returns one of `fixed` that a record which exists is sent another value for.
fn changed_facet(
  saved: Snapshot,
  name: Name,
  record_type: RecordType,
  record: SentRecord,
  fixed: Set<Facet>,
  from: Region,
) -> Facet? {
  proved require every facet: Facet { fixed.has(facet) == record_type.is_fixed_for(from, facet) }

  claim (result is none) == stays_in_groups(saved, name, record_type, record, from)

  if fixed.is_empty() or not saved.catalog.records.has((name, record.id)) { return none }
  for field_name, sent in record.fields {
    for period in periods.forms {
      facet = Facet { name: field_name, period }
      if not fixed.has(facet) { continue }
      field = record_type.fields[field_name]
      present = saved.read_for(from, field, cells.in_record(name, field_name, record.id))
        else panic("a clerk only writes what they may read")
      if values.from_json(field.kind, sent)?.rounded_to(period) != present.rounded_to(period) {
        return facet
      }
    }
  }

  none
}
