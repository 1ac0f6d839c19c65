// Every value is saved by itself, in a cell, so that each can be in its own field's region.
import ./names { Name, Region }
import ./schema { Field }
import ./values { Value }

pub type Address = (Text, Text, Text)

pub fn in_record(type_name: Str, field_name: Str, id: Str) -> Address {
  (type_name, field_name, id)
}

// The cell for what a report's filter compares its field with. No type's name is empty.
pub fn in_report(report_name: Str, filter_position: Size) -> Address {
  ("", report_name, "{filter_position}")
}

// A value on its way to a region's folder. Only `put` makes one, so nothing else chooses the
// region. Saving a missing value empties the cell.
pub type Put {
  pub readonly region: Region,
  pub readonly address: Address,
  pub readonly value: Value,
}

pub fn put(field: Field, take address: Address, take value: Value) -> Put {
  claim result.region == field.kept_in
  claim field.read_in.has(result.region)
  claim result.address == address and result.value == value

  Put { region: field.kept_in, address, value }
}

// Returns false if they only empty cells.
pub fn adds_values(puts: [Put]) -> Bool { puts.any(each => each.value is not :missing) }

// No two cells share an address, so no value can be read back as another field's or a filter's.
pub proof fn addresses_differ(a: (Name, Name, Text), b: (Name, Name, Text), i: Size, j: Size) {
  claim (in_record(a.0, a.1, a.2) == in_record(b.0, b.1, b.2)) == (a == b)
  claim (in_report(a.0, i) == in_report(b.0, j)) == (a.0 == b.0 and i == j)
  claim in_record(a.0, a.1, a.2) != in_report(b.0, j)
}
