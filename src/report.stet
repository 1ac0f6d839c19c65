// A report as its analyst defined it, less the values that its filters compare with. Those are as
// restricted as their fields, so they're kept in cells, and the rest of it in the catalog. Ids
// aren't restricted, so what they're compared with stays here.
import json { Json }
import ./names { Name, Region }
import ./periods { Facet, Period, id_name }

pub data Report {
  defined_in: Region,
  from: Name,
  joins: List<Join>,
  filters: List<Condition>,
  columns: List<Output>,
}

// A field is written as its type's name or alias, a dot and its own name, as in batch.cost. A
// date's period follows a colon, as in batch.made:quarter, and a record's id is batch.@id.
//
// The longest has two names of 64 bytes, a dot, and the 8 bytes of ":quarter".
pub type Reference = Text where it.size <= 137

pub fn names_id(reference: Reference) -> Bool { reference.cut('.').1 == id_name }

// `on` pairs fields of the joined type with the earlier fields that they have to equal.
pub data Join { type_name: Name, alias: Name? = none, on: Map<Facet, Reference> }

pub Join is Json {
  type_name as "type"
  alias as "as"
}

// A filter on a record's id compares it with `id`, or with null if that's none.
pub data Condition { field: Reference, op: Comparison, id: Text? = none }
  where id is none or names_id(field)

pub type Comparison = equal | not_equal | less | at_most | greater | at_least

pub Comparison is Json {
  equal as "="
  not_equal as "!="
  less as "<"
  at_most as "<="
  greater as ">"
  at_least as ">="
}

pub data Output is Json { total: Total? = none, field: Reference? = none }

pub type Total = count | sum | min | max

pub fn Output.heading(self) -> Text {
  match (@total, @field) {
    (some(total), some(field)) => "{total.name}({field})"
    (some(total), none) => total.name
    (none, some(field)) => field
    (none, none) => panic("a saved report's column has a field or a total")
  }
}

pub fn Report.uses_type(self, name: Name) -> Bool {
  @from == name or @joins.any(join => join.type_name == name)
}

// The rest are terms for claims, which say what a report does with a field or a period. In each,
// `alias` is what the report calls the field's type.

pub spec fn refers_to(reference: Reference?, alias: Name, facet: Facet) -> Bool {
  reference is some(text)
    and text.cut('.') is (before, some(after))
    and before == alias
    and periods.facet_in(after) == facet
}

pub spec fn Join.source_alias(self) -> Name { @alias else @type_name }

// The report's types, each with its alias.
pub spec fn Report.sources(self) -> [(Name, Name)] {
  [(@from, @from)] + @joins.map(join => (join.source_alias(), join.type_name))
}

pub spec fn Report.has_totals(self) -> Bool {
  any output in @columns { output.total is not none }
}

pub spec fn Report.filters_by(self, alias: Name, facet: Facet) -> Bool {
  any condition in @filters { refers_to(condition.field, alias, facet) }
}

pub spec fn Report.sums(self, alias: Name, facet: Facet) -> Bool {
  any output in @columns {
    output.total == :sum and refers_to(output.field, alias, facet)
  }
}

// It shows the field, or groups by it.
pub spec fn Report.shows(self, alias: Name, facet: Facet) -> Bool {
  any output in @columns {
    output.total is none and refers_to(output.field, alias, facet)
  }
}

pub spec fn Report.takes_extreme_of(self, alias: Name, facet: Facet) -> Bool {
  any output in @columns {
    output.total is some(:min | :max) and refers_to(output.field, alias, facet)
  }
}

pub spec fn Join.matches_on(self, alias: Name, facet: Facet) -> Bool {
  any own, other in @on {
    (@source_alias() == alias and own == facet) or refers_to(other, alias, facet)
  }
}

pub spec fn Report.joins_on(self, alias: Name, facet: Facet) -> Bool {
  any join in @joins { join.matches_on(alias, facet) }
}

pub spec fn Report.uses_facet(self, alias: Name, facet: Facet) -> Bool {
  @shows(alias, facet)
    or @joins_on(alias, facet)
    or @filters_by(alias, facet)
    or @sums(alias, facet)
    or @takes_extreme_of(alias, facet)
}

// It uses the field itself, or any of its periods.
pub spec fn Report.uses_field(self, alias: Name, name: Name) -> Bool {
  any facet: Facet { facet.name == name and @uses_facet(alias, facet) }
}
