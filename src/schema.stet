// Record types: their fields, where each may be kept and read, and which totals may go further.
import json { Json }
import ./names { Name, Region }
import ./periods { Facet, FacetName, Period, id_name }
import ./problems

pub type Kind = text | number | date | boolean

// Its values are saved in the folder of `kept_in` alone. The regions in `read_in` may be shown
// them, and may work on them in a step of a report.
pub data Field { kind: Kind, kept_in: Region, read_in: List<Region> }
  where read_in.has(kept_in), "must have its kept_in among its read_in"

// Lets the regions in `read_in` learn the number of records, and the sum of each field in `sum`,
// for each combination of the values of the fields and periods in `by`. The records that share one
// are a *group*, which is *small* for a field if some hold a value there, but fewer than
// `min_group`.
pub data Allowance {
  read_in: List<Region>,
  sum: List<Name> = [],
  by: List<Facet> = [],
  min_group: GroupSize = 3,
}

pub type GroupSize = Int where 1 <= it <= 1_000_000

// The records of one group agree in this field or period. They never agree in their ids.
pub fn Allowance.covers(self, facet: Facet) -> Bool {
  facet.name != id_name
    and @by.any(named => named.name == facet.name and periods.covers(named.period, facet.period))
}

pub fn Allowance.sums(self, name: FacetName) -> Bool { @sum.any(summed => summed == name) }

// It sums this field, or goes by it or by one of its periods.
pub fn Allowance.names(self, name: Name) -> Bool {
  @sum.has(name) or @by.any(facet => facet.name == name)
}

pub data RecordType { fields: Map<Name, Field>, totals: List<Allowance> = [] }
pub RecordType is Json

const max_fields = 200

// This type has the field, and `region` may read neither it nor its periods.
pub spec fn RecordType.hides(self, name: FacetName, region: Region) -> Bool {
  @fields.get(name) is some(field) and not field.read_in.has(region)
}

// Every region that this type mentions.
pub fn RecordType.regions(self) -> Set<Region> {
  var regions = Set<Region>()
  for _, field in @fields { regions.extend(field.read_in) }
  for allowance in @totals { regions.extend(allowance.read_in) }
  regions
}

// Its fields, its allowances and the names that they list, as a measure of its size.
pub fn RecordType.part_count(self) -> Int {
  @fields.values().sum(field => 1 + field.read_in.size)
    + @totals.sum(allowance => 1 + allowance.read_in.size + allowance.sum.size + allowance.by.size)
}

// An allowance that tells `region` of a hidden field is broken down by this field or period. If its
// clerks could change that, they could give each record a group of its own.
pub spec fn RecordType.is_fixed_for(self, region: Region, facet: Facet) -> Bool {
  any allowance in @totals {
    allowance.read_in.has(region)
      and allowance.by.has(facet)
      and any named, field in @fields { allowance.names(named) and not field.read_in.has(region) }
  }
}

// What this region's clerks may only choose when they add a record.
pub fn RecordType.fixed_facets(self, region: Region) -> Set<Facet> {
  claim every facet: Facet { result.has(facet) == @is_fixed_for(region, facet) }

  var fixed = Set<Facet>()
  for allowance in @totals {
    names_hidden_field =
      @fields.any((name, field) => not field.read_in.has(region) and allowance.names(name))
    if allowance.read_in.has(region) and names_hidden_field { fixed.extend(allowance.by) }
  }

  fixed
}

// Refuses a definition whose parts don't fit together.
pub fn RecordType.validate(self) {
  if not (1 <= @fields.size <= max_fields) {
    fail problems.invalid("fields", "A type has 1 to {max_fields} fields.")
  }

  for index, allowance in @totals {
    for name in allowance.sum {
      if @fields.get(name)?.kind != :number {
        fail problems.invalid("totals[{index}].sum", "There is no number field {name}.")
      }
    }

    var seen = Map<Name, Period?>()
    for facet in allowance.by {
      (path, name) = ("totals[{index}].by", facet.name)
      field = @fields.get(name) else fail problems.invalid(path, "There is no field {name}.")
      if facet.period is not none and field.kind is not :date {
        fail problems.invalid(path, "Only a date has periods.")
      }

      if seen.get(name) is some(earlier) and (earlier is not none or facet.period is not none) {
        fail problems.invalid(path, "With a period of {name}, it can't name {name} again.")
      }

      seen[name] = facet.period
      if allowance.sum.has(name) {
        fail problems.invalid(path, "Breaking a total of {name} down by {name} shows each value.")
      }
    }
  }
}

// Returns a field of `earlier` that this definition drops, moves or gives another kind. Its saved
// values would be left behind, in a region that might no longer be allowed them.
pub fn RecordType.stranded_field(self, earlier: RecordType) -> Name? {
  claim (result is none) == every name, was in earlier.fields {
    @fields.get(name) is some(now) and now.kind == was.kind and now.kept_in == was.kept_in
  }

  for name, was in earlier.fields {
    now = @fields.get(name) else return name
    if now.kind != was.kind or now.kept_in != was.kept_in { return name }
  }

  none
}
