// A report with its names looked up, and arranged by what it does with each type's fields.
part query_terms

import error
import ./names { Name, Region }
import ./periods { Facet, FacetName, Period, id_name }
import ./problems
import ./report { Comparison, Condition, Join, Output, Reference, Report, refers_to }
import ./schema { Allowance, Field, Kind, RecordType }
import ./values { Value }

pub data Query { sources: List<Source>, columns: List<Column>, has_totals: Bool }

// One type's part in a report. `keys` are the fields whose own values the rest of the report needs,
// since it shows them, groups by them or joins on them, and `joined` are those that it joins on. It
// takes the least or greatest of `extremes`. `fields` has all of the type's, whether or not the
// report uses them.
pub data Source {
  alias: Name,
  type_name: Name,
  fields: Map<Name, Field>,
  allowances: List<Allowance>,
  filters: List<Filter> = [],
  keys: List<Used> = [],
  joined: List<Used> = [],
  sums: List<Used> = [],
  extremes: List<Used> = [],
  links: List<Link> = [],
}

// All that decides whether a record is tallied, and in which group.
pub fn Source.breakdown(self) -> List<Used> {
  claim every used: Used {
    result.has(used) == (@keys.has(used) or any filter in @filters { filter.used == used })
  }

  @filters.map(filter => filter.used) + @keys
}

// The same records, broken down by one more field and with no totals but their count. Its groups
// have each value of that field, from which the least and the greatest are taken.
pub fn Source.split_by(self, extreme: Used) -> Source {
  Source { ..self, keys: @keys + [extreme], sums: [], extremes: [] }
}

// The same records in an allowance's own groups, which go by all of its `by`. It's only for
// tallying, so the type's definition, which may be large, is left out.
pub fn Source.grouped_for(self, allowance: Allowance, sums: [Used]) -> Source {
  claim result.type_name == @type_name and result.filters == @filters and result.sums == sums
  claim every used: Used {
    result.keys.has(used)
      == (allowance.by.has(used.facet())
        and used.field is not none
        and @fields.get(used.name) == used.field)
  }

  keys = @fields.keys().flat_map(name => forms_in(allowance.by, name, @fields[name]))
  Source {
    alias: @alias,
    type_name: @type_name,
    fields: Map(),
    allowances: [],
    filters: @filters,
    keys,
    sums,
  }
}

// The field itself and each of its periods, as far as `by` names them.
fn forms_in(by: [Facet], name: Name, field: Field) -> List<Used> {
  claim every used: Used {
    result.has(used) == (used.name == name and used.field == field and by.has(used.facet()))
  }

  named = by.filter(facet => facet.name == name)
  periods.forms
    .filter(period => named.any(facet => facet.period == period))
    .map(period => Used { name, field, period })
}

// A field, or with a `period`, that period of it. A period is kept and read where its date is.
// With no `field`, it's the record's id, which is a text that every region has.
pub data Used { name: FacetName, field: Field?, period: Period? = none }
  where (field is none) == (name == id_name)

pub fn Used.facet(self) -> Facet { Facet { name: @name, period: @period } }

pub fn Used.is_read_in(self, region: Region) -> Bool { @field?.read_in.has(region) else true }

pub fn Used.kind(self) -> Kind {
  claim if @field is some(field) { result == field.kind } else { result is :text }

  @field?.kind else :text
}

// Where a step in `region` gets it from.
pub fn Used.home_for(self, region: Region) -> Region {
  claim if @field is some(field) { result == field.kept_in } else { result == region }

  @field?.kept_in else region
}

// `position` is the filter's place among all of the report's, and `id` is its condition's.
pub data Filter { used: Used, op: Comparison, position: Size, id: Text? }

// What a filter on an id compares it with. One on a field has that in a cell.
pub fn Filter.id_constant(self) -> Value {
  if @id is some(text) { :text(text) } else { :missing }
}

// A position in one source's keys, or for a total, in its sums or its extremes.
pub data Slot { source: Size, at: Size }

// This source's key at `at` has to equal an earlier source's.
pub data Link { at: Size, earlier: Slot }

pub type Column = value(Slot) | min(Slot) | max(Slot) | sum(Slot) | count

// All of the sources' filters, in the report's order.
pub fn Query.filters(self) -> List<Filter> {
  claim every filter: Filter {
    result.has(filter) == any source in @sources { source.filters.has(filter) }
  }

  @sources.flat_map(source => source.filters).sorted_by(filter => filter.position)
}

const max_joins = 7
const max_filters = 50
const max_columns = 50

// Fails with a 400 that says which part of the report is wrong.
pub fn resolve(report: Report, find_type: fn(Name) -> RecordType?) -> Query {
  claim if succeeds { result.stands_for(report) }

  // Each field and allowance is as its type has it now.
  claim if succeeds {
    every source in result.sources {
      find_type(source.type_name) is some(record_type) and source.is_defined_by(record_type)
    }
  }

  if report.joins.size > max_joins {
    fail problems.invalid("join", "At most {max_joins} are allowed.")
  }

  if report.filters.size > max_filters {
    fail problems.invalid("where", "At most {max_filters} are allowed.")
  }

  if not (1 <= report.columns.size <= max_columns) {
    fail problems.invalid("columns", "A report has 1 to {max_columns} columns.")
  }

  var scope = Scope {}
  scope.add_source("from", report.from, report.from, find_type(report.from))
  for index, join in report.joins {
    invariant scope.sources.size == index + 1
    invariant are_named_by(scope.sources, report)
    invariant every source in scope.sources {
      find_type(source.type_name) is some(record_type) and source.has_type(record_type)
    }

    invariant has_links_of(scope.sources, report.joins[..index])
    invariant every source in scope.sources {
      source.filters.is_empty() and source.uses_no_more_than(report)
    }

    scope.add_join("join[{index}]", join, find_type(join.type_name))
  }

  for position, condition in report.filters {
    invariant has_links_of(scope.sources, report.joins)
    invariant are_named_by(scope.sources, report)
    invariant has_filters_of(scope.sources, report.filters[..position])
    invariant every source in scope.sources {
      find_type(source.type_name) is some(record_type) and source.has_type(record_type)
    }

    invariant every source in scope.sources { source.uses_no_more_than(report) }

    (source, used) = scope.find("where[{position}].field", condition.field)
    scope.sources[source].filters.push(Filter {
      used,
      op: condition.op,
      position,
      id: condition.id,
    })
  }

  var columns = List<Column>()
  for index, output in report.columns {
    invariant has_links_of(scope.sources, report.joins)
    invariant are_named_by(scope.sources, report)
    invariant has_filters_of(scope.sources, report.filters)
    invariant every source in scope.sources {
      find_type(source.type_name) is some(record_type) and source.has_type(record_type)
    }

    invariant are_columns_of(scope.sources, columns, report.columns[..index])
    invariant every source in scope.sources { source.uses_no_more_than(report) }

    columns.push(scope.add_column("columns[{index}]", output))
  }

  Query {
    sources: scope.sources,
    columns,
    has_totals: columns.any(column => column is not :value(_)),
  }
}

// The sources so far.
type Scope { sources: List<Source> = [] }
  claim every source in @sources { source.has_only(source.fields) }
  claim @sources.all_distinct(source => source.alias)

fn Scope.add_source(edit self, path: Str, alias: Name, type_name: Name, found: RecordType?) {
  claim if succeeds {
    found is some(record_type)
      and identical(
        @sources,
        old @sources + [
          Source { alias, type_name, fields: record_type.fields, allowances: record_type.totals },
        ],
      )
  }

  record_type = found else fail problems.invalid(path, "There is no type {type_name}.")
  if @sources.any(source => source.alias == alias) {
    fail problems.invalid(path, "The name {alias} is taken, so give this another with \"as\".")
  }

  @sources.push(Source {
    alias,
    type_name,
    fields: record_type.fields,
    allowances: record_type.totals,
  })
}

fn Scope.add_join(edit self, path: Str, join: Join, found: RecordType?) {
  claim if succeeds {
    found is some(record_type)
      and @sources.size == old @sources.size + 1
      and @sources.last() is some(added)
      and added.alias == join.source_alias()
      and added.type_name == join.type_name
      and identical(added.fields, record_type.fields)
      and added.allowances == record_type.totals
      and added.filters.is_empty()
      and added.sums.is_empty()
      and added.extremes.is_empty()
  }

  claim if succeeds {
    every index, was in old @sources {
      index < @sources.size
        and identical(@sources[index], Source {
          ..was,
          keys: @sources[index].keys,
          joined: @sources[index].joined,
        })
        and was.keys.is_prefix_of(@sources[index].keys)
        and every key in was.joined { @sources[index].joined.has(key) }
    }
  }

  claim if succeeds { is_linked(@sources, old @sources.size, join.on.entry_list()) }
  claim if succeeds {
    every index, source in @sources {
      every key in source.keys {
        (index < old @sources.size and (old @sources)[index].keys.has(key))
          or join.matches_on(source.alias, key.facet())
      }
    }
  }

  claim if succeeds {
    every index, source in @sources {
      every key in source.joined {
        (index < old @sources.size and (old @sources)[index].joined.has(key))
          or join.matches_on(source.alias, key.facet())
      }
    }
  }

  if join.on.is_empty() {
    fail problems.invalid("{path}.on", "A join needs a field to match.")
  }

  alias = join.alias else join.type_name
  @add_source(path, alias, join.type_name, found)
  source = @sources.size - 1
  for facet, reference in join.on {
    pair_path = "{path}.on.{facet}"
    own = @find_in(source, pair_path, facet)
    (other_source, other) = @find(pair_path, reference)
    if other_source == source or other.kind() != own.kind() {
      fail problems.invalid(pair_path, "It must match an earlier type's field of the same kind.")
    }

    if other.period != own.period {
      fail problems.invalid(pair_path, "A period only matches the same sort of period.")
    }

    link = Link { at: @add_joined(source, own).at, earlier: @add_joined(other_source, other) }
    @sources[source].links.push(link)
  }
}

fn Scope.add_column(edit self, path: Str, output: Output) -> Column {
  claim if succeeds { is_column(@sources, result, output) }
  claim every index, source in @sources {
    was = (old @sources)[index]
    (every key in source.keys {
      was.keys.has(key)
        or (output.total is none and refers_to(output.field, source.alias, key.facet()))
    })
      and (every sum in source.sums {
        was.sums.has(sum)
          or (output.total == :sum and refers_to(output.field, source.alias, sum.facet()))
      })
      and every extreme in source.extremes {
        was.extremes.has(extreme)
          or (output.total is some(:min | :max)
            and refers_to(output.field, source.alias, extreme.facet()))
      }
  }

  claim every index, was in old @sources {
    now = @sources[index]
    identical(now, Source { ..was, keys: now.keys, sums: now.sums, extremes: now.extremes })
      and was.keys.is_prefix_of(now.keys)
      and was.sums.is_prefix_of(now.sums)
      and was.extremes.is_prefix_of(now.extremes)
  }

  reference = output.field else {
    if output.total == :count { return :count }
    fail problems.invalid(path, "It needs a field.")
  }

  (source, used) = @find("{path}.field", reference)
  match output.total {
    none => :value(@add_key(source, used))
    some(:min) => :min(@add_extreme(source, used))
    some(:max) => :max(@add_extreme(source, used))
    some(:count) => fail problems.invalid(path, "A count is of rows, and takes no field.")
    some(:sum) => {
      if used.kind() is not :number { fail problems.invalid(path, "Only a number has a sum.") }
      :sum(Slot { source, at: position_in(edit @sources[source].sums, used) })
    }
  }
}

fn Scope.find(self, path: Str, reference: Reference) -> (Size, Used) {
  claim if succeeds {
    (source, used) = result
    source < @sources.size
      and refers_to(reference, @sources[source].alias, used.facet())
      and @sources[source].fields.get(used.name) == used.field
  }

  (alias, rest) = reference.cut('.')
  if @sources.find_where(each => each.alias == alias) is some(source)
      and rest is some(text)
      and periods.facet_in(text) is some(facet) {
    return (source, @find_in(source, path, facet))
  }

  fail no_field(path, reference)
}

fn Scope.find_in(self, source: Size, path: Str, facet: Facet) -> Used {
  proved require source < @sources.size
  claim if succeeds {
    result.facet() == facet and @sources[source].fields.get(facet.name) == result.field
  }

  field: read Field? = @sources[source].fields.get(facet.name)
  if field is none and facet.name != id_name {
    fail no_field(path, "{@sources[source].alias}.{facet}")
  }

  if facet.period is not none and field?.kind != :date {
    fail problems.invalid(path, "Only a date has periods.")
  }

  Used { name: facet.name, field, period: facet.period }
}

fn no_field(path: Str, reference: Str) -> error.Error {
  problems.invalid(path, "There is no field {reference}. Write one as TYPE.FIELD.")
}

fn Scope.add_key(edit self, source: Size, used: Used) -> Slot {
  proved require source < @sources.size and @sources[source].fields.get(used.name) == used.field

  Slot { source, at: position_in(edit @sources[source].keys, used) }
}

fn Scope.add_joined(edit self, source: Size, used: Used) -> Slot {
  proved require source < @sources.size and @sources[source].fields.get(used.name) == used.field

  _ = position_in(edit @sources[source].joined, used)
  @add_key(source, used)
}

fn Scope.add_extreme(edit self, source: Size, used: Used) -> Slot {
  proved require source < @sources.size and @sources[source].fields.get(used.name) == used.field

  Slot { source, at: position_in(edit @sources[source].extremes, used) }
}

// Adds the field, unless the list has it.
fn position_in(edit list: List<Used>, used: Used) -> Size {
  claim list == if (old list).has(used) { old list } else { old list + [used] }
  claim list.get(result) == used

  if list.find(used) is some(at) { return at }
  list.push(used)
  list.size - 1
}
