// Makes up small deployments and reports. Values are few, so joins and groups often coincide.
import random { Rng }
import time
import ./calendar
import ./catalog { Catalog }
import ./cells
import ./names { Name, Region }
import ./periods { Facet }
import ./query { Query }
import ./report { Comparison, Condition, Join, Output, Report, Total }
import ./schema { Allowance, Field, GroupSize, Kind, RecordType }
import ./shard { Part, Shard }
import ./snapshot { Snapshot }
import ./values { Value }

pub const regions: List<Region> = ["de", "fr", "us"]
pub const type_names: List<Name> = ["a", "b"]
pub const field_names: List<Name> = ["n", "m", "t", "d"]

// What a report can use, in an example that has periods. Months come up most.
const facets: List<Text> = [
  "n", "m", "t", "d", "d:week", "d:month", "d:month", "d:quarter", "d:year",
]

// Here a value of any kind is a small Int, or none if it's missing.
pub type Record = Map<Name, Int?>

// The record's value for a field or a period, such as n or d:month.
pub fn look_up(record: Record, facet: Str) -> Int? {
  calendar.seen_as(facet, record[facet.first_bytes(1)])
}

// `constants` has a value for each of the report's filters.
pub data Example {
  types: Map<Name, RecordType>,
  records: Map<Name, List<Record>>,
  report: Report,
  constants: List<Int?>,
}

// What a region gets for an example's report. A refusal has the field that it names.
pub type Answer = rows | restricted(Text) | group_too_small(Text)

// What an example can have, besides plain fields and allowances. Without `min_groups`, whether its
// report runs doesn't depend on its records.
pub type Feature = min_groups | periods | ids

// The mixes that a test of many seeds goes through. A feature makes the plainer reports rarer, so
// they're added one at a time.
pub const mixes: List<List<Feature>> = [[], [:periods], [:periods, :ids]]

// The mixes that a test about periods takes in turn.
pub const period_mixes: List<List<Feature>> = [[:periods, :min_groups], [:periods]]

// Runs a test with every combination of these features.
pub fn each_mix_of(features: [Feature]) -> List<Feature> {
  var mix = List<Feature>()
  for feature in features {
    if each(false, true) { mix.push(feature) }
  }

  mix
}

pub fn kind_of(field_name: Str) -> Kind {
  match field_name {
    "t" => :text
    "d" => :date
    else => :number
  }
}

// The id of a type's record at this position. The first 36 are in order, and texts are made of the
// same ones, so that they can be joined.
pub fn id_at(position: Size) -> Text { position.to_radix(36, 1) }

pub fn as_value(kind: Kind, small: Int?) -> Value {
  n = small else return :missing
  match kind {
    :number => :number(n * 10_000)
    :text => :text(id_at(n + 1))
    :date => :date(time.Date.of(2027, 1, 2)?.plus_days(n) else panic("it's a day near 2027"))
    :boolean => :boolean(n > 0)
  }
}

// The same, for whatever a reference such as a.n or a.d:month stands for.
pub fn value_for(reference: Str, small: Int?) -> Value {
  if reference.ends_with("@id") { return as_value(:text, small) }
  (field, sort) = reference.cut(':')
  if sort is some(word) and small is some(day) {
    period = periods.Period.from_name(word) else panic("it's a sort of period")
    return values.period_from_json(period, :text(calendar.label(day, word))) else panic("it's real")
  }

  as_value(kind_of(field.last_bytes(1)), small)
}

pub fn pick<T: Copy + Owned>(edit rng: Rng, choices: [T]) -> T { choices[rng.below(choices.size)] }

pub fn any_small(edit rng: Rng) -> Int? { pick(edit rng, [none, some(-1), 0, 2, 2, 2]) }

// With periods, a date may be any day of the calendar.
pub fn any_value(edit rng: Rng, name: Str, features: [Feature]) -> Int? {
  small = any_small(edit rng)
  if small is not none and features.has(:periods) and kind_of(name) is :date {
    pick(edit rng, calendar.days)
  } else {
    small
  }
}

fn some_of(edit rng: Rng, names: [Name], in_four: Int) -> List<Name> {
  var chosen = List<Name>()
  for name in names {
    if rng.below(4) < in_four { chosen.push(name) }
  }

  chosen
}

pub fn whole(names: [Name]) -> List<Facet> { names.map(name => Facet { name }) }

fn any_type(edit rng: Rng) -> RecordType {
  var fields = Map<Name, Field>(), totals = List<Allowance>()
  for name in field_names {
    var read_in = some_of(edit rng, regions, pick(edit rng, [0, 2, 4, 4]))
    kept_in = pick(edit rng, regions)
    read_in.push_unique(kept_in)
    fields[name] = Field { kind: kind_of(name), kept_in, read_in }
  }

  for _ in 0..rng.below(3) {
    sum = some_of(edit rng, ["n", "m"], 2)
    by = some_of(edit rng, field_names, 1 + rng.below(3)).filter(name => not sum.has(name))
    totals.push(Allowance {
      read_in: some_of(edit rng, regions, 3),
      sum,
      by: whole(by),
      min_group: 1,
    })
  }

  RecordType { fields, totals }
}

fn any_records(edit rng: Rng, features: [Feature]) -> List<Record> {
  var records = List<Record>()
  for _ in 0..rng.below(7) {
    var record = Map<Name, Int?>()
    for name in field_names { record[name] = any_value(edit rng, name, features) }
    records.push(record)
  }

  records
}

fn any_field(edit rng: Rng, aliases: [Name], names: [Text]) -> Text {
  "{pick(edit rng, aliases)}.{pick(edit rng, names)}"
}

fn any_output(edit rng: Rng, aliases: [Name], usable: [Text]) -> Output {
  match rng.below(8) {
    0 => Output { total: :count }
    1 | 2 | 3 => Output { total: :sum, field: any_field(edit rng, aliases, ["n", "m"]) }
    4 => Output {
      total: pick(edit rng, [Total.min, :max]),
      field: any_field(edit rng, aliases, usable),
    }
    else => Output { field: any_field(edit rng, aliases, usable) }
  }
}

pub fn any_example(edit rng: Rng, features: [Feature] = []) -> Example {
  var usable: List<Text> = if features.has(:periods) {
    facets
  } else {
    field_names.map(name => "{name}")
  }

  if features.has(:ids) { usable.extend(["@id", "@id", "@id"]) }
  var types = Map<Name, RecordType>(), records = Map<Name, List<Record>>()
  for name in type_names {
    types[name] = any_type(edit rng)
    records[name] = any_records(edit rng, features)
  }

  var aliases: List<Name> = ["a"]
  var joins = List<Join>(), filters = List<Condition>(), constants = List<Int?>()
  for index in 0..pick(edit rng, [0, 0, 1, 1, 2]) {
    var on = Map<Facet, report.Reference>()
    for _ in 0..=rng.below(2) {
      own = pick(edit rng, usable)
      alike: List<Text> = match own {
        "n" | "m" => ["n", "m"]
        "t" | "@id" if features.has(:ids) => ["t", "@id"]
        else => [own]
      }

      on[facet_named(own)] = any_field(edit rng, aliases, alike)
    }

    joins.push(Join { type_name: pick(edit rng, type_names), alias: "j{index}", on })
    aliases.push("j{index}")
  }

  for _ in 0..rng.below(3) {
    (op, constant) = (pick(edit rng, Comparison.all), any_small(edit rng))
    if constant is none and op is not :equal | :not_equal { continue }  // The route refuses these.
    field = any_field(edit rng, aliases, usable)
    constants.push(calendar.seen_as(field, constant))
    id = if field.ends_with("@id") { constant.map(n => id_at(n + 1)) } else { none }
    filters.push(Condition { field, op, id })
  }

  var columns = List<Output>()
  for _ in 0..=rng.below(3) { columns.push(any_output(edit rng, aliases, usable)) }
  if features.has(:min_groups) {
    columns.push(Output { total: :sum, field: any_field(edit rng, aliases, ["n", "m"]) })
    add_min_groups(edit rng, edit types, edit records)
  }

  if features.has(:periods) { go_by_periods(edit rng, edit types) }

  Example {
    types,
    records,
    report: Report { defined_in: "de", from: "a", joins, filters, columns },
    constants,
  }
}

fn facet_named(text: Str) -> Facet { periods.facet_in(text) else panic("it's well formed") }

// Has most of a type's allowances go by the date, and most of those in the same form. It also hides
// the date more often.
fn go_by_periods(edit rng: Rng, edit types: Map<Name, RecordType>) {
  for _, edit record_type in types {
    edit date = record_type.fields["d"]
    if rng.below(3) == 0 { date = Field { ..date, read_in: [date.kept_in] } }

    var form = pick(edit rng, facets[3..])
    for edit allowance in record_type.totals {
      if rng.below(4) == 0 { continue }
      if rng.below(4) == 0 { form = pick(edit rng, facets[3..]) }
      allowance.by.retain(facet => facet.name != "d")
      allowance.by.push(facet_named(form))
    }
  }
}

// Adds allowances, gives most a smallest group, and nearly repeats records so that some groups
// reach it.
fn add_min_groups(
  edit rng: Rng,
  edit types: Map<Name, RecordType>,
  edit by_type: Map<Name, List<Record>>,
) {
  for _, edit record_type in types {
    for _ in 0..=rng.below(2) {
      sum = some_of(edit rng, ["n", "m"], 3)
      by = some_of(edit rng, field_names, 3).filter(name => not sum.has(name))
      record_type.totals.push(Allowance { read_in: regions, sum, by: whole(by) })
    }

    for edit allowance in record_type.totals { allowance.min_group = pick(edit rng, group_sizes) }
  }

  for _, edit records in by_type {
    for record in copy records {
      for _ in 0..rng.below(3) { records.push(record) }
    }

    for edit record in records {
      if rng.below(8) == 0 { record[pick(edit rng, field_names)] = any_small(edit rng) }
    }
  }
}

const group_sizes: List<GroupSize> = [1, 2, 2, 2, 3, 3]

pub fn Example.query(self) -> Query { query.resolve(@report, name => @types.get(name)) }

// Spreads the example over the regions' folders, with its report under the name "r".
pub fn Example.snapshot(self) -> Snapshot {
  var listed = Catalog(), puts = List<cells.Put>()
  for type_name, records in @records {
    for position, record in records {
      listed.records.put((type_name, id_at(position)), true)
      for name, field in @types[type_name].fields {
        address = cells.in_record(type_name, name, id_at(position))
        puts.push(cells.put(field, address, as_value(field.kind, record[name])))
      }
    }
  }

  for filter in @query().filters() {
    field = filter.used.field else continue
    constant = value_for(@report.filters[filter.position].field, @constants[filter.position])
    puts.push(cells.put(field, cells.in_report("r", filter.position), constant))
  }

  write = listed.begin_write(Moment.epoch())
  listed.commit_write(write, regions)
  shards = Map.of(regions, region => {
    var folder = Shard()
    folder.stage(Part {
      region,
      write,
      committed: 0,
      puts: puts.filter(put => put.region == region),
    })

    (region, Frozen.of(folder))
  })

  Snapshot { catalog: Frozen.of(listed), shards }
}
