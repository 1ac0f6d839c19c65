// Terms for the claims that tallies add up what a single store would. They look at one record at a
// time, and know nothing of scans, batches or plans.
part of tallying

// One of a report's sources, and all that's saved, as if it were in one place.
pub spec data Subject {
  saved: Snapshot,
  report_name: Name,
  source: Source,
  measure: Measure = :amounts,
}

spec fn Subject.cell(self, id: Text, used: Used) -> Value {
  field = used.field else return :missing
  @saved.cell(field.kept_in, cells.in_record(@source.type_name, used.name, id))
}

spec fn Subject.value(self, id: Text, used: Used) -> Value {
  if used.name == id_name { :text(id) } else { @cell(id, used).rounded_to(used.period) }
}

spec fn Subject.values(self, id: Text, fields: [Used]) -> [Value] {
  fields.map(used => @value(id, used))
}

spec fn Subject.meets(self, id: Text, filter: Filter) -> Bool {
  constant = match filter.used.field {
    some(field) => @saved.cell(field.kept_in, cells.in_report(@report_name, filter.position))
    none => if filter.id is some(text) { Value.text(text) } else { Value.missing }
  }

  passes(@value(id, filter.used), filter.op, constant)
}

spec fn Subject.meets_all(self, id: Text, filters: [Filter]) -> Bool {
  every filter in filters { @meets(id, filter) }
}

spec fn Subject.is_in_group(self, id: Text, keys: [Value]) -> Bool {
  opaque
  @meets_all(id, @source.filters) and @values(id, @source.keys) == keys
}

spec fn Subject.count(self, ids: [Text], keys: [Value]) -> Int {
  ids.count(id => @is_in_group(id, keys))
}

spec fn Subject.total(self, ids: [Text], keys: [Value], sum: Used) -> Int {
  ids.sum(id => if @is_in_group(id, keys) { units_of(@measure, @value(id, sum)) } else { 0 })
}

spec fn units_of(measure: Measure, value: Value) -> Int {
  if measure is :holders {
    return if value is :missing { 0 } else { 1 }
  }

  if value is :number(found) { found } else { 0 }
}

// There's a group for each combination of keys that any of these records has, if it passes the
// filters. It has their count and their totals of `sums`, and its other sums are zero.
spec fn Subject.is_tallied(
  self,
  groups: Map<List<Value>, Group>,
  ids: [Text],
  sums: [Used],
) -> Bool {
  every keys: List<Value> {
    match groups.get(keys) {
      none => @count(ids, keys) == 0
      some(group) => group.keys == keys and @is_group(group, ids, sums)
    }
  }
}

spec fn Subject.is_group(self, group: Group, ids: [Text], sums: [Used]) -> Bool {
  group.count == @count(ids, group.keys)
    and group.count > 0
    and group.sums.size == @source.sums.size
    and every at, sum in @source.sums {
      group.sums[at] == if sums.has(sum) { @total(ids, group.keys, sum) } else { 0 }
    }
}

// What one more record adds.
proof fn one_more(subject: Subject, ids: [Text], done: Size) {
  require done < ids.size
  claim every keys: List<Value> {
    subject.count(ids[..done + 1], keys)
      == subject.count(ids[..done], keys) + if subject.is_in_group(ids[done], keys) { 1 } else { 0 }
  }

  claim every keys: List<Value> {
    every sum in subject.source.sums {
      subject.total(ids[..done + 1], keys, sum)
        == subject.total(ids[..done], keys, sum)
          + if subject.is_in_group(ids[done], keys) {
            units_of(subject.measure, subject.value(ids[done], sum))
          } else {
            0
          }
    }
  }
}

proof fn nothing_adds_up_to_zero(subject: Subject, ids: [Text], keys: [Value]) {
  claim if subject.count(ids, keys) == 0 {
    every sum in subject.source.sums { subject.total(ids, keys, sum) == 0 }
  }
}

spec fn Subject.are_scanned(
  self,
  sent: [List<Value>?],
  ids: [Text],
  filters: [Filter],
  fields: [Used],
) -> Bool {
  sent.size == ids.size and every index, id in ids {
    (sent[index] is not none) == @meets_all(id, filters)
      and if sent[index] is some(found) { found == @values(id, fields) }
  }
}

spec fn Subject.is_assembled(
  self,
  sent: [List<List<Value>?>],
  index: Size,
  id: Text,
  scans: [Scan],
) -> Bool {
  (every records in sent { index < records.size })
    and if every records in sent { records[index] is not none } {
      sent.flat_map(records => records[index] else [])
        == @values(id, scans.flat_map(scan => scan.carried))
    }
}

proof fn scans_add_up(
  subject: Subject,
  sent: [List<List<Value>?>],
  ids: [Text],
  index: Size,
  scans: [Scan],
) {
  require index < ids.size, sent.size == scans.size
  require every at, scan in scans {
    subject.are_scanned(sent[at], ids, scan.filters, scan.carried)
  }

  claim subject.is_assembled(sent, index, ids[index], scans)

  if scans.size > 0 {
    scans_add_up(subject, sent[..sent.size - 1], ids, index, scans[..scans.size - 1])
  }
}

spec fn amount(measure: Measure, record: [Value], place: Int?) -> Int {
  if place is some(found) and record.get(found) is some(value) {
    units_of(measure, value)
  } else {
    0
  }
}

spec fn is_added(
  before: Map<List<Value>, Group>,
  after: Map<List<Value>, Group>,
  keys: List<Value>,
  record: [Value],
  sum_places: [Int?],
  measure: Measure,
) -> Bool {
  (every other: List<Value> { other == keys or after.get(other) == before.get(other) })
    and after.get(keys) is some(group)
    and group.sums.size == sum_places.size
    and match before.get(keys) {
      none => group.keys == keys
        and group.count == 1
        and every at, place in sum_places { group.sums[at] == amount(measure, record, place) }
      some(was) => group.keys == was.keys
        and group.count == was.count + 1
        and was.sums.size == sum_places.size
        and every at, place in sum_places {
          group.sums[at] == was.sums[at] + amount(measure, record, place)
        }
    }
}

proof fn with_record(
  subject: Subject,
  before: Map<List<Value>, Group>,
  after: Map<List<Value>, Group>,
  ids: [Text],
  done: Size,
  sums: [Used],
  keys: List<Value>,
  record: [Value],
  sum_places: [Int?],
) {
  require done < ids.size, subject.is_tallied(before, ids[..done], sums)
  require subject.meets_all(ids[done], subject.source.filters),
    keys == subject.values(ids[done], subject.source.keys)
  require is_added(before, after, keys, record, sum_places, subject.measure),
    sum_places.size == subject.source.sums.size
  require every at, sum in subject.source.sums {
    amount(subject.measure, record, sum_places[at])
      == if sums.has(sum) { units_of(subject.measure, subject.value(ids[done], sum)) } else { 0 }
  }

  claim subject.is_tallied(after, ids[..done + 1], sums)

  one_more(subject, ids, done)
  nothing_adds_up_to_zero(subject, ids[..done], keys)
}

proof fn without_record(
  subject: Subject,
  groups: Map<List<Value>, Group>,
  ids: [Text],
  done: Size,
  sums: [Used],
) {
  require done < ids.size, subject.is_tallied(groups, ids[..done], sums)
  require not subject.meets_all(ids[done], subject.source.filters)
  claim subject.is_tallied(groups, ids[..done + 1], sums)
}

spec fn is_sum_of(group: Group, was: Group, other: Group) -> Bool {
  group.keys == was.keys
    and group.count == was.count
    and group.sums.size == was.sums.size
    and every at, sum in group.sums {
      at < other.sums.size and sum == was.sums[at] + other.sums[at]
    }
}

proof fn with_tally(
  subject: Subject,
  before: Map<List<Value>, Group>,
  more: Map<List<Value>, Group>,
  after: Map<List<Value>, Group>,
  ids: [Text],
  summed: [Used],
  sums: [Used],
) {
  require subject.is_tallied(before, ids, summed), subject.is_tallied(more, ids, sums)
  require every sum in sums { not summed.has(sum) }
  require every keys: List<Value> { after.has(keys) == before.has(keys) }
  require every keys, group in after {
    before.get(keys) is some(was) and more.get(keys) is some(other) and is_sum_of(group, was, other)
  }

  claim subject.is_tallied(after, ids, summed + sums)
}

// Every record that passes the filters is counted and summed in exactly one of the groups.
pub spec fn Subject.are_groups(self, groups: [Group], ids: [Text]) -> Bool {
  groups.all_distinct(group => group.keys)
    and (every group in groups { @is_group(group, ids, @source.sums) })
    and every keys: List<Value> {
      @count(ids, keys) == 0 or any group in groups { group.keys == keys }
    }
}

proof fn when_all_are_summed(
  subject: Subject,
  groups: Map<List<Value>, Group>,
  ids: [Text],
  summed: [Used],
) {
  require subject.is_tallied(groups, ids, summed),
    every sum in subject.source.sums { summed.has(sum) }
  claim subject.are_groups(groups.values(), ids)
}

// How many of a group's records hold a value in this field.
spec fn Subject.holders(self, ids: [Text], keys: [Value], sum: Used) -> Int {
  ids.count(id => @is_in_group(id, keys) and @value(id, sum) is not :missing)
}

// Split by all of the allowance's `by`, the records that pass the source's filters make no group in
// which some hold a value to sum, but fewer than `min_group`.
pub spec fn has_no_small_group(
  saved: Snapshot,
  report_name: Name,
  source: Source,
  allowance: Allowance,
  sum: Used,
) -> Bool {
  subject = Subject { saved, report_name, source: source.grouped_for(allowance, []) }
  every keys: List<Value> {
    not (0 < subject.holders(ids_of(saved, source.type_name), keys, sum) < allowance.min_group)
  }
}

proof fn holders_add_up(tallied: Subject, plain: Subject, ids: [Text], keys: [Value], sum: Used) {
  require tallied.measure is :holders
  require every id: Text {
    tallied.is_in_group(id, keys) == plain.is_in_group(id, keys)
      and tallied.value(id, sum) == plain.value(id, sum)
  }

  claim tallied.total(ids, keys, sum) == plain.holders(ids, keys, sum)
  claim plain.holders(ids, keys, sum) <= tallied.count(ids, keys)

  if ids.size > 0 {
    holders_add_up(tallied, plain, ids[..ids.size - 1], keys, sum)
  }
}

proof fn small_groups_show(
  saved: Snapshot,
  report_name: Name,
  source: Source,
  check: Check,
  groups: [Group],
  at: Size,
) {
  spec allowance = check.allowance
  spec tallied = Subject {
    saved,
    report_name,
    source: source.grouped_for(allowance, check.tally.sums),
    measure: :holders,
  }

  spec plain = Subject { saved, report_name, source: source.grouped_for(allowance, []) }
  spec ids = ids_of(saved, source.type_name)

  require at < check.tally.sums.size, tallied.are_groups(groups, ids)

  spec sum = check.tally.sums[at]
  claim has_no_small_group(saved, report_name, source, allowance, sum)
    == every group in groups { not (0 < group.sums[at] < allowance.min_group) }

  prove every keys: List<Value> {
    tallied.total(ids, keys, sum) == plain.holders(ids, keys, sum)
      and plain.holders(ids, keys, sum) <= tallied.count(ids, keys)
  } by {
    holders_add_up(tallied, plain, ids, keys, sum)
  }
}

// A sum that an allowance permits is made of its whole groups. Two records that agree in all of
// its `by` pass the report's filters together, and are then added to the same total. They
// are also in the same group of the check, which has no records that differ in any of `by`.
pub proof fn groups_stay_whole(
  subject: Subject,
  record_type: RecordType,
  allowance: Allowance,
  sum: Used,
  reader: Region,
  a: Text,
  b: Text,
) {
  require subject.source.is_defined_by(record_type)
  require policy.allows_sum(allowance, subject.source, sum, reader)

  spec agree = every facet in allowance.by {
    if record_type.fields.get(facet.name) is some(field) {
      used = Used { name: facet.name, field, period: facet.period }
      subject.value(a, used) == subject.value(b, used)
    }
  }

  spec checked = subject.source.grouped_for(allowance, []).keys

  claim if agree {
    every keys: List<Value> { subject.is_in_group(a, keys) == subject.is_in_group(b, keys) }
  }

  claim agree == (subject.values(a, checked) == subject.values(b, checked))

  prove every used in subject.source.breakdown() {
    if agree { subject.value(a, used) == subject.value(b, used) }
  } by {
    prove allowance.covers(used.facet()) and record_type.fields.get(used.name) == used.field
    prove every facet in allowance.by {
      if agree and facet.name == used.name and periods.covers(facet.period, used.period) {
        subject.value(a, used) == subject.value(b, used)
      }
    } by {
      values.covered_periods_agree(
        subject.cell(a, used),
        subject.cell(b, used),
        facet.period,
        used.period,
      )
    }
  }

  prove every facet in allowance.by {
    if record_type.fields.get(facet.name) is some(field) {
      checked.has(Used { name: facet.name, field, period: facet.period })
    }
  }

  prove every used in checked {
    allowance.by.has(used.facet()) and record_type.fields.get(used.name) == used.field
  }
}

// Say that a date is hidden from the reader, and their allowances name only one period of it. If a
// record is moved to another day of that period, then every value that a permitted report's tallies
// and checks take from it stays the same.
pub proof fn days_stay_home(
  before: Subject,
  after: Subject,
  id: Text,
  record_type: RecordType,
  named: Facet,
  has_totals: Bool,
  reader: Region,
) {
  spec source = before.source
  spec allowances = source.allowances.filter(allowance => allowance.read_in.has(reader))

  require source.is_defined_by(record_type), policy.is_permitted(source, has_totals, reader)
  require record_type.hides(named.name, reader)
  require every allowance in allowances {
    not allowance.sums(named.name)
      and every facet in allowance.by { facet.name != named.name or facet == named }
  }

  require every name, field in record_type.fields {
    used = Used { name, field, period: if name == named.name { named.period } else { none } }
    before.value(id, used) == after.value(id, used)
  }

  claim every used: Used {
    if policy.uses_field(source, used)
        or any allowance in allowances { source.grouped_for(allowance, []).keys.has(used) } {
      before.value(id, used) == after.value(id, used)
    }
  }

  prove every used: Used {
    if record_type.fields.get(used.name) == used.field
        and (used.name != named.name or periods.covers(named.period, used.period)) {
      before.value(id, used) == after.value(id, used)
    }
  } by {
    values.covered_periods_agree(
      before.cell(id, used),
      after.cell(id, used),
      named.period,
      used.period,
    )
  }

  prove every used: Used {
    if policy.uses_field(source, used) {
      record_type.fields.get(used.name) == used.field
        and (used.name != named.name or periods.covers(named.period, used.period))
    }
  }
}
