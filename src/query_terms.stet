// Terms for the claims that a query is the report that was saved, with nothing left out or added.
part of query

pub spec fn Query.stands_for(self, report: Report) -> Bool {
  @has_totals == report.has_totals()
    and has_sources_of(@sources, report)
    and has_filters_of(@sources, report.filters)
    and has_links_of(@sources, report.joins)
    and are_columns_of(@sources, @columns, report.columns)
    and every source in @sources { source.uses_no_more_than(report) }
}

// There's a source for each of the report's types, in order, and no two have the same alias.
spec fn has_sources_of(sources: [Source], report: Report) -> Bool {
  sources.size == report.joins.size + 1
    and sources.all_distinct(source => source.alias)
    and are_named_by(sources, report)
}

spec fn are_named_by(sources: [Source], report: Report) -> Bool {
  every index, source in sources {
    report.sources().get(index) == (source.alias, source.type_name)
  }
}

// Each condition is a filter of the source that it names, and there are no others.
spec fn has_filters_of(sources: [Source], conditions: [Condition]) -> Bool {
  none_is_left_out = every position in 0..conditions.size {
    any source in sources {
      any filter in source.filters { filter.position == position }
    }
  }

  none_is_left_out and every source in sources {
    every filter in source.filters {
      conditions.get(filter.position) is some(condition)
        and condition.op == filter.op
        and condition.id == filter.id
        and refers_to(condition.field, source.alias, filter.used.facet())
    }
  }
}

spec fn has_links_of(sources: [Source], joins: [Join]) -> Bool {
  is_linked(sources, 0, [])
    and every index, join in joins { is_linked(sources, index + 1, join.on.entry_list()) }
}

// The source at `index` has a link for each pair in `on`, and no others.
spec fn is_linked(sources: [Source], index: Int, on: [MapEntry<Facet, Reference>]) -> Bool {
  0 <= index < sources.size and sources[index].links.size == on.size and every at, pair in on {
    link = sources[index].links[at]
    link.at < sources[index].keys.size
      and sources[index].keys[link.at].facet() == pair.key
      and link.earlier.source < index
      and is_key(sources, link.earlier, pair.value)
      and sources[index].joined.has(sources[index].keys[link.at])
      and sources[link.earlier.source].joined.has(
        sources[link.earlier.source].keys[link.earlier.at]
      )
  }
}

spec fn are_columns_of(sources: [Source], columns: [Column], outputs: [Output]) -> Bool {
  columns.size == outputs.size
    and every index, column in columns { is_column(sources, column, outputs[index]) }
}

spec fn is_column(sources: [Source], column: Column, output: Output) -> Bool {
  match column {
    :value(slot) => output.total is none and is_key(sources, slot, output.field)
    :min(slot) => output.total == :min and is_extreme(sources, slot, output.field)
    :max(slot) => output.total == :max and is_extreme(sources, slot, output.field)
    :sum(slot) => output.total == :sum and is_sum(sources, slot, output.field)
    :count => output.total == :count and output.field is none
  }
}

spec fn is_key(sources: [Source], slot: Slot, reference: Reference?) -> Bool {
  slot.source < sources.size
    and slot.at < sources[slot.source].keys.size
    and refers_to(reference, sources[slot.source].alias, sources[slot.source].keys[slot.at].facet())
}

spec fn is_sum(sources: [Source], slot: Slot, reference: Reference?) -> Bool {
  slot.source < sources.size
    and slot.at < sources[slot.source].sums.size
    and refers_to(reference, sources[slot.source].alias, sources[slot.source].sums[slot.at].facet())
}

spec fn is_extreme(sources: [Source], slot: Slot, reference: Reference?) -> Bool {
  slot.source < sources.size
    and slot.at < sources[slot.source].extremes.size
    and refers_to(
      reference,
      sources[slot.source].alias,
      sources[slot.source].extremes[slot.at].facet(),
    )
}

// A key or a total that the report doesn't ask for could get it refused for no reason.
spec fn Source.uses_no_more_than(self, report: Report) -> Bool {
  (every key in @keys {
    report.shows(@alias, key.facet()) or report.joins_on(@alias, key.facet())
  })
    and (every key in @joined { report.joins_on(@alias, key.facet()) })
    and (every sum in @sums { report.sums(@alias, sum.facet()) })
    and every extreme in @extremes { report.takes_extreme_of(@alias, extreme.facet()) }
}

pub spec fn Source.is_defined_by(self, record_type: RecordType) -> Bool {
  identical(@fields, record_type.fields)
    and @allowances == record_type.totals
    and @has_only(record_type.fields)
}

spec fn Source.has_type(self, record_type: RecordType) -> Bool {
  identical(@fields, record_type.fields) and @allowances == record_type.totals
}

spec fn Source.has_only(self, fields: Map<Name, Field>) -> Bool {
  (every key in @keys { fields.get(key.name) == key.field })
    and (every key in @joined { fields.get(key.name) == key.field })
    and (every sum in @sums { fields.get(sum.name) == sum.field })
    and (every extreme in @extremes { fields.get(extreme.name) == extreme.field })
    and every filter in @filters { fields.get(filter.used.name) == filter.used.field }
}

// A source lists a field or a period under each use that the report makes of it, and under no
// other.
pub proof fn lists_every_use(query: Query, report: Report, index: Size) {
  require query.stands_for(report), index < query.sources.size

  spec source = query.sources[index]

  claim every facet: Facet {
    (any key in source.keys { key.facet() == facet })
      == (report.shows(source.alias, facet) or report.joins_on(source.alias, facet))
  }

  claim every facet: Facet {
    (any key in source.joined { key.facet() == facet }) == report.joins_on(source.alias, facet)
  }

  claim every facet: Facet {
    (any sum in source.sums { sum.facet() == facet }) == report.sums(source.alias, facet)
  }

  claim every facet: Facet {
    (any extreme in source.extremes { extreme.facet() == facet })
      == report.takes_extreme_of(source.alias, facet)
  }

  claim every facet: Facet {
    (any filter in source.filters { filter.used.facet() == facet })
      == report.filters_by(source.alias, facet)
  }
}
