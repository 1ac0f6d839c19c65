// The rule as README.md gives it, in terms of a saved report and the definition of one of its
// types.
part of policy

pub spec fn permits(report: Report, alias: Name, record_type: RecordType, reader: Region) -> Bool {
  values_are_readable = every facet: Facet {
    if (report.shows(alias, facet) and facet.period is none)
        or report.joins_on(alias, facet)
        or report.takes_extreme_of(alias, facet) {
      not record_type.hides(facet.name, reader)
    }
  }

  // So a period in a plain column is permitted exactly when a filter on it is.
  breakdown_is_readable = every facet: Facet {
    if report.filters_by(alias, facet) or report.shows(alias, facet) {
      not record_type.hides(facet.name, reader)
    }
  }

  count_is_allowed = any allowance in record_type.totals {
    applies(allowance, report, alias, reader)
  }

  sums_are_permitted = every facet: Facet {
    not report.sums(alias, facet)
      or (not record_type.hides(facet.name, reader) and breakdown_is_readable)
      or any allowance in record_type.totals {
        applies(allowance, report, alias, reader) and allowance.sums(facet.name)
      }
  }

  extremes_are_permitted = every facet: Facet {
    not report.takes_extreme_of(alias, facet)
      or breakdown_is_readable
      or any allowance in record_type.totals {
        applies(allowance, report, alias, reader) and allowance.covers(facet)
      }
  }

  values_are_readable
    and (breakdown_is_readable or count_is_allowed)
    and sums_are_permitted
    and extremes_are_permitted
}

spec fn applies(allowance: Allowance, report: Report, alias: Name, reader: Region) -> Bool {
  report.has_totals() and allowance.read_in.has(reader) and every facet: Facet {
    if report.shows(alias, facet)
        or report.joins_on(alias, facet)
        or report.filters_by(alias, facet) {
      allowance.covers(facet)
    }
  }
}

// So deciding from a query's lists is deciding from the report.
pub proof fn is_about_the_report(
  asked: Query,
  report: Report,
  index: Size,
  record_type: RecordType,
  reader: Region,
) {
  require asked.stands_for(report), index < asked.sources.size
  require asked.sources[index].is_defined_by(record_type)

  spec source = asked.sources[index]
  claim is_permitted(source, asked.has_totals, reader)
    == permits(report, source.alias, record_type, reader)

  query.lists_every_use(asked, report, index)
  prove every allowance in record_type.totals {
    applies(allowance, report, source.alias, reader)
      == (asked.has_totals and allows_breakdown(allowance, source, reader))
  }

  prove reads_breakdown(reader, source) == every facet: Facet {
    if report.filters_by(source.alias, facet)
        or report.shows(source.alias, facet)
        or report.joins_on(source.alias, facet) {
      not record_type.hides(facet.name, reader)
    }
  }
}

// The harms that the rule is there to prevent, stated without it.
pub proof fn keeps_fields_home(
  report: Report,
  alias: Name,
  record_type: RecordType,
  reader: Region,
) {
  require permits(report, alias, record_type, reader)

  // Whatever is allowed, a restricted field isn't shown, grouped by or joined on, and nor is its
  // least or greatest taken. Of those, only the first two can be done to one of its periods.
  claim every facet: Facet {
    not record_type.hides(facet.name, reader)
      or not ((report.shows(alias, facet) and facet.period is none)
        or report.joins_on(alias, facet)
        or report.takes_extreme_of(alias, facet))
  }

  // It's never grouped or filtered more finely than one of the reader's allowances goes.
  claim every facet: Facet {
    if record_type.hides(facet.name, reader)
        and (report.shows(alias, facet) or report.filters_by(alias, facet)) {
      any allowance in record_type.totals {
        allowance.read_in.has(reader) and allowance.covers(facet)
      }
    }
  }

  // It's only used at all for totals, and if an administrator named both it and the reader.
  claim every name, field in record_type.fields {
    if report.uses_field(alias, name) and not field.read_in.has(reader) {
      report.has_totals() and any allowance in record_type.totals {
        allowance.read_in.has(reader) and allowance.names(name)
      }
    }
  }
}

// Whatever is allowed, a use of a type that goes by its ids gets no exception. This is about one
// alias. By joining the type to itself, a report can still put ids beside their groups' allowed
// totals.
pub proof fn ids_get_no_exception(
  report: Report,
  alias: Name,
  record_type: RecordType,
  reader: Region,
) {
  require permits(report, alias, record_type, reader)

  spec id = Facet { name: periods.id_name }

  // Records that are shown, filtered or joined by their ids have no hidden field used at all.
  claim if report.shows(alias, id) or report.filters_by(alias, id) or report.joins_on(alias, id) {
    every facet: Facet {
      not (report.uses_facet(alias, facet) and record_type.hides(facet.name, reader))
    }
  }

  // The least or greatest id is never that of records which a hidden field chose.
  claim if report.takes_extreme_of(alias, id) {
    every facet: Facet {
      if report.shows(alias, facet)
          or report.filters_by(alias, facet)
          or report.joins_on(alias, facet) {
        not record_type.hides(facet.name, reader)
      }
    }
  }
}
