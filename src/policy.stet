// Decides whether a region may have a report's result.
//
// A result inherits the restrictions of every field that it uses. The one exception is a total that
// an allowance covers. To be covered, all that it does with a type's records has to go by
// fields and periods that the allowance's `by` covers. Even a filter on an open field could
// otherwise pick out one record.
part policy_terms

import ./names { Name, Region }
import ./periods { Facet, Period }
import ./query { Query, Source, Used }
import ./report { Report }
import ./schema { Allowance, RecordType }

pub spec fn may_read(region: Region, used: Used) -> Bool {
  if used.field is some(field) { field.read_in.has(region) }
}

pub spec fn uses_field(source: Source, used: Used) -> Bool {
  source.keys.has(used)
    or source.sums.has(used)
    or source.extremes.has(used)
    or any filter in source.filters { filter.used == used }
}

pub spec fn reads_breakdown(region: Region, source: Source) -> Bool {
  (every filter in source.filters { may_read(region, filter.used) })
    and every key in source.keys { may_read(region, key) }
}

// The key is a period that's only a plain column. An allowance can cover it as it would a filter.
pub fn is_period_column(source: Source, key: Used) -> Bool {
  key.period is not none and not source.joined.has(key)
}

spec fn allows_breakdown(allowance: Allowance, source: Source, reader: Region) -> Bool {
  allowance.read_in.has(reader)
    and every key in source.keys { allowance.covers(key.facet()) }
    and every filter in source.filters { allowance.covers(filter.used.facet()) }
}

// The rule. Keys' and extremes' own values reach the reader, so the only hidden one that an
// allowance lets out is a period in a plain column. Under that or a hidden filter, an extreme says
// which of its values go with them, as grouping by it would.
pub spec fn is_permitted(source: Source, has_totals: Bool, reader: Region) -> Bool {
  keys_are_permitted = every key in source.keys {
    may_read(reader, key) or is_period_column(source, key)
  }

  count_is_permitted = reads_breakdown(reader, source)
    or (has_totals
      and any allowance in source.allowances { allows_breakdown(allowance, source, reader) })
  sums_are_permitted = every sum in source.sums {
    (may_read(reader, sum) and reads_breakdown(reader, source))
      or (has_totals and any allowance in source.allowances {
        allows_breakdown(allowance, source, reader) and allowance.sums(sum.name)
      })
  }

  extremes_are_permitted = every extreme in source.extremes {
    may_read(reader, extreme)
      and (reads_breakdown(reader, source)
        or (has_totals and any allowance in source.allowances {
          allows_breakdown(allowance, source, reader) and allowance.covers(extreme.facet())
        }))
  }

  keys_are_permitted and count_is_permitted and sums_are_permitted and extremes_are_permitted
}

// So the tally that an extreme is taken from is one that the reader could have asked for.
pub proof fn extremes_tell_no_more(source: Source, has_totals: Bool, reader: Region) {
  require is_permitted(source, has_totals, reader)
  claim every extreme in source.extremes {
    is_permitted(source.split_by(extreme), has_totals, reader)
  }
}

// A hidden field, and the use of it that isn't permitted.
pub data Obstacle { used: Used, misuse: Misuse }

pub type Misuse =
  | key  // The report shows it, groups by it or joins on it.
  | extreme
  | period_without_totals
  | filter_without_totals
  | totals_not_allowed(by: List<Used>)  // An allowance would have to cover all of these.

// Returns what keeps this source's part of a report from `reader`, if anything does.
pub fn obstacle(source: Source, has_totals: Bool, reader: Region) -> Obstacle? {
  claim (result is none) == is_permitted(source, has_totals, reader)

  // The field that gets the blame is a hidden one. So a report of readable fields is never refused.
  claim if result is some(found) {
    uses_field(source, found.used) and not may_read(reader, found.used)
  }

  // Whatever an administrator allows, a restricted field's own values don't get out, and nor are
  // its periods joined on, or their least or greatest taken.
  claim if result is none {
    (every key in source.keys {
      may_read(reader, key) or (key.period is not none and not source.joined.has(key))
    }) and every extreme in source.extremes { may_read(reader, extreme) }
  }

  // A region that no allowance names learns nothing from a restricted field, and nor does any
  // region from a report with no totals.
  claim if result is none
      and not (has_totals
        and any allowance in source.allowances { allowance.read_in.has(reader) }) {
    reads_breakdown(reader, source) and every sum in source.sums { may_read(reader, sum) }
  }

  for done, key in source.keys {
    invariant every earlier in source.keys[..done] {
      may_read(reader, earlier) or is_period_column(source, earlier)
    }

    if not key.is_read_in(reader) and not is_period_column(source, key) {
      return Obstacle { used: key, misuse: :key }
    }
  }

  if source.extremes.first_where(each => not each.is_read_in(reader)) is some(extreme) {
    return Obstacle { used: extreme, misuse: :extreme }
  }

  // The hidden fields are added one at a time, and the one that the allowances run out at is named.
  var covering = source.allowances.filter(
    allowance => has_totals and covers_open_fields(allowance, source, reader)
  )
  breakdown = source.breakdown()
  prove reads_breakdown(reader, source) == every used in breakdown { may_read(reader, used) }
  prove every allowance in source.allowances {
    allows_breakdown(allowance, source, reader)
      == (covers_open_fields(allowance, source, reader)
        and every used in breakdown { allowance.covers(used.facet()) })
  }

  for done, used in breakdown {
    invariant every allowance: Allowance {
      covering.has(allowance)
        == (source.allowances.has(allowance)
          and has_totals
          and covers_open_fields(allowance, source, reader)
          and every earlier in breakdown[..done] { allowance.covers(earlier.facet()) })
    }

    invariant (every earlier in breakdown[..done] { may_read(reader, earlier) })
      or cover_open_totals(covering, source, reader)

    if used.is_read_in(reader) { continue }
    covering.retain(allowance => allowance.covers(used.facet()))
    prove every allowance in source.allowances {
      if has_totals and allows_breakdown(allowance, source, reader) { covering.has(allowance) }
    }

    if not cover_open_totals(covering, source, reader) {
      return Obstacle { used, misuse: lack_of_allowance(source, used, has_totals, reader) }
    }
  }

  prove every allowance in covering {
    has_totals and source.allowances.has(allowance) and allows_breakdown(allowance, source, reader)
  }

  prove reads_breakdown(reader, source)
    or (covering.size > 0
      and source.allowances.has(covering[0])
      and allows_breakdown(covering[0], source, reader))

  prove every allowance in source.allowances {
    if has_totals and allows_breakdown(allowance, source, reader) { covering.has(allowance) }
  }

  used = try source.sums.first_where(sum => {
    not sum.is_read_in(reader) and not covering.any(allowance => allowance.sums(sum.name))
  })

  Obstacle { used, misuse: lack_of_allowance(source, used, has_totals, reader) }
}

// Why no allowance lets out this filter, period column or sum.
fn lack_of_allowance(source: Source, used: Used, has_totals: Bool, reader: Region) -> Misuse {
  if not has_totals {
    return if source.keys.has(used) { :period_without_totals } else { :filter_without_totals }
  }

  // An extreme only has to be covered by an allowance's `by` if a filter or a key is hidden.
  breakdown = source.breakdown()
  is_open = breakdown.all(each => each.is_read_in(reader))
  :totals_not_allowed(if is_open { breakdown } else { breakdown + source.extremes })
}

// Whether it's for this reader, and breaks totals down by the keys and the filters that it may
// read.
fn covers_open_fields(allowance: Allowance, source: Source, reader: Region) -> Bool {
  allowance.read_in.has(reader)
    and source.keys.all(key => allowance.covers(key.facet()) or not key.is_read_in(reader))
    and source.filters.all(
      filter => allowance.covers(filter.used.facet()) or not filter.used.is_read_in(reader)
    )
}

// Under a hidden filter or period, even the count and the totals of readable fields need an
// allowance.
fn cover_open_totals(covering: [Allowance], source: Source, reader: Region) -> Bool {
  not covering.is_empty()
    and source.extremes.all(extreme => covering.any(allowance => allowance.covers(extreme.facet())))
    and source.sums.all(
      sum => not sum.is_read_in(reader) or covering.any(allowance => allowance.sums(sum.name))
    )
}

// The allowance permits this one of the source's sums, if its groups are large enough.
pub spec fn allows_sum(allowance: Allowance, source: Source, sum: Used, reader: Region) -> Bool {
  allows_breakdown(allowance, source, reader) and allowance.sums(sum.name)
}

pub fn covers_sum(allowance: Allowance, source: Source, sum: Used, reader: Region) -> Bool {
  claim result == allows_sum(allowance, source, sum, reader)

  allowance.sums(sum.name)
    and allowance.read_in.has(reader)
    and source.keys.all(key => allowance.covers(key.facet()))
    and source.filters.all(filter => allowance.covers(filter.used.facet()))
}

pub spec fn needs_check(source: Source, sum: Used, reader: Region) -> Bool {
  source.sums.has(sum) and not may_read(reader, sum) and every allowance in source.allowances {
    if allows_sum(allowance, source, sum, reader) { allowance.min_group > 1 }
  }
}

// The sums that `reader` may only have once an allowance is found to have no small group.
pub fn sums_to_check(source: Source, reader: Region) -> List<Used> {
  claim every sum: Used { result.has(sum) == needs_check(source, sum, reader) }

  source.sums.filter(sum => {
    not sum.is_read_in(reader) and not source.allowances.any(allowance => {
      allowance.min_group == 1 and covers_sum(allowance, source, sum, reader)
    })
  })
}
