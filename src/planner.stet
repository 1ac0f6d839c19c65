// Decides which region does each part of a report.
//
// Each field is *scanned* and filtered in the region that keeps it. A source's scans meet in a
// region that may read them all, which *tallies* them: it counts the records and adds up their
// sums, for each combination of the source's keys. Only tallies go on to the reader's region, to be
// joined and totaled there. So two fields that may never meet can still be summed in one report.
// Every region has the records' ids, so those are scanned where they're tallied.
//
// A field's least and greatest get a tally of their own, which is broken down by that field too.
//
// Before any of that, a sum that the reader may not read is *checked* for small groups, in a region
// that may read it. Only the verdict goes to the reader.
import ./names { Region }
import ./periods { FacetName }
import ./policy { allows_sum, is_permitted, may_read, needs_check, reads_breakdown, uses_field }
import ./query { Filter, Query, Source, Used }
import ./schema { Allowance, Field }

// Only `plan` makes one, so no report runs without passing the policy. `checks` and `tallies` have
// a list for each of the query's sources, and `extreme_tallies` for each extreme of each source.
pub type Plan {
  pub readonly query: Query,
  pub readonly reader: Region,
  pub readonly checks: List<List<Check>>,
  pub readonly tallies: List<List<Tally>>,
  pub readonly extreme_tallies: List<List<List<Tally>>>,
}
  claim every source in @query.sources { is_permitted(source, @query.has_totals, @reader) }
  claim @checks.size == @query.sources.size
  claim every index, source in @query.sources { check_all_of(@checks[index], source, @reader) }
  claim @tallies.size == @query.sources.size
  claim every index, source in @query.sources { do_all_of(@tallies[index], source) }
  claim every tallies in @tallies {
    every tally in tallies { stays_home(tally) }
  }
  claim @extreme_tallies.size == @query.sources.size
  claim every index, source in @query.sources { find_extremes_of(@extreme_tallies[index], source) }

pub data Tally { region: Region, scans: List<Scan>, sums: List<Used> }

// Finds which of the tally's sums have a small group among the allowance's. The tally stays where
// it's made.
pub data Check { allowance: Allowance, tally: Tally }

// Sends on the `carried` fields of the records that pass the filters.
pub data Scan { region: Region, filters: List<Filter>, carried: List<Used> }

pub data Refusal { source: Source, used: Used, reason: Reason }

// With `cannot_meet`, the reader may have the totals, but no region may read all of these fields.
// With `cannot_check`, none may read a sum together with all of any covering allowance's `by`.
pub type Reason = restricted(policy.Misuse) | cannot_meet(List<FacetName>) | cannot_check

// A scan reads only its own region's folder, and sends only what `destination` may read. Which
// records it sends gives away its filters' fields, so those count too.
spec fn scans_safely(scan: Scan, destination: Region) -> Bool {
  (every used in scan.carried {
    used.home_for(destination) == scan.region and may_read(destination, used)
  })
    and every filter in scan.filters {
      filter.used.home_for(destination) == scan.region and may_read(destination, filter.used)
    }
}

pub spec fn stays_home(tally: Tally) -> Bool {
  (every scan in tally.scans { scans_safely(scan, tally.region) })
    and every sum in tally.sums { may_read(tally.region, sum) }
}

// The tally's scans apply all of the source's filters, and carry all of its keys and the tally's
// sums. They do nothing else.
pub spec fn is_fed(tally: Tally, source: Source) -> Bool {
  (every filter in source.filters {
    any scan in tally.scans { scan.filters.has(filter) }
  })
    and (every key in source.keys {
      any scan in tally.scans { scan.carried.has(key) }
    })
    and (every sum in tally.sums {
      any scan in tally.scans { scan.carried.has(sum) }
    })
    and every scan in tally.scans {
      (every filter in scan.filters { source.filters.has(filter) })
        and every used in scan.carried { source.keys.has(used) or tally.sums.has(used) }
    }
}

// There's a tally to count the records, and each of the source's sums is in exactly one. A tally
// sends the reader its keys, counts and sums, so it has no sum that the policy didn't see.
pub spec fn do_all_of(tallies: [Tally], source: Source) -> Bool {
  tallies.size > 0
    and (every tally in tallies {
      is_fed(tally, source) and every sum in tally.sums { source.sums.has(sum) }
    })
    and (every sum in source.sums {
      any tally in tallies { tally.sums.has(sum) }
    })
    and every j in 0..tallies.size {
      every i in 0..j {
        every sum in tallies[i].sums { not tallies[j].sums.has(sum) }
      }
    }
}

pub spec fn find_extremes_of(tallies: [List<Tally>], source: Source) -> Bool {
  tallies.size == source.extremes.size and every at, extreme in source.extremes {
    do_all_of(tallies[at], source.split_by(extreme))
      and every tally in tallies[at] { stays_home(tally) }
  }
}

// The allowance permits the sum, and some region may read all that its check needs.
pub spec fn is_checkable(allowance: Allowance, source: Source, sum: Used, reader: Region) -> Bool {
  allows_sum(allowance, source, sum, reader)
    and sum.field is some(field)
    and any region in field.read_in { reads_breakdown(region, source.grouped_for(allowance, [])) }
}

// A check goes by all of its allowance's `by`, in a region that may read them and its sums. That's
// never the reader's, which may not read those sums.
pub spec fn is_check_of(check: Check, source: Source, reader: Region) -> Bool {
  source.allowances.has(check.allowance)
    and stays_home(check.tally)
    and is_fed(check.tally, source.grouped_for(check.allowance, []))
    and every sum in check.tally.sums {
      needs_check(source, sum, reader) and is_checkable(check.allowance, source, sum, reader)
    }
}

spec fn is_checked(checks: [Check], allowance: Allowance, sum: Used) -> Bool {
  any check in checks { check.allowance == allowance and check.tally.sums.has(sum) }
}

// Each sum that needs it is checked under every allowance that could let it out.
pub spec fn check_all_of(checks: [Check], source: Source, reader: Region) -> Bool {
  (every check in checks { is_check_of(check, source, reader) }) and every sum in source.sums {
    every allowance in source.allowances {
      if needs_check(source, sum, reader) and is_checkable(allowance, source, sum, reader) {
        is_checked(checks, allowance, sum)
      }
    }
  }
}

spec fn cannot_check(source: Source, reader: Region) -> Bool {
  any sum in source.sums {
    needs_check(source, sum, reader)
      and every allowance in source.allowances { not is_checkable(allowance, source, sum, reader) }
  }
}

// No one region may read all that one of the source's totals needs.
spec fn cannot_meet(source: Source) -> Bool {
  (every region: Region { not reads_breakdown(region, source) })
    or (any sum in source.sums { cannot_meet_for(source, sum) })
    or any extreme in source.extremes { cannot_meet_for(source, extreme) }
}

spec fn cannot_meet_for(source: Source, totaled: Used) -> Bool {
  every region: Region {
    not (reads_breakdown(region, source) and may_read(region, totaled))
  }
}

spec fn reads_all(region: Region, source: Source) -> Bool {
  reads_breakdown(region, source)
    and (every sum in source.sums { may_read(region, sum) })
    and every extreme in source.extremes { may_read(region, extreme) }
}

pub spec fn is_to_blame(refusal: Refusal, reader: Region) -> Bool {
  uses_field(refusal.source, refusal.used) and not may_read(reader, refusal.used)
}

pub fn plan(query: Query, reader: Region) -> Plan fails Refusal {
  claim if succeeds { identical(result.query, query) and result.reader == reader }

  // Wherever its fields are kept, a report has a plan for a region that may read them all.
  claim if every source in query.sources { reads_all(reader, source) } { succeeds }

  // An allowed total is only refused if there's nowhere to work it out, or to check its groups.
  claim if fails refusal {
    not is_permitted(refusal.source, query.has_totals, reader)
      or cannot_meet(refusal.source)
      or cannot_check(refusal.source, reader)
  }

  claim if succeeds {
    every source in query.sources { not cannot_check(source, reader) }
  }

  // Whichever the reason, the field that gets the blame is a hidden one that the report uses.
  claim if fails refusal {
    query.sources.has(refusal.source) and is_to_blame(refusal, reader)
  }

  for source in query.sources {
    if policy.obstacle(source, query.has_totals, reader) is some(found) {
      fail Refusal { source, used: found.used, reason: :restricted(found.misuse) }
    }
  }

  var tallies = List<List<Tally>>(), extreme_tallies = List<List<List<Tally>>>()
  for done, source in query.sources {
    invariant extreme_tallies.size == done
      and every index, found in extreme_tallies { find_extremes_of(found, query.sources[index]) }

    tallies.push(tallies_for(source, reader))
    extreme_tallies.push(extreme_tallies_for(source, reader))
  }

  var checks = List<List<Check>>()
  for source in query.sources { checks.push(checks_for(source, reader)) }
  Plan { query, reader, checks, tallies, extreme_tallies }
}

fn checks_for(source: Source, reader: Region) -> List<Check> fails Refusal {
  claim if succeeds { check_all_of(result, source, reader) }
  claim fails == cannot_check(source, reader)
  claim if fails refusal { refusal.source == source and is_to_blame(refusal, reader) }

  sums = policy.sums_to_check(source, reader)
  if sums.is_empty() { return [] }

  var checks = List<Check>()
  for done, allowance in source.allowances {
    invariant every check in checks { is_check_of(check, source, reader) }
    invariant every earlier in source.allowances[..done] {
      every sum in sums {
        if is_checkable(earlier, source, sum, reader) { is_checked(checks, earlier, sum) }
      }
    }

    checks.append(checks_under(allowance, source, sums, reader))
  }

  for sum in sums {
    if not checks.any(check => check.tally.sums.has(sum)) {
      prove needs_check(source, sum, reader)
      prove every allowance in source.allowances { not is_checked(checks, allowance, sum) }
      prove every allowance in source.allowances {
        not is_checkable(allowance, source, sum, reader)
      }

      fail Refusal { source, used: sum, reason: :cannot_check }
    }
  }

  checks
}

fn checks_under(allowance: Allowance, source: Source, sums: [Used], reader: Region) -> List<Check> {
  proved require source.allowances.has(allowance)
    and every sum in sums { needs_check(source, sum, reader) }
  claim every check in result { is_check_of(check, source, reader) }
  claim every sum in sums {
    if is_checkable(allowance, source, sum, reader) { is_checked(result, allowance, sum) }
  }

  checkable = checkable_sums(allowance, source, sums, reader)
  if checkable.is_empty() { return [] }
  tallies = tallies_for(source.grouped_for(allowance, checkable), reader) catch _ {
    panic("some region may read each of these sums with the allowance's groups")
  }

  tallies.map(tally => Check { allowance, tally })
}

// Those of `sums` that the allowance permits, and that some region may read with all of its `by`.
fn checkable_sums(
  allowance: Allowance,
  source: Source,
  sums: [Used],
  reader: Region,
) -> List<Used> {
  claim every sum: Used {
    result.has(sum) == (sums.has(sum) and is_checkable(allowance, source, sum, reader))
  }

  breakdown = source.grouped_for(allowance, []).breakdown()
  prove every region: Region {
    (every used in breakdown { may_read(region, used) })
      == reads_breakdown(region, source.grouped_for(allowance, []))
  }

  prove every sum in sums {
    allows_sum(allowance, source, sum, reader) == policy.covers_sum(allowance, source, sum, reader)
  }

  sums.filter(sum => {
    policy.covers_sum(allowance, source, sum, reader)
      and sum.field is some(field)
      and field.read_in.any(region => breakdown.all(used => used.is_read_in(region)))
  })
}

fn extreme_tallies_for(source: Source, reader: Region) -> List<List<Tally>> fails Refusal {
  claim if succeeds { find_extremes_of(result, source) }
  claim if reads_all(reader, source) { succeeds }
  claim if fails { cannot_meet(source) }
  claim if fails refusal { refusal.source == source and is_to_blame(refusal, reader) }

  var tallies = List<List<Tally>>()
  for extreme in source.extremes {
    found = tallies_for(source.split_by(extreme), reader) catch refusal {
      fail Refusal { ..refusal, source }
    }

    tallies.push(found)
  }

  tallies
}

// Makes one tally in each region that adds up any of the sums. A source with none needs one too.
fn tallies_for(source: Source, reader: Region) -> List<Tally> fails Refusal {
  claim if succeeds {
    every tally in result { stays_home(tally) }
  }

  claim if succeeds { do_all_of(result, source) }
  claim if reads_all(reader, source) { succeeds }
  claim if fails { cannot_meet(source) }
  claim if fails refusal { refusal.source == source and is_to_blame(refusal, reader) }

  breakdown = source.breakdown()
  prove every region: Region {
    (every used in breakdown { may_read(region, used) }) == reads_breakdown(region, source)
  }

  if source.sums.is_empty() {
    return [
      tally_in(
        meeting_place(source, breakdown, sole_home(breakdown) else reader, reader),
        source,
        [],
      ),
    ]
  }

  var sums_by_region = Map<Region, List<Used>>()
  for done, sum in source.sums {
    invariant every region, sums in sums_by_region {
      every each in sums {
        source.sums.has(each)
          and place_for(source, breakdown, each, reader) returns place
          and place == region
      }
    }

    // This follows from the one above, but the proof is slow without it.
    invariant every region, sums in sums_by_region {
      reads_breakdown(region, source) and every each in sums { may_read(region, each) }
    }

    invariant every each in source.sums[..done] {
      any _, sums in sums_by_region { sums.has(each) }
    }

    region = place_for(source, breakdown, sum, reader)
    sums_by_region.get_or_insert(region, []).push(sum)
  }

  var tallies = List<Tally>()
  for region, sums in sums_by_region { tallies.push(tally_in(region, source, sums)) }
  tallies
}

fn place_for(source: Source, breakdown: [Used], sum: Used, reader: Region) -> Region fails Refusal {
  claim if succeeds {
    may_read(result, sum) and every used in breakdown { may_read(result, used) }
  }

  claim every region: Region {
    if may_read(region, sum) and every used in breakdown { may_read(region, used) } { succeeds }
  }

  claim if fails refusal {
    refusal.source == source
      and (refusal.used == sum or breakdown.has(refusal.used))
      and not may_read(reader, refusal.used)
  }

  meeting_place(source, copy breakdown + [sum], sum.home_for(reader), reader)
}

// The region that keeps all of these fields, if they're kept together.
fn sole_home(fields: [Used]) -> Region? {
  home = (try first_field(fields)).kept_in
  if fields.all(used => used.home_for(home) == home) { home } else { none }
}

// Skips ids, which have no say in where a step runs.
fn first_field(fields: [Used]) -> Field? {
  (try fields.first_where(used => used.field is not none)).field
}

// Chooses a region that may read all of `fields`: `preferred` if it may, or else the reader's.
fn meeting_place(source: Source, fields: [Used], preferred: Region, reader: Region) -> Region
    fails Refusal {
  claim if succeeds {
    every used in fields { may_read(result, used) }
  }

  claim every region: Region {
    if every used in fields { may_read(region, used) } { succeeds }
  }

  claim if fails refusal {
    refusal.source == source and fields.has(refusal.used) and not may_read(reader, refusal.used)
  }

  var candidates: List<Region> = [preferred, reader]
  if first_field(fields) is some(first) { candidates.extend(first.read_in) }
  found = candidates.first_where(region => fields.all(used => used.is_read_in(region)))
  if found is some(region) { return region }

  used = odd_one_out(fields, candidates, reader)
  fail Refusal { source, used, reason: :cannot_meet(fields.map(each => each.name)) }
}

// Returns the first hidden field that can't meet the readable ones and the hidden ones before it.
fn odd_one_out(fields: [Used], take places: List<Region>, reader: Region) -> Used {
  claim fields.has(result) and not may_read(reader, result)

  open = fields.filter(used => used.is_read_in(reader))
  places.retain(region => open.all(used => used.is_read_in(region)))
  for used in fields {
    if used.is_read_in(reader) { continue }
    places.retain(region => used.is_read_in(region))
    if places.is_empty() { return used }
  }

  panic("none of the places may read all of the fields")
}

fn tally_in(region: Region, source: Source, sums: [Used]) -> Tally {
  proved require reads_breakdown(region, source) and every sum in sums { may_read(region, sum) }
  claim stays_home(result) and is_fed(result, source)
  claim result.region == region and result.sums == sums

  carried = source.keys + sums.filter(sum => not source.keys.has(sum))
  Tally { region, scans: scans_for(source.filters, carried, region), sums }
}

// Makes a scan in each region that keeps any of these fields, for a tally in `to`.
fn scans_for(filters: [Filter], carried: [Used], to: Region) -> List<Scan> {
  claim every filter in filters {
    any scan in result { scan.filters.has(filter) }
  }

  claim every used in carried {
    any scan in result { scan.carried.has(used) }
  }

  claim every scan in result {
    (every filter in scan.filters {
      filters.has(filter) and filter.used.home_for(to) == scan.region
    }) and every used in scan.carried { carried.has(used) and used.home_for(to) == scan.region }
  }

  homes =
    Set.of(filters.map(filter => filter.used.home_for(to)) + carried.map(used => used.home_for(to)))
  homes.keys().map(home => Scan {
    region: home,
    filters: filters.filter(filter => filter.used.home_for(to) == home),
    carried: carried.filter(used => used.home_for(to) == home),
  })
}
