// Terms for the claims that no hidden sum has a small group, and that a join gives what nested
// loops would.
part of results

// The reader may read the field, or some allowance permits its sum and has no small group.
spec fn may_have_sum(
  saved: Snapshot,
  report_name: Name,
  source: Source,
  sum: Used,
  reader: Region,
) -> Bool {
  policy.may_read(reader, sum) or any allowance in source.allowances {
    policy.allows_sum(allowance, source, sum, reader)
      and (allowance.min_group == 1
        or (planner.is_checkable(allowance, source, sum, reader)
          and tallying.has_no_small_group(saved, report_name, source, allowance, sum)))
  }
}

spec fn has_large_groups(saved: Snapshot, report_name: Name, plan: Plan) -> Bool {
  opaque
  every source in plan.query.sources {
    every sum in source.sums { may_have_sum(saved, report_name, source, sum, plan.reader) }
  }
}

// From here on, the defaults are for indexes that are out of range, where the code would panic.

// A group's value for each of its source's links.
spec fn own_values(group: Group, source: Source) -> [Value] {
  source.links.map(link => group.keys.get(link.at) else :missing)
}

spec fn wanted_values(groups: [List<Group>], pairing: Pairing, source: Source) -> [Value] {
  source.links.map(link => paired_key(groups, pairing, link.earlier) else :missing)
}

spec fn paired_key(groups: [List<Group>], pairing: Pairing, slot: Slot) -> Value? {
  (try (try groups.get(slot.source)).get(try pairing.get(slot.source))).keys.get(slot.at)
}

// The positions of the groups that have these values, unless one of the values is missing.
spec fn matching(candidates: [Group], source: Source, wanted: [Value]) -> [Int] {
  group = candidates.last() else return []
  position = candidates.size - 1
  before = matching(candidates[..position], source, wanted)
  if own_values(group, source) == wanted and not wanted.has(:missing) {
    before + [position]
  } else {
    before
  }
}

spec fn extensions(pairing: Pairing, groups: [List<Group>], source: Source) -> [[Int]] {
  matching(groups.last() else [], source, wanted_values(groups, pairing, source))
    .map(position => pairing + [position])
}
