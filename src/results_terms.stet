// Terms for the claim that a join gives what nested loops would. The defaults are for indexes that
// are out of range, where the code would panic.
part of results

// A group's value for each of its source's links.
spec fn own_values(group: Group, source: Source) -> [Value] {
  source.links.map(link => group.keys.get(link.at) else :missing)
}

spec fn wanted_values(groups: [List<Group>], pairing: Pairing, source: Source) -> [Value] {
  source.links.map(link => paired_key(groups, pairing, link.earlier) else :missing)
}

spec fn paired_key(groups: [List<Group>], pairing: Pairing, slot: Slot) -> Value? {
  (try (try groups.get(slot.source)).get(try pairing.get(slot.source))).keys.get(slot.at)
}

// The positions of the groups that have these values, unless one of the values is missing.
spec fn matching(candidates: [Group], source: Source, wanted: [Value]) -> [Int] {
  group = candidates.last() else return []
  position = candidates.size - 1
  before = matching(candidates[..position], source, wanted)
  if own_values(group, source) == wanted and not wanted.has(:missing) {
    before + [position]
  } else {
    before
  }
}

spec fn extensions(pairing: Pairing, groups: [List<Group>], source: Source) -> [[Int]] {
  matching(groups.last() else [], source, wanted_values(groups, pairing, source))
    .map(position => pairing + [position])
}
