// The field that a refusal names has to be in the way. That is, some part of the report is
// accepted, and is refused once a use of that field is put back.
import random
import ./examples { any_example, field_names, mixes, regions, whole }
import ./names { Region }
import ./planner { Refusal }
import ./policy
import ./query { Query, Source, Used }
import ./schema { Allowance }

fn uses_of(source: Source) -> List<Used> {
  source.filters.map(filter => filter.used) + source.keys + source.sums + source.extremes
}

// Keeps the uses whose bits are set in `kept`, counting as `uses_of` does.
fn part_of(source: Source, kept: Int) -> Source {
  var bits = kept
  filters = chosen(source.filters, edit bits)
  keys = chosen(source.keys, edit bits)
  sums = chosen(source.sums, edit bits)
  Source { ..source, filters, keys, sums, extremes: chosen(source.extremes, edit bits) }
}

fn chosen<T: Copy + Owned>(items: [T], edit bits: Int) -> List<T> {
  var found = List<T>()
  for item in items {
    if bits % 2 == 1 { found.push(item) }
    bits /= 2
  }

  found
}

fn is_refused_alike(source: Source, refusal: Refusal, has_totals: Bool, reader: Region) -> Bool {
  if refusal.reason is :restricted(_) {
    return policy.obstacle(source, has_totals, reader) is not none
  }

  _ = planner.plan(Query { sources: [source], columns: [], has_totals }, reader) catch _ {
    return true
  }

  false
}

fn is_in_the_way(refusal: Refusal, has_totals: Bool, reader: Region) -> Bool {
  uses = uses_of(refusal.source)
  for at, used in uses {
    if used != refusal.used { continue }
    for kept in 0..1 << uses.size {
      (without, with_it) =
        (part_of(refusal.source, kept), part_of(refusal.source, kept | (1 << at)))
      if is_refused_alike(with_it, refusal, has_totals, reader)
          and not is_refused_alike(without, refusal, has_totals, reader) {
        return true
      }
    }
  }

  false
}

test "the field that a refusal names is in the way" {
  set_time_limit(120s)

  // If everything is allowed, only fields that can't meet are refused.
  (allows_everything, min_group) = each((false, 1), (true, 1), (true, 3))
  features = each(mixes)
  for seed in 0..4_000 {
    var rng = random.new(u64(seed))
    var asked = any_example(edit rng, features).query()
    if allows_everything {
      for edit source in asked.sources {
        source.allowances = [
          Allowance { read_in: regions, sum: field_names, by: whole(field_names), min_group },
        ]
      }
    }

    for reader in regions {
      _ = planner.plan(asked, reader) catch refusal {
        expect is_in_the_way(refusal, asked.has_totals, reader)
        expect refusal.used.name != "@id"
        continue
      }
    }
  }
}
