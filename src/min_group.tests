// Checks the smallest group on made-up reports, against the model in small_groups.tests.
import random
import ./examples { Example, any_example, mixes, regions }
import ./real_run { answer }
import ./small_groups { hidden_sums, right_answers, weights }

fn without_min_groups(example: Example) -> Example {
  var lenient = copy example
  for _, edit record_type in lenient.types {
    for edit allowance in record_type.totals { allowance.min_group = 1 }
  }

  lenient
}

test "a hidden sum is given exactly when an allowance that permits it has no small group" {
  set_time_limit(120s)
  var given = 0, refused = 0
  features = each(mixes)
  for seed in 0..7_000 {
    var rng = random.new(u64(seed))
    example = any_example(edit rng, features + [:min_groups])
    for reader in regions {
      found = answer(example, reader)
      lenient = answer(without_min_groups(example), reader)
      expect right_answers(example, reader, lenient).has(found)
      if found is :group_too_small(_) { refused += 1 }
      if found is :rows and not hidden_sums(example, reader).is_empty() { given += 1 }
    }
  }

  expect given > 200 and refused > 200
}

// This doesn't consult the rule, or look at any allowance's `by`.
test "each hidden value in a sum is mixed with enough others that no row tells apart from it" {
  set_time_limit(120s)
  features = each(mixes)
  for seed in 0..2_000 {
    var rng = random.new(u64(seed))
    example = any_example(edit rng, features + [:min_groups])
    reader = regions[seed % 3]
    if answer(example, reader) is not :rows { continue }
    for sum in hidden_sums(example, reader) {
      var found = List<List<Int?>>()
      for at, record in example.records[sum.type_name] {
        if record[sum.name] is not none { found.push(weights(example, sum, at)) }
      }

      for own in found.filter(each => each.any(weight => weight != 0)) {
        expect example.types[sum.type_name].totals.any(allowance => {
          allowance.read_in.has(reader)
            and allowance.sum.has(sum.name)
            and found.count(other => other == own) >= allowance.min_group
        })
      }
    }
  }
}
