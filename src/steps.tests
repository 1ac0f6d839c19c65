import random
import ./calendar
import ./examples { Feature, any_example, each_mix_of, regions }
import ./samples { on_batches, plants }

test "a plan shows each step's region, and what crosses each border" {
  asked = on_batches(["plant.country", "sum(batch.cost)"], ["batch.scrapped"], plants)
  view = describe(planner.plan(asked, "us"))
  expect view.steps.map(step => "{step.step} {step.action.name} {step.region} {step.inputs}") == [
    "1 scan de []",
    "2 scan us []",
    "3 tally de [1, 2]",
    "4 scan us []",
    "5 tally us [4]",
    "6 join us [3, 5]",
    "7 total us [6]",
  ]
  expect view.transfers == [
    Transfer {
      step: 2,
      from: "us",
      to: "de",
      carries: :records,
      filtered_by: [],
      fields: ["batch.plant"],
    },
    Transfer {
      step: 3,
      from: "de",
      to: "us",
      carries: :totals,
      filtered_by: ["batch.scrapped"],
      fields: ["batch.plant"],
      sums: ["batch.cost"],
      allowed_totals: ["batch.scrapped", "batch.cost"],
    },
  ]
}

test "a field's greatest has a tally of its own, so the sums aren't broken down by it" {
  view = describe(planner.plan(on_batches(["sum(batch.cost)", "max(batch.made)"]), "us"))
  tallies = view.steps.filter(step => step.action is :tally)
  expect tallies.map(step => (step.region, step.fields, step.sums))
    == [("de", [], ["batch.cost"]), ("us", ["batch.made"], [])]
  expect view.steps.last()?.inputs == tallies.map(step => step.step)
}

test "a check comes first, goes by all of its allowance's `by`, and sends only its verdict" {
  var asked = on_batches(["sum(batch.cost)"])
  asked.sources[0].allowances[0].min_group = 3
  view = describe(planner.plan(asked, "us"))
  expect view.steps.map(
    step => "{step.action.name} {step.region} {step.inputs} {step.fields.join("+")}"
  )
    == [
      "scan us [] batch.plant",
      "scan de [] batch.scrapped+batch.cost",
      "check de [1, 2] batch.plant+batch.scrapped",
      "scan de [] batch.cost",
      "tally de [4] ",
      "total us [3, 5] ",
    ]
  expect view.transfers.map(each => (each.step, each.to, each.carries))
    == [(1, "de", :records), (3, "us", :verdict), (5, "us", :totals)]
}

// This reads a plan as an auditor would, with only the types' definitions beside it.
test "no step handles a field that its region may not read, and every crossing is listed" (
  seed: u64,
) {
  var rng = random.new(seed)
  example = any_example(edit rng, each_mix_of(Feature.all))
  asked = example.query()
  var read_in = Map<Text, List<Region>>()
  for source in asked.sources {
    read_in["{source.alias}.@id"] = regions
    for name, field in example.types[source.type_name].fields {
      for facet in calendar.covered_by(name) { read_in["{source.alias}.{facet}"] = field.read_in }
    }
  }

  view = describe(planner.plan(asked, each(regions)) catch _ { return })
  var crossings = List<(Int, Region, Region)>()
  for step in view.steps {
    for name in step.filtered_by + step.fields + step.sums { expect read_in[name].has(step.region) }
    for input in step.inputs {
      from = view.steps[input - 1].region
      if from != step.region { crossings.push((input, from, step.region)) }
    }
  }

  expect view.transfers.map(each => (each.step, each.from, each.to)).sorted() == crossings.sorted()
  for transfer in view.transfers {
    for name in transfer.fields { expect read_in[name].has(transfer.to) or name.contains(":") }
    for name in transfer.filtered_by + transfer.fields + transfer.sums {
      expect read_in[name].has(transfer.to)
        or (transfer.carries is :totals and transfer.allowed_totals.has(name))
    }
  }
}
