import ./samples { on_batches, plants }

// In the samples, the US may have the count, cost and hours of batches by plant and by scrapped.
fn blamed(reader: Region, columns: [Str], filters: [Str] = [], joins: Str = "[]") -> Text? {
  asked = on_batches(columns, filters, joins)
  for source in asked.sources {
    if obstacle(source, asked.has_totals, reader) is some(found) { return found.used.name }
  }

  none
}

test "a field is shown only where it may be read" {
  expect blamed("de", ["batch.plant", "batch.alloy"]) is none
  expect blamed("fr", ["batch.plant", "batch.alloy"]) == "alloy"
  expect blamed("de", ["batch.cost", "batch.hours"]) == "hours"
}

test "a result inherits the restrictions of its filters, joins and sums" {
  expect blamed("fr", ["batch.plant"], ["batch.alloy"]) == "alloy"
  expect blamed("fr", ["count"], ["batch.alloy"]) == "alloy"
  expect blamed("fr", ["sum(batch.hours)"], ["batch.alloy"]) == "alloy"
  expect blamed("fr", ["sum(batch.cost)"]) == "cost"
  expect blamed("us", ["count"], joins: `[{"type":"plant","on":{"name":"batch.alloy"}}]`) == "alloy"
}

test "an allowed total gets out, by any of the allowed fields" {
  expect blamed("us", ["sum(batch.cost)"]) is none
  expect blamed("us", ["batch.plant", "sum(batch.cost)", "sum(batch.hours)"]) is none
  expect blamed("us", ["batch.plant", "count"], ["batch.scrapped"]) is none
  expect blamed("us", ["plant.country", "sum(batch.cost)"], joins: plants) is none
}

test "the least or greatest of an open field needs an allowance only under a hidden filter" {
  expect blamed("us", ["batch.plant", "sum(batch.cost)", "max(batch.made)"]) is none
  expect blamed("us", ["sum(batch.cost)", "min(batch.plant)"], ["batch.scrapped"]) is none
  expect blamed("us", ["sum(batch.cost)", "max(batch.made)"], ["batch.scrapped"]) == "scrapped"
}

test "an allowance can't be used to pick out records" {
  expect blamed("us", ["batch.made", "sum(batch.cost)"]) == "cost"
  expect blamed("us", ["sum(batch.cost)"], ["batch.made"]) == "cost"
  expect blamed("us", ["sum(batch.cost)"], ["batch.cost"]) == "cost"
  expect blamed("us", ["max(batch.made)"], ["batch.scrapped"]) == "scrapped"
  self_join = `[{"type":"batch","as":"other","on":{"made":"batch.made"}}]`
  expect blamed("us", ["sum(batch.cost)"], joins: self_join) == "cost"
}

test "an allowance lets out no value, no plain rows and no other type's field" {
  expect blamed("us", [each("batch.cost", "min(batch.cost)", "max(batch.cost)")]) == "cost"
  expect blamed("us", ["batch.scrapped", "count"]) == "scrapped"
  expect blamed("us", ["batch.plant"], ["batch.scrapped"]) == "scrapped"
  expect blamed("us", ["sum(batch.cost)"], ["plant.furnace"], plants) == "furnace"
}

test "a field that's allowed isn't blamed for one that isn't" {
  expect blamed("us", ["count"], ["batch.scrapped", "batch.alloy"]) == "alloy"
  expect blamed("us", ["sum(batch.cost)"], ["batch.alloy"]) == "alloy"
}
