import ./examples
import ./names { Name }
import ./periods { Facet }
import ./samples { on_batches }
import ./schema { Field }

// Each of the batches' tallies, as its region, its scans' regions and its sums.
fn outline(reader: Region, asked: Query) -> List<Text> {
  plan(asked, reader).tallies[0].map(tally => {
    scanned = tally.scans.map(scan => scan.region).join("+")
    "{tally.region} from {scanned}: {tally.sums.map(sum => sum.name).join("+")}"
  })
}

test "each sum is added up in its own region, if two may not meet" {
  asked = on_batches(["batch.plant", "sum(batch.cost)", "sum(batch.hours)"], ["batch.scrapped"])
  expect outline("us", asked) == ["de from de+us: cost", "fr from de+us+fr: hours"]
}

test "fields that are kept together are tallied there, and others where they're read" {
  expect outline("fr", on_batches(["batch.plant", "batch.made"])) == ["us from us: "]
  expect outline("fr", on_batches(["batch.plant", "batch.scrapped"])) == ["fr from us+de: "]
  expect outline("fr", on_batches(["count"])) == ["fr from : "]
}

test "an allowed count is made in a region that may read its filter" {
  expect outline("us", on_batches(["batch.plant", "count"], ["batch.scrapped"]))
    == ["de from de+us: "]
}

test "a refusal names the field" {
  expect plan(on_batches(["batch.plant"], ["batch.alloy"]), "us") fails refusal
    and refusal.used.name == "alloy"
    and refusal.reason == :restricted(:filter_without_totals)
}

test "an allowed total is refused if no region may work it out" {
  var asked = on_batches(["sum(batch.hours)"], ["batch.alloy"])
  asked.sources[0].allowances[0].by.push(Facet { name: "alloy" })
  expect plan(asked, "us") fails refusal
    and refusal.used.name == "hours"
    and refusal.reason == :cannot_meet(["alloy", "hours"])
}

fn with_min_groups(take asked: Query, bys: [List<Name>]) -> Query {
  asked.sources[0].allowances =
    bys.map(by => Allowance { read_in: ["us"], sum: ["cost", "hours"], by: examples.whole(by) })
  asked
}

test "each hidden sum is checked where it may meet an allowance's `by`" {
  both = on_batches(["sum(batch.cost)", "sum(batch.hours)"])
  checks = plan(with_min_groups(both, [["alloy"], ["plant"]]), "us").checks[0]
  expect checks.map(
    check => "{check.tally.sums[0].name} by {check.allowance.by[0]} in {check.tally.region}"
  ) == ["cost by alloy in de", "cost by plant in de", "hours by plant in fr"]

  expect plan(with_min_groups(both, [["alloy"]]), "us") fails refusal
    and refusal.used.name == "hours"
    and refusal.reason is :cannot_check
}

test "a count, or a sum that the reader may read, has no check" {
  var asked = on_batches(["count", "sum(batch.cost)"], ["batch.alloy"])
  field = Field { kind: :number, kept_in: "de", read_in: ["de", "us"] }
  asked.sources[0].sums[0] = Used { name: "cost", field }
  expect plan(with_min_groups(asked, [["alloy"]]), "us").checks == [[]]
}
