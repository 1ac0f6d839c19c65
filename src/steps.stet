// A plan as its reader is shown it: the steps, and what crosses a border between them. It's made
// from definitions alone, and has no values or counts, so showing it gives nothing away.
import json { Json }
import ./names { Region }
import ./planner { Check, Plan, Scan }
import ./query { Source, Used }

pub data PlanView is Json { steps: List<Step> = [], transfers: List<Transfer> = [] }

// `inputs` are the numbers of earlier steps, and the other lists are of fields.
pub data Step {
  step: Int,
  action: Action,
  region: Region,
  inputs: List<Int>,
  filtered_by: List<Text> = [],
  fields: List<Text> = [],
  sums: List<Text> = [],
}

pub type Action = scan | check | tally | join | total | list

// The output of `step`. `allowed_totals` are those of its fields and periods that `to` may not
// read, which only an allowance lets it have in totals.
pub data Transfer {
  step: Int,
  from: Region,
  to: Region,
  carries: Cargo,
  filtered_by: List<Text>,
  fields: List<Text>,
  sums: List<Text> = [],
  allowed_totals: List<Text> = [],
}

// Records have their ids, and totals have their counts. A verdict only says which of a check's sums
// have a small group.
pub type Cargo = records | totals | verdict

pub fn describe(plan: Plan) -> PlanView {
  var view = PlanView {}, verdicts = List<Int>(), so_far = List<Int>()
  for index, source in plan.query.sources {
    for check in plan.checks[index] { verdicts.push(view.add_check(source, check, plan.reader)) }
  }

  for index, source in plan.query.sources {
    for tally in plan.tallies[index] { so_far.push(view.add_tally(source, tally, plan.reader)) }
    for at, extreme in source.extremes {
      for tally in plan.extreme_tallies[index][at] {
        so_far.push(view.add_tally(source.split_by(extreme), tally, plan.reader))
      }
    }

    if index > 0 {
      fields = source.links.flat_map(link => {
        earlier = plan.query.sources[link.earlier.source]
        named(earlier, [earlier.keys[link.earlier.at]]) + named(source, [source.keys[link.at]])
      })

      so_far = [
        view.add(Step {
          step: view.next(),
          action: :join,
          region: plan.reader,
          inputs: so_far,
          fields,
        }),
      ]
    }
  }

  action: Action = if plan.query.has_totals { :total } else { :list }
  _ = view.add(Step { step: view.next(), action, region: plan.reader, inputs: verdicts + so_far })
  view
}

fn PlanView.add_check(edit self, source: Source, check: Check, reader: Region) -> Int {
  grouped = source.grouped_for(check.allowance, check.tally.sums)
  step = @add_with_scans(:check, grouped, check.tally)
  @transfers.push(Transfer {
    step,
    from: check.tally.region,
    to: reader,
    carries: :verdict,
    filtered_by: [],
    fields: [],
  })

  step
}

fn PlanView.add_tally(edit self, source: Source, tally: planner.Tally, reader: Region) -> Int {
  step = @add_with_scans(:tally, source, tally)
  if tally.region != reader {
    filtered = source.filters.map(filter => filter.used)
    hidden = (source.breakdown() + tally.sums).filter(used => not used.is_read_in(reader))
    @transfers.push(Transfer {
      step,
      from: tally.region,
      to: reader,
      carries: :totals,
      filtered_by: named(source, filtered),
      fields: named(source, source.keys),
      sums: named(source, tally.sums),
      allowed_totals: named(source, hidden),
    })
  }

  step
}

fn PlanView.add_with_scans(edit self, action: Action, source: Source, tally: planner.Tally) -> Int {
  var inputs = List<Int>()
  for scan in tally.scans { inputs.push(@add_scan(source, scan, tally.region)) }

  (fields, sums) = (named(source, source.keys), named(source, tally.sums))
  @add(Step { step: @next(), action, region: tally.region, inputs, fields, sums })
}

fn PlanView.add_scan(edit self, source: Source, scan: Scan, to: Region) -> Int {
  filtered_by = named(source, scan.filters.map(filter => filter.used))
  fields = named(source, scan.carried)
  step = @add(Step {
    step: @next(),
    action: :scan,
    region: scan.region,
    inputs: [],
    filtered_by,
    fields,
  })

  if scan.region != to {
    @transfers.push(Transfer {
      step,
      from: scan.region,
      to,
      carries: :records,
      filtered_by,
      fields,
    })
  }

  step
}

fn PlanView.next(self) -> Int { @steps.size + 1 }

fn PlanView.add(edit self, take step: Step) -> Int {
  @steps.push(step)
  @steps.size
}

fn named(source: Source, fields: [Used]) -> List<Text> {
  Set.of(fields.map(used => "{source.alias}.{used.facet()}")).keys()
}
