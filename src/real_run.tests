// Runs a made-up report through the real planner and its checks, so no model may import this.
import ./examples { Answer, Example }
import ./names { Region }
import ./planner
import ./results

pub fn answer(example: Example, reader: Region) -> Answer {
  asked = example.query()
  plan = planner.plan(asked, reader) catch refusal {
    return :restricted("{refusal.source.type_name}.{refusal.used.name}")
  }

  _ = results.run(example.snapshot(), "r", plan) catch failure {
    expect failure.status == 403 and failure.client_code() == "group_too_small"
    (_, details) = failure.sentence() else panic("a refusal has details")
    return :group_too_small(Map.of_pairs(details)["field"])
  }

  :rows
}
