// A clerk can't move a record between the groups of an allowance that tells their region of a
// hidden field.
import tasks
import server/scenarios { TestClient }
import ./helpers/company { hire, is_refused, save, save_all, with_server }
import ./helpers/dated_costs { allowance, by_month, move, only_in_germany }
import ./helpers/plant_costs { by_plant }

with scenarios

fn plant_of(id: Str, clerk: TestClient) -> Text {
  clerk.get("/types/batch/records/{id}").text_at("fields.plant")
}

test "a clerk can't move a record to another of their allowance's groups" {
  with_server(() => {
    german = plant_costs.set_up()
    american = hire("us", "clerk")
    moved = each(`{"plant":"b1"}`, `{"plant":null}`)
    refusal = save_all(american, [("b8", `{"plant":"Ulm"}`), ("b1", moved)])
    expect is_refused(refusal, "batch.plant")
    expect german.get("/types/batch/records/b8").status() == 404
    expect plant_of("b1", german) == "Ulm"
  })
}

test "a record that a write adds may be in it twice, but one that exists can't be moved and put back" {
  with_server(() => {
    german = plant_costs.set_up()
    american = hire("us", "clerk")
    for (id, status) in [("b8", 200), ("b1", 403)] {
      expect save_all(american, [(id, `{"plant":"Reno"}`), (id, `{"plant":"Ulm"}`)]).status()
        == status
      expect plant_of(id, german) == "Ulm"
    }
  })
}

test "a write that's under way can't regroup a record once the allowance is there" {
  set_time_limit(5m)
  with_server(() => {
    german = plant_costs.set_up()
    american = hire("us", "clerk")
    expect plant_costs.define("") == 200
    (reply, seen) = simulate(
      only: [],
      () => tasks.all(
        () => save(american, "b1", `{"plant":"b1"}`),
        () => {
          expect plant_costs.define(by_plant) == 200
          plant_of("b1", german)
        },
      ),
    )

    expect plant_of("b1", german) == seen
    expect (reply.status(), seen) is (200, "b1") | (403, "Ulm")
    if reply.status() == 403 { expect reply.text_at("field") == "batch.plant" }
  })
}

test "a clerk can't regroup a record by racing another who adds or moves it" {
  set_time_limit(5m)
  (id, plant) = each(("b8", "b8"), ("b1", "Ulm"))
  with_server(() => {
    german = plant_costs.set_up()
    american = hire("us", "clerk")
    statuses = simulate(
      only: [],
      () => tasks.all(
        () => save(american, id, "\{\"plant\":\"{plant}\"}").status(),
        () => save(german, id, `{"plant":"Kiel","cost":5}`).status(),
      ),
    )

    expect statuses is (200 | 403, 200) and plant_of(id, german) == "Kiel"
  })
}

fn date_of_b1(clerk: TestClient) -> Text {
  clerk.get("/types/batch/records/b1").text_at("fields.made")
}

fn by_month_and_by_week() -> Text { "{by_month()},{allowance(`"made:week"`)}" }

test "a clerk may correct a date only within each of their allowances' periods" {
  with_server(() => {
    _ = dated_costs.set_up(by_month())
    clerk = hire("us", "clerk")
    expect move(clerk, "b1", "2026-11-03").status() == 200
    for refusal in [
      move(clerk, "b1", "2026-12-01"),
      move(clerk, "b1", "2027-11-03"),
      move(clerk, "b7", "2026-11-03"),
      save(clerk, "b1", `{"made":null}`),
    ] {
      expect is_refused(refusal, "batch.made")
    }

    expect date_of_b1(clerk) == "2026-11-03"
    expect save(clerk, "b7", `{"made":null}`).status() == 200

    expect dated_costs.define(by_month_and_by_week()).status() == 200
    expect move(clerk, "b1", "2026-11-08").status() == 200
    expect is_refused(move(clerk, "b1", "2026-11-09"), "batch.made")
    expect is_refused(move(clerk, "b4", "2027-01-01"), "batch.made")

    expect dated_costs.define("{by_month()},{allowance(`"made"`)}").status() == 200
    expect is_refused(move(clerk, "b1", "2026-11-07"), "batch.made")
    expect date_of_b1(clerk) == "2026-11-08"
  })
}

test "a hidden date's period is enough to fix the rest of an allowance's `by`" {
  with_server(() => {
    _ = dated_costs.set_up(`{"read_in":["us"],"by":["made:month","tons"]}`, only_in_germany)
    expect is_refused(save(hire("us", "clerk"), "b1", `{"tons":2}`), "batch.tons")
  })
}

// A short set-up leaves a race time to try more orders.
fn set_up_only_b1() -> TestClient {
  expect dated_costs.define(by_month()).status() == 200
  clerk = hire("de", "clerk")
  expect move(clerk, "b1", "2026-11-30").status() == 200
  clerk
}

test "a correction that's under way can't leave the week once an allowance goes by weeks" {
  set_time_limit(5m)
  with_server(() => {
    german_clerk = set_up_only_b1()
    clerk = hire("us", "clerk")
    (reply, seen) = simulate(
      only: [],
      () => tasks.all(
        () => move(clerk, "b1", "2026-11-03"),
        () => {
          expect dated_costs.define(by_month_and_by_week()).status() == 200
          date_of_b1(german_clerk)
        },
      ),
    )

    expect date_of_b1(clerk) == seen
    expect (reply.status(), seen) is (200, "2026-11-03") | (403, "2026-11-30")
  })
}

test "a correction can't undo another clerk's move to a different month" {
  set_time_limit(5m)
  with_server(() => {
    german_clerk = set_up_only_b1()
    clerk = hire("us", "clerk")
    statuses = simulate(
      only: [],
      () => tasks.all(
        () => move(clerk, "b1", "2026-11-03").status(),
        () => move(german_clerk, "b1", "2026-12-01").status(),
      ),
    )

    expect statuses is (200 | 403, 200) and date_of_b1(clerk) == "2026-12-01"
  })
}
