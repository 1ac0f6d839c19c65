// Each scene is played in two worlds that differ only in a secret, and the outsiders have to be
// sent the same bytes in both.
import server/scenarios { Reply, TestClient, anonymous }
import server/two_worlds
import ./helpers/company { admin, batch_type, define_batch, hire, save, with_server }

with scenarios

fn save_both(clerk: TestClient, first: Str, second: Str) -> Reply {
  expect save(clerk, "b1", first).status() == 200
  save(clerk, "b2", second)
}

// Reports that make each kind of use of `field`, and then some that single out a batch by its date.
fn probes(field: Str, value: Str) -> List<Text> {
  (count, made) = (`{"total":"count"}`, `{"field":"batch.made"}`)
  filter = "\"where\":[\{\"field\":\"batch.{field}\",\"op\":\"=\",\"value\":{value}}]"
  join = "\"join\":[\{\"type\":\"batch\",\"as\":\"b\",\"on\":\{\"{field}\":\"batch.{field}\"}}]"
  first_day = `"where":[{"field":"batch.made","op":"=","value":"2027-01-01"}]`
  sum = `{"total":"sum","field":"batch.cost"}`
  [
    "\"columns\":[\{\"field\":\"batch.{field}\"}]",
    "\"columns\":[\{\"total\":\"max\",\"field\":\"batch.{field}\"}]",
    "{join},\"columns\":[{count}]",
    "{filter},\"columns\":[\{\"field\":\"batch.plant\"}]",
    "{filter},\"columns\":[\{\"field\":\"batch.plant\"},{count},{sum}]",
    "{filter},\"columns\":[{made},{count}]",
    "\"columns\":[{made},{sum}]",
    "{first_day},\"columns\":[{sum}]",
  ].map(rest => "\{\"from\":\"batch\",{rest}}")
}

// Saves each report in turn, and returns the statuses of its results.
fn try_all(analyst: TestClient, name: Str, reports: [Text]) -> List<Int> {
  var statuses = List<Int>()
  for at, report in reports {
    expect analyst.put("/reports/{name}{at}", report).status() == 204
    statuses.push(analyst.get("/reports/{name}{at}/results").status())
  }

  statuses
}

test "an allowance doesn't tell which of a plant's batches has which cost, or was scrapped" {
  set_time_limit(5m)
  two_worlds.run(with_server, worlds => {
    define_batch()
    (german, american) = (hire("de", "clerk"), hire("us", "analyst"))
    _ = save_both(
      german,
      `{"plant":"Ulm","made":"2027-01-01"}`,
      `{"plant":"Ulm","made":"2027-01-02"}`,
    )
    (cheap, dear) = (`{"cost":1,"scrapped":true}`, `{"cost":9,"scrapped":false}`)
    _ = worlds.secretly_either(
      owner: german,
      outsiders: [american, anonymous()],
      () => save_both(german, cheap, dear),
      () => save_both(german, dear, cheap),
    )

    expect try_all(american, "cost", probes("cost", "1")).all(status => status == 403)
    expect try_all(american, "scrapped", probes("scrapped", "true"))
      == [403, 403, 403, 403, 200, 403, 403, 403]
    expect american.get("/reports/scrapped4/results").json_at("rows") == `[["Ulm",1,1]]`
  })
}

test "narrowing a field's readers hides the values and reports that were saved before" {
  set_time_limit(5m)
  two_worlds.run(with_server, worlds => {
    open_type = batch_type.replace(`"read_in": ["de"]`, `"read_in": ["de", "us"]`)
    expect admin().put("/types/batch", open_type).status() == 200
    (clerk, analyst) = (hire("de", "clerk"), hire("de", "analyst"))
    (american, american_clerk) = (hire("us", "analyst"), hire("us", "clerk"))
    reports = probes("alloy", `"X-17"`)[..6]
    expect save(american_clerk, "b1", `{"plant":"Ulm","alloy":"Z-3"}`).status() == 200
    expect try_all(american, "alloy", reports).all(status => status == 200)

    _ = worlds.secretly_either(
      owner: analyst,
      outsiders: [american, american_clerk],
      () => save_and_look_for(clerk, analyst, `"X-17"`),
      () => save_and_look_for(clerk, analyst, `"Y-2"`),
    )
    define_batch()

    for at in 0..reports.size {
      expect american.get("/reports/alloy{at}/results").text_at("field") == "batch.alloy"
    }

    expect american.get("/reports/german").json_at("where.0") == `{"field":"batch.alloy","op":"="}`
    expect american.get("/types/batch/records").json_at("records.0.withheld.0") == `"alloy"`
    expect save(american_clerk, "b1", `{"alloy":"X-17"}`).status() == 403
  })
}

fn save_and_look_for(clerk: TestClient, analyst: TestClient, alloy: Str) -> Reply {
  expect save(clerk, "b1", "\{\"alloy\":{alloy}}").status() == 200
  analyst.put("/reports/german", probes("alloy", alloy)[3])
}

// The US has an allowance, but not for the alloy. France has none.
test "a region's own writes tell it nothing of a field that no allowance gives it" {
  set_time_limit(5m)
  (region, field, first, second) =
    each(("us", "alloy", `"X-17"`, `"Y-2"`), ("fr", "cost", "1", "9"))
  two_worlds.run(with_server, worlds => {
    define_batch()
    (german, clerk, analyst) = (hire("de", "clerk"), hire(region, "clerk"), hire(region, "analyst"))
    _ = worlds.secretly_either(
      owner: german,
      outsiders: [clerk, analyst],
      () => save_both(german, "\{\"{field}\":{first}}", "\{\"{field}\":{first}}"),
      () => save_both(german, "\{\"{field}\":{second}}", `{"plant":null}`),
    )

    // It guesses the value. Then each batch gets a group of its own, and one is deleted.
    for guess in [first, second, "null"] {
      expect save(clerk, "b1", "\{\"{field}\":{guess}}").status() == 403
    }

    expect save(clerk, "b1", `{"plant":"b1"}`).status() == if region == "us" { 403 } else { 200 }
    expect save_both(hire("fr", "clerk"), `{"plant":"b1"}`, `{"plant":"b2"}`).status() == 200
    by_plant =
      `{"from":"batch","columns":[{"field":"batch.plant"},{"total":"sum","field":"batch.cost"}]}`
    reports = probes(field, first) + [by_plant]
    before = try_all(analyst, "r", reports)
    expect before.last() == if region == "us" { 200 } else { 403 }
    expect clerk.delete("/types/batch/records/b2").status() == 403
    expect admin().delete("/types/batch/records/b2").status() == 204
    expect try_all(analyst, "r", reports) == before
  })
}
