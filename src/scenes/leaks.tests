// These scenes look for a restricted value on the disk, in the log and in other regions' replies.
import server/access_test { Customer }
import server/request_search
import server/scenarios { Reply, TestClient, anonymous, checkpoint, kill, main_host, start }
import server/two_worlds
import ./helpers/company { admin, define_batch, hire, save, with_server }
import ./helpers/reporting { count, filter_by, plant, report }

with scenarios

fn folders_holding(text: Str) -> Set<Text> {
  main_host().edit_disk(disk => Set.of(disk.files.filter_map((path, contents) => {
    if contents.contains(text) { some(copy path.cut_last('/').0) } else { none }
  })))
}

fn filter_by_alloy(analyst: TestClient, alloy: Str) -> Reply {
  analyst.put("/reports/by-alloy", report([plant, count], filter_by("alloy", "=", "\"{alloy}\"")))
}

test "a value reaches its own region's folder, and no other folder or log" {
  with_server(() => {
    since = checkpoint()
    define_batch()
    clerk = hire("de", "clerk").with_header("idempotency-key", "k")
    analyst = hire("de", "analyst").with_header("idempotency-key", "k")
    expect save(clerk, "b1", `{"plant":"open-plant","alloy":"secret-alloy"}`).status() == 200
    expect filter_by_alloy(analyst, "secret-alloy").status() == 204
    expect analyst.get("/reports/by-alloy/results").json_at("rows") == `[["open-plant",1]]`

    // Refusals are where a value is likeliest to be logged.
    expect save(hire("us", "clerk"), "b1", `{"alloy":"secret-alloy"}`).status() == 403
    for fields in [
      `{"cost":"secret-alloy"}`,
      `{"secret-alloy":1}`,
      `"secret-alloy"`,
      `secret-alloy`,
    ] {
      expect save(hire("de", "clerk"), "b1", fields).status() == 400
    }

    kill()
    start([])
    expect folders_holding("secret-alloy") == Set.of(["data/regions/de"])
    expect folders_holding("open-plant") == Set.of(["data/regions/us"])
    expect since.places_reached("secret-alloy") == []
  })
}

test "nobody abroad can tell which alloy a batch has, or a report looks for" {
  set_time_limit(5m)
  two_worlds.run(with_server, worlds => {
    define_batch()
    (clerk, analyst) = (hire("de", "clerk"), hire("de", "analyst"))
    outsiders = [hire("us", "analyst"), hire("us", "clerk"), hire("fr", "analyst"), anonymous()]
    _ = worlds.secretly_either(
      owner: clerk,
      outsiders: outsiders,
      () => {
        _ = filter_by_alloy(analyst, "X-17")
        save(clerk, "b1", `{"plant":"Ulm","alloy":"X-17"}`)
      },
      () => {
        _ = filter_by_alloy(analyst, "Y-2")
        save(clerk, "b1", `{"plant":"Ulm","alloy":null}`)
      },
    )
  })
}

fn set_up_staff(name: Str) -> Customer {
  define_batch()
  (clerk, analyst) = (hire("de", "clerk"), hire("de", "analyst"))
  _ = save(clerk, name, `{"plant":"Ulm","alloy":"X-17","cost":2}`)
  _ = filter_by_alloy(analyst, "X-17")
  _ = analyst.get("/reports/by-alloy/results")
  Customer { people: [admin(), clerk, analyst, hire("us", "analyst")] }
}

test "no sequence of requests breaks a rule, panics or gets a 500" (seed: request_search.Seed) {
  set_time_limit(5m)
  request_search.run(with_server, seed, set_up_staff)
}
