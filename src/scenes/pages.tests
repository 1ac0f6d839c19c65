// Listing a type's records, a page at a time.
import server/scenarios { Reply, TestClient, kill, start }
import ./helpers/company {
  admin, define_batch, define_in_germany, hire, plant_type, save, save_all, with_server,
}

with scenarios

// Saves b1, b2 and b3 both as batches and as plants, and returns a German clerk.
fn set_up() -> TestClient {
  define_batch()
  expect admin().put("/types/plant", plant_type).status() == 200
  clerk = hire("de", "clerk")
  for type_name in ["batch", "plant"] {
    for id in ["b1", "b2", "b3"] { expect save(clerk, id, "\{}", type_name).status() == 200 }
  }

  clerk
}

fn page_from(caller: TestClient, from: Str, type_name: Str = "batch") -> Reply {
  caller.get("/types/{type_name}/records?limit=2&from={from}")
}

test "records are listed in pages, by id" {
  with_server(() => {
    define_batch()
    clerk = hire("de", "clerk")
    for id in ["b2", "b3", "b1"] { expect save(clerk, id, `{"alloy":"X-17"}`).status() == 200 }

    american = hire("us", "analyst")
    first = american.get("/types/batch/records?limit=2")
    expect first.text_at("records.0.id") == "b1" and first.int_at("records.size") == 2
    expect not first.contains("X-17")
    last = american.get("/types/batch/records?from={first.text_at("next").percent_encode()}")
    expect last.text_at("records.0.id") == "b3" and last.json_at("next") == "null"
  })
}

test "a `from` that isn't one of the type's `next`s gets 400" {
  with_server(() => {
    clerk = set_up()
    next = page_from(clerk, "").text_at("next")
    of_plants = page_from(clerk, "", "plant").text_at("next")
    for from in ["b2", next.first_bytes(next.size - 1), of_plants, "%20", "%FF"] {
      refusal = page_from(clerk, from)
      expect refusal.status() == 400 and refusal.text_at("field") == "from"
    }
  })
}

test "a missing or empty `from` gives the first page" {
  with_server(() => {
    first = set_up().get("/types/batch/records?limit=2{each("", "&from=")}")
    expect first.text_at("records.0.id") == "b1" and first.text_at("records.1.id") == "b2"
    expect first.int_at("records.size") == 2 and first.json_at("next") != "null"
  })
}

test "a `next` works for another caller, after its record is deleted and the server restarts" {
  with_server(() => {
    next = page_from(set_up(), "").text_at("next")
    expect admin().delete("/types/batch/records/b2").status() == 204

    // Without b1, the page that follows is also the first.
    if each(false, true) {
      expect admin().delete("/types/batch/records/b1").status() == 204
    }

    kill()
    start([])

    last = page_from(hire("us", "clerk"), next)
    expect last.int_at("records.size") == 1 and last.text_at("records.0.id") == "b3"
  })
}

test "a page's `limit` is 1 to 1,000, and 100 if it's left out" {
  set_time_limit(120s)
  with_server(() => {
    expect define_in_germany("t", "number", ["a", "b", "c", "d", "e", "f"]).status() == 200
    clerk = hire("de", "clerk")
    entries = List.filled_by(10_000, n => ("{n}", copy `{"a":1,"b":2,"c":3,"d":4,"e":5}`))
    expect save_all(clerk, entries, "t").status() == 200

    expect clerk.get("/types/t/records").int_at("records.size") == 100
    expect clerk.get("/types/t/records?limit=1000").int_at("records.size") == 1_000
    for limit in [0, 1_001] {
      refusal = clerk.get("/types/t/records?limit={limit}")
      expect refusal.status() == 400 and refusal.text_at("field") == "limit"
    }
  })
}
