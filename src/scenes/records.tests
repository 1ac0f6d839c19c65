// Writing and reading a record's fields, and the limits on a write.
import server/scenarios { anonymous }
import ./helpers/company {
  admin, define_batch, define_in_germany, hire, save, save_all, with_server,
}

with scenarios

test "each region writes and reads only its own share of a record" {
  with_server(() => {
    define_batch()
    (german, french) = (hire("de", "clerk"), hire("fr", "clerk"))
    from_germany = `{"plant":"Ulm","alloy":"X-17","cost":12.5,"scrapped":true}`
    expect save(german, "b1", from_germany).body == `{"saved":1}`
    expect save(french, "b1", `{"hours":3,"made":"2027-01-05"}`).status() == 200

    in_germany = german.get("/types/batch/records/b1")
    expect in_germany.json_at("fields")
      == `{"plant":"Ulm","made":"2027-01-05","alloy":"X-17","cost":12.5,"scrapped":true}`
    expect in_germany.json_at("withheld") == `["hours"]`
    expect french.get("/types/batch/records/b1").json_at("fields")
      == `{"plant":"Ulm","made":"2027-01-05","scrapped":true,"hours":3}`

    expect save(french, "b1", `{"made":null}`).status() == 200
    in_america = hire("us", "analyst").get("/types/batch/records/b1")
    expect in_america.json_at("fields") == `{"plant":"Ulm","made":null}`
    expect in_america.json_at("withheld") == `["alloy","cost","scrapped","hours"]`
  })
}

test "a write with one bad value saves nothing" {
  with_server(() => {
    define_batch()
    clerk = hire("fr", "clerk")
    mistakes = [
      (`{"plant":"Ulm","cost":1}`, 403, "batch.cost"),
      (`{"plant":"Ulm","hours":"3"}`, 400, "records[0].fields.hours"),
      (`{"plant":"Ulm","line":3}`, 400, "records[0].fields.line"),
    ]
    for (fields, status, field) in mistakes {
      refusal = save(clerk, "b1", fields)
      expect refusal.status() == status and refusal.text_at("field") == field
    }

    expect save(clerk, "b1", "\{}", "order").status() == 404
    expect clerk.get("/types/batch/records/b1").status() == 404
  })
}

test "only clerks write records, and administrators can't read them" {
  with_server(() => {
    define_batch()
    expect save(hire("de", "clerk"), "b1", "\{}").status() == 200
    expect save(hire("de", "analyst"), "b1", "\{}").status() == 403
    expect save(admin(), "b1", "\{}").status() == 403
    expect admin().get("/types/batch/records/b1").status() == 403
    expect admin().get("/types/batch/records").status() == 403
    expect anonymous().get("/types/batch/records/b1").status() == 401
  })
}

test "a write of too many records is refused" {
  with_server(() => {
    define_batch()
    refusal = save_all(hire("de", "clerk"), List.filled_by(10_001, n => ("{n}", copy `{}`)))
    expect refusal.status() == 413 and refusal.text_at("error") == "too_large"
  })
}

test "a write has up to 50,000 values" {
  set_time_limit(120s)
  with_server(() => {
    expect define_in_germany("t", "number", ["a", "b", "c", "d", "e", "f"]).status() == 200
    clerk = hire("de", "clerk")
    largest = List.filled_by(10_000, n => ("{n}", copy `{"a":1,"b":2,"c":3,"d":4,"e":5}`))
    var one_more = copy largest
    one_more[0].1 = `{"a":1,"b":2,"c":3,"d":4,"e":5,"f":6}`

    refusal = save_all(clerk, one_more, "t")
    expect refusal.status() == 413 and refusal.text_at("error") == "too_large"
    expect clerk.get("/types/t/records/0").status() == 404
    reply = save_all(clerk, largest, "t")
    expect reply.status() == 200 and reply.body == `{"saved":10000}`
  })
}

test "a write that has a record twice saves the later value" {
  with_server(() => {
    define_batch()
    clerk = hire("de", "clerk")
    twice = save_all(clerk, [("b1", `{"plant":"Ulm","cost":1}`), ("b1", `{"cost":2}`)])
    expect twice.status() == 200
    record = clerk.get("/types/batch/records/b1")
    expect record.text_at("fields.plant") == "Ulm" and record.int_at("fields.cost") == 2
  })
}
