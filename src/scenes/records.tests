import server/scenarios { anonymous }
import ./company { admin, define_batch, hire, save, with_server }

with scenarios

test "each region writes and reads only its own share of a record" {
  with_server(() => {
    define_batch()
    (german, french) = (hire("de", "clerk"), hire("fr", "clerk"))
    from_germany = `{"plant":"Ulm","alloy":"X-17","cost":12.5,"scrapped":true}`
    expect save(german, "b1", from_germany).body == `{"saved":1}`
    expect save(french, "b1", `{"hours":3,"made":"2027-01-05"}`).status() == 200

    in_germany = german.get("/types/batch/records/b1")
    expect in_germany.json_at("fields")
      == `{"plant":"Ulm","made":"2027-01-05","alloy":"X-17","cost":12.5,"scrapped":true}`
    expect in_germany.json_at("withheld") == `["hours"]`
    expect french.get("/types/batch/records/b1").json_at("fields")
      == `{"plant":"Ulm","made":"2027-01-05","scrapped":true,"hours":3}`

    expect save(french, "b1", `{"made":null}`).status() == 200
    in_america = hire("us", "analyst").get("/types/batch/records/b1")
    expect in_america.json_at("fields") == `{"plant":"Ulm","made":null}`
    expect in_america.json_at("withheld") == `["alloy","cost","scrapped","hours"]`
  })
}

test "a write with one bad value saves nothing" {
  with_server(() => {
    define_batch()
    clerk = hire("fr", "clerk")
    mistakes = [
      (`{"plant":"Ulm","cost":1}`, 403, "batch.cost"),
      (`{"plant":"Ulm","hours":"3"}`, 400, "records[0].fields.hours"),
      (`{"plant":"Ulm","line":3}`, 400, "records[0].fields.line"),
    ]
    for (fields, status, field) in mistakes {
      refusal = save(clerk, "b1", fields)
      expect refusal.status() == status and refusal.text_at("field") == field
    }

    expect save(clerk, "b1", "\{}", "order").status() == 404
    expect clerk.get("/types/batch/records/b1").status() == 404
  })
}

test "only clerks write records, and administrators can't read them" {
  with_server(() => {
    define_batch()
    expect save(hire("de", "clerk"), "b1", "\{}").status() == 200
    expect save(hire("de", "analyst"), "b1", "\{}").status() == 403
    expect save(admin(), "b1", "\{}").status() == 403
    expect admin().get("/types/batch/records/b1").status() == 403
    expect anonymous().get("/types/batch/records/b1").status() == 401
  })
}
