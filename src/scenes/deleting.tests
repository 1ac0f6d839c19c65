// Who may delete a record, and what that erases.
import server/scenarios { anonymous }
import ./helpers/company { admin, define_batch, hire, is_refused, plant_type, save, with_server }
import ./helpers/plant_costs { by_plant, french_shift }

with scenarios

test "only clerks and administrators delete records" {
  with_server(() => {
    expect admin().put("/types/plant", plant_type).status() == 200
    clerk = hire("de", "clerk")
    expect save(clerk, "p1", "\{}", "plant").status() == 200
    expect anonymous().delete("/types/plant/records/p1").status() == 401
    expect hire("de", "analyst").delete("/types/plant/records/p1").text_at("error") == "wrong_role"
    expect clerk.delete("/types/order/records/p1").status() == 404
    expect each(clerk, admin()).delete("/types/plant/records/p1").status() == 204
  })
}

test "a clerk can't delete a record that has a field which their region may not read" {
  with_server(() => {
    german = plant_costs.set_up()
    refusal = hire("us", "clerk").delete("/types/batch/records/{each("b1", "no-such-record")}")
    expect is_refused(refusal, "batch.cost")
    expect german.get("/types/batch/records/b1").int_at("fields.cost") == 10
  })
}

test "once a type gains a field that its clerks may not read, only an administrator deletes" {
  with_server(() => {
    german = plant_costs.set_up()
    expect german.delete("/types/batch/records/b4").status() == 204
    expect plant_costs.define(by_plant, french_shift) == 200
    expect is_refused(german.delete("/types/batch/records/b3"), "batch.shift")
    expect admin().delete("/types/batch/records/b3").status() == 204
    expect admin().get("/types/batch/records/b2").status() == 403
  })
}

test "deleting a record empties its cells in every region" {
  with_server(() => {
    define_batch()
    german = hire("de", "clerk")
    expect save(german, "b1", `{"plant":"Ulm","alloy":"X-17"}`).status() == 200
    expect admin().delete("/types/batch/records/b1").status() == 204
    expect admin().delete("/types/batch/records/b1").status() == 404
    expect german.get("/types/batch/records/b1").status() == 404

    expect save(german, "b1", "\{}").status() == 200
    expect not german.get("/types/batch/records/b1").contains(each("Ulm", "X-17"))
  })
}
