// A write takes several steps, and an administrator can withdraw its caller's right between them.
import tasks
import server/scenarios
import ./company { admin, batch_type, define_batch, hire, save, with_server }

with scenarios

fn keep_scrapped_from_france() {
  narrower = batch_type.replace(`["de", "fr"]`, `["de"]`)
  expect admin().put("/types/batch", narrower).status() == 200
}

test "a write that's under way can't change a field once its region has lost it" {
  set_time_limit(5m)
  with_server(() => {
    define_batch()
    (german, french) = (hire("de", "clerk"), hire("fr", "clerk"))
    expect save(german, "b1", `{"scrapped":false}`).status() == 200
    (reply, seen) = simulate(
      only: [],
      () => tasks.all(
        () => save(french, "b1", `{"scrapped":true}`),
        () => {
          keep_scrapped_from_france()
          german.get("/types/batch/records/b1").json_at("fields.scrapped")
        },
      ),
    )

    expect german.get("/types/batch/records/b1").json_at("fields.scrapped") == seen
    expect (reply.status(), seen) is (200, "true") | (403, "false")
    if reply.status() == 403 { expect reply.text_at("field") == "batch.scrapped" }
  })
}
