// A write takes several steps, and an administrator can withdraw its caller's right between them.
import tasks
import server/scenarios { Reply, TestClient }
import ./company { admin, batch_type, define_batch, hire, save, with_server }

with scenarios

fn keep_scrapped_from_france() {
  narrower = batch_type.replace(`["de", "fr"]`, `["de"]`)
  expect admin().put("/types/batch", narrower).status() == 200
}

test "a write that's under way can't change a field once its region has lost it" {
  set_time_limit(5m)
  with_server(() => {
    define_batch()
    (german, french) = (hire("de", "clerk"), hire("fr", "clerk"))
    expect save(german, "b1", `{"scrapped":false}`).status() == 200
    (reply, seen) = simulate(
      only: [],
      () => tasks.all(
        () => save(french, "b1", `{"scrapped":true}`),
        () => {
          keep_scrapped_from_france()
          german.get("/types/batch/records/b1").json_at("fields.scrapped")
        },
      ),
    )

    expect german.get("/types/batch/records/b1").json_at("fields.scrapped") == seen
    expect (reply.status(), seen) is (200, "true") | (403, "false")
    if reply.status() == 403 { expect reply.text_at("field") == "batch.scrapped" }
  })
}

type Write = save_record | delete_record | save_report | delete_report
type Withdrawal = revoke_key | narrow_readers

fn count_where_scrapped(value: Bool) -> Text {
  """
    \{"from": "batch", "where": [\{"field": "batch.scrapped", "op": "=", "value": {value}}],
     "columns": [\{"total": "count"}]}
    """
}

fn send(write: Write, from: TestClient) -> Reply {
  match write {
    :save_record => save(from, "b1", `{"plant":"Lyon","scrapped":true}`)
    :delete_record => from.delete("/types/batch/records/b1")
    :save_report => from.put("/reports/r", count_where_scrapped(true))
    :delete_report => from.delete("/reports/r")
  }
}

fn all_that_is_saved(analyst: TestClient) -> List<Text> {
  [analyst.get("/types/batch/records").body, analyst.get("/reports/r").body]
}

test "once a right is withdrawn, no write that needed it takes effect" {
  set_time_limit(5m)
  (write, withdrawal, head_start) = (each(Write.all), each(Withdrawal.all), each(0s, 1s))
  if withdrawal is :narrow_readers and write is not :save_record { return }  // It needs no field.

  with_server(() => {
    define_batch()
    french = hire("fr", if write is :save_record | :delete_record { "clerk" } else { "analyst" })
    key = "/keys/{admin().get("/keys").text_at("keys.0.id")}"
    expect save(hire("de", "clerk"), "b1", `{"plant":"Ulm","scrapped":false}`).status() == 200
    expect hire("fr", "analyst").put("/reports/r", count_where_scrapped(false)).status() == 204
    german = hire("de", "analyst")
    before = all_that_is_saved(german)

    (status, seen) = simulate(
      only: [],
      () => tasks.all(
        () => send(write, french).status(),
        () => {
          if head_start > 0s { _ = tasks.sleep(head_start) }
          match withdrawal {
            :revoke_key => expect admin().delete(key).status() == 204
            :narrow_readers => keep_scrapped_from_france()
          }

          all_that_is_saved(german)
        },
      ),
    )

    expect all_that_is_saved(german) == seen
    if seen == before {
      expect status == if withdrawal is :revoke_key { 401 } else { 403 }
    } else {
      expect status is 200 | 204
    }
  })
}
