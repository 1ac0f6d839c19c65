// A write takes several steps, and an administrator can withdraw its caller's right between them.
import tasks
import server/scenarios { Reply, TestClient }
import ./helpers/company { admin, batch_type, define_batch, hire, save, with_server }
import ./helpers/reporting { count_where }

with scenarios

fn keep_scrapped_from_france() {
  narrower = batch_type.replace(`["de", "fr"]`, `["de"]`)
  expect admin().put("/types/batch", narrower).status() == 200
}

test "a write that's under way can't change a field once its region has lost it" {
  set_time_limit(5m)
  with_server(() => {
    define_batch()
    (german, french) = (hire("de", "clerk"), hire("fr", "clerk"))
    expect save(german, "b1", `{"scrapped":false}`).status() == 200
    (reply, seen) = simulate(
      only: [],
      () => tasks.all(
        () => save(french, "b1", `{"scrapped":true}`),
        () => {
          keep_scrapped_from_france()
          german.get("/types/batch/records/b1").json_at("fields.scrapped")
        },
      ),
    )

    expect german.get("/types/batch/records/b1").json_at("fields.scrapped") == seen
    expect (reply.status(), seen) is (200, "true") | (403, "false")
    if reply.status() == 403 { expect reply.text_at("field") == "batch.scrapped" }
  })
}

fn open_to_france() -> Text { batch_type.replace(`["de"]`, `["de", "fr"]`) }

test "a deletion that's under way is refused once the type has gained a hidden field" {
  set_time_limit(5m)
  with_server(() => {
    expect admin().put("/types/batch", open_to_france()).status() == 200
    french = hire("fr", "clerk")
    expect save(french, "b1", `{"hours":8}`).status() == 200
    mold = `"mold": {"kind": "text", "kept_in": "de", "read_in": ["de"]}, "hours":`
    (reply, seen) = simulate(
      only: [],
      () => tasks.all(
        () => french.delete("/types/batch/records/b1"),
        () => {
          expect admin().put("/types/batch", open_to_france().replace(`"hours":`, mold)).status()
            == 200
          french.get("/types/batch/records/b1").status()
        },
      ),
    )

    expect french.get("/types/batch/records/b1").status() == seen
    expect (reply.status(), seen) is (204, 404) | (403, 200)
    if reply.status() == 403 { expect reply.text_at("field") == "batch.mold" }
  })
}

type Write = save_record | delete_record | save_report | delete_report
type Withdrawal = revoke_key | narrow_readers

fn send(write: Write, from: TestClient) -> Reply {
  match write {
    :save_record => save(from, "b1", `{"plant":"Lyon","scrapped":true}`)
    :delete_record => from.delete("/types/batch/records/b1")
    :save_report => from.put("/reports/r", count_where("scrapped", "true"))
    :delete_report => from.delete("/reports/r")
  }
}

fn all_that_is_saved(analyst: TestClient) -> List<Text> {
  [analyst.get("/types/batch/records").body, analyst.get("/reports/r").body]
}

test "once a right is withdrawn, no write that needed it takes effect" {
  set_time_limit(5m)
  (write, withdrawal, head_start) = (each(Write.all), each(Withdrawal.all), each(0s, 1s))
  is_by_clerk = write is :save_record | :delete_record
  if withdrawal is :narrow_readers and not is_by_clerk { return }  // It needs no field.

  with_server(() => {
    expect admin().put("/types/batch", open_to_france()).status() == 200
    french = hire("fr", if is_by_clerk { "clerk" } else { "analyst" })
    key = "/keys/{admin().get("/keys").text_at("keys.0.id")}"
    expect save(hire("de", "clerk"), "b1", `{"plant":"Ulm","scrapped":false}`).status() == 200
    expect hire("fr", "analyst").put("/reports/r", count_where("scrapped", "false")).status() == 204
    german = hire("de", "analyst")
    before = all_that_is_saved(german)

    (status, seen) = simulate(
      only: [],
      () => tasks.all(
        () => send(write, french).status(),
        () => {
          if head_start > 0s { _ = tasks.sleep(head_start) }
          match withdrawal {
            :revoke_key => expect admin().delete(key).status() == 204
            :narrow_readers => keep_scrapped_from_france()
          }

          all_that_is_saved(german)
        },
      ),
    )

    expect all_that_is_saved(german) == seen
    if seen == before {
      expect status == if withdrawal is :revoke_key { 401 } else { 403 }
    } else {
      expect status is 200 | 204
    }
  })
}
