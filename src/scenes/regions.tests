import server/scenarios {
  checkpoint, count_files_containing, read_file_bytes, run_command, send_sigterm, start, main_host,
  wait,
}
import ./helpers/company { admin, define_batch, hire, save, with_server }

with scenarios

test "each region has a folder, and the server stops cleanly" {
  with_server(() => {
    for region in ["de", "fr", "us"] {
      expect read_file_bytes("data/regions/{region}/state.0") is not none
    }

    since = checkpoint()
    send_sigterm()
    expect since.exit_codes() == [0]
  })
}

test "a region can be added, but not dropped while it's in use" {
  with_server(() => {
    define_batch()
    send_sigterm()
    start(["REGIONS=de,fr,us,jp"])
    expect admin().post("/keys", `{"holder":"Jun","region":"jp","role":"clerk"}`).status() == 201

    send_sigterm()
    since = checkpoint()
    start([each("REGIONS=de,fr,us", "REGIONS=de,us,jp")])
    expect since.exit_codes() == [2] and since.was_logged("leaves out")
  })
}

const kept_in_germany = `{"fields":{"cost":{"kind":"number","kept_in":"de","read_in":["de"]}}}`

test "an administrator can delete a dropped region's report, and then its type" {
  with_server(() => {
    expect admin().put("/types/part", kept_in_germany).status() == 200
    report = `{"from":"part","columns":[{"total":"count"}]}`
    expect hire("fr", "analyst").put("/reports/parts", report).status() == 204
    expect admin().delete("/keys/{admin().get("/keys").text_at("keys.0.id")}").status() == 204
    send_sigterm()
    start(["REGIONS=de,us"])

    expect admin().get("/reports").body == `{"reports":["parts"]}`
    expect admin().get("/reports/parts").status() == 403
    expect admin().delete("/reports/parts").status() == 204
    expect admin().delete("/types/part").status() == 204
  })
}

fn delete_all(list: Str, name_at: Str = "") {
  listed = admin().get("/{list}")
  expect listed.status() == 200
  for at in 0..listed.int_at("{list}.size") {
    expect admin().delete("/{list}/{listed.text_at("{list}.{at}{name_at}")}").status() == 204
  }

  expect admin().get("/{list}").int_at("{list}.size") == 0
}

test "whoever saved it, and whichever regions are left, an administrator can delete everything" {
  set_time_limit(120s)
  (author, left) = (each("de", "fr", "us"), each("de", "de,fr", "de,us", "de,fr,us"))
  with_server(() => {
    shared = kept_in_germany.replace(`["de"]`, `["de","fr","us"]`).replace("number", "text")
    expect admin().put("/types/part", shared).status() == 200
    expect save(hire(author, "clerk"), "p1", `{"cost":"a secret"}`, "part").status() == 200
    report = """
      \{"from": "part", "where": [\{"field": "part.cost", "op": "=", "value": "a secret"}],
       "columns": [\{"total": "count"}]}
      """
    expect hire(author, "analyst").put("/reports/parts", report).status() == 204
    expect admin().put("/types/part", shared.replace(`,"fr","us"`, "")).status() == 200
    delete_all("keys", ".id")
    send_sigterm()
    start(["REGIONS={left}"])

    delete_all("reports")
    expect admin().delete("/types/part/records/p1").status() == 204
    delete_all("types")
    wait(25h)  // A store erases what was removed within a day.
    expect count_files_containing("a secret") == 0
  })
}
