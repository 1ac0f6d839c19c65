// A write reaches several folders. These scenes try to catch one half done.
import tasks
import server/scenarios {
  Reply, TestClient, checkpoint, kill, main_host, power_loss, set_disk_fault, start,
}
import ./helpers/company { admin, define_batch, hire, save, save_all, with_server }
import ./helpers/reporting { count_where }

with scenarios

// Writes the same number to a field that's kept in the US and to one that's kept in Germany.
fn write_both(clerk: TestClient, number: Int) -> Reply {
  save(clerk, "b1", "\{\"plant\":\"{number}\",\"cost\":{number}}")
}

fn read_both(clerk: TestClient) -> Int {
  record = clerk.get("/types/batch/records/b1")
  expect record.text_at("fields.plant") == record.json_at("fields.cost")
  record.int_at("fields.cost")
}

fn first_write() -> TestClient {
  define_batch()
  clerk = hire("de", "clerk")
  expect write_both(clerk, 1).status() == 200
  clerk
}

test "whatever fails, a write is in all of its folders or in none, and stays that way" {
  set_time_limit(5m)
  with_server(() => {
    clerk = first_write()
    reply = simulate(() => write_both(clerk, 2))
    found = read_both(clerk)
    expect found == 2 or (found == 1 and reply.end is not :status(200))

    // This one only reaches Germany's folder, where it replaces whatever is still staged.
    expect save(clerk, "b1", `{"alloy":"X-17"}`).status() == 200
    found_later = read_both(clerk)
    expect found_later >= found

    power_loss()
    start([])
    expect read_both(clerk) == found_later
    expect write_both(clerk, 3).status() == 200 and read_both(clerk) == 3
  })
}

test "writers and readers at the same time never see or leave half of a write" {
  set_time_limit(5m)
  with_server(() => {
    clerk = first_write()
    french = hire("fr", "clerk")
    _ = simulate(only: [], () => tasks.map_index(6, i => match i {
      0 => expect save(french, "b1", `{"hours":8}`).status() == 200
      1 | 2 => expect write_both(clerk, i + 1).status() == 200
      else => for _ in 0..3 { _ = read_both(clerk) }
    }))

    expect read_both(clerk) is 2 | 3
    expect french.get("/types/batch/records/b1").int_at("fields.hours") == 8
  })
}

test "syncs that start to fail partway through a write leave all of it or none" {
  with_server(() => {
    clerk = first_write()
    set_disk_fault(:error_after(each(0..5)))
    reply = write_both(clerk, 2)
    set_disk_fault(:ok)
    kill()
    start([])

    found = read_both(clerk)
    expect found == 2 or (found == 1 and reply.status() >= 500)
    expect save(clerk, "b1", `{"alloy":"X-17"}`).status() == 200
    expect read_both(clerk) == found
  })
}

// In a scene, a batch has 256 values. The US only has one in the second batch, and the first gives
// b0 a cost that the second replaces.
fn write_in_batches(clerk: TestClient, number: Int) -> Reply {
  costs = List.filled_by(260, n => ("b{n}", "\{\"cost\":{number}}"))
  last: (Text, Text) = ("b0", "\{\"plant\":\"{number}\",\"cost\":null}")
  save_all(clerk, costs + [last])
}

const plant_and_cost = """
  \{"from": "batch", "columns": [\{"total": "max", "field": "batch.plant"},
                                \{"total": "sum", "field": "batch.cost"}]}
  """

test "whatever fails, a write of several batches is saved in full or not at all" {
  set_time_limit(5m)
  with_server(() => {
    define_batch()
    (clerk, analyst) = (hire("de", "clerk"), hire("de", "analyst"))
    expect analyst.put("/reports/r", plant_and_cost).status() == 204
    expect write_in_batches(clerk, 1).status() == 200
    reply = simulate(() => write_in_batches(clerk, 2))

    // This settles or drops whatever is still staged in Germany.
    expect save(clerk, "b1", `{"alloy":"X-17"}`).status() == 200
    found = analyst.get("/reports/r/results").json_at("rows")
    expect found == `[["2",518]]` or (found == `[["1",259]]` and reply.end is not :status(200))
  })
}

// The filter's value moves from one folder to another, while its field changes in the catalog.
test "whatever fails, a replaced report has its old filter and value, or its new ones" {
  set_time_limit(5m)
  with_server(() => {
    _ = first_write()
    analyst = hire("de", "analyst")
    expect analyst.put("/reports/r", count_where("cost", "1")).status() == 204
    reply = simulate(() => analyst.put("/reports/r", count_where("plant", `"1"`)))

    filter = analyst.get("/reports/r").json_at("where.0")
    expect filter == `{"field":"batch.plant","op":"=","value":"1"}`
      or (filter == `{"field":"batch.cost","op":"=","value":1}` and reply.end is not :status(204))
    expect analyst.get("/reports/r/results").json_at("rows") == "[[1]]"
  })
}

test "a write whose key is revoked partway through saves all of it or none" {
  set_time_limit(5m)
  with_server(() => {
    clerk = first_write()
    path = "/keys/{admin().get("/keys").text_at("keys.0.id")}"
    (status, revoked) = simulate(
      only: [],
      () => tasks.all(() => write_both(clerk, 2).status(), () => admin().delete(path).status()),
    )
    expect revoked == 204
    expect (status, read_both(hire("de", "clerk"))) is (200, 2) | (401, 1)
  })
}

test "a repeat under an idempotency key doesn't undo a later write" {
  with_server(() => {
    clerk = first_write()
    expect write_both(clerk.with_header("idempotency-key", "k"), 2).status() == 200
    expect write_both(clerk, 3).status() == 200
    expect write_both(clerk.with_header("idempotency-key", "k"), 2).text_at("error")
      == "already_done"
    expect read_both(clerk) == 3
  })
}

// Returns the files of a folder under data/, by their names.
fn copy_folder(name: Str) -> List<(Text, List<u8>)> {
  main_host().edit_disk(disk => disk.files.filter_map((path, contents) => {
    (copy try path.strip_prefix("data/{name}/"), copy contents)
  }))
}

test "the server won't start on a folder that's out of date or another region's" {
  with_server(() => {
    clerk = first_write()
    kill()
    (name, files) = each(
      ("regions/de", copy_folder("regions/de")),
      ("catalog", copy_folder("catalog")),
      ("regions/fr", copy_folder("regions/de")),
    )
    start([])
    expect write_both(clerk, 2).status() == 200
    kill()

    for (file, contents) in files { scenarios.write_file("data/{name}/{file}", contents) }
    since = checkpoint()
    start([])
    expect since.exit_codes() == [1] and since.was_logged("from the same time as the catalog")
  })
}

type Backup = List<(Text, List<u8>)>

const folders: List<Text> = ["catalog", "regions/de", "regions/us"]

fn back_up() -> Map<Text, Backup> {
  kill()
  Map.of(folders, name => (copy name, copy_folder(name)))
}

fn restore(name: Str, backup: Map<Text, Backup>) {
  for (file, contents) in backup[name] { scenarios.write_file("data/{name}/{file}", contents) }
}

test "the server won't start on a folder from a history that a restore gave up" {
  with_server(() => {
    clerk = first_write()
    earlier = back_up()
    start([])
    expect write_both(clerk, 2).status() == 200
    given_up = back_up()

    for name in folders { restore(name, earlier) }
    start([])
    expect write_both(clerk, 3).status() == 200
    kill()

    restore("regions/de", given_up)
    since = checkpoint()
    start([])
    expect since.exit_codes() == [1] and since.was_logged("from the same time as the catalog")
  })
}

test "the server starts on a mix of backups only if they're all the same one" {
  set_time_limit(120s)
  with_server(() => {
    // Each backup is made after one more write to an earlier one, so two of the histories part.
    clerk = first_write()
    var backups: List<Map<Text, Backup>> = [back_up()]
    for parent in [0, 0, 1] {
      for name in folders { restore(name, backups[parent]) }
      start([])
      expect write_both(clerk, backups.size + 1).status() == 200
      backups.push(back_up())
    }

    (usual, other, odd_folder) = (each(0..4), each(0..4), each(folders))
    for name in folders {
      restore(name, backups[if name == odd_folder { other } else { usual }])
    }

    since = checkpoint()
    start([])
    if other == usual {
      expect read_both(clerk) == usual + 1
    } else {
      expect since.exit_codes() == [1] and since.was_logged("from the same time as the catalog")
    }
  })
}
