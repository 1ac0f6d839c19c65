// Saves a write that spans the catalog and any number of regions, in all of them or in none.
// shard.stet describes the folders' side of it.
import error
import semaphore
import tasks
import server/http { Request, Response }
import server/saved_state
import ./catalog { Catalog, database }
import ./cells { Put }
import ./names { Region }
import ./regions
import ./room
import ./shard { Part }
import ./snapshot { Snapshot }

// A folder has room for one staged write, so writers take turns.
pub shared port Turns = semaphore.Semaphore

// A write's values, and whether its change to the catalog could take more memory.
pub data Prepared { puts: List<Put>, adds_to_catalog: Bool }

fn Prepared.adds_data(self) -> Bool { @adds_to_catalog or cells.adds_values(@puts) }

// Saves a write that adds or changes something. A repeat under an idempotency key is answered by
// the store, even if what the write changed has since been deleted.
//
// `prepare` returns the values to save. Refuse the request there, while nothing has been saved.
// It's run twice on the same snapshot: once to admit the write, and once for the values to stage.
//
// `finish` makes the write's own change to the catalog, in the change that commits it, and returns
// the response. Both are given what was saved when the write began. Records and values stay that
// way between the two, but keys, readers and allowances can change, so `finish` has to check any
// rights that `prepare` relied on. The store checks the caller's key.
pub fn save(
  request: Request,
  caller: any saved_state.Author,
  prepare: pure fn(Snapshot) -> Prepared fails error.Error,
  finish: pure fn(edit Catalog, Snapshot) -> Response fails error.Error,
) -> Response {
  claim if succeeds {
    any saved_state.Database.write(_, _, _, _) returned response { identical(response, result) }
  }

  carry_out(request, caller, prepare, finish) catch failure {
    if failure.status == 404 {
      refuse_unless_repeat(request, caller, failure)
    } else {
      fail failure
    }
  }
}

// Only the store can tell a repeat, and it answers one without running the change.
fn refuse_unless_repeat(
  request: Request,
  caller: any saved_state.Author,
  refusal: error.Error,
) -> Response {
  database.write(request, caller, (_, _) => fail refusal)
}

// Deletes something, and answers 204. `prepare` returns the cells to empty, and otherwise it and
// `finish` are as for `save`. A repeat gets `prepare`'s 404, since the thing is gone.
pub fn delete(
  request: Request,
  caller: any saved_state.Author,
  prepare: pure fn(Catalog) -> List<Put> fails error.Error,
  finish: pure fn(edit Catalog) fails error.Error,
) -> Response {
  carry_out(
    request,
    caller,
    saved => Prepared { puts: prepare(saved.catalog), adds_to_catalog: false },
    (state, _) => {
      finish(edit state)
      http.empty(204)
    },
  )
}

fn carry_out(
  request: Request,
  caller: any saved_state.Author,
  prepare: pure fn(Snapshot) -> Prepared fails error.Error,
  finish: pure fn(edit Catalog, Snapshot) -> Response fails error.Error,
) -> Response {
  // A write is only committed once all of its values are staged, and then for their regions.
  claim before Catalog.commit_write(_, committed, involved) {
    any stage_all(_, number, _) returned staged_in { number == committed and involved == staged_in }
  }

  // Only the change that commits a write can answer for it.
  claim if succeeds {
    any saved_state.Database.write(_, _, _, _) returned response { identical(response, result) }
  }

  semaphore.with_permit(Turns, () => {
    write = begin(caller, prepare)

    // The values are made again, since returning them from `begin`'s change would keep two copies.
    involved = stage_all(prepare(write.before).puts, write.number, write.before.catalog)
    response = commit(write, involved, request, caller, finish)
    _ = tasks.map(involved, region => settle(region))
    response
  }) catch tasks.CancelReason(_) {
    fail error.unavailable("other writes took too long")
  }
}

// A write that has begun. It's unique so that `commit` drops the only copy of its snapshot. If that
// outlasted the folders' settling, every row that they change would be in memory twice.
unique type Write { number: Int, before: Snapshot, adds_data: Bool }

// Admits a write and gives it a number, or else refuses it with nothing saved.
fn begin(
  caller: any saved_state.Author,
  prepare: pure fn(Snapshot) -> Prepared fails error.Error,
) -> Write {
  // Any write that has been or may yet be committed was staged by now.
  shards = regions.shards()
  room_left = room.for_data()

  // An earlier write may have given up without learning whether it was committed. This change
  // decides that for good, before a folder is told to settle or drop what it staged.
  (number, before, adds_data) = database.change(caller, (state, tx) => {
    begun = state.begin_write(tx.now)
    saved = Snapshot { catalog: Frozen.of(copy state), shards }
    adds = prepare(saved).adds_data()
    if adds { room_left.check() } else { tx.allow_when_full() }
    (begun, saved, adds)
  })

  Write { number, before, adds_data }
}

fn commit(
  take write: Write,
  involved: [Region],
  request: Request,
  caller: any saved_state.Author,
  finish: pure fn(edit Catalog, Snapshot) -> Response fails error.Error,
) -> Response {
  database.write(request, caller, (state, tx) => {
    if not write.adds_data { tx.allow_when_full() }
    state.commit_write(write.number, involved)
    finish(edit state, write.before)
  })
}

// Stages a write's values, and returns their regions. They go in batches, because each value is
// copied several times on its way to a folder.
fn stage_all(puts: [Put], write: Int, before: Catalog) -> List<Region> {
  // No value is left out.
  claim if succeeds {
    every put in puts {
      result.has(put.region)
        and any regions.send(order) returned _ { order is :stage(part) and part.puts.has(put) }
    }
  }

  claim if succeeds {
    every region in result {
      any put in puts { put.region == region }
    }
  }

  // Nothing else is staged.
  claim before regions.send(order) {
    order is :stage(part)
      and part.write == write
      and part.committed == before.committed_write(part.region)
      and every put in part.puts { puts.has(put) }
  }

  // What's staged is the values in their order, and no batch takes the place of an earlier one.
  claim before split(batch, _, _, _, _) {
    any room.batch_size returned most { batch == puts[split.calls.size * most..].first_items(most) }
  }

  claim before split(_, among, _, _, continues) {
    among.all_distinct(region => region) and continues == (split.calls.size > 0)
  }

  claim before stage_parts(parts) {
    any split(_, _, _, _, _) returned made { identical(made, parts) }
  }

  var involved = Set<Region>()
  for put in puts { involved.add(put.region) }

  size = room.batch_size()
  var done = 0
  while done < puts.size {
    invariant done == min(split.calls.size * size, puts.size)

    batch = puts[done..].first_items(size)
    stage_parts(split(batch, involved.keys(), write, before, continues: done > 0))
    done += batch.size
  }

  involved.keys()
}

fn split(
  puts: [Put],
  involved: [Region],
  write: Int,
  before: Catalog,
  continues: Bool,
) -> List<Part> {
  // Each region gets one part, with its own values in their order.
  claim result.size == involved.size
  claim every at, part in result {
    part.region == involved[at]
      and part.puts == puts.filter(put => put.region == part.region)
      and part.write == write
      and part.committed == before.committed_write(part.region)
      and part.continues == continues
  }

  involved.map(region => Part {
    region,
    write,
    committed: before.committed_write(region),
    puts: puts.filter(put => put.region == region),
    continues,
  })
}

fn stage_parts(parts: [Part]) {
  claim if succeeds {
    every part in parts {
      any regions.send(order) returned _ { order == :stage(part) }
    }
  }

  _ = tasks.map(parts, part => regions.send(:stage(part)))
}

// The write is saved whether or not this works, and the region's next one settles it if need be.
fn settle(region: Region) {
  regions.send(:settle(region, database.state().committed_write(region))) catch failure {
    Log.line("a write stays staged in {region}: {failure}")
  }
}
