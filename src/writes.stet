// Saves a write that spans the catalog and any number of regions, in all of them or in none.
// shard.stet describes the folders' side of it.
import error
import semaphore
import tasks
import server/http { Request, Response }
import server/saved_state
import ./catalog { Catalog, database }
import ./cells { Put }
import ./names { Region }
import ./regions
import ./shard { Part }
import ./snapshot { Snapshot }

// A folder has room for one staged write, so writers take turns.
pub shared port Turns = semaphore.Semaphore

// `prepare` returns the values to save. Refuse the request there, while nothing has been saved.
// `finish` makes the write's own change to the catalog, in the change that commits it, and returns
// the response. Both are given what was saved when the write began. Records and values stay that
// way between the two, but keys, readers and allowances can change, so `finish` has to check any
// rights that `prepare` relied on. The store checks the caller's key.
pub fn save(
  request: Request,
  caller: any saved_state.Author,
  prepare: pure fn(Snapshot) -> List<Put> fails error.Error,
  finish: pure fn(edit Catalog, Snapshot) -> Response fails error.Error,
) -> Response {
  // What's staged is a write's values, split by region.
  claim before stage_all(parts) {
    any split(_, _, _) returned made { identical(made, parts) }
  }

  // A write is only committed once all of its parts are staged, and then for all of their regions.
  claim before Catalog.commit_write(_, write, involved) {
    any stage_all(parts) returned _ {
      involved == parts.map(part => part.region) and every part in parts { part.write == write }
    }
  }

  // Only the change that commits a write can answer for it.
  claim if succeeds {
    any saved_state.Database.write(_, _, _, _) returned response { identical(response, result) }
  }

  semaphore.with_permit(Turns, () => {
    // Any write that has been or may yet be committed was staged by now.
    shards = regions.shards()

    // An earlier write may have given up without learning whether it was committed. This change
    // decides that for good, before a folder is told to settle or drop what it staged.
    (write, parts, before) = database.change(caller, (state, tx) => {
      number = state.begin_write(tx.now)
      saved = Snapshot { catalog: Frozen.of(copy state), shards }
      (number, split(prepare(saved), number, state), saved)
    })

    stage_all(parts)
    involved = parts.map(part => part.region)
    response = database.write(request, caller, (state, _) => {
      state.commit_write(write, involved)
      finish(edit state, before)
    })

    _ = tasks.map(involved, region => settle(region))
    response
  }) catch tasks.CancelReason(_) {
    fail error.unavailable("other writes took too long")
  }
}

fn split(puts: [Put], write: Int, before: Catalog) -> List<Part> {
  // No value is left out, and each region gets one part, with its own values in their order.
  claim every put in puts {
    any part in result { part.region == put.region }
  }

  claim result.all_distinct(part => part.region)
  claim every part in result {
    part.puts == puts.filter(put => put.region == part.region)
      and part.write == write
      and part.committed == before.committed_write(part.region)
  }

  Set.of(puts.map(put => put.region)).keys().map(region => Part {
    region,
    write,
    committed: before.committed_write(region),
    puts: puts.filter(put => put.region == region),
  })
}

fn stage_all(parts: [Part]) {
  claim if succeeds {
    every part in parts {
      any regions.send(order) returned _ { order == :stage(part) }
    }
  }

  _ = tasks.map(parts, part => regions.send(:stage(part)))
}

// The write is saved whether or not this works, and the region's next one settles it if need be.
fn settle(region: Region) {
  regions.send(:settle(region, database.state().committed_write(region))) catch failure {
    Log.line("a write stays staged in {region}: {failure}")
  }
}
