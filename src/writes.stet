// Saves a write that spans the catalog and any number of regions, in all of them or in none.
// shard.stet describes the folders' side of it.
import error
import semaphore
import tasks
import server/http { Request, Response }
import server/saved_state
import ./catalog { Catalog, database }
import ./cells { Put }
import ./names { Region }
import ./regions
import ./shard { Part }

// A folder has room for one staged write, so writers take turns.
pub shared port Turns = semaphore.Semaphore

// `prepare` returns the values to save. Refuse the request there, while nothing has been saved.
// `finish` makes the write's own change to the catalog, in the change that commits it, and returns
// the response.
pub fn save(
  request: Request,
  caller: any saved_state.Author,
  prepare: pure fn(Catalog) -> List<Put> fails error.Error,
  finish: pure fn(edit Catalog) -> Response fails error.Error,
) -> Response {
  semaphore.with_permit(Turns, () => {
    // An earlier write may have given up without learning whether it was committed. This change
    // decides that for good, before a folder is told to settle or drop what it staged.
    (write, parts) = database.change(caller, (state, _) => {
      number = state.begin_write()
      (number, split(prepare(state), number, state))
    })

    _ = tasks.map(parts, part => regions.send(:stage(part)))
    involved = parts.map(part => part.region)
    response = database.write(request, caller, (state, _) => {
      state.commit_write(write, involved)
      finish(edit state)
    })

    _ = tasks.map(involved, region => settle(region))
    response
  }) catch tasks.CancelReason(_) {
    fail error.unavailable("other writes took too long")
  }
}

fn split(puts: [Put], write: Int, before: Catalog) -> List<Part> {
  Set.of(puts.map(put => put.region)).keys().map(region => Part {
    region,
    write,
    committed: before.committed_write(region),
    puts: puts.filter(put => put.region == region),
  })
}

// The write is saved whether or not this works, and the region's next one settles it if need be.
fn settle(region: Region) {
  regions.send(:settle(region, database.state().committed_write(region))) catch failure {
    Log.line("a write stays staged in {region}: {failure}")
  }
}
