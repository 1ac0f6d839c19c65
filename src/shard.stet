// What one region's folder holds.
//
// A write can span several folders, and has to be saved in all or none. So writes are numbered, and
// each folder first *stages* its part. One change to the catalog then *commits* the write, by
// recording its number for each of those regions. A staged cell counts only once its write is the
// committed one, so it doesn't matter when the folder *settles* it among the others.
import error
import server/saved_state { Tx }
import server/store
import ./cells { Address, Put }
import ./names { Region }
import ./values { Value }

pub type Shard {
  region: Region? = none,  // Set by the first write.
  settled: store.Table<Address, Value> = store.Table(),
  settled_write: Int = 0,
  staged: store.Table<Address, Value> = store.Table(),
  staged_write: Int = 0,
}

pub Shard is store.Tables

pub fn Shard.new() -> Shard { Shard {} }

// This is whichever region's store the calling task has open.
pub const database = saved_state.Database<Shard>.new()

pub Shard is saved_state.Stored {
  fn rules(before: Shard, after: Shard, edit tx: Tx) {
    region_stays = before.region is none or after.region == before.region
    kept_region_stays = tx.keeps_rule("a folder stays one region's", region_stays)
    proved require kept_region_stays
  }

  fn check_caller(self, _user: saved_state.AppUser, _now: Moment) {
    fail error.other("only a region's own task changes its folder")
  }
}

// One region's part of a write. `committed` is the last write that the catalog has for the region.
// A large write comes in batches, and each after its first `continues` what's staged.
pub data Part {
  region: Region,
  write: Int,
  committed: Int,
  puts: List<Put>,
  continues: Bool = false,
} where committed < write, every put in puts { put.region == region }

// Returns false if this is another region's folder, or if it and the catalog are copies from
// different times. Reading it would then give wrong answers.
pub fn Shard.is_in_step(self, region: Region, committed: Int) -> Bool {
  (@region is none or @region == region)
    and (committed == @settled_write or committed == @staged_write)
}

// What a reader finds in a cell, while the catalog has `committed` for this region.
pub spec fn Shard.cell(self, committed: Int, address: Address) -> Value {
  staged = if committed == @staged_write { @staged.row(address) } else { none }
  staged else @settled.row(address) else :missing
}

// The value that the last of these puts to a cell gives it, if there is one.
pub spec fn last_put(puts: [Put], address: Address) -> Value? {
  put = puts.last() else return none
  if put.address == address { put.value } else { last_put(puts[..puts.size - 1], address) }
}

pub fn Shard.get(self, committed: Int, address: Address) -> Value {
  claim result == @cell(committed, address)

  if committed == @staged_write and @staged.get(address) is some(value) { return value }
  @settled.get(address) else :missing
}

// Stages a part, in place of any earlier write that was never committed.
pub fn Shard.stage(edit self, part: Part) {
  // Until the write is committed, readers find none of it, and all that they found before.
  claim every address: Address {
    @cell(part.committed, address) == (old self).cell(part.committed, address)
  }

  // Once it's committed, they find all of it, and nothing of an earlier write that never was.
  claim if succeeds {
    so_far = if part.continues { part.write } else { part.committed }
    every address: Address {
      @cell(part.write, address)
        == (last_put(part.puts, address) else (old self).cell(so_far, address))
    }
  }

  // The server can start again either way.
  claim if succeeds {
    @is_in_step(part.region, part.committed) and @is_in_step(part.region, part.write)
  }

  claim succeeds
    == ((old self).is_in_step(part.region, part.committed)
      and if part.continues {
        part.write == old @staged_write
      } else {
        part.write > old @staged_write
      })

  claim if fails { identical(self, old self) }

  is_next = if part.continues { part.write == @staged_write } else { part.write > @staged_write }
  if not is_next or not @is_in_step(part.region, part.committed) {
    fail error.other("write {part.write} is out of step with a region's folder")
  }

  @settle(part.committed)
  @region = part.region
  if not part.continues { @staged.clear() }
  for put in part.puts { @staged.put(put.address, put.value) }

  @staged_write = part.write
}

// Moves up to `most` of the staged cells in among the others, if they're those of the committed
// write.
pub fn Shard.settle(edit self, committed: Int, most: Int = Int.max_value()) {
  // No reader can tell whether it has happened.
  claim every address: Address {
    @cell(committed, address) == (old self).cell(committed, address)
  }

  claim every region: Region {
    @is_in_step(region, committed) == (old self).is_in_step(region, committed)
  }

  // An order that comes late, or after a write that wasn't committed, changes nothing.
  claim if committed != old @staged_write { identical(self, old self) }

  // Otherwise a catalog from before this write no longer fits, since it would find some of the
  // cells.
  claim if committed == old @staged_write { @settled_write == committed }
  claim if committed == old @staged_write and most >= (old self).unsettled(committed) {
    every address: Address { @staged.row(address) is none }
  }

  if committed != @staged_write { return }
  moves_all = most >= @staged.size()
  for (address, value) in @staged.all().limit(most).to_list() {
    if value is :missing { @settled.remove(address) } else { @settled.put(address, value) }
    if not moves_all { @staged.remove(address) }
  }

  if moves_all { @staged.clear() }  // This saves looking up each cell.
  @settled_write = committed
}

// How many cells are left for `settle` to move.
pub fn Shard.unsettled(self, committed: Int) -> Size {
  if committed == @staged_write { @staged.size() } else { 0 }
}
