// Keeps enough memory free to delete and to empty, since that's how people make room.
//
// The store lets data fill three quarters of the memory limit. That's too late, because it's also
// where the runtime starts to stop large requests, and just past it the store refuses every change.
import runtime
import ./problems

// The largest write takes about 34 MB, and the last one that adds data can leave a few more.
const bytes_for_a_write = 40 << 20

// The gap from two thirds to three quarters is there because rows can take more after an edit or a
// restart. A server that's too small for the largest write still holds some data.
fn share_for_data(limit: Int) -> Int { max(limit / 3 * 2 - bytes_for_a_write, limit / 4) }

// This is negative once the data is past its share.
fn bytes_left() -> Int? {
  limit = try runtime.read(:memory_limit)
  share_for_data(limit) - (try runtime.read(:memory_long_lived))
}

// Whether there was room when memory was measured. Get one just before a change, since a change
// can't ask the runtime, and `check` it inside. Only there is it known whether the request adds
// anything, and its other refusals, such as for a revoked key, have to come first.
pub type Room { is_left: Bool }

pub fn Room.check(self) {
  if not @is_left { fail problems.no_room() }
}

// The room for records, values and reports.
pub fn for_data() -> Room {
  left = bytes_left() else return unlimited
  Room { is_left: left > 0 }
}

// Keys and types may take a little more, so that an administrator can still hire a clerk.
pub fn for_administrators() -> Room {
  left = bytes_left() else return unlimited
  limit = runtime.read(:memory_limit) else return unlimited
  Room { is_left: left + limit / 32 > 0 }
}

const unlimited = Room { is_left: true }

// Readers hold a folder's last state, so a change to one row copies those that are packed with it.
const bytes_per_cell = 64 << 10
const smallest_batch = 256

// How many cells one change to a folder should have. Each takes a sync, so it's as many as fit.
pub fn batch_size() -> Int {
  claim result > 0

  left = bytes_left() else return smallest_batch
  max(left / bytes_per_cell, smallest_batch)
}
