// The catalog: what every region may know. It has a folder of its own, and never holds a field's
// value.
import error
import json { Json }
import server/saved_state { Tx }
import server/store
import ./names { Region }
import ./query { Query }
import ./report { Report }
import ./schema { RecordType }

// A clerk writes records, and an analyst defines and runs reports. Both may read records.
pub type Role = clerk | analyst

pub type Holder = Text where 1 <= it.size <= 200

// A key never changes, so a request that is under way can't find itself in another region.
pub data Key is Json { holder: Holder, region: Region, role: Role }

pub type Catalog {
  pub keys: store.Table<Text, Key> = store.Table(),  // By the token's hash, which is the key's id.
  pub types: store.Table<Text, RecordType> = store.Table(),
  pub records: store.Table<(Text, Text), Bool> = store.Table(),  // A set of types' names and ids.
  pub reports: store.Table<Text, Report> = store.Table(),

  // The number of the last write that each region had a part in (see shard.stet).
  committed_writes: store.Table<Text, Int> = store.Table(),
  writes_begun: Int = 0,  // The latest write's number, and not a count.
}

pub Catalog is store.Tables

pub fn Catalog.new() -> Catalog { Catalog {} }

pub const database = saved_state.Database<Catalog>.new()

// This can't fail for a saved report, since the types and fields that it uses can't be removed.
pub fn Catalog.resolve(self, defined: Report) -> Query {
  claim if succeeds { result.stands_for(defined) }
  claim if succeeds {
    every source in result.sources {
      @types.row(source.type_name) is some(record_type) and source.is_defined_by(record_type)
    }
  }

  query.resolve(defined, name => @types.get(name))
}

pub fn Catalog.committed_write(self, region: Region) -> Int {
  @committed_writes.get(region) else 0  // No write has this number.
}

// Returns the number of a new write. No earlier one can be committed after this. Numbers follow the
// clock, so that a restored catalog doesn't reuse those that a later backup of a folder may have.
pub fn Catalog.begin_write(edit self, now: Moment) -> Int {
  claim result > old @writes_begun
  claim identical(self, Catalog { ..old self, writes_begun: result })

  @writes_begun = max(@writes_begun + 1, now.micros())
  @writes_begun
}

pub fn Catalog.commit_write(edit self, write: Int, regions: [Region]) {
  claim succeeds == (write == old @writes_begun)
  claim identical(self, Catalog { ..old self, committed_writes: @committed_writes })
  claim every region: Region {
    @committed_write(region)
      == if succeeds and regions.has(region) { write } else { (old self).committed_write(region) }
  }

  if write != @writes_begun { fail error.unavailable("a later write has begun") }
  for region in regions { @committed_writes.put(region, write) }
}

pub fn Catalog.regions_in_use(self) -> Set<Region> {
  var regions = Set.of(@keys.all().values().map(key => key.region))
  for record_type in @types.all().values() { regions.add_all(record_type.regions()) }
  regions
}

pub Catalog is saved_state.Stored {
  fn rules(before: Catalog, after: Catalog, edit tx: Tx) {
    keys_are_fixed =
      after.keys.all_changes(before.keys, (_, was, now) => was is none or now is none)
    kept_keys_fixed = tx.keeps_rule("a key is never edited", keys_are_fixed)
    proved require kept_keys_fixed

    fields_stay = after.types.all_changes(before.types, (_, was, now) => {
      not (was is some(earlier)
        and now is some(later)
        and later.stranded_field(earlier) is not none)
    })

    kept_fields_stay = tx.keeps_rule("a field keeps its kind and its region", fields_stay)
    proved require kept_fields_stay
  }

  fn check_caller(self, user: saved_state.AppUser, _now: Moment) {
    hash = user.key_hash else return
    if not @keys.has(hash) { fail error.new(401, code: "key_revoked") }
  }
}
