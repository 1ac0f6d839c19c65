// The catalog and every region's folder, as they were at one instant.
import ./catalog { Catalog }
import ./cells { Address }
import ./names { Region }
import ./regions
import ./schema { Field }
import ./shard { Shard }
import ./values { Value }

pub data Snapshot { catalog: Frozen<Catalog>, shards: Map<Region, Frozen<Shard>> }

// Neither call waits, and the server has one core, so no write can come between them.
pub fn now() -> Snapshot {
  Snapshot { catalog: catalog.database.state(), shards: regions.shards() }
}

// What one of a region's cells holds.
pub spec fn Snapshot.cell(self, region: Region, address: Address) -> Value {
  shard = @shards.get(region) else return :missing
  shard.cell(@catalog.committed_write(region), address)
}

// The committed cells of one region.
pub type Folder { shard: Frozen<Shard>, committed: Int }

pub spec fn Folder.cell(self, address: Address) -> Value { @shard.cell(@committed, address) }

pub fn Snapshot.folder(self, region: Region) -> Folder {
  claim every address: Address { result.cell(address) == @cell(region, address) }

  shard = @shards.get(region) else panic("every region that a type names was opened at the start")
  committed = @catalog.committed_write(region)
  if not shard.is_in_step(region, committed) { panic("a snapshot is of one instant") }
  Folder { shard, committed }
}

pub fn Folder.get(self, address: Address) -> Value {
  claim result == @cell(address)

  @shard.get(@committed, address)
}

// Returns a field's value for a caller in `reader`, or none if that region may not read it.
pub fn Snapshot.read_for(self, reader: Region, field: Field, address: Address) -> Value? {
  claim (result is not none) == field.read_in.has(reader)
  claim if result is some(value) { value == @cell(field.kept_in, address) }

  if field.read_in.has(reader) { @folder(field.kept_in).get(address) } else { none }
}
