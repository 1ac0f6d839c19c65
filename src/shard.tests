import ./cells
import ./schema { Field }

type Id = a | b | c
type Ending = abandoned | committed | partly_settled | settled
data Write { puts: List<(Id, Bool?)>, later_batches: List<List<(Id, Bool?)>>, ending: Ending }

fn address(id: Id) -> Address { cells.in_record("batch", "scrapped", id.name) }

fn as_value(truth: Bool?) -> Value { :boolean(truth else return :missing) }

fn part_for(region: Region, write: Int, committed: Int, puts: [(Id, Bool?)] = []) -> Part {
  field = Field { kind: :boolean, kept_in: region, read_in: [region] }
  Part {
    region,
    write,
    committed,
    puts: puts.map(((id, truth)) => cells.put(field, address(id), as_value(truth))),
  }
}

test "a folder shows exactly the committed writes, wherever each one stopped" (
  writes: List<Write>,
) {
  var shard = Shard {}, committed = 0, model = Map<Id, Value>()
  for index, write in writes {
    shard.stage(part_for("de", index + 1, committed, write.puts))
    for batch in write.later_batches {
      shard.stage(Part { ..part_for("de", index + 1, committed, batch), continues: true })
    }

    if write.ending is not :abandoned {
      committed = index + 1
      for (id, truth) in write.puts + write.later_batches.flat_map(batch => batch) {
        model[id] = as_value(truth)
      }
    }

    if write.ending is :abandoned | :partly_settled { shard.settle(committed, most: 1) }
    if write.ending is :abandoned | :settled { shard.settle(committed) }
    expect shard.is_in_step("de", committed)
    for id in Id.all {
      expect shard.get(committed, address(id)) == (model.get(id) else :missing)
    }
  }
}

test "a folder refuses a late write, another region's, and one that follows a write it lacks" {
  var shard = Shard {}
  shard.stage(part_for("de", write: 5, committed: 0))
  expect shard.stage(part_for("de", write: 4, committed: 0)) fails _
  expect shard.stage(part_for("fr", write: 6, committed: 5)) fails _
  expect shard.stage(part_for("de", write: 7, committed: 6)) fails _
}

test "a batch only continues the write that's staged" {
  var shard = Shard {}
  shard.stage(part_for("de", write: 5, committed: 0))
  expect shard.stage(Part { ..part_for("de", each(4, 6), 0), continues: true }) fails _
}

test "an emptied cell takes no row" {
  var shard = Shard {}
  shard.stage(part_for("de", 1, 0, [(:a, true)]))
  shard.stage(part_for("de", 2, 1, [(:a, none)]))
  shard.settle(2)
  expect shard.settled.size() == 0 and shard.staged.size() == 0
}
