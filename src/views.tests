import random
import ./examples { pick }
import ./shard { Part, Shard }

// `count` records, each with `width` texts of `size` bytes.
fn saved_records(count: Size, width: Size, size: Size) -> Snapshot {
  field = Field { kind: :text, kept_in: "de", read_in: ["de"] }
  fields = Map.of_pairs(List.filled_by(width, n => (Name(n.zero_pad(64)), field)))
  var listed = Catalog(), folder = Shard(), puts = List<cells.Put>()
  listed.types.put("a", RecordType { fields })
  for n in 0..count {
    id = n.zero_pad(4)
    listed.records.put(("a", id), true)
    if size == 0 { continue }
    for name, _ in fields {
      puts.push(cells.put(field, cells.in_record("a", name, id), :text("x".repeat(size))))
    }
  }

  write = listed.begin_write(Moment.epoch())
  listed.commit_write(write, ["de"])
  folder.stage(Part { region: "de", write, committed: 0, puts })
  Snapshot { catalog: Frozen.of(listed), shards: Map.of_pairs([("de", Frozen.of(folder))]) }
}

fn check_pages(seed: u64) {
  var rng = random.new(seed)
  (width, size) = (pick(edit rng, [1, 7, 200]), pick(edit rng, [0, 300, 4_000]))
  count = rng.below(min(8_000_000 / (width * (size + 64)), 1_200))
  (limit, reader) = (pick(edit rng, [3, 100, 1_000]), pick(edit rng, [Region("de"), "us"]))
  saved = saved_records(count, width, size)

  var ids = List<Text>(), from = ""
  loop {
    found = page(saved, "a", from, limit, reader)
    bytes = json.encode(found).size
    expect found.records.size <= limit and bytes < 3_500_000
    ids.append(found.records.map(shown => shown.id))
    from = found.next else break

    // Only a large page ends early.
    expect found.records.size == limit or bytes > 1_000_000
  }

  expect ids == List.filled_by(count, n => n.zero_pad(4))
}

test "whatever the records' sizes, each is on one page, and no page is over a few megabytes" {
  set_time_limit(120s)
  check_pages(u64(each(0..40)))
}

type Digit = Int where 0 <= it <= 9
type Damage = intact | other_type | last_id | cut_to(u8) | changed(u8, Char) | extended(Text)

test "a page goes on from where the last one ended or is refused, and never starts over" (
  last: Digit,
  deleted: List<Digit>,
  damage: Damage,
) {
  var saved = saved_records(11, 1, 0)
  saved.catalog.edit_value(listed => {
    listed.types.put("b", listed.types.get("a") else panic("it was just saved"))
    for n in 0..11 { listed.records.put(("b", n.zero_pad(4)), true) }
  })

  next = page(saved, if damage is :other_type { "b" } else { "a" }, "", last + 1, "de").next
    else panic("a record is left")
  from: Text = match damage {
    :intact | :other_type => next
    :last_id => last.zero_pad(4)
    :cut_to(size) => next.first_bytes(1 + Int(size) % next.size)
    :changed(at, char) => "{next[..Int(at) % next.size]}{char}{next[Int(at) % next.size + 1..]}"
    :extended(more) => next + more
  }

  saved.catalog.edit_value(listed => {
    for n in deleted { listed.records.remove(("a", n.zero_pad(4))) }
  })

  found = page(saved, "a", from, 100, "de") catch failure {
    expect failure.status == 400 and damage is not :intact
    return
  }

  left = List.filled_by(11, n => n).filter(n => n > last and not deleted.any(gone => gone == n))
  expect found.records.map(shown => shown.id) == left.map(n => n.zero_pad(4))
}
