// These break the catalog's rules on purpose. No route does, so nothing else would notice if a rule
// allowed too much.
import ./samples
import ./schema { Field }

fn is_allowed(make_edit: fn(edit Catalog)) -> Bool {
  var before = Catalog {}
  before.keys.put("k", Key { holder: "Kai", region: "us", role: :clerk })
  before.types.put("batch", batch())
  var after = copy before, tx = saved_state.fake_tx("ada", Moment.epoch())
  make_edit(edit after)
  saved_state.run_rules(before, after, edit tx)
  tx.broken_rule is none
}

fn batch() -> RecordType {
  samples.find_type("batch") else panic("it's one of the samples")
}

// Returns whether the alloy, which is a text that's kept in Germany, may be defined like this.
fn may_become(alloy: Field?) -> Bool {
  var changed = batch()
  if alloy is some(field) {
    changed.fields["alloy"] = field
  } else {
    _ = changed.fields.swap_remove("alloy")
  }

  is_allowed(state => state.types.put("batch", changed))
}

test "a key can be revoked, but not moved to another region" {
  expect is_allowed(state => state.keys.remove("k"))
  expect not is_allowed(state => state.keys.put("k", Key {
    holder: "Kai",
    region: "de",
    role: :clerk,
  }))
}

test "a field can gain readers, but can't be moved, dropped or given another kind" {
  expect may_become(Field { kind: :text, kept_in: "de", read_in: ["de", "us"] })
  expect not may_become(Field { kind: :text, kept_in: "us", read_in: ["de", "us"] })
  expect not may_become(Field { kind: :number, kept_in: "de", read_in: ["de"] })
  expect not may_become(none)
}

test "a write can't be committed once a later one has begun" {
  var state = Catalog {}
  (first, second) = (state.begin_write(Moment.epoch()), state.begin_write(Moment.epoch()))
  expect state.commit_write(first, ["de"]) fails e and e.status == 503
  state.commit_write(second, ["us"])
  expect state.committed_write("de") == 0 and state.committed_write("us") == second
}
