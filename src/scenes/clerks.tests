// Clerks send made-up requests about made-up types, and these tests look at what each one changed.
import json { Json }
import random { Rng }
import server/scenarios { Reply, TestClient }
import ../calendar
import ../examples {
  Feature, any_example, any_value, each_mix_of, field_names, id_at, pick, regions,
}
import ../names { Name, Region }
import ../periods { Facet }
import ../schema { RecordType }
import ./helpers/company { hire, save, with_server }
import ./model { as_json, save_example }

with scenarios

// Each record's values, by its id and then by field.
type Records = Map<Text, Map<Text, json.Tree>>

data Listed { id: Text, fields: Map<Text, json.Tree> }
data Page is Json { records: List<Listed> }

// Between them, the regions may read every field.
fn all_records(clerks: Map<Region, TestClient>) -> Records {
  var records = Records()
  for _, clerk in clerks {
    for listed in json.decode<Page>(clerk.get("/types/a/records").body).records {
      for name, value in listed.fields { records.get_or_insert(listed.id, Map())[name] = value }
    }
  }

  records
}

fn value_in(records: Records, id: Str, name: Name) -> json.Tree {
  record = records.get(id) else return :null
  record[name]
}

type Asked = deletion | write(Map<Name, json.Tree>)

fn any_request(edit rng: Rng, features: [Feature]) -> Asked {
  if rng.below(4) == 0 { return :deletion }
  var fields = Map<Name, json.Tree>()
  for _ in 0..=rng.below(2) {
    name = pick(edit rng, field_names)
    fields[name] = as_json(name, any_value(edit rng, name, features))
  }

  :write(fields)
}

// One request about one record, and all of the records before and after it.
data Attempt {
  record_type: RecordType,
  from: Region,
  id: Text,
  asked: Asked,
  reply: Reply,
  before: Records,
  after: Records,
}

fn Attempt.hidden_fields(self) -> List<Name> {
  field_names.filter(name => not @record_type.fields[name].read_in.has(@from))
}

fn for_each_attempt(seed: Int, features: [Feature], judge: fn(Attempt)) {
  var rng = random.new(u64(seed))
  example = any_example(edit rng, features)
  clerks = Map.of(regions, region => (region, hire(region, "clerk")))
  save_example(example, clerks)

  var before = all_records(clerks)
  for _ in 0..30 {
    (from, id, asked) =
      (pick(edit rng, regions), id_at(rng.below(7)), any_request(edit rng, features))
    reply = match asked {
      :deletion => clerks[from].delete("/types/a/records/{id}")
      :write(fields) => save(clerks[from], id, json.encode_deep(fields), "a")
    }

    after = all_records(clerks)
    judge(Attempt { record_type: example.types["a"], from, id, asked, reply, before, after })
    before = after
  }
}

test "nothing that a clerk sends changes or erases a value that's hidden from their region" {
  set_time_limit(120s)
  (seed, features) = (each(0..40), each_mix_of([:periods]))
  with_server(() => for_each_attempt(seed, features, attempt => {
    for name in attempt.hidden_fields() {
      for id, record in attempt.before { expect value_in(attempt.after, id, name) == record[name] }
    }
  }))
}

test "a deletion is refused exactly when a field is hidden, whatever the record holds" {
  set_time_limit(120s)
  (seed, features) = (each(0..40), each_mix_of([:periods]))
  with_server(() => for_each_attempt(seed, features, attempt => {
    if attempt.asked is not :deletion { return }
    (hidden, reply) = (attempt.hidden_fields(), attempt.reply)
    if hidden.is_empty() {
      expect reply.status() == if attempt.before.has(attempt.id) { 204 } else { 404 }
      expect not attempt.after.has(attempt.id)
    } else {
      expect reply.status() == 403 and attempt.after == attempt.before
      expect hidden.any(name => reply.text_at("field") == "a.{name}")
    }
  }))
}

// The fields and periods that make the groups of a total which tells the clerk's region of a hidden
// field.
fn Attempt.grouping_facets(self) -> List<Facet> {
  hidden = @hidden_fields()
  @record_type.totals
    .filter(allowance => allowance.read_in.has(@from))
    .filter(
      allowance => (allowance.sum + allowance.by.map(facet => facet.name)).any(
        name => hidden.has(name)
      )
    )
    .flat_map(allowance => allowance.by)
}

fn seen_as(facet: Facet, value: json.Tree) -> json.Tree {
  if value is :text(date) and facet.period is not none {
    as_json(facet.text(), calendar.day_of(date))
  } else {
    value
  }
}

test "nothing that a clerk sends takes a record out of its group under their allowance" {
  set_time_limit(120s)
  (seed, features) = (each(0..40), each_mix_of([:periods]))
  with_server(() => for_each_attempt(seed, features, attempt => {
    for facet in attempt.grouping_facets() {
      for id, record in attempt.before {
        expect seen_as(facet, value_in(attempt.after, id, facet.name))
          == seen_as(facet, record[facet.name])
      }
    }
  }))
}

test "a write is saved in full, unless it has a hidden field, regroups or empties no record" {
  set_time_limit(120s)
  (seed, features) = (each(0..40), each_mix_of([:periods]))
  with_server(() => for_each_attempt(seed, features, attempt => {
    :write(fields) = attempt.asked else return
    (id, reply) = (attempt.id, attempt.reply)
    in_the_way = fields.keys().filter(name => {
      is_regrouped = attempt.before.has(id) and attempt.grouping_facets().any(facet => {
        facet.name == name
          and seen_as(facet, attempt.before[id][name]) != seen_as(facet, fields[name])
      })

      attempt.hidden_fields().has(name) or is_regrouped
    })

    if not in_the_way.is_empty() {
      expect reply.status() == 403 and attempt.after == attempt.before
      expect in_the_way.any(name => reply.text_at("field") == "a.{name}")
    } else if attempt.before.has(id) or fields.any((_, value) => value != :null) {
      expect reply.status() == 200
      for name, value in fields { expect attempt.after[id][name] == value }
    } else {
      expect reply.status() == 404 and attempt.after == attempt.before
    }
  }))
}
