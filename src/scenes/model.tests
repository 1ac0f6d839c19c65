// Sends made-up deployments through the routes, and compares the results with a single store's. The
// proofs start from what's saved, so this covers the way there and back.
import json
import random { Rng }
import server/scenarios { TestClient, power_loss, start }
import ../calendar
import ../examples { Example, Feature, any_example, each_mix_of, id_at, mixes, regions, value_for }
import ../names { Region }
import ../real_run
import ../schema { Field, RecordType }
import ../single_store
import ./helpers/company { admin, hire, with_server }

with scenarios

pub fn as_json(reference: Str, small: Int?) -> json.Tree {
  if reference.cut(':').1 is some(sort) and small is some(day) {
    return :text(calendar.label(day, sort))
  }

  value_for(reference, small).to_json()
}

// Each field is written from its own region, so every record takes several writes. The allowances
// come last, since they'd stop those from filling in a record's `by`.
pub fn save_example(example: Example, clerks: Map<Region, TestClient>) {
  for name, record_type in example.types { define(name, RecordType { ..record_type, totals: [] }) }
  for region, clerk in clerks { save_records(example, region, clerk) }
  for name, record_type in example.types { define(name, record_type) }
}

fn define(name: Str, record_type: RecordType) {
  expect admin().put("/types/{name}", json.encode(record_type)).status() == 200
}

fn save_records(example: Example, from: Region, clerk: TestClient) {
  for type_name, records in example.records {
    own = example.types[type_name].fields.filter((_, field) => field.kept_in == from)
    if own.is_empty() { continue }

    var sent = List<json.RawJson>()
    for position, record in records {
      var fields = json.object()
      for name, _ in own { fields = fields.put(name, as_json(name, record[name])) }

      // The first entry adds the record, which nulls alone wouldn't.
      for given in [json.object(), fields] {
        sent.push(raw(json.object().put("id", id_at(position)).object("fields", given).finish()))
      }
    }

    body = json.object().put("records", sent).finish()
    expect clerk.post("/types/{type_name}/records", body).status() == 200
  }
}

fn raw(text: Str) -> json.RawJson { json.decode<json.RawJson>(text) }

fn save_report(example: Example, analyst: TestClient) {
  asked = example.report
  filters = List.filled_by(asked.filters.size, at => {
    filter = asked.filters[at]
    value = as_json(filter.field, example.constants[at])
    raw(json.object().put("field", filter.field).put("op", filter.op).put("value", value).finish())
  })

  body = json.object()
    .put("from", asked.from)
    .put("join", asked.joins)
    .put("where", filters)
    .put("columns", asked.columns)
    .finish()
  expect analyst.put("/reports/r", body).status() == 204
}

fn expected_rows(example: Example) -> Text {
  columns = example.report.columns
  json.encode_deep(single_store.rows(example).map(row => {
    List.filled_by(row.size, at => as_json(columns[at].field else "n", row[at]))
  }))
}

// Another example, whose fields are kept in the same regions as `earlier`'s.
fn next_example(edit rng: Rng, earlier: Example, features: [Feature]) -> Example {
  var next = any_example(edit rng, features)
  for type_name, edit record_type in next.types {
    for name, field in earlier.types[type_name].fields {
      var read_in = copy record_type.fields[name].read_in
      read_in.push_unique(field.kept_in)
      record_type.fields[name] = Field { ..field, read_in }
    }
  }

  next
}

// Replaces the types, records and report twenty times, and returns how many results it compared.
fn compare_through_routes(seed: u64, features: [Feature]) -> Int {
  var rng = random.new(seed), compared = 0
  var example = any_example(edit rng, features)
  clerks = Map.of(regions, region => (region, hire(region, "clerk")))
  analysts = Map.of(regions, region => (region, hire(region, "analyst")))
  for round in 0..20 {
    save_example(example, clerks)
    save_report(example, analysts["de"])
    if round % 7 == 3 {
      power_loss()
      start([])
    }

    for region, analyst in analysts {
      reply = analyst.get("/reports/r/results")
      (code, field) = match real_run.answer(example, region) {
        :restricted(field) => ("restricted", field)
        :group_too_small(field) => ("group_too_small", field)
        :rows => {
          expect reply.json_at("rows") == expected_rows(example)
          compared += 1
          continue
        }
      }

      expect reply.status() == 403
        and reply.text_at("error") == code
        and reply.text_at("field") == field
    }

    next = next_example(edit rng, example, features)
    for name, records in example.records {
      for position in next.records[name].size..records.size {
        expect admin().delete("/types/{name}/records/{id_at(position)}").status() == 204
      }
    }

    example = next
  }

  compared
}

test "the server gives a single store's rows, as its types, records and report change" {
  set_time_limit(120s)
  seed = each(0..8)
  features = each(mixes) + each_mix_of([:min_groups])
  with_server(() => expect compare_through_routes(u64(seed), features) >= 10)
}
