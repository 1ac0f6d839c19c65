// Defining, changing and deleting types.
import tasks
import server/scenarios { Reply, anonymous }
import ./helpers/company {
  admin, batch_type, define_batch, define_in_germany, hire, save, with_server,
}

with scenarios

test "an administrator defines a type, and anyone with a key can look it up" {
  with_server(() => {
    analyst = hire("us", "analyst")
    expect analyst.put("/types/batch", batch_type).status() == 403
    expect analyst.get("/types/batch").status() == 404

    define_batch()
    expect analyst.get("/types").body == `{"types":["batch"]}`
    expect analyst.get("/types/batch").json_at("fields.alloy")
      == `{"kind":"text","kept_in":"de","read_in":["de"]}`
    expect anonymous().get("/types/batch").status() == 401
  })
}

test "a definition that doesn't fit together is refused" {
  with_server(() => {
    mistakes = [
      (`"kept_in": "fr"`, `"kept_in": "us"`, "fields.hours"),
      (`, "read_in": ["fr"]`, "", "fields.hours.read_in"),
      (`["de", "fr"]`, `["de", "uk"]`, "read_in"),
      (`["us"]`, `["uk"]`, "read_in"),
      (`["cost", "hours"]`, `["alloy"]`, "totals[0].sum"),
      (`["cost", "hours"]`, `["price"]`, "totals[0].sum"),
      (`["plant", "scrapped"]`, `["line"]`, "totals[0].by"),
      (`["plant", "scrapped"]`, `["cost"]`, "totals[0].by"),
    ]
    for (right, wrong, field) in mistakes {
      refusal = admin().put("/types/batch", batch_type.replace(right, wrong))
      expect refusal.status() == 400 and refusal.text_at("field") == field
    }

    expect admin().put("/types/batch", `{"fields":{}}`).status() == 400
    expect admin().get("/types").int_at("types.size") == 0
  })
}

test "a field's readers can change, but not its name, kind or home" {
  with_server(() => {
    define_batch()
    changes = [
      (`"alloy"`, `"metal"`, "fields.alloy"),
      (`"date"`, `"text"`, "fields.made"),
      (`"kept_in": "fr", "read_in": ["fr"]`, `"kept_in": "de", "read_in": ["de"]`, "fields.hours"),
    ]
    for (was, now, field) in changes {
      refusal = admin().put("/types/batch", batch_type.replace(was, now))
      expect refusal.status() == 409 and refusal.text_at("field") == field
    }

    expect admin().put("/types/batch", batch_type.replace(`["de", "fr"]`, `["de"]`)).status() == 200
    expect admin().get("/types/batch").json_at("fields.scrapped.read_in") == `["de"]`
  })
}

fn define_with_min_group(sent: Str) -> Reply {
  admin().put("/types/batch", batch_type.replace(`"min_group": 1`, "\"min_group\": {sent}"))
}

test "an allowance's min_group is a whole number from 1 to a million, and 3 if it's left out" {
  with_server(() => {
    left_out = batch_type.replace(`"scrapped"],`, `"scrapped"]`).replace(`"min_group": 1`, "")
    expect admin().put("/types/batch", left_out).status() == 200
    for sent in ["0", "-1", "2.5", "1000001", `"3"`, "null"] {
      refusal = define_with_min_group(sent)
      expect refusal.status() == 400 and refusal.text_at("field") == "totals[0].min_group"
    }

    expect admin().get("/types/batch").int_at("totals.0.min_group") == 3
    for size in [1, 1_000_000] {
      expect define_with_min_group("{size}").status() == 200
      expect admin().get("/types/batch").int_at("totals.0.min_group") == size
    }
  })
}

test "a type has up to 200 fields" {
  with_server(() => {
    field_names = List.filled_by(201, n => "f{n}")
    refusal = define_in_germany("t", "text", field_names)
    expect refusal.status() == 400 and refusal.text_at("field") == "fields"
    expect define_in_germany("t", "text", field_names[..200]).status() == 200
  })
}

test "a type is only deleted while it has no records, even if one is being saved" {
  with_server(() => {
    define_batch()
    clerk = hire("de", "clerk")
    statuses = simulate(
      only: [],
      () => tasks.all(
        () => save(clerk, "b1", `{"alloy":"X-17"}`).status(),
        () => admin().delete("/types/batch").status(),
      ),
    )
    expect statuses is (200, 409) | (404, 204)
  })
}
