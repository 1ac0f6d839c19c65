import ./samples { on_batches, plants }

test "fields are arranged by their source and their use, and listed once" {
  found = on_batches(
    ["plant.country", "sum(batch.cost)", "max(batch.plant)", "sum(batch.cost)", "count"],
    filters: ["plant.furnace", "batch.scrapped"],
    joins: plants,
  )
  [batch, plant] = found.sources else panic("there are two sources")
  expect batch.keys.map(key => key.name) == ["plant"]
    and batch.sums.map(sum => sum.name) == ["cost"]
  expect batch.extremes.map(extreme => extreme.name) == ["plant"]
  expect plant.keys.map(key => key.name) == ["name", "country"]
  expect batch.filters.map(filter => (filter.used.name, filter.position)) == [("scrapped", 1)]
  expect plant.links == [Link { at: 0, earlier: Slot { source: 0, at: 0 } }]

  first = Slot { source: 0, at: 0 }
  expect found.columns
    == [:value(Slot { source: 1, at: 1 }), :sum(first), :max(first), :sum(first), :count]
  expect found.has_totals and not on_batches(["batch.cost"]).has_totals
}

fn is_about(failure: error.Error, path: Str) -> Bool {
  failure.status == 400
    and failure.sentence() is some((_, details))
    and details.has(("field", path))
}

test "a mistake in a column or a filter is reported with its place" {
  expect on_batches([]) fails e and is_about(e, "columns")
  expect on_batches(["count", each("cost", "batch.price", "plant.name")]) fails e
    and is_about(e, "columns[1].field")
  expect on_batches([each("sum", "sum(batch.alloy)", "count(batch.cost)")]) fails e
    and is_about(e, "columns[0]")
  expect on_batches(["count"], ["batch."]) fails e and is_about(e, "where[0].field")
}

test "a mistake in a join is reported with its place" {
  (joins, path) = each(
    (`[{"type":"order","on":{"name":"batch.plant"}}]`, "join[0]"),
    (`[{"type":"batch","on":{"plant":"batch.plant"}}]`, "join[0]"),
    (`[{"type":"plant","on":{}}]`, "join[0].on"),
    (`[{"type":"plant","on":{"name":"batch.cost"}}]`, "join[0].on.name"),
    (`[{"type":"plant","on":{"name":"plant.country"}}]`, "join[0].on.name"),
  )
  expect on_batches(["count"], joins: joins) fails e and is_about(e, path)
}

fn joins_to_plants(count: Int) -> Text {
  joins = List.filled_by(
    count,
    n => "\{\"type\":\"plant\",\"as\":\"p{n}\",\"on\":\{\"name\":\"batch.plant\"}}",
  )
  "[{joins.join(",")}]"
}

test "a report has up to 7 joins, 50 filters and 50 columns" {
  (fifty, too_many) = (List.filled(50, "batch.plant"[..]), List.filled(51, "batch.plant"[..]))
  expect on_batches(fifty, fifty, joins_to_plants(7)) succeeds
  expect on_batches(fifty, fifty, joins_to_plants(8)) fails e and is_about(e, "join")
  expect on_batches(fifty, too_many) fails e and is_about(e, "where")
  expect on_batches(too_many) fails e and is_about(e, "columns")
}

test "a join's own field has to exist" {
  expect on_batches(["count"], joins: `[{"type":"plant","on":{"town":"batch.plant"}}]`) fails e
    and is_about(e, "join[0].on.town")
}
