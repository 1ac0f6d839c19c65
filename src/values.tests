fn parsed(kind: Kind, text: Str) -> Value? {
  from_json(kind, json.Tree.read_json(text) else panic("the test sends JSON"))
}

fn echoed(kind: Kind, text: Str) -> Text? { parsed(kind, text)?.to_json().json() }

test "a value comes back as it was sent" {
  number = each("0", "100", "-0.0001", "12.5", "922337203685477.5807", "-922337203685477.5807")
  expect echoed(:number, number) == number
  expect echoed(:number, "1.50e2") == "150"
  expect echoed(:date, `"2028-02-29"`) == `"2028-02-29"`
  expect echoed(:text, `"Größe \"7\""`) == `"Größe \"7\""`
  expect echoed(:boolean, "false") == "false"
  expect echoed(each(Kind.all), "null") == "null"
}

test "any number reads back" (units: Int) {
  value: Value = :number(units)
  expect from_json(:number, value.to_json()) == value
}

test "a value of another kind is refused, and nothing is rounded" {
  expect parsed(:number, each("0.00001", "1e15", `"1"`, "true", "[]")) is none
  expect parsed(:date, `"2027-02-29"`) is none
  expect parsed(:boolean, "1") is none
  expect parsed(:text, "1") is none
  expect parsed(:text, json.quote("a".repeat(4_000))) is not none
  expect parsed(:text, json.quote("a".repeat(4_001))) is none
}

test "a total can be larger than any one value" {
  expect digits(i128.min_value()) == "-17014118346046923173168730371588410.5728"
}

test "values sort by what they mean, with a missing one first" {
  (kind, texts) = each(
    (Kind.number, ["null", "-10", "9", "10"]),
    (Kind.date, ["null", `"1969-12-31"`, `"2027-01-31"`, `"2027-02-01"`]),
    (Kind.text, ["null", `""`, `"Z"`, `"a"`]),
  )
  sorted = texts.map(text => parsed(kind, text) else panic("it's of that kind"))
  for i in 1..sorted.size { expect sorted[i - 1].sort_key() < sorted[i].sort_key() }
}

test "a date's period is written, and read back, as its label" {
  date = parsed(:date, `"2027-01-01"`) else panic("it's a date")
  (period, label) = each((Period.week, "2026-W53"), (Period.quarter, "2027-Q1"))
  expect date.rounded_to(period).to_json() == :text(label)
  expect period_from_json(period, :text(label)) == date.rounded_to(period)
  expect period_from_json(period, date.to_json()) is none
  expect period_from_json(period, :null) == Value.missing.rounded_to(period)
  expect date.rounded_to(none) == date
}
