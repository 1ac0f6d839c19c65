fn day(text: Str) -> Date { Date.parse(text) else panic("the test's dates are real") }

test "a date has a week, a month, a quarter and a year" {
  (date, labels) = each(
    ("2026-02-09", "2026-W07 2026-02 2026-Q1 2026"),
    ("2026-03-31", "2026-W14 2026-03 2026-Q1 2026"),
    ("2026-04-01", "2026-W14 2026-04 2026-Q2 2026"),
    ("2027-01-03", "2026-W53 2027-01 2027-Q1 2027"),
    ("2024-12-30", "2025-W01 2024-12 2024-Q4 2024"),
    ("1969-12-28", "1969-W52 1969-12 1969-Q4 1969"),
    ("0000-01-02", "-0001-W52 0000-01 0000-Q1 0000"),
    ("0000-01-03", "0000-W01 0000-01 0000-Q1 0000"),
    ("9999-12-31", "9999-W52 9999-12 9999-Q4 9999"),
  )
  expect Period.all.map(period => period.label(day(date))).join(" ") == labels
}

// The calendar repeats every 400 years, so this has every kind of year, and both of its ends.
test "each day is in the period of the day before or starts a later one, whose label reads back" {
  set_time_limit(120s)
  period = each(Period.all)
  (first, last) = each(("0000-01-01", "0401-12-31"), ("9998-01-01", "9999-12-31"))
  var start = period.start_of(day(first))
  var label = period.label(start)
  expect period.parse(label) == start
  for date in day(first).through(day(last)) {
    if period.label(date) != label {
      expect period.label(date) > label and period.parse(period.label(date)) == date
      start = date
      label = period.label(date)
    }

    expect period.start_of(date) == start
  }
}

test "only a real period of the right sort is read" {
  (period, texts) = each(
    (Period.week, "2027-W53 2026-W54 2026-W00 2026-W7 2026-w07 2026-07 9999-W53 -0001-W51"),
    (Period.month, "2026-13 2026-00 2026-1 2026-12-01 2026-Q1 2026-W07 2026 26-12 -0001-12"),
    (Period.quarter, "2026-Q0 2026-Q5 2026-Q01 2026-q1 2026-1 2026-03 2026-Q9223372036854775807"),
    (Period.year, "26 +2026 02026 10000 -0001 -0000 2026- 2026-01 9223372036854775807 ２０２６"),
  )
  for text in texts.split(' ') { expect period.parse(text) is none }
  expect period.parse(each("", "-", " 2026")) is none
}

test "a facet is read only as it's written" {
  text = each("made", "made:week", "made:month", "made:quarter", "made:year", "@id")
  expect facet_in(text)?.text() == text
  expect facet_in(each("", ":week", "made:", "made:day", "made:Week", "made:week:year")) is none
  expect facet_in(each("@", "@ID", "@ids", "@made", "made@id")) is none
}

test "one period covers another exactly when its days are never split between two of those" {
  (inner, outer) = (each(forms), each(forms))
  days = day("2026-01-01").through(day("2027-12-31"))
  expect covers(inner, outer)
    == days.chunks_by(date => inner?.start_of(date) else date).all(chunk => {
      chunk.all(
        date => (outer?.start_of(date) else date) == (outer?.start_of(chunk[0]) else chunk[0])
      )
    })
}
