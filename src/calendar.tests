// The days that made-up records can have, with their periods copied from a calendar. The models use
// this, so it shares no code with periods.stet.

// A day is counted from 2027-01-02.
data Day { day: Int, date: Text, labels: List<Text> }

const sorts: List<Text> = ["week", "month", "quarter", "year"]

const calendar: List<Day> = [
  Day { day: -33, date: "2026-11-30", labels: ["2026-W49", "2026-11", "2026-Q4", "2026"] },
  Day { day: -2, date: "2026-12-31", labels: ["2026-W53", "2026-12", "2026-Q4", "2026"] },
  Day { day: -1, date: "2027-01-01", labels: ["2026-W53", "2027-01", "2027-Q1", "2027"] },
  Day { day: 0, date: "2027-01-02", labels: ["2026-W53", "2027-01", "2027-Q1", "2027"] },
  Day { day: 2, date: "2027-01-04", labels: ["2027-W01", "2027-01", "2027-Q1", "2027"] },
  Day { day: 3, date: "2027-01-05", labels: ["2027-W01", "2027-01", "2027-Q1", "2027"] },
  Day { day: 30, date: "2027-02-01", labels: ["2027-W05", "2027-02", "2027-Q1", "2027"] },
  Day { day: 89, date: "2027-04-01", labels: ["2027-W13", "2027-04", "2027-Q2", "2027"] },
]

pub const days: List<Int> = calendar.map(each => each.day)

pub fn day_of(date: Str) -> Int? { calendar.first_where(each => each.date == date)?.day }

pub fn label(day: Int, sort: Str) -> Text {
  found = calendar.first_where(each => each.day == day) else panic("the day is in the calendar")
  found.labels[sorts.find(sort) else panic("it's a sort of period")]
}

// What a reference such as a.d:month makes of its field's value. A period stands for the first of
// its days here.
pub fn seen_as(reference: Str, value: Int?) -> Int? {
  sort = reference.cut(':').1 else return value
  wanted = label(try value, sort)
  try days.first_where(day => label(day, sort) == wanted)
}

// What an entry of an allowance's `by` covers. The only date is d.
pub fn covered_by(named: Str) -> List<Text> {
  match named {
    "d" => ["d", "d:week", "d:month", "d:quarter", "d:year"]
    "d:month" => ["d:month", "d:quarter", "d:year"]
    "d:quarter" => ["d:quarter", "d:year"]
    else => [named]
  }
}
