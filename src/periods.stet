// The weeks, months, quarters and years that a date falls in. Each is known by its first day.
import time { Date }
import ./names { Name }

// Weeks are those of ISO 8601, which start on Monday and belong to the year of their Thursday.
pub type Period = week | month | quarter | year

// What a report calls a record's id. No field can have this name.
pub const id_name = "@id"

pub type FacetName = Text where names.is_name(it) or it == id_name

// A field, one period of a date field, or a record's id. It's sent and saved as text, such as made,
// made:month or @id.
pub data Facet { name: FacetName, period: Period? = none }

pub Facet is Shown {
  fn text(self) -> Text {
    if @period is some(period) { "{@name}:{period.name}" } else { @name }
  }
}

pub Facet is FromText {
  misfit = "must be a field's name, which :week, :month, :quarter or :year may follow"
  fn read(text: Str) -> Facet? { facet_in(text) }
}

pub fn facet_in(text: Str) -> Facet? {
  // So a plain name, which is all that earlier builds saved, still reads as that field.
  claim if Name.of(text) is some(name) { result == Facet { name } }

  (before, after) = text.cut(':')
  name = try FacetName.of(before)
  word = after else return Facet { name }
  Facet { name, period: try Period.from_name(word) }
}

// All that a facet's `period` can be.
pub const forms: List<Period?> = [none, some(:week), some(:month), some(:quarter), some(:year)]

// Whether each `inner` lies within one `outer`. None stands for the date itself. A week can span
// two years.
pub table covers(inner: Period?, outer: Period?) -> Bool {
  none           | _                             => true
  some(:week)    | some(:week)                   => true
  some(:month)   | some(:month) or some(:quarter) or some(:year) => true
  some(:quarter) | some(:quarter) or some(:year) => true
  some(:year)    | some(:year)                   => true
  _              | _                             => false
}

pub fn Period.start_of(self, date: Date) -> Date {
  match self {
    :week => date.monday()
    :month => first_of(date, date.month)
    :quarter => first_of(date, date.month - (date.month - 1) % 3)
    :year => first_of(date, 1)
  }
}

fn first_of(date: Date, month: time.Month) -> Date { Date { year: date.year, month, day: 1 } }

// Weeks are counted from the Monday of day 0, which is a Thursday.
spec fn Period.has_both(self, a: Date, b: Date) -> Bool {
  match self {
    :week => (a.day_number() + 3).floor_div(7) == (b.day_number() + 3).floor_div(7)
    :month => a.year == b.year and a.month == b.month
    :quarter => a.year == b.year and (a.month - 1) / 3 == (b.month - 1) / 3
    :year => a.year == b.year
  }
}

// Two dates have the same start exactly when they're in one period, and starts are in time order.
pub proof fn starts_are_faithful(period: Period, a: Date, b: Date) {
  claim (period.start_of(a) == period.start_of(b)) == period.has_both(a, b)
  claim if a < b { period.start_of(a) <= period.start_of(b) }
}

// How the period that has this date is written.
pub fn Period.label(self, date: Date) -> Text {
  match self {
    :week => {
      (year, week) = date.iso_week()
      "{year_label(year)}-W{week.zero_pad(2)}"
    }
    :month => "{year_label(date.year)}-{date.month.zero_pad(2)}"
    :quarter => "{year_label(date.year)}-Q{(date.month + 2) / 3}"
    :year => year_label(date.year)
  }
}

// The first two days of the year 0 are in the last week of the year before.
fn year_label(year: Int) -> Text { "{if year < 0 { "-" } else { "" }}{year.abs().zero_pad(4)}" }

// Returns the start of the period that's written exactly like this, if there is one.
pub fn Period.parse(self, text: Str) -> Date? {
  start = @start_of(try @likely_date(text))
  if @label(start) == text { start } else { none }
}

// What `parse` accepts, in words.
pub fn Period.expected(self) -> Text {
  "a {@name} such as {@label(Date { year: 2027, month: 2, day: 15 })}"
}

// If `text` is a label, this is a date in its period.
fn Period.likely_date(self, text: Str) -> Date? {
  if text.starts_with("-") { return Date.of(0, 1, 1) }
  (before, after) = text.cut('-')
  year = try before.to_int()
  number = try u8.of(try (after else "1").trim_chars(markers).to_int())
  match self {
    :week => (try Date.of(year, 1, 4)).plus_days(7 * (Int(number) - 1))  // January 4 is in week 1.
    :month | :year => Date.of(year, number, 1)
    :quarter => Date.of(year, 3 * Int(number), 1)
  }
}

const markers = ascii_set("WQ")
