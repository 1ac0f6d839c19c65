// What a field holds, and how that's read from JSON, written to it and compared.
import json
import time
import ./periods { Period }
import ./schema { Kind }

// A number is exact, and counted in ten-thousandths. One that's sent in has to fit in an Amount,
// and the rest of the i128 is room for totals. No field holds a period, but a report makes one from
// a date, and a filter compares with one. It has only its first day.
pub type Value =
  | missing
  | boolean(Bool)
  | number(i128)
  | date(time.Date)
  | text(Text)
  | period(Period, time.Date)

type Amount = Decimal(4)
pub const units_in_one = 10_000

const max_text_bytes = 4_000

// A missing value is of every kind.
pub spec fn Value.is_of(self, kind: Kind) -> Bool {
  match self {
    :missing => true
    :boolean(_) => kind is :boolean
    :number(_) => kind is :number
    :date(_) => kind is :date
    :text(_) => kind is :text
    :period(_, _) => false
  }
}

// And it's of every sort of period.
pub spec fn Value.is_period(self, period: Period) -> Bool {
  self is :missing or (self is :period(sort, _) and sort == period)
}

pub spec fn are_comparable(a: Value, b: Value) -> Bool {
  (any kind in Kind.all { a.is_of(kind) and b.is_of(kind) })
    or any period in Period.all { a.is_period(period) and b.is_period(period) }
}

// The order of comparable values, by what they mean. It doesn't use `sort_key`, which it checks.
pub spec fn is_less(a: Value, b: Value) -> Bool {
  match (a, b) {
    (_, :missing) => false
    (:missing, _) => true
    (:boolean(x), :boolean(y)) => y and not x
    (:number(x), :number(y)) => x < y
    (:date(x), :date(y)) => x < y
    (:text(x), :text(y)) => x < y
    (:period(_, x), :period(_, y)) => x < y
    else => false
  }
}

// Returns none if what was sent isn't of this kind. A null is a missing value of any kind.
pub fn from_json(kind: Kind, sent: json.Tree) -> Value? {
  claim if result is some(value) { value.is_of(kind) and (value is :missing) == (sent is :null) }

  match (kind, sent) {
    (_, :null) => :missing
    (:boolean, :bool(truth)) => :boolean(truth)
    (:number, :number(number)) => :number((try Amount.read(number.source)).units)
    (:date, :text(text)) => :date(try time.Date.parse(text))
    (:text, :text(text)) if text.size <= max_text_bytes => :text(text)
    else => none
  }
}

// What `from_json` accepts, in words.
pub fn expected(kind: Kind) -> Text {
  match kind {
    :boolean => "true or false"
    :number => "a number of up to 4 decimal places, within 922 trillion of zero"
    :date => "a date such as 2027-01-31"
    :text => "a text of up to {max_text_bytes} bytes"
  }
}

// Returns none if what was sent is neither null nor a real period of this sort.
pub fn period_from_json(period: Period, sent: json.Tree) -> Value? {
  claim if result is some(value) {
    value.is_period(period) and (value is :missing) == (sent is :null)
  }

  match sent {
    :null => :missing
    :text(text) => :period(period, try period.parse(text))
    else => none
  }
}

// Turns a date into the period that it's in. With no period, a value stays as it is.
pub fn Value.rounded_to(take self, period: Period?) -> Value {
  sort = period else return self
  if self is :date(date) { :period(sort, sort.start_of(date)) } else { :missing }
}

// So a period says all there is to know about those that it covers.
pub proof fn covered_periods_agree(a: Value, b: Value, inner: Period?, outer: Period?) {
  claim if periods.covers(inner, outer) and a.rounded_to(inner) == b.rounded_to(inner) {
    a.rounded_to(outer) == b.rounded_to(outer)
  }
}

pub fn Value.to_json(self) -> json.Tree {
  match self {
    :missing => :null
    :boolean(truth) => :bool(truth)
    :number(units) => :number(json.Number.of(digits(units)) else panic("digits make a number"))
    :date(date) => :text("{date}")
    :text(text) => :text(text)
    :period(period, start) => :text(period.label(start))
  }
}

fn digits(units: i128) -> Text {
  sign = if units < 0 { "-" } else { "" }
  whole = (units / units_in_one).abs()
  fraction = Int(units % units_in_one).abs()
  "{sign}{whole}.{fraction.zero_pad(4)}".without_trailing_zeros()
}

// Orders the values of one kind, with a missing one first and text by its code points.
pub fn Value.sort_key(self) -> (Bool, i128, Str) {
  match self {
    :missing => (false, 0, "")
    :boolean(truth) => (true, if truth { 1 } else { 0 }, "")
    :number(units) => (true, units, "")
    :date(date) | :period(_, date) => (true, date.day_number(), "")
    :text(text) => (true, 0, text)
  }
}

pub proof fn sort_key_is_faithful(a: Value, b: Value) {
  require are_comparable(a, b)
  claim (a.sort_key() == b.sort_key()) == (a == b)
  claim (a.sort_key() < b.sort_key()) == is_less(a, b)
}

// Orders two rows of the same kinds by their first difference.
pub fn sorts_before(a: [Value], b: [Value]) -> Bool {
  claim if a.size == b.size and every at, value in a { are_comparable(value, b[at]) } {
    result == any at, value in a { a[..at] == b[..at] and is_less(value, b[at]) }
  }

  for at, value in a {
    if value != b[at] { return value.sort_key() < b[at].sort_key() }
  }

  false
}
