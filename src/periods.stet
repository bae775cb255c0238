// Calendar periods, and the SQL that finds them. Each database has its own date functions, but they
// write dates as text alike, so this works on that text.
import time

// Periods of one kind are in the calendar's order when they're sorted as text. `last` is the last
// that can be written.
pub table Period | example: Str | last: Str    | max_days: Int {
  year           | "2027"       | "9999"       | 366
  quarter        | "2027-Q1"    | "9999-Q4"    | 92
  month          | "2027-01"    | "9999-12"    | 31
  day            | "2027-01-31" | "9999-12-31" | 1
}

pub fn Period.is_shorter_than(self, other: Period) -> Bool { @max_days < other.max_days }

// Writes the period that `date` is in. That's SQL for the text of an ISO date.
pub fn Period.write_around(self, date: Str) -> Text {
  if self is not :quarter { return "SUBSTR({date}, 1, {@example.size})" }
  month = "CAST(SUBSTR({date}, 6, 2) AS INTEGER)"
  "(SUBSTR({date}, 1, 4) || '-Q' || SUBSTR('111222333444', {month}, 1))"
}

// Writes the period that contains `inner`, which is SQL for one of this kind or a shorter one.
pub fn Period.write_containing(self, inner: Str, inner_kind: Period) -> Text {
  // A month or a day is the start of an ISO date, and a quarter starts with its year.
  if self == inner_kind { inner } else { @write_around(inner) }
}

// Writes the period that's one of these after `start`. A year may be added to any longer period
// than a day, and a quarter or a month only to its own kind. `start` has to be before `last`.
pub fn Period.write_after(self, start: Str) -> Text {
  year = write_next_number("SUBSTR({start}, 1, 4)", 4)
  (separator, first, last) = match self {
    :year => return "{year} || SUBSTR({start}, 5)"
    :quarter => ("-Q", "1", "4")
    :month => ("-", "01", "12")
    :day => panic("`previous` by day is refused")
  }

  number = "SUBSTR({start}, {5 + separator.size})"
  "CASE WHEN {number} = '{last}' THEN {year} || '{separator}{first}' "
    + "ELSE SUBSTR({start}, 1, 4) || '{separator}' || {write_next_number(number, first.size)} END"
}

// A 1 is put in front and then cut off, to keep the leading zeros.
fn write_next_number(digits: Str, width: Int) -> Text {
  "SUBSTR(CAST(CAST({digits} AS INTEGER) + {10.pow(width) + 1} AS VARCHAR), 2)"
}

// Whether the text names a period of this kind, just as a query would write it.
pub fn Period.is_named_by(self, text: Str) -> Bool { @first_day(text) is not none }

fn Period.first_day(self, text: Str) -> time.Date? {
  if self is :quarter {
    (year, quarter) = text.cut_text("-Q")
    quarters_before = try ["1", "2", "3", "4"].find_where(number => quarter == number)
    return (try Period.year.first_day(year)).plus_months(3 * quarters_before)
  }

  written = text + "2027-01-01"[@example.size..]
  date = try time.Date.parse(written)
  if "{date}" == written { date } else { none }
}

// Names the period that the date is in, as a query would.
pub fn Period.around(self, date: time.Date) -> Text {
  text = "{date}"
  if self is :quarter { "{text[..4]}-Q{(date.month + 2) / 3}" } else { text[..@example.size] }
}

// Returns the day before the named period and its own last day, but none beyond the calendar.
pub fn Period.edges(self, name: Str) -> List<time.Date> {
  first = @first_day(name) else panic("periods are checked as the definitions are read")
  next = match self {
    :year => first.plus_months(12)
    :quarter => first.plus_months(3)
    :month => first.plus_months(1)
    :day => first.plus_days(1)
  }

  [first, next].filter_map(start => start?.plus_days(-1))
}
