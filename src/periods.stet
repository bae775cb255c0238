// Calendar periods, and the SQL that finds them. Each database has its own date functions, but they
// write dates as text alike, so this works on that text.
import time

// Periods of one kind are in the calendar's order when they're sorted as text.
pub table Period | example: Str {
  year           | "2027"
  quarter        | "2027-Q1"
  month          | "2027-01"
  day            | "2027-01-31"
}

// Writes the period that `date` is in. That's SQL for the text of an ISO date.
pub fn Period.write_around(self, date: Str) -> Text {
  if self is not :quarter { return "SUBSTR({date}, 1, {@example.size})" }
  month = "CAST(SUBSTR({date}, 6, 2) AS INTEGER)"
  "(SUBSTR({date}, 1, 4) || '-Q' || SUBSTR('111222333444', {month}, 1))"
}

// Whether the text names a period of this kind, just as a query would write it.
pub fn Period.is_named_by(self, text: Str) -> Bool {
  if self is :quarter {
    (year, quarter) = text.cut_text("-Q")
    return quarter is some("1" | "2" | "3" | "4") and Period.year.is_named_by(year)
  }

  first_day = text + "2027-01-01"[@example.size..]
  time.Date.parse(first_day) is some(date) and "{date}" == first_day
}
