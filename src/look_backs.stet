// Looking back: the ways that a formula can use a metric's number for earlier periods.
import ./periods { Period }

// These words are for the dictionary. `when` says which rows count, and `listed` says where else a
// group of them is listed.
pub table LookBack | when: Str                        | listed: Str {
  previous         | "the calendar period just before, even if that had no rows" | "one period later"
  year_before      | "the same period a year earlier" | "a year later"
  running          | "this period and all before it"  | "in each later period that has any row"
}

// A look back at the metric or the total that `of` names.
pub data Earlier { kind: LookBack, of: Text }

// This is how it's written in a formula. The parentheses keep it apart from any metric's name.
pub Earlier is Shown {
  fn text(self) -> Text { "{@kind.name}({@of})" }
}

// Returns how far it looks back in a report by this period, or none if it goes back to the start.
pub fn LookBack.distance(self, period: Period) -> Period? {
  match self {
    :previous => period
    :year_before => :year
    :running => none
  }
}
