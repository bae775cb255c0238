// Looking back: the ways that a formula can use a metric's number for earlier periods.
import ./periods { Period }

pub type LookBack = previous | year_before | running

// A look back at the metric or the total that `of` names.
pub data Earlier { kind: LookBack, of: Text }

// This is how it's written in a formula. The parentheses keep it apart from any metric's name.
pub Earlier is Shown {
  fn text(self) -> Text { "{@kind.name}({@of})" }
}

// Returns how far it looks back in a report by this period, or none if it goes back to the start.
pub fn LookBack.distance(self, period: Period) -> Period? {
  match self {
    :previous => period
    :year_before => :year
    :running => none
  }
}
