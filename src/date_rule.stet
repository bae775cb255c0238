// The rule that a look back can't use its date. A report that filtered or broke down by that date,
// or by what's tied to it, would lose the earlier rows.
//
// The rule has two halves. Some columns are ruled out by any path, which is known as soon as the
// report is read. Some links rule out all that's beyond them, which matters once paths are chosen.
import ./calendars { Ties, are_linked }
import ./conditions { Condition }
import ./fields { Field, JoinedField }
import ./paths { Edge }
import ./requests { Breakdown, Request }
import ./routes { Routes }
import ./sources { Source, is_of_column, known_date }
import ./tables { ColumnName }
import ./totals { Total }

// It has the ties of each date that's looked back by. Finding those goes through every link.
pub type DateRule { ties: List<Ties> }

pub fn DateRule.new() -> DateRule { DateRule { ties: [] } }

pub spec fn DateRule.has_seen(self, routes: Routes) -> Bool {
  every ties in @ties { ties.has_matches(routes) }
}

fn DateRule.add(edit self, date: JoinedField, routes: Routes) {
  claim if (old self).has_seen(routes) { @has_seen(routes) }

  if not @ties.any(ties => ties.date == date) { @ties.push(Ties(date, routes)) }
}

// Returns the rule for those of the totals that look back.
pub fn for_totals(totals: [Total], routes: Routes) -> DateRule {
  var rule = DateRule()
  for date in dates_looked_at(totals) { rule.add(date, routes) }
  rule
}

pub fn dates_looked_at(totals: [Total]) -> List<JoinedField> {
  totals.filter(total => total.earlier is not none).filter_map(total => total.date)
}

pub fn DateRule.rules_out(self, column: ColumnName) -> Bool {
  @ties.any(ties => ties.has_column(column))
}

// Returns each direction of the links that rule out all that's beyond them.
pub fn DateRule.closed_edges(self, routes: Routes) -> List<Edge> {
  @ties.flat_map(ties => ties.edges(routes))
}

fn DateRule.ties_of(self, date: JoinedField) -> read Ties {
  @ties.first_where(ties => ties.date == date) else panic("a date is added as it's first checked")
}

// Whether no filter or breakdown is of a column that a link matches with the total's date.
pub spec fn avoids_matches(
  total: Total,
  breakdowns: [Breakdown],
  conditions: [Condition],
  routes: Routes,
) -> Bool {
  total.date is some(date)
    and (every condition in conditions { not are_linked(condition.field, date.field, routes) })
    and every breakdown in breakdowns {
      not (breakdown.grouping is :column(field) and are_linked(field, date.field, routes))
    }
}

// Whether none is of the date's own column.
spec fn avoids_date(total: Total, breakdowns: [Breakdown], conditions: [Condition]) -> Bool {
  total.date is some(date)
    and (every condition in conditions { not is_of_column(condition.field, date.field) })
    and every breakdown in breakdowns {
      not (breakdown.grouping is :column(field) and is_of_column(field, date.field))
    }
}

// The first half, for a total that looks back. `metric` is the one to name.
pub fn DateRule.refuse_columns(
  edit self,
  total: Total,
  metric: Str,
  request: Request,
  routes: Routes,
) {
  proved require @has_seen(routes)

  claim @has_seen(routes)
  claim if succeeds { avoids_date(total, request.breakdowns, request.conditions) }
  claim if succeeds {
    avoids_matches(total, request.breakdowns, request.conditions, routes)
  }

  date = known_date(total.date)
  @add(date, routes)
  ties = @ties_of(date)
  for condition in request.conditions {
    if ties.has_column(condition.field.column_name()) {
      fail request.look_back_problem(metric, why_not_use(condition.field, total))
    }
  }

  for breakdown in request.breakdowns {
    if breakdown.grouping is :column(field) and ties.has_column(field.column_name()) {
      fail request.look_back_problem(metric, why_not_use(field, total))
    }
  }
}

// The second half. A source's totals share their date and their joins, so one answers for all.
pub fn DateRule.refuse_joins(self, source: Source, request: Request) {
  claim if succeeds {
    every total in source.totals {
      total.earlier is none or source.avoids_calendars(total, request.breakdowns)
    }
  }

  total = source.totals.first_where(total => total.earlier is not none) else return
  ties = @ties_of(known_date(source.date))
  user = request.metrics.first_where(metric => metric.totals.has(total))
    else panic("a source takes only the totals that are needed")
  for filter in source.filters {
    if ties.has_link_to(filter.joined) {
      fail request.look_back_problem(user.name, why_not_use(filter.joined.field, total))
    }
  }

  for at, group in source.groups {
    if request.breakdowns[at].grouping is :column(field) and ties.has_link_to(group) {
      fail request.look_back_problem(user.name, why_not_use(field, total))
    }
  }
}

fn why_not_use(field: Field, total: Total) -> Text {
  date = known_date(total.date).field
  column = field.column_name()
  tie = if column == date.column_name() { "" } else { "{column}, since it's linked to " }
  "the report can't filter or break down by {tie}{date}, "
    + "which dates {total.current().metric_name()}. "
    + "That would lose the earlier rows. Use a bare period, as in `where year = 2027`"
}
