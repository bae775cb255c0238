// Refuses a report that asks for what can't be done. One that has no path is refused as its
// sources are planned.
import ./conditions { Condition, PeriodFilter }
import ./date_rule { DateRule, avoids_matches }
import ./lines { first_repeated }
import ./look_backs { LookBack }
import ./metrics { Metric }
import ./requests { Breakdown, Request, bare_period, total_flag }
import ./routes { Routes }
import ./sources { is_of_column }
import ./totals { Total }

// Whether a total row would differ from the report's other rows, by a column that's only for that.
pub spec fn can_tell_total_row(metrics: [Frozen<Metric>], breakdowns: [Breakdown]) -> Bool {
  breakdowns.size > 0
    and (every metric in metrics { metric.name != "is_total" })
    and every breakdown in breakdowns { breakdown.name != "is_total" }
}

// Checks the columns that the report would have, and its total row.
pub fn refuse_layout(request: Request) {
  claim if succeeds {
    request.breakdowns.count(breakdown => breakdown.grouping is :bare(_)) <= 1
  }

  claim if succeeds and request.has_total_row {
    can_tell_total_row(request.metrics, request.breakdowns)
  }

  if request.metrics.is_empty() { fail request.place.problem("a report needs a `show` line") }
  if request.breakdowns.filter(breakdown => breakdown.grouping is :bare(_)) is [_, second, ..] {
    fail second.place.problem("a report can have only one `by` with a bare period")
  }

  if request.has_total_row { refuse_total_row(request) }
  refuse_repeated_columns(request)
}

fn refuse_total_row(request: Request) {
  claim succeeds == can_tell_total_row(request.metrics, request.breakdowns)

  if request.breakdowns.is_empty() {
    fail request.place.problem("`total` needs a `by` line. With none, the only row is the total")
  }

  clash = "`total` adds a column named {total_flag}"
  if request.metrics.any(metric => metric.name == total_flag) {
    fail request.place.problem("{clash}, so this report can't show a metric of that name")
  }

  if request.breakdowns.first_where(breakdown => breakdown.name == total_flag) is some(named) {
    fail named.place.problem("{clash}. Choose another name with `as`")
  }
}

fn refuse_repeated_columns(request: Request) {
  shown = request.metrics.map(metric => metric.name)
  if first_repeated(shown) is some(name) { fail request.place.problem("{name} is shown twice") }

  // A total is a column inside the query, even if it isn't shown.
  var taken = Set.of(shown)
  for metric in request.metrics {
    taken.extend(metric.totals.map(total => total.current().name))
  }

  for breakdown in request.breakdowns {
    if taken.has(breakdown.name) {
      fail breakdown.place.problem(
        "this report already uses the name {breakdown.name}. Choose another with `as`"
      )
    }

    taken.add(breakdown.name)
  }
}

// Whether a report with these lines may use the total. Periods are declared longest first.
pub spec fn is_allowed(
  total: Total,
  breakdowns: [Breakdown],
  conditions: [Condition],
  period_filters: [PeriodFilter],
) -> Bool {
  earlier = total.earlier else return true
  total.date is some(date)
    and (any breakdown in breakdowns {
      breakdown.grouping is :bare(period)
        and (period is not :day or earlier.kind is :running)
        and every filter in period_filters { Int(filter.period) <= Int(period) }
    })
    and (every breakdown in breakdowns {
      not (breakdown.grouping is :column(field) and is_of_column(field, date.field))
    })
    and every condition in conditions { not is_of_column(condition.field, date.field) }
}

pub spec fn suits(total: Total, request: Request, routes: Routes) -> Bool {
  is_allowed(total, request.breakdowns, request.conditions, request.period_filters)
    and (total.earlier is none
      or avoids_matches(total, request.breakdowns, request.conditions, routes))
}

// Checks each total that looks back against the report's lines. Returns the rule for those totals'
// dates, which has more to check once the paths are chosen.
pub fn refuse_look_backs(request: Request, routes: Routes) -> DateRule {
  claim if succeeds {
    every metric in request.metrics {
      every total in metric.totals { suits(total, request, routes) }
    }
  }

  var rule = DateRule()
  for metric in request.metrics {
    for at, total in metric.totals {
      invariant every i in 0..at { suits(metric.totals[i], request, routes) }
      invariant rule.has_seen(routes)

      refuse_look_back(edit rule, total, metric.name, request, routes)
    }
  }

  rule
}

// `metric` is the one to name if the total can't look back in this report.
fn refuse_look_back(
  edit rule: DateRule,
  total: Total,
  metric: Str,
  request: Request,
  routes: Routes,
) {
  proved require rule.has_seen(routes)

  claim rule.has_seen(routes)
  claim if succeeds { suits(total, request, routes) }

  earlier = total.earlier else return
  if why_periods_dont_suit(earlier.kind, request) is some(reason) {
    fail request.look_back_problem(metric, reason)
  }

  rule.refuse_columns(total, metric, request, routes)
}

fn why_periods_dont_suit(kind: LookBack, request: Request) -> Text? {
  claim if result is none {
    any breakdown in request.breakdowns {
      breakdown.grouping is :bare(period)
        and (period is not :day or kind is :running)
        and every filter in request.period_filters { Int(filter.period) <= Int(period) }
    }
  }

  period =
    bare_period(request.breakdowns) else return "the report needs a bare period, such as `by month`"
  if period is :day and kind is not :running {
    return "the report can't go by day, which `{kind.name}` doesn't support"
  }

  shorter = try request.period_filters.first_where(filter => filter.period.is_shorter_than(period))
  "a filter on a bare {shorter.period.name} can't choose which {period.name}s are listed"
}
