// Reports, and the plan for each: which tables are totaled, and what each one is joined to.
import ./blocks { Block }
import ./calendars { Ties, are_linked }
import ./conditions { Condition, PeriodFilter }
import ./fields { Field }
import ./lines { first_repeated }
import ./metrics { Metric, Metrics }
import ./periods { Period }
import ./problems { Problem }
import ./requests { Breakdown, Request, bare_period, looks_back, total_flag }
import ./routes { Routes }
import ./sources { Source, is_needed, is_of_column, known_date, plan_sources }
import ./tables { Tables }
import ./totals { Total }

// Whether no filter or breakdown is of a column that a link matches with the total's date.
spec fn avoids_matches(
  total: Total,
  breakdowns: [Breakdown],
  conditions: [Condition],
  routes: Routes,
) -> Bool {
  total.date is some(date)
    and (every condition in conditions { not are_linked(condition.field, date.field, routes) })
    and every breakdown in breakdowns {
      not (breakdown.grouping is :column(field) and are_linked(field, date.field, routes))
    }
}

// Whether a report with these lines may use the total. Periods are declared longest first.
spec fn is_allowed(
  total: Total,
  breakdowns: [Breakdown],
  conditions: [Condition],
  period_filters: [PeriodFilter],
) -> Bool {
  earlier = total.earlier else return true
  total.date is some(date)
    and (any breakdown in breakdowns {
      breakdown.grouping is :bare(period)
        and (period is not :day or earlier.kind is :running)
        and every filter in period_filters { Int(filter.period) <= Int(period) }
    })
    and (every breakdown in breakdowns {
      not (breakdown.grouping is :column(field) and is_of_column(field, date.field))
    })
    and every condition in conditions { not is_of_column(condition.field, date.field) }
}

pub type Report {
  pub readonly name: Text,
  pub readonly about: Text,
  pub readonly metrics: List<Frozen<Metric>>,
  pub readonly breakdowns: List<Breakdown>,
  conditions: List<Condition>,
  period_filters: List<PeriodFilter>,
  pub readonly sources: List<Source>,
  pub readonly has_total_row: Bool,
}
  claim every source in @sources { source.applies(@breakdowns, @conditions) }
  // Bare filters apply to every source's rows, or to none if the report looks back.
  claim if any metric in @metrics {
    any total in metric.totals { total.earlier is not none }
  } {
    every source in @sources { source.date_filters.size == 0 }
  } else {
    every source in @sources { source.applies_to_date(@period_filters) }
  }
  // Dates play no part in a report that has no bare period.
  claim every source in @sources {
    (source.date is not none)
      == (@period_filters.size > 0
        or any breakdown in @breakdowns { breakdown.grouping is :bare(_) })
  }
  // No table is totaled twice by one date, and the totals taken are just those that are needed.
  claim @sources.all_distinct(source => source.key())
  claim every metric in @metrics {
    every total in metric.totals {
      any source in @sources { source.takes(total) }
    }
  }
  claim every source in @sources {
    source.totals.size > 0 and every total in source.totals { is_needed(total, @metrics) }
  }
  claim @breakdowns.count(breakdown => breakdown.grouping is :bare(_)) <= 1
  claim every metric in @metrics {
    every total in metric.totals { is_allowed(total, @breakdowns, @conditions, @period_filters) }
  }
  // Looking back never finds that the earlier rows have been filtered out for their date.
  claim every source in @sources {
    every total in source.totals { total.earlier is none or source.keeps_every_period(total) }
  }
  claim every source in @sources {
    every total in source.totals {
      total.earlier is none or source.avoids_calendars(total, @breakdowns)
    }
  }
  claim if @has_total_row { can_tell_total_row(@metrics, @breakdowns) }

// Whether a total row would differ from the report's other rows, by a column that's only for that.
spec fn can_tell_total_row(metrics: [Frozen<Metric>], breakdowns: [Breakdown]) -> Bool {
  breakdowns.size > 0
    and (every metric in metrics { metric.name != "is_total" })
    and every breakdown in breakdowns { breakdown.name != "is_total" }
}

// The periods of a report that looks back. `column` is the name of its bare `by`, and `filters`
// only choose which periods are listed.
pub data Timeline { column: Text, period: Period, filters: List<PeriodFilter> }

// Returns the last period that the filters allow, whether or not it has any row.
pub fn Timeline.last_allowed(self) -> Text? {
  conditions.last_allowed_day(@filters).map(day => @period.around(day))
}

pub fn Report.timeline(self) -> Timeline? {
  if not looks_back(@metrics) { return none }
  for breakdown in @breakdowns {
    if breakdown.grouping is :bare(period) {
      return Timeline { column: breakdown.name, period, filters: @period_filters }
    }
  }

  panic("a report that looks back is refused if it has no bare `by`")
}

pub fn read(block: Block, known_tables: Tables, routes: Routes, known_metrics: Metrics) -> Report {
  claim if succeeds {
    every source in result.sources {
      source.takes_chosen_paths(result.breakdowns, result.conditions, routes)
    }
  }

  claim if succeeds {
    every metric in result.metrics {
      every total in metric.totals {
        total.earlier is none or avoids_matches(total, result.breakdowns, result.conditions, routes)
      }
    }
  }

  request = requests.read(block, known_tables, routes, known_metrics)
  if request.metrics.is_empty() { fail block.head.problem("a report needs a `show` line") }
  if request.breakdowns.filter(breakdown => breakdown.grouping is :bare(_)) is [_, second, ..] {
    fail second.place.problem("a report can have only one `by` with a bare period")
  }

  if request.has_total_row { refuse_total_row(request) }
  refuse_repeated_columns(request)
  refuse_look_backs(request, routes)
  sources = plan_sources(request, routes)
  for source in sources { refuse_calendars(source, request, routes) }
  Report {
    name: block.name,
    about: block.about,
    metrics: request.metrics,
    breakdowns: request.breakdowns,
    conditions: request.conditions,
    period_filters: request.period_filters,
    sources,
    has_total_row: request.has_total_row,
  }
}

fn refuse_total_row(request: Request) {
  claim succeeds == can_tell_total_row(request.metrics, request.breakdowns)

  if request.breakdowns.is_empty() {
    fail request.place.problem("`total` needs a `by` line. With none, the only row is the total")
  }

  clash = "`total` adds a column named {total_flag}"
  if request.metrics.any(metric => metric.name == total_flag) {
    fail request.place.problem("{clash}, so this report can't show a metric of that name")
  }

  if request.breakdowns.first_where(breakdown => breakdown.name == total_flag) is some(named) {
    fail named.place.problem("{clash}. Choose another name with `as`")
  }
}

fn refuse_repeated_columns(request: Request) {
  shown = request.metrics.map(metric => metric.name)
  if first_repeated(shown) is some(name) { fail request.place.problem("{name} is shown twice") }

  // A total is a column inside the query, even if it isn't shown.
  var taken = Set.of(shown)
  for metric in request.metrics {
    taken.extend(metric.totals.map(total => total.current().name))
  }

  for breakdown in request.breakdowns {
    if taken.has(breakdown.name) {
      fail breakdown.place.problem(
        "this report already uses the name {breakdown.name}. Choose another with `as`"
      )
    }

    taken.add(breakdown.name)
  }
}

fn refuse_look_backs(request: Request, routes: Routes) {
  claim if succeeds {
    every metric in request.metrics {
      every total in metric.totals {
        is_allowed(total, request.breakdowns, request.conditions, request.period_filters)
      }
    }
  }

  claim if succeeds {
    every metric in request.metrics {
      every total in metric.totals {
        total.earlier is none
          or avoids_matches(total, request.breakdowns, request.conditions, routes)
      }
    }
  }

  for metric in request.metrics {
    for total in metric.totals {
      if why_not_look_back(total, request, routes) is some(reason) {
        fail look_back_problem(request, metric.name, reason)
      }
    }
  }
}

fn why_not_look_back(total: Total, request: Request, routes: Routes) -> Text? {
  claim if result is none {
    is_allowed(total, request.breakdowns, request.conditions, request.period_filters)
  }

  claim if result is none and total.earlier is not none {
    avoids_matches(total, request.breakdowns, request.conditions, routes)
  }

  earlier = try total.earlier
  period =
    bare_period(request.breakdowns) else return "the report needs a bare period, such as `by month`"
  if period is :day and earlier.kind is not :running {
    return "the report can't go by day, which `{earlier.kind.name}` doesn't support"
  }

  if request.period_filters.first_where(filter => filter.period.is_shorter_than(period))
      is some(shorter) {
    return "a filter on a bare {shorter.period.name} can't choose which {period.name}s are listed"
  }

  ties = Ties(known_date(total.date), routes)
  for condition in request.conditions {
    if ties.has_column(condition.field.column_name()) { return why_not_use(condition.field, total) }
  }

  for breakdown in request.breakdowns {
    if breakdown.grouping is :column(field) and ties.has_column(field.column_name()) {
      return why_not_use(field, total)
    }
  }

  none
}

// What a total reaches through its date depends on its paths, so this comes after those are chosen.
fn refuse_calendars(source: Source, request: Request, routes: Routes) {
  claim if succeeds {
    every total in source.totals {
      total.earlier is none or source.avoids_calendars(total, request.breakdowns)
    }
  }

  total = source.totals.first_where(total => total.earlier is not none) else return
  ties = Ties(known_date(source.date), routes)
  user = request.metrics.first_where(metric => metric.totals.has(total))
    else panic("a source takes only the totals that are needed")
  for filter in source.filters {
    if ties.has_link_to(filter.joined) {
      fail look_back_problem(request, user.name, why_not_use(filter.joined.field, total))
    }
  }

  for at, group in source.groups {
    if request.breakdowns[at].grouping is :column(field) and ties.has_link_to(group) {
      fail look_back_problem(request, user.name, why_not_use(field, total))
    }
  }
}

fn look_back_problem(request: Request, metric: Str, reason: Str) -> Problem {
  request.place.problem("{metric} looks back, so {reason}")
}

fn why_not_use(field: Field, total: Total) -> Text {
  date = known_date(total.date).field
  column = field.column_name()
  tie = if column == date.column_name() { "" } else { "{column}, since it's linked to " }
  "the report can't filter or break down by {tie}{date}, "
    + "which dates {total.current().metric_name()}. "
    + "That would lose the earlier rows. Use a bare period, as in `where year = 2027`"
}
