// Reports, and the plan for each: which tables are totaled, and what each one is joined to.
import ./blocks { Block }
import ./calendars { Ties, are_linked, column_of, is_looked_up_by }
import ./conditions { Condition, Filter, PeriodFilter }
import ./fields { Field, JoinedField }
import ./lines { first_repeated }
import ./look_backs { LookBack }
import ./metrics { Metric, Metrics }
import ./periods { Period }
import ./problems { Problem }
import ./requests {
  Breakdown, Request, bare_period, filters_for_rows, has_bare_period, looks_back, total_flag,
}
import ./routes { Routes }
import ./tables { Table, Tables }
import ./totals { Total }

// A table that's totaled on its own. If the report has a bare period, then that's of `date`, and
// the table has a source for each date that its totals go by.
pub type Source {
  pub readonly table: Frozen<Table>,
  pub readonly date: JoinedField?,
  pub readonly totals: List<Total>,
  pub readonly groups: List<JoinedField>,
  pub readonly filters: List<Filter>,
  pub readonly date_filters: List<Filter>,
}
  // It takes only its own table's totals, none twice, and none by another total's date.
  claim every total in @totals { total.table.name == @table.name }
  claim @totals.all_distinct(total => total.name)
  claim @date is none or every total in @totals { total.date == @date }
  // Every join is part of an unbroken chain of Steps that starts at this table.
  claim every group in @groups { group.is_joined_from(@table.name) }
  claim every filter in @filters { filter.joined.is_joined_from(@table.name) }
  claim every filter in @date_filters { filter.joined.is_joined_from(@table.name) }

pub fn Source.all_filters(self) -> List<Filter> { @filters + @date_filters }

pub fn Source.looking_back(self, kind: LookBack) -> List<Total> {
  @totals.filter(total => total.earlier?.kind == kind)
}

data SourceKey { table: Text, date: JoinedField? }

fn Source.key(self) -> SourceKey { SourceKey { table: @table.name, date: @date } }

// Whether the field is this period of the source's date, reached by the same joins.
spec fn Source.is_period_of_date(self, joined: JoinedField, period: Period) -> Bool {
  @date is some(date)
    and joined.steps == date.steps
    and joined.field.table == date.field.table
    and joined.field.column == date.field.column
    and joined.field.period == period
}

// Whether it has each of these breakdowns and conditions, in order, and no others.
spec fn Source.applies(self, breakdowns: [Breakdown], conditions: [Condition]) -> Bool {
  @groups.size == breakdowns.size
    and @filters.size == conditions.size
    and (every i, breakdown in breakdowns {
      match breakdown.grouping {
        :column(field) => @groups[i].field == field
        :bare(period) => @is_period_of_date(@groups[i], period)
      }
    })
    and every i, condition in conditions {
      @filters[i].joined.field == condition.field and @filters[i].test == condition.test
    }
}

// The same, for the filters of bare periods.
spec fn Source.applies_to_date(self, period_filters: [PeriodFilter]) -> Bool {
  @date_filters.size == period_filters.size and every i, filter in period_filters {
    @is_period_of_date(@date_filters[i].joined, filter.period)
      and @date_filters[i].test == filter.test
  }
}

// Whether each field is joined as it would be if this table and that field were the whole report.
spec fn Source.takes_chosen_paths(
  self,
  breakdowns: [Breakdown],
  conditions: [Condition],
  routes: Routes,
) -> Bool {
  @applies(breakdowns, conditions)
    and (every i, breakdown in breakdowns {
      if breakdown.grouping is :column(field) {
        field.join_from(@table.name, breakdown.via, routes) returns joined and @groups[i] == joined
      }
    })
    and every i, condition in conditions {
      condition.field.join_from(@table.name, condition.via, routes) returns joined
        and @filters[i].joined == joined
    }
}

// Tables and totals go by their names, which are only tested to be unique.
spec fn Source.takes(self, wanted: Total) -> Bool {
  @table.name == wanted.table.name and any total in @totals { total.name == wanted.name }
}

spec fn is_needed(total: Total, metrics: [Frozen<Metric>]) -> Bool {
  any metric in metrics { metric.totals.has(total) }
}

// Whether the total's number is there for every period, whichever of them the report lists: no
// filter on the source's rows tests their date, bare or by its column.
spec fn Source.keeps_every_period(self, total: Total) -> Bool {
  total.date is some(date)
    and @date == total.date
    and @date_filters.size == 0
    and every filter in @filters { not is_of_column(filter.joined.field, date.field) }
}

spec fn is_of_column(field: Field, date: Field) -> Bool {
  field.table == date.table and field.column.name == date.column.name
}

// Whether no filter or breakdown is looked up by the total's date, as a calendar's columns are.
spec fn Source.avoids_calendars(self, total: Total, breakdowns: [Breakdown]) -> Bool {
  total.date is some(date)
    and (every filter in @filters { not is_looked_up_by(filter.joined, date.field) })
    and every i, group in @groups {
      breakdowns.get(i)?.grouping is some(:bare(_)) or not is_looked_up_by(group, date.field)
    }
}

// Whether no filter or breakdown is of a column that a link matches with the total's date.
spec fn avoids_matches(
  total: Total,
  breakdowns: [Breakdown],
  conditions: [Condition],
  routes: Routes,
) -> Bool {
  total.date is some(date)
    and (every condition in conditions { not are_linked(condition.field, date.field, routes) })
    and every breakdown in breakdowns {
      not (breakdown.grouping is :column(field) and are_linked(field, date.field, routes))
    }
}

// Whether a report with these lines may use the total. Periods are declared longest first.
spec fn is_allowed(
  total: Total,
  breakdowns: [Breakdown],
  conditions: [Condition],
  period_filters: [PeriodFilter],
) -> Bool {
  earlier = total.earlier else return true
  total.date is some(date)
    and (any breakdown in breakdowns {
      breakdown.grouping is :bare(period)
        and (period is not :day or earlier.kind is :running)
        and every filter in period_filters { Int(filter.period) <= Int(period) }
    })
    and (every breakdown in breakdowns {
      not (breakdown.grouping is :column(field) and is_of_column(field, date.field))
    })
    and every condition in conditions { not is_of_column(condition.field, date.field) }
}

pub type Report {
  pub readonly name: Text,
  pub readonly about: Text,
  pub readonly metrics: List<Frozen<Metric>>,
  pub readonly breakdowns: List<Breakdown>,
  conditions: List<Condition>,
  period_filters: List<PeriodFilter>,
  pub readonly sources: List<Source>,
  pub readonly has_total_row: Bool,
}
  claim every source in @sources { source.applies(@breakdowns, @conditions) }
  // Bare filters apply to every source's rows, or to none if the report looks back.
  claim if any metric in @metrics {
    any total in metric.totals { total.earlier is not none }
  } {
    every source in @sources { source.date_filters.size == 0 }
  } else {
    every source in @sources { source.applies_to_date(@period_filters) }
  }
  // Dates play no part in a report that has no bare period.
  claim every source in @sources {
    (source.date is not none)
      == (@period_filters.size > 0
        or any breakdown in @breakdowns { breakdown.grouping is :bare(_) })
  }
  // No table is totaled twice by one date, and the totals taken are just those that are needed.
  claim @sources.all_distinct(source => source.key())
  claim every metric in @metrics {
    every total in metric.totals {
      any source in @sources { source.takes(total) }
    }
  }
  claim every source in @sources {
    source.totals.size > 0 and every total in source.totals { is_needed(total, @metrics) }
  }
  claim @breakdowns.count(breakdown => breakdown.grouping is :bare(_)) <= 1
  claim every metric in @metrics {
    every total in metric.totals { is_allowed(total, @breakdowns, @conditions, @period_filters) }
  }
  // Looking back never finds that the earlier rows have been filtered out for their date.
  claim every source in @sources {
    every total in source.totals { total.earlier is none or source.keeps_every_period(total) }
  }
  claim every source in @sources {
    every total in source.totals {
      total.earlier is none or source.avoids_calendars(total, @breakdowns)
    }
  }
  claim if @has_total_row { can_tell_total_row(@metrics, @breakdowns) }

// Whether a total row would differ from the report's other rows, by a column that's only for that.
spec fn can_tell_total_row(metrics: [Frozen<Metric>], breakdowns: [Breakdown]) -> Bool {
  breakdowns.size > 0
    and (every metric in metrics { metric.name != "is_total" })
    and every breakdown in breakdowns { breakdown.name != "is_total" }
}

// The periods of a report that looks back. `column` is the name of its bare `by`, and `filters`
// only choose which periods are listed.
pub data Timeline { column: Text, period: Period, filters: List<PeriodFilter> }

// Returns the last period that the filters allow, whether or not it has any row.
pub fn Timeline.last_allowed(self) -> Text? {
  conditions.last_allowed_day(@filters).map(day => @period.around(day))
}

pub fn Report.timeline(self) -> Timeline? {
  if not looks_back(@metrics) { return none }
  for breakdown in @breakdowns {
    if breakdown.grouping is :bare(period) {
      return Timeline { column: breakdown.name, period, filters: @period_filters }
    }
  }

  panic("a report that looks back is refused if it has no bare `by`")
}

pub fn read(block: Block, known_tables: Tables, routes: Routes, known_metrics: Metrics) -> Report {
  claim if succeeds {
    every source in result.sources {
      source.takes_chosen_paths(result.breakdowns, result.conditions, routes)
    }
  }

  claim if succeeds {
    every metric in result.metrics {
      every total in metric.totals {
        total.earlier is none or avoids_matches(total, result.breakdowns, result.conditions, routes)
      }
    }
  }

  request = requests.read(block, known_tables, routes, known_metrics)
  if request.metrics.is_empty() { fail block.head.problem("a report needs a `show` line") }
  if request.breakdowns.filter(breakdown => breakdown.grouping is :bare(_)) is [_, second, ..] {
    fail second.place.problem("a report can have only one `by` with a bare period")
  }

  if request.has_total_row { refuse_total_row(request) }
  refuse_repeated_columns(request)
  refuse_look_backs(request, routes)
  sources = plan_sources(request, routes)
  for source in sources { refuse_calendars(source, request, routes) }
  Report {
    name: block.name,
    about: block.about,
    metrics: request.metrics,
    breakdowns: request.breakdowns,
    conditions: request.conditions,
    period_filters: request.period_filters,
    sources,
    has_total_row: request.has_total_row,
  }
}

fn refuse_total_row(request: Request) {
  claim succeeds == can_tell_total_row(request.metrics, request.breakdowns)

  if request.breakdowns.is_empty() {
    fail request.place.problem("`total` needs a `by` line. With none, the only row is the total")
  }

  clash = "`total` adds a column named {total_flag}"
  if request.metrics.any(metric => metric.name == total_flag) {
    fail request.place.problem("{clash}, so this report can't show a metric of that name")
  }

  if request.breakdowns.first_where(breakdown => breakdown.name == total_flag) is some(named) {
    fail named.place.problem("{clash}. Choose another name with `as`")
  }
}

fn refuse_repeated_columns(request: Request) {
  shown = request.metrics.map(metric => metric.name)
  if first_repeated(shown) is some(name) { fail request.place.problem("{name} is shown twice") }

  // A total is a column inside the query, even if it isn't shown.
  var taken = Set.of(shown)
  for metric in request.metrics {
    taken.extend(metric.totals.map(total => total.current().name))
  }

  for breakdown in request.breakdowns {
    if taken.has(breakdown.name) {
      fail breakdown.place.problem(
        "this report already uses the name {breakdown.name}. Choose another with `as`"
      )
    }

    taken.add(breakdown.name)
  }
}

fn refuse_look_backs(request: Request, routes: Routes) {
  claim if succeeds {
    every metric in request.metrics {
      every total in metric.totals {
        is_allowed(total, request.breakdowns, request.conditions, request.period_filters)
      }
    }
  }

  claim if succeeds {
    every metric in request.metrics {
      every total in metric.totals {
        total.earlier is none
          or avoids_matches(total, request.breakdowns, request.conditions, routes)
      }
    }
  }

  for metric in request.metrics {
    for total in metric.totals {
      if why_not_look_back(total, request, routes) is some(reason) {
        fail look_back_problem(request, metric.name, reason)
      }
    }
  }
}

fn why_not_look_back(total: Total, request: Request, routes: Routes) -> Text? {
  claim if result is none {
    is_allowed(total, request.breakdowns, request.conditions, request.period_filters)
  }

  claim if result is none and total.earlier is not none {
    avoids_matches(total, request.breakdowns, request.conditions, routes)
  }

  earlier = try total.earlier
  period =
    bare_period(request.breakdowns) else return "the report needs a bare period, such as `by month`"
  if period is :day and earlier.kind is not :running {
    return "the report can't go by day, which `{earlier.kind.name}` doesn't support"
  }

  if request.period_filters.first_where(filter => filter.period.is_shorter_than(period))
      is some(shorter) {
    return "a filter on a bare {shorter.period.name} can't choose which {period.name}s are listed"
  }

  ties = Ties(known_date(total.date), routes)
  for condition in request.conditions {
    if ties.has_column(column_of(condition.field)) { return why_not_use(condition.field, total) }
  }

  for breakdown in request.breakdowns {
    if breakdown.grouping is :column(field) and ties.has_column(column_of(field)) {
      return why_not_use(field, total)
    }
  }

  none
}

// What a total reaches through its date depends on its paths, so this comes after those are chosen.
fn refuse_calendars(source: Source, request: Request, routes: Routes) {
  claim if succeeds {
    every total in source.totals {
      total.earlier is none or source.avoids_calendars(total, request.breakdowns)
    }
  }

  total = source.totals.first_where(total => total.earlier is not none) else return
  ties = Ties(known_date(source.date), routes)
  user = request.metrics.first_where(metric => metric.totals.has(total))
    else panic("a source takes only the totals that are needed")
  for filter in source.filters {
    if ties.has_link_to(filter.joined) {
      fail look_back_problem(request, user.name, why_not_use(filter.joined.field, total))
    }
  }

  for at, group in source.groups {
    if request.breakdowns[at].grouping is :column(field) and ties.has_link_to(group) {
      fail look_back_problem(request, user.name, why_not_use(field, total))
    }
  }
}

fn look_back_problem(request: Request, metric: Str, reason: Str) -> Problem {
  request.place.problem("{metric} looks back, so {reason}")
}

fn why_not_use(field: Field, total: Total) -> Text {
  date = known_date(total.date).field
  tie = if field.is_same_column(date) { "" } else { "{column_of(field)}, since it's linked to " }
  "the report can't filter or break down by {tie}{date}, "
    + "which dates {total.current().metric_name()}. "
    + "That would lose the earlier rows. Use a bare period, as in `where year = 2027`"
}

// Gathers the totals by table and date. Two tables' totals are never taken from one join, where
// each table's rows would multiply the other's.
fn plan_sources(request: Request, routes: Routes) -> List<Source> {
  claim if succeeds { result.all_distinct(source => source.key()) }
  claim if succeeds {
    every source in result { source.is_part_of(request, routes) }
  }

  claim if succeeds {
    every metric in request.metrics {
      every total in metric.totals {
        any source in result { source.takes(total) }
      }
    }
  }

  var sources = Map<SourceKey, Source>()
  for done, metric in request.metrics {
    for at, total in metric.totals {
      invariant every i in 0..done {
        every earlier in request.metrics[i].totals { is_taken(earlier, sources) }
      }

      invariant every i in 0..at { is_taken(metric.totals[i], sources) }

      add_total(edit sources, total, metric.name, request, routes)
    }
  }

  sources.values()
}

spec fn Source.is_part_of(self, request: Request, routes: Routes) -> Bool {
  @takes_chosen_paths(request.breakdowns, request.conditions, routes)
    and @applies_to_date(filters_for_rows(request.metrics, request.period_filters))
    and (@date is not none) == has_bare_period(request.breakdowns, request.period_filters)
    and @totals.size > 0
    and every total in @totals { is_needed(total, request.metrics) }
}

spec fn is_taken(total: Total, sources: Map<SourceKey, Source>) -> Bool {
  any _, source in sources { source.takes(total) }
}

// Puts a total in the source for its own table and date, unless an earlier metric has put it there.
fn add_total(
  edit sources: Map<SourceKey, Source>,
  total: Total,
  metric: Str,
  request: Request,
  routes: Routes,
) {
  proved require is_needed(total, request.metrics)
  proved require every key, source in sources {
    source.key() == key and source.is_part_of(request, routes)
  }

  claim if succeeds {
    every key, source in sources { source.key() == key and source.is_part_of(request, routes) }
  }

  claim if succeeds { is_taken(total, sources) }
  claim if succeeds {
    every other: Total {
      if is_taken(other, old sources) { is_taken(other, sources) }
    }
  }

  is_by_date = has_bare_period(request.breakdowns, request.period_filters)
  if is_by_date and total.date is none {
    fail request.place.problem(
      "{metric} can't go by a bare period, since {total.metric_name()} has no `dated` line"
    )
  }

  date = if is_by_date { total.date } else { none }
  edit source = sources.get_or_insert_by(SourceKey { table: total.table.name, date }, () => {
    new_source(total.table, date, metric, request, routes)
  })

  if not source.totals.any(other => other.name == total.name) { source.totals.push(total) }
}

// `metric` is the one to name if the table can't be joined as the report asks.
fn new_source(
  table: Frozen<Table>,
  date: JoinedField?,
  metric: Str,
  request: Request,
  routes: Routes,
) -> Source {
  proved require if date is some(joined) { joined.is_joined_from(table.name) }

  claim if succeeds {
    result.table.name == table.name and result.date == date and result.totals.size == 0
  }

  claim if succeeds {
    result.takes_chosen_paths(request.breakdowns, request.conditions, routes)
  }

  claim if succeeds {
    result.applies_to_date(filters_for_rows(request.metrics, request.period_filters))
  }

  groups = request.breakdowns.map(breakdown => match breakdown.grouping {
    :bare(period) => known_date(date).by_period(period)
    :column(field) => field.join_from(table.name, breakdown.via, routes) catch refusal {
      fail breakdown.place.problem("{metric} can't be broken down by {field}: {refusal.reason}")
    }
  })

  filters = request.conditions.map(condition => condition.filter_for(table.name, metric, routes))
  date_filters = filters_for_rows(request.metrics, request.period_filters)
    .map(filter => filter.on(known_date(date)))
  Source { table, date, totals: [], groups, filters, date_filters }
}

fn known_date(date: JoinedField?) -> JoinedField {
  date else panic("a total with no date can't go by a bare period or look back")
}
