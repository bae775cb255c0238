// Plans a report's sources: which tables are totaled, and what each one is joined to.
import ./calendars { is_looked_up_by }
import ./conditions { Condition, Filter, PeriodFilter }
import ./fields { Field, JoinedField }
import ./look_backs { LookBack }
import ./metrics { Metric }
import ./periods { Period }
import ./requests { Breakdown, Request, filters_for_rows, has_bare_period }
import ./routes { Routes }
import ./tables { Table }
import ./totals { Total }

// A table that's totaled on its own. If the report has a bare period, then that's of `date`, and
// the table has a source for each date that its totals go by.
pub type Source {
  pub readonly table: Frozen<Table>,
  pub readonly date: JoinedField?,
  pub readonly totals: List<Total>,
  pub readonly groups: List<JoinedField>,
  pub readonly filters: List<Filter>,
  pub readonly date_filters: List<Filter>,
}
  // It takes only its own table's totals, none twice, and none by another total's date.
  claim every total in @totals { total.table.name == @table.name }
  claim @totals.all_distinct(total => total.name)
  claim @date is none or every total in @totals { total.date == @date }
  // Every join is part of an unbroken chain of Steps that starts at this table.
  claim every group in @groups { group.is_joined_from(@table.name) }
  claim every filter in @filters { filter.joined.is_joined_from(@table.name) }
  claim every filter in @date_filters { filter.joined.is_joined_from(@table.name) }

pub fn Source.all_filters(self) -> List<Filter> { @filters + @date_filters }

pub fn Source.looking_back(self, kind: LookBack) -> List<Total> {
  @totals.filter(total => total.earlier?.kind == kind)
}

data SourceKey { table: Text, date: JoinedField? }

pub fn Source.key(self) -> SourceKey { SourceKey { table: @table.name, date: @date } }

// Whether the field is this period of the source's date, reached by the same joins.
spec fn Source.is_period_of_date(self, joined: JoinedField, period: Period) -> Bool {
  @date is some(date)
    and joined.steps == date.steps
    and joined.field.table == date.field.table
    and joined.field.column == date.field.column
    and joined.field.period == period
}

// Whether it has each of these breakdowns and conditions, in order, and no others.
pub spec fn Source.applies(self, breakdowns: [Breakdown], conditions: [Condition]) -> Bool {
  @groups.size == breakdowns.size
    and @filters.size == conditions.size
    and (every i, breakdown in breakdowns {
      match breakdown.grouping {
        :column(field) => @groups[i].field == field
        :bare(period) => @is_period_of_date(@groups[i], period)
      }
    })
    and every i, condition in conditions {
      @filters[i].joined.field == condition.field and @filters[i].test == condition.test
    }
}

// The same, for the filters of bare periods.
pub spec fn Source.applies_to_date(self, period_filters: [PeriodFilter]) -> Bool {
  @date_filters.size == period_filters.size and every i, filter in period_filters {
    @is_period_of_date(@date_filters[i].joined, filter.period)
      and @date_filters[i].test == filter.test
  }
}

// Whether each field is joined as it would be if this table and that field were the whole report.
pub spec fn Source.takes_chosen_paths(
  self,
  breakdowns: [Breakdown],
  conditions: [Condition],
  routes: Routes,
) -> Bool {
  @applies(breakdowns, conditions)
    and (every i, breakdown in breakdowns {
      if breakdown.grouping is :column(field) {
        field.join_from(@table.name, breakdown.via, routes) returns joined and @groups[i] == joined
      }
    })
    and every i, condition in conditions {
      condition.field.join_from(@table.name, condition.via, routes) returns joined
        and @filters[i].joined == joined
    }
}

// Tables and totals go by their names, which are only tested to be unique.
pub spec fn Source.takes(self, wanted: Total) -> Bool {
  @table.name == wanted.table.name and any total in @totals { total.name == wanted.name }
}

pub spec fn is_needed(total: Total, metrics: [Frozen<Metric>]) -> Bool {
  any metric in metrics { metric.totals.has(total) }
}

// Whether the total's number is there for every period, whichever of them the report lists: no
// filter on the source's rows tests their date, bare or by its column.
pub spec fn Source.keeps_every_period(self, total: Total) -> Bool {
  total.date is some(date)
    and @date == total.date
    and @date_filters.size == 0
    and every filter in @filters { not is_of_column(filter.joined.field, date.field) }
}

pub spec fn is_of_column(field: Field, date: Field) -> Bool {
  field.table == date.table and field.column.name == date.column.name
}

// Whether no filter or breakdown is looked up by the total's date, as a calendar's columns are.
pub spec fn Source.avoids_calendars(self, total: Total, breakdowns: [Breakdown]) -> Bool {
  total.date is some(date)
    and (every filter in @filters { not is_looked_up_by(filter.joined, date.field) })
    and every i, group in @groups {
      breakdowns.get(i)?.grouping is some(:bare(_)) or not is_looked_up_by(group, date.field)
    }
}

// Gathers the totals by table and date. Two tables' totals are never taken from one join, where
// each table's rows would multiply the other's.
pub fn plan_sources(request: Request, routes: Routes) -> List<Source> {
  claim if succeeds { result.all_distinct(source => source.key()) }
  claim if succeeds {
    every source in result { source.is_part_of(request, routes) }
  }

  claim if succeeds {
    every metric in request.metrics {
      every total in metric.totals {
        any source in result { source.takes(total) }
      }
    }
  }

  var sources = Map<SourceKey, Source>()
  for done, metric in request.metrics {
    for at, total in metric.totals {
      invariant every i in 0..done {
        every earlier in request.metrics[i].totals { is_taken(earlier, sources) }
      }

      invariant every i in 0..at { is_taken(metric.totals[i], sources) }

      add_total(edit sources, total, metric.name, request, routes)
    }
  }

  sources.values()
}

spec fn Source.is_part_of(self, request: Request, routes: Routes) -> Bool {
  @takes_chosen_paths(request.breakdowns, request.conditions, routes)
    and @applies_to_date(filters_for_rows(request.metrics, request.period_filters))
    and (@date is not none) == has_bare_period(request.breakdowns, request.period_filters)
    and @totals.size > 0
    and every total in @totals { is_needed(total, request.metrics) }
}

spec fn is_taken(total: Total, sources: Map<SourceKey, Source>) -> Bool {
  any _, source in sources { source.takes(total) }
}

// Puts a total in the source for its own table and date, unless an earlier metric has put it there.
fn add_total(
  edit sources: Map<SourceKey, Source>,
  total: Total,
  metric: Str,
  request: Request,
  routes: Routes,
) {
  proved require is_needed(total, request.metrics)
  proved require every key, source in sources {
    source.key() == key and source.is_part_of(request, routes)
  }

  claim if succeeds {
    every key, source in sources { source.key() == key and source.is_part_of(request, routes) }
  }

  claim if succeeds { is_taken(total, sources) }
  claim if succeeds {
    every other: Total {
      if is_taken(other, old sources) { is_taken(other, sources) }
    }
  }

  is_by_date = has_bare_period(request.breakdowns, request.period_filters)
  if is_by_date and total.date is none {
    fail request.place.problem(
      "{metric} can't go by a bare period, since {total.metric_name()} has no `dated` line"
    )
  }

  date = if is_by_date { total.date } else { none }
  edit source = sources.get_or_insert_by(SourceKey { table: total.table.name, date }, () => {
    new_source(total.table, date, metric, request, routes)
  })

  if not source.totals.any(other => other.name == total.name) { source.totals.push(total) }
}

// `metric` is the one to name if the table can't be joined as the report asks.
fn new_source(
  table: Frozen<Table>,
  date: JoinedField?,
  metric: Str,
  request: Request,
  routes: Routes,
) -> Source {
  proved require if date is some(joined) { joined.is_joined_from(table.name) }

  claim if succeeds {
    result.table.name == table.name and result.date == date and result.totals.size == 0
  }

  claim if succeeds {
    result.takes_chosen_paths(request.breakdowns, request.conditions, routes)
  }

  claim if succeeds {
    result.applies_to_date(filters_for_rows(request.metrics, request.period_filters))
  }

  groups = request.breakdowns.map(breakdown => match breakdown.grouping {
    :bare(period) => known_date(date).by_period(period)
    :column(field) => field.join_from(table.name, breakdown.via, routes) catch refusal {
      fail breakdown.place.problem("{metric} can't be broken down by {field}: {refusal.reason}")
    }
  })

  filters = request.conditions.map(condition => condition.filter_for(table.name, metric, routes))
  date_filters = filters_for_rows(request.metrics, request.period_filters)
    .map(filter => filter.on(known_date(date)))
  Source { table, date, totals: [], groups, filters, date_filters }
}

pub fn known_date(date: JoinedField?) -> JoinedField {
  date else panic("a total with no date can't go by a bare period or look back")
}
