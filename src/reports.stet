// Reports that have been read, checked and planned, and what's true of every one that's accepted.
import ./blocks { Block }
import ./conditions { Condition, PeriodFilter }
import ./date_rule { avoids_matches }
import ./metrics { Metric, Metrics }
import ./periods { Period }
import ./refusals { can_tell_total_row, is_allowed, refuse_layout, refuse_look_backs }
import ./requests { Breakdown, looks_back }
import ./routes { Routes }
import ./sources { Source, is_needed, plan_sources }
import ./tables { Tables }

pub type Report {
  pub readonly name: Text,
  pub readonly about: Text,
  pub readonly metrics: List<Frozen<Metric>>,
  pub readonly breakdowns: List<Breakdown>,
  conditions: List<Condition>,
  period_filters: List<PeriodFilter>,
  pub readonly sources: List<Source>,
  pub readonly has_total_row: Bool,
}
  claim every source in @sources { source.applies(@breakdowns, @conditions) }
  // Bare filters apply to every source's rows, or to none if the report looks back.
  claim if any metric in @metrics {
    any total in metric.totals { total.earlier is not none }
  } {
    every source in @sources { source.date_filters.size == 0 }
  } else {
    every source in @sources { source.applies_to_date(@period_filters) }
  }
  // Dates play no part in a report that has no bare period.
  claim every source in @sources {
    (source.date is not none)
      == (@period_filters.size > 0
        or any breakdown in @breakdowns { breakdown.grouping is :bare(_) })
  }
  // No table is totaled twice by one date, and the totals taken are just those that are needed.
  claim @sources.all_distinct(source => source.key())
  claim every metric in @metrics {
    every total in metric.totals {
      any source in @sources { source.takes(total) }
    }
  }
  claim every source in @sources {
    source.totals.size > 0 and every total in source.totals { is_needed(total, @metrics) }
  }
  claim @breakdowns.count(breakdown => breakdown.grouping is :bare(_)) <= 1
  claim every metric in @metrics {
    every total in metric.totals { is_allowed(total, @breakdowns, @conditions, @period_filters) }
  }
  // Looking back never finds that the earlier rows have been filtered out for their date.
  claim every source in @sources {
    every total in source.totals { total.earlier is none or source.keeps_every_period(total) }
  }
  claim every source in @sources {
    every total in source.totals {
      total.earlier is none or source.avoids_calendars(total, @breakdowns)
    }
  }
  claim if @has_total_row { can_tell_total_row(@metrics, @breakdowns) }

// The periods of a report that looks back. `column` is the name of its bare `by`, and `filters`
// only choose which periods are listed.
pub data Timeline { column: Text, period: Period, filters: List<PeriodFilter> }

// Returns the last period that the filters allow, whether or not it has any row.
pub fn Timeline.last_allowed(self) -> Text? {
  conditions.last_allowed_day(@filters).map(day => @period.around(day))
}

pub fn Report.timeline(self) -> Timeline? {
  if not looks_back(@metrics) { return none }
  for breakdown in @breakdowns {
    if breakdown.grouping is :bare(period) {
      return Timeline { column: breakdown.name, period, filters: @period_filters }
    }
  }

  panic("a report that looks back is refused if it has no bare `by`")
}

pub fn read(block: Block, known_tables: Tables, routes: Routes, known_metrics: Metrics) -> Report {
  claim if succeeds {
    every source in result.sources {
      source.takes_chosen_paths(result.breakdowns, result.conditions, routes)
    }
  }

  claim if succeeds {
    every metric in result.metrics {
      every total in metric.totals {
        total.earlier is none or avoids_matches(total, result.breakdowns, result.conditions, routes)
      }
    }
  }

  request = requests.read(block, known_tables, routes, known_metrics)
  refuse_layout(request)
  rule = refuse_look_backs(request, routes)
  sources = plan_sources(request, routes)
  for source in sources { rule.refuse_joins(source, request) }
  Report {
    name: block.name,
    about: block.about,
    metrics: request.metrics,
    breakdowns: request.breakdowns,
    conditions: request.conditions,
    period_filters: request.period_filters,
    sources,
    has_total_row: request.has_total_row,
  }
}
