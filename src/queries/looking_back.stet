// Writes the subqueries that give each period the totals of earlier ones, and the tests of which
// periods are listed.
import ../joins { quote }
import ../look_backs { LookBack }
import ../periods { Period }
import ../reports { Report, Timeline }
import ../totals { Total }
import ./bases { Base, group_columns }
import ./parts { Part, add_part }
import ./sql { WithClause, indent, select, where_all }

// Returns the parts that carry the bases' groups to later periods.
pub fn add_later_parts(
  edit clause: WithClause,
  bases: [Base],
  report: Report,
  timeline: Timeline,
) -> List<Part> {
  moved = add_moved_parts(edit clause, bases, report, timeline)

  // With no other breakdown, a period that has any row already has its only one.
  running = bases.filter(base => not base.source.looking_back(:running).is_empty())
  if running.is_empty() or report.breakdowns.size == 1 { return moved }
  with_rows = bases.map(base => base.name) + moved.map(part => part.name)
  periods = clause.add("periods", list_periods(with_rows, timeline))
  moved + running.map(base => {
    add_part(edit clause, base, "later_groups", carry_on(base.name, periods, report, timeline), [])
  })
}

// Returns a part for each source's `previous`, and another for its `year_before`.
fn add_moved_parts(
  edit clause: WithClause,
  bases: [Base],
  report: Report,
  timeline: Timeline,
) -> List<Part> {
  var parts = List<Part>()
  for base in bases {
    for kind in LookBack.all {
      distance = kind.distance(timeline.period) else continue
      totals = base.source.looking_back(kind)
      if totals.is_empty() { continue }
      lines = move_later(base.name, totals, distance, report, timeline)
      parts.push(add_part(edit clause, base, kind.name, lines, totals))
    }
  }

  parts
}

// Each period's totals are put in the period that looks back at them.
fn move_later(
  from: Str,
  totals: [Total],
  distance: Period,
  report: Report,
  timeline: Timeline,
) -> List<Text> {
  period = quote(timeline.column)
  groups = group_columns(report).map(group => {
    if group == period { "{distance.write_after(period)} AS {period}" } else { group }
  })

  moved = totals.map(total => "{quote(total.current().name)} AS {quote(total.name)}")
  select(groups + moved) + ["FROM {from}", "WHERE {can_move(period, distance)}"]
}

// This leaves out the NULL period, and any that would be moved past the year 9999.
pub fn can_move(period: Str, distance: Period) -> Text { "{period} < '{distance.last}'" }

// Finds the periods in which any of these has a row.
fn list_periods(subqueries: [Text], timeline: Timeline) -> List<Text> {
  period = quote(timeline.column)
  var stacked = List<Text>()
  for index, name in subqueries {
    if index > 0 { stacked.push("UNION ALL") }
    stacked.push("SELECT {period} FROM {name}")
  }

  ["SELECT DISTINCT {period}", "FROM ("]
    + indent(stacked)
    + [") AS stacked"]
    + where_listed(timeline)
}

// Lists a source's groups in each period after their first. These rows add nothing to any total.
fn carry_on(from: Str, periods: Str, report: Report, timeline: Timeline) -> List<Text> {
  period = quote(timeline.column)
  others = other_groups(report, timeline).join(", ")
  groups = group_columns(report).map(group => {
    "{if group == period { periods } else { "firsts" }}.{group} AS {group}"
  })

  select(groups) + [
    "FROM (SELECT MIN({period}) AS {period}, {others} FROM {from} GROUP BY {others}) AS firsts",
    "JOIN {periods} ON {periods}.{period} > firsts.{period}",
  ]
}

// Nothing comes before the NULL period, so what looks back from it is NULL, and not 0.
pub fn look_back(report: Report, timeline: Timeline, totals_name: Str) -> List<Text> {
  totals = report.sources.flat_map(source => source.totals).map(total => {
    column = quote(total.name)
    earlier = total.earlier else return column
    value = if earlier.kind is :running { write_running(total, report, timeline) } else { column }
    "CASE WHEN {quote(timeline.column)} IS NOT NULL THEN {value} END AS {column}"
  })

  select(group_columns(report) + totals) + ["FROM {totals_name}"]
}

// The NULL period comes last, so its rows are in no other period's total.
fn write_running(total: Total, report: Report, timeline: Timeline) -> Text {
  function = match total.aggregate {
    :sum | :count => "SUM"
    :min => "MIN"
    :max => "MAX"
    :count_distinct => panic("`running` of a distinct count is refused")
  }

  others = other_groups(report, timeline)
  partition = if others.is_empty() { "" } else { "PARTITION BY {others.join(", ")} " }
  "{function}({quote(total.current().name)}) "
    + "OVER ({partition}ORDER BY {quote(timeline.column)} NULLS LAST)"
}

pub fn where_listed(timeline: Timeline) -> List<Text> {
  where_all(listing_tests(quote(timeline.column), timeline))
}

// Writes the tests that a period has to pass to be listed.
pub fn listing_tests(period: Str, timeline: Timeline) -> List<Text> {
  timeline.filters.map(filter => {
    "{filter.period.write_containing(period, timeline.period)} {filter.test.write(:sql)}"
  })
}

fn other_groups(report: Report, timeline: Timeline) -> List<Text> {
  group_columns(report).filter(group => group != quote(timeline.column))
}
