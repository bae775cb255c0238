// Writes a report's query. It totals each source on its own, brings those totals together with one
// row for each group, and only then works out the metrics.
import ./conditions { Filter }
import ./fields { JoinedField }
import ./joins { Joins, quote, unused_name }
import ./look_backs { LookBack }
import ./periods { Period }
import ./reports { Report, Timeline }
import ./requests { total_flag }
import ./sources { Source }
import ./totals { Aggregate, Total, current_totals }

// The subqueries that are written so far, and the names that a new one can't have.
data WithClause { subqueries: List<Text> = [], taken: Set<Text> }

// Returns the subquery's name, quoted.
fn WithClause.add(edit self, wanted_name: Str, lines: [Text]) -> Text {
  name = unused_name(wanted_name, edit @taken)
  @subqueries.push("{name} AS (\n{indent(lines).join("\n")}\n)")
  name
}

// The subquery that totals a source by group.
//
// SQLite copies a subquery at each mention, with all that it mentions in turn. So what's written
// once for each column may only mention a base, which reads nothing but tables.
data Base { source: read Source, name: Text }

// A subquery that has a column for each of these totals, which no other part has. Unless it's for
// the total row, it also has one for each breakdown. `base` is the name of their source's base.
data Part { name: Text, base: Text, totals: List<Total> }

fn Base.as_part(self) -> Part {
  Part { name: @name, base: @name, totals: current_totals(@source.totals) }
}

// Adds another subquery for the base's source. `purpose` begins its name.
fn Base.add_part(
  self,
  edit clause: WithClause,
  purpose: Str,
  lines: [Text],
  totals: [Total],
) -> Part {
  Part { name: clause.add("{purpose}_of_{@source.table.name}", lines), base: @name, totals }
}

// Returns the name of a subquery that has all of the parts' totals.
fn WithClause.add_combined(edit self, wanted_name: Str, groups: [Text], parts: [Part]) -> Text {
  if parts is [only] { only.name } else { @add(wanted_name, combine(groups, parts)) }
}

pub fn write(report: Report) -> Text {
  // A subquery would hide a real table that had its name.
  var clause = WithClause {
    taken: Set.of(report.sources.flat_map(source => joins_for(source).stored_names())),
  }

  bases = add_bases(edit clause, report)
  timeline = report.timeline()
  var parts = bases.map(base => base.as_part())
  if timeline is some(periods) {
    parts.append(add_later_parts(edit clause, bases, report, periods))
  }

  groups = group_columns(report)
  var last = clause.add_combined("totals", groups, parts)
  if timeline is some(periods) {
    last = clause.add("looking_back", look_back(report, periods, last))
  }

  ending = if report.has_total_row {
    overall = add_overall(edit clause, report, bases)
    list_with_total_row(report, last, overall, bases)
  } else {
    list_groups(report, last) + order_by(groups)
  }

  "WITH {clause.subqueries.join(",\n")}\n{ending.join("\n")};\n"
}

fn add_bases(edit clause: WithClause, report: Report) -> List<Base> {
  from report

  var bases = List<Base>()
  for source in report.sources {
    name = clause.add("totals_of_{source.table.name}", total_source(source, report))
    bases.push(Base { source, name })
  }

  bases
}

fn joins_for(source: Source) -> Joins {
  filters = source.all_filters() + source.totals.flat_map(total => total.filters)
  joined = source.groups + filters.map(filter => filter.joined)
  Joins(source.table, joined.map(field => field.steps))
}

fn total_source(source: Source, report: Report) -> List<Text> {
  joins = joins_for(source)
  var columns = List<Text>()
  for index, group in source.groups {
    columns.push("{write_field(group, joins)} AS {quote(report.breakdowns[index].name)}")
  }

  for total in current_totals(source.totals) {
    columns.push("{write_total(total, joins)} AS {quote(total.name)}")
  }

  select(columns) + from_rows(source, joins) + group_by(source.groups.size)
}

fn from_rows(source: Source, joins: Joins) -> List<Text> {
  joins.from_clause() + where_all(write_filters(source.all_filters(), joins))
}

fn write_field(joined: JoinedField, joins: Joins) -> Text {
  column = joins.column(joined.steps, joined.field.column.name)
  period = joined.field.period else return column
  period.write_around("CAST({column} AS VARCHAR)")
}

fn write_filters(filters: [Filter], joins: Joins) -> List<Text> {
  filters.map(filter => "{write_field(filter.joined, joins)} {filter.test.write(:sql)}")
}

// A metric's own filters go inside its total, where they can't affect another metric. So do any
// tests of its rows' periods. They can't be a CASE, whose value loses its collation in SQLite.
fn write_total(total: Total, joins: Joins, period_tests: [Text] = []) -> Text {
  var value =
    total.amount.map(amount => amount.expression.write(:sql, name => joins.column([], name)))

  // PostgreSQL has no MIN or MAX of booleans. SQLite already keeps them as 0 and 1.
  if total.kind() is :boolean { value = value.map(column => "CAST({column} AS INTEGER)") }

  tests = write_filters(total.filters, joins) + period_tests
  filter = if tests.is_empty() { "" } else { " FILTER (WHERE {tests.join(" AND ")})" }
  amount = value else "*"
  match total.aggregate {
    :sum => "COALESCE(SUM({amount}){filter}, 0)"
    :count => "COUNT({amount}){filter}"
    :count_distinct if tests.is_empty() => "COUNT(DISTINCT {amount})"

    // With no other aggregate, SQLite 3.40 may test just one row of each value in an index.
    :count_distinct => "COUNT(DISTINCT {amount}){filter} + 0 * COUNT(*)"
    :min => "MIN({amount}){filter}"
    :max => "MAX({amount}){filter}"
  }
}

// Returns the parts that carry the bases' groups to later periods.
fn add_later_parts(
  edit clause: WithClause,
  bases: [Base],
  report: Report,
  timeline: Timeline,
) -> List<Part> {
  moved = add_moved_parts(edit clause, bases, report, timeline)

  // With no other breakdown, a period that has any row already has its only one.
  running = bases.filter(base => not base.source.looking_back(:running).is_empty())
  if running.is_empty() or report.breakdowns.size == 1 { return moved }
  with_rows = bases.map(base => base.name) + moved.map(part => part.name)
  periods = clause.add("periods", list_periods(with_rows, timeline))
  moved + running.map(base => {
    base.add_part(edit clause, "later_groups", carry_on(base.name, periods, report, timeline), [])
  })
}

// Returns a part for each source's `previous`, and another for its `year_before`.
fn add_moved_parts(
  edit clause: WithClause,
  bases: [Base],
  report: Report,
  timeline: Timeline,
) -> List<Part> {
  var parts = List<Part>()
  for base in bases {
    for kind in LookBack.all {
      distance = kind.distance(timeline.period) else continue
      totals = base.source.looking_back(kind)
      if totals.is_empty() { continue }
      lines = move_later(base.name, totals, distance, report, timeline)
      parts.push(base.add_part(edit clause, kind.name, lines, totals))
    }
  }

  parts
}

// Each period's totals are put in the period that looks back at them.
fn move_later(
  from: Str,
  totals: [Total],
  distance: Period,
  report: Report,
  timeline: Timeline,
) -> List<Text> {
  period = quote(timeline.column)
  groups = group_columns(report).map(group => {
    if group == period { "{distance.write_after(period)} AS {period}" } else { group }
  })

  moved = totals.map(total => "{quote(total.current().name)} AS {quote(total.name)}")
  select(groups + moved) + ["FROM {from}", "WHERE {can_move(period, distance)}"]
}

// This leaves out the NULL period, and any that would be moved past the year 9999.
fn can_move(period: Str, distance: Period) -> Text { "{period} < '{distance.last}'" }

// Finds the periods in which any of these has a row.
fn list_periods(subqueries: [Text], timeline: Timeline) -> List<Text> {
  period = quote(timeline.column)
  var stacked = List<Text>()
  for index, name in subqueries {
    if index > 0 { stacked.push("UNION ALL") }
    stacked.push("SELECT {period} FROM {name}")
  }

  ["SELECT DISTINCT {period}", "FROM ("]
    + indent(stacked)
    + [") AS stacked"]
    + where_listed(timeline)
}

// Lists a source's groups in each period after their first. These rows add nothing to any total.
fn carry_on(from: Str, periods: Str, report: Report, timeline: Timeline) -> List<Text> {
  period = quote(timeline.column)
  others = other_groups(report, timeline).join(", ")
  groups = group_columns(report).map(group => {
    "{if group == period { periods } else { "firsts" }}.{group} AS {group}"
  })

  select(groups) + [
    "FROM (SELECT MIN({period}) AS {period}, {others} FROM {from} GROUP BY {others}) AS firsts",
    "JOIN {periods} ON {periods}.{period} > firsts.{period}",
  ]
}

// Nothing comes before the NULL period, so what looks back from it is NULL, and not 0.
fn look_back(report: Report, timeline: Timeline, totals_name: Str) -> List<Text> {
  totals = report.sources.flat_map(source => source.totals).map(total => {
    column = quote(total.name)
    earlier = total.earlier else return column
    value = if earlier.kind is :running { write_running(total, report, timeline) } else { column }
    "CASE WHEN {quote(timeline.column)} IS NOT NULL THEN {value} END AS {column}"
  })

  select(group_columns(report) + totals) + ["FROM {totals_name}"]
}

// The NULL period comes last, so its rows are in no other period's total.
fn write_running(total: Total, report: Report, timeline: Timeline) -> Text {
  function = match total.aggregate {
    :sum | :count => "SUM"
    :min => "MIN"
    :max => "MAX"
    :count_distinct => panic("`running` of a distinct count is refused")
  }

  others = other_groups(report, timeline)
  partition = if others.is_empty() { "" } else { "PARTITION BY {others.join(", ")} " }
  "{function}({quote(total.current().name)}) "
    + "OVER ({partition}ORDER BY {quote(timeline.column)} NULLS LAST)"
}

fn where_listed(timeline: Timeline) -> List<Text> {
  where_all(listing_tests(quote(timeline.column), timeline))
}

// Writes the tests that a period has to pass to be listed.
fn listing_tests(period: Str, timeline: Timeline) -> List<Text> {
  timeline.filters.map(filter => {
    "{filter.period.write_containing(period, timeline.period)} {filter.test.write(:sql)}"
  })
}

fn where_all(tests: [Text]) -> List<Text> {
  if tests.is_empty() { [] } else { ["WHERE {tests.join(" AND ")}"] }
}

fn other_groups(report: Report, timeline: Timeline) -> List<Text> {
  group_columns(report).filter(group => group != quote(timeline.column))
}

// The parts' rows are stacked and not joined. That keeps a group that only some parts have, and
// matches up NULL groups, which a join on `=` wouldn't. A group gets one value for each total, from
// its own part, and only blanks from the others.
fn combine(groups: [Text], parts: [Part]) -> List<Text> {
  var stacked = List<Text>()
  for index, part in parts {
    var cells = copy groups
    for at, owner in parts {
      for total in owner.totals {
        column = quote(total.name)
        cells.push(if at == index { column } else { "{blank(total, owner.base)} AS {column}" })
      }
    }

    if index > 0 { stacked.push("UNION ALL") }
    stacked.push("SELECT {cells.join(", ")} FROM {part.name}")
  }

  merged = parts.flat_map(part => part.totals).map(total => {
    function = if is_zero_without_rows(total.aggregate) { "SUM" } else { "MAX" }
    "{function}({quote(total.name)}) AS {quote(total.name)}"
  })

  select(groups + merged) + ["FROM ("] + indent(stacked) + [") AS stacked"] + group_by(groups.size)
}

table is_zero_without_rows(aggregate: Aggregate) -> Bool {
  :sum or :count or :count_distinct => true
  :min or :max                      => false
}

fn blank(total: Total, base: Str) -> Text {
  if is_zero_without_rows(total.aggregate) { return "0" }
  null_like(quote(total.current().name), base)
}

// The empty subquery is a NULL of the column's own type. PostgreSQL would take two bare NULLs in a
// UNION for text.
fn null_like(column: Str, base: Str) -> Text { "(SELECT {column} FROM {base} WHERE 1 = 0)" }

// Totals each source's rows again for the total row, since the groups' distinct counts can't be
// added up. With no GROUP BY, each of these subqueries has one row, even if its source has none.
fn add_overall(edit clause: WithClause, report: Report, bases: [Base]) -> Text {
  timeline = report.timeline()
  parts = bases.map(base => {
    joins = joins_for(base.source)
    columns = base.source.totals.map(total => {
      tests = timeline.map(periods => counted_periods(total, joins, periods, base.name)) else []
      "{write_total(total, joins, tests)} AS {quote(total.name)}"
    })

    lines = select(columns) + from_rows(base.source, joins)
    base.add_part(edit clause, "overall", lines, base.source.totals)
  })

  clause.add_combined("overall", [], parts)
}

// A report that looks back has every period's rows. This tests whether one counts toward the total
// in any period that the filters allow. The total row then takes it once, however many those are.
fn counted_periods(total: Total, joins: Joins, timeline: Timeline, base: Str) -> List<Text> {
  date = total.date else panic("a report with a bare period has no undated total")
  own = write_field(date.by_period(timeline.period), joins)
  earlier = total.earlier else return listing_tests(own, timeline)
  distance = earlier.kind.distance(timeline.period) else {
    // Stopping at the last period that's listed would make `running` depend on the other metrics.
    last = timeline.last_allowed() else return ["1 = 0"]
    return ["{own} <= '{last}'"]
  }

  period = quote(timeline.column)
  is_listed_later = listing_tests(distance.write_after(period), timeline)
  tests = [can_move(period, distance)] + is_listed_later
  ["{own} IN (SELECT {period} FROM {base} WHERE {tests.join(" AND ")})"]
}

fn list_with_total_row(
  report: Report,
  totals_name: Str,
  overall_name: Str,
  bases: [Base],
) -> List<Text> {
  groups = group_columns(report)
  flag = quote(total_flag)

  // Every base has a column for each breakdown, so any of them gives that column's type.
  base = bases.first() else panic("a report has a total, and so a source")
  blanks = groups.map(group => "{null_like(group, base.name)} AS {group}")
  list_groups(report, totals_name, ["0 AS {flag}"])
    + ["UNION ALL"]
    + select(blanks + calculate(report) + ["1 AS {flag}"])
    + ["FROM {overall_name}"]
    + order_by([flag] + groups)
}

fn list_groups(report: Report, totals_name: Str, last_columns: [Text] = []) -> List<Text> {
  var lines =
    select(group_columns(report) + calculate(report) + last_columns) + ["FROM {totals_name}"]
  if report.timeline() is some(timeline) { lines.append(where_listed(timeline)) }
  lines
}

// Writes a column for each metric.
fn calculate(report: Report) -> List<Text> {
  report.metrics.map(metric => {
    formula = metric.formula.write(:sql, name => quote(name))
    if formula == quote(metric.name) { formula } else { "{formula} AS {quote(metric.name)}" }
  })
}

fn order_by(columns: [Text]) -> List<Text> {
  if columns.is_empty() { return [] }
  ["ORDER BY {columns.map(column => "{column} NULLS LAST").join(", ")}"]
}

fn group_columns(report: Report) -> List<Text> {
  report.breakdowns.map(breakdown => quote(breakdown.name))
}

fn select(columns: [Text]) -> List<Text> {
  var lines: List<Text> = ["SELECT"]
  for index, column in columns {
    lines.push(if index + 1 < columns.size { "  {column}," } else { "  {column}" })
  }

  lines
}

// This goes by position, since a breakdown's name could also be a column of a joined table.
fn group_by(breakdown_count: Size) -> List<Text> {
  if breakdown_count == 0 { return [] }
  ["GROUP BY {List.filled_by(breakdown_count, index => "{index + 1}").join(", ")}"]
}

fn indent(lines: [Text]) -> List<Text> { lines.map(line => "  {line}") }
