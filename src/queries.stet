// Writes a report's query. It totals each source on its own, brings those totals together with one
// row for each group, and only then works out the metrics.
import ./conditions { Filter }
import ./fields { JoinedField }
import ./joins { Joins, quote, unused_name }
import ./reports { Report, Source }
import ./totals { Aggregate, Total }

// One part of a WITH clause. `name` is quoted.
data Subquery { name: Text, lines: List<Text> }

pub fn write(report: Report) -> Text {
  // A subquery would hide a real table that had its name.
  var taken = Set.of(report.sources.flat_map(source => joins_for(source).stored_names()))
  var subqueries = report.sources.map(source => Subquery {
    name: unused_name("totals_of_{source.table.name}", edit taken),
    lines: total_source(source, report),
  })

  if subqueries.size > 1 {
    lines = combine(report, subqueries.map(subquery => subquery.name))
    subqueries.push(Subquery { name: unused_name("totals", edit taken), lines })
  }

  parts = subqueries.map(subquery => "{subquery.name} AS (\n{indent(subquery.lines).join("\n")}\n)")
  last = subqueries[subqueries.size - 1].name
  "WITH {parts.join(",\n")}\n{calculate(report, last).join("\n")};\n"
}

fn joins_for(source: Source) -> Joins {
  filters = source.all_filters() + source.totals.flat_map(total => total.filters)
  joined = source.groups + filters.map(filter => filter.joined)
  Joins(source.table, joined.map(field => field.steps))
}

fn total_source(source: Source, report: Report) -> List<Text> {
  joins = joins_for(source)
  var columns = List<Text>()
  for index, group in source.groups {
    columns.push("{write_field(group, joins)} AS {quote(report.breakdowns[index].name)}")
  }

  for total in source.totals {
    columns.push("{write_total(total, joins)} AS {quote(total.name)}")
  }

  var lines = select(columns) + joins.from_clause()
  filters = source.all_filters()
  if not filters.is_empty() { lines.push("WHERE {write_filters(filters, joins)}") }
  lines + group_by(report)
}

fn write_field(joined: JoinedField, joins: Joins) -> Text {
  column = joins.column(joined.steps, joined.field.column.name)
  period = joined.field.period else return column
  period.write_around("CAST({column} AS VARCHAR)")
}

fn write_filters(filters: [Filter], joins: Joins) -> Text {
  filters
    .map(filter => "{write_field(filter.joined, joins)} {filter.test.write(:sql)}")
    .join(" AND ")
}

// A metric's own filters go inside its total, where they can't affect another metric.
fn write_total(total: Total, joins: Joins) -> Text {
  var value =
    total.amount.map(amount => amount.expression.write(:sql, name => joins.column([], name)))

  // PostgreSQL has no MIN or MAX of booleans. SQLite already keeps them as 0 and 1.
  if total.kind() is :boolean { value = value.map(column => "CAST({column} AS INTEGER)") }

  amount = if total.filters.is_empty() {
    value else "*"
  } else {
    "CASE WHEN {write_filters(total.filters, joins)} THEN {value else "1"} END"
  }

  match total.aggregate {
    :sum => "COALESCE(SUM({amount}), 0)"
    :count => "COUNT({amount})"
    :count_distinct => "COUNT(DISTINCT {amount})"
    :min => "MIN({amount})"
    :max => "MAX({amount})"
  }
}

// The sources' rows are stacked and not joined. That keeps a group that only some sources have, and
// matches up NULL groups, which a join on `=` wouldn't. A group gets one value for each total, from
// its own source, and only blanks from the others.
fn combine(report: Report, subquery_names: [Text]) -> List<Text> {
  groups = report.breakdowns.map(breakdown => quote(breakdown.name))
  var stacked = List<Text>()
  for index, name in subquery_names {
    var cells = copy groups
    for owner, source in report.sources {
      for total in source.totals {
        column = quote(total.name)
        cells.push(
          if owner == index { column } else { "{blank(total, subquery_names[owner])} AS {column}" }
        )
      }
    }

    if index > 0 { stacked.push("UNION ALL") }
    stacked.push("SELECT {cells.join(", ")} FROM {name}")
  }

  merged = report.sources.flat_map(source => source.totals).map(total => {
    function = if is_zero_without_rows(total.aggregate) { "SUM" } else { "MAX" }
    "{function}({quote(total.name)}) AS {quote(total.name)}"
  })

  select(groups + merged) + ["FROM ("] + indent(stacked) + [") AS stacked"] + group_by(report)
}

table is_zero_without_rows(aggregate: Aggregate) -> Bool {
  :sum or :count or :count_distinct => true
  :min or :max                      => false
}

// The empty subquery is a NULL of the total's own type. PostgreSQL would take two bare NULLs in a
// UNION for text.
fn blank(total: Total, subquery_name: Str) -> Text {
  if is_zero_without_rows(total.aggregate) { return "0" }
  "(SELECT {quote(total.name)} FROM {subquery_name} WHERE 1 = 0)"
}

fn calculate(report: Report, totals_name: Str) -> List<Text> {
  groups = report.breakdowns.map(breakdown => quote(breakdown.name))
  metrics = report.metrics.map(metric => {
    formula = metric.formula.write(:sql, name => quote(name))
    if formula == quote(metric.name) { formula } else { "{formula} AS {quote(metric.name)}" }
  })

  var lines = select(groups + metrics) + ["FROM {totals_name}"]
  if not groups.is_empty() {
    lines.push("ORDER BY {groups.map(group => "{group} NULLS LAST").join(", ")}")
  }

  lines
}

fn select(columns: [Text]) -> List<Text> {
  var lines: List<Text> = ["SELECT"]
  for index, column in columns {
    lines.push(if index + 1 < columns.size { "  {column}," } else { "  {column}" })
  }

  lines
}

// This goes by position, since a breakdown's name could also be a column of a joined table.
fn group_by(report: Report) -> List<Text> {
  if report.breakdowns.is_empty() { return [] }
  ["GROUP BY {List.filled_by(report.breakdowns.size, index => "{index + 1}").join(", ")}"]
}

fn indent(lines: [Text]) -> List<Text> { lines.map(line => "  {line}") }
