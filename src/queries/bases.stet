// Writes the subqueries that total each source's rows by group. The rest of a query builds on them.
import ../conditions { Filter }
import ../fields { JoinedField }
import ../joins { Joins, quote }
import ../reports { Report }
import ../sources { Source }
import ../totals { Total, current_totals }
import ./sql { WithClause, group_by, select, where_all }

// The subquery that totals a source by group.
//
// SQLite copies a subquery at each mention, with all that it mentions in turn. So what's written
// once for each column may only mention a base, which reads nothing but tables.
pub data Base { source: read Source, name: Text }

pub fn group_columns(report: Report) -> List<Text> {
  report.breakdowns.map(breakdown => quote(breakdown.name))
}

pub fn add_bases(edit clause: WithClause, report: Report) -> List<Base> {
  from report

  var bases = List<Base>()
  for source in report.sources {
    name = clause.add("totals_of_{source.table.name}", total_source(source, report))
    bases.push(Base { source, name })
  }

  bases
}

pub fn joins_for(source: Source) -> Joins {
  filters = source.all_filters() + source.totals.flat_map(total => total.filters)
  joined = source.groups + filters.map(filter => filter.joined)
  Joins(source.table, joined.map(field => field.steps))
}

fn total_source(source: Source, report: Report) -> List<Text> {
  joins = joins_for(source)
  var columns = List<Text>()
  for index, group in source.groups {
    columns.push("{write_field(group, joins)} AS {quote(report.breakdowns[index].name)}")
  }

  for total in current_totals(source.totals) {
    columns.push("{write_total(total, joins)} AS {quote(total.name)}")
  }

  select(columns) + from_rows(source, joins) + group_by(source.groups.size)
}

pub fn from_rows(source: Source, joins: Joins) -> List<Text> {
  joins.from_clause() + where_all(write_filters(source.all_filters(), joins))
}

pub fn write_field(joined: JoinedField, joins: Joins) -> Text {
  column = joins.column(joined.steps, joined.field.column.name)
  period = joined.field.period else return column
  period.write_around("CAST({column} AS VARCHAR)")
}

fn write_filters(filters: [Filter], joins: Joins) -> List<Text> {
  filters.map(filter => "{write_field(filter.joined, joins)} {filter.test.write(:sql)}")
}

// A metric's own filters go inside its total, where they can't affect another metric. So do any
// tests of its rows' periods. They can't be a CASE, whose value loses its collation in SQLite.
pub fn write_total(total: Total, joins: Joins, period_tests: [Text] = []) -> Text {
  var value =
    total.amount.map(amount => amount.expression.write(:sql, name => joins.column([], name)))

  // PostgreSQL has no MIN or MAX of booleans. SQLite already keeps them as 0 and 1.
  if total.kind() is :boolean { value = value.map(column => "CAST({column} AS INTEGER)") }

  tests = write_filters(total.filters, joins) + period_tests
  filter = if tests.is_empty() { "" } else { " FILTER (WHERE {tests.join(" AND ")})" }
  amount = value else "*"
  match total.aggregate {
    :sum => "COALESCE(SUM({amount}){filter}, 0)"
    :count => "COUNT({amount}){filter}"
    :count_distinct if tests.is_empty() => "COUNT(DISTINCT {amount})"

    // With no other aggregate, SQLite 3.40 may test just one row of each value in an index.
    :count_distinct => "COUNT(DISTINCT {amount}){filter} + 0 * COUNT(*)"
    :min => "MIN({amount}){filter}"
    :max => "MAX({amount}){filter}"
  }
}
