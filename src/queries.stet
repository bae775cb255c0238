// Writes a report's query. It totals each source on its own, brings those totals together with one
// row for each group, and only then works out the metrics.
import ./joins { quote }
import ./queries/bases { Base, add_bases, group_columns, joins_for }
import ./queries/looking_back { add_later_parts, look_back, where_listed }
import ./queries/parts { add_combined, part_of }
import ./queries/sql { WithClause, null_like, order_by, select }
import ./queries/total_row { add_overall }
import ./reports { Report }
import ./requests { total_flag }

pub fn write(report: Report) -> Text {
  // A subquery would hide a real table that had its name.
  var clause = WithClause {
    taken: Set.of(report.sources.flat_map(source => joins_for(source).stored_names())),
  }

  bases = add_bases(edit clause, report)
  timeline = report.timeline()
  var parts = bases.map(base => part_of(base))
  if timeline is some(periods) {
    parts.append(add_later_parts(edit clause, bases, report, periods))
  }

  groups = group_columns(report)
  var last = add_combined(edit clause, "totals", groups, parts)
  if timeline is some(periods) {
    last = clause.add("looking_back", look_back(report, periods, last))
  }

  ending = if report.has_total_row {
    overall = add_overall(edit clause, report, bases)
    list_with_total_row(report, last, overall, bases)
  } else {
    list_groups(report, last) + order_by(groups)
  }

  clause.write(ending)
}

fn list_with_total_row(
  report: Report,
  totals_name: Str,
  overall_name: Str,
  bases: [Base],
) -> List<Text> {
  groups = group_columns(report)
  flag = quote(total_flag)

  // Every base has a column for each breakdown, so any of them gives that column's type.
  base = bases.first() else panic("a report has a total, and so a source")
  blanks = groups.map(group => "{null_like(group, base.name)} AS {group}")
  list_groups(report, totals_name, ["0 AS {flag}"])
    + ["UNION ALL"]
    + select(blanks + calculate(report) + ["1 AS {flag}"])
    + ["FROM {overall_name}"]
    + order_by([flag] + groups)
}

fn list_groups(report: Report, totals_name: Str, last_columns: [Text] = []) -> List<Text> {
  var lines =
    select(group_columns(report) + calculate(report) + last_columns) + ["FROM {totals_name}"]
  if report.timeline() is some(timeline) { lines.append(where_listed(timeline)) }
  lines
}

// Writes a column for each metric.
fn calculate(report: Report) -> List<Text> {
  report.metrics.map(metric => {
    formula = metric.formula.write(:sql, name => quote(name))
    if formula == quote(metric.name) { formula } else { "{formula} AS {quote(metric.name)}" }
  })
}
