// Writes the data dictionary, a Markdown page that explains each report and metric.
import ./catalog { Catalog }
import ./conditions { Filter }
import ./fields { JoinedField }
import ./joins { stored_column, stored_name }
import ./links { End, Link }
import ./look_backs { Earlier }
import ./markdown_text { code, escape }
import ./metrics { Metric }
import ./offers { Columns, Offer }
import ./reports { Report, Timeline }
import ./requests { Breakdown, total_flag }
import ./sources { Source }
import ./tables { Table }
import ./totals { Total, current_totals }

const introduction = """
  Every number is worked out in the same way. Each table is totaled on its own, joined only to
  tables that have at most one row for each of its rows. The totals are then lined up by group,
  and any arithmetic on them comes last.

  A row with no match, such as an order with no customer, is counted in a group whose label is
  NULL. A sum or a count of no rows is 0, and dividing by 0 gives NULL.
  """

const looking_back =
  "The other breakdowns stay the same, and in the NULL period each look back is NULL."

const total_row = "Add the total row, even if there's no other. Take each total again from the "
  + "same rows, without grouping them, and work out the metrics from those totals. So a distinct "
  + "count or a ratio isn't the sum of its column."

const key_warning = """
  The numbers are right only if each key is unique in the database. The query below a key lists
  any values that break it, and should return no rows.
  """

pub fn write(catalog: Catalog) -> Text {
  var page: List<Text> = ["# Data dictionary", introduction, "## Reports"]
  for report in catalog.reports { page.append(describe_report(report)) }

  page.push("## Metrics")
  for _, metric in catalog.metrics { page.append(describe_metric(metric.value, catalog)) }

  page.extend(["## Tables", key_warning])
  for _, table in catalog.tables { page.append(describe_table(table.value)) }

  if not catalog.links.is_empty() {
    page.extend(["## Links", bullets(catalog.links.map(link => describe_link(link)))])
  }

  "{page.filter(paragraph => not paragraph.is_empty()).join("\n\n")}\n"
}

fn describe_report(report: Report) -> List<Text> {
  groups = report.breakdowns.map(breakdown => describe_breakdown(breakdown))
  shown = report.metrics.map(metric => "{link_to("metric", metric.name)}. {escape(metric.about)}")
  var rows = if groups.is_empty() { "one row" } else { "one row for each group" }
  var columns = groups + shown
  if report.has_total_row {
    rows.add(" and then a total row")
    columns.push(
      "`{total_flag}` is 1 in the total row, and 0 in the others. "
        + "Each breakdown is NULL in the total row, so this tells it from the NULL group."
    )
  }

  [
    "### Report {escape(report.name)}",
    escape(report.about),
    "[{escape(report.name)}.sql]({report.name}.sql) returns {rows}, with these columns:",
    bullets(columns),
    "How it's calculated:",
    calculation_steps(report),
  ]
}

fn describe_breakdown(breakdown: Breakdown) -> Text {
  match breakdown.grouping {
    :column(field) => "`{breakdown.name}` is `{field}`."
    :bare(period) => "`{breakdown.name}` is the {period.name} of each total's own date, "
      + "or NULL for a row that has none."
  }
}

fn calculation_steps(report: Report) -> Text {
  var steps = report.sources.map(source => describe_source(source))
  if report.sources.size > 1 {
    steps.push(
      "Put these totals side by side. Taking them separately keeps any row from being repeated."
    )
  }

  timeline = report.timeline()
  if timeline is not none { steps.push(describe_look_backs(report)) }
  for metric in report.metrics {
    formula = metric.formula.write(:plain, name => name)
    if formula != metric.name {
      steps.push("From the totals, work out `{metric.name}` as `{formula}`.")
    }
  }

  for filter in timeline?.filters else [] {
    condition = code("{filter.period.name} {filter.test.write(:plain)}")
    steps.push("List only the periods where {condition}. The others still count for looking back.")
  }

  if report.has_total_row {
    steps.push(
      total_row + (timeline.map(periods => describe_total_periods(report, periods)) else "")
    )
  }

  List.filled_by(steps.size, index => "{index + 1}. {steps[index]}").join("\n")
}

// Says which periods' rows are in the total row of a report that looks back.
fn describe_total_periods(report: Report, timeline: Timeline) -> Text {
  details = report.sources.flat_map(source => source.totals).map(total => {
    "`{total.name}` takes {describe_counted_rows(total, timeline)}."
  })

  nested(details)
}

fn describe_counted_rows(total: Total, timeline: Timeline) -> Text {
  earlier = total.earlier else return "the rows of the periods that are listed"
  if earlier.kind is not :running { return "the rows that the listed periods look back at" }
  last = timeline.last_allowed() else return "no rows, since the filters allow no dated period"
  if last == timeline.period.last { return "each dated row once" }
  "each row dated in or before `{last}` once. That's the last period that the filters allow"
}

fn describe_look_backs(report: Report) -> Text {
  details = report.sources.flat_map(source => source.totals).filter_map(total => {
    earlier = try total.earlier
    "{describe_earlier(earlier)} "
      + "Each dated group of `{earlier.of}` is also listed {earlier.kind.listed}."
  })

  "Look back. {looking_back}{nested(details)}"
}

fn describe_earlier(earlier: Earlier) -> Text {
  "`{earlier}` is `{earlier.of}` worked out on the rows dated in {earlier.kind.when}."
}

fn describe_source(source: Source) -> Text {
  details = source.all_filters().map(filter => "Keep those where {describe_filter(filter)}.")
    + source.groups.map(group => "Group them by `{group.field}`{describe_path(group)}.")
    + current_totals(source.totals).map(total => "`{total.name}` is {describe_total(total)}.")
  "Take the rows of {link_to("table", source.table.name)}.{nested(details)}"
}

fn describe_path(joined: JoinedField) -> Text {
  if joined.steps.is_empty() { return "" }
  hops = joined.steps.map(step => "`{step.link}` to `{step.to.table.name}`")
  " (following {hops.join(", then ")})"
}

fn describe_filter(filter: Filter) -> Text {
  "{code("{filter.joined.field} {filter.test.write(:plain)}")}{describe_path(filter.joined)}"
}

fn describe_total(total: Total) -> Text {
  table = total.table.name
  value = total.amount.map(amount => amount.expression.write(:plain, name => "{table}.{name}"))
  what = match (total.aggregate, value) {
    (_, none) => "the number of rows of `{table}`"
    (:sum, some(amount)) => "the sum of `{amount}`"
    (:count, some(amount)) => "the number of rows that have a value for `{amount}`"
    (:count_distinct, some(amount)) => "the number of different values of `{amount}`"
    (:min, some(amount)) => "the lowest value of `{amount}`"
    (:max, some(amount)) => "the highest value of `{amount}`"
  }

  if total.filters.is_empty() { return what }
  "{what}, where {total.filters.map(filter => describe_filter(filter)).join(" and ")}"
}

fn describe_metric(metric: Metric, catalog: Catalog) -> List<Text> {
  var facts = List<Text>()
  if metric.formula != :name(metric.name) {
    formula = (metric.written else metric.formula).write(:plain, name => name)
    facts.push("It's `{formula}`, worked out after totaling.")
  }

  for earlier in metric.look_backs { facts.push(describe_earlier(earlier)) }
  if not metric.look_backs.is_empty() { facts.push(describe_period(metric)) }
  for total in current_totals(metric.totals) {
    facts.push("`{total.name}` is {describe_total(total)}.")
    if total.date is some(date) {
      facts.push("`{total.name}` is dated by `{date.field}`{describe_path(date)}.")
    }
  }

  facts.push(
    if not metric.look_backs.is_empty() {
      "It has no overall value, so don't add up its groups. "
        + "For a whole period, use a report with no other breakdown."
    } else if adds_up(metric) {
      "Its groups add up to its overall value."
    } else {
      "To get an overall value, don't add up its groups. Use a report with no breakdown."
    }
  )

  facts.append(describe_offer(offers.for_metric(metric, catalog.tables, catalog.routes)))
  users = catalog.reports.filter_map(report => {
    if report.metrics.any(shown => shown.name == metric.name) {
      link_to("report", report.name)
    } else {
      none
    }
  })

  if not users.is_empty() { facts.push("It's shown in {users.join(", ")}.") }

  ["### Metric {escape(metric.name)}", escape(metric.about), bullets(facts)]
}

fn describe_period(metric: Metric) -> Text {
  is_daily = metric.look_backs.all(earlier => earlier.kind is :running)
  choices = if is_daily { "`by month` or `by day`" } else { "`by month`, but not `by day`" }
  "Its report needs a bare period, such as {choices}. {looking_back}"
}

fn describe_offer(offer: Offer) -> List<Text> {
  match offer {
    :nothing => ["It can't be broken down."]
    :only_bare_period => ["It can go by a bare period, such as `by month`, but by no column."]
    :columns(columns) => [describe_columns(columns)] + columns.closed_links.map(closed => {
      "A breakdown's path from `{closed.source}` can't follow `{closed.link}`, "
        + "which is on the date."
    })
  }
}

fn describe_columns(columns: Columns) -> Text {
  offered = columns.tables.map(table => link_to("table", table)).join(", ")
  exceptions = columns.exceptions.map(column => "`{column}`").join(", ")
  apart = if exceptions.is_empty() { "" } else { ", apart from {exceptions}" }
  "It can be broken down by the columns of {offered}{apart}."
}

// This errs toward no, as it does for a sum that's multiplied by a number.
fn adds_up(metric: Metric) -> Bool {
  metric.totals.all(total => total.aggregate is :sum | :count) and metric.formula.only_adds()
}

fn describe_table(table: Table) -> List<Text> {
  rows =
    table.columns.map(column => "| `{column.name}` | {column.kind.name} | {escape(column.about)} |")
  var paragraphs: List<Text> = [
    "### Table {escape(table.name)}",
    escape(table.about),
    "It's stored as {code(stored_name(table))}.",
  ]
  if not rows.is_empty() {
    paragraphs.push("| Column | Type | Meaning |\n|-|-|-|\n{rows.join("\n")}")
  }

  for key in table.keys {
    paragraphs.extend(["Key: `{key.join(", ")}`", "```sql\n{repeated_key_query(table, key)}\n```"])
  }

  paragraphs
}

// A NULL is never joined to, so it does no harm if that repeats.
fn repeated_key_query(table: Table, key: [Text]) -> Text {
  columns = key.map(name => "t.{stored_column(table, name)}")
  known = columns.map(column => "{column} IS NOT NULL").join(" AND ")
  "SELECT {columns.join(", ")} FROM {stored_name(table)} AS t WHERE {known}\n"
    + "GROUP BY {columns.join(", ")} HAVING COUNT(*) > 1;"
}

fn describe_link(link: Link) -> Text {
  other = if link.back is none { "many rows" } else { "at most one row" }
  "`{link.name}`: one row of {describe_end(link.to_one.to)} has {other} of "
    + "{describe_end(link.to_one.from)}. {escape(link.about)}"
}

fn describe_end(end: End) -> Text { "`{end.table.name}({end.columns.join(", ")})`" }

fn bullets(items: [Text]) -> Text { items.map(item => "- {item.trim_end()}").join("\n") }

// Writes a list below a numbered step.
fn nested(items: [Text]) -> Text { items.map(item => "\n    - {item}").join("") }

// Links to a heading such as "Metric revenue".
fn link_to(kind: Str, name: Str) -> Text { "[`{name}`](#{kind}-{name})" }
