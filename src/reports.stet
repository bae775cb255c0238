// Reports, and the plan for each: which tables are totaled, and what each one is joined to.
import ./blocks { Block }
import ./conditions { Condition, Filter }
import ./fields { Field, JoinedField }
import ./lines { Line, first_repeated }
import ./metrics { Metric, Metrics }
import ./paths { JoinPath }
import ./problems { Place }
import ./routes { Routes, all_end_at }
import ./tables { Table, Tables }
import ./totals { Total }

// `name` is its column's name in the report.
pub type Breakdown {
  pub readonly name: Text,
  pub readonly field: Field,
  via: List<JoinPath>,
  place: Place,
}
  claim all_end_at(@via, @field.table)

// A table that's totaled on its own. `groups` has an entry for each of the report's breakdowns, and
// `filters` one for each of its conditions.
pub data Source {
  table: Frozen<Table>,
  totals: List<Total>,
  groups: List<JoinedField>,
  filters: List<Filter>,
}

pub data Report {
  name: Text,
  about: Text,
  metrics: List<Frozen<Metric>> = [],
  breakdowns: List<Breakdown> = [],
  conditions: List<Condition> = [],
  sources: List<Source> = [],
}

// report revenue_by_region
//   show revenue, order_count
//   by regions.name as region via buyer.home
//   where year(orders.placed_at) = 2027
pub fn read(block: Block, known_tables: Tables, routes: Routes, known_metrics: Metrics) -> Report {
  block.head.finish()
  var report = Report { name: block.name, about: block.about }
  for detail in block.details {
    var line = copy detail
    if line.eat("show") {
      report.metrics.append(read_metrics(edit line, known_metrics))
    } else if line.eat("by") {
      report.breakdowns.push(read_breakdown(edit line, known_tables, routes))
    } else if line.eat("where") {
      report.conditions.push(conditions.read(edit line, known_tables, routes))
    } else {
      fail line.expected("`show`, `by`, `where` or `about`")
    }

    line.finish()
  }

  if report.metrics.is_empty() { fail block.head.problem("a report needs a `show` line") }
  refuse_repeated_columns(report, block.head.place)
  report.sources = plan_sources(report, routes)
  report
}

fn read_metrics(edit line: Line, known_metrics: Metrics) -> List<Frozen<Metric>> {
  line.names("a metric").map(name => {
    known_metrics.get(name) else fail line.problem("there's no metric named {name}")
  })
}

fn read_breakdown(edit line: Line, known_tables: Tables, routes: Routes) -> Breakdown {
  field = fields.read(edit line, known_tables)
  name = if line.eat("as") { line.name("a name for the column") } else { field.default_name() }
  Breakdown { name, field, via: routes.read_via(edit line, field.table), place: line.place }
}

fn refuse_repeated_columns(report: Report, place: Place) {
  shown = report.metrics.map(metric => metric.name)
  if first_repeated(shown) is some(name) { fail place.problem("{name} is shown twice") }

  // A total is a column inside the query, even if it isn't shown.
  var taken = Set.of(shown)
  for metric in report.metrics { taken.extend(metric.totals.map(total => total.name)) }
  for breakdown in report.breakdowns {
    if taken.has(breakdown.name) {
      fail breakdown.place.problem(
        "this report already uses the name {breakdown.name}. Choose another with `as`"
      )
    }

    taken.add(breakdown.name)
  }
}

// Gathers the totals by table. Two tables' totals are never taken from one join, where each
// table's rows would multiply the other's.
fn plan_sources(report: Report, routes: Routes) -> List<Source> {
  var sources = Map<Text, Source>()
  for metric in report.metrics {
    for total in metric.totals {
      edit source = sources.get_or_insert_by(total.table.name, () => {
        new_source(total.table, metric.name, report, routes)
      })

      if not source.totals.any(other => other.name == total.name) { source.totals.push(total) }
    }
  }

  sources.values()
}

// `metric` is the one to name if the table can't be joined as the report asks.
fn new_source(table: Frozen<Table>, metric: Str, report: Report, routes: Routes) -> Source {
  groups = report.breakdowns.map(breakdown => {
    breakdown.field.join_from(table.name, breakdown.via, routes) catch refusal {
      fail breakdown.place.problem(
        "{metric} can't be broken down by {breakdown.field}: {refusal.reason}"
      )
    }
  })

  filters = report.conditions.map(condition => condition.filter_for(table.name, metric, routes))
  Source { table, totals: [], groups, filters }
}
