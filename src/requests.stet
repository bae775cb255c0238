// Reads a report's lines into what they ask for. Whether that can be done is decided later.
import ./blocks { Block }
import ./conditions { Condition, PeriodFilter }
import ./fields { Field }
import ./lines { Line }
import ./metrics { Metric, Metrics }
import ./paths { JoinPath }
import ./periods { Period }
import ./problems { Place, Problem }
import ./routes { Routes, all_end_at }
import ./tables { Tables }

// A bare period is that of each total's own date.
pub type Grouping = column(Field) | bare(Period)

// `name` is its column's name in the report.
pub type Breakdown {
  pub readonly name: Text,
  pub readonly grouping: Grouping,
  pub readonly via: List<JoinPath>,
  pub readonly place: Place,
}
  claim if @grouping is :column(field) { all_end_at(@via, field.table) }

// The column that tells a total row from the NULL group.
pub const total_flag = "is_total"

// What a report's lines ask for.
pub data Request {
  place: Place,
  metrics: List<Frozen<Metric>> = [],
  breakdowns: List<Breakdown> = [],
  conditions: List<Condition> = [],
  period_filters: List<PeriodFilter> = [],
  has_total_row: Bool = false,
}

pub fn Request.look_back_problem(self, metric: Str, reason: Str) -> Problem {
  @place.problem("{metric} looks back, so {reason}")
}

pub fn has_bare_period(breakdowns: [Breakdown], period_filters: [PeriodFilter]) -> Bool {
  breakdowns.any(breakdown => breakdown.grouping is :bare(_)) or not period_filters.is_empty()
}

pub fn bare_period(breakdowns: [Breakdown]) -> Period? {
  breakdowns
    .filter_map(breakdown => if breakdown.grouping is :bare(period) { period } else { none })
    .first()
}

pub fn looks_back(metrics: [Frozen<Metric>]) -> Bool {
  metrics.any(metric => metric.totals.any(total => total.earlier is not none))
}

// A report that looks back needs the rows of periods that it doesn't list.
pub fn filters_for_rows(
  metrics: [Frozen<Metric>],
  period_filters: [PeriodFilter],
) -> [PeriodFilter] {
  if looks_back(metrics) { period_filters[..0] } else { period_filters }
}

// report revenue_by_region
//   show revenue, order_count
//   by regions.name as region via buyer.home
//   by month
//   where year(orders.placed_at) = 2027
//   total
pub fn read(block: Block, known_tables: Tables, routes: Routes, known_metrics: Metrics) -> Request {
  block.head.finish()
  var request = Request { place: block.head.place }
  for detail in block.details {
    var line = copy detail
    if line.eat("show") {
      request.metrics.append(read_metrics(edit line, known_metrics))
    } else if line.eat("by") {
      request.breakdowns.push(read_breakdown(edit line, known_tables, routes))
    } else if line.eat("where") {
      if fields.eat_bare_period(edit line) is some(period) {
        request.period_filters.push(conditions.read_period_filter(edit line, period))
      } else {
        request.conditions.push(conditions.read(edit line, known_tables, routes))
      }
    } else if line.eat("total") {
      if request.has_total_row { fail line.problem("a report can have only one `total` line") }
      request.has_total_row = true
    } else {
      fail line.expected("`show`, `by`, `where`, `total` or `about`")
    }

    line.finish()
  }

  request
}

fn read_metrics(edit line: Line, known_metrics: Metrics) -> List<Frozen<Metric>> {
  line.names("a metric").map(name => {
    known_metrics.get(name) else fail line.problem("there's no metric named {name}")
  })
}

fn read_breakdown(edit line: Line, known_tables: Tables, routes: Routes) -> Breakdown {
  if fields.eat_bare_period(edit line) is some(period) {
    name = read_alias(edit line) else period.name
    fields.refuse_via(edit line, period)
    return Breakdown { name, grouping: :bare(period), via: [], place: line.place }
  }

  field = fields.read(edit line, known_tables)
  name = read_alias(edit line) else field.default_name()
  via = routes.read_via(edit line, field.table)
  Breakdown { name, grouping: :column(field), via, place: line.place }
}

fn read_alias(edit line: Line) -> Text? {
  if line.eat("as") { line.name("a name for the column") } else { none }
}
