// Reports, and the plan for each: which tables are totaled, and what each one is joined to.
import ./blocks { Block }
import ./conditions { Condition, Filter }
import ./fields { Field, JoinedField }
import ./lines { Line, first_repeated }
import ./metrics { Metric, Metrics }
import ./paths { JoinPath }
import ./problems { Place }
import ./routes { Routes, all_end_at }
import ./tables { Table, Tables }
import ./totals { Total }

// `name` is its column's name in the report.
pub type Breakdown {
  pub readonly name: Text,
  pub readonly field: Field,
  via: List<JoinPath>,
  place: Place,
}
  claim all_end_at(@via, @field.table)

// What a report's lines ask for.
data Request {
  metrics: List<Frozen<Metric>> = [],
  breakdowns: List<Breakdown> = [],
  conditions: List<Condition> = [],
}

// A table that's totaled on its own.
pub type Source {
  pub readonly table: Frozen<Table>,
  pub readonly totals: List<Total>,
  pub readonly groups: List<JoinedField>,
  pub readonly filters: List<Filter>,
}
  // It takes only its own table's totals, and none twice.
  claim every total in @totals { total.table.name == @table.name }
  claim @totals.all_distinct(total => total.name)
  // Every join is part of an unbroken chain of Steps that starts at this table.
  claim every group in @groups { group.is_joined_from(@table.name) }
  claim every filter in @filters { filter.joined.is_joined_from(@table.name) }

// Whether it has each of these breakdowns and conditions, in order, and no others.
spec fn Source.applies(self, breakdowns: [Breakdown], conditions: [Condition]) -> Bool {
  @groups.size == breakdowns.size
    and @filters.size == conditions.size
    and (every i, breakdown in breakdowns { @groups[i].field == breakdown.field })
    and every i, condition in conditions {
      @filters[i].joined.field == condition.field and @filters[i].test == condition.test
    }
}

// Whether each field is joined as it would be if this table and that field were the whole report.
spec fn Source.takes_chosen_paths(
  self,
  breakdowns: [Breakdown],
  conditions: [Condition],
  routes: Routes,
) -> Bool {
  @applies(breakdowns, conditions)
    and (every i, breakdown in breakdowns {
      breakdown.field.join_from(@table.name, breakdown.via, routes) returns joined
        and @groups[i] == joined
    })
    and every i, condition in conditions {
      condition.field.join_from(@table.name, condition.via, routes) returns joined
        and @filters[i].joined == joined
    }
}

// Tables and totals go by their names, which are only tested to be unique.
spec fn Source.takes(self, wanted: Total) -> Bool {
  @table.name == wanted.table.name and any total in @totals { total.name == wanted.name }
}

spec fn is_needed(total: Total, metrics: [Frozen<Metric>]) -> Bool {
  any metric in metrics { metric.totals.has(total) }
}

pub type Report {
  pub readonly name: Text,
  pub readonly about: Text,
  pub readonly metrics: List<Frozen<Metric>>,
  pub readonly breakdowns: List<Breakdown>,
  conditions: List<Condition>,
  pub readonly sources: List<Source>,
}
  claim every source in @sources { source.applies(@breakdowns, @conditions) }
  // No table is totaled twice, and the totals that are taken are just those that the metrics need.
  claim @sources.all_distinct(source => source.table.name)
  claim every metric in @metrics {
    every total in metric.totals {
      any source in @sources { source.takes(total) }
    }
  }
  claim every source in @sources {
    source.totals.size > 0 and every total in source.totals { is_needed(total, @metrics) }
  }

// report revenue_by_region
//   show revenue, order_count
//   by regions.name as region via buyer.home
//   where year(orders.placed_at) = 2027
pub fn read(block: Block, known_tables: Tables, routes: Routes, known_metrics: Metrics) -> Report {
  claim if succeeds {
    every source in result.sources {
      source.takes_chosen_paths(result.breakdowns, result.conditions, routes)
    }
  }

  block.head.finish()
  var request = Request {}
  for detail in block.details {
    var line = copy detail
    if line.eat("show") {
      request.metrics.append(read_metrics(edit line, known_metrics))
    } else if line.eat("by") {
      request.breakdowns.push(read_breakdown(edit line, known_tables, routes))
    } else if line.eat("where") {
      request.conditions.push(conditions.read(edit line, known_tables, routes))
    } else {
      fail line.expected("`show`, `by`, `where` or `about`")
    }

    line.finish()
  }

  if request.metrics.is_empty() { fail block.head.problem("a report needs a `show` line") }
  refuse_repeated_columns(request, block.head.place)
  sources = plan_sources(request, routes)
  Report {
    name: block.name,
    about: block.about,
    metrics: request.metrics,
    breakdowns: request.breakdowns,
    conditions: request.conditions,
    sources,
  }
}

fn read_metrics(edit line: Line, known_metrics: Metrics) -> List<Frozen<Metric>> {
  line.names("a metric").map(name => {
    known_metrics.get(name) else fail line.problem("there's no metric named {name}")
  })
}

fn read_breakdown(edit line: Line, known_tables: Tables, routes: Routes) -> Breakdown {
  field = fields.read(edit line, known_tables)
  name = if line.eat("as") { line.name("a name for the column") } else { field.default_name() }
  Breakdown { name, field, via: routes.read_via(edit line, field.table), place: line.place }
}

fn refuse_repeated_columns(request: Request, place: Place) {
  shown = request.metrics.map(metric => metric.name)
  if first_repeated(shown) is some(name) { fail place.problem("{name} is shown twice") }

  // A total is a column inside the query, even if it isn't shown.
  var taken = Set.of(shown)
  for metric in request.metrics { taken.extend(metric.totals.map(total => total.name)) }
  for breakdown in request.breakdowns {
    if taken.has(breakdown.name) {
      fail breakdown.place.problem(
        "this report already uses the name {breakdown.name}. Choose another with `as`"
      )
    }

    taken.add(breakdown.name)
  }
}

// Gathers the totals by table. Two tables' totals are never taken from one join, where each
// table's rows would multiply the other's.
fn plan_sources(request: Request, routes: Routes) -> List<Source> {
  claim if succeeds { result.all_distinct(source => source.table.name) }
  claim if succeeds {
    every source in result { source.is_part_of(request, routes) }
  }

  claim if succeeds {
    every metric in request.metrics {
      every total in metric.totals {
        any source in result { source.takes(total) }
      }
    }
  }

  var sources = Map<Text, Source>()
  for done, metric in request.metrics {
    for at, total in metric.totals {
      invariant every i in 0..done {
        every earlier in request.metrics[i].totals { is_taken(earlier, sources) }
      }

      invariant every i in 0..at { is_taken(metric.totals[i], sources) }

      add_total(edit sources, total, metric.name, request, routes)
    }
  }

  sources.values()
}

spec fn Source.is_part_of(self, request: Request, routes: Routes) -> Bool {
  @takes_chosen_paths(request.breakdowns, request.conditions, routes)
    and @totals.size > 0
    and every total in @totals { is_needed(total, request.metrics) }
}

spec fn is_taken(total: Total, sources: Map<Text, Source>) -> Bool {
  sources.get(total.table.name) is some(source) and source.takes(total)
}

// Puts a total in its own table's source, unless an earlier metric has put it there.
fn add_total(
  edit sources: Map<Text, Source>,
  total: Total,
  metric: Str,
  request: Request,
  routes: Routes,
) {
  proved require is_needed(total, request.metrics)
  proved require every name, source in sources {
    source.table.name == name and source.is_part_of(request, routes)
  }

  claim if succeeds {
    every name, source in sources {
      source.table.name == name and source.is_part_of(request, routes)
    }
  }

  claim if succeeds { is_taken(total, sources) }
  claim if succeeds {
    every other: Total {
      if is_taken(other, old sources) { is_taken(other, sources) }
    }
  }

  edit source = sources.get_or_insert_by(total.table.name, () => {
    new_source(total.table, metric, request, routes)
  })

  if not source.totals.any(other => other.name == total.name) { source.totals.push(total) }
}

// `metric` is the one to name if the table can't be joined as the report asks.
fn new_source(table: Frozen<Table>, metric: Str, request: Request, routes: Routes) -> Source {
  claim if succeeds { result.table.name == table.name and result.totals.size == 0 }
  claim if succeeds {
    result.takes_chosen_paths(request.breakdowns, request.conditions, routes)
  }

  groups = request.breakdowns.map(breakdown => {
    breakdown.field.join_from(table.name, breakdown.via, routes) catch refusal {
      fail breakdown.place.problem(
        "{metric} can't be broken down by {breakdown.field}: {refusal.reason}"
      )
    }
  })

  filters = request.conditions.map(condition => condition.filter_for(table.name, metric, routes))
  Source { table, totals: [], groups, filters }
}
