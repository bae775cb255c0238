// Finds the breakdowns that a metric supports, for the dictionary to offer.
import ./date_rule { DateRule }
import ./metrics { Metric }
import ./paths
import ./routes { Routes }
import ./tables { ColumnName, Tables }

pub type Offer = nothing | only_bare_period | columns(Columns)

// The columns of these tables, apart from the exceptions, by any path that has no closed link.
pub data Columns {
  tables: List<Text>,
  exceptions: List<ColumnName>,
  closed_links: List<ClosedLink>,
}

// A link that a path from this one of the metric's tables comes to, and can't follow.
pub data ClosedLink { source: Text, link: Text }

// The tables that one of a metric's tables can be joined to, under the rule for its totals' dates.
data Reach { tables: Set<Text>, rule: DateRule, closed_links: List<ClosedLink> }

pub fn for_metric(metric: Metric, known_tables: Tables, routes: Routes) -> Offer {
  sources = Set.of(metric.totals.map(total => total.table.name)).keys()
  reaches = sources.map(source => reach_of(source, metric, routes))
  dates = date_rule.dates_looked_at(metric.totals)
  var offered = List<Text>(), exceptions = Set.of(dates.map(date => date.field.column_name()))
  for table in reaches[0].tables {
    if not reaches.all(reach => reach.tables.has(table)) { continue }
    columns = known_tables[table].columns
    ruled_out = columns
      .map(column => ColumnName { table, name: column.name })
      .filter(column => reaches.any(reach => reach.rule.rules_out(column)))
    if ruled_out.size == columns.size { continue }
    offered.push(table)
    exceptions.extend(ruled_out)
  }

  if offered.is_empty() {
    return if metric.totals.any(total => total.date is none) { :nothing } else { :only_bare_period }
  }

  :columns(Columns {
    tables: offered,
    exceptions: exceptions.keys(),
    closed_links: reaches.flat_map(reach => reach.closed_links),
  })
}

fn reach_of(source: Str, metric: Metric, routes: Routes) -> Reach {
  rule = date_rule.for_totals(metric.totals.filter(total => total.table.name == source), routes)
  closed = rule.closed_edges(routes)
  reached = Set.of(paths.explore(routes.graph, source, closed).map(arrival => arrival.table))
  met = Set.of(closed.filter(edge => reached.has(edge.from)).map(edge => edge.link))
  Reach { tables: reached, rule, closed_links: met.map(link => ClosedLink { source, link }) }
}
