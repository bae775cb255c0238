// All the definitions, once they've been checked against each other.
import ./blocks { Block, File, Kind }
import ./links { Link }
import ./metrics { Metrics }
import ./problems { read_each }
import ./reports { Report }
import ./routes { Routes }
import ./tables { Tables }

pub data Catalog {
  tables: Tables,
  links: List<Link>,
  routes: Routes,
  metrics: Metrics,
  reports: List<Report>,
}

// Each kind of definition relies on the kinds before it. So this stops after the first kind that
// has problems, and one mistake isn't reported again by everything that uses it.
pub fn read(files: [File]) -> Catalog {
  all = blocks.read_all(files)
  described = read_each(of_kind(all, :table), block => tables.read(block))
  known_tables = Map.of(described, table => (table.name, Frozen.of(table)))
  known_links = read_each(of_kind(all, :link), block => links.read(block, known_tables))
  routes = Routes(known_links)
  known_metrics = metrics.read_all(of_kind(all, :metric), known_tables, routes)
  planned = read_each(of_kind(all, :report), block => {
    reports.read(block, known_tables, routes, known_metrics)
  })

  Catalog {
    tables: known_tables,
    links: known_links,
    routes,
    metrics: known_metrics,
    reports: planned,
  }
}

fn of_kind(all: [Block], kind: Kind) -> List<Block> { all.filter(block => block.kind == kind) }

pub fn Catalog.summary(self) -> Text {
  [
    @tables.size.with_noun("table", "tables"),
    @links.size.with_noun("link", "links"),
    @metrics.size.with_noun("metric", "metrics"),
    @reports.size.with_noun("report", "reports"),
  ].join(", ")
}
