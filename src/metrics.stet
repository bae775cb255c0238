// Metrics: the named calculations that reports share.
import ./blocks { Block }
import ./expressions { Expression }
import ./lines { Line }
import ./problems { read_each }
import ./tables { Tables }
import ./totals { Aggregate, Total }

// The names in `formula` are those of `totals`.
pub data Metric { name: Text, about: Text, totals: List<Total>, formula: Expression }

pub type Metrics = Map<Text, Frozen<Metric>>

pub fn read_all(blocks: [Block], known_tables: Tables) -> Metrics {
  found = read_each(blocks, block => read(block, known_tables))
  Map.of(found, metric => (metric.name, Frozen.of(metric)))
}

// metric revenue = sum(orders.amount)
fn read(block: Block, known_tables: Tables) -> Metric {
  var head = copy block.head
  head.skip("=")
  aggregate = read_aggregate(edit head)
  total = totals.read(edit head, block.name, aggregate, known_tables)
  head.finish()
  if block.details.first() is some(detail) { fail detail.expected("`about`") }
  Metric { name: block.name, about: block.about, totals: [total], formula: :name(block.name) }
}

fn read_aggregate(edit line: Line) -> Aggregate {
  function = line.name("a calculation")
  line.skip("(")
  Aggregate.from_name(function)
    else fail line.problem("{function} isn't sum, count, count_distinct, min or max")
}
