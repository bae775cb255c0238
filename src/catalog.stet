// All the definitions, once they've been checked against each other.
import ./blocks { File }
import ./problems { read_each }
import ./tables { Tables }

pub data Catalog { tables: Tables }

// Each kind of definition relies on the kinds before it. So this stops after the first kind that
// has problems, and one mistake isn't reported again by everything that uses it.
pub fn read(files: [File]) -> Catalog {
  all = blocks.read_all(files)
  described = read_each(all.filter(block => block.kind is :table), block => tables.read(block))
  known_tables = Map.of(described, table => (table.name, Frozen.of(table)))

  Catalog { tables: known_tables }
}

pub fn Catalog.summary(self) -> Text { @tables.size.with_noun("table", "tables") }
