// Fields: the columns that reports are grouped and filtered by.
import ./lines { Line }
import ./links { Step }
import ./paths { JoinPath }
import ./routes { Routes }
import ./tables { Column, Tables }

pub data Field { table: Text, column: Column }

// A field, with the joins that reach it from a table that's totaled.
pub data JoinedField { field: Field, steps: List<Step> }

pub fn read(edit line: Line, known_tables: Tables) -> Field {
  table = tables.read_name(edit line, known_tables)
  line.skip(".")
  Field { table: table.name, column: table.column(line.name("a column"), line) }
}

pub Field is Shown {
  fn text(self) -> Text { "{@table}.{@column.name}" }
}

pub fn Field.default_name(self) -> Text { @column.name }

pub fn Field.join_from(self, table: Str, via: [JoinPath], routes: Routes) -> JoinedField {
  JoinedField { field: self, steps: routes.steps(routes.choose(table, @table, via)) }
}
