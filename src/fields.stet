// Fields: the columns that reports are grouped and filtered by.
import ./lines { Line }
import ./links { Step, is_chain }
import ./paths { JoinPath }
import ./periods { Period }
import ./routes { Routes, all_end_at, stands_for }
import ./tables { Column, ColumnName, Tables }

pub data Field { table: Text, column: Column, period: Period? = none }

// A field, with the joins that reach it from a table that's totaled.
pub data JoinedField { field: Field, steps: List<Step> }

pub spec fn JoinedField.is_joined_from(self, table: Str) -> Bool {
  is_chain(table, @steps, @field.table)
}

pub fn JoinedField.by_period(self, period: Period) -> JoinedField {
  JoinedField { ..self, field: Field { ..@field, period } }
}

// Consumes a period that has no column, such as `month`, which stands for each total's own date.
pub fn eat_bare_period(edit line: Line) -> Period? {
  var ahead = copy line
  period = try Period.from_name(try ahead.eat_word())

  // A table may have a period's name.
  if ahead.eat("(") or ahead.eat(".") { return none }
  line = ahead
  period
}

// Each total has its own path to its date.
pub fn refuse_via(edit line: Line, period: Period) {
  if line.eat("via") {
    fail line.problem(
      "a bare {period.name} takes no `via`. Name the path in a total's `dated` line"
    )
  }
}

// Reads `orders.status`, or a period such as `month(orders.placed_at)`.
pub fn read(edit line: Line, known_tables: Tables) -> Field {
  function = line.eat_function() else return read_column(edit line, known_tables)
  period = Period.from_name(function)
    else fail line.problem("{function} isn't year, quarter, month or day")
  field = read_date(edit line, known_tables)
  line.skip(")")
  Field { ..field, period }
}

// Reads a column that's a date or a timestamp.
pub fn read_date(edit line: Line, known_tables: Tables) -> Field {
  field = read_column(edit line, known_tables)
  if field.column.kind is not (:date | :timestamp) {
    fail line.problem("{field} isn't a date or a timestamp")
  }

  field
}

fn read_column(edit line: Line, known_tables: Tables) -> Field {
  table = tables.read_name(edit line, known_tables)
  line.skip(".")
  Field { table: table.name, column: table.column(line.name("a column"), line) }
}

pub Field is Shown {
  fn text(self) -> Text {
    column = "{@table}.{@column.name}"
    if @period is some(period) { "{period.name}({column})" } else { column }
  }
}

// This leaves out the period, so `month(orders.placed_at)` is of the same column as the whole date.
pub fn Field.column_name(self) -> ColumnName { ColumnName { table: @table, name: @column.name } }

pub fn Field.default_name(self) -> Text {
  if @period is some(period) { period.name } else { @column.name }
}

pub fn Field.join_from(self, table: Str, via: [JoinPath], routes: Routes) -> JoinedField {
  proved require all_end_at(via, @table)

  claim if succeeds { result.field == self and result.is_joined_from(table) }

  // The joins are those of the chosen path, and a field is refused only if none can be chosen.
  claim succeeds == (routes.choose(table, @table, via) succeeds)
  claim if succeeds and routes.choose(table, @table, via) returns path {
    result.steps.size == path.size and every i, edge in path { stands_for(edge, result.steps[i]) }
  }

  JoinedField { field: self, steps: routes.steps(routes.choose(table, @table, via)) }
}
