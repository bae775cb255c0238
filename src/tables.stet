// The tables that the definitions describe: their columns, and the keys that identify a row.
import ./blocks { Block }
import ./lines { Line, first_repeated }

pub type ColumnType = number | text | boolean | date | timestamp

// `stored_as` is the column's name in the database.
pub data Column { name: Text, kind: ColumnType, stored_as: Text, about: Text }

// Columns are compared by this, since a name alone could be of any table.
pub data ColumnName { table: Text, name: Text }

pub ColumnName is Shown {
  fn text(self) -> Text { "{@table}.{@name}" }
}

// No two rows have the same values in all of a key's columns. `stored_as` has the parts of the
// table's name in the database, such as a schema and a table.
pub data Table {
  name: Text,
  about: Text,
  stored_as: List<Text>,
  columns: List<Column>,
  keys: List<List<Text>>,
}

pub type Tables = Map<Text, Frozen<Table>>

// Whether values for these columns pick out one row at most.
pub fn Table.has_key_among(self, columns: [Text]) -> Bool {
  @keys.any(key => key.all(column => columns.has(column)))
}

// Looks up a column that's named on `line`.
pub fn Table.column(self, name: Str, line: Line) -> Column {
  @columns.first_where(column => column.name == name)
    else fail line.problem("the table {@name} has no column {name}")
}

pub fn read_name(edit line: Line, tables: Tables) -> Frozen<Table> {
  name = line.name("a table")
  tables.get(name) else fail line.problem("there's no table named {name}")
}

// table orders from sales.orders
//   key id
//   column id number from "Order ID" about "The order's number."
pub fn read(block: Block) -> Table {
  var head = copy block.head
  stored_as = if head.eat("from") { read_stored_parts(edit head) } else { [block.name] }
  head.finish()

  var columns = List<Column>(), keys = List<(Line, List<Text>)>()
  for detail in block.details {
    var line = copy detail
    if line.eat("column") {
      columns.push(read_column(edit line))
    } else if line.eat("key") {
      keys.push((detail, line.names("a column")))
    } else {
      fail line.expected("`column`, `key` or `about`")
    }

    line.finish()
  }

  if first_repeated(columns.map(column => column.name)) is some(name) {
    fail head.problem("the table {block.name} has two columns named {name}")
  }

  var described = Table { name: block.name, about: block.about, stored_as, columns, keys: [] }
  for (line, key) in keys {
    for name in key { _ = described.column(name, line) }
    described.keys.push(key)
  }

  described
}

fn read_column(edit line: Line) -> Column {
  name = line.name("a name for the column")
  kind = read_type(edit line)
  stored_as = if line.eat("from") { read_stored_name(edit line) } else { name }
  var about = ""
  if line.eat("about") {
    about = line.eat_quoted() else fail line.expected("a description in quotes")
  }

  Column { name, kind, stored_as, about }
}

fn read_type(edit line: Line) -> ColumnType {
  for kind in ColumnType.all {
    if line.eat(kind.name) { return kind }
  }

  fail line.expected("`number`, `text`, `boolean`, `date` or `timestamp`")
}

fn read_stored_parts(edit line: Line) -> List<Text> {
  var parts: List<Text> = [read_stored_name(edit line)]
  while line.eat(".") { parts.push(read_stored_name(edit line)) }
  parts
}

fn read_stored_name(edit line: Line) -> Text {
  name = line.eat_word() else line.eat_quoted() else fail line.expected("its name in the database")
  if name.is_empty() { fail line.problem("a name in the database can't be empty") }
  name
}
