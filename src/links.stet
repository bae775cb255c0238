// The links between tables, and the directions in which they can be joined without repeating rows.
import ./blocks { Block }
import ./lines { Line, first_repeated }
import ./paths { itself }
import ./tables { ColumnName, Table, Tables }

pub data End { table: Frozen<Table>, columns: List<Text> }

pub fn End.column_name(self, at: Size) -> ColumnName {
  ColumnName { table: @table.name, name: @columns[at] }
}

// A join that gives each row of `from` one row of `to` at most. Queries are joined only by Steps.
pub type Step { pub readonly link: Text, pub readonly from: End, pub readonly to: End }
  claim @to.table.has_key_among(@to.columns)

// Whether the first step starts at `from`, each next one where the last ended, and the end is `to`.
pub spec fn is_chain(from: Str, steps: [Step], to: Str) -> Bool {
  if steps.size == 0 { return from == to }

  steps[0].from.table.name == from
    and steps[steps.size - 1].to.table.name == to
    and every i in 1..steps.size { steps[i - 1].to.table.name == steps[i].from.table.name }
}

// `to_one` leads to the end that's declared `one`. `back` is there if the other end is `one` too.
pub type Link {
  pub readonly name: Text,
  pub readonly about: Text,
  pub readonly to_one: Step,
  pub readonly back: Step?,
}
  claim @to_one.link == @name
  claim if @back is some(back) {
    back.link == @name and back.from == @to_one.to and back.to == @to_one.from
  }

data DeclaredEnd { is_one: Bool, end: End }

// link buyer: one customers(id) to many orders(customer_id)
pub fn read(block: Block, known_tables: Tables) -> Link {
  var head = copy block.head
  if block.name == itself {
    fail head.problem("a link can't be named `itself`, which in a `via` means a table's own row")
  }

  head.skip(":")
  first = read_end(edit head, known_tables)
  head.skip("to")
  second = read_end(edit head, known_tables)
  head.finish()
  if block.details.first() is some(detail) { fail detail.expected("`about`") }

  (one, other) = if first.is_one { (first, second) } else { (second, first) }
  if not one.is_one {
    fail head.problem(
      "a many-to-many link repeats rows in both directions. "
        + "Describe the table between them, with a one-to-many link from each"
    )
  }

  check_columns_match(one.end, other.end, head)
  to_one = make_step(block.name, other.end, one.end, head)
  back: Step? = if other.is_one { make_step(block.name, one.end, other.end, head) } else { none }
  Link { name: block.name, about: block.about, to_one, back }
}

fn read_end(edit line: Line, known_tables: Tables) -> DeclaredEnd {
  is_one = line.eat("one")
  if not is_one and not line.eat("many") { fail line.expected("`one` or `many`") }
  table = tables.read_name(edit line, known_tables)
  line.skip("(")
  columns = line.names("a column")
  line.skip(")")
  if first_repeated(columns) is some(name) { fail line.problem("{name} is listed twice") }
  DeclaredEnd { is_one, end: End { table, columns } }
}

// A database that converts text to compare it with a number would match 1 to both '1' and '01', so
// a key only keeps a join from repeating rows if the types are the same.
fn check_columns_match(one: End, other: End, line: Line) {
  if one.columns.size != other.columns.size {
    fail line.problem("both ends of a link need the same number of columns")
  }

  for index, name in one.columns {
    left = one.table.column(name, line)
    right = other.table.column(other.columns[index], line)
    if left.kind != right.kind {
      fail line.problem(
        "{one.table.name}.{left.name} ({left.kind.name}) and "
          + "{other.table.name}.{right.name} ({right.kind.name}) have different types"
      )
    }
  }
}

fn make_step(link: Str, from: End, to: End, line: Line) -> Step {
  if not to.table.has_key_among(to.columns) {
    fail line.problem(
      "{to.table.name}({to.columns.join(", ")}) isn't a key, so it can't be the `one` end of a link"
    )
  }

  Step { link, from, to }
}

pub fn Link.steps(self) -> List<Step> {
  if @back is some(back) { [@to_one, back] } else { [@to_one] }
}

// What follows models a table's rows, to prove that a Step can't repeat one. A row maps its columns
// to their values, and leaves out those that are NULL, which equal nothing.
pub type Row = Map<Text, Int>

pub spec fn agree_on(columns: [Text], a: Row, b: Row) -> Bool {
  every column in columns { a.has(column) and a.get(column) == b.get(column) }
}

pub spec fn keys_are_unique(table: Table, rows: [Row]) -> Bool {
  every key in table.keys {
    every i in 0..rows.size {
      every j in 0..rows.size {
        if agree_on(key, rows[i], rows[j]) { i == j }
      }
    }
  }
}

// Whatever values a join looks for, it doesn't find two rows.
pub proof fn a_step_never_repeats_a_row(step: Step, rows: [Row], wanted: Row) {
  require keys_are_unique(step.to.table.value, rows)

  claim every i in 0..rows.size {
    every j in 0..rows.size {
      if agree_on(step.to.columns, rows[i], wanted) and agree_on(step.to.columns, rows[j], wanted) {
        i == j
      }
    }
  }
}
