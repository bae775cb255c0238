// Writes the FROM clause for one source, and the names of the columns that it brings in.
import ./links { Step }
import ./tables { Table }

// One use of a table, under a quoted alias. A table that's reached by two paths is used twice.
data Use { table: Frozen<Table>, alias: Text }

// `uses` is keyed by the steps that lead to each, so paths that start alike share those joins.
pub type Joins { uses: Map<List<(Text, Text)>, Use>, clause: List<Text> }

pub fn Joins.new(source: Frozen<Table>, paths: [List<Step>]) -> Joins {
  var aliases = Set<Text>()
  first = Use { table: source, alias: unused_name(source.name, edit aliases) }
  var joins = Joins { uses: Map(), clause: ["FROM {first.declaration()}"] }
  joins.uses[key_of([])] = first
  for path in paths {
    for at, step in path {
      if joins.uses.has(key_of(path[..=at])) { continue }
      joined = Use { table: step.to.table, alias: unused_name(step.to.table.name, edit aliases) }
      joins.clause.push(write_join(joins.uses[key_of(path[..at])], step, joined))
      joins.uses[key_of(path[..=at])] = joined
    }
  }

  joins
}

fn key_of(path: [Step]) -> List<(Text, Text)> { path.map(step => (step.link, step.to.table.name)) }

// A LEFT JOIN keeps a row that has no match, and a Step can't give it two.
fn write_join(from: Use, step: Step, to: Use) -> Text {
  matches = List.filled_by(step.to.columns.size, index => {
    "{to.column(step.to.columns[index])} = {from.column(step.from.columns[index])}"
  })

  "LEFT JOIN {to.declaration()} ON {matches.join(" AND ")}"
}

fn Use.declaration(self) -> Text {
  stored = stored_name(@table.value)
  if stored == @alias { stored } else { "{stored} AS {@alias}" }
}

fn Use.column(self, name: Str) -> Text { "{@alias}.{stored_column(@table.value, name)}" }

pub fn Joins.from_clause(self) -> List<Text> { @clause }

// Writes a column of the table that `path` leads to. It has to be a path that `new` was given.
pub fn Joins.column(self, path: [Step], name: Str) -> Text { @uses[key_of(path)].column(name) }

// Returns the tables' names in the database, in lower case and without their schemas.
pub fn Joins.stored_names(self) -> List<Text> {
  @uses.map((_, used) => used.table.stored_as[used.table.stored_as.size - 1].lower_ascii())
}

pub fn stored_name(table: Table) -> Text { table.stored_as.map(part => quote(part)).join(".") }

pub fn stored_column(table: Table, name: Str) -> Text {
  column = table.columns.first_where(column => column.name == name)
    else panic("columns are checked as the definitions are read")
  quote(column.stored_as)
}

// Every name is quoted, since any of them may be a keyword in some database.
pub fn quote(name: Str) -> Text { "\"{name.replace("\"", "\"\"")}\"" }

// Takes `wanted`, with a number after it if it's already taken, and returns it quoted.
pub fn unused_name(wanted: Str, edit taken: Set<Text>) -> Text {
  var name: Text = wanted, number = 1
  while taken.has(name) {
    number += 1
    name = "{wanted}_{number}"
  }

  taken.add(name)
  quote(name)
}
