// Small pieces of SQL that know nothing about reports. Most are lists of lines.
import ../joins { unused_name }

// The subqueries that are written so far, and the names that a new one can't have.
pub data WithClause { subqueries: List<Text> = [], taken: Set<Text> }

// Returns the subquery's name, quoted.
pub fn WithClause.add(edit self, wanted_name: Str, lines: [Text]) -> Text {
  name = unused_name(wanted_name, edit @taken)
  @subqueries.push("{name} AS (\n{indent(lines).join("\n")}\n)")
  name
}

pub fn WithClause.write(self, ending: [Text]) -> Text {
  "WITH {@subqueries.join(",\n")}\n{ending.join("\n")};\n"
}

pub fn select(columns: [Text]) -> List<Text> {
  var lines: List<Text> = ["SELECT"]
  for index, column in columns {
    lines.push(if index + 1 < columns.size { "  {column}," } else { "  {column}" })
  }

  lines
}

pub fn where_all(tests: [Text]) -> List<Text> {
  if tests.is_empty() { [] } else { ["WHERE {tests.join(" AND ")}"] }
}

// This goes by position, since a breakdown's name could also be a column of a joined table.
pub fn group_by(breakdown_count: Size) -> List<Text> {
  if breakdown_count == 0 { return [] }
  ["GROUP BY {List.filled_by(breakdown_count, index => "{index + 1}").join(", ")}"]
}

pub fn order_by(columns: [Text]) -> List<Text> {
  if columns.is_empty() { return [] }
  ["ORDER BY {columns.map(column => "{column} NULLS LAST").join(", ")}"]
}

// The empty subquery is a NULL of the column's own type. PostgreSQL would take two bare NULLs in a
// UNION for text.
pub fn null_like(column: Str, from: Str) -> Text { "(SELECT {column} FROM {from} WHERE 1 = 0)" }

pub fn indent(lines: [Text]) -> List<Text> { lines.map(line => "  {line}") }
