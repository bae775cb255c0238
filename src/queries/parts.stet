// Brings the totals of several subqueries together, with one row for each group.
import ../joins { quote }
import ../totals { Aggregate, Total, current_totals }
import ./bases { Base }
import ./sql { WithClause, group_by, indent, null_like, select }

// A subquery that has a column for each of these totals, which no other part has. Unless it's for
// the total row, it also has one for each breakdown. `base` is the name of their source's base.
pub data Part { name: Text, base: Text, totals: List<Total> }

pub fn part_of(base: Base) -> Part {
  Part { name: base.name, base: base.name, totals: current_totals(base.source.totals) }
}

// Adds another subquery for the base's source. `purpose` begins its name.
pub fn add_part(
  edit clause: WithClause,
  base: Base,
  purpose: Str,
  lines: [Text],
  totals: [Total],
) -> Part {
  Part { name: clause.add("{purpose}_of_{base.source.table.name}", lines), base: base.name, totals }
}

// Returns the name of a subquery that has all of the parts' totals.
pub fn add_combined(
  edit clause: WithClause,
  wanted_name: Str,
  groups: [Text],
  parts: [Part],
) -> Text {
  if parts is [only] { only.name } else { clause.add(wanted_name, combine(groups, parts)) }
}

// The parts' rows are stacked and not joined. That keeps a group that only some parts have, and
// matches up NULL groups, which a join on `=` wouldn't. A group gets one value for each total, from
// its own part, and only blanks from the others.
fn combine(groups: [Text], parts: [Part]) -> List<Text> {
  var stacked = List<Text>()
  for index, part in parts {
    var cells = copy groups
    for at, owner in parts {
      for total in owner.totals {
        column = quote(total.name)
        cells.push(if at == index { column } else { "{blank(total, owner.base)} AS {column}" })
      }
    }

    if index > 0 { stacked.push("UNION ALL") }
    stacked.push("SELECT {cells.join(", ")} FROM {part.name}")
  }

  merged = parts.flat_map(part => part.totals).map(total => {
    function = if is_zero_without_rows(total.aggregate) { "SUM" } else { "MAX" }
    "{function}({quote(total.name)}) AS {quote(total.name)}"
  })

  select(groups + merged) + ["FROM ("] + indent(stacked) + [") AS stacked"] + group_by(groups.size)
}

table is_zero_without_rows(aggregate: Aggregate) -> Bool {
  :sum or :count or :count_distinct => true
  :min or :max                      => false
}

fn blank(total: Total, base: Str) -> Text {
  if is_zero_without_rows(total.aggregate) { return "0" }
  null_like(quote(total.current().name), base)
}
