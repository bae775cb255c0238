// Finds what links tie to a total's date, as they do a calendar table. That's what a look back is
// refused, by date_rule.stet.
import ./fields { Field, JoinedField }
import ./links { End, Link, Step }
import ./paths { Edge }
import ./routes { Routes, edge_of }
import ./tables { ColumnName }

// Whether some link matches these two columns, with either at either end.
pub spec fn are_linked(field: Field, date: Field, routes: Routes) -> Bool {
  any _, link in routes.links { matches(link, field, date) or matches(link, date, field) }
}

spec fn matches(link: Link, from: Field, to: Field) -> Bool {
  link.to_one.from.table.name == from.table
    and link.to_one.to.table.name == to.table
    and any i, name in link.to_one.from.columns {
      name == from.column.name and link.to_one.to.columns.get(i) == to.column.name
    }
}

// Whether any of the field's joins is on the date's column alone.
pub spec fn is_looked_up_by(joined: JoinedField, date: Field) -> Bool {
  any step in joined.steps { is_only(step.from, date) or is_only(step.to, date) }
}

spec fn is_only(end: End, date: Field) -> Bool {
  end.table.name == date.table and end.columns is [only] and only == date.column.name
}

// `holders` are the date's column and the others that have the same date once they're joined.
// `matched` are those that a link matches with the date's column.
pub type Ties {
  pub readonly date: JoinedField,
  holders: List<ColumnName>,
  matched: List<ColumnName>,
}
  claim @holders.has(@date.field.column_name())

// Whether it rules out every column that one of these links matches with the date.
pub spec fn Ties.has_matches(self, routes: Routes) -> Bool {
  every field: Field {
    if are_linked(field, @date.field, routes) { @has_column(field.column_name()) }
  }
}

pub fn Ties.new(date: JoinedField, routes: Routes) -> Ties {
  claim result.date == date and result.has_matches(routes)
  claim result.has_column(date.field.column_name())
  claim every joined: JoinedField {
    if is_looked_up_by(joined, date.field) { result.has_link_to(joined) }
  }

  column = date.field.column_name()
  var matched = List<ColumnName>()
  for _, link in routes.links {
    matched.append(across(link.to_one.from, link.to_one.to, column))
    matched.append(across(link.to_one.to, link.to_one.from, column))
  }

  Ties { date, holders: holders_of(date, routes), matched }
}

fn holders_of(date: JoinedField, routes: Routes) -> List<ColumnName> {
  claim result.has(date.field.column_name())

  // A total that's dated by a calendar's key has that date in the column that's joined to it too.
  var holders: List<ColumnName> = [date.field.column_name()]
  for step in reverse date.steps {
    holders.push(across(step.to, step.from, holders[holders.size - 1]).first() else break)
  }

  // A report may follow a link on several columns, which carries the date to another table.
  var done = 0
  while done < holders.size {
    for _, link in routes.links {
      if link.to_one.to.columns.size == 1 { continue }
      for step in link.steps() {
        for column in across(step.from, step.to, holders[done]) { holders.push_unique(column) }
      }
    }

    done += 1
  }

  holders
}

// Returns what a link matches with this column, if that's at its `near` end.
fn across(near: End, far: End, column: ColumnName) -> List<ColumnName> {
  claim every i, name in near.columns {
    if near.table.name == column.table and name == column.name {
      far.columns.get(i) is some(other)
        and result.has(ColumnName { table: far.table.name, name: other })
    }
  }

  var found = List<ColumnName>()
  if near.table.name != column.table { return found }
  for at in 0..near.columns.size {
    if near.column_name(at) == column { found.push(far.column_name(at)) }
  }

  found
}

// Whether the column is ruled out, by any path.
pub fn Ties.has_column(self, column: ColumnName) -> Bool {
  @holders.has(column) or @matched.has(column)
}

// Whether a link on the way to the field is on the date alone, which rules out all beyond it.
pub fn Ties.has_link_to(self, joined: JoinedField) -> Bool {
  joined.steps.any(step => @has_step(step))
}

// Returns each direction of the links that are on the date alone.
pub fn Ties.edges(self, routes: Routes) -> List<Edge> {
  var edges = List<Edge>()
  for _, link in routes.links {
    if @has_step(link.to_one) { edges.append(link.steps().map(step => edge_of(step))) }
  }

  edges
}

fn Ties.has_step(self, step: Step) -> Bool { @is_date(step.from) or @is_date(step.to) }

fn Ties.is_date(self, end: End) -> Bool {
  end.columns.size == 1 and @holders.has(end.column_name(0))
}
