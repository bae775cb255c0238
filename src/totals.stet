// Totals: the sums, counts and extremes that are taken over the rows of one table.
import ./conditions { Filter }
import ./expressions { Expression }
import ./fields { JoinedField }
import ./lines { Line }
import ./look_backs { Earlier, LookBack }
import ./routes { Routes }
import ./tables { ColumnType, Table, Tables }

pub type Aggregate = sum | count | count_distinct | min | max

// What each row contributes. Its names are columns of the table that's totaled.
pub type Amount { pub readonly expression: Expression }
  claim not @expression.has_operator(:divide)

// A count of rows has no amount. Only the rows that pass all the filters are totaled. `date`
// is the column that puts a row in a period, for a report that has a bare one. If `earlier` is
// there, this stands for another total's number in earlier periods.
pub type Total {
  pub readonly name: Text,
  pub readonly table: Frozen<Table>,
  pub readonly aggregate: Aggregate,
  pub readonly amount: Amount?,
  pub readonly filters: List<Filter> = [],
  pub readonly date: JoinedField? = none,
  pub readonly earlier: Earlier? = none,
}
  claim every filter in @filters { filter.joined.is_joined_from(@table.name) }
  claim if @date is some(date) { date.is_joined_from(@table.name) }
  claim @earlier is none or @date is not none
  // Adding up each period's distinct count would count a value once for each period that has it.
  claim not (@earlier?.kind == :running and @aggregate is :count_distinct)

// Returns another total of the same rows and amounts.
pub fn Total.variant(self, name: Str, aggregate: Aggregate) -> Total {
  require @earlier is none

  Total { ..self, name, aggregate }
}

// Returns the same total of the rows that are dated in earlier periods.
pub fn Total.looking_back(self, kind: LookBack) -> Total {
  proved require @date is not none and @earlier is none
  proved require not (kind is :running and @aggregate is :count_distinct)

  earlier = Earlier { kind, of: @name }
  Total { ..self, name: "{earlier}", earlier }
}

// Returns the total that this one looks back at, or else this one.
pub fn Total.current(self) -> Total {
  Total { ..self, name: @earlier?.of else @name, earlier: none }
}

// Returns what has to be totaled from the rows for these totals, once each.
pub fn current_totals(all: [Total]) -> List<Total> {
  Map.of(all.map(total => total.current()), total => (total.name, total)).values()
}

// Returns the metric that defines it. An average's totals have a word after that name.
pub fn Total.metric_name(self) -> Str { @name.cut(' ').0 }

// Only a `min` or a `max` can be anything but a number, such as a date.
pub fn Total.kind(self) -> ColumnType {
  if @aggregate is not (:min | :max) { return :number }
  some(:name(name)) = @amount?.expression else return :number
  column = @table.columns.first_where(column => column.name == name)
    else panic("columns are checked as the definitions are read")
  column.kind
}

// Reads what follows `sum(`, `count(` or the like, through the closing parenthesis.
pub fn read(edit line: Line, name: Str, aggregate: Aggregate, known_tables: Tables) -> Total {
  var ahead = copy line
  if aggregate is :count and ahead.eat_word() is not none and ahead.eat(")") {
    table = tables.read_name(edit line, known_tables)
    line.skip(")")
    return Total { name, table, aggregate, amount: none }
  }

  (table, amount) = read_amount(edit line, known_tables)
  line.skip(")")
  is_plain_column = amount.expression is :name(_)
  if aggregate is :sum or not is_plain_column { require_numbers(amount, table, line) }
  Total { name, table, aggregate, amount }
}

// Reads the `where` and `dated` lines below a total.
pub fn Total.read_details(edit self, details: [Line], known_tables: Tables, routes: Routes) {
  for detail in details {
    var line = copy detail
    if line.eat("where") {
      if fields.eat_bare_period(edit line) is some(period) {
        fail line.problem("only a report can use a bare {period.name}. Give it a column here")
      }

      condition = conditions.read(edit line, known_tables, routes)
      line.finish()
      @filters.push(condition.filter_for(@table.name, @name, routes))
    } else if line.eat("dated") {
      if @date is not none { fail line.problem("{@name} can have only one `dated` line") }
      @date = @read_date(edit line, known_tables, routes)
    } else {
      fail line.expected("`where`, `dated` or `about`")
    }
  }
}

fn Total.read_date(self, edit line: Line, known_tables: Tables, routes: Routes) -> JoinedField {
  if line.eat_function() is not none {
    fail line.problem("`dated` takes a column by itself. Each report chooses its own period")
  }

  field = fields.read_date(edit line, known_tables)
  via = routes.read_via(edit line, field.table)
  line.finish()
  field.join_from(@table.name, via, routes) catch refusal {
    fail line.problem("{@name} can't be dated by {field}: {refusal.reason}")
  }
}

fn read_amount(edit line: Line, known_tables: Tables) -> (Frozen<Table>, Amount) {
  var used = Set<Text>()
  expression = expressions.read(edit line, (edit rest) => {
    table = tables.read_name(edit rest, known_tables)
    rest.skip(".")
    used.add(table.name)
    table.column(rest.name("a column"), rest).name
  })

  [only] = used.keys() else fail line.problem(
    "a total needs columns of exactly one table, since a join would repeat another table's values"
  )

  if expression.divides() {
    fail line.problem("rows can't be divided. Define each total as a metric, and divide those")
  }

  (known_tables[only], Amount { expression })
}

fn require_numbers(amount: Amount, table: Table, line: Line) {
  for name in amount.expression.names() {
    if table.column(name, line).kind is not :number {
      fail line.problem("{table.name}.{name} isn't a number")
    }
  }
}
