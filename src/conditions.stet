// Conditions: the `where` lines that choose which rows a metric or a report counts.
import time
import ./expressions { Notation }
import ./fields { Field, JoinedField }
import ./lines { Line }
import ./paths { JoinPath }
import ./periods { Period }
import ./problems { Place, Problem }
import ./routes { Routes, all_end_at }
import ./tables { Tables }

pub type Value = number(Text) | text(Text) | boolean(Bool)

pub table Comparison | symbol: Str {
  equal              | "="
  unequal            | "!="
  less               | "<"
  at_most            | "<="
  greater            | ">"
  at_least           | ">="
}

pub type Test =
  | compare(Comparison, Value)
  | among(List<Value>)
  | not_among(List<Value>)
  | is_null
  | is_not_null

pub type Condition {
  pub readonly field: Field,
  pub readonly test: Test,
  pub readonly via: List<JoinPath>,
  place: Place,
}
  claim all_end_at(@via, @field.table)

// A condition, as it applies to the rows of one table.
pub data Filter { joined: JoinedField, test: Test }

// A report's test of a bare period, such as `year = 2027`.
pub data PeriodFilter { period: Period, test: Test }

pub fn PeriodFilter.on(self, date: JoinedField) -> Filter {
  Filter { joined: date.by_period(@period), test: @test }
}

// Returns the last day that passes all of the filters. Whether a day passes can only change at the
// edge of a period that one of them names, so that's where it is, or else at the calendar's end.
pub fn last_allowed_day(filters: [PeriodFilter]) -> time.Date? {
  var days: List<time.Date> = [time.Date { year: 9999, month: 12, day: 31 }]
  for filter in filters {
    for name in filter.named_periods() { days.append(filter.period.edges(name)) }
  }

  days.sorted().last_where(day => filters.all(filter => filter.allows(day)))
}

fn PeriodFilter.named_periods(self) -> List<Text> {
  match @test {
    :compare(_, value) => [value.period_name()]
    :among(values) | :not_among(values) => values.map(value => value.period_name())
    :is_null | :is_not_null => []
  }
}

fn PeriodFilter.allows(self, day: time.Date) -> Bool {
  name = @period.around(day)
  match @test {
    :compare(comparison, value) => comparison.holds(name, value.period_name())
    :among(values) => values.has(:text(name))
    :not_among(values) => not values.has(:text(name))
    :is_null => false
    :is_not_null => true
  }
}

fn Comparison.holds(self, left: Str, right: Str) -> Bool {
  match self {
    :equal => left == right
    :unequal => left != right
    :less => left < right
    :at_most => left <= right
    :greater => left > right
    :at_least => left >= right
  }
}

fn Value.period_name(self) -> Text {
  :text(name) = self else panic("a period is read as text")
  name
}

// Reads what follows a bare period.
pub fn read_period_filter(edit line: Line, period: Period) -> PeriodFilter {
  wanted = read_test(edit line, (edit rest) => read_period(edit rest, period))
  fields.refuse_via(edit line, period)
  PeriodFilter { period, test: wanted }
}

// Reads what follows `where`, such as `regions.name = 'North' via buyer.home`.
pub fn read(edit line: Line, known_tables: Tables, routes: Routes) -> Condition {
  field = fields.read(edit line, known_tables)
  wanted = read_test(edit line, (edit rest) => read_value(edit rest, field))
  Condition { field, test: wanted, via: routes.read_via(edit line, field.table), place: line.place }
}

// `metric` is the one to name if the table's rows can't be filtered in this way.
pub fn Condition.filter_for(self, table: Str, metric: Str, routes: Routes) -> Filter {
  claim if succeeds {
    result.test == @test and result.joined == @field.join_from(table, @via, routes)
  }

  joined = @field.join_from(table, @via, routes) catch refusal {
    fail @place.problem("{metric} can't be filtered by {@field}: {refusal.reason}")
  }

  Filter { joined, test: @test }
}

fn read_test(edit line: Line, read_one: fn(edit Line) -> Value fails Problem) -> Test {
  for comparison in Comparison.all {
    if line.eat(comparison.symbol) { return :compare(comparison, read_one(edit line)) }
  }

  if line.eat("is") {
    is_negated = line.eat("not")
    line.skip("null")
    return if is_negated { :is_not_null } else { :is_null }
  }

  if line.eat("in") { return :among(read_values(edit line, read_one)) }
  if not line.eat("not") { fail line.expected("a comparison, `in`, `not in` or `is`") }
  line.skip("in")
  :not_among(read_values(edit line, read_one))
}

fn read_values(edit line: Line, read_one: fn(edit Line) -> Value fails Problem) -> List<Value> {
  line.skip("(")
  var values: List<Value> = [read_one(edit line)]
  while line.eat(",") { values.push(read_one(edit line)) }
  line.skip(")")
  values
}

fn read_value(edit line: Line, field: Field) -> Value {
  if field.period is some(period) { return read_period(edit line, period) }
  match field.column.kind {
    :number => {
      sign = if line.eat("-") { "-" } else { "" }
      :number(sign + (line.eat_number() else fail line.expected("a number")))
    }
    :text => :text(line.eat_quoted() else fail line.expected("text in quotes"))
    :boolean => {
      is_true = line.eat("true")
      if not is_true and not line.eat("false") { fail line.expected("`true` or `false`") }
      :boolean(is_true)
    }
    :date => read_period(edit line, :day)

    // `<= '2027-01-31'` would leave out nearly all of that day.
    :timestamp => fail line.problem("{field} is a timestamp, so compare day({field}) instead")
  }
}

fn read_period(edit line: Line, period: Period) -> Value {
  wanted = "a {period.name} such as '{period.example}'"
  text = line.eat_quoted() else line.eat_number() else fail line.expected(wanted)
  if not period.is_named_by(text) { fail line.problem("expected {wanted}, but found '{text}'") }
  :text(text)
}

// Writes what follows the field.
pub fn Test.write(self, notation: Notation) -> Text {
  match self {
    :compare(comparison, value) => "{comparison.symbol} {value.write(notation)}"
    :among(values) => "IN ({values.map(value => value.write(notation)).join(", ")})"
    :not_among(values) => "NOT IN ({values.map(value => value.write(notation)).join(", ")})"
    :is_null => "IS NULL"
    :is_not_null => "IS NOT NULL"
  }
}

fn Value.write(self, notation: Notation) -> Text {
  match self {
    :number(digits) => digits
    :text(text) => "'{text.replace("'", "''")}'"
    :boolean(is_true) if notation is :plain => if is_true { "TRUE" } else { "FALSE" }

    // SQLite would take TRUE or FALSE for a column, if any of the query's tables had one so named.
    :boolean(is_true) => if is_true { "(1 = 1)" } else { "(1 = 0)" }
  }
}
