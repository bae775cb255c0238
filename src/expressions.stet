// Arithmetic, which is done either on the columns of one row or on the totals of a group.
import ./lines { Line }

pub table Operator | symbol: Str | precedence: Int {
  add              | "+"         | 1
  subtract         | "-"         | 1
  multiply         | "*"         | 2
  divide           | "/"         | 2
}

pub type Expression = number(Text) | name(Text) | operation(Expression, Operator, Expression)

// Databases limit how deep an expression may be, SQLite to this. It also bounds the recursion here.
pub const max_size = 1000

// `read_name` reads an operand that isn't a number or in parentheses.
pub fn read<E>(edit line: Line, read_name: fn(edit Line) -> Text fails E) -> Expression {
  if line.tokens_left() > max_size {
    fail line.problem("a calculation can't have more than {max_size} parts")
  }

  read_operations(edit line, 1, read_name)
}

fn read_operations<E>(
  edit line: Line,
  lowest_precedence: Int,
  read_name: fn(edit Line) -> Text fails E,
) -> Expression {
  var left = read_operand(edit line, read_name)
  while eat_operator(edit line, lowest_precedence) is some(operator) {
    right = read_operations(edit line, operator.precedence + 1, read_name)
    left = :operation(left, operator, right)
  }

  left
}

fn eat_operator(edit line: Line, lowest_precedence: Int) -> Operator? {
  for operator in Operator.all {
    if operator.precedence >= lowest_precedence and line.eat(operator.symbol) { return operator }
  }

  none
}

fn read_operand<E>(edit line: Line, read_name: fn(edit Line) -> Text fails E) -> Expression {
  if line.eat_number() is some(digits) { return :number(digits) }
  if line.eat("-") {
    return :operation(:number("0"), :subtract, read_operand(edit line, read_name))
  }

  if not line.eat("(") { return :name(read_name(edit line)) }
  inner = read_operations(edit line, 1, read_name)
  line.skip(")")
  inner
}

pub spec fn Expression.has_operator(self, wanted: Operator) -> Bool {
  :operation(left, operator, right) = self else return false
  operator == wanted or left.has_operator(wanted) or right.has_operator(wanted)
}

pub spec fn Expression.mentions(self, wanted: Str) -> Bool {
  match self {
    :number(_) => false
    :name(name) => name == wanted
    :operation(left, _, right) => left.mentions(wanted) or right.mentions(wanted)
  }
}

pub fn Expression.divides(self) -> Bool {
  claim result == @has_operator(:divide)

  :operation(left, operator, right) = self else return false
  operator is :divide or left.divides() or right.divides()
}

// Whether it only adds and subtracts names.
pub fn Expression.only_adds(self) -> Bool {
  match self {
    :number(_) => false
    :name(_) => true
    :operation(left, operator, right) =>
      operator is :add | :subtract and left.only_adds() and right.only_adds()
  }
}

// Returns the names from left to right, with any repeats.
pub fn Expression.names(self) -> List<Text> {
  claim every name: Text { result.has(name) == @mentions(name) }

  match self {
    :number(_) => []
    :name(name) => [name]
    :operation(left, _, right) => left.names() + right.names()
  }
}

pub fn Expression.size(self) -> Int {
  :operation(left, _, right) = self else return 1
  left.size() + 1 + right.size()
}

pub fn Expression.substitute(self, meaning: fn(Str) -> Expression) -> Expression {
  claim every name: Text {
    result.mentions(name)
      == any replaced: Text { @mentions(replaced) and meaning(replaced).mentions(name) }
  }

  match self {
    :number(_) => self
    :name(name) => meaning(name)
    :operation(left, operator, right) =>
      :operation(left.substitute(meaning), operator, right.substitute(meaning))
  }
}

pub type Notation = plain | sql

// Writes the expression with only the parentheses that it needs.
pub fn Expression.write(self, notation: Notation, write_name: fn(Str) -> Text) -> Text {
  match self {
    :number(digits) => digits
    :name(name) => write_name(name)
    :operation(left, operator, right) => {
      left_text = left.write_operand(operator.precedence, notation, write_name)
      if operator is :divide and notation is :sql {
        // SQL would round a quotient of integers, and may stop with an error at a zero divisor.
        return "1.0 * {left_text} / NULLIF({right.write(notation, write_name)}, 0)"
      }

      right_text = right.write_operand(operator.precedence + 1, notation, write_name)
      "{left_text} {operator.symbol} {right_text}"
    }
  }
}

fn Expression.write_operand(
  self,
  lowest_precedence: Int,
  notation: Notation,
  write_name: fn(Str) -> Text,
) -> Text {
  text = @write(notation, write_name)
  needs_parentheses = self is :operation(_, operator, _) and operator.precedence < lowest_precedence
  if needs_parentheses { "({text})" } else { text }
}
