import ./problems { Place }

fn parse(text: Str) -> Expression {
  var line = Line(Place { file: "test", line: 1 }, text)
  parsed = read(edit line, (edit rest) => rest.name("a name"))
  line.finish()
  parsed
}

fn rewritten(text: Str) -> Text { parse(text).write(:plain, name => name) }

expect parse("a - b - 1.50")
  == :operation(:operation(:name("a"), :subtract, :name("b")), :subtract, :number("1.50"))

expect parse("a + b * c") == :operation(:name("a"), :add, parse("b * c"))
expect rewritten("((a - b)) - (c - (d * e)) / (f * g)") == "a - b - (c - d * e) / (f * g)"
expect rewritten("a * -b") == "a * (0 - b)"
expect parse("a + 2 * (b / c)").divides() and not parse("a + 2 * (b - c)").divides()
expect parse("(a") fails _
expect parse("(".repeat(100_000)) fails _

test "what's written reads back the same" (steps: List<(Operator, Bool)>) {
  var built: Expression = :name("a")
  for (operator, is_on_left) in steps.first_items(50) {
    other = parse("b {operator.symbol} 2")
    built = if is_on_left {
      :operation(built, operator, other)
    } else {
      :operation(other, operator, built)
    }
  }

  expect parse(built.write(:plain, name => name)) == built
}
