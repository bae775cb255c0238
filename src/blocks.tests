fn read_text(text: Str) -> List<Block> { read_all([File { name: "a", text }]) }

fn refusal(text: Str) -> Text {
  _ = read_text(text) catch refused {
    return refused.problems.map(problem => "{problem.place}: {problem.message}").join("\n")
  }

  "accepted"
}

test "indented lines belong to the block above, and comments are skipped" {
  blocks = read_text("\u{feff}# Sales\r\ntable a # one\r\n\r\n  key id\r\n\tkey code\r\nreport a")
  expect blocks.map(block => (block.kind, block.details.size)) == [(:table, 2), (:report, 0)]
  expect blocks[0].details[1].place.line == 5
}

test "a description may have several lines, quotes and a #" {
  blocks = read_text("table a\n  about 'It''s #1.'\n  about \"Say \"\"hi\"\".\"")
  expect blocks[0].about == "It's #1. Say \"hi\"."
}

test "every block's mistake is reported" {
  expect refusal("view a\ntable Orders\ntable b\n  about 'x\nlink c ;\nmetric d = 1.") == """
    a:1: expected `table`, `link`, `metric`, `report` or an indented line, but found `view`
    a:2: write the name `Orders` in lower case
    a:4: a closing ' is missing
    a:5: unexpected character `;`
    a:6: expected digits after the decimal point
    """
}

expect refusal("metric true") == "a:1: `true` can't be a name"
expect refusal(" table a") == "a:1: the first definition can't be indented"
expect refusal("table a\n  about 'x\rdrop'") == "a:2: this line has a control character in it"

test "a comment doesn't hide the lines that follow a carriage return" {
  expect refusal("# Sales\rtable a\r") == "a:1: this line has a control character in it"
  expect refusal("metric m\n  # Paid only.\r  where a.paid = true")
    == "a:2: this line has a control character in it"
}

test "however its lines end, a file is refused or has all that an editor shows" {
  var text = "", plain = ""
  for line in ["# a", "table a", "  # b", "  key id # c", "", "table b"] {
    text.add(line + each("\n", "\r\n", "\r"))
    plain.add("{line}\n")
  }

  blocks = read_text(text) catch _ {
    expect text.replace("\r\n", "").contains("\r")
    return
  }

  expect blocks.map(block => block.details.size)
    == read_text(plain).map(block => block.details.size)
}

test "a name is defined once across all the files" {
  files = [File { name: "a", text: "metric revenue" }, File { name: "b", text: "metric revenue" }]
  expect read_all(files) fails Refused {
    problems: [Problem { message: "the metric revenue is already defined at a:1", .. }],
  }
}

test "any text is read or refused" (text: Text) { _ = refusal(text) }
