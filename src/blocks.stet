// Splits definitions files into blocks. A block is a line that starts at the margin, such as
// `table orders`, and the indented lines below it.
import ./lines { Line }
import ./problems { Place, Problem, Refused, read_each }

pub data File { name: Text, text: Text }

pub type Kind = table | link | metric | report

// `head` is positioned after the name. The `about` lines are joined, and aren't among the details.
pub data Block { kind: Kind, name: Text, head: Line, about: Text, details: List<Line> }

data RawLine { place: Place, text: Text }

pub fn read_all(files: [File]) -> List<Block> {
  blocks = read_each(files.flat_map(file => split(file)), lines => read_block(lines))
  refuse_repeats(blocks)
  blocks
}

// Returns the lines of each block, without comment lines and blank ones.
fn split(file: File) -> List<List<RawLine>> {
  var groups = List<List<RawLine>>()
  for index, text in file.text.trim_prefix("\u{feff}").lines() {
    if text.is_blank() or is_only_comment(text) { continue }
    if groups.is_empty() or not is_indented(text) { groups.push([]) }
    place = Place { file: file.name, line: index + 1 }
    groups[groups.size - 1].push(RawLine { place, text })
  }

  groups
}

// An editor shows what follows a bare carriage return as a new line, so that's left to be refused.
fn is_only_comment(text: Str) -> Bool { text.trim().starts_with("#") and not text.trim().has('\r') }

fn is_indented(text: Str) -> Bool { text.starts_with(" ") or text.starts_with("\t") }

fn read_block(lines: [RawLine]) -> Block {
  var head = Line(lines[0].place, lines[0].text)
  if is_indented(lines[0].text) { fail head.problem("the first definition can't be indented") }
  kind = read_kind(edit head)
  name = head.name("a name for the {kind.name}")
  var about = List<Text>(), details = List<Line>()
  for raw in lines[1..] {
    var line = Line(raw.place, raw.text)
    if line.eat("about") {
      about.push(line.eat_quoted() else fail line.expected("a description in quotes"))
      line.finish()
    } else {
      details.push(line)
    }
  }

  Block { kind, name, head, about: about.join(" "), details }
}

fn read_kind(edit head: Line) -> Kind {
  for kind in Kind.all {
    if head.eat(kind.name) { return kind }
  }

  fail head.expected("`table`, `link`, `metric`, `report` or an indented line")
}

fn refuse_repeats(blocks: [Block]) {
  var places = Map<(Kind, Text), Place>(), problems = List<Problem>()
  for block in blocks {
    if places.get((block.kind, block.name)) is some(first) {
      problems.push(
        block.head.problem("the {block.kind.name} {block.name} is already defined at {first}")
      )
    } else {
      places[(block.kind, block.name)] = block.head.place
    }
  }

  if not problems.is_empty() { fail Refused { problems } }
}
