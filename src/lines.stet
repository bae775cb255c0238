// One line of a definitions file, which is read a token at a time.
import scan
import ./problems { Place, Problem }

// A number keeps its digits as they were written, so that it reaches the SQL exactly.
type Token = word(Text) | number(Text) | quoted(Text) | symbol(Text)

pub type Line { pub readonly place: Place, tokens: List<Token>, position: Size = 0 }

const digits = ascii_set("0123456789")
const word_bytes = ascii_set_where(c => c is 'a'..='z' | 'A'..='Z' | '0'..='9' | '_')

// Longer symbols come first, so that `<=` isn't read as `<`.
const symbols: List<Text> = [
  "!=", "<=", ">=", "=", "<", ">", "(", ")", ",", ".", ":", "+", "-", "*", "/",
]

pub fn Line.new(place: Place, text: Str) -> Line {
  // Descriptions go into SQL comments, which a stray carriage return could end.
  if text.bytes.any(byte => (byte < ' ' and byte != '\t') or byte == 127) {
    fail place.problem("this line has a control character in it")
  }

  var input = scan.new(text, scan.Comments { line: "#" }), tokens = List<Token>()
  while input.skip_to_token() is some(first) { tokens.push(read_token(edit input, first, place)) }

  Line { place, tokens }
}

fn read_token(edit input: scan.Scanner, first: u8, place: Place) -> Token {
  if first.is_digit() { return :number(read_number(edit input, place)) }
  if word_bytes.has(first) { return :word(input.eat_while(word_bytes)) }
  if input.eat("\"") { return :quoted(read_quoted(edit input, "\"", place)) }
  if input.eat("'") { return :quoted(read_quoted(edit input, "'", place)) }
  for symbol in symbols {
    if input.eat(symbol) { return :symbol(symbol) }
  }

  character = input.peek() else panic("a token begins here")
  fail place.problem("unexpected character `{character}`")
}

fn read_number(edit input: scan.Scanner, place: Place) -> Text {
  start = input.offset()
  input.skip_while(digits)
  if input.eat(".") and input.eat_while(digits).is_empty() {
    fail place.problem("expected digits after the decimal point")
  }

  input.text_since(start)
}

// As in SQL, a quote that's written twice stands for itself.
fn read_quoted(edit input: scan.Scanner, quote: Str, place: Place) -> Text {
  var text = ""
  loop {
    text.add(input.eat_until_text(quote))
    if not input.eat(quote) { fail place.problem("a closing {quote} is missing") }
    if not input.eat(quote) { return text }
    text.add(quote)
  }
}

pub fn Line.tokens_left(self) -> Int { @tokens.size - @position }

pub fn Line.problem(self, take message: Text) -> Problem { @place.problem(message) }

// Returns the problem that the next token isn't what's wanted.
pub fn Line.expected(self, wanted: Str) -> Problem {
  found = match @tokens.get(@position) {
    some(:word(text) | :number(text) | :symbol(text)) => "`{text}`"
    some(:quoted(text)) => "\"{text}\""
    none => "the end of the line"
  }

  @problem("expected {wanted}, but found {found}")
}

// Consumes this keyword or symbol if it's next.
pub fn Line.eat(edit self, wanted: Str) -> Bool {
  is_next = @tokens.get(@position) is some(:word(text) | :symbol(text)) and text == wanted
  if is_next { @position += 1 }
  is_next
}

pub fn Line.eat_word(edit self) -> Text? {
  some(:word(text)) = @tokens.get(@position) else return none
  @position += 1
  text
}

// Consumes a word and an opening parenthesis if both are next, and returns the word.
pub fn Line.eat_function(edit self) -> Text? {
  [:word(name), :symbol("("), ..] = @tokens[@position..] else return none
  @position += 2
  name
}

pub fn Line.eat_number(edit self) -> Text? {
  some(:number(text)) = @tokens.get(@position) else return none
  @position += 1
  text
}

pub fn Line.eat_quoted(edit self) -> Text? {
  some(:quoted(text)) = @tokens.get(@position) else return none
  @position += 1
  text
}

pub fn Line.skip(edit self, wanted: Str) {
  if not @eat(wanted) { fail @expected("`{wanted}`") }
}

pub fn Line.finish(self) {
  if @tokens_left() > 0 { fail @expected("the end of the line") }
}

// Names are in lower case, since some databases and file systems can't tell `a` from `A`.
pub fn Line.name(edit self, wanted: Str) -> Text {
  name = @eat_word() else fail @expected(wanted)
  if name != name.lower_ascii() { fail @problem("write the name `{name}` in lower case") }

  // SQLite renames a subquery's column that has such a name, and then takes the name for text.
  if name == "true" or name == "false" { fail @problem("`{name}` can't be a name") }
  name
}

// Reads one name or more, with `separator` between them.
pub fn Line.names(edit self, wanted: Str, separator: Str = ",") -> List<Text> {
  var names: List<Text> = [@name(wanted)]
  while @eat(separator) { names.push(@name(wanted)) }
  names
}

// Returns the first name that's in the list twice.
pub fn first_repeated(names: [Text]) -> Text? {
  var seen = Set<Text>()
  for name in names {
    if seen.has(name) { return name }
    seen.add(name)
  }

  none
}
