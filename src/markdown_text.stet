// Puts other people's text into Markdown, so that it shows as it was written.

const markup = ascii_set("\\`*_[]<>&|#~$")

pub fn escape(text: Str) -> Text {
  var escaped = "", is_at_start = true
  for character in text.trim().chars {
    // At the start of a paragraph, `- ` or `1. ` would begin a list.
    begins_list = is_at_start and character is '-' | '+' | '.' | ')'
    is_markup = u8.of(Int(character)) is some(byte) and markup.has(byte)
    if begins_list or is_markup { escaped.push('\\') }
    escaped.push_char(character)
    is_at_start = is_at_start and character.is_digit()
  }

  escaped
}

// Nothing can be escaped inside backticks, so this uses more of them in a row than the text does.
pub fn code(text: Str) -> Text {
  var fence = "`"
  while text.contains(fence) { fence.add("`") }
  if fence.size == 1 { "`{text}`" } else { "{fence} {text} {fence}" }
}

expect escape("<b>a_b | *c*. Déjà") == `\<b\>a\_b \| \*c\*. Déjà`
expect escape("    - a") == `\- a` and escape("12. a-b") == `12\. a-b`
expect code("a") == "`a`" and code("a``b`") == "``` a``b` ```"
