import unicode

// Why a diagram can't be checked. Lines are counted from 1, and there's none if no one line is at
// fault. The message quotes the diagram as it is, so print it by `in_file`.
pub data Problem { line: Int?, message: Text }

// The refusal, with a code point in place of each control or invisible character. The brackets keep
// that apart from a digit that follows it.
pub fn Problem.in_file(self, name: Str) -> Text {
  var text = if @line is some(line) { "{name}:{line}: " } else { "{name}: " }
  for c in @message.chars {
    if is_visible(c) { text.push_char(c) } else { text.add("<{code_point(c)}>") }
  }

  text
}

fn is_visible(c: Char) -> Bool {
  // Unicode counts these as ordinary characters, but they're drawn blank, like an empty Braille
  // cell.
  is_blank = c is '\u{2800}' | '\u{fffc}' | '\u{13441}' | '\u{13442}' | '\u{16fe4}' | '\u{1d159}'
  unicode.is_printable(c) and not unicode.is_default_ignorable(c) and not is_blank
}

pub fn code_point(c: Char) -> Text { "U+{Int(c).hex(4).upper_ascii()}" }
