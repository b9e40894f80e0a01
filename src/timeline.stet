// Reads and draws a stream as a dashed line, with one character for each moment. Symbols that share
// a moment are stacked on the lines below, so that they take up no extra columns:
//
//     -a--b---c
//         d   |
import unicode
import ./problem { Problem }
import ./stream { Ending, Instant, Stream }

// A line of a file, from the column of moment 0 onward.
pub data Strip { line: Int, cells: List<Char> }

data Placed { line: Int, at: Instant, symbol: Char }

// The first strip is the dashed line, and the others are stacked under it.
pub fn read(strips: [Strip]) -> Stream {
  var placed = List<Placed>()
  for depth, strip in strips {
    blank = if depth == 0 { '-' } else { ' ' }
    for at, symbol in strip.cells {
      if symbol == blank { continue }
      if not is_symbol(symbol) { fail problem_at(strip.line, at, why_not_a_symbol(symbol)) }
      if depth > 0 and not has_symbol_at(strips[depth - 1], at) {
        fail problem_at(strip.line, at, "'{symbol}' is stacked under nothing")
      }

      placed.push(Placed { line: strip.line, at, symbol })
    }
  }

  // The sort is stable, which keeps each column in order from top to bottom.
  placed.sort_by(item => item.at)
  var result = Stream()
  for item in placed {
    result.add(item.at, item.symbol) catch _ {
      fail problem_at(item.line, item.at, "'{item.symbol}' comes after the stream has ended")
    }
  }

  result
}

// A letter that's wider or narrower than a dash would push the columns after it out of line.
pub fn is_narrow_letter_or_digit(c: Char) -> Bool {
  (unicode.is_letter(c) or c.is_digit()) and unicode.char_width(c) == 1
}

fn is_symbol(c: Char) -> Bool {
  is_narrow_letter_or_digit(c) or Ending.all.any(how => how.symbol == c)
}

fn has_symbol_at(strip: Strip, at: Instant) -> Bool {
  strip.cells.get(at) is some(cell) and is_symbol(cell)
}

fn why_not_a_symbol(c: Char) -> Text {
  match c {
    '(' | ')' => "brackets would take up moments, so stack simultaneous events on the lines below"
    ' ' => "the dashed line has a gap"
    '-' => "a line of stacked events has spaces between them, and not dashes"
    else => "{describe(c)} isn't a mark: use a letter or a digit that's one column wide, | or #"
  }
}

fn describe(c: Char) -> Text {
  if c is '!'..='~' { "'{c}'" } else { "U+{Int(c).hex(4).upper_ascii()}" }
}

fn problem_at(line: Int, at: Instant, message: Str) -> Problem {
  Problem { line, message: "at moment {at}, {message}" }
}

// Draws the first `width` moments, followed by "..." if something happens later than that.
pub fn draw(source: Stream, width: Size) -> List<Text> {
  stacks = source.stacks()
  length = if source.end is some(end) and end.at < width { end.at + 1 } else { width }
  var lines: List<List<Char>> = [List.filled(length, '-')]
  for stack in stacks {
    if stack.at >= width {
      lines[0].extend("...".char_list())
      break
    }

    for depth, symbol in stack.symbols {
      lines.grow_to(depth + 1, [])
      lines[depth].grow_to(stack.at + 1, ' ')
      lines[depth][stack.at] = symbol
    }
  }

  lines.map(cells => Text.from_chars(cells))
}
