// Reads and draws a stream as a dashed line, with one character for each moment. Symbols that share
// a moment are stacked on the lines below, so that they take up no extra columns:
//
//     -a--b---c
//         d   |
part proofs/timeline

import unicode
import ./problem { Problem }
import ./stream { Ending, Instant, Stream }

// A line of a file, from the column of moment 0 onward.
pub data Strip { line: Int, cells: List<Char> }

data Placed { depth: Size, at: Instant, symbol: Char }

// The first strip is the dashed line, and the others are stacked under it.
pub fn read(strips: [Strip]) -> Stream {
  // Each moment has just the symbols in its column, from top to bottom, however many there are.
  claim if succeeds {
    every at: Int { result.symbols_at(at) == column(strips, at) }
  }

  claim if succeeds { result.has_nothing_canceled() }

  var placed = place_symbols(strips)

  // The sort is stable, which keeps each column in order from top to bottom.
  spec unsorted = placed
  placed.sort_by(item => item.at)
  prove every at: Int { placed_at(placed, at) == placed_at(unsorted, at) } by {
    same_stack(placed, unsorted, at)
  }

  var built = Stream()
  for i, item in placed {
    invariant every at: Int { built.symbols_at(at) == placed_at(placed[..i], at) }

    built.add(item.at, item.symbol) catch _ {
      fail problem_at(
        strips[item.depth].line,
        item.at,
        "'{item.symbol}' comes after the stream has ended",
      )
    }
  }

  built
}

spec fn column(strips: [Strip], at: Int) -> [Char] {
  last = strips.last() else return []
  column(strips[..strips.size - 1], at) + symbol_in(last.cells, at)
}

spec fn symbol_in(cells: [Char], at: Int) -> [Char] {
  if cells.get(at) is some(cell) and cell is not '-' | ' ' { [cell] } else { [] }
}

spec fn placed_at(placed: [Placed], at: Int) -> [Char] {
  placed.filter(item => item.at == at).map(item => item.symbol)
}

// Lists the symbols line by line.
fn place_symbols(strips: [Strip]) -> List<Placed> {
  claim if succeeds { is_stacked_downward(result) }
  claim if succeeds {
    every at: Int { placed_at(result, at) == column(strips, at) }
  }

  var placed = List<Placed>()
  for depth, strip in strips {
    invariant is_stacked_downward(placed) and every item in placed { item.depth < depth }
    invariant every moment: Int { placed_at(placed, moment) == column(strips[..depth], moment) }

    blank = if depth == 0 { '-' } else { ' ' }
    for at, symbol in strip.cells {
      invariant is_stacked_downward(placed)
      invariant every item in placed {
        item.depth < depth or (item.depth == depth and item.at < at)
      }

      invariant every moment: Int {
        placed_at(placed, moment)
          == column(strips[..depth], moment) + symbol_in(strip.cells[..at], moment)
      }

      if symbol == blank { continue }
      if not is_symbol(symbol) { fail problem_at(strip.line, at, why_not_a_symbol(symbol)) }
      if depth > 0 and not has_symbol_at(strips[depth - 1], at) {
        fail problem_at(strip.line, at, "'{symbol}' is stacked under nothing")
      }

      placed.push(Placed { depth, at, symbol })
    }
  }

  placed
}

// A letter that's wider or narrower than a dash would push the columns after it out of line.
pub fn is_narrow_letter_or_digit(c: Char) -> Bool {
  (unicode.is_letter(c) or c.is_digit()) and unicode.char_width(c) == 1
}

// Some letters that have no case are blank, or look like an end or a dash.
fn is_mark(c: Char) -> Bool {
  is_narrow_letter_or_digit(c)
    and (c.is_digit() or unicode.category(c) is :uppercase_letter | :lowercase_letter)
}

fn is_symbol(c: Char) -> Bool { is_mark(c) or Ending.all.any(how => how.symbol == c) }

fn has_symbol_at(strip: Strip, at: Instant) -> Bool {
  strip.cells.get(at) is some(cell) and is_symbol(cell)
}

fn why_not_a_symbol(c: Char) -> Text {
  match c {
    '(' | ')' => "brackets would take up moments, so stack simultaneous events on the lines below"
    ' ' => "the dashed line has a gap"
    '-' => "a line of stacked events has spaces between them, and not dashes"
    else => "{describe(c)} isn't a mark: use 0 to 9, an uppercase or lowercase letter "
      + "that's one column wide, | or #"
  }
}

pub fn describe(c: Char) -> Text {
  if c is '!'..='~' { "'{c}'" } else { problem.code_point(c) }
}

fn problem_at(line: Int, at: Instant, message: Str) -> Problem {
  Problem { line, message: "at moment {at}, {message}" }
}

// Draws the first `width` moments, followed by "..." if something happens later than that.
pub fn draw(source: Stream, width: Size) -> List<Text> {
  stacks = source.stacks()
  length = if source.end is some(end) and end.at < width { end.at + 1 } else { width }
  var lines: List<List<Char>> = [List.filled(length, '-')]
  for stack in stacks {
    if stack.at >= width {
      lines[0].extend("...".char_list())
      break
    }

    for depth, symbol in stack.symbols {
      lines.grow_to(depth + 1, [])
      lines[depth].grow_to(stack.at + 1, ' ')
      lines[depth][stack.at] = symbol
    }
  }

  lines.map(cells => Text.from_chars(cells))
}
