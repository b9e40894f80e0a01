import ./helpers { marbles, refusal }

test "an operation belongs to the row below it" {
  diagram = parse("""
    // A slow network
    clicks  -a-b|  // two at once
             c

    >  delay  clicks by 2
    sent    ---a-b|--
    """)

  step = Step {
    line: 5,
    words: ["delay", "clicks", "by", "2"],
    operation: :delay(source: 0, wait: 2),
  }

  expect diagram.rows == [
    Row { line: 2, name: "clicks", step: none, drawn: marbles("-a-b|\n c") },
    Row { line: 6, name: "sent", step, drawn: marbles("---a-b|") },
  ]
  expect diagram.width == 9
}

test "indenting, Windows line ends and a byte order mark change nothing" {
  plain = parse("a  x-\n   y\n> delay a by 1\nb  -x\n")
  expect parse("    a  x-\n       y\n    > delay a by 1\n    b  -x") == plain
  expect parse("\u{feff}a  x-\r\n   y\r\n> delay a by 1\r\nb  -x\r\n") == plain
}

test "columns are counted in characters and not in bytes" {
  expect parse("reçu  -é-x\n         y\npaid  -").rows[0].drawn == marbles("-é-x\n   y")
}

test "a name may have letters that can't be marks" {
  expect parse("\u{1c0}\u{5d0}\u{ff70}  -Ж").rows[0].name == "\u{1c0}\u{5d0}\u{ff70}"
}

expect refusal(() => parse("a  -x\nb   -x"))
  == "2: the dashed line begins in column 5, but the first row's is in column 4"

expect refusal(() => parse(" a  -x\nb   -x"))
  == "2: the name begins in column 1, but the first row's is in column 2"

expect refusal(() => parse("a  -x\na  -y")) == "2: another row is already named 'a'"

expect refusal(() => parse("a\t-x"))
  == "1: a tab has no fixed width, so line the rows up with spaces"

expect refusal(() => parse(each("a", "--x-|", "--x  -", "a:  -x", "a.b  -x", "_a  -x")))
  .starts_with("1: expected a name and a dashed")

expect refusal(() => parse("a  -x\n> delay a by 1\n   --x"))
  == "3: a row needs a name before its dashes"

expect refusal(() => parse("a  -x\n> delay b by 1\nb  --x")) == "2: no row above is named 'b'"

expect refusal(() => parse("\na  -|\n    x"))
  == "3: at moment 1, 'x' comes after the stream has ended"

test "a row that only comes from a send has no outcomes of its own" {
  paying = "a  x\nb  -x\n> send a with b\nc  x\n"
  between = each("delay c by 0", "answered c", "ignored c")
  expect refusal(() => parse("{paying}> {between}\nd  -\n> expired d\ne  -"))
    == "7: 'd' isn't the result of a send"
  expect refusal(() => parse("{paying}> {between}\nd  -\n> expired c\ne  -")) == "accepted"
}

test "an operation without a row is refused, and not skipped" {
  expect refusal(() => parse("a  -x\n> delay a by 1\n" + each("", "> delay a by 2\nb  ---x")))
    == "2: the operation needs its expected row below it"
}

test "a stack that slipped to the left isn't taken for a row" {
  expect refusal(() => parse("pay  a-b\n   c d"))
    == "2: the name begins in column 4, but the first row's is in column 1"
}

test "the stack of a row that's commented out doesn't join the row above" {
  expect refusal(() => parse("""
    clicks   -a--|
    // taps  -b--|
              c
    """))
    == "3: stacked events go directly under their row, with no blank line or comment between"
}

test "a comment doesn't hide the operation after a lone carriage return" {
  expect refusal(() => parse("a  -x\n> delay a by 1\nb  --x // right\r> delay a by 2\rc  -x\n"))
    == "3: U+000D may look like the end of a line, so end lines with LF or CR LF"
}

// What a reader sees in a row: its operation's words, its name, and each symbol with its moment.
data Seen { words: List<Text>, name: Text, symbols: List<(Int, Char)> = [] }

// Reads a diagram by eye. Moment 0 is where the first row's second word begins, and a line with no
// name has to touch the row that it belongs to.
fn by_eye(text: Str) -> List<Seen> {
  var rows = List<Seen>(), words = List<Text>(), origin: Int? = none, last_drawn = -1
  for index, line in lines_on_screen(text) {
    content = line.cut_text("//").0
    if content.is_blank() { continue }
    if content.trim().strip_prefix(">") is some(rest) {
      words = rest.words().map(word => copy word)
      continue
    }

    cells = content.trim_end().char_list()
    start = origin else second_word_at(cells)
    origin = start
    name = Text.from_chars(cells[..start])
    if name.is_blank() {
      expect index == last_drawn + 1
    } else {
      rows.push(Seen { words: replace(edit words, []), name: name.trim() })
    }

    last_drawn = index
    edit row = rows[rows.size - 1]
    for at, cell in cells[start..] {
      if cell is not ' ' | '-' { row.symbols.push((at, cell)) }
    }

    row.symbols.sort_by(symbol => symbol.0)
  }

  rows
}

const line_ends = ["\r\n", "\r", "\u{85}", "\u{2028}", "\u{2029}"]

fn lines_on_screen(text: Str) -> List<Text> {
  var shown = copy text
  for line_end in line_ends { shown = shown.replace(line_end, "\n") }
  shown.lines().map(line => copy line)
}

fn second_word_at(cells: [Char]) -> Int {
  var words = 0
  for at, cell in cells {
    if cell != ' ' and (at == 0 or cells[at - 1] == ' ') { words += 1 }
    if words == 2 { return at }
  }

  panic("a row has a name and a dashed line")
}

fn as_parsed(row: Row) -> Seen {
  var symbols = row.drawn.events.map(event => (Int(event.at), Char(event.mark)))
  if row.drawn.end is some(end) { symbols.push((end.at, end.how.symbol)) }
  Seen { words: row.step?.words else [], name: row.name, symbols }
}

fn expect_no_guess(cells: [Char]) {
  text = Text.from_chars(cells)
  source = parse(text) catch e {
    expect e.line is some(line) and 1 <= line <= text.lines().size
    return
  }

  expect source.rows.map(row => as_parsed(row)) == by_eye(text)
}

const sample = """
  pay  -a-b| // twice
        c d
        e
  é    --a-#

  > latest pay with é
  p_2  ---
  > merge p_2 pay
  m-1  -x
        |
  """

const slips = " -x7|#>/\n\r\t\u{a0}\u{200b}"

test "after any one slip, a diagram is refused or is read as it looks" {
  cells = sample.char_list()
  expect parse(sample).rows.map(row => as_parsed(row)) == by_eye(sample)

  for at in 0..cells.size {
    expect_no_guess(cells[..at] + cells[at + 1..])
    for slip in slips.chars {
      expect_no_guess(cells[..at] + [slip] + cells[at..])
      expect_no_guess(cells[..at] + [slip] + cells[at + 1..])
    }
  }
}

test "with any lines commented out, a diagram is refused or is read as it looks" {
  lines = sample.lines()
  for choice in 0..1 << lines.size {
    var text = ""
    for index, line in lines {
      text.add(if ((choice >> index) & 1) == 1 { "// {line}\n" } else { "{line}\n" })
    }

    expect_no_guess(text.char_list())
  }
}

test "with other line ends from some line on, a diagram is refused or is read as it looks" {
  lines = sample.lines()
  line_end = each(0..line_ends.size)
  for first in 0..lines.size {
    var text = ""
    for index, line in lines {
      text.add("{line} // a note{if index < first { "\n" } else { line_ends[line_end] }}")
    }

    expect_no_guess(text.char_list())
  }
}

test "after a few slips, a diagram is refused or is read as it looks" (edits: [(u8, u8?); 3]) {
  var cells = sample.char_list()
  choices = slips.char_list()
  for (place, slip) in edits {
    at = Int(place) % cells.size
    if slip is some(pick) {
      cells.insert(at, choices[Int(pick) % choices.size])
    } else {
      _ = cells.remove(at)
    }

    expect_no_guess(cells)
  }
}
