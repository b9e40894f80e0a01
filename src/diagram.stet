// Reads a diagram: named rows that line up, with an operation above each row that's a result.
import ./operation { Operation, RowIndex }
import ./problem { Problem }
import ./stream { Stream }
import ./timeline { Strip }

// `width` is the number of moments in the longest row.
pub data Diagram { rows: List<Row>, width: Size }

// A row with a step is what that step is expected to emit, and any other row is an input.
pub data Row { name: Text, step: Step?, drawn: Stream }

pub data Step { line: Int, text: Text, operation: Operation }

// The columns of the file in which every row's name and dashed line begin.
data Margins { name: Size, timeline: Size }

// The latest row, which may still get lines of stacked events.
data OpenRow { name: Text, step: Step?, strips: List<Strip> }

type Reader {
  rows: List<Row> = [],
  positions: Map<Text, RowIndex> = Map(),
  width: Size = 0,
  margins: Margins? = none,
  open_row: OpenRow? = none,
  waiting_step: Step? = none,
}

pub fn parse(text: Str) -> Diagram {
  var reader = Reader {}
  for index, line in text.lines() {
    (content, _comment) = line.cut_text("//")
    if not content.is_blank() { reader.read_line(content.trim_end(), index + 1) }
  }

  reader.finish_section()
  Diagram { rows: reader.rows, width: reader.width }
}

fn Reader.read_line(edit self, content: Str, line: Int) {
  if content.trim_start().strip_prefix(">") is some(rest) { return @read_step(rest, line) }
  if content.has('\t') {
    fail Problem { line, message: "a tab has no fixed width, so line the rows up with spaces" }
  }

  cells = content.char_list()
  indent = skip_spaces(cells, 0)
  if @margins is some(margins) and indent >= margins.timeline {
    edit row = @open_row else fail Problem { line, message: "a row needs a name before its dashes" }
    row.strips.push(Strip { line, cells: cells[margins.timeline..] })
  } else {
    @read_row(cells, indent, line)
  }
}

fn Reader.read_step(edit self, text: Str, line: Int) {
  @finish_section()
  words = text.words().list()
  @waiting_step = Step {
    line,
    text: words.join(" "),
    operation: operation.parse(words, @positions, line),
  }
}

fn Reader.read_row(edit self, cells: [Char], indent: Size, line: Int) {
  @close_row()
  name_end = indent + (cells[indent..].find(' ') else cells.size - indent)
  name = Text.from_chars(cells[indent..name_end])
  start = skip_spaces(cells, name_end)
  if not is_name(name) or start == cells.size {
    fail Problem { line, message: "expected a name and a dashed line, as in 'clicks  -a--b-|'" }
  }

  if @positions.has(name) {
    fail Problem { line, message: "another row is already named '{name}'" }
  }

  margins = @margins else Margins { name: indent, timeline: start }
  check_aligned("name", indent, margins.name, line)
  check_aligned("dashed line", start, margins.timeline, line)

  @margins = margins
  @width = max(@width, cells.size - start)
  @open_row = OpenRow {
    name,
    step: @waiting_step.take(),
    strips: [Strip { line, cells: cells[start..] }],
  }
}

// Called before an operation and at the end of the file, where no row may still be owed.
fn Reader.finish_section(edit self) {
  if @waiting_step is some(step) {
    fail Problem { line: step.line, message: "the operation needs its expected row below it" }
  }

  @close_row()
}

fn Reader.close_row(edit self) {
  row = @open_row.take() else return
  @positions[row.name] = @rows.size
  @rows.push(Row { name: row.name, step: row.step, drawn: timeline.read(row.strips) })
}

fn check_aligned(part: Str, column: Size, first_rows_column: Size, line: Int) {
  if column != first_rows_column {
    fail Problem {
      line,
      message: "the {part} begins in column {column + 1}, but the first row's is in column {first_rows_column + 1}",
    }
  }
}

fn is_name(name: Str) -> Bool {
  [first, ..] = name.char_list() else return false
  timeline.is_narrow_letter_or_digit(first)
    and name.char_list().all(c => timeline.is_narrow_letter_or_digit(c) or c is '_' | '-')
}

fn skip_spaces(cells: [Char], from: Size) -> Size {
  from + (cells[from..].find_where(c => c != ' ') else cells.size - from)
}
