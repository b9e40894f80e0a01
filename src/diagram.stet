// Reads a diagram: named rows that line up, with an operation above each row that's a result.
part proofs/diagram

import ./grammar
import ./operation { Operation, RowIndex, Send }
import ./parser { is_numbered }
import ./problem { Problem }
import ./stream { Stream }
import ./timeline { Strip }

// `width` is the number of moments in the longest row.
pub type Diagram { pub readonly rows: List<Row>, pub readonly width: Size }
  claim has_distinct_names(@rows)
  claim has_steps_as_written(@rows)
  claim every row in @rows { row.drawn.has_nothing_canceled() }
  claim every i, row in @rows {
    if row.step is some(step) { step.operation.fits_below(i) }
  }

// A row with a step is what that step is expected to emit, and any other row is an input.
pub data Row { line: Int, name: Text, step: Step?, drawn: Stream }

pub data Step { line: Int, words: List<Text>, operation: Operation }

spec fn names_of(rows: [Row]) -> [Text] { rows.map(row => row.name) }

spec fn sends_of(rows: [Row]) -> [Send?] { rows.map(row => row.step?.operation.as_send()) }

spec fn has_distinct_names(rows: [Row]) -> Bool {
  every j in 0..rows.size {
    every i in 0..j { rows[i].name != rows[j].name }
  }
}

// Each operation is the one that its words ask for, on the rows above it that have those names.
spec fn has_steps_as_written(rows: [Row]) -> Bool {
  every i, row in rows { is_as_written(row.step, rows[..i]) }
}

spec fn is_as_written(step: Step?, above: [Row]) -> Bool {
  if step is some(Step { words, operation, .. }) {
    grammar.is_written_as(operation, words, names_of(above), sends_of(above))
  } else {
    true
  }
}

// The columns of the file in which every row's name and dashed line begin.
data Margins { name: Size, timeline: Size }

// The latest row, which may still get lines of stacked events.
data OpenRow { line: Int, name: Text, step: Step?, strips: List<Strip> }

type Reader {
  rows: List<Row> = [],
  positions: Map<Text, RowIndex> = Map(),
  sends: List<Send?> = [],
  width: Size = 0,
  margins: Margins? = none,
  open_row: OpenRow? = none,
  waiting_step: Step? = none,
}
  claim is_numbered(@positions) and @positions.keys() == names_of(@rows)
  claim @sends == sends_of(@rows)
  claim has_steps_as_written(@rows)
  claim every row in @rows { row.drawn.has_nothing_canceled() }
  claim is_as_written(@waiting_step, @rows)
  claim if @open_row is some(row) {
    @waiting_step is none and not @positions.has(row.name) and is_as_written(row.step, @rows)
  }

pub fn parse(text: Str) -> Diagram {
  // No operation is skipped, which would let its row pass unchecked.
  claim if succeeds {
    every index, line in text.lines() { is_blank_or_kept(line, index + 1, steps_of(result.rows)) }
  }

  var reader = Reader {}
  for index, line in text.lines() {
    invariant every k in 0..index { is_blank_or_kept(text.lines()[k], k + 1, reader.steps()) }

    check_is_one_line(line, index + 1)
    (content, _comment) = line.cut_text("//")
    if not content.is_blank() { reader.read_line(content.trim_end(), index + 1) }
  }

  reader.finish_section()

  // Without this step, the proof needs a long search.
  prove every i, row in reader.rows {
    if row.step is some(step) { step.operation.fits_below(i) }
  } by {
    step_fits(reader.rows, i)
  }

  Diagram { rows: reader.rows, width: reader.width }
}

// Some editors start a new line at these characters, and others don't. So it isn't sure whether
// what follows one is still part of a comment, or which line is under which.
fn check_is_one_line(text: Str, line: Int) {
  for c in text.chars {
    if c is '\r' | '\u{85}' | '\u{2028}' | '\u{2029}' {
      fail Problem {
        line,
        message: "{timeline.describe(c)} may look like the end of a line, so end lines with LF or CR LF",
      }
    }
  }
}

fn Reader.read_line(edit self, content: Str, line: Size) {
  claim if succeeds {
    (old self).steps().is_prefix_of(@steps()) and is_kept(content, line, @steps())
  }

  if content.trim_start().strip_prefix(">") is some(rest) { return @read_step(rest, line) }
  if content.has('\t') {
    fail Problem { line, message: "a tab has no fixed width, so line the rows up with spaces" }
  }

  cells = content.char_list()
  indent = skip_spaces(cells, 0)
  if @margins is some(margins) and indent >= margins.timeline {
    edit row = @open_row else fail Problem { line, message: "a row needs a name before its dashes" }
    if row.strips.last()?.line != line - 1 {
      fail Problem {
        line,
        message: "stacked events go directly under their row, with no blank line or comment between",
      }
    }

    row.strips.push(Strip { line, cells: cells[margins.timeline..] })
  } else {
    @read_row(cells, indent, line)
  }
}

fn Reader.read_step(edit self, text: Str, line: Int) {
  claim if succeeds {
    @waiting_step is some(step)
      and step.line == line
      and step.words == text.word_list()
      and @steps() == (old self).steps() + [step]
  }

  @finish_section()
  words = text.words().map(word => copy word)
  asked = parser.parse(words, @positions, @sends, line)
  @waiting_step = Step { line, words, operation: asked }
}

fn Reader.read_row(edit self, cells: [Char], indent: Size, line: Int) {
  claim if succeeds { @steps() == (old self).steps() }

  @close_row()
  name_end = indent + (cells[indent..].find(' ') else cells.size - indent)
  name = Text.from_chars(cells[indent..name_end])
  start = skip_spaces(cells, name_end)
  if not is_name(name) or start == cells.size {
    fail Problem { line, message: "expected a name and a dashed line, as in 'clicks  -a--b-|'" }
  }

  if @positions.has(name) {
    fail Problem { line, message: "another row is already named '{name}'" }
  }

  margins = @margins else Margins { name: indent, timeline: start }
  check_aligned("name", indent, margins.name, line)
  check_aligned("dashed line", start, margins.timeline, line)

  @margins = margins
  @width = max(@width, cells.size - start)
  @open_row = OpenRow {
    line,
    name,
    step: @waiting_step.take(),
    strips: [Strip { line, cells: cells[start..] }],
  }
}

// Called before an operation and at the end of the file, where no row may still be owed.
fn Reader.finish_section(edit self) {
  claim if succeeds {
    @steps() == (old self).steps() and @open_row is none and @waiting_step is none
  }

  if @waiting_step is some(step) {
    fail Problem { line: step.line, message: "the operation needs its expected row below it" }
  }

  @close_row()
}

fn Reader.close_row(edit self) {
  row = @open_row.take() else return
  drawn = timeline.read(row.strips)
  @positions[row.name] = @rows.size
  @sends.push(row.step?.operation.as_send())
  @rows.push(Row { line: row.line, name: row.name, step: row.step, drawn })
}

fn check_aligned(part: Str, column: Size, first_rows_column: Size, line: Int) {
  if column != first_rows_column {
    fail Problem {
      line,
      message: "the {part} begins in column {column + 1}, but the first row's is in column {first_rows_column + 1}",
    }
  }
}

fn is_name(name: Str) -> Bool {
  [first, ..] = name.char_list() else return false
  timeline.is_narrow_letter_or_digit(first)
    and name.char_list().all(c => timeline.is_narrow_letter_or_digit(c) or c is '_' | '-')
}

fn skip_spaces(cells: [Char], from: Size) -> Size {
  from + (cells[from..].find_where(c => c != ' ') else cells.size - from)
}
