// A plain model of the operations, written from README.md. It walks a grid one moment at a time,
// reads each column from top to bottom, and shares no code with the program.

// What a row has at each moment, such as "ab|".
pub type Columns = List<Text>

pub type Short = Int where 0 <= it <= 3

// Rows are given by their positions.
pub type Action =
  | delay(Int, Short)
  | debounce(Int, Short)
  | timeout(Int, Short)
  | cancel(Int, Int)
  | latest(Int, Int)
  | merge(List<Int>)

type Machine {
  output: Columns,
  now: Int = 0,
  has_ended: Bool = false,
  held: Char? = none,  // the event that waits for quiet, or the latest request
  timer_started: Int = 0,
  completed_rows: Int = 0,
}

// All rows have the same number of moments, which has to leave room for the result.
pub fn run(action: Action, rows: [Columns]) -> Columns {
  var machine = Machine { output: List.filled(rows[0].size, "") }
  for now in 0..rows[0].size {
    machine.now = now
    for position, row in rows {
      for symbol in row[now].chars { machine.receive(action, position, symbol) }
    }

    machine.check_timer(action, rows)
  }

  machine.output
}

fn Machine.emit(edit self, symbol: Char) {
  if not @has_ended { @output[@now].push_char(symbol) }
  if symbol is '|' | '#' { @has_ended = true }
}

fn Machine.complete_one_of(edit self, rows: Int) {
  @completed_rows += 1
  if @completed_rows == rows { @emit('|') }
}

fn Machine.receive(edit self, action: Action, from: Int, symbol: Char) {
  match action {
    :debounce(source, _) if from == source => {
      if symbol == '|' and @held is some(event) { @emit(event) }
      if symbol is '|' | '#' { @emit(symbol) } else { @held = symbol }
      @timer_started = @now
    }
    :timeout(source, _) if from == source => {
      @emit(symbol)
      @timer_started = @now
    }
    :cancel(source, _) if from == source => @emit(symbol)
    :cancel(_, trigger) if from == trigger and symbol != '|' =>
      @emit(if symbol == '#' { '#' } else { '|' })
    :latest(requests, replies) if from == requests or from == replies => match symbol {
      '|' => @complete_one_of(2)
      '#' => @emit('#')
      else => if from == requests { @held = symbol } else if @held == symbol { @emit(symbol) }
    }
    :merge(sources) if sources.has(from) => if symbol == '|' {
      @complete_one_of(sources.size)
    } else {
      @emit(symbol)
    }
    else => {}
  }
}

fn Machine.check_timer(edit self, action: Action, rows: [Columns]) {
  match action {
    :delay(source, wait) if @now >= wait => for symbol in rows[source][@now - wait].chars {
      @emit(symbol)
    }
    :debounce(_, wait) if @now == @timer_started + wait => if @held.take() is some(event) {
      @emit(event)
    }
    :timeout(_, wait) if @now == @timer_started + wait => @emit('#')
    else => {}
  }
}

// The operation's line, for rows that are named r0, r1 and so on.
pub fn write_action(action: Action) -> Text {
  match action {
    :delay(source, wait) => "> delay r{source} by {wait}\n"
    :debounce(source, wait) => "> debounce r{source} for {wait}\n"
    :timeout(source, wait) => "> timeout r{source} after {wait}\n"
    :cancel(source, trigger) => "> cancel r{source} on r{trigger}\n"
    :latest(requests, replies) => "> latest r{requests} with r{replies}\n"
    :merge(sources) => "> merge {sources.map(source => "r{source}").join(" ")}\n"
  }
}

pub fn write_row(position: Int, row: Columns) -> Text {
  var text = "r{position}".pad_end(5)
  for column in row { text.push_char(column.char_list().first() else '-') }
  for depth in 1..(row.map(column => column.size).max() else 0) {
    text.add("\n     ")
    for column in row { text.push_char(column.char_list().get(depth) else ' ') }
  }

  text + "\n"
}

// A row that tests can generate. Each event and the end come a few moments after what's before
// them.
pub type Mark = a | b | c | d | e
pub type Last = open | completes(Short) | errs(Short)
pub data Sketch { events: List<(Short, Mark)>, last: Last } where events.size <= 6

// This has room for seven gaps in a sketch and five waits in a plan, of three moments each.
pub const sketch_moments = 40

pub fn columns_of(sketch: Sketch) -> Columns {
  var row: Columns = List.filled(sketch_moments, ""), at = 0
  for (gap, mark) in sketch.events {
    at += gap
    row[at].add(mark.name)
  }

  match sketch.last {
    :open => {}
    :completes(gap) => row[at + gap].add("|")
    :errs(gap) => row[at + gap].add("#")
  }

  row
}
