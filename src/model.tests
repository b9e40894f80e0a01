// A plain model of the operations, written from README.md. It walks a grid one moment at a time,
// reads each column from top to bottom, and shares no code with the program.

// What a row has at each moment, such as "ab|".
pub type Columns = List<Text>

pub type Short = Int where 0 <= it <= 3

// Rows are given by their positions.
pub type Action =
  | delay(Int, Short)
  | debounce(Int, Short)
  | timeout(Int, Short)
  | cancel(Int, Int)
  | latest(Int, Int)
  | merge(List<Int>)

// A symbol, and the trigger of each `cancel` that it has come through.
data Cell { symbol: Char, triggers: Set<Int> = Set() }

type Grid = List<List<Cell>>

type Machine {
  output: Grid,
  now: Int = 0,
  has_ended: Bool = false,
  held: Cell? = none,  // the event that waits for quiet, or the latest request
  timer_started: Int = 0,
  completed_rows: Int = 0,
  fired: Set<Int> = Set(),  // the rows that have had an event so far
}

// Returns the inputs, and then each action's result. The inputs have the same number of moments,
// which has to leave room for the results.
pub fn run(inputs: [Columns], actions: [Action]) -> List<Columns> {
  var rows = inputs.map(row => row.map(column => column.char_list().map(symbol => Cell { symbol })))
  for action in actions { rows.push(run_one(action, rows)) }
  rows.map(row => row.map(cells => Text.from_chars(cells.map(cell => cell.symbol))))
}

fn run_one(action: Action, rows: [Grid]) -> Grid {
  var machine = Machine { output: List.filled(rows[0].size, []) }
  for now in 0..rows[0].size {
    machine.now = now
    for position, row in rows {
      for cell in row[now] {
        machine.receive(action, position, cell)
        if cell.symbol is not '|' | '#' { machine.fired.add(position) }
      }
    }

    machine.check_timer(action, rows)
  }

  machine.output
}

fn Machine.emit(edit self, cell: Cell) {
  if not @has_ended { @output[@now].push(cell) }
  if cell.symbol is '|' | '#' { @has_ended = true }
}

fn Machine.complete_one_of(edit self, rows: Int) {
  @completed_rows += 1
  if @completed_rows == rows { @emit(Cell { symbol: '|' }) }
}

fn Machine.receive(edit self, action: Action, from: Int, cell: Cell) {
  symbol = cell.symbol
  match action {
    :debounce(source, _) if from == source => {
      if symbol == '|' and @held is some(event) { @emit(event) }
      if symbol is '|' | '#' { @emit(cell) } else { @held = cell }
      @timer_started = @now
    }
    :timeout(source, _) if from == source => {
      @emit(cell)
      @timer_started = @now
    }
    :cancel(source, trigger) if from == source =>
      @emit(Cell { symbol, triggers: cell.triggers.union(Set.of([trigger])) })
    :cancel(_, trigger) if from == trigger and symbol != '|' =>
      @emit(Cell { symbol: if symbol == '#' { '#' } else { '|' } })
    :latest(requests, replies) if from == requests or from == replies => match symbol {
      '|' => @complete_one_of(2)
      '#' => @emit(cell)
      else => if from == requests { @held = cell } else { @answer(cell) }
    }
    :merge(sources) if sources.has(from) => if symbol == '|' {
      @complete_one_of(sources.size)
    } else {
      @emit(cell)
    }
    else => {}
  }
}

fn Machine.answer(edit self, reply: Cell) {
  request = @held else return
  if request.symbol == reply.symbol and not request.triggers.has_any(@fired) {
    @emit(Cell { ..reply, triggers: reply.triggers.union(request.triggers) })
  }
}

fn Machine.check_timer(edit self, action: Action, rows: [Grid]) {
  match action {
    :delay(source, wait) if @now >= wait => for cell in rows[source][@now - wait] { @emit(cell) }
    :debounce(_, wait) if @now == @timer_started + wait => if @held.take() is some(event) {
      @emit(event)
    }
    :timeout(_, wait) if @now == @timer_started + wait => @emit(Cell { symbol: '#' })
    else => {}
  }
}

// The operation's line, for rows that are named r0, r1 and so on.
pub fn write_action(action: Action) -> Text {
  match action {
    :delay(source, wait) => "> delay r{source} by {wait}\n"
    :debounce(source, wait) => "> debounce r{source} for {wait}\n"
    :timeout(source, wait) => "> timeout r{source} after {wait}\n"
    :cancel(source, trigger) => "> cancel r{source} on r{trigger}\n"
    :latest(requests, replies) => "> latest r{requests} with r{replies}\n"
    :merge(sources) => "> merge {sources.map(source => "r{source}").join(" ")}\n"
  }
}

pub fn write_row(position: Int, row: Columns) -> Text {
  var text = "r{position}".pad_end(5)
  for column in row { text.push_char(column.char_list().first() else '-') }
  for depth in 1..(row.map(column => column.size).max() else 0) {
    text.add("\n     ")
    for column in row { text.push_char(column.char_list().get(depth) else ' ') }
  }

  text + "\n"
}

// A row that tests can generate. Each event and the end come a few moments after what's before
// them.
pub type Mark = a | b | c | d | e
pub type Last = open | completes(Short) | errs(Short)
pub data Sketch { events: List<(Short, Mark)>, last: Last } where events.size <= 6

// This has room for seven gaps in a sketch and five waits in a plan, of three moments each.
pub const sketch_moments = 40

pub fn columns_of(sketch: Sketch) -> Columns {
  var row: Columns = List.filled(sketch_moments, ""), at = 0
  for (gap, mark) in sketch.events {
    at += gap
    row[at].add(mark.name)
  }

  match sketch.last {
    :open => {}
    :completes(gap) => row[at + gap].add("|")
    :errs(gap) => row[at + gap].add("#")
  }

  row
}
