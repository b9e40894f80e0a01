// A plain model of the operations, written from README.md. It walks a grid one moment at a time,
// reads each column from top to bottom, and shares no code with the program.

// What a row has at each moment, such as "ab|".
pub type Columns = List<Text>

pub type Short = Int where 0 <= it <= 3

// Rows are given by their positions.
pub type Action =
  | delay(Int, Short)
  | debounce(Int, Short)
  | timeout(Int, Short)
  | cancel(Int, Int)
  | latest(Int, Int)
  | merge(List<Int>)
  | send(Int, Int, Short?, Int?)
  | follow(News, Int)

pub type News = ignored | answered | expired | abandoned

// What may cancel an event: the trigger of a `cancel` that it has come through, or the end of a
// payment in the `send` that's above a row.
type Cause = trigger(row: Int) | payment(row: Int, number: Int)

// `trail` has the results that an event has been in, and the payments' row of each `send` that it's
// been a click of.
data Cell { symbol: Char, causes: Set<Cause> = Set(), trail: Set<Int> = Set() }

// A request that got a reply, and all that had been canceled by then.
data Answer { request: Cell, fired: Set<Cause> }

type Grid = List<List<Cell>>

type Machine {
  action: Action,
  row: Int,
  output: List<(News?, Cell)> = [],  // this moment's, where its own row's have no News
  now: Int = 0,
  has_ended: Bool = false,
  held: Cell? = none,  // the event that waits for quiet, the latest request, or the pending payment
  timer_started: Int = 0,
  completed_rows: Int = 0,
  payments: Int = 0,
  stopped: Set<Cause> = Set(),  // its payments that have expired or been abandoned
  paid: Set<Char> = Set(),
  answers: List<Answer> = [],
}

// `in_doubt` has the position of each `latest` or `send` that answered a request with a reply
// that's late for one that it has met.
pub data Run { rows: List<Columns>, in_doubt: List<Int> }

// Returns the inputs, and then each action's result. The inputs have the same number of moments,
// which has to leave room for the results.
pub fn run(inputs: [Columns], actions: [Action]) -> Run {
  var rows = inputs.map(row => row.map(column => column.char_list().map(symbol => Cell { symbol })))
  var machines = List<Machine>(), fired = Set<Cause>()
  for action in actions {
    machines.push(Machine { action, row: rows.size })
    rows.push([])
  }

  for now in 0..inputs[0].size {
    for edit machine in machines {
      machine.now = now
      machine.output.clear()
    }

    for position in 0..rows.size {
      if position >= inputs.size {
        machines[position - inputs.size].check_timer(rows)
        spread_cancellations(edit machines, edit fired)
        var column = match actions[position - inputs.size] {
          :follow(news, send) => machines[send - inputs.size].column(news)
          else => machines[position - inputs.size].column(none)
        }

        for edit cell in column { cell.trail.add(position) }
        rows[position].push(column)
      }

      for cell in rows[position][now] {
        for edit machine in machines { machine.receive(position, cell, fired) }
        if cell.symbol is not '|' | '#' { fired.add(:trigger(position)) }
        spread_cancellations(edit machines, edit fired)
      }
    }
  }

  Run {
    rows: rows.map(row => row.map(cells => Text.from_chars(cells.map(cell => cell.symbol)))),
    in_doubt: machines
      .filter(machine => machine.answers.any(answer => answer.may_be_late(rows)))
      .map(machine => machine.row),
  }
}

// This waits for whole rows, since a request also meets those that come after its reply.
fn Answer.may_be_late(self, rows: [Grid]) -> Bool {
  @request.trail.any(row => rows[row].any(column => column.any(other => {
    other.symbol == @request.symbol and other.causes.has_any(@fired)
  })))
}

// A payment that's abandoned may be pending in a lower `send` too.
fn spread_cancellations(edit machines: [Machine], edit fired: Set<Cause>) {
  for edit machine in machines {
    if machine.action is not :send(_, _, _, _) { continue }
    if machine.held is some(payment) and payment.causes.has_any(fired) { machine.stop(:abandoned) }
    fired.add_all(machine.stopped)
  }
}

fn Machine.column(self, wanted: News?) -> List<Cell> {
  @output.filter(((news, cell)) => news == wanted or cell.symbol is '|' | '#').map(item => item.1)
}

fn Machine.emit(edit self, cell: Cell, news: News? = none) {
  if not @has_ended { @output.push((news, cell)) }
  if cell.symbol is '|' | '#' { @has_ended = true }
}

fn Machine.complete_one_of(edit self, rows: Int) {
  @completed_rows += 1
  if @completed_rows == rows { @emit(Cell { symbol: '|' }) }
}

fn Machine.receive(edit self, from: Int, cell: Cell, fired: Set<Cause>) {
  symbol = cell.symbol
  match copy @action {
    :debounce(source, _) if from == source => {
      if symbol == '|' and @held is some(event) { @emit(event) }
      if symbol is '|' | '#' { @emit(cell) } else { @held = cell }
      @timer_started = @now
    }
    :timeout(source, _) if from == source => {
      @emit(cell)
      @timer_started = @now
    }
    :cancel(source, trigger) if from == source =>
      @emit(Cell { ..cell, causes: cell.causes.union(Set.of([Cause.trigger(trigger)])) })
    :cancel(_, trigger) if from == trigger and symbol != '|' =>
      @emit(Cell { symbol: if symbol == '#' { '#' } else { '|' } })
    :latest(requests, replies) if from == requests or from == replies => match symbol {
      '|' => @complete_one_of(2)
      '#' => @emit(cell)
      else => if from == requests { @held = cell } else { @answer(cell, fired) }
    }
    :merge(sources) if sources.has(from) => if symbol == '|' {
      @complete_one_of(sources.size)
    } else {
      @emit(cell)
    }
    :send(clicks, replies, _, trigger) if from == clicks or from == replies or from == trigger => {
      if symbol == '#' {
        @emit(cell)
        @held = none
      } else if symbol == '|' {
        if from == clicks { @completed_rows = 1 }
      } else if from == clicks {
        @click(Cell { ..cell, trail: cell.trail.union(Set.of([@row])) }, fired)
      } else if from == trigger {
        @stop(:abandoned)
      } else if @held?.symbol == symbol and @held.take() is some(payment) {
        @emit_answer(payment, cell, fired, :answered)
        @paid.add(symbol)
      }

      @complete_if_idle()
    }
    else => {}
  }
}

fn Machine.click(edit self, click: Cell, fired: Set<Cause>) {
  if @has_ended { return }
  if click.causes.has_any(fired) or @held is not none or @paid.has(click.symbol) {
    return @emit(click, :ignored)
  }

  @payments += 1
  payment = Cell { ..click, causes: click.causes.union(Set.of([Cause.payment(@row, @payments)])) }

  @emit(payment)
  @held = payment
  @timer_started = @now
}

fn Machine.stop(edit self, news: News) {
  payment = @held.take() else return
  @emit(payment, news)
  @stopped.add(:payment(@row, @payments))
  @complete_if_idle()
}

fn Machine.complete_if_idle(edit self) {
  if @completed_rows == 1 and @held is none { @emit(Cell { symbol: '|' }) }
}

fn Machine.answer(edit self, reply: Cell, fired: Set<Cause>) {
  request = @held else return
  if request.symbol == reply.symbol and not request.causes.has_any(fired) {
    @emit_answer(request, reply, fired, none)
  }
}

fn Machine.emit_answer(edit self, request: Cell, reply: Cell, fired: Set<Cause>, news: News?) {
  if @has_ended { return }
  @answers.push(Answer { request, fired })
  causes = reply.causes.union(request.causes)
  @emit(Cell { ..reply, causes, trail: reply.trail.union(request.trail) }, news)
}

fn Machine.check_timer(edit self, rows: [Grid]) {
  match copy @action {
    :delay(source, wait) if @now >= wait => for cell in rows[source][@now - wait] { @emit(cell) }
    :debounce(_, wait) if @now == @timer_started + wait => if @held.take() is some(event) {
      @emit(event)
    }
    :timeout(_, wait) if @now == @timer_started + wait => @emit(Cell { symbol: '#' })
    :send(_, _, some(wait), _) if @now == @timer_started + wait => @stop(:expired)
    else => {}
  }
}

// The operation's line, for rows that are named r0, r1 and so on.
pub fn write_action(action: Action) -> Text {
  match action {
    :delay(source, wait) => "> delay r{source} by {wait}\n"
    :debounce(source, wait) => "> debounce r{source} for {wait}\n"
    :timeout(source, wait) => "> timeout r{source} after {wait}\n"
    :cancel(source, trigger) => "> cancel r{source} on r{trigger}\n"
    :latest(requests, replies) => "> latest r{requests} with r{replies}\n"
    :merge(sources) => "> merge {sources.map(source => "r{source}").join(" ")}\n"
    :send(clicks, replies, wait, trigger) => {
      deadline = wait.map(moments => " within {moments}") else ""
      exit = trigger.map(row => " unless r{row}") else ""
      "> send r{clicks} with r{replies}{deadline}{exit}\n"
    }
    :follow(news, send) => "> {news.name} r{send}\n"
  }
}

pub fn write_row(position: Int, row: Columns) -> Text {
  var text = "r{position}".pad_end(5)
  for column in row { text.push_char(column.char_list().first() else '-') }
  for depth in 1..(row.map(column => column.size).max() else 0) {
    text.add("\n     ")
    for column in row { text.push_char(column.char_list().get(depth) else ' ') }
  }

  text + "\n"
}

// A row that tests can generate. Each event and the end come a few moments after what's before
// them.
pub type Mark = a | b | c | d | e
pub type Last = open | completes(Short) | errs(Short)
pub data Sketch { events: List<(Short, Mark)>, last: Last } where events.size <= 6

// This has room for seven gaps in a sketch and five waits in a plan, of three moments each.
pub const sketch_moments = 40

pub fn columns_of(sketch: Sketch) -> Columns {
  var row: Columns = List.filled(sketch_moments, ""), at = 0
  for (gap, mark) in sketch.events {
    at += gap
    row[at].add(mark.name)
  }

  match sketch.last {
    :open => {}
    :completes(gap) => row[at + gap].add("|")
    :errs(gap) => row[at + gap].add("#")
  }

  row
}
