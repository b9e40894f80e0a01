// The operations that a diagram can name between its rows.
import ./doubt { AnswerInDoubt }
import ./latest { RepeatedRequest }
import ./payments { Checkout, Stage }
import ./places { Input, row_level, timer_level }
import ./problem { Problem }
import ./rules { Wait }
import ./stream { Stream }

// A row's position in its diagram, counted from the top.
pub type RowIndex = Size

pub type Operation =
  | delay(source: RowIndex, wait: Wait)
  | debounce(source: RowIndex, wait: Wait)
  | timeout(source: RowIndex, wait: Wait)
  | cancel(source: RowIndex, trigger: RowIndex)
  | latest(requests: RowIndex, replies: RowIndex)
  | merge(sources: List<RowIndex>)  // from the top
  | send(Send, Stage)               // `send` itself, or one of the four that name its result

// What a `send` line says. `row` is the position of its result.
pub data Send {
  clicks: RowIndex,
  replies: RowIndex,
  wait: Wait?,
  trigger: RowIndex?,
  row: RowIndex,
}

// The `send` that this is, unless it only names the result of one.
pub fn Operation.as_send(self) -> Send? {
  claim every send: Send { (result == send) == (self == :send(send, :sent)) }

  if self is :send(send, :sent) { send } else { none }
}

table Verb  | usage: Str {
  delay     | "delay ROW by N"
  debounce  | "debounce ROW for N"
  timeout   | "timeout ROW after N"
  cancel    | "cancel ROW on ROW"
  latest    | "latest REQUESTS with REPLIES"
  merge     | "merge ROW ROW ..."
  send      | "send CLICKS with REPLIES [within N] [unless TRIGGER]"
  ignored   | "ignored ROW"
  answered  | "answered ROW"
  expired   | "expired ROW"
  abandoned | "abandoned ROW"
}

// Whether these words ask for this operation. `names` has the rows above it, from the top, and
// `sends` has the `send` that each is the result of, if any.
pub spec fn Operation.is_written_as(self, words: [Text], names: [Text], sends: [Send?]) -> Bool {
  match (self, words) {
    (:delay(source, wait), ["delay", name, "by", number])
      | (:debounce(source, wait), ["debounce", name, "for", number])
      | (:timeout(source, wait), ["timeout", name, "after", number]) =>
        names.get(source) == name and number.parse_digits(10) == wait
    (:cancel(first, second), ["cancel", first_name, "on", second_name])
      | (:latest(first, second), ["latest", first_name, "with", second_name]) =>
        names.get(first) == first_name and names.get(second) == second_name and first != second
    (:merge(sources), ["merge", _, _, ..]) => is_from_the_top(sources)
      and sources.size == words.size - 1
      and (every source in sources {
        any name in words[1..] { names.get(source) == name }
      })
      and (every name in words[1..] {
        any source in sources { names.get(source) == name }
      })
    (:send(send, :sent), ["send", clicks, "with", replies, ..]) => names.get(send.clicks) == clicks
      and names.get(send.replies) == replies
      and send.has_clauses(words[4..], names)
      and send.row == names.size
      and send.names_different_rows()
    (:send(send, :ignored), ["ignored", name])
      | (:send(send, :answered), ["answered", name])
      | (:send(send, :expired), ["expired", name])
      | (:send(send, :abandoned), ["abandoned", name]) => any row in 0..sends.size {
        names.get(row) == name and sends[row] == send
      }
    else => false
  }
}

spec fn Send.has_clauses(self, clauses: [Text], names: [Text]) -> Bool {
  match (@wait, @trigger, clauses) {
    (none, none, []) => true
    (some(wait), none, ["within", number]) => number.parse_digits(10) == wait
    (none, some(trigger), ["unless", name]) => names.get(trigger) == name
    (some(wait), some(trigger), ["within", number, "unless", name]) =>
      number.parse_digits(10) == wait and names.get(trigger) == name
    else => false
  }
}

spec fn Send.names_different_rows(self) -> Bool {
  @clicks != @replies and @trigger != @clicks and @trigger != @replies
}

pub spec fn is_from_the_top(rows: [RowIndex]) -> Bool {
  every j in 0..rows.size {
    every i in 0..j { rows[i] < rows[j] }
  }
}

// Whether each name leads to its own position in the Map.
pub spec fn is_numbered(rows: Map<Text, RowIndex>) -> Bool {
  every i, entry in rows.entry_list() { entry.value == i }
}

// Reads the words after a ">". `above` has the rows that they may name, and `sends` has an
// item for each.
pub fn parse(words: [Text], above: Map<Text, RowIndex>, sends: [Send?], line: Int) -> Operation {
  proved require is_numbered(above)
  claim if succeeds { result.is_written_as(words, above.keys(), sends) }

  match words {
    ["delay", source, "by", wait] => :delay(find_row(source, above, line), parse_wait(wait, line))
    ["debounce", source, "for", wait] =>
      :debounce(find_row(source, above, line), parse_wait(wait, line))
    ["timeout", source, "after", wait] =>
      :timeout(find_row(source, above, line), parse_wait(wait, line))
    ["cancel", source, "on", trigger] => {
      rows = find_rows([source, trigger], above, line)
      :cancel(rows[0], rows[1])
    }
    ["latest", requests, "with", replies] => {
      rows = find_rows([requests, replies], above, line)
      :latest(rows[0], rows[1])
    }
    ["merge", _, _, ..] => :merge(find_rows(words[1..], above, line).sorted())
    ["send", clicks, "with", replies] => parse_send([clicks, replies], none, above, line)
    ["send", clicks, "with", replies, "within", wait] =>
      parse_send([clicks, replies], parse_wait(wait, line), above, line)
    ["send", clicks, "with", replies, "unless", trigger] =>
      parse_send([clicks, replies, trigger], none, above, line)
    ["send", clicks, "with", replies, "within", wait, "unless", trigger] =>
      parse_send([clicks, replies, trigger], parse_wait(wait, line), above, line)
    ["ignored", name] => :send(find_send(name, above, sends, line), :ignored)
    ["answered", name] => :send(find_send(name, above, sends, line), :answered)
    ["expired", name] => :send(find_send(name, above, sends, line), :expired)
    ["abandoned", name] => :send(find_send(name, above, sends, line), :abandoned)
    else => fail Problem { line, message: usage(words.first() else "") }
  }
}

fn parse_send(names: [Text], wait: Wait?, above: Map<Text, RowIndex>, line: Int) -> Operation {
  proved require is_numbered(above)

  rows = find_rows(names, above, line)
  send = Send { clicks: rows[0], replies: rows[1], wait, trigger: rows.get(2), row: above.size }
  :send(send, :sent)
}

fn find_send(name: Str, above: Map<Text, RowIndex>, sends: [Send?], line: Int) -> Send {
  proved require is_numbered(above)

  sends[find_row(name, above, line)]
    else fail Problem { line, message: "'{name}' isn't the result of a send" }
}

fn usage(word: Str) -> Text {
  if Verb.from_name(word) is some(verb) { return "expected '> {verb.usage}'" }
  "expected an operation, which is one of: {Verb.all.map(verb => verb.name).join(", ")}"
}

fn find_row(name: Str, above: Map<Text, RowIndex>, line: Int) -> RowIndex {
  proved require is_numbered(above)
  claim succeeds == above.has(name)
  claim if succeeds { above.keys().get(result) == name }

  above.get(name) else fail Problem { line, message: "no row above is named '{name}'" }
}

// A row is neither above nor below itself, so its events would have no order if it came twice.
fn find_rows(names: [Text], above: Map<Text, RowIndex>, line: Int) -> List<RowIndex> {
  proved require is_numbered(above)
  claim if succeeds {
    result.size == names.size and every i, row in result { above.keys().get(row) == names[i] }
  }

  claim if succeeds {
    every j in 0..result.size {
      every i in 0..j { result[i] != result[j] }
    }
  }

  var rows = Set<RowIndex>()
  for i, name in names {
    invariant rows.size == i and every k, row in rows.keys() { above.keys().get(row) == names[k] }

    row = find_row(name, above, line)
    if rows.has(row) {
      fail Problem { line, message: "the operation names '{name}' twice" }
    }

    rows.add(row)
  }

  rows.keys()
}

fn parse_wait(word: Str, line: Int) -> Wait {
  word.parse_digits(10) else fail Problem {
    line,
    message: "'{word}' isn't a number of moments from 0 to {Int.max_value()}",
  }
}

// Whether `output` is what this operation emits, where `above` has the rows from the top.
pub spec fn Operation.emits(self, output: Stream, above: [Stream]) -> Bool {
  @fits_below(above.size) and match self {
    :delay(source, wait) => rules.is_delay(output, above[source], wait)
    :debounce(source, wait) => rules.is_debounce(output, above[source], wait)
    :timeout(source, wait) => rules.is_timeout(output, above[source], wait)
    :cancel(source, trigger) => input_at(source, above) is some(passing)
      and input_at(trigger, above) is some(canceling)
      and rules.is_cancel(output, passing, canceling)
    :latest(requests, replies) => input_at(requests, above) is some(asked)
      and input_at(replies, above) is some(answers)
      and latest.is_latest(output, asked, answers)
    :merge(sources) => any merged: Stream {
      rules.is_merge(merged, sources.map(source => above[source]))
        and output.end == merged.end
        and output.events == doubt.after_meeting(merged.events, merged.events)
    }
    :send(send, stage) => send.reads(above) is some(checkout) and checkout.shows(output, stage)
  }
}

// What a `send` reads, if its rows are among these.
pub spec fn Send.reads(self, above: [Stream]) -> Checkout? {
  Checkout {
    clicks: try input_at(@clicks, above),
    replies: try input_at(@replies, above),
    wait: @wait,
    trigger: if @trigger is some(row) { some(try input_at(row, above)) } else { none },
    level: timer_level(@row),
  }
}

spec fn input_at(row: RowIndex, above: [Stream]) -> Input? {
  Input { level: row_level(row), stream: try above.get(row) }
}

// Whether there's no sure result, as a wait would go past the last moment or a reply could be to
// either of two requests.
pub spec fn Operation.is_refused(self, above: [Stream]) -> Bool {
  match self {
    :delay(source, wait) | :debounce(source, wait) | :timeout(source, wait) =>
      above.get(source) is some(row) and row.last_moment() + wait > Int.max_value()
    :latest(requests, replies) => input_at(requests, above) is some(asked)
      and input_at(replies, above) is some(answers)
      and latest.is_refused(asked, answers)
    :send(send, _) => send.reads(above) is some(checkout)
      and (checkout.is_refused()
        or (send.wait is some(wait)
          and checkout.clicks.stream.last_moment() + wait > Int.max_value()))
    :cancel(_, _) | :merge(_) => false
  }
}

// The rows that it reads. One that names the result of a `send` reads the rows that the `send`
// does.
pub spec fn Operation.inputs(self) -> [RowIndex] {
  match self {
    :delay(source, _) | :debounce(source, _) | :timeout(source, _) => [source]
    :cancel(first, second) | :latest(first, second) => [first, second]
    :merge(sources) => sources
    :send(Send { clicks, replies, trigger, .. }, _) => if trigger is some(row) {
      [clicks, replies, row]
    } else {
      [clicks, replies]
    }
  }
}

// Whether it names different rows among the first `count`, and a merge has them from the top.
pub spec fn Operation.fits_below(self, count: Int) -> Bool {
  (every row in @inputs() { row < count }) and match self {
    :delay(_, _) | :debounce(_, _) | :timeout(_, _) => true
    :cancel(first, second) | :latest(first, second) => first != second
    :merge(sources) => sources.size > 0 and is_from_the_top(sources)
    :send(send, _) => send.names_different_rows()
  }
}

// `above` has the stream of each row above the operation, from the top.
pub fn Operation.apply(self, above: [Stream], line: Int) -> Stream {
  proved require @fits_below(above.size)
  claim if @is_refused(above) { fails } else { succeeds and @emits(result, above) }

  match self {
    :delay(source, wait) => {
      check_wait(above[source], wait, line)
      rules.delay(above[source], wait)
    }
    :debounce(source, wait) => {
      check_wait(above[source], wait, line)
      rules.debounce(input(source, above), wait, timer_level(above.size))
    }
    :timeout(source, wait) => {
      check_wait(above[source], wait, line)
      rules.timeout(input(source, above), wait, timer_level(above.size))
    }
    :cancel(source, trigger) => rules.cancel(input(source, above), input(trigger, above))
    :latest(requests, replies) => latest.answers(
      input(requests, above),
      input(replies, above),
    ) catch e {
      match e {
        RepeatedRequest(request) => fail Problem {
          line,
          message: "two requests are marked '{request.mark}', so a reply could answer either",
        }
        AnswerInDoubt(reply) => fail in_doubt(reply, line)
      }
    }
    :merge(sources) => doubt.meet_in(rules.merge_all(sources.map(source => above[source])))
    :send(send, stage) => {
      if send.wait is some(wait) { check_wait(above[send.clicks], wait, line) }
      send.checkout(above).show(stage) catch e { fail in_doubt(e, line) }
    }
  }
}

fn in_doubt(reply: AnswerInDoubt, line: Int) -> Problem {
  Problem {
    line,
    message: "the reply '{reply.mark}' at moment {reply.at} could answer a retry or be the late one "
      + "to a canceled click, so give the retry a mark of its own, "
      + "and give the order's later clicks that mark too",
  }
}

// The rows that `apply` reads.
pub fn Operation.rows_read(self) -> List<RowIndex> {
  claim result == @inputs()

  match self {
    :delay(source, _) | :debounce(source, _) | :timeout(source, _) => [source]
    :cancel(first, second) | :latest(first, second) => [first, second]
    :merge(sources) => sources
    :send(Send { clicks, replies, trigger: some(trigger), .. }, _) => [clicks, replies, trigger]
    :send(Send { clicks, replies, .. }, _) => [clicks, replies]
  }
}

fn Send.checkout(self, above: [Stream]) -> Checkout {
  Checkout {
    clicks: input(@clicks, above),
    replies: input(@replies, above),
    wait: @wait,
    trigger: @trigger.map(row => input(row, above)),
    level: timer_level(@row),
  }
}

fn input(row: RowIndex, above: [Stream]) -> Input {
  Input { level: row_level(row), stream: above[row] }
}

fn check_wait(source: Stream, wait: Wait, line: Int) {
  if wait > Int.max_value() - source.last_moment() {
    fail Problem { line, message: "the wait would go past moment {Int.max_value()}" }
  }
}
