// The operations that a diagram can name between its rows.
import ./doubt { AnswerInDoubt }
import ./latest { RepeatedRequest }
import ./payments { Checkout, Stage }
import ./places { Input, row_level, timer_level }
import ./problem { Problem }
import ./rules { Wait }
import ./stream { Stream }

// A row's position in its diagram, counted from the top.
pub type RowIndex = Size

pub type Operation =
  | delay(source: RowIndex, wait: Wait)
  | debounce(source: RowIndex, wait: Wait)
  | timeout(source: RowIndex, wait: Wait)
  | cancel(source: RowIndex, trigger: RowIndex)
  | latest(requests: RowIndex, replies: RowIndex)
  | merge(sources: List<RowIndex>)  // from the top
  | send(Send, Stage)               // `send` itself, or one of the four that name its result

// What a `send` line says. `row` is the position of its result.
pub data Send {
  clicks: RowIndex,
  replies: RowIndex,
  wait: Wait?,
  trigger: RowIndex?,
  row: RowIndex,
}

// The `send` that this is, unless it only names the result of one.
pub fn Operation.as_send(self) -> Send? {
  claim every send: Send { (result == send) == (self == :send(send, :sent)) }

  if self is :send(send, :sent) { send } else { none }
}

pub spec fn Send.names_different_rows(self) -> Bool {
  @clicks != @replies and @trigger != @clicks and @trigger != @replies
}

pub spec fn is_from_the_top(rows: [RowIndex]) -> Bool {
  every j in 0..rows.size {
    every i in 0..j { rows[i] < rows[j] }
  }
}

// Whether `output` is what this operation emits, where `above` has the rows from the top.
pub spec fn Operation.emits(self, output: Stream, above: [Stream]) -> Bool {
  @fits_below(above.size) and match self {
    :delay(source, wait) => rules.is_delay(output, above[source], wait)
    :debounce(source, wait) => rules.is_debounce(output, above[source], wait)
    :timeout(source, wait) => rules.is_timeout(output, above[source], wait)
    :cancel(source, trigger) => input_at(source, above) is some(passing)
      and input_at(trigger, above) is some(canceling)
      and rules.is_cancel(output, passing, canceling)
    :latest(requests, replies) => input_at(requests, above) is some(asked)
      and input_at(replies, above) is some(answers)
      and latest.is_latest(output, asked, answers)
    :merge(sources) => any merged: Stream {
      rules.is_merge(merged, sources.map(source => above[source]))
        and output.end == merged.end
        and output.events == doubt.after_meeting(merged.events, merged.events)
    }
    :send(send, stage) => send.reads(above) is some(checkout) and checkout.shows(output, stage)
  }
}

// What a `send` reads, if its rows are among these.
pub spec fn Send.reads(self, above: [Stream]) -> Checkout? {
  Checkout {
    clicks: try input_at(@clicks, above),
    replies: try input_at(@replies, above),
    wait: @wait,
    trigger: if @trigger is some(row) { some(try input_at(row, above)) } else { none },
    level: timer_level(@row),
  }
}

spec fn input_at(row: RowIndex, above: [Stream]) -> Input? {
  Input { level: row_level(row), stream: try above.get(row) }
}

// Whether there's no sure result, as a wait would go past the last moment or a reply could be to
// either of two requests.
pub spec fn Operation.is_refused(self, above: [Stream]) -> Bool {
  match self {
    :delay(source, wait) | :debounce(source, wait) | :timeout(source, wait) =>
      above.get(source) is some(row) and row.last_moment() + wait > Int.max_value()
    :latest(requests, replies) => input_at(requests, above) is some(asked)
      and input_at(replies, above) is some(answers)
      and latest.is_refused(asked, answers)
    :send(send, _) => send.reads(above) is some(checkout)
      and (checkout.is_refused()
        or (send.wait is some(wait)
          and checkout.clicks.stream.last_moment() + wait > Int.max_value()))
    :cancel(_, _) | :merge(_) => false
  }
}

// The rows that it reads. One that names the result of a `send` reads the rows that the `send`
// does.
pub spec fn Operation.inputs(self) -> [RowIndex] {
  match self {
    :delay(source, _) | :debounce(source, _) | :timeout(source, _) => [source]
    :cancel(first, second) | :latest(first, second) => [first, second]
    :merge(sources) => sources
    :send(Send { clicks, replies, trigger, .. }, _) => if trigger is some(row) {
      [clicks, replies, row]
    } else {
      [clicks, replies]
    }
  }
}

// Whether it names different rows among the first `count`, and a merge has them from the top.
pub spec fn Operation.fits_below(self, count: Int) -> Bool {
  (every row in @inputs() { row < count }) and match self {
    :delay(_, _) | :debounce(_, _) | :timeout(_, _) => true
    :cancel(first, second) | :latest(first, second) => first != second
    :merge(sources) => sources.size > 0 and is_from_the_top(sources)
    :send(send, _) => send.names_different_rows()
  }
}

// `above` has the stream of each row above the operation, from the top.
pub fn Operation.apply(self, above: [Stream], line: Int) -> Stream {
  proved require @fits_below(above.size)
  claim if @is_refused(above) { fails } else { succeeds and @emits(result, above) }

  match self {
    :delay(source, wait) => {
      check_wait(above[source], wait, line)
      rules.delay(above[source], wait)
    }
    :debounce(source, wait) => {
      check_wait(above[source], wait, line)
      rules.debounce(input(source, above), wait, timer_level(above.size))
    }
    :timeout(source, wait) => {
      check_wait(above[source], wait, line)
      rules.timeout(input(source, above), wait, timer_level(above.size))
    }
    :cancel(source, trigger) => rules.cancel(input(source, above), input(trigger, above))
    :latest(requests, replies) => latest.answers(
      input(requests, above),
      input(replies, above),
    ) catch e {
      match e {
        RepeatedRequest(request) => fail Problem {
          line,
          message: "two requests are marked '{request.mark}', so a reply could answer either",
        }
        AnswerInDoubt(reply) => fail in_doubt(reply, line)
      }
    }
    :merge(sources) => doubt.meet_in(rules.merge_all(sources.map(source => above[source])))
    :send(send, stage) => {
      if send.wait is some(wait) { check_wait(above[send.clicks], wait, line) }
      send.checkout(above).show(stage) catch e { fail in_doubt(e, line) }
    }
  }
}

fn in_doubt(reply: AnswerInDoubt, line: Int) -> Problem {
  Problem {
    line,
    message: "the reply '{reply.mark}' at moment {reply.at} could answer a retry or be the late one "
      + "to a canceled click, so give the retry a mark of its own, "
      + "and give the order's later clicks that mark too",
  }
}

// The rows that `apply` reads.
pub fn Operation.rows_read(self) -> List<RowIndex> {
  claim result == @inputs()

  match self {
    :delay(source, _) | :debounce(source, _) | :timeout(source, _) => [source]
    :cancel(first, second) | :latest(first, second) => [first, second]
    :merge(sources) => sources
    :send(Send { clicks, replies, trigger: some(trigger), .. }, _) => [clicks, replies, trigger]
    :send(Send { clicks, replies, .. }, _) => [clicks, replies]
  }
}

fn Send.checkout(self, above: [Stream]) -> Checkout {
  Checkout {
    clicks: input(@clicks, above),
    replies: input(@replies, above),
    wait: @wait,
    trigger: @trigger.map(row => input(row, above)),
    level: timer_level(@row),
  }
}

fn input(row: RowIndex, above: [Stream]) -> Input {
  Input { level: row_level(row), stream: above[row] }
}

fn check_wait(source: Stream, wait: Wait, line: Int) {
  if wait > Int.max_value() - source.last_moment() {
    fail Problem { line, message: "the wait would go past moment {Int.max_value()}" }
  }
}
