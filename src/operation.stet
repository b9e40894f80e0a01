// The operations that a diagram can name between its rows, and the running of each.
part operation_rules

import ./doubt { AnswerInDoubt }
import ./latest { RepeatedRequest }
import ./payments { Checkout, Stage }
import ./places { Input, row_level, timer_level }
import ./refusals
import ./rules { Wait }
import ./stream { Stream }

// A row's position in its diagram, counted from the top.
pub type RowIndex = Size

pub type Operation =
  | delay(source: RowIndex, wait: Wait)
  | debounce(source: RowIndex, wait: Wait)
  | timeout(source: RowIndex, wait: Wait)
  | cancel(source: RowIndex, trigger: RowIndex)
  | latest(requests: RowIndex, replies: RowIndex)
  | merge(sources: List<RowIndex>)  // from the top
  | send(Send, Stage)               // `send` itself, or one of the four that name its result

// What a `send` line says. `row` is the position of its result.
pub data Send {
  clicks: RowIndex,
  replies: RowIndex,
  wait: Wait?,
  trigger: RowIndex?,
  row: RowIndex,
}

// The `send` that this is, unless it only names the result of one.
pub fn Operation.as_send(self) -> Send? {
  claim every send: Send { (result == send) == (self == :send(send, :sent)) }

  if self is :send(send, :sent) { send } else { none }
}

// The rows that `apply` reads.
pub fn Operation.rows_read(self) -> List<RowIndex> {
  claim result == @inputs()

  match self {
    :delay(source, _) | :debounce(source, _) | :timeout(source, _) => [source]
    :cancel(first, second) | :latest(first, second) => [first, second]
    :merge(sources) => sources
    :send(Send { clicks, replies, trigger: some(trigger), .. }, _) => [clicks, replies, trigger]
    :send(Send { clicks, replies, .. }, _) => [clicks, replies]
  }
}

// `above` has the stream of each row above the operation, from the top.
pub fn Operation.apply(self, above: [Stream], line: Int) -> Stream {
  proved require @fits_below(above.size)
  claim if @is_refused(above) { fails } else { succeeds and @emits(result, above) }

  match self {
    :delay(source, wait) => {
      check_wait(above[source], wait, line)
      rules.delay(above[source], wait)
    }
    :debounce(source, wait) => {
      check_wait(above[source], wait, line)
      rules.debounce(input(source, above), wait, timer_level(above.size))
    }
    :timeout(source, wait) => {
      check_wait(above[source], wait, line)
      rules.timeout(input(source, above), wait, timer_level(above.size))
    }
    :cancel(source, trigger) => rules.cancel(input(source, above), input(trigger, above))
    :latest(requests, replies) => {
      latest.answers(input(requests, above), input(replies, above)) catch e {
        match e {
          RepeatedRequest(request) => fail refusals.repeated_request(request, line)
          AnswerInDoubt(reply) => fail refusals.answer_in_doubt(reply, line)
        }
      }
    }
    :merge(sources) => doubt.meet_in(rules.merge_all(sources.map(source => above[source])))
    :send(send, stage) => {
      if send.wait is some(wait) { check_wait(above[send.clicks], wait, line) }
      send.checkout(above).show(stage) catch e { fail refusals.answer_in_doubt(e, line) }
    }
  }
}

fn Send.checkout(self, above: [Stream]) -> Checkout {
  Checkout {
    clicks: input(@clicks, above),
    replies: input(@replies, above),
    wait: @wait,
    trigger: @trigger.map(row => input(row, above)),
    level: timer_level(@row),
  }
}

fn input(row: RowIndex, above: [Stream]) -> Input {
  Input { level: row_level(row), stream: above[row] }
}

fn check_wait(source: Stream, wait: Wait, line: Int) {
  if wait > Int.max_value() - source.last_moment() { fail refusals.wait_too_long(line) }
}
