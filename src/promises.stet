// What must never happen in a diagram. These are worded apart from the operations' rules, and
// proved of any rows that follow them, as the result of `check.compute` does.
part proofs/promises

import ./check { is_computed }
import ./diagram { Diagram, Row }
import ./operation { Operation }
import ./rules
import ./stream { Event, Place, Stream }

// A diagram is read from left to right, and within a column from top to bottom.
spec fn is_read_before(event: Event, row: Int, other: Event, other_row: Int) -> Bool {
  event.at < other.at or (event.at == other.at and row < other_row)
}

// The result of a `cancel` has nothing that's read after an event of its trigger.
pub proof fn nothing_follows_a_cancel(source: Diagram, computed: [Stream], row: Size) {
  require is_computed(computed, source.rows) and row < source.rows.size
  claim if source.rows[row].step?.operation is some(:cancel(replies, trigger)) {
    every reply in computed[row].events {
      every signal in computed[trigger].events { is_read_before(reply, replies, signal, trigger) }
    }
  }
}

// The result of a `latest` has no reply that's read after a later request than its own.
pub proof fn no_reply_follows_a_newer_request(source: Diagram, computed: [Stream], row: Size) {
  require is_computed(computed, source.rows) and row < source.rows.size
  claim if source.rows[row].step?.operation is some(:latest(requests, replies)) {
    every reply in computed[row].events {
      every i, request in computed[requests].events {
        every newer in computed[requests].events[i + 1..] {
          if reply.mark == request.mark { is_read_before(reply, replies, newer, requests) }
        }
      }
    }
  }
}

// The result of a `latest` has no reply that's read after its request was canceled, whatever
// operations the request went through in between.
pub proof fn no_reply_follows_a_canceled_request(
  source: Diagram,
  computed: [Stream],
  row: Size,
  mark: Char,
  trigger: Size,
) {
  require is_computed(computed, source.rows) and row < source.rows.size and trigger < row
  claim if source.rows[row].step?.operation is some(:latest(requests, replies))
      and came_through_cancel(source.rows, computed, requests, mark, trigger)
      and computed[trigger].events.first() is some(signal) {
    every reply in computed[row].events {
      if reply.mark == mark { not is_read_before(signal, trigger, reply, replies) }
    }
  }

  if source.rows[row].step?.operation is some(:latest(requests, _))
      and came_through_cancel(source.rows, computed, requests, mark, trigger)
      and computed[trigger].events.first() is some(signal) {
    stays_canceled(source.rows, computed, requests, mark, Place { at: signal.at, row: trigger })
  }
}

// Whether a row's events with this mark, if it has any, have all come through a `cancel` on
// `trigger`. A reply that `latest` or `answered` let through stands for its request.
spec fn came_through_cancel(
  rows: [Row],
  computed: [Stream],
  row: Int,
  mark: Char,
  trigger: Int,
) -> Bool {
  decreases row

  own = computed.get(row) else return false
  if every event in own.events { event.mark != mark } { return true }
  step = rows.get(row)?.step else return false
  if not step.operation.fits_below(row) { return false }
  match step.operation {
    :delay(input, _) | :debounce(input, _) | :timeout(input, _) =>
      came_through_cancel(rows, computed, input, mark, trigger)
    :cancel(input, on) => on == trigger or came_through_cancel(rows, computed, input, mark, trigger)
    :latest(requests, replies) => came_through_cancel(rows, computed, requests, mark, trigger)
      or came_through_cancel(rows, computed, replies, mark, trigger)
    :merge(inputs) => every input in inputs {
      came_through_cancel(rows, computed, input, mark, trigger)
    }
    :send(send, stage) => came_through_cancel(rows, computed, send.clicks, mark, trigger)
      or (stage is :answered and came_through_cancel(rows, computed, send.replies, mark, trigger))
  }
}

// Each event of a result comes from a row that its operation reads, and is no earlier than it was
// there. So a reply that was dropped can only come back by way of another row that still has it.
pub proof fn no_event_is_made_up(source: Diagram, computed: [Stream], row: Size) {
  require is_computed(computed, source.rows) and row < source.rows.size
  claim if source.rows[row].step is some(step) {
    every event in computed[row].events {
      any input in step.operation.inputs() { comes_from(event, computed[input]) }
    }
  }

  if source.rows[row].step is some(step) {
    passes_events_on(step.operation, computed[row], computed[..row])
  }
}

spec fn comes_from(event: Event, row: Stream) -> Bool {
  any original in row.events { original.mark == event.mark and original.at <= event.at }
}

proof fn passes_events_on(asked: Operation, output: Stream, above: [Stream]) {
  require asked.emits(output, above)
  claim every event in output.events {
    any input in asked.inputs() { comes_from(event, above[input]) }
  }

  if asked is :merge(sources) {
    prove every event in output.events {
      any input in sources { comes_from(event, above[input]) }
    } by {
      rules.merge_makes_nothing_up(output, sources.map(source => above[source]), event)
    }
  }
}
