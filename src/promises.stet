// What must never happen in a diagram. These are worded apart from the operations' rules, and
// proved of any rows that follow them, as the result of `check.compute` does.
part proofs/promises

import ./check { is_computed }
import ./diagram { Diagram, Row }
import ./latest
import ./operation { Operation, RowIndex }
import ./payments
import ./places { Input, Place, is_read_before, row_level }
import ./rules
import ./stream { Event, Stream }

spec fn place_of(event: Event, row: RowIndex) -> Place {
  Place { at: event.at, level: row_level(row) }
}

// The result of a `cancel` has nothing that's read after an event of its trigger.
pub proof fn nothing_follows_a_cancel(source: Diagram, computed: [Stream], row: Size) {
  require is_computed(computed, source.rows) and row < source.rows.size
  claim if source.rows[row].step?.operation is some(:cancel(replies, trigger)) {
    every reply in computed[row].events {
      every other in computed[trigger].events {
        is_read_before(place_of(reply, replies), place_of(other, trigger))
      }
    }
  }
}

// The result of a `latest` has no reply that's read after a later request than its own.
pub proof fn no_reply_follows_a_newer_request(source: Diagram, computed: [Stream], row: Size) {
  require is_computed(computed, source.rows) and row < source.rows.size
  claim if source.rows[row].step?.operation is some(:latest(requests, replies)) {
    every reply in computed[row].events {
      every i, request in computed[requests].events {
        every newer in computed[requests].events[i + 1..] {
          if reply.mark == request.mark {
            is_read_before(place_of(reply, replies), place_of(newer, requests))
          }
        }
      }
    }
  }
}

// No `latest` or `answered` shows a request a reply that's read after the cancellation of that
// request or of one that it has met, whatever operations it went through in between.
pub proof fn no_late_reply_is_shown(
  source: Diagram,
  computed: [Stream],
  row: Size,
  request: Event,
  reply: Event,
  cancellation: Place,
) {
  require is_computed(computed, source.rows) and row < source.rows.size
  require computed[row].events.has(reply) and reply.mark == request.mark
  claim if requests_and_replies(source.rows[row]) is some((requests, replies))
      and is_answered_at(source.rows[row], computed[..row], request, reply.at)
      and has_met(source.rows, computed, requests, request.mark, request.at, cancellation) {
    not is_read_before(cancellation, place_of(reply, replies))
  }

  if requests_and_replies(source.rows[row]) is some((requests, replies))
      and is_answered_at(source.rows[row], computed[..row], request, reply.at)
      and has_met(source.rows, computed, requests, request.mark, request.at, cancellation) {
    stays_canceled_or_in_doubt(
      source.rows, computed, requests, request.mark, request.at, cancellation,
    )
    if source.rows[row].step?.operation is some(:send(send, _))
        and send.reads(computed[..row]) is some(checkout) {
      payments.answers_in_time(checkout, computed[row], request, reply.at, cancellation)
    } else {
      latest.replies_in_time(
        Input { level: row_level(requests), stream: computed[requests] },
        Input { level: row_level(replies), stream: computed[replies] },
        computed[row],
        request,
        reply,
        cancellation,
      )
    }
  }
}

// The two rows that it pairs up, if this row shows the replies to some requests.
spec fn requests_and_replies(row: Row) -> (RowIndex, RowIndex)? {
  match try row.step?.operation {
    :latest(requests, replies) => (requests, replies)
    :send(send, :answered) => (send.clicks, send.replies)
    else => none
  }
}

// Whether a reply that this row shows at `at`, with this request's mark, is this request's.
spec fn is_answered_at(row: Row, above: [Stream], request: Event, at: Int) -> Bool {
  match row.step?.operation {
    some(:latest(requests, _)) => above.get(requests) is some(sent) and sent.events.has(request)
    some(:send(send, stage)) =>
      send.reads(above) is some(checkout) and checkout.leads_to(request, stage, at)
    else => false
  }
}

// Whether each event that a row has with this mark at this moment has been canceled by
// `cancellation`, or has met a request that was. It's followed back through the operations, to a
// `cancel`, a `send` that canceled its order, or a row that it shared. A reply that `latest` or
// `answered` let through stands for its request.
spec fn has_met(
  rows: [Row],
  computed: [Stream],
  row: Int,
  mark: Char,
  at: Int,
  cancellation: Place,
) -> Bool {
  decreases row

  own = computed.get(row) else return false
  if every event in own.events { event.mark != mark or event.at != at } { return true }
  if own.has_canceled(mark, cancellation) { return true }
  step = rows.get(row)?.step else return false
  if not step.operation.fits_below(row) { return false }
  match step.operation {
    :delay(input, wait) => has_met(rows, computed, input, mark, at - wait, cancellation)
    :debounce(input, wait) =>
      has_met(rows, computed, input, mark, held_since(computed[input], wait, at), cancellation)
    :timeout(input, _) => has_met(rows, computed, input, mark, at, cancellation)
    :cancel(input, on) => (row_level(on) == cancellation.level
        and computed[on].events.first()?.at == cancellation.at)
      or has_met(rows, computed, input, mark, at, cancellation)
    :latest(requests, replies) => has_met(rows, computed, replies, mark, at, cancellation)
      or every request in computed[requests].events {
        has_met(rows, computed, requests, mark, request.at, cancellation)
      }
    :merge(inputs) => every input in inputs {
      has_met(rows, computed, input, mark, at, cancellation)
    }
    :send(send, stage) => send.reads(computed[..row]) is some(checkout)
      and (checkout.cancels_order(mark, cancellation)
        or (stage is :answered and has_met(rows, computed, send.replies, mark, at, cancellation))
        or every click in computed[send.clicks].events {
          if click.mark == mark and checkout.leads_to(click, stage, at) {
            has_met(rows, computed, send.clicks, mark, click.at, cancellation)
          }
        })
  }
}

// When the event came that a `debounce` emits at this moment.
spec fn held_since(source: Stream, wait: Int, at: Int) -> Int {
  if source.end?.at == at and source.events.last() is some(last) { last.at } else { at - wait }
}

// Each event of a result comes from a row that its operation reads, and is no earlier than it was
// there. So a reply that was dropped can only come back by way of another row that still has it.
pub proof fn no_event_is_made_up(source: Diagram, computed: [Stream], row: Size) {
  require is_computed(computed, source.rows) and row < source.rows.size
  claim if source.rows[row].step is some(step) {
    every event in computed[row].events {
      any input in step.operation.inputs() { comes_from(event, computed[input]) }
    }
  }

  if source.rows[row].step is some(step) {
    passes_events_on(step.operation, computed[row], computed[..row])
  }
}

spec fn comes_from(event: Event, row: Stream) -> Bool {
  any original in row.events { original.mark == event.mark and original.at <= event.at }
}

proof fn passes_events_on(asked: Operation, output: Stream, above: [Stream]) {
  require asked.emits(output, above)
  claim every event in output.events {
    any input in asked.inputs() { comes_from(event, above[input]) }
  }

  if asked is :merge(sources) { merges_its_inputs(sources, output, above) }

  if asked is :send(send, stage) and send.reads(above) is some(checkout) {
    payments.shows_only_clicks(checkout, output, stage)
  }
}
