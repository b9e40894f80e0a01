// What each operation emits.
import ./stream { End, Event, Instant, Stream }

// A number of moments.
pub type Wait = Int where it >= 0

// Where a row is drawn, compared with another row or with an operation's timer.
pub type Side = above | below

// The one order of events: from left to right, and within a column from top to bottom. `side` is
// where the row with the first moment is drawn.
fn goes_first(at: Instant, other: Instant, side: Side) -> Bool {
  at < other or (at == other and side is :above)
}

// The same order, stated apart from the code for the claims.
spec fn precedes(at: Int, other: Int, side: Side) -> Bool {
  match side {
    :above => at <= other
    :below => at < other
  }
}

// Moves everything later, including the end.
pub fn delay(source: Stream, wait: Wait) -> Stream {
  claim result.events.size == source.events.size
  claim every i, event in source.events {
    result.events[i].mark == event.mark and result.events[i].at == event.at + wait
  }

  claim match source.end {
    some(end) => result.end is some(moved) and moved.at == end.at + wait and moved.how == end.how
    none => result.end is none
  }

  Stream.of(
    source.events.map(event => Event { ..event, at: event.at + wait }),
    source.end.map(end => End { ..end, at: end.at + wait }),
  )
}

// Passes on the source until the trigger's first event, and completes there. If the trigger fails
// before it has an event, so does the result. `side` is where the source is drawn.
pub fn cancel(source: Stream, trigger: Stream, side: Side) -> Stream {
  // A late reply never appears.
  claim every event in result.events {
    every signal in trigger.events { precedes(event.at, signal.at, side) }
  }

  claim match (trigger.events.first(), trigger.failure()) {
    (some(signal), _) => is_cut(result, source, End { at: signal.at, how: :completed }, side)
    (none, some(failure)) => is_cut(result, source, failure, side)
    (none, none) => result == source
  }

  stop = trigger.events.first().map(signal => End { at: signal.at, how: :completed })
    else trigger.failure()
  cut(source, stop else return source, side)
}

// Ends a stream at `stop`, unless it has ended by then.
fn cut(source: Stream, stop: End, side: Side) -> Stream {
  claim is_cut(result, source, stop, side)

  end = if source.end is some(own) and goes_first(own.at, stop.at, side) { own } else { stop }
  Stream.of(source.events.filter(event => goes_first(event.at, stop.at, side)), end)
}

spec fn is_cut(output: Stream, source: Stream, stop: End, side: Side) -> Bool {
  ends_first = source.end is some(own) and precedes(own.at, stop.at, side)
  output.events == source.events.filter(event => precedes(event.at, stop.at, side))
    and output.end == if ends_first { source.end } else { stop }
}
