// What `delay`, `debounce`, `cancel`, `timeout` and `merge` emit.
part proofs/rules

import ./places { Input, Level, Place, is_read_before, row_level }
import ./stream { End, Ending, Event, Instant, Stream, events_at, is_in_order }

// A number of moments.
pub type Wait = Int where it >= 0

// Moves everything later, including the end.
pub fn delay(source: Stream, wait: Wait) -> Stream {
  claim is_delay(result, source, wait)

  Stream.of(
    source.events.map(event => Event { ..event, at: event.at + wait }),
    source.end.map(end => End { ..end, at: end.at + wait }),
  )
}

pub spec fn is_delay(output: Stream, source: Stream, wait: Int) -> Bool {
  has_moved_events = output.events.size == source.events.size and every i, event in source.events {
    output.events[i].mark == event.mark
      and output.events[i].cancellation == event.cancellation
      and output.events[i].doubt == event.doubt
      and output.events[i].at == event.at + wait
  }

  has_moved_events and match source.end {
    some(end) => output.end is some(moved) and moved.at == end.at + wait and moved.how == end.how
    none => output.end is none
  }
}

// Emits an event once `wait` moments have passed with no other. If the source ends before that, a
// completion releases the waiting event at once, and a failure drops it. The timer is below the
// source, so what comes exactly as it runs out still interrupts it.
pub fn debounce(source: Input, wait: Wait, timer: Level) -> Stream {
  proved require source.level < timer
  claim is_debounce(result, source.stream, wait)

  // A double click never gets through twice, unless the end released the second one early.
  claim every i in 1..result.events.size {
    result.events[i].at - result.events[i - 1].at > wait
      or result.events[i].at == source.stream.end?.at
  }

  var events = List<Event>()
  for i, event in source.stream.events {
    invariant is_debounced(events, source.stream, i, wait)

    due = Place { at: event.at + wait, level: timer }
    if source.stream.events.get(i + 1) is some(next) and source.place(next.at) < due { continue }

    if source.stream.end is some(end) and source.place(end.at) < due {
      if end.how is :completed { events.push(Event { ..event, at: end.at }) }
    } else {
      events.push(Event { ..event, at: due.at })
    }
  }

  Stream.of(events, source.stream.end)
}

pub spec fn is_debounce(output: Stream, source: Stream, wait: Int) -> Bool {
  output.end == source.end and is_debounced(output.events, source, source.events.size, wait)
}

// Whether `output` is what becomes of the source's first `count` events.
spec fn is_debounced(output: [Event], source: Stream, count: Int, wait: Int) -> Bool {
  kept = range_list(0, count).filter(i => is_left_in_quiet(source, i, wait))
  output.size == kept.size and every k in 0..kept.size {
    original = source.events[kept[k]]
    output[k].mark == original.mark
      and output[k].cancellation == original.cancellation
      and output[k].doubt == original.doubt
      and output[k].at
        == if source.end is some(end) {
          min(original.at + wait, end.at)
        } else {
          original.at + wait
        }
  }
}

spec fn is_left_in_quiet(source: Stream, i: Int, wait: Int) -> Bool {
  event = source.events.get(i) else return false
  is_followed = source.events.get(i + 1) is some(next) and next.at - event.at <= wait
  is_dropped = source.end is some(End { at, how: :failed }) and at - event.at <= wait
  not is_followed and not is_dropped
}

// Passes on the source until the trigger's first event, and completes there. If the trigger fails
// before it has an event, so does the result.
pub fn cancel(source: Input, trigger: Input) -> Stream {
  // A late reply never appears.
  claim every event in result.events {
    every other in trigger.stream.events {
      is_read_before(source.place(event.at), trigger.place(other.at))
    }
  }

  claim is_cancel(result, source, trigger)

  first = trigger.stream.events.first() else {
    failure = trigger.failure() else return source.stream
    return cut(source, failure, :failed)
  }

  cancellation = trigger.place(first.at)
  passed = cut(source, cancellation, :completed)
  Stream.of(passed.events.map(event => event.canceled_by(cancellation)), passed.end)
}

pub spec fn is_cancel(output: Stream, source: Input, trigger: Input) -> Bool {
  match (trigger.stream.events.first(), trigger.stream.end) {
    (some(Event { at, .. }), _) => any passed: Stream {
      is_cut(passed, source, trigger.place(at), :completed)
        and output.end == passed.end
        and output.events == passed.events.map(event => event.canceled_by(trigger.place(at)))
    }
    (none, some(End { at, how: :failed })) => is_cut(output, source, trigger.place(at), :failed)
    else => output == source.stream
  }
}

// Ends a row at a place in another, unless it has ended by then.
fn cut(source: Input, place: Place, how: Ending) -> Stream {
  claim is_cut(result, source, place, how)

  end = if source.stream.end is some(own) and source.place(own.at) < place {
    own
  } else {
    End { at: place.at, how }
  }

  Stream.of(source.stream.events.filter(event => source.place(event.at) < place), end)
}

spec fn is_cut(output: Stream, source: Input, place: Place, how: Ending) -> Bool {
  ends_first = source.stream.end is some(own) and is_read_before(source.place(own.at), place)
  output.events == events_before(source, place)
    and output.end == if ends_first { source.stream.end } else { End { at: place.at, how } }
}

spec fn events_before(source: Input, place: Place) -> [Event] {
  source.stream.events.filter(event => is_read_before(source.place(event.at), place))
}

// Fails once `wait` moments pass with no event or end, counted from moment 0 and from each event.
// The timer is below the source, so an event that's exactly on the deadline is in time.
pub fn timeout(source: Input, wait: Wait, timer: Level) -> Stream {
  proved require source.level < timer
  claim is_timeout(result, source.stream, wait)

  cut(source, deadline(source, wait, timer), :failed)
}

pub spec fn is_timeout(output: Stream, source: Stream, wait: Int) -> Bool {
  any at: Instant {
    is_deadline(at, source, wait)
      and output.events == source.events.filter(event => event.at <= at)
      and output.end
        == if source.end is some(own) and own.at <= at { own } else { End { at, how: :failed } }
  }
}

// The end of the first silence that lasts for `wait` moments.
fn deadline(source: Input, wait: Wait, timer: Level) -> Place {
  proved require source.level < timer
  claim is_deadline(result.at, source.stream, wait) and result.level == timer

  var due = Place { at: wait, level: timer }
  for event in source.stream.events {
    if due < source.place(event.at) { break }
    due.at = event.at + wait
  }

  due
}

spec fn is_deadline(at: Int, source: Stream, wait: Int) -> Bool {
  starts_silence(source.events, at - wait, wait)
    and every earlier in 0..at - wait { not starts_silence(source.events, earlier, wait) }
}

spec fn starts_silence(events: [Event], start: Int, wait: Int) -> Bool {
  (start == 0 or any event in events { event.at == start })
    and every event in events { not (start < event.at <= start + wait) }
}

// Emits the events of all the rows, until one fails or all have completed. They're given from the
// top.
pub fn merge_all(rows: [Stream]) -> Stream {
  require rows.size > 0
  claim is_merge(result, rows)

  if rows.size == 1 { return rows[0] }

  // Going by halves, an event is copied once for each halving and not once for each row. Each
  // half stands where its top row does among these.
  half = rows.size / 2
  upper_half = merge_all(rows[..half])
  lower_half = merge_all(rows[half..])
  upper = Input { level: row_level(0), stream: upper_half }
  lower = Input { level: row_level(half), stream: lower_half }
  merged = merge(upper, lower)
  proof two_halves(rows, half, upper, lower, merged)
  merged
}

// Each moment has the events of every row in turn, from the top, unless a failure came first.
pub spec fn is_merge(output: Stream, rows: [Stream]) -> Bool {
  is_end_of_all(output.end, rows)
    and every at: Int { events_at(output.events, at) == merged_at(rows, at) }
}

spec fn merged_at(rows: [Stream], at: Int) -> [Event] {
  range_list(0, rows.size).flat_map(i => kept_at(rows, i, at))
}

spec fn kept_at(rows: [Stream], i: Int, at: Int) -> [Event] {
  row = rows.get(i) else return []
  if follows_failure(rows, i, at) { [] } else { events_at(row.events, at) }
}

// Whether any row has failed to the left of row `i` at this moment, or above it in that column.
spec fn follows_failure(rows: [Stream], i: Int, at: Int) -> Bool {
  any k, row in rows {
    row.end is some(end) and end.how is :failed and (end.at < at or (end.at == at and k < i))
  }
}

// The first failure, or else the last completion if all the rows complete.
spec fn is_end_of_all(joint: End?, rows: [Stream]) -> Bool {
  match joint {
    some(End { at, how: :failed }) => (any row in rows { row.end == joint }) and every row in rows {
      if row.end is some(end) and end.how is :failed { at <= end.at }
    }
    some(End { at, how: :completed }) => (any row in rows { row.end == joint })
      and every row in rows {
        row.end is some(end) and end.how is :completed and end.at <= at
      }
    none => (any row in rows { row.end is none }) and every row in rows { row.end?.how != :failed }
  }
}

// Emits the events of both rows, until either fails or both have completed.
fn merge(upper: Input, lower: Input) -> Stream {
  proved require upper.level < lower.level
  claim is_merge_of_two(result, upper, lower)

  Stream.of(interleave(upper, lower), joint_end(upper.stream, lower.stream))
}

// Each moment has the upper row's events and then the lower row's, unless a failure came first.
spec fn is_merge_of_two(output: Stream, upper: Input, lower: Input) -> Bool {
  is_joint_end(output.end, upper.stream, lower.stream) and every at: Int {
    events_at(output.events, at)
      == events_at(until_failure(upper, lower), at) + events_at(until_failure(lower, upper), at)
  }
}

fn interleave(upper_row: Input, lower_row: Input) -> List<Event> {
  proved require upper_row.level < lower_row.level
  claim is_in_order(result)
  claim every event in result {
    until_failure(upper_row, lower_row).has(event) or until_failure(lower_row, upper_row).has(event)
  }

  claim every at: Int {
    events_at(result, at)
      == events_at(until_failure(upper_row, lower_row), at)
        + events_at(until_failure(lower_row, upper_row), at)
  }

  upper = before_failure(upper_row, lower_row)
  lower = before_failure(lower_row, upper_row)
  var events = List<Event>(), i = 0, j = 0
  while i < upper.size or j < lower.size {
    invariant 0 <= i <= upper.size and 0 <= j <= lower.size
    invariant if i < upper.size {
      every event in events { event.at <= upper[i].at }
    }

    invariant if j < lower.size {
      every event in events { event.at <= lower[j].at }
    }

    invariant if i < upper.size {
      every event in lower[..j] { event.at < upper[i].at }
    }

    invariant every at: Int {
      events_at(events, at) == events_at(upper[..i], at) + events_at(lower[..j], at)
    }

    if j == lower.size
        or (i < upper.size and upper_row.place(upper[i].at) < lower_row.place(lower[j].at)) {
      prove events_at(lower[..j], upper[i].at).size == 0
      events.push(upper[i])
      i += 1
    } else {
      events.push(lower[j])
      j += 1
    }
  }

  events
}

// The source's events that come before any failure of the other row.
fn before_failure(source: Input, other: Input) -> List<Event> {
  claim result == until_failure(source, other)

  failure = other.failure() else return source.stream.events
  source.stream.events.filter(event => source.place(event.at) < failure)
}

// Two rows that feed one result fail with the first failure, and complete once both have.
pub fn joint_end(one: Stream, other: Stream) -> End? {
  claim is_joint_end(result, one, other)

  match (one.failure(), other.failure()) {
    (some(a), some(b)) => End { at: min(a.at, b.at), how: :failed }
    (some(failure), none) | (none, some(failure)) => failure
    (none, none) => End { at: max(try one.end?.at, try other.end?.at), how: :completed }
  }
}

spec fn until_failure(source: Input, other: Input) -> [Event] {
  if other.stream.end is some(End { at, how: :failed }) {
    events_before(source, other.place(at))
  } else {
    source.stream.events
  }
}

pub spec fn is_joint_end(end: End?, one: Stream, other: Stream) -> Bool {
  match (one.end, other.end) {
    (some(a), some(b)) if a.how == b.how => end
      == if (a.at < b.at) == (a.how is :failed) { a } else { b }
    (some(End { how: :failed, .. }), _) => end == one.end
    (_, some(End { how: :failed, .. })) => end == other.end
    else => end is none
  }
}
