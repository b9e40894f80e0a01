// What each operation emits.
import ./stream { End, Event, Stream }

// A number of moments.
pub type Wait = Int where it >= 0

// Moves everything later, including the end.
pub fn delay(source: Stream, wait: Wait) -> Stream {
  claim result.events.size == source.events.size
  claim every i, event in source.events {
    result.events[i].mark == event.mark and result.events[i].at == event.at + wait
  }

  claim match source.end {
    some(end) => result.end is some(moved) and moved.at == end.at + wait and moved.how == end.how
    none => result.end is none
  }

  Stream.of(
    source.events.map(event => Event { ..event, at: event.at + wait }),
    source.end.map(end => End { ..end, at: end.at + wait }),
  )
}
