// Why a stream's columns say all that there is to say about it.
part of stream

spec fn has_same_marks(one: [Event], other: [Event]) -> Bool {
  one.size == other.size
    and every i, event in one { event.at == other[i].at and event.mark == other[i].mark }
}

proof fn drawn_alike_if_same_marks(one: Stream, other: Stream) {
  claim are_drawn_alike(one, other)
    == (one.end == other.end and has_same_marks(one.events, other.events))

  if are_drawn_alike(one, other) {
    if one.end is some(end) { same_column(one, other, end.at) }
    if other.end is some(end) { same_column(one, other, end.at) }

    same_marks(one.events, other.events)
  } else if has_same_marks(one.events, other.events) {
    prove every at: Int { marks_at(one.events, at) == marks_at(other.events, at) } by {
      same_marks_at(one.events, other.events, at)
    }
  }
}

proof fn same_column(one: Stream, other: Stream, at: Int) {
  require one.symbols_at(at) == other.symbols_at(at)
  claim marks_at(one.events, at) == marks_at(other.events, at)
  claim if one.end?.at == at or other.end?.at == at { one.end == other.end }
}

proof fn same_marks_at(one: [Event], other: [Event], at: Int) {
  require has_same_marks(one, other)
  claim marks_at(one, at) == marks_at(other, at)
  decreases one.size

  if one.size > 0 {
    same_marks_at(one[..one.size - 1], other[..other.size - 1], at)
  }
}

proof fn same_marks(one: [Event], other: [Event]) {
  require is_in_order(one) and is_in_order(other)
  require every at: Int { marks_at(one, at) == marks_at(other, at) }
  claim has_same_marks(one, other)
  decreases one.size

  if one.last() is some(last) { prove marks_at(one, last.at).last() == last.mark }
  if other.last() is some(last) { prove marks_at(other, last.at).last() == last.mark }
  if one.size > 0 and other.size > 0 {
    prove one.last()?.at == other.last()?.at and one.last()?.mark == other.last()?.mark
    same_marks(one[..one.size - 1], other[..other.size - 1])
  }
}

pub proof fn same_events(one: [Event], other: [Event]) {
  require is_in_order(one) and is_in_order(other)
  require every at: Int { events_at(one, at) == events_at(other, at) }
  claim one == other
  decreases one.size

  if one.last() is some(last) { prove events_at(one, last.at).last() == last }
  if other.last() is some(last) { prove events_at(other, last.at).last() == last }
  if one.size > 0 and other.size > 0 {
    prove one.last() == other.last()
    same_events(one[..one.size - 1], other[..other.size - 1])
  }
}

pub spec fn Stream.is_canceled_or_in_doubt_at(
  self,
  mark: Char,
  at: Int,
  cancellation: Place,
) -> Bool {
  every event in @events {
    if event.mark == mark and event.at == at { event.is_canceled_or_in_doubt_by(cancellation) }
  }
}

// Whether all the events with this mark are canceled or in doubt by this place, if any is canceled.
pub spec fn Stream.shares(self, mark: Char, cancellation: Place) -> Bool {
  not @has_canceled(mark, cancellation) or every event in @events {
    if event.mark == mark { event.is_canceled_or_in_doubt_by(cancellation) }
  }
}
