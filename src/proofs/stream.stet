// Why a stream's columns say all that there is to say about it.
part of stream

pub proof fn equal_if_drawn_alike(one: Stream, other: Stream) {
  require every at: Int { one.symbols_at(at) == other.symbols_at(at) }
  claim one == other

  if one.end is some(end) { same_column(one, other, end.at) }
  if other.end is some(end) { same_column(one, other, end.at) }

  same_events(one.events, other.events)
}

proof fn same_column(one: Stream, other: Stream, at: Int) {
  require one.symbols_at(at) == other.symbols_at(at)
  claim marks_at(one.events, at) == marks_at(other.events, at)
  claim if one.end?.at == at or other.end?.at == at { one.end == other.end }
}

pub proof fn same_events(one: [Event], other: [Event]) {
  require is_in_order(one) and is_in_order(other)
  require every at: Int { marks_at(one, at) == marks_at(other, at) }
  claim one == other
  decreases one.size

  if one.last() is some(last) { prove marks_at(one, last.at).last() == last.mark }
  if other.last() is some(last) { prove marks_at(other, last.at).last() == last.mark }
  if one.size > 0 and other.size > 0 {
    prove one.last() == other.last()
    same_events(one[..one.size - 1], other[..other.size - 1])
  }
}
