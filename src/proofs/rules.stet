// Why merging two halves gives the merge of all their rows, and what follows from that rule.
part of rules

proof fn two_halves(rows: [Stream], half: Size, upper: Input, lower: Input, output: Stream) {
  require 0 < half < rows.size and upper.level < lower.level
  require is_merge(upper.stream, rows[..half]) and is_merge(lower.stream, rows[half..])
  require is_merge_of_two(output, upper, lower)
  claim is_merge(output, rows)

  prove every at: Int { events_at(output.events, at) == merged_at(rows, at) } by {
    halves_at(rows, half, at)
    until_failure_at(upper, lower, at)
    until_failure_at(lower, upper, at)
  }
}

spec fn any_failed_before(rows: [Stream], at: Int) -> Bool {
  any row in rows { has_failed_before(row, at) }
}

spec fn has_failed_before(row: Stream, at: Int) -> Bool {
  row.end is some(end) and end.how is :failed and end.at < at
}

proof fn until_failure_at(source: Input, other: Input, at: Int) {
  require source.level != other.level
  claim events_at(until_failure(source, other), at)
    == if at >= 0 and other.fails_before(Place { at, level: source.level }) {
      []
    } else {
      events_at(source.stream.events, at)
    }

  if other.stream.end is some(end) {
    cut_at(source.stream.events, source, other.place(end.at), at)
  }
}

proof fn cut_at(events: [Event], source: Input, place: Place, at: Int) {
  claim events_at(events.filter(event => is_read_before(source.place(event.at), place)), at)
    == if at < place.at or (at == place.at and source.level < place.level) {
      events_at(events, at)
    } else {
      []
    }

  decreases events.size

  if events.size > 0 { cut_at(events[..events.size - 1], source, place, at) }
}

proof fn halves_at(rows: [Stream], half: Size, at: Int) {
  require half <= rows.size
  claim merged_at(rows, at)
    == (if any_failed_before(rows[half..], at) { [] } else { merged_at(rows[..half], at) })
      + if any_failed_before(rows[..half], at + 1) { [] } else { merged_at(rows[half..], at) }

  prove range_list(0, rows.size) == range_list(0, half) + range_list(half, rows.size)

  upper_half_at(rows, half, at)
  lower_half_at(rows, half, at)
}

proof fn upper_half_at(rows: [Stream], half: Size, at: Int) {
  require half <= rows.size
  claim range_list(0, half).flat_map(i => kept_at(rows, i, at))
    == if any_failed_before(rows[half..], at) { [] } else { merged_at(rows[..half], at) }

  if not any_failed_before(rows[half..], at) {
    flat_map_same(
      range_list(0, half),
      i => kept_at(rows, i, at),
      range_list(0, half),
      i => kept_at(rows[..half], i, at),
    )
  }
}

proof fn lower_half_at(rows: [Stream], half: Size, at: Int) {
  require half <= rows.size
  claim range_list(half, rows.size).flat_map(i => kept_at(rows, i, at))
    == if any_failed_before(rows[..half], at + 1) { [] } else { merged_at(rows[half..], at) }

  if not any_failed_before(rows[..half], at + 1) {
    flat_map_same(
      range_list(half, rows.size),
      i => kept_at(rows, i, at),
      range_list(0, rows.size - half),
      i => kept_at(rows[half..], i, at),
    )
  }
}

pub proof fn merge_makes_nothing_up(output: Stream, rows: [Stream], event: Event) {
  require is_merge(output, rows) and output.events.has(event)
  claim any row in rows { row.events.has(event) }

  prove events_at(output.events, event.at).has(event)
  prove merged_at(rows, event.at).has(event)
}

pub proof fn merge_is_unique(one: Stream, other: Stream, rows: [Stream]) {
  require is_merge(one, rows) and is_merge(other, rows)
  claim one == other

  stream.same_events(one.events, other.events)
}
