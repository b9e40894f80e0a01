// Why merging two rows at a time gives the merge of them all, and what follows from that rule.
part of rules

proof fn one_more_row(rows: [Stream], upper: Stream, output: Stream) {
  require rows.size > 1

  spec last = rows.size - 1

  require is_merge(upper, rows[..last])
  require is_joint_end(output.end, upper, rows[last])
  require every at: Int {
    events_at(output.events, at)
      == events_at(until_failure(upper, rows[last], :above), at)
        + events_at(until_failure(rows[last], upper, :below), at)
  }

  claim is_merge(output, rows)

  prove every at: Int { events_at(output.events, at) == merged_at(rows, at) } by {
    one_more_at(rows, at)
    until_failure_at(upper, rows[last], :above, at)
    until_failure_at(rows[last], upper, :below, at)
    prove if has_failed_before(rows[last], at) { events_at(rows[last].events, at).size == 0 }
  }
}

spec fn has_failed_before(row: Stream, at: Int) -> Bool {
  row.end is some(end) and end.how is :failed and end.at < at
}

proof fn until_failure_at(source: Stream, other: Stream, side: Side, at: Int) {
  claim events_at(until_failure(source, other, side), at)
    == if other.end is some(end) and end.how is :failed and not precedes(at, end.at, side) {
      []
    } else {
      events_at(source.events, at)
    }

  if other.end is some(end) { cut_at(source.events, end.at, side, at) }
}

proof fn cut_at(events: [Event], stop: Int, side: Side, at: Int) {
  claim events_at(events.filter(event => precedes(event.at, stop, side)), at)
    == if precedes(at, stop, side) { events_at(events, at) } else { [] }
}

proof fn one_more_at(rows: [Stream], at: Int) {
  require rows.size > 0

  spec last = rows.size - 1
  claim merged_at(rows, at)
    == (if has_failed_before(rows[last], at) { [] } else { merged_at(rows[..last], at) })
      + if follows_failure(rows, last, at) { [] } else { events_at(rows[last].events, at) }

  if not has_failed_before(rows[last], at) {
    flat_map_same(
      range_list(0, last),
      i => if follows_failure(rows, i, at) { [] } else { events_at(rows[i].events, at) },
      range_list(0, last),
      i => if follows_failure(rows[..last], i, at) {
        []
      } else {
        events_at(rows[..last][i].events, at)
      },
    )
  }
}

pub proof fn merge_makes_nothing_up(output: Stream, rows: [Stream], event: Event) {
  require is_merge(output, rows) and output.events.has(event)
  claim any row in rows { row.events.has(event) }

  prove events_at(output.events, event.at).has(event)
  prove merged_at(rows, event.at).has(event)
}

pub proof fn merge_is_unique(one: Stream, other: Stream, rows: [Stream]) {
  require is_merge(one, rows) and is_merge(other, rows)
  claim one == other

  stream.same_events(one.events, other.events)
}
