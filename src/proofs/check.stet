// Why the rules leave no choice about a diagram's rows.
part of check

// `above` may stop short of the last row.
pub proof fn rows_are_unique(above: [Stream], computed: [Stream], rows: [Row]) {
  require above.size <= rows.size
  require is_computed(above, rows[..above.size]) and is_computed(computed, rows)
  claim above == computed[..above.size]
  decreases above.size

  if above.size > 0 {
    last = above.size - 1
    rows_are_unique(above[..last], computed, rows)
    if rows[last].step is some(step) {
      result_is_unique(step.operation, above[last], computed[last], above[..last])
    }
  }
}

proof fn result_is_unique(asked: Operation, one: Stream, other: Stream, above: [Stream]) {
  require asked.emits(one, above) and asked.emits(other, above)
  claim one == other

  if asked is :merge(sources) {
    spec rows = sources.map(source => above[source])
    prove every first: Stream {
      every second: Stream {
        if rules.is_merge(first, rows) and rules.is_merge(second, rows) { first == second }
      }
    } by {
      rules.merge_is_unique(first, second, rows)
    }
  }

  if asked is :send(send, stage) and send.reads(above) is some(checkout) {
    payments.row_is_unique(checkout, one, other, stage)
  }
}

// A diagram that can be computed is never refused, and is drawn right just if it's drawn as
// computed.
pub proof fn computed_rows_decide(computed: [Stream], rows: [Row]) {
  require is_computed(computed, rows)
  claim not is_refused(rows)
  claim is_drawn_right(rows) == is_drawn_as(computed, rows)

  prove every above: List<Stream> {
    if above.size <= rows.size and is_computed(above, rows[..above.size]) {
      above == computed[..above.size]
    }
  } by {
    rows_are_unique(above, computed, rows)
  }
}

pub proof fn refused_is_not_right(rows: [Row]) {
  claim not (is_refused(rows) and is_drawn_right(rows))

  prove every computed: List<Stream> {
    if is_computed(computed, rows) { not is_refused(rows) }
  } by {
    computed_rows_decide(computed, rows)
  }
}
