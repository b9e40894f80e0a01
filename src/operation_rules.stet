// What each operation must emit or refuse, stated apart from the code for the claims.
part of operation

// Whether `output` is what this operation emits, where `above` has the rows from the top.
pub spec fn Operation.emits(self, output: Stream, above: [Stream]) -> Bool {
  @fits_below(above.size) and match self {
    :delay(source, wait) => rules.is_delay(output, above[source], wait)
    :debounce(source, wait) => rules.is_debounce(output, above[source], wait)
    :timeout(source, wait) => rules.is_timeout(output, above[source], wait)
    :cancel(source, trigger) => input_at(source, above) is some(passing)
      and input_at(trigger, above) is some(canceling)
      and rules.is_cancel(output, passing, canceling)
    :latest(requests, replies) => input_at(requests, above) is some(asked)
      and input_at(replies, above) is some(answers)
      and latest.is_latest(output, asked, answers)
    :merge(sources) => any merged: Stream {
      rules.is_merge(merged, sources.map(source => above[source]))
        and output.end == merged.end
        and output.events == doubt.after_meeting(merged.events, merged.events)
    }
    :send(send, stage) => send.reads(above) is some(checkout) and checkout.shows(output, stage)
  }
}

// What a `send` reads, if its rows are among these.
pub spec fn Send.reads(self, above: [Stream]) -> Checkout? {
  Checkout {
    clicks: try input_at(@clicks, above),
    replies: try input_at(@replies, above),
    wait: @wait,
    trigger: if @trigger is some(row) { some(try input_at(row, above)) } else { none },
    level: timer_level(@row),
  }
}

spec fn input_at(row: RowIndex, above: [Stream]) -> Input? {
  Input { level: row_level(row), stream: try above.get(row) }
}

// Whether there's no sure result, as a wait would go past the last moment or a reply could be to
// either of two requests.
pub spec fn Operation.is_refused(self, above: [Stream]) -> Bool {
  match self {
    :delay(source, wait) | :debounce(source, wait) | :timeout(source, wait) =>
      above.get(source) is some(row) and row.last_moment() + wait > Int.max_value()
    :latest(requests, replies) => input_at(requests, above) is some(asked)
      and input_at(replies, above) is some(answers)
      and latest.is_refused(asked, answers)
    :send(send, _) => send.reads(above) is some(checkout)
      and (checkout.is_refused()
        or (send.wait is some(wait)
          and checkout.clicks.stream.last_moment() + wait > Int.max_value()))
    :cancel(_, _) | :merge(_) => false
  }
}

// The rows that it reads. One that names the result of a `send` reads the rows that the `send`
// does.
pub spec fn Operation.inputs(self) -> [RowIndex] {
  match self {
    :delay(source, _) | :debounce(source, _) | :timeout(source, _) => [source]
    :cancel(first, second) | :latest(first, second) => [first, second]
    :merge(sources) => sources
    :send(Send { clicks, replies, trigger, .. }, _) => if trigger is some(row) {
      [clicks, replies, row]
    } else {
      [clicks, replies]
    }
  }
}

// Whether it names different rows among the first `count`, and a merge has them from the top.
pub spec fn Operation.fits_below(self, count: Int) -> Bool {
  (every row in @inputs() { row < count }) and match self {
    :delay(_, _) | :debounce(_, _) | :timeout(_, _) => true
    :cancel(first, second) | :latest(first, second) => first != second
    :merge(sources) => sources.size > 0 and is_from_the_top(sources)
    :send(send, _) => send.names_different_rows()
  }
}

pub spec fn Send.names_different_rows(self) -> Bool {
  @clicks != @replies and @trigger != @clicks and @trigger != @replies
}

pub spec fn is_from_the_top(rows: [RowIndex]) -> Bool {
  every j in 0..rows.size {
    every i in 0..j { rows[i] < rows[j] }
  }
}
