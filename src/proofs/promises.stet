// Why a request that has been canceled, or has met one that was, is still canceled or in doubt when
// it reaches `latest` or `send`.
part of promises

proof fn stays_canceled_or_in_doubt(
  rows: [Row],
  computed: [Stream],
  row: Size,
  mark: Char,
  at: Int,
  cancellation: Place,
) {
  require is_computed(computed, rows) and row < rows.size
  require every each_row in rows { each_row.drawn.has_nothing_canceled() }
  require has_met(rows, computed, row, mark, at, cancellation)
  claim computed[row].is_canceled_or_in_doubt_at(mark, at, cancellation)
  decreases row

  every_row_shares(rows, computed, row, mark, cancellation)
  if rows[row].step is some(step)
      and (any event in computed[row].events { event.mark == mark and event.at == at })
      and not computed[row].has_canceled(mark, cancellation) {
    prove every input in step.operation.inputs() {
      every moment: Int {
        if has_met(rows, computed, input, mark, moment, cancellation) {
          computed[input].is_canceled_or_in_doubt_at(mark, moment, cancellation)
        }
      }
    } by {
      stays_canceled_or_in_doubt(rows, computed, input, mark, moment, cancellation)
    }

    passes_cancellation_on(step.operation, computed[row], computed[..row], mark, at, cancellation)
  }
}

proof fn passes_cancellation_on(
  asked: Operation,
  output: Stream,
  above: [Stream],
  mark: Char,
  at: Int,
  cancellation: Place,
) {
  require asked.emits(output, above)
  require match asked {
    :delay(input, wait) => above[input].is_canceled_or_in_doubt_at(mark, at - wait, cancellation)
    :debounce(input, wait) => above[input].is_canceled_or_in_doubt_at(
      mark,
      held_since(above[input], wait, at),
      cancellation,
    )
    :timeout(input, _) => above[input].is_canceled_or_in_doubt_at(mark, at, cancellation)
    :cancel(input, on) => (row_level(on) == cancellation.level
        and above[on].events.first()?.at == cancellation.at)
      or above[input].is_canceled_or_in_doubt_at(mark, at, cancellation)
    :latest(requests, replies) => above[replies].is_canceled_or_in_doubt_at(mark, at, cancellation)
      or every request in above[requests].events {
        above[requests].is_canceled_or_in_doubt_at(mark, request.at, cancellation)
      }
    :merge(inputs) => every input in inputs {
      above[input].is_canceled_or_in_doubt_at(mark, at, cancellation)
    }
    :send(send, stage) => send.reads(above) is some(checkout)
      and checkout.leaves_canceled_or_in_doubt(stage, mark, at, cancellation)
  }

  claim output.is_canceled_or_in_doubt_at(mark, at, cancellation)

  match asked {
    :delay(_, _) => prove output.is_canceled_or_in_doubt_at(mark, at, cancellation)
    :debounce(_, _) => prove output.is_canceled_or_in_doubt_at(mark, at, cancellation)
    :timeout(_, _) => prove output.is_canceled_or_in_doubt_at(mark, at, cancellation)
    :cancel(_, _) => prove output.is_canceled_or_in_doubt_at(mark, at, cancellation)
    :latest(_, _) => prove output.is_canceled_or_in_doubt_at(mark, at, cancellation)
    :send(send, stage) => if send.reads(above) is some(checkout) {
      payments.keeps_cancellation(checkout, output, stage, mark, at, cancellation)
    }
    :merge(sources) => merges_its_inputs(sources, output, above)
  }
}

proof fn merges_its_inputs(sources: List<RowIndex>, output: Stream, above: [Stream]) {
  require Operation.merge(sources).emits(output, above)
  claim every event in output.events {
    any input in sources {
      any original in above[input].events { event == original.doubted_by(event.doubt) }
    }
  }

  spec rows = sources.map(source => above[source])
  prove every merged: Stream {
    every event in merged.events {
      if rules.is_merge(merged, rows) {
        any input in sources { above[input].events.has(event) }
      }
    }
  } by {
    rules.merge_makes_nothing_up(merged, rows, event)
  }
}

// Only a merge and a `send` put requests in doubt, but no other operation brings new ones together.
proof fn every_row_shares(
  rows: [Row],
  computed: [Stream],
  row: Size,
  mark: Char,
  cancellation: Place,
) {
  require is_computed(computed, rows) and row < rows.size
  require every each_row in rows { each_row.drawn.has_nothing_canceled() }
  claim computed[row].shares(mark, cancellation)
  decreases row

  if rows[row].step is some(step) {
    prove every input in step.operation.inputs() { computed[input].shares(mark, cancellation) } by {
      every_row_shares(rows, computed, input, mark, cancellation)
    }

    result_shares(step.operation, computed[row], computed[..row], mark, cancellation)
  }
}

proof fn result_shares(
  asked: Operation,
  output: Stream,
  above: [Stream],
  mark: Char,
  cancellation: Place,
) {
  require asked.emits(output, above)
  require every input in asked.inputs() { above[input].shares(mark, cancellation) }
  claim output.shares(mark, cancellation)

  match asked {
    :delay(_, _) => prove output.shares(mark, cancellation)
    :debounce(_, _) => prove output.shares(mark, cancellation)
    :timeout(_, _) => prove output.shares(mark, cancellation)
    :cancel(_, _) => prove output.shares(mark, cancellation)
    :latest(_, _) => prove output.shares(mark, cancellation)
    :merge(_) => prove output.shares(mark, cancellation)
    :send(send, stage) => if send.reads(above) is some(checkout) {
      payments.rows_share(checkout, output, stage, mark, cancellation)
    }
  }
}
