// Why a request that has been canceled, or has met one that was, is still barred from a late reply
// when it reaches `latest` or `send`.
part of promises

proof fn stays_barred(
  rows: [Row],
  computed: [Stream],
  row: Size,
  mark: Char,
  at: Int,
  signal: Place,
) {
  require is_computed(computed, rows) and row < rows.size
  require every each_row in rows { each_row.drawn.has_nothing_canceled() }
  require has_met(rows, computed, row, mark, at, signal)
  claim computed[row].is_barred_at(mark, at, signal)
  decreases row

  every_row_shares(rows, computed, row, mark, signal)
  if rows[row].step is some(step)
      and (any event in computed[row].events { event.mark == mark and event.at == at })
      and not computed[row].has_canceled(mark, signal) {
    prove every input in step.operation.inputs() {
      every moment: Int {
        if has_met(rows, computed, input, mark, moment, signal) {
          computed[input].is_barred_at(mark, moment, signal)
        }
      }
    } by {
      stays_barred(rows, computed, input, mark, moment, signal)
    }

    passes_bar_on(step.operation, computed[row], computed[..row], mark, at, signal)
  }
}

proof fn passes_bar_on(
  asked: Operation,
  output: Stream,
  above: [Stream],
  mark: Char,
  at: Int,
  signal: Place,
) {
  require asked.emits(output, above)
  require match asked {
    :delay(input, wait) => above[input].is_barred_at(mark, at - wait, signal)
    :debounce(input, wait) =>
      above[input].is_barred_at(mark, held_since(above[input], wait, at), signal)
    :timeout(input, _) => above[input].is_barred_at(mark, at, signal)
    :cancel(input, on) => (row_level(on) == signal.level
        and above[on].events.first()?.at == signal.at)
      or above[input].is_barred_at(mark, at, signal)
    :latest(requests, replies) => above[replies].is_barred_at(mark, at, signal)
      or every request in above[requests].events {
        above[requests].is_barred_at(mark, request.at, signal)
      }
    :merge(inputs) => every input in inputs { above[input].is_barred_at(mark, at, signal) }
    :send(send, stage) =>
      send.reads(above) is some(checkout) and checkout.bars(stage, mark, at, signal)
  }

  claim output.is_barred_at(mark, at, signal)

  match asked {
    :delay(_, _) => prove output.is_barred_at(mark, at, signal)
    :debounce(_, _) => prove output.is_barred_at(mark, at, signal)
    :timeout(_, _) => prove output.is_barred_at(mark, at, signal)
    :cancel(_, _) => prove output.is_barred_at(mark, at, signal)
    :latest(_, _) => prove output.is_barred_at(mark, at, signal)
    :send(send, stage) => if send.reads(above) is some(checkout) {
      payments.keeps_bar(checkout, output, stage, mark, at, signal)
    }
    :merge(sources) => merges_its_inputs(sources, output, above)
  }
}

proof fn merges_its_inputs(sources: List<RowIndex>, output: Stream, above: [Stream]) {
  require Operation.merge(sources).emits(output, above)
  claim every event in output.events {
    any input in sources {
      any original in above[input].events { event == original.doubted_by(event.doubt) }
    }
  }

  spec rows = sources.map(source => above[source])
  prove every merged: Stream {
    every event in merged.events {
      if rules.is_merge(merged, rows) {
        any input in sources { above[input].events.has(event) }
      }
    }
  } by {
    rules.merge_makes_nothing_up(merged, rows, event)
  }
}

// Only a merge and a `send` put requests in doubt, but no other operation brings new ones together.
proof fn every_row_shares(rows: [Row], computed: [Stream], row: Size, mark: Char, signal: Place) {
  require is_computed(computed, rows) and row < rows.size
  require every each_row in rows { each_row.drawn.has_nothing_canceled() }
  claim computed[row].shares(mark, signal)
  decreases row

  if rows[row].step is some(step) {
    prove every input in step.operation.inputs() { computed[input].shares(mark, signal) } by {
      every_row_shares(rows, computed, input, mark, signal)
    }

    result_shares(step.operation, computed[row], computed[..row], mark, signal)
  }
}

proof fn result_shares(
  asked: Operation,
  output: Stream,
  above: [Stream],
  mark: Char,
  signal: Place,
) {
  require asked.emits(output, above)
  require every input in asked.inputs() { above[input].shares(mark, signal) }
  claim output.shares(mark, signal)

  match asked {
    :delay(_, _) => prove output.shares(mark, signal)
    :debounce(_, _) => prove output.shares(mark, signal)
    :timeout(_, _) => prove output.shares(mark, signal)
    :cancel(_, _) => prove output.shares(mark, signal)
    :latest(_, _) => prove output.shares(mark, signal)
    :merge(_) => prove output.shares(mark, signal)
    :send(send, stage) => if send.reads(above) is some(checkout) {
      payments.rows_share(checkout, output, stage, mark, signal)
    }
  }
}
