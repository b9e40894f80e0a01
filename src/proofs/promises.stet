// Why a request that has been canceled still is when it reaches `latest` or `send`.
part of promises

proof fn stays_canceled(rows: [Row], computed: [Stream], row: Size, mark: Char, signal: Place) {
  require is_computed(computed, rows) and row < rows.size
  require met_signal(rows, computed, row, mark, signal)
  claim is_canceled_in(computed[row], mark, signal)
  decreases row

  if rows[row].step is some(step) and any event in computed[row].events { event.mark == mark } {
    prove every input in step.operation.inputs() {
      if met_signal(rows, computed, input, mark, signal) {
        is_canceled_in(computed[input], mark, signal)
      }
    } by {
      stays_canceled(rows, computed, input, mark, signal)
    }

    passes_signal_on(step.operation, computed[row], computed[..row], mark, signal)
  }
}

proof fn passes_signal_on(
  asked: Operation,
  output: Stream,
  above: [Stream],
  mark: Char,
  signal: Place,
) {
  require asked.emits(output, above)
  require match asked {
    :delay(input, _) | :debounce(input, _) | :timeout(input, _) =>
      is_canceled_in(above[input], mark, signal)
    :cancel(input, on) => (on == signal.row and above[on].events.first()?.at == signal.at)
      or is_canceled_in(above[input], mark, signal)
    :latest(requests, replies) =>
      is_canceled_in(above[requests], mark, signal) or is_canceled_in(above[replies], mark, signal)
    :merge(inputs) => every input in inputs { is_canceled_in(above[input], mark, signal) }
    :send(send, stage) => (stage is not :ignored and gives_up(send, above, mark, signal))
      or is_canceled_in(above[send.clicks], mark, signal)
      or (stage is :answered and is_canceled_in(above[send.replies], mark, signal))
  }

  claim is_canceled_in(output, mark, signal)

  match asked {
    :delay(_, _) => prove is_canceled_in(output, mark, signal)
    :debounce(_, _) => prove is_canceled_in(output, mark, signal)
    :timeout(_, _) => prove is_canceled_in(output, mark, signal)
    :cancel(_, _) => prove is_canceled_in(output, mark, signal)
    :latest(_, _) => prove is_canceled_in(output, mark, signal)
    :send(send, stage) => if send.reads(above) is some(checkout) {
      payments.keeps_signal(checkout, output, stage, mark, signal)
    }
    :merge(sources) => prove every event in output.events {
      any input in sources { above[input].events.has(event) }
    } by {
      rules.merge_makes_nothing_up(output, sources.map(source => above[source]), event)
    }
  }
}
