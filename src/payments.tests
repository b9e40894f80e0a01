import ./helpers { as_drawn, marbles }
import ./rules { RepeatedRequest }

// The clicks are drawn above the replies, and those above the trigger.
fn checkout(clicks: Str, replies: Str, wait: Wait? = none, trigger: Str? = none) -> Checkout {
  Checkout {
    clicks: Input { row: 1, stream: marbles(clicks) },
    replies: Input { row: 2, stream: marbles(replies) },
    wait,
    trigger: trigger.map(drawing => Input { row: 3, stream: marbles(drawing) }),
    row: 4,
  }
}

fn Checkout.with_replies_on_top(self) -> Checkout {
  Checkout { ..self, replies: Input { ..@replies, row: 0 } }
}

fn Checkout.draws(self, stage: Stage) -> Stream { as_drawn(@show(stage)) }

test "a click is ignored while a payment is pending, and isn't queued" {
  paying = checkout("-a-b---c", "-----a---c")
  expect paying.draws(:sent) == marbles("-a-----c")
  expect paying.draws(:ignored) == marbles("---b")
  expect paying.draws(:answered) == marbles("-----a---c")
}

test "a reply that's early, unknown or repeated does nothing" {
  expect checkout("-a-b", "a-z-b-aa").draws(:answered) == marbles("------a")
}

test "in the column of a click, the upper row goes first" {
  expect checkout("a-b", "--a").draws(:sent) == marbles("a")
  expect checkout("a-b", "--a").with_replies_on_top().draws(:sent) == marbles("a-b")
  expect checkout("a", "a").draws(:answered) == marbles("a")
  expect checkout("a", "a").with_replies_on_top().draws(:answered) == marbles("-")
}

test "the rows complete once the clicks have and nothing is pending" {
  stage = each(Stage.all)
  expect checkout("a|", "---a").show(stage).end == End { at: 3, how: :completed }
  expect checkout("a--|", "-a|").show(stage).end == End { at: 3, how: :completed }
  expect checkout("a|", "-a#").show(stage).end == End { at: 1, how: :completed }
  expect checkout("a|", "--a\n  #").show(stage).end == End { at: 2, how: :completed }
  expect checkout("a|", "--|").show(stage).end is none
}

test "a failure ends the rows, and leaves a pending payment with no outcome" {
  expect checkout("a-#", "--a").draws(:answered) == marbles("--#")
  expect checkout("a-#", "--a").with_replies_on_top().draws(:answered) == marbles("--a\n  #")
  expect checkout("ab-c|", "--#").draws(:ignored) == marbles("-b#")
  expect checkout("-|", "-#").with_replies_on_top().draws(:sent) == marbles("-#")
}

expect checkout("a-a", "-#").show(each(Stage.all)) fails RepeatedRequest { mark: 'a' }

test "each payment has its own deadline, which an ignored click doesn't move" {
  paying = checkout("-a-b--c|", "-----a", wait: 3)
  expect paying.draws(:sent) == marbles("-a----c--|")
  expect paying.draws(:expired) == marbles("----a----c\n         |")
  expect paying.draws(:answered) == marbles("---------|")
}

test "on the deadline a reply is in time, a click is ignored and a failure comes first" {
  expect checkout("a", "--a", wait: 2).draws(:answered) == marbles("--a")
  expect checkout("a-b", "-", wait: 2).draws(:ignored) == marbles("--b")
  expect checkout("a", "--#", wait: 2).draws(:expired) == marbles("--#")
  expect checkout("ac\nb", "-", wait: 0).draws(:expired) == marbles("ac")
}

test "every event of the trigger counts, unless nothing is pending" {
  paying = checkout("-a--b--c", "-----b", trigger: "x-xx--x-x|")
  expect paying.draws(:abandoned) == marbles("--a-----c")
  expect paying.draws(:answered) == marbles("-----b")
}

expect checkout("a|", "---a", trigger: "--#").draws(:answered) == marbles("--#")
expect checkout("a|", "---a", trigger: "--|").draws(:answered) == marbles("---a\n   |")

fn Checkout.with_clicks_canceled(self, signal: Place) -> Checkout {
  events = @clicks.stream.events.map(click => click.canceled_by(signal))
  Checkout { ..self, clicks: Input { ..@clicks, stream: Stream.of(events, @clicks.stream.end) } }
}

test "a click's cancellation abandons its payment, and has it ignored if it's not yet sent" {
  paying = checkout("a-bc", "--a").with_clicks_canceled(Place { at: 2, row: 0 })
  expect paying.draws(:abandoned) == marbles("--a")
  expect paying.draws(:ignored) == marbles("--bc")
}

fn Checkout.signals(self, stage: Stage) -> List<Place?> {
  @show(stage).events.map(event => event.canceled)
}

test "a payment is canceled where it expires or is abandoned, and otherwise with its click" {
  later = Place { at: 20, row: 0 }
  deadline = Place { at: 2, row: 4 }
  back = Place { at: 5, row: 3 }
  paying =
    checkout("ab--c-d", "-------d", wait: 2, trigger: "-----x--x").with_clicks_canceled(later)

  expect paying.signals(:sent) == [deadline, back, later]
  expect paying.signals(:expired) == [deadline] and paying.signals(:abandoned) == [back]
  expect paying.signals(:ignored) == [later] and paying.signals(:answered) == [later]
}

test "an answer keeps its reply's cancellation or its click's, whichever is first" {
  of_click = Place { at: 6, row: 0 }
  of_reply = Place { at: each(1, 5, 7), row: 0 }
  paying = Checkout {
    ..checkout("a", "-").with_clicks_canceled(of_click),
    replies: Input {
      row: 2,
      stream: Stream.of([Event { at: 2, mark: 'a', canceled: of_reply }], none),
    },
  }

  expect paying.signals(:answered) == [Place { at: min(of_reply.at, 6), row: 0 }]
  expect paying.signals(:sent) == [of_click]
}
