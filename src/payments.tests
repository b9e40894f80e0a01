import ./helpers { as_drawn, marbles }

// Owns the rows that a Checkout borrows. The clicks are drawn above the replies, unless those are
// moved to the top, and both are above the trigger.
data Rows {
  clicks: Stream,
  replies: Stream,
  replies_level: Level = 2,
  wait: Wait?,
  trigger: Stream?,
}

fn checkout(clicks: Str, replies: Str, wait: Wait? = none, trigger: Str? = none) -> Rows {
  Rows {
    clicks: marbles(clicks),
    replies: marbles(replies),
    wait,
    trigger: trigger.map(drawing => marbles(drawing)),
  }
}

fn Rows.with_replies_on_top(self) -> Rows { Rows { ..self, replies_level: 0 } }

fn Rows.show(self, stage: Stage) -> Stream {
  Checkout {
    clicks: Input { level: 1, stream: @clicks },
    replies: Input { level: @replies_level, stream: @replies },
    wait: @wait,
    trigger: if @trigger is some(row) { Input { level: 3, stream: row } } else { none },
    level: 4,
  }.show(stage)
}

fn Rows.draws(self, stage: Stage) -> Stream { as_drawn(@show(stage)) }

test "a click is ignored while a payment is pending, and isn't queued" {
  paying = checkout("-a-b---c", "-----a---c")
  expect paying.draws(:sent) == marbles("-a-----c")
  expect paying.draws(:ignored) == marbles("---b")
  expect paying.draws(:answered) == marbles("-----a---c")
}

test "a reply that's early, unknown or repeated does nothing" {
  expect checkout("-a-b", "a-z-b-aa").draws(:answered) == marbles("------a")
}

test "in the column of a click, the upper row goes first" {
  expect checkout("a-b", "--a").draws(:sent) == marbles("a")
  expect checkout("a-b", "--a").with_replies_on_top().draws(:sent) == marbles("a-b")
  expect checkout("a", "a").draws(:answered) == marbles("a")
  expect checkout("a", "a").with_replies_on_top().draws(:answered) == marbles("-")
}

test "the rows complete once the clicks have and nothing is pending" {
  stage = each(Stage.all)
  expect checkout("a|", "---a").show(stage).end == End { at: 3, how: :completed }
  expect checkout("a--|", "-a|").show(stage).end == End { at: 3, how: :completed }
  expect checkout("a|", "-a#").show(stage).end == End { at: 1, how: :completed }
  expect checkout("a|", "--a\n  #").show(stage).end == End { at: 2, how: :completed }
  expect checkout("a|", "--|").show(stage).end is none
}

test "a failure ends the rows, and leaves a pending payment with no outcome" {
  expect checkout("a-#", "--a").draws(:answered) == marbles("--#")
  expect checkout("a-#", "--a").with_replies_on_top().draws(:answered) == marbles("--a\n  #")
  expect checkout("ab-c|", "--#").draws(:ignored) == marbles("-b#")
  expect checkout("-|", "-#").with_replies_on_top().draws(:sent) == marbles("-#")
}

test "each payment has its own deadline, which an ignored click doesn't move" {
  paying = checkout("-a-b--c|", "-----a", wait: 3)
  expect paying.draws(:sent) == marbles("-a----c--|")
  expect paying.draws(:expired) == marbles("----a----c\n         |")
  expect paying.draws(:answered) == marbles("---------|")
}

test "on the deadline a reply is in time, a click is ignored and a failure comes first" {
  expect checkout("a", "--a", wait: 2).draws(:answered) == marbles("--a")
  expect checkout("a-b", "-", wait: 2).draws(:ignored) == marbles("--b")
  expect checkout("a", "--#", wait: 2).draws(:expired) == marbles("--#")
  expect checkout("ac\nb", "-", wait: 0).draws(:expired) == marbles("ac")
}

test "every event of the trigger counts, unless nothing is pending" {
  paying = checkout("-a--b--c", "-----b", trigger: "x-xx--x-x|")
  expect paying.draws(:abandoned) == marbles("--a-----c")
  expect paying.draws(:answered) == marbles("-----b")
}

expect checkout("a|", "---a", trigger: "--#").draws(:answered) == marbles("--#")
expect checkout("a|", "---a", trigger: "--|").draws(:answered) == marbles("---a\n   |")

fn Rows.with_clicks_canceled(self, cancellation: Place) -> Rows {
  events = @clicks.events.map(click => click.canceled_by(cancellation))
  Rows { ..self, clicks: Stream.of(events, @clicks.end) }
}

test "a click's cancellation abandons its payment, and has it ignored if it's not yet sent" {
  paying = checkout("a-bc", "--a").with_clicks_canceled(Place { at: 2, level: 0 })
  expect paying.draws(:abandoned) == marbles("--a")
  expect paying.draws(:ignored) == marbles("--bc")
}

fn Rows.cancellations(self, stage: Stage) -> List<Place?> {
  @show(stage).events.map(event => event.cancellation)
}

test "a payment is canceled where it expires or is abandoned, and otherwise with its click" {
  later = Place { at: 20, level: 0 }
  deadline = Place { at: 2, level: 4 }
  back = Place { at: 5, level: 3 }
  paying =
    checkout("ab--c-d", "-------d", wait: 2, trigger: "-----x--x").with_clicks_canceled(later)

  expect paying.cancellations(:sent) == [deadline, back, later]
  expect paying.cancellations(:expired) == [deadline] and paying.cancellations(:abandoned) == [back]
  expect paying.cancellations(:ignored) == [later] and paying.cancellations(:answered) == [later]
}

test "an answer keeps its reply's cancellation or its click's, whichever is first" {
  of_click = Place { at: 6, level: 0 }
  of_reply = Place { at: each(1, 5, 7), level: 0 }
  paying = Rows {
    ..checkout("a", "-").with_clicks_canceled(of_click),
    replies: Stream.of([Event { at: 2, mark: 'a', cancellation: of_reply }], none),
  }

  expect paying.cancellations(:answered) == [Place { at: min(of_reply.at, 6), level: 0 }]
  expect paying.cancellations(:sent) == [of_click]
}

test "a repeat is ignored while its payment is pending, and doesn't move the deadline" {
  paying = checkout("a-aa\na", "-", wait: 3)
  expect paying.draws(:sent) == marbles("a")
  expect paying.draws(:ignored) == marbles("a-aa")
  expect paying.draws(:expired) == marbles("---a")
}

test "a paid order is never sent again, whatever is paid in between" {
  paying = checkout("a-ab-a-b", "-a--b-a")
  expect paying.draws(:sent) == marbles("a--b")
  expect paying.draws(:ignored) == marbles("--a--a-b")
  expect paying.draws(:answered) == marbles("-a--b")
  expect checkout("a-a", "--a").draws(:sent) == marbles("a")
  expect checkout("a-a", "--a").with_replies_on_top().draws(:sent) == marbles("a")
}

test "a click that's ignored for another order doesn't use up its mark" {
  expect checkout("ab-b", "--a--b", wait: 2).draws(:answered) == marbles("--a--b")
}

test "an order that expired or was abandoned can be sent again, even after its late reply" {
  paying = checkout("a---a--a", "---a--a", wait: 2, trigger: "-----x")
  expect paying.draws(:sent) == marbles("a---a--a")
  expect paying.draws(:expired) == marbles("--a------a")
  expect paying.draws(:abandoned) == marbles("-----a")
  expect paying.draws(:answered) == marbles("-")
}

test "a reply that would answer a retry is refused, since it may be the late one" {
  paying = each(
    checkout("a---a", "-----a", wait: 2),
    checkout("a---a", "---a-a", wait: 2),
    checkout("a---a", "-----a", trigger: "-x"),
    checkout("a-b-a", "---b-a", wait: 1),
  )

  expect paying.show(each(Stage.all)) fails AnswerInDoubt { mark: 'a', at: 5 }
}

test "a reply isn't in doubt if it comes before the retry, or after a failure" {
  expect checkout("a--a", "---a", wait: 1).with_replies_on_top().draws(:sent) == marbles("a--a")
  expect checkout("a--a#", "----a", wait: 1).draws(:answered) == marbles("----#")
}

// As when a canceled row is merged with one that isn't.
fn Rows.with_second_click_canceled(self, at: Instant) -> Rows {
  var events = @clicks.events
  events[1] = events[1].canceled_by(Place { at, level: 0 })
  Rows { ..self, clicks: Stream.of(events, @clicks.end) }
}

test "canceling an ignored repeat doesn't cancel the payment, but puts it in doubt" {
  paying = checkout("a-a", "----a")
  expect paying.with_second_click_canceled(each(1, 3, 4)).show(:answered) fails AnswerInDoubt {
    mark: 'a',
    at: 4,
  }

  expect paying.with_second_click_canceled(5).show(:answered).events
    == [Event { at: 4, mark: 'a', doubt: Place { at: 5, level: 0 } }]
}

test "an ignored click puts a later one in doubt, whether it comes canceled or is canceled later" {
  paying = checkout("ba--a", "--b--a")
  expect paying.with_second_click_canceled(each(1, 3)).show(:sent) fails AnswerInDoubt {
    mark: 'a',
    at: 5,
  }

  expect paying.with_second_click_canceled(6).draws(:answered) == marbles("--b--a")
}
