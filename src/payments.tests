import ./helpers { as_drawn, marbles }
import ./rules { RepeatedRequest }

// The clicks are drawn above the replies.
fn checkout(clicks: Str, replies: Str) -> Checkout {
  Checkout {
    clicks: Input { row: 1, stream: marbles(clicks) },
    replies: Input { row: 2, stream: marbles(replies) },
  }
}

fn Checkout.with_replies_on_top(self) -> Checkout {
  Checkout { ..self, replies: Input { ..@replies, row: 0 } }
}

fn Checkout.draws(self, stage: Stage) -> Stream { as_drawn(@show(stage)) }

test "a click is ignored while a payment is pending, and isn't queued" {
  paying = checkout("-a-b---c", "-----a---c")
  expect paying.draws(:sent) == marbles("-a-----c")
  expect paying.draws(:ignored) == marbles("---b")
  expect paying.draws(:answered) == marbles("-----a---c")
}

test "a reply that's early, unknown or repeated does nothing" {
  expect checkout("-a-b", "a-z-b-aa").draws(:answered) == marbles("------a")
}

test "in the column of a click, the upper row goes first" {
  expect checkout("a-b", "--a").draws(:sent) == marbles("a")
  expect checkout("a-b", "--a").with_replies_on_top().draws(:sent) == marbles("a-b")
  expect checkout("a", "a").draws(:answered) == marbles("a")
  expect checkout("a", "a").with_replies_on_top().draws(:answered) == marbles("-")
}

test "the rows complete once the clicks have and nothing is pending" {
  stage = each(Stage.all)
  expect checkout("a|", "---a").show(stage).end == End { at: 3, how: :completed }
  expect checkout("a--|", "-a|").show(stage).end == End { at: 3, how: :completed }
  expect checkout("a|", "-a#").show(stage).end == End { at: 1, how: :completed }
  expect checkout("a|", "--a\n  #").show(stage).end == End { at: 2, how: :completed }
  expect checkout("a|", "--|").show(stage).end is none
}

test "a failure ends the rows, and leaves a pending payment with no outcome" {
  expect checkout("a-#", "--a").draws(:answered) == marbles("--#")
  expect checkout("a-#", "--a").with_replies_on_top().draws(:answered) == marbles("--a\n  #")
  expect checkout("ab-c|", "--#").draws(:ignored) == marbles("-b#")
  expect checkout("-|", "-#").with_replies_on_top().draws(:sent) == marbles("-#")
}

expect checkout("a-a", "-#").show(each(Stage.all)) fails RepeatedRequest { mark: 'a' }
