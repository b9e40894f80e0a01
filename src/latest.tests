import ./helpers { as_drawn, marbles }
import ./places { Level }

// The replies are drawn at one of these levels, and the requests between them.
const above = 1
const below = 3

fn shown(requests: Str, replies: Str, level: Level = below) -> Stream {
  asked = marbles(requests)
  answered = marbles(replies)
  answers(Input { level: 2, stream: asked }, Input { level, stream: answered })
}

test "an older request's reply is dropped, whether it comes before the next reply or after" {
  expect shown("a-b|", each("---ab--|", "----ba-|"), each(above, below)) == marbles("----b--|")
}

expect shown("a---b", "-aa---b") == marbles("-aa---b")
expect shown("--a", "a--z") == marbles("----")
expect shown("a-#", "-a-a|") == marbles("-a#")
expect shown("a", "-a#") == marbles("-a#")
expect shown("a\nb", "-ab") == marbles("--b")
expect shown("a-b-a", "-----a") fails RepeatedRequest { mark: 'a' }

test "in the column of a new request, the upper row goes first" {
  expect shown("a-b", "--a\n  b", below) == marbles("--b")
  expect shown("a-b", "--a\n  b", above) == marbles("--a")
}

test "a reply that cancels its own request is in time, wherever it is in its row" {
  (drawing, expected) = each(("-x-aa\n   a", "---a"), ("-x-x\n   a", "-"))
  requests = Stream.of([Event { at: 0, mark: 'a', cancellation: Place { at: 3, level: 1 } }], none)
  replies = marbles(drawing)
  expect as_drawn(
    answers(Input { level: 0, stream: requests }, Input { level: 1, stream: replies })
  ) == marbles(expected)
}
