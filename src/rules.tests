import ./helpers { marbles }

expect delay(marbles("a-b|"), 2) == marbles("--a-b|")
expect delay(marbles("a#"), 3) == marbles("---a#")
expect delay(marbles("a-b"), 0) == marbles("a-b")

test "a delayed stack stays at one moment" {
  expect delay(marbles("ac\nb|"), 1) == marbles("-ac\n b|")
}

expect cancel(marbles("-a---b|"), marbles("---x-x"), each(Side.all)) == marbles("-a-|")
expect cancel(marbles("-a#"), marbles("---x"), each(Side.all)) == marbles("-a#")
expect cancel(marbles("-a-b"), marbles(each("--", "--|")), each(Side.all)) == marbles("-a-b")
expect cancel(marbles("-a-b"), marbles("--#"), each(Side.all)) == marbles("-a#")

test "in the column of a cancellation, the upper row goes first" {
  expect cancel(marbles("--a"), marbles("--x"), :above) == marbles("--a\n  |")
  expect cancel(marbles("--a"), marbles("--x"), :below) == marbles("--|")
  expect cancel(marbles("--#"), marbles("--x"), :above) == marbles("--#")
  expect cancel(marbles("--#"), marbles("--x"), :below) == marbles("--|")
}
