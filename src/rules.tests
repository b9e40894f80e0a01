import ./helpers { marbles }

expect delay(marbles("a-b|"), 2) == marbles("--a-b|")
expect delay(marbles("a#"), 3) == marbles("---a#")
expect delay(marbles("a-b"), 0) == marbles("a-b")

test "a delayed stack stays at one moment" {
  expect delay(marbles("ac\nb|"), 1) == marbles("-ac\n b|")
}
