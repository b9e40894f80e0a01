import ./helpers { as_drawn, marbles }

expect delay(marbles("a-b|"), 2) == marbles("--a-b|")
expect delay(marbles("a#"), 3) == marbles("---a#")
expect delay(marbles("a-b"), 0) == marbles("a-b")

test "a delayed stack stays at one moment" {
  expect delay(marbles("ac\nb|"), 1) == marbles("-ac\n b|")
}

fn canceled(source: Str, trigger: Str, side: Side) -> Stream {
  as_drawn(cancel(marbles(source), marbles(trigger), side, level: 1))
}

expect canceled("-a---b|", "---x-x", each(Side.all)) == marbles("-a-|")
expect canceled("-a#", "---x", each(Side.all)) == marbles("-a#")
expect canceled("-a-b", each("--", "--|"), each(Side.all)) == marbles("-a-b")
expect canceled("-a-b", "--#", each(Side.all)) == marbles("-a#")

test "in the column of a cancellation, the upper row goes first" {
  expect canceled("--a", "--x", :above) == marbles("--a\n  |")
  expect canceled("--a", "--x", :below) == marbles("--|")
  expect canceled("--#", "--x", :above) == marbles("--#")
  expect canceled("--#", "--x", :below) == marbles("--|")
}

expect merge(marbles("a-c|"), marbles("-b---d|")) == marbles("abc--d|")
expect merge(marbles("a|"), marbles("--b")) == marbles("a-b")
expect merge(marbles("a--c|"), marbles("-b#")) == marbles("ab#")
expect merge(marbles("---#"), marbles("-#")) == marbles("-#")

test "merged stacks keep the upper row's events first, and take no extra time" {
  expect merge(marbles("zd\ny"), marbles("b-e\na")) == marbles("zde\ny\nb\na")
}

test "a failure stops the events below it in its column, and not those above" {
  expect merge(marbles("-#"), marbles("-a")) == marbles("-#")
  expect merge(marbles("-a"), marbles("-#")) == marbles("-a\n #")
}

expect timeout(marbles("-----a|"), 3) == marbles("---#")
expect timeout(marbles("--a--b-----c|"), 3) == marbles("--a--b--#")
expect timeout(marbles("--a-|"), 3) == marbles("--a-|")
expect timeout(marbles("-#"), 3) == marbles("-#")
expect timeout(marbles("-a"), 3) == marbles("-a--#")
expect timeout(marbles("ab"), 0) == marbles("a\n#")

test "what comes exactly on the deadline is in time" {
  expect timeout(marbles("---a--|"), 3) == marbles("---a--|")
  expect timeout(marbles("----a"), 3) == marbles("---#")
}

expect debounce(marbles("-a-b------c----|"), 3) == marbles("------b------c-|")
expect debounce(marbles("-a"), 3) == marbles("----a")
expect debounce(marbles("ac\nb"), 0) == marbles("bc")

test "an event just as the quiet runs out starts it again" {
  expect debounce(marbles("a--b"), 3) == marbles("------b")
  expect debounce(marbles("a---b"), 3) == marbles("---a---b")
}

test "a completion releases the waiting event, and a failure drops it" {
  expect debounce(marbles("a-|"), 3) == marbles("--a\n  |")
  expect debounce(marbles("a--#"), 3) == marbles("---#")
  expect debounce(marbles("a---#"), 3) == marbles("---a#")
}
