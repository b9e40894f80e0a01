import ./helpers { as_drawn, marbles }

expect delay(marbles("a-b|"), 2) == marbles("--a-b|")
expect delay(marbles("a#"), 3) == marbles("---a#")
expect delay(marbles("a-b"), 0) == marbles("a-b")

test "a delayed stack stays at one moment" {
  expect delay(marbles("ac\nb|"), 1) == marbles("-ac\n b|")
}

// The source is drawn at one of these levels, and the trigger between them.
const above = 1
const below = 3

fn canceled(source: Str, trigger: Str, level: Level) -> Stream {
  (passing, canceling) = (marbles(source), marbles(trigger))
  as_drawn(cancel(Input { level, stream: passing }, Input { level: 2, stream: canceling }))
}

expect canceled("-a---b|", "---x-x", each(above, below)) == marbles("-a-|")
expect canceled("-a#", "---x", each(above, below)) == marbles("-a#")
expect canceled("-a-b", each("--", "--|"), each(above, below)) == marbles("-a-b")
expect canceled("-a-b", "--#", each(above, below)) == marbles("-a#")

test "in the column of a cancellation, the upper row goes first" {
  expect canceled("--a", "--x", above) == marbles("--a\n  |")
  expect canceled("--a", "--x", below) == marbles("--|")
  expect canceled("--#", "--x", above) == marbles("--#")
  expect canceled("--#", "--x", below) == marbles("--|")
}

fn merged(upper: Str, lower: Str) -> Stream { merge_all([marbles(upper), marbles(lower)]) }

expect merged("a-c|", "-b---d|") == marbles("abc--d|")
expect merged("a|", "--b") == marbles("a-b")
expect merged("a--c|", "-b#") == marbles("ab#")
expect merged("---#", "-#") == marbles("-#")

test "merged stacks keep the upper row's events first, and take no extra time" {
  expect merged("zd\ny", "b-e\na") == marbles("zde\ny\nb\na")
}

test "a failure stops the events below it in its column, and not those above" {
  expect merged("-#", "-a") == marbles("-#")
  expect merged("-a", "-#") == marbles("-a\n #")
}

fn timed_out(drawing: Str, wait: Wait) -> Stream {
  source = marbles(drawing)
  timeout(Input { level: 1, stream: source }, wait, timer: 2)
}

expect timed_out("-----a|", 3) == marbles("---#")
expect timed_out("--a--b-----c|", 3) == marbles("--a--b--#")
expect timed_out("--a-|", 3) == marbles("--a-|")
expect timed_out("-#", 3) == marbles("-#")
expect timed_out("-a", 3) == marbles("-a--#")
expect timed_out("ab", 0) == marbles("a\n#")

test "what comes exactly on the deadline is in time" {
  expect timed_out("---a--|", 3) == marbles("---a--|")
  expect timed_out("----a", 3) == marbles("---#")
}

fn debounced(drawing: Str, wait: Wait) -> Stream {
  source = marbles(drawing)
  debounce(Input { level: 1, stream: source }, wait, timer: 2)
}

expect debounced("-a-b------c----|", 3) == marbles("------b------c-|")
expect debounced("-a", 3) == marbles("----a")
expect debounced("ac\nb", 0) == marbles("bc")

test "an event just as the quiet runs out starts it again" {
  expect debounced("a--b", 3) == marbles("------b")
  expect debounced("a---b", 3) == marbles("---a---b")
}

test "a completion releases the waiting event, and a failure drops it" {
  expect debounced("a-|", 3) == marbles("--a\n  |")
  expect debounced("a--#", 3) == marbles("---#")
  expect debounced("a---#", 3) == marbles("---a#")
}
