import ./helpers { as_drawn, marbles, operation_from, refusal }
import ./stream { Event }

// Runs an operation on rows that are named a, b and c, from the top. It stands on line 7.
fn run(text: Str, drawings: [Str]) -> Stream {
  operation_from(text).apply(drawings.map(drawing => marbles(drawing)), 7)
}

expect run("delay b by 2", ["x", "y|"]) == marbles("--y|")
expect run("debounce b for 2", ["x|", "yz"]) == marbles("---z")
expect run("timeout b after 2", ["x|", "---y"]) == marbles("--#")

test "a wait may reach the last moment that can be counted, and no further" {
  text = each("delay a by", "debounce a for", "timeout a after") + " 9223372036854775806"
  expect refusal(() => run(text, ["-x"])) == "accepted"
  expect refusal(() => run(text, [each("--x", "--|")]))
    == "7: the wait would go past moment 9223372036854775807"
}

test "the rows' positions decide a tie with a cancellation" {
  expect as_drawn(run("cancel a on b", ["-r", "-x"])) == marbles("-r\n |")
  expect run("cancel b on a", ["-x", "-r"]) == marbles("-|")
}

test "a merge follows the order of the rows, and not of its names" {
  names = each("a b c", "c b a", "b c a")
  expect run("merge {names}", ["x|", "y--|", "z-|"]) == marbles("x--|\ny\nz")
  expect run("merge {names}", ["-x", "-#", "-z"]) == marbles("-x\n #")
}

test "the rows' positions decide a tie between a reply and the next request" {
  expect run("latest a with b", ["x-y", "--x"]) == marbles("---")
  expect run("latest b with a", ["--x", "x-y"]) == marbles("--x")
}

expect refusal(() => run("latest a with b", ["x-x", "---x"]))
  == "7: two requests are marked 'x', so a reply could answer either"

test "either clause of a send may be left out" {
  rows = ["p-q-r-s", "-----p", "-x"]
  expect as_drawn(run("send a with b", rows)) == marbles("p-----s")
  expect as_drawn(run("send a with b within 2", rows)) == marbles("p---r")
  expect as_drawn(run("send a with b unless c", rows)) == marbles("p-q")
  expect as_drawn(run("send a with b within 2 unless c", rows)) == marbles("p-q---s")
}

test "a send refuses the waits that a delay of its clicks does" {
  text = "send a with b within 9223372036854775806"
  expect refusal(() => run(text, ["-x", "-----|"])) == "accepted"
  expect refusal(() => run(text, [each("--x", "x-|"), "x"]))
    == "7: the wait would go past moment 9223372036854775807"
}

expect run("send a with b", ["xx", "---x"]) == marbles("x")

expect refusal(() => run("send a with b within 1", ["x-x", "---x"]))
  == "7: the reply 'x' at moment 3 could answer a retry or be the late one to a canceled click, "
    + "so give the retry a mark of its own, "
    + "and give the order's later clicks that mark too"

test "whoever follows the advice for a retry has the order paid, and never charged again" {
  text = "send a with b within {each(0..3)}"
  for number in 0..256 {
    clicks = List.filled_by(8, at => if ((number >> at) & 1) == 1 { 'x' } else { '-' })
    for reply_at in 0..8 {
      advice = refusal(() => run(text, [Text.from_chars(clicks), "-".repeat(reply_at) + "x"]))
      if advice == "accepted" { continue }

      tries = run(text, [Text.from_chars(clicks), "-"]).events.map(event => event.at)
      retry = tries.last_where(at => at <= reply_at) else panic("a reply needs a payment")
      var redrawn = copy clicks
      for at in retry..(if advice.contains("later clicks") { 8 } else { retry + 1 }) {
        if clicks[at] == 'x' { redrawn[at] = 'y' }
      }

      charges = run(text, [Text.from_chars(redrawn), "-".repeat(reply_at) + "y"])
      expect charges.events.last() == Event { at: retry, mark: 'y' }
    }
  }
}
