import ./helpers { marbles }

test "an operation belongs to the row below it" {
  diagram = parse("""
    // A slow network
    clicks  -a-b|  // two at once
             c

    >  delay  clicks by 2
    sent    ---a-b|--
    """)

  step = Step {
    line: 5,
    words: ["delay", "clicks", "by", "2"],
    operation: :delay(source: 0, wait: 2),
  }

  expect diagram.rows == [
    Row { name: "clicks", step: none, drawn: marbles("-a-b|\n c") },
    Row { name: "sent", step, drawn: marbles("---a-b|") },
  ]
  expect diagram.width == 9
}

test "indenting, Windows line ends and a byte order mark change nothing" {
  plain = parse("a  x-\n   y\n> delay a by 1\nb  -x\n")
  expect parse("    a  x-\n       y\n    > delay a by 1\n    b  -x") == plain
  expect parse("\u{feff}a  x-\r\n   y\r\n> delay a by 1\r\nb  -x\r\n") == plain
}

test "columns are counted in characters and not in bytes" {
  expect parse("reçu  -é-x\n         y\npaid  -").rows[0].drawn == marbles("-é-x\n   y")
}

fn refusal(text: Str) -> Text {
  _ = parse(text) catch e { return "{e.line}: {e.message}" }
  "accepted"
}

expect refusal("a  -x\nb   -x")
  == "2: the dashed line begins in column 5, but the first row's is in column 4"

expect refusal("a  -x\na  -y") == "2: another row is already named 'a'"
expect refusal("a\t-x") == "1: a tab has no fixed width, so line the rows up with spaces"

expect refusal(each("a", "--x-|", "--x  -", "a:  -x"))
  .starts_with("1: expected a name and a dashed")

expect refusal("a  -x\n> delay a by 1\n   --x") == "3: a row needs a name before its dashes"
expect refusal("a  -x\n> delay b by 1\nb  --x") == "2: no row above is named 'b'"
expect refusal("a  -|\n\n    x") == "3: at moment 1, 'x' comes after the stream has ended"

test "an operation without a row is refused, and not skipped" {
  expect refusal("a  -x\n> delay a by 1\n" + each("", "> delay a by 2\nb  ---x"))
    == "2: the operation needs its expected row below it"
}

test "a stack that slipped to the left isn't taken for a row" {
  expect refusal("pay  a-b\n   c d")
    == "2: the name begins in column 4, but the first row's is in column 1"
}
