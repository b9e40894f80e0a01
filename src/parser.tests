import ./helpers { operation_from, refusal }

expect refusal(() => operation_from("delay a 2")) == "7: expected '> delay ROW by N'"
expect refusal(() => operation_from("delay z by 2")) == "7: no row above is named 'z'"

expect refusal(() => operation_from(each("", "pause a")))
  .starts_with("7: expected an operation, which is one of: delay")

test "a wait is a whole number that isn't negative" {
  wait = each("-1", "+1", "1.5", "2s", "9223372036854775808")
  expect refusal(() => operation_from("delay a by {wait}"))
    == "7: '{wait}' isn't a number of moments from 0 to 9223372036854775807"
}

expect refusal(() => operation_from("cancel a on a")) == "7: the operation names 'a' twice"

expect refusal(() => operation_from("merge a")) == "7: expected '> merge ROW ROW ...'"

expect refusal(() => operation_from(each("merge a b a", "merge a b c a", "merge b a a c")))
  == "7: the operation names 'a' twice"

test "a send's clauses are whole, and in their order" {
  text = each(
    "send a",
    "send a on b",
    "send a with b within",
    "send a with b unless",
    "send a with b unless c within 2",
    "send a with b within 1 within 2",
    "send a with b within 1 unless c c",
  )

  expect refusal(() => operation_from(text))
    == "7: expected '> send CLICKS with REPLIES [within N] [unless TRIGGER]'"
}

expect refusal(
  () => operation_from(
    each("send a with a", "send a with b unless a", "send b with a within 1 unless a")
  )
) == "7: the operation names 'a' twice"

expect refusal(() => operation_from("send a with b within -1"))
  .starts_with("7: '-1' isn't a number of moments")

test "an outcome is asked of one row, which is the result of a send" {
  verb = each("ignored", "answered", "expired", "abandoned")
  expect refusal(() => operation_from("{verb} a")) == "7: 'a' isn't the result of a send"
  expect refusal(() => operation_from("{verb} z")) == "7: no row above is named 'z'"
  expect refusal(() => operation_from(verb + each("", " a b"))) == "7: expected '> {verb} ROW'"
}

expect refusal(() => operation_from("sent a")).starts_with("7: expected an operation")
