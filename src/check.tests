import ./helpers { marbles }

test "a wrong expectation doesn't reach the next operation" {
  source = diagram.parse("""
    a  x|
    > delay a by 1
    b  -y|
    > delay b by 1
    c  --x|
    """)

  computed = compute(source)
  expect computed == [marbles("x|"), marbles("-x|"), marbles("--x|")]
  expect count_wrong_rows(source, computed) == 1
}

fn differing(expected: Str, computed: Str) -> List<Int> {
  differences(marbles(expected), marbles(computed)).map(difference => difference.at)
}

expect differing("-a--", "-a") == []
expect differing("--a-b", "-a--b") == [1, 2]
expect differing("-a|", "-a#") == [2]
expect differing("-a--", "-a-|") == [3]
expect differing("-a\n b", "-b\n a") == [1]
expect differing("-a\n a", "-a") == [1]

expect differences(marbles("a\n|"), marbles("-b"))
  == [Difference { at: 0, expected: ['a', '|'] }, Difference { at: 1, computed: ['b'] }]
