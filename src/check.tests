import ./helpers { marbles }
import ./model { Sketch, columns_of, sketch_moments }

test "a wrong expectation doesn't reach the next operation" {
  source = diagram.parse("""
    a  x|
    > delay a by 1
    b  -y|
    > delay b by 1
    c  --x|
    """)

  computed = compute(source)
  expect computed == [marbles("x|"), marbles("-x|"), marbles("--x|")]
  expect count_wrong_rows(source, computed) == 1
}

// The last row of a diagram in which Back is pressed between a request and its reply.
fn shown_after_back(first: Str, second: Str) -> Stream {
  inputs = """
    pay    -a-------
    back   ----x----
    reply  ------a--
    """

  compute(diagram.parse("{inputs}\n> {first}\nlive   -\n> {second}\nshown  -"))[4]
}

test "canceling a row of requests stops the reply to one that's already sent" {
  expect shown_after_back("cancel pay on back", "latest live with reply") == marbles("-")
}

test "Back cancels a request whose row has ended, and not a retry that's merged in" {
  source = diagram.parse("""
    pay    -a|
    back   ----x
    retry  -------b
    reply  --a--a--b
    > cancel pay on back
    live   -a|
    > merge live retry
    sent   -a-----b
    > latest sent with reply
    shown  --a-----b
    """)

  expect count_wrong_rows(source, compute(source)) == 0
}

test "canceling the replies stops a late one, before latest or after it" {
  expect shown_after_back("latest pay with reply", "cancel live on back") == marbles("----|")
  expect shown_after_back("cancel reply on back", "latest pay with live") == marbles("-")
}

test "a send's timer is above its row, so a payment that expires at once is late as a reply" {
  source = diagram.parse("""
    clicks   -a
    early    a-
    > send clicks with early within 0
    charges  -a
    > merge early charges
    all      aa
    > send all with charges
    wire     a-
    """)

  expect compute(source) fails _
}

fn differing(expected: Str, computed: Str) -> List<Int> {
  differences(marbles(expected), marbles(computed)).map(difference => difference.at)
}

expect differing("-a--", "-a") == []
expect differing("--a-b", "-a--b") == [1, 2]
expect differing("-a|", "-a#") == [2]
expect differing("-a--", "-a-|") == [3]
expect differing("-a\n b", "-b\n a") == [1]
expect differing("-a\n a", "-a") == [1]

expect differences(marbles("a\n|"), marbles("-b"))
  == [Difference { at: 0, expected: ['a', '|'] }, Difference { at: 1, computed: ['b'] }]

test "the differences are exactly the columns that aren't drawn alike" (
  one: Sketch,
  other: Sketch,
) {
  expected = columns_of(one)
  computed = columns_of(other)
  rows = diagram.parse(model.write_row(0, expected) + model.write_row(1, computed)).rows

  var unlike = List<Difference>()
  for at in 0..sketch_moments {
    if expected[at] != computed[at] {
      unlike.push(Difference {
        at,
        expected: expected[at].char_list(),
        computed: computed[at].char_list(),
      })
    }
  }

  expect differences(rows[0].drawn, rows[1].drawn) == unlike
}
