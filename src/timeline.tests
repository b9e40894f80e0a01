import ./helpers { marbles, refusal }
import ./stream { End, Event }

test "each character is one moment" {
  row = marbles("-a--é7|--")
  expect row.events
    == [Event { at: 1, mark: 'a' }, Event { at: 4, mark: 'é' }, Event { at: 5, mark: '7' }]
  expect row.end == End { at: 6, how: :completed }
}

test "a stack is read from top to bottom, and doesn't move what follows it" {
  row = marbles("-cd\n a#\n b")
  expect row.events.map(event => (event.at, "{event.mark}"))
    == [(1, "c"), (1, "a"), (1, "b"), (2, "d")]
  expect row.end == End { at: 2, how: :failed }
}

expect refusal(() => marbles("-|-a")) == "1: at moment 3, 'a' comes after the stream has ended"
expect refusal(() => marbles("-#\n a")) == "2: at moment 1, 'a' comes after the stream has ended"
expect refusal(() => marbles("-a-b\n |")) == "1: at moment 3, 'b' comes after the stream has ended"
expect refusal(() => marbles("-|#")) == "1: at moment 2, '#' comes after the stream has ended"
expect refusal(() => marbles("-a-\n  b")) == "2: at moment 2, 'b' is stacked under nothing"
expect refusal(() => marbles("-a\n    b")) == "2: at moment 4, 'b' is stacked under nothing"
expect refusal(() => marbles("ab\nc\n d")) == "3: at moment 1, 'd' is stacked under nothing"
expect refusal(() => marbles("-a -")) == "1: at moment 2, the dashed line has a gap"

expect refusal(() => marbles("-a\n-b"))
  .starts_with("2: at moment 0, a line of stacked events has spaces")

expect refusal(() => marbles("-(ab)")).starts_with("1: at moment 1, brackets would take up moments")
expect refusal(() => marbles("-*")).starts_with("1: at moment 1, '*' isn't a mark")
expect refusal(() => marbles("-\t")).starts_with("1: at moment 1, U+0009 isn't a mark")
expect refusal(() => marbles("-買")).starts_with("1: at moment 1, U+8CB7 isn't a mark")
expect refusal(() => marbles("e\u{301}")).starts_with("1: at moment 1, U+0301 isn't a mark")

// it has no width
expect refusal(() => marbles("-\u{1161}")).starts_with("1: at moment 1, U+1161 isn't a mark")

// The characters in one of Unicode's general categories.
fn chars_in(category: Str) -> List<Char> {
  var chars = List<Char>()
  for range in (unicode.category_ranges(category) else panic("it's a category")).chunks(2) {
    for code in range[0]..=range[1] {
      chars.push(Char.of(u32(code)) else panic("it's not a surrogate"))
    }
  }

  chars
}

test "the marks are just 0 to 9 and the narrow uppercase and lowercase letters" {
  letters = (chars_in("Lu") + chars_in("Ll")).filter(c => unicode.char_width(c) == 1)
  marks = Set.of(letters + "0123456789".char_list())
  for c in chars_in(each("L", "M", "N", "P", "S", "Z", "Cc", "Cf")) {
    if marks.has(c) {
      expect marbles("-{c}\n {c}").events == [Event { at: 1, mark: c }, Event { at: 1, mark: c }]
    } else if Int(c) > 127 {
      reason = "at moment 1, U+{Int(c).hex(4).upper_ascii()} isn't a mark"
      expect refusal(() => marbles("-{c}")).starts_with("1: {reason}")
      expect refusal(() => marbles("-a\n {c}")).starts_with("2: {reason}")
    }
  }
}

expect draw(marbles("-a"), 4) == ["-a--"]
expect draw(marbles("-a|---"), 6) == ["-a|"]
expect draw(marbles("a-b\nc |\nd"), 6) == ["a-b", "c |", "d"]
expect draw(marbles("-a--b|"), 4) == ["-a--..."]
expect draw(marbles("-a--|"), 4) == ["-a--..."]

type Gap = Int where 0 <= it <= 2

test "a stream that's drawn reads back the same" (steps: [(Gap, Bool)], end: (Gap, Ending)?) {
  var original = Stream()
  for (gap, is_a) in steps {
    original.add(original.last_moment() + gap, if is_a { 'a' } else { 'b' })
  }

  if end is some((gap, how)) { original.add(original.last_moment() + gap, how.symbol) }

  expect marbles(draw(original, original.last_moment() + 1).join("\n")) == original
}
