// Draws a diagram again, with each computed row beneath the expected one.
import unicode
import ./check { Difference }
import ./diagram { Diagram }
import ./stream { Stream }
import ./timeline

// How far the picture may grow past the longest drawn row. Later differences are only listed, since
// a long wait would otherwise be drawn as millions of dashes.
const max_extra_moments = 40

const ruler_label = "(moment)"
const computed_label = "(computed)"
const differs_label = "(differs)"

type Picture { label_width: Size, moments: Size, text: Text = "" }

// `computed` has a stream for each of the diagram's rows.
pub fn draw(source: Diagram, computed: [Stream]) -> Text {
  require computed.size == source.rows.size

  // Every difference gets its line, even past the picture's edge.
  claim every i, row in source.rows {
    if row.step is not none and check.differences(row.drawn, computed[i]) returns differences {
      lists(result, differences)
    }
  }

  var picture = Picture.sized_for(source, computed)
  picture.add_lines(ruler_label, [ruler(picture.moments)])
  for index, row in source.rows {
    if row.step is some(step) {
      picture.text.add("\n> {step.words.join(" ")}\n")
      picture.add_stream(row.name, row.drawn)
      picture.add_stream(computed_label, computed[index])
      picture.add_differences(check.differences(row.drawn, computed[index]))
    } else {
      if index > 0 and source.rows[index - 1].step is not none { picture.text.add("\n") }
      picture.add_stream(row.name, row.drawn)
    }
  }

  picture.text
}

fn Picture.sized_for(source: Diagram, computed: [Stream]) -> Picture {
  var label_width: Size = computed_label.size, last_moment = source.width - 1
  for row in source.rows { label_width = max(label_width, row.name.char_count()) }
  for each_stream in computed { last_moment = max(last_moment, each_stream.last_moment()) }

  Picture { label_width, moments: min(last_moment, source.width - 1 + max_extra_moments) + 1 }
}

fn Picture.add_stream(edit self, label: Str, source: Stream) {
  @add_lines(label, timeline.draw(source, @moments))
}

fn Picture.add_lines(edit self, label: Str, lines: [Text]) {
  claim @text.starts_with(old @text)

  for index, line in lines {
    margin = unicode.pad_end(if index == 0 { label } else { "" }, @label_width)
    @text.add("{margin}  {line}\n")
  }
}

fn Picture.add_differences(edit self, differences: [Difference]) {
  claim @text.starts_with(old @text) and lists(@text, differences)

  if differences.is_empty() { return }

  var pointers = ""
  for difference in differences {
    // Whatever is past the picture's edge shares one pointer, under the "...".
    at = min(difference.at, @moments)
    if at >= pointers.size { pointers.add(" ".repeat(at - pointers.size) + "^") }
  }

  @add_lines(differs_label, [pointers])
  for i, difference in differences {
    invariant @text.starts_with(old @text) and lists(@text, differences[..i])

    @text.add(line_for(difference))
  }
}

spec fn lists(text: [u8], differences: [Difference]) -> Bool {
  every difference in differences {
    if line_for(difference) returns line { text.contains(line) }
  }
}

fn line_for(difference: Difference) -> Text {
  Difference { at, expected, computed } = difference
  "  moment {at}: expected {describe(expected)}, computed {describe(computed)}\n"
}

fn describe(symbols: [Char]) -> Text {
  if symbols.is_empty() { "nothing" } else { symbols.map(symbol => "{symbol}").join(" then ") }
}

// Numbers every fifth moment that has room for it.
fn ruler(moments: Size) -> Text {
  var numbers = "0"
  for at in 5..moments by 5 {
    if at > numbers.size { numbers.add(" ".repeat(at - numbers.size) + "{at}") }
  }

  numbers
}
