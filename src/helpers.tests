import ./operation { Operation, RowIndex }
import ./parser
import ./problem { Problem }
import ./stream { Stream }
import ./timeline { Strip }

// Reads a dashed line, with any stacked lines after newlines.
pub fn marbles(drawing: Str) -> Stream {
  var strips = List<Strip>()
  for index, line in drawing.lines() {
    strips.push(Strip { line: index + 1, cells: line.char_list() })
  }

  timeline.read(strips)
}

// What a drawing shows of a stream, which leaves out what cancels its events.
pub fn as_drawn(source: Stream) -> Stream {
  marbles(timeline.draw(source, source.last_moment() + 1).join("\n"))
}

// Reads an operation on line 7, below rows that are named a, b and c.
pub fn operation_from(text: Str) -> Operation {
  names: Map<Text, RowIndex> = Map.of_pairs([("a", 0), ("b", 1), ("c", 2)])
  parser.parse(text.words().map(word => copy word), names, [none, none, none], 7)
}

// The line and the reason with which an attempt is refused, or else "accepted".
pub fn refusal<T>(attempt: fn() -> T fails Problem) -> Text {
  _ = attempt() catch e { return "{e.line else panic("it has no line")}: {e.message}" }
  "accepted"
}
