import ./stream { Stream }
import ./timeline { Strip }

// Reads a dashed line, with any stacked lines after newlines.
pub fn marbles(drawing: Str) -> Stream {
  var strips = List<Strip>()
  for index, line in drawing.lines() {
    strips.push(Strip { line: index + 1, cells: line.char_list() })
  }

  timeline.read(strips)
}
