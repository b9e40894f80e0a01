// Computes a diagram's rows, and compares them with the ones that were drawn.
import ./diagram { Diagram }
import ./stream { Instant, Stream }

// Returns what each row really emits. An operation reads the computed rows above it and not the
// expected ones, so an event that's drawn by mistake can't get into a later result.
pub fn compute(source: Diagram) -> List<Stream> {
  var computed = List<Stream>()
  for row in source.rows {
    computed.push(
      if row.step is some(step) { step.operation.apply(computed, step.line) } else { row.drawn }
    )
  }

  computed
}

// The number of rows that aren't drawn as they were computed.
pub fn count_wrong_rows(source: Diagram, computed: [Stream]) -> Size {
  require computed.size == source.rows.size
  claim (result == 0) == every i, row in source.rows { row.drawn == computed[i] }

  var count: Size = 0
  for i, row in source.rows {
    if row.drawn != computed[i] { count += 1 }
  }

  count
}

pub data Difference { at: Instant, expected: List<Char> = [], computed: List<Char> = [] }

// The moments at which two streams differ, earliest first. The order within a stack counts.
pub fn differences(expected: Stream, computed: Stream) -> List<Difference> {
  var moments = Map<Instant, Difference>()
  for stack in expected.stacks() {
    moments[stack.at] = Difference { at: stack.at, expected: stack.symbols }
  }

  for stack in computed.stacks() {
    moments.get_or_insert(stack.at, Difference { at: stack.at }).computed = stack.symbols
  }

  moments.values()
    .filter(moment => moment.expected != moment.computed)
    .sorted_by(moment => moment.at)
}
