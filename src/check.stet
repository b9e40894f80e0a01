// Computes a diagram's rows, and compares them with the ones that were drawn.
part proofs/check

import ./diagram { Diagram, Row }
import ./operation { Operation }
import ./payments
import ./rules
import ./stream { Instant, Stream, are_drawn_alike }

// Returns what each row really emits. An operation reads the computed rows above it and not the
// expected ones, so an event that's drawn by mistake can't get into a later result.
pub fn compute(source: Diagram) -> List<Stream> {
  claim if succeeds { is_computed(result, source.rows) }
  claim if fails { is_refused(source.rows) }

  var computed = List<Stream>()
  for i, row in source.rows {
    invariant is_computed(computed, source.rows[..i])

    computed.push(
      if row.step is some(step) { step.operation.apply(computed, step.line) } else { row.drawn }
    )
  }

  computed
}

// Each input is as it was drawn, and each result is what its operation emits from the rows above.
pub spec fn is_computed(computed: [Stream], rows: [Row]) -> Bool {
  computed.size == rows.size and every i, row in rows {
    match row.step {
      some(step) => step.operation.emits(computed[i], computed[..i])
        and not step.operation.is_refused(computed[..i])
      none => computed[i] == row.drawn
    }
  }
}

// Whether some operation has to refuse what's computed above it.
pub spec fn is_refused(rows: [Row]) -> Bool {
  any above: List<Stream> {
    rows.get(above.size)?.step is some(step)
      and is_computed(above, rows[..above.size])
      and step.operation.is_refused(above)
  }
}

// Whether each row is drawn just as the rules compute it.
pub spec fn is_drawn_right(rows: [Row]) -> Bool {
  any computed: List<Stream> { is_computed(computed, rows) and is_drawn_as(computed, rows) }
}

pub spec fn is_drawn_as(computed: [Stream], rows: [Row]) -> Bool {
  computed.size == rows.size and every i, row in rows { are_drawn_alike(row.drawn, computed[i]) }
}

// The first input that no operation reads, which may be the expected row of a forgotten one.
pub fn find_unread_row(source: Diagram) -> Size? {
  claim if result is some(i) {
    i < source.rows.size and not is_checked_or_read(source.rows, i)
  }

  claim every i in 0..(result else source.rows.size) { is_checked_or_read(source.rows, i) }

  var inputs = Set<Size>()
  for i, row in source.rows {
    invariant every input: Size { inputs.has(input) == is_read_by(source.rows[..i], input) }

    if row.step is some(step) { inputs.extend(step.operation.rows_read()) }
  }

  for i, row in source.rows {
    if row.step is none and not inputs.has(i) { return i }
  }

  none
}

pub spec fn is_checked_or_read(rows: [Row], i: Int) -> Bool {
  rows.get(i)?.step is not none or is_read_by(rows, i)
}

spec fn is_read_by(rows: [Row], i: Int) -> Bool {
  any row in rows {
    row.step is some(step) and any input in step.operation.inputs() { input == i }
  }
}

// The number of rows that aren't drawn as they were computed.
pub fn count_wrong_rows(source: Diagram, computed: [Stream]) -> Size {
  require computed.size == source.rows.size
  claim (result == 0) == is_drawn_as(computed, source.rows)

  var count: Size = 0
  for i, row in source.rows {
    if not row.drawn.looks_like(computed[i]) { count += 1 }
  }

  count
}

pub data Difference { at: Instant, expected: List<Char> = [], computed: List<Char> = [] }

// The moments at which two streams differ, earliest first. The order within a stack counts.
pub fn differences(expected: Stream, computed: Stream) -> List<Difference> {
  claim every at: Int {
    (any difference in result { difference.at == at })
      == (expected.symbols_at(at) != computed.symbols_at(at))
  }

  claim every difference in result {
    difference.expected == expected.symbols_at(difference.at)
      and difference.computed == computed.symbols_at(difference.at)
  }

  claim every j in 0..result.size {
    every i in 0..j { result[i].at < result[j].at }
  }

  claim result.is_empty() == are_drawn_alike(expected, computed)

  moments = side_by_side(expected, computed).values()
  moments.filter(moment => moment.expected != moment.computed).sorted_by(moment => moment.at)
}

// What each stream has, at every moment at which either has something.
fn side_by_side(expected: Stream, computed: Stream) -> Map<Instant, Difference> {
  claim every at, moment in result {
    moment.at == at
      and moment.expected == expected.symbols_at(at)
      and moment.computed == computed.symbols_at(at)
  }

  claim every at: Instant {
    result.has(at) or (expected.symbols_at(at).size == 0 and computed.symbols_at(at).size == 0)
  }

  var moments = Map<Instant, Difference>()
  expected_stacks = expected.stacks()
  for i, stack in expected_stacks {
    invariant every at, moment in moments {
      moment.at == at and moment.expected == expected.symbols_at(at) and moment.computed.size == 0
    }

    invariant every k in 0..i { moments.has(expected_stacks[k].at) }

    moments[stack.at] = Difference { at: stack.at, expected: stack.symbols }
  }

  computed_stacks = computed.stacks()
  for i, stack in computed_stacks {
    invariant every at, moment in moments {
      moment.at == at
        and moment.expected == expected.symbols_at(at)
        and (moment.computed.size == 0 or moment.computed == computed.symbols_at(at))
    }

    invariant every at: Instant { moments.has(at) or expected.symbols_at(at).size == 0 }
    invariant every k in 0..i {
      moments.get(computed_stacks[k].at) is some(moment) and moment.computed.size > 0
    }

    moments.get_or_insert(stack.at, Difference { at: stack.at }).computed = stack.symbols
  }

  moments
}
