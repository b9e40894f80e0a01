// How the claims follow an operation from its line of text to its row.
part of diagram

spec fn steps_of(rows: [Row]) -> [Step] { rows.flat_map(row => as_list(row.step)) }

spec fn as_list(step: Step?) -> [Step] {
  if step is some(found) { [found] } else { [] }
}

// All the steps that have been read, including those that have no finished row yet.
spec fn Reader.steps(self) -> [Step] {
  steps_of(@rows) + as_list(@open_row?.step) + as_list(@waiting_step)
}

spec fn is_blank_or_kept(text: Str, line: Int, steps: [Step]) -> Bool {
  (content, _comment) = text.cut_text("//")
  content.is_blank() or is_kept(content.trim_end(), line, steps)
}

// Whether the line's operation, if it has one, is among the steps.
spec fn is_kept(content: Str, line: Int, steps: [Step]) -> Bool {
  rest = content.trim_start().strip_prefix(">") else return true
  any step in steps { step.line == line and step.words == rest.word_list() }
}

// An operation on the result of a `send` reads that `send`'s rows, which are higher still.
proof fn step_fits(rows: [Row], i: Size) {
  require has_steps_as_written(rows) and i < rows.size
  claim if rows[i].step is some(step) { step.operation.fits_below(i) }
  decreases i

  if rows[i].step?.operation is some(:send(send, stage)) and stage is not :sent {
    prove every k in 0..i {
      if rows[k].step is some(step) { step.operation.fits_below(k) }
    } by {
      step_fits(rows, k)
    }
  }
}
