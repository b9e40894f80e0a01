import ./model { Columns, Short, Sketch, columns_of, sketch_moments }

fn report_on(text: Str) -> Text {
  source = diagram.parse(text)
  draw(source, check.compute(source)).trim_end()
}

test "the computed row goes beneath the expected one, with a pointer at each difference" {
  expect report_on("""
    réponses_tardives  -a-b|
                        c
    > delay réponses_tardives by 2
    shown              ---c--b|
                          a
    """)
    == """
      (moment)           0    5
      réponses_tardives  -a-b|
                          c

      > delay réponses_tardives by 2
      shown              ---c--b|
                            a
      (computed)         ---a-b|
                            c
      (differs)             ^ ^^^
        moment 3: expected c then a, computed a then c
        moment 5: expected nothing, computed b
        moment 6: expected b, computed |
        moment 7: expected |, computed nothing
      """
}

test "the picture grows to show an event that's past the drawing" {
  expect report_on("a  -x\n> delay a by 3\nb  --") == """
    (moment)    0
    a           -x---

    > delay a by 3
    b           -----
    (computed)  ----x
    (differs)       ^
      moment 4: expected nothing, computed x
    """
}

test "what's far past the drawing is listed, and not drawn" {
  expect report_on("a  x|\n> delay a by 9223372036854775806\nb  |") == """
    (moment)    0    5    10   15   20   25   30   35   40
    a           x|

    > delay a by 9223372036854775806
    b           |
    (computed)  ------------------------------------------...
    (differs)   ^                                         ^
      moment 0: expected |, computed nothing
      moment 9223372036854775806: expected nothing, computed x
      moment 9223372036854775807: expected nothing, computed |
    """
}

test "an input is set apart from the result above it" {
  expect report_on("a  x\n> delay a by 0\nb  x\nc  y").ends_with("(computed)  x\n\nc           y")
}

expect ruler(10_021)[9995..] == "9995 10000     10010     10020"

const sound_diagram = "a  -x-y|\n    z\nb  --x-#\n> latest a with b\nc  -\n> delay c by 2\nd  -"

test "a damaged diagram is drawn or is refused with one of its lines" (edits: [(u8, Char?)]) {
  var cells = sound_diagram.char_list()
  for (place, inserted) in edits.first_items(4) {
    at = Int(place) % cells.size
    if inserted is some(c) { cells.insert(at, c) } else { _ = cells.remove(at) }
  }

  text = Text.from_chars(cells)
  _ = report_on(text) catch e {
    expect e.line is some(line) and 1 <= line <= text.lines().size
    return
  }
}

// Reads the row that has this label out of a report, along with the lines that are stacked under
// it.
fn columns_in(report: Str, label: Str) -> Columns {
  var columns: Columns = List.filled(sketch_moments, ""), is_inside = false
  for line in report.lines() {
    margin = line.first_bytes("(computed)  ".size)
    if not margin.is_blank() { is_inside = margin.trim() == label }
    if not is_inside { continue }

    for at, cell in line[margin.size..].char_list() {
      if cell is not '-' | ' ' { columns[at].push_char(cell) }
    }
  }

  columns
}

fn in_words(column: Str) -> Text {
  if column == "" { "nothing" } else { column.char_list().map(c => "{c}").join(" then ") }
}

test "a report shows each row as it is, and points at just the columns that differ" (
  input: Sketch,
  guess: Sketch,
  wait: Short,
) {
  source = columns_of(input)
  expected = columns_of(guess)
  computed = model.run([source], [:delay(0, wait)]).rows[1]
  report = report_on(
    model.write_row(0, source) + model.write_action(:delay(0, wait)) + model.write_row(1, expected)
  )

  expect columns_in(report, "r0") == source
  expect columns_in(report, "r1") == expected
  expect columns_in(report, "(computed)") == computed

  var pointers: Columns = List.filled(sketch_moments, ""), listed = List<Text>()
  for at in 0..sketch_moments {
    if expected[at] == computed[at] { continue }
    pointers[at] = "^"
    listed.push(
      "  moment {at}: expected {in_words(expected[at])}, computed {in_words(computed[at])}"
    )
  }

  expect columns_in(report, "(differs)") == pointers
  expect report.lines().filter(line => line.starts_with("  moment")).join("\n") == listed.join("\n")
}
