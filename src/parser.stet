// Reads an operation from the words on its line.
import ./grammar
import ./operation { Operation, RowIndex, Send }
import ./problem { Problem }
import ./rules { Wait }

table Verb  | usage: Str {
  delay     | "delay ROW by N"
  debounce  | "debounce ROW for N"
  timeout   | "timeout ROW after N"
  cancel    | "cancel ROW on ROW"
  latest    | "latest REQUESTS with REPLIES"
  merge     | "merge ROW ROW ..."
  send      | "send CLICKS with REPLIES [within N] [unless TRIGGER]"
  ignored   | "ignored ROW"
  answered  | "answered ROW"
  expired   | "expired ROW"
  abandoned | "abandoned ROW"
}

// Whether each name leads to its own position in the Map.
pub spec fn is_numbered(rows: Map<Text, RowIndex>) -> Bool {
  every i, entry in rows.entry_list() { entry.value == i }
}

// Reads the words after a ">". `above` has the rows that they may name, and `sends` has an
// item for each.
pub fn parse(words: [Text], above: Map<Text, RowIndex>, sends: [Send?], line: Int) -> Operation {
  proved require is_numbered(above)
  claim if succeeds { grammar.is_written_as(result, words, above.keys(), sends) }

  match words {
    ["delay", source, "by", wait] => :delay(find_row(source, above, line), parse_wait(wait, line))
    ["debounce", source, "for", wait] =>
      :debounce(find_row(source, above, line), parse_wait(wait, line))
    ["timeout", source, "after", wait] =>
      :timeout(find_row(source, above, line), parse_wait(wait, line))
    ["cancel", source, "on", trigger] => {
      rows = find_rows([source, trigger], above, line)
      :cancel(rows[0], rows[1])
    }
    ["latest", requests, "with", replies] => {
      rows = find_rows([requests, replies], above, line)
      :latest(rows[0], rows[1])
    }
    ["merge", _, _, ..] => :merge(find_rows(words[1..], above, line).sorted())
    ["send", clicks, "with", replies] => parse_send([clicks, replies], none, above, line)
    ["send", clicks, "with", replies, "within", wait] =>
      parse_send([clicks, replies], parse_wait(wait, line), above, line)
    ["send", clicks, "with", replies, "unless", trigger] =>
      parse_send([clicks, replies, trigger], none, above, line)
    ["send", clicks, "with", replies, "within", wait, "unless", trigger] =>
      parse_send([clicks, replies, trigger], parse_wait(wait, line), above, line)
    ["ignored", name] => :send(find_send(name, above, sends, line), :ignored)
    ["answered", name] => :send(find_send(name, above, sends, line), :answered)
    ["expired", name] => :send(find_send(name, above, sends, line), :expired)
    ["abandoned", name] => :send(find_send(name, above, sends, line), :abandoned)
    else => fail Problem { line, message: usage(words.first() else "") }
  }
}

fn parse_send(names: [Text], wait: Wait?, above: Map<Text, RowIndex>, line: Int) -> Operation {
  proved require is_numbered(above)

  rows = find_rows(names, above, line)
  send = Send { clicks: rows[0], replies: rows[1], wait, trigger: rows.get(2), row: above.size }
  :send(send, :sent)
}

fn find_send(name: Str, above: Map<Text, RowIndex>, sends: [Send?], line: Int) -> Send {
  proved require is_numbered(above)

  sends[find_row(name, above, line)]
    else fail Problem { line, message: "'{name}' isn't the result of a send" }
}

fn usage(word: Str) -> Text {
  if Verb.from_name(word) is some(verb) { return "expected '> {verb.usage}'" }
  "expected an operation, which is one of: {Verb.all.map(verb => verb.name).join(", ")}"
}

fn find_row(name: Str, above: Map<Text, RowIndex>, line: Int) -> RowIndex {
  proved require is_numbered(above)
  claim succeeds == above.has(name)
  claim if succeeds { above.keys().get(result) == name }

  above.get(name) else fail Problem { line, message: "no row above is named '{name}'" }
}

// A row is neither above nor below itself, so its events would have no order if it came twice.
fn find_rows(names: [Text], above: Map<Text, RowIndex>, line: Int) -> List<RowIndex> {
  proved require is_numbered(above)
  claim if succeeds {
    result.size == names.size and every i, row in result { above.keys().get(row) == names[i] }
  }

  claim if succeeds {
    every j in 0..result.size {
      every i in 0..j { result[i] != result[j] }
    }
  }

  var rows = Set<RowIndex>()
  for i, name in names {
    invariant rows.size == i and every k, row in rows.keys() { above.keys().get(row) == names[k] }

    row = find_row(name, above, line)
    if rows.has(row) {
      fail Problem { line, message: "the operation names '{name}' twice" }
    }

    rows.add(row)
  }

  rows.keys()
}

fn parse_wait(word: Str, line: Int) -> Wait {
  word.parse_digits(10) else fail Problem {
    line,
    message: "'{word}' isn't a number of moments from 0 to {Int.max_value()}",
  }
}
