// Which words ask for which operation, stated apart from the parser for the claims.
import ./operation { Operation, Send, is_from_the_top }

// Whether these words ask for this operation. `names` has the rows above it, from the top, and
// `sends` has the `send` that each is the result of, if any.
pub spec fn is_written_as(asked: Operation, words: [Text], names: [Text], sends: [Send?]) -> Bool {
  match (asked, words) {
    (:delay(source, wait), ["delay", name, "by", number])
      | (:debounce(source, wait), ["debounce", name, "for", number])
      | (:timeout(source, wait), ["timeout", name, "after", number]) =>
        names.get(source) == name and number.parse_digits(10) == wait
    (:cancel(first, second), ["cancel", first_name, "on", second_name])
      | (:latest(first, second), ["latest", first_name, "with", second_name]) =>
        names.get(first) == first_name and names.get(second) == second_name and first != second
    (:merge(sources), ["merge", _, _, ..]) => is_from_the_top(sources)
      and sources.size == words.size - 1
      and (every source in sources {
        any name in words[1..] { names.get(source) == name }
      })
      and (every name in words[1..] {
        any source in sources { names.get(source) == name }
      })
    (:send(send, :sent), ["send", clicks, "with", replies, ..]) => names.get(send.clicks) == clicks
      and names.get(send.replies) == replies
      and has_clauses(send, words[4..], names)
      and send.row == names.size
      and send.names_different_rows()
    (:send(send, :ignored), ["ignored", name])
      | (:send(send, :answered), ["answered", name])
      | (:send(send, :expired), ["expired", name])
      | (:send(send, :abandoned), ["abandoned", name]) => any row in 0..sends.size {
        names.get(row) == name and sends[row] == send
      }
    else => false
  }
}

spec fn has_clauses(send: Send, clauses: [Text], names: [Text]) -> Bool {
  match (send.wait, send.trigger, clauses) {
    (none, none, []) => true
    (some(wait), none, ["within", number]) => number.parse_digits(10) == wait
    (none, some(trigger), ["unless", name]) => names.get(trigger) == name
    (some(wait), some(trigger), ["within", number, "unless", name]) =>
      number.parse_digits(10) == wait and names.get(trigger) == name
    else => false
  }
}
