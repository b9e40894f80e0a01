// Rows and actions for the comparison with the model.
import random
import ./model { Action, Columns, News, Short }

// Every row that has up to two symbols in its first three moments.
pub fn small_rows(moments: Int) -> List<Columns> {
  blank: Columns = List.filled(moments, "")
  var rows: List<Columns> = [blank]
  for first_at in 0..3 {
    for first in ["a", "b", "|", "#"] {
      var row = copy blank
      row[first_at].add(first)
      rows.push(row)
      if first is "|" | "#" { continue }

      for second_at in first_at..3 {
        for second in [if first == "a" { "b" } else { "a" }, "|", "#"] {
          var longer = copy row
          longer[second_at].add(second)
          rows.push(longer)
        }
      }
    }
  }

  rows
}

pub fn lone_event(at: Int, mark: Str) -> Columns {
  List.filled_by(8, moment => if moment == at { copy mark } else { "" })
}

// The row that has nothing, a, b or a stack of two a's in each of its first four moments.
pub fn row_of_orders(number: Int) -> Columns {
  List.filled_by(7, at => if at < 4 {
    copy ["", "a", "b", "aa"][number / 4.pow(at) % 4]
  } else {
    ""
  })
}

// A row whose events are crowded into its first moments, so that there are many ties.
pub fn crowded_row(edit rng: random.Rng, repeats_marks: Bool) -> Columns {
  var row: Columns = List.filled(24, ""), marks: List<Char> = ['a', 'b', 'c'], at = 0
  if rng.below(3) == 0 { rng.shuffle(edit marks) }
  for i in 0..(if repeats_marks { rng.below(7) } else { 3 }) {
    at += rng.below(3)
    row[at].push_char(marks[if repeats_marks { rng.below(3) } else { i }])
  }

  row[at + rng.below(3)].add(["", "", "|", "|", "#"][rng.below(5)])
  row
}

pub fn repeats_a_mark(row: Columns) -> Bool {
  symbols = row.join("").char_list()
  Set.of(symbols).size < symbols.size
}

// Reads actions that name their rows, as in "live = cancel pay on back". `inputs` has the inputs'
// names from the top. A name that's given again stands for the newer row from there on.
pub fn actions_of(inputs: Str, lines: [Text]) -> List<Action> {
  var rows = Map<Text, Int>(), actions = List<Action>()
  for name in inputs.words() { rows[name] = rows.size }
  for line in lines {
    words = line.words().list()
    [name, "=", ..] = words else panic("a line begins with its result's name")
    actions.push(action_of(words[2..], rows))
    rows[name] = inputs.words().count() + actions.size - 1
  }

  actions
}

fn action_of(words: [Str], rows: Map<Text, Int>) -> Action {
  match words {
    ["delay", source, "by", wait] => :delay(row_of(source, rows), wait_of(wait))
    ["debounce", source, "for", wait] => :debounce(row_of(source, rows), wait_of(wait))
    ["timeout", source, "after", wait] => :timeout(row_of(source, rows), wait_of(wait))
    ["cancel", source, "on", trigger] => :cancel(row_of(source, rows), row_of(trigger, rows))
    ["latest", requests, "with", replies] => :latest(row_of(requests, rows), row_of(replies, rows))
    ["merge", ..] => :merge(words[1..].map(name => row_of(name, rows)))
    ["send", clicks, "with", replies, ..] => :send(
      row_of(clicks, rows),
      row_of(replies, rows),
      words.find("within").map(at => wait_of(words[at + 1])),
      words.find("unless").map(at => row_of(words[at + 1], rows)),
    )
    [verb, send] if News.from_name(verb) is some(news) => :follow(news, row_of(send, rows))
    else => panic("it's an operation")
  }
}

fn row_of(name: Str, rows: Map<Text, Int>) -> Int { rows.get(name) else panic("it's a row above") }

fn wait_of(word: Str) -> Short { word.to_int() else panic("it's a number") }

// The lines for a `send` and for the four operations on it.
pub fn sent_with_outcomes(send: Str) -> List<Text> {
  ["sent = {send}"] + News.all.map(news => "{news.name} = {news.name} sent")
}

// A `send` whose result is at this position, and the four operations on it.
fn with_outcomes(send: Action, row: Int) -> List<Action> {
  [send] + News.all.map(news => Action.follow(news, row))
}

// `rows` has what's computed so far. It mostly follows the latest results, as a real checkout
// would. `repeats_marks` allows requests that use a mark twice, though not for `latest`.
pub fn next_actions(edit rng: random.Rng, rows: [Columns], repeats_marks: Bool) -> List<Action> {
  var others = List.filled_by(rows.size, row => row)
  rng.shuffle(edit others)
  requests = others.filter(row => repeats_marks or not repeats_a_mark(rows[row]))
  one = requests.first_items(2).max() else panic("an input has no repeated mark")
  others.retain(row => row != one)
  if rng.below(2) == 0 { others.sort_by(row => row >= 4) }

  wait: Short = rng.below(3)
  match rng.below(10) {
    0 => [:delay(one, wait)]
    1 => [:debounce(one, wait)]
    2 => [:merge([one, others[0]])]
    3 | 4 => [:cancel(one, others[0])]
    5 | 6 if not repeats_a_mark(rows[one]) => [:latest(one, others[0])]
    else => {
      deadline = if rng.below(3) > 0 { some(wait) } else { none }
      trigger = if rng.below(2) > 0 { some(others[1]) } else { none }
      with_outcomes(:send(one, others[0], deadline, trigger), rows.size)
    }
  }
}

pub type Plan = List<(Action, u8, u8)> where it.size <= 5

// The actions that a generated plan stands for, below this many inputs.
pub fn planned_actions(plan: Plan, inputs: Int) -> List<Action> {
  var actions = List<Action>()
  for (kind, pick, offset) in plan {
    // The generated action gives the kind and the wait, and these are two different rows above it.
    rows = inputs + actions.size
    one = Int(pick) % rows
    other = (one + 1 + Int(offset) % (rows - 1)) % rows
    actions.push(match kind {
      :delay(_, wait) => :delay(one, wait)
      :debounce(_, wait) => :debounce(one, wait)
      :timeout(_, wait) => :timeout(one, wait)
      :cancel(_, _) => :cancel(one, other)
      :latest(_, _) => :latest(one, other)
      :merge(_) => :merge(Set.of([one, other, rows - 1]).keys())
      :send(_, _, wait, trigger) => {
        third = [0, 1, 2].first_where(row => row != one and row != other)
        :send(one, other, wait, if trigger is none { none } else { third })
      }
      :follow(news, _) => if actions.find_last_where(action => action is :send(_, _, _, _))
          is some(index) {
        :follow(news, inputs + index)
      } else {
        :send(one, other, none, none)
      }
    })
  }

  actions
}
