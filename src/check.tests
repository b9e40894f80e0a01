import random
import ./helpers { as_drawn, marbles }
import ./model { Action, Columns, News, Run, Short, Sketch, columns_of, sketch_moments }

test "a wrong expectation doesn't reach the next operation" {
  source = diagram.parse("""
    a  x|
    > delay a by 1
    b  -y|
    > delay b by 1
    c  --x|
    """)

  computed = compute(source)
  expect computed == [marbles("x|"), marbles("-x|"), marbles("--x|")]
  expect count_wrong_rows(source, computed) == 1
}

// The last row of a diagram in which Back is pressed between a request and its reply.
fn shown_after_back(first: Str, second: Str) -> Stream {
  inputs = """
    pay    -a-------
    back   ----x----
    reply  ------a--
    """

  compute(diagram.parse("{inputs}\n> {first}\nlive   -\n> {second}\nshown  -"))[4]
}

test "canceling a row of requests stops the reply to one that's already sent" {
  expect shown_after_back("cancel pay on back", "latest live with reply") == marbles("-")
}

test "Back cancels a request whose row has ended, and not a retry that's merged in" {
  source = diagram.parse("""
    pay    -a|
    back   ----x
    retry  -------b
    reply  --a--a--b
    > cancel pay on back
    live   -a|
    > merge live retry
    sent   -a-----b
    > latest sent with reply
    shown  --a-----b
    """)

  expect count_wrong_rows(source, compute(source)) == 0
}

test "canceling the replies stops a late one, before latest or after it" {
  expect shown_after_back("latest pay with reply", "cancel live on back") == marbles("----|")
  expect shown_after_back("cancel reply on back", "latest pay with live") == marbles("-")
}

fn differing(expected: Str, computed: Str) -> List<Int> {
  differences(marbles(expected), marbles(computed)).map(difference => difference.at)
}

expect differing("-a--", "-a") == []
expect differing("--a-b", "-a--b") == [1, 2]
expect differing("-a|", "-a#") == [2]
expect differing("-a--", "-a-|") == [3]
expect differing("-a\n b", "-b\n a") == [1]
expect differing("-a\n a", "-a") == [1]

expect differences(marbles("a\n|"), marbles("-b"))
  == [Difference { at: 0, expected: ['a', '|'] }, Difference { at: 1, computed: ['b'] }]

// Every row that has up to two symbols in its first three moments.
fn small_rows(moments: Int) -> List<Columns> {
  blank: Columns = List.filled(moments, "")
  var rows: List<Columns> = [blank]
  for first_at in 0..3 {
    for first in ["a", "b", "|", "#"] {
      var row = copy blank
      row[first_at].add(first)
      rows.push(row)
      if first is "|" | "#" { continue }

      for second_at in first_at..3 {
        for second in [if first == "a" { "b" } else { "a" }, "|", "#"] {
          var longer = copy row
          longer[second_at].add(second)
          rows.push(longer)
        }
      }
    }
  }

  rows
}

// Draws the inputs and the model's result for each action, and has the program check that diagram.
fn expect_agreement(inputs: [Columns], actions: [Action]) {
  Run { rows, in_doubt } = model.run(inputs, actions)
  var text = ""
  for position, row in inputs { text.add(model.write_row(position, row)) }
  for index, action in actions {
    position = inputs.size + index
    line = text.count("\n") + 1
    text.add(model.write_action(action) + model.write_row(position, rows[position]))
    if in_doubt.has(position)
        or (action is :latest(requests, _) and repeats_a_mark(rows[requests])) {
      _ = compute(diagram.parse(text)) catch e {
        expect e.line == line
        return
      }

      panic("line {line} should be refused in\n{text}")
    }
  }

  source = diagram.parse(text)
  computed = compute(source)
  expect computed.map(row => as_drawn(row)) == source.rows.map(row => row.drawn)
  expect count_wrong_rows(source, computed) == 0
}

fn repeats_a_mark(row: Columns) -> Bool {
  symbols = row.join("").char_list()
  Set.of(symbols).size < symbols.size
}

test "every operation agrees with the model on every pair of small rows" {
  rows = small_rows(6)
  for upper in rows {
    for wait in 0..=3 {
      expect_agreement([upper], [:delay(0, wait), :debounce(0, wait), :timeout(0, wait)])
    }

    for lower in rows {
      expect_agreement(
        [upper, lower],
        [:merge([1, 0]), :cancel(0, 1), :cancel(1, 0), :latest(0, 1), :latest(1, 0)],
      )
    }
  }
}

test "a row of replies can cancel its own requests, and only its first is in time" {
  rows = small_rows(6)
  for upper in rows {
    for lower in rows {
      expect_agreement([upper, lower], [:cancel(0, 1), :latest(2, 1), :cancel(1, 0), :latest(4, 0)])
    }
  }
}

fn lone_event(at: Int, mark: Str) -> Columns {
  List.filled_by(8, moment => if moment == at { copy mark } else { "" })
}

test "a request stays canceled on any way from cancel to latest, and no other is canceled" {
  (pay, back, reply) = each((0, 1, 2), (0, 2, 1), (1, 0, 2), (1, 2, 0), (2, 0, 1), (2, 1, 0))

  // Row 3 has another event, and row 4 is the canceled row.
  ways: [List<Action>] = [
    [],
    [:delay(4, 1)],
    [:debounce(4, 1)],
    [:timeout(4, 3)],
    [:merge([3, 4])],
    [:cancel(4, 3)],
    [:latest(4, 3)],
    [:latest(3, 4)],
    [:cancel(3, 4)],
    [:merge([3, 4]), :debounce(5, 1)],
  ]

  for way in ways {
    actions = [Action.cancel(pay, back)] + way + [Action.latest(4 + way.size, reply)]
    for back_at in 0..4 {
      for reply_at in 0..5 {
        for other_at in 0..4 {
          for (other_mark, reply_mark) in [("a", "a"), ("b", "a"), ("b", "b")] {
            var inputs = List.filled(4, lone_event(other_at, other_mark))
            inputs[pay] = lone_event(1, "a")
            inputs[back] = lone_event(back_at, "x")
            inputs[reply] = lone_event(reply_at, reply_mark)
            expect_agreement(inputs, actions)
          }
        }
      }
    }
  }
}

// A `send` whose result is at this position, and the four operations on it.
fn with_outcomes(send: Action, row: Int) -> List<Action> {
  [send] + News.all.map(news => Action.follow(news, row))
}

test "a send agrees with the model on every pair of small rows" {
  wait: Short? = each(none, 0, 1, 2)
  (clicks, replies) = each((0, 1), (1, 0))
  rows = small_rows(6)
  for upper in rows {
    for lower in rows {
      expect_agreement([upper, lower], with_outcomes(:send(clicks, replies, wait, none), 2))
    }
  }
}

// The row that has nothing, a, b or a stack of two a's in each of its first four moments.
fn row_of_orders(number: Int) -> Columns {
  List.filled_by(7, at => if at < 4 {
    copy ["", "a", "b", "aa"][number / 4.pow(at) % 4]
  } else {
    ""
  })
}

test "a send agrees with the model on every short row of repeated clicks" {
  wait: Short? = each(none, 0, 1)
  (clicks, replies) = each((0, 1), (1, 0))
  for number in 0..256 {
    for first_at in 0..5 {
      for second_at in first_at..5 {
        var inputs = List.filled(2, row_of_orders(number))
        inputs[replies] = row_of_orders(0)
        inputs[replies][first_at].add("a")
        inputs[replies][second_at].add(if (first_at + second_at) % 2 == 0 { "b" } else { "a" })
        expect_agreement(inputs, with_outcomes(:send(clicks, replies, wait, none), 2))
      }
    }
  }
}

// A row whose events are crowded into its first moments, so that there are many ties.
fn crowded_row(edit rng: random.Rng, repeats_marks: Bool) -> Columns {
  var row: Columns = List.filled(24, ""), marks: List<Char> = ['a', 'b', 'c'], at = 0
  if rng.below(3) == 0 { rng.shuffle(edit marks) }
  for i in 0..(if repeats_marks { rng.below(7) } else { 3 }) {
    at += rng.below(3)
    row[at].push_char(marks[if repeats_marks { rng.below(3) } else { i }])
  }

  row[at + rng.below(3)].add(["", "", "|", "|", "#"][rng.below(5)])
  row
}

// `rows` has what's computed so far. It mostly follows the latest results, as a real checkout
// would. `repeats_marks` allows requests that use a mark twice, though not for `latest`.
fn next_actions(edit rng: random.Rng, rows: [Columns], repeats_marks: Bool) -> List<Action> {
  var others = List.filled_by(rows.size, row => row)
  rng.shuffle(edit others)
  requests = others.filter(row => repeats_marks or not repeats_a_mark(rows[row]))
  one = requests.first_items(2).max() else panic("an input has no repeated mark")
  others.retain(row => row != one)
  if rng.below(2) == 0 { others.sort_by(row => row >= 4) }

  wait: Short = rng.below(3)
  match rng.below(10) {
    0 => [:delay(one, wait)]
    1 => [:debounce(one, wait)]
    2 => [:merge([one, others[0]])]
    3 | 4 => [:cancel(one, others[0])]
    5 | 6 if not repeats_a_mark(rows[one]) => [:latest(one, others[0])]
    else => {
      deadline = if rng.below(3) > 0 { some(wait) } else { none }
      trigger = if rng.below(2) > 0 { some(others[1]) } else { none }
      with_outcomes(:send(one, others[0], deadline, trigger), rows.size)
    }
  }
}

test "sends agree with the model among other operations, on crowded rows" {
  repeats_marks = each(false, true)
  var rng = random.new(each(0..8))
  for _ in 0..250 {
    var inputs = [false, false, true, true].map(repeats => crowded_row(edit rng, repeats))
    rng.shuffle(edit inputs)

    var actions = List<Action>()
    for _ in 0..4 {
      actions.extend(next_actions(edit rng, model.run(inputs, actions).rows, repeats_marks))
    }

    expect_agreement(inputs, actions)
  }
}

test "a payment stays canceled on any way to a latest or a send, and an answered one isn't" {
  (pay, back, reply) = each((0, 1, 2), (0, 2, 1), (1, 0, 2), (1, 2, 0), (2, 0, 1), (2, 1, 0))

  // Row 3 has the payments, and row 4 is the replies again, below the deadline.
  ways: [List<Action>] = [
    [:timeout(3, 3)],
    [:delay(3, 1)],
    [:debounce(3, 1)],
    [:cancel(3, back)],
    [:latest(pay, 3)],
    [:send(3, back, none, none)],
    [:follow(:answered, 3)],
    [:follow(:expired, 3)],
    [:follow(:abandoned, 3)],
  ]

  for way in ways {
    for replies in [reply, back, 4] {
      actions = [Action.send(pay, reply, 2, back), Action.delay(reply, 0)]
        + way
        + [Action.latest(5, replies)]
        + with_outcomes(:send(5, replies, none, none), 7)

      for back_at in 0..5 {
        for reply_at in 0..5 {
          var inputs = List.filled(3, lone_event(1, "a"))
          inputs[back] = lone_event(back_at, "aa")
          inputs[back][0].add("x")
          inputs[reply] = lone_event(reply_at, "a")
          inputs[reply][6].add("a")
          expect_agreement(inputs, actions)
        }
      }
    }
  }
}

test "a canceled click and a fresh one with its mark agree with the model when they're merged" {
  // Row 4 has the first click, which is canceled by Back or is a payment that expires.
  first: Action = each(:cancel(0, 1), :send(0, 3, 1, none))
  actions =
    [first, :delay(4, each(0, 2)), :merge([2, 5])] + with_outcomes(:send(6, 3, none, none), 7)

  for back_at in 0..5 {
    for fresh_at in 0..6 {
      for reply_at in 0..7 {
        inputs = [
          lone_event(1, "a"),
          lone_event(back_at, "x"),
          lone_event(fresh_at, "a"),
          lone_event(reply_at, "a"),
        ]

        expect_agreement(inputs, actions)
      }
    }
  }
}

// The ways in which two requests marked a can meet, or stay apart. Rows 0 and 1 have one each, row
// 2 has Back and row 3 is silent. The last result of each has the requests that go on.
const meetings: [List<Action>] = [
  [:cancel(0, 2), :merge([1, 5])],
  [:send(0, 3, 1, none), :merge([1, 5])],
  [:merge([0, 1]), :send(5, 3, 1, none)],
  [:merge([0, 1]), :send(5, 3, none, 2)],
  [:merge([0, 1]), :send(5, 3, 3, 2), :follow(:ignored, 6)],
  [:merge([0, 1]), :send(5, 3, 1, none), :delay(1, 0)],
  // Doubt isn't catching: the second request only meets one that's in doubt.
  [:delay(0, 1), :merge([0, 5]), :send(6, 3, 1, none), :follow(:ignored, 7), :merge([1, 8])],
]

// What may happen to the requests in `row`, which is the last so far.
fn ways_on(row: Int) -> List<List<Action>> {
  calm = Action.debounce(row, 3)
  [
    [:delay(row, 1)],
    [calm],
    [calm, :delay(row + 1, 1), :timeout(row + 2, 3)],
    [calm, :cancel(row + 1, 4)],
    [calm, :latest(row + 1, 4)],
    [:latest(0, row), :debounce(row + 1, 3)],
    [:send(0, row, none, none), :follow(:answered, row + 1)],
    [:send(row, 3, 0, none), :debounce(row + 1, 3)],
    [:send(row, 3, none, none), :follow(:ignored, row + 1)],
    [calm, :send(row + 1, 4, none, none), :follow(:answered, row + 2)],
  ]
}

test "a request stays in doubt on any way to a latest or a send, and no other is in doubt" {
  meeting = meetings[each(0..meetings.size)]
  is_sent = each(false, true)
  for way in ways_on(4 + meeting.size) {
    row = 4 + meeting.size + way.size
    last: Action = if is_sent { :send(row, row + 1, none, none) } else { :latest(row, row + 1) }
    for (first_at, second_at) in [(0, 0), (0, 1), (0, 3), (1, 0), (3, 0)] {
      for back_at in [1, 4, 7] {
        for reply_at in 2..8 {
          inputs = [
            (first_at, "a"),
            (second_at, "a"),
            (back_at, "x"),
            (0, ""),
            (reply_at, "a"),
          ].map(((at, mark)) => lone_event(at, mark) + List.filled(6, ""))

          expect_agreement(inputs, meeting + way + [Action.delay(4, 1), last])
        }
      }
    }
  }
}

test "a reply in the column of a met request's cancellation follows the usual order" {
  (back, reply) = each((2, 3), (3, 2), (2, 2))
  last: Action = each(:latest(6, reply), :send(6, reply, none, none))
  for stack in ["a", "aa", "xa", "ax"] {
    var inputs = [lone_event(0, "a"), lone_event(1, "a"), lone_event(3, "x"), lone_event(3, "x")]
    inputs[reply] = lone_event(3, stack)
    expect_agreement(inputs, [:cancel(0, back), :merge([1, 4]), :debounce(5, 1), last])
  }
}

test "a send's timer is above its row, so a payment that expires at once is late as a reply" {
  source = diagram.parse("""
    clicks   -a
    early    a-
    > send clicks with early within 0
    charges  -a
    > merge early charges
    all      aa
    > send all with charges
    wire     a-
    """)

  expect compute(source) fails _
}

test "a send's own rows agree with the model as replies and as triggers" {
  // Row 3 has the payments. A request from row 1 meets one of them, or is canceled by it.
  first = Action.send(0, 2, each(0, 1), none)
  ways: [List<Action>] = [
    [:merge([1, 3]), :timeout(4, 3)],
    [:delay(1, 0), :cancel(4, 3)],
    [:cancel(1, 3), :merge([1, 4])],
  ]

  for way in ways {
    for last in [Action.latest(5, 3), Action.send(5, 3, none, none)] {
      for number in 0..256 {
        for other_at in 0..3 {
          inputs = [row_of_orders(number) + [""], lone_event(other_at, "a"), lone_event(0, "")]
          expect_agreement(inputs, [first] + way + [last])
        }
      }
    }
  }
}

type Plan = List<(Action, u8, u8)> where it.size <= 5

test "chains of operations agree with the model" (sketches: [Sketch; 3], plan: Plan) {
  var actions = List<Action>()
  for (kind, pick, offset) in plan {
    // The generated action gives the kind and the wait, and these are two different rows above it.
    rows = sketches.size + actions.size
    one = Int(pick) % rows
    other = (one + 1 + Int(offset) % (rows - 1)) % rows
    actions.push(match kind {
      :delay(_, wait) => :delay(one, wait)
      :debounce(_, wait) => :debounce(one, wait)
      :timeout(_, wait) => :timeout(one, wait)
      :cancel(_, _) => :cancel(one, other)
      :latest(_, _) => :latest(one, other)
      :merge(_) => :merge(Set.of([one, other, rows - 1]).keys())
      :send(_, _, wait, trigger) => {
        third = [0, 1, 2].first_where(row => row != one and row != other)
        :send(one, other, wait, if trigger is none { none } else { third })
      }
      :follow(news, _) => if actions.find_last_where(action => action is :send(_, _, _, _))
          is some(index) {
        :follow(news, sketches.size + index)
      } else {
        :send(one, other, none, none)
      }
    })
  }

  expect_agreement(sketches.map(sketch => columns_of(sketch)), actions)
}

test "the differences are exactly the columns that aren't drawn alike" (
  one: Sketch,
  other: Sketch,
) {
  expected = columns_of(one)
  computed = columns_of(other)
  rows = diagram.parse(model.write_row(0, expected) + model.write_row(1, computed)).rows

  var unlike = List<Difference>()
  for at in 0..sketch_moments {
    if expected[at] != computed[at] {
      unlike.push(Difference {
        at,
        expected: expected[at].char_list(),
        computed: computed[at].char_list(),
      })
    }
  }

  expect differences(rows[0].drawn, rows[1].drawn) == unlike
}
