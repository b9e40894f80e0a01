// Compares whole diagrams with the model in src/model.tests.
import random
import ./check { compute, count_wrong_rows }
import ./diagram
import ./generators {
  Plan, crowded_row, lone_event, next_actions, planned_actions, repeats_a_mark, row_of_orders,
  small_rows, with_outcomes,
}
import ./helpers { as_drawn }
import ./model { Action, Columns, Run, Short, Sketch, columns_of }

// Draws the inputs and the model's result for each action, and has the program check that diagram.
fn expect_agreement(inputs: [Columns], actions: [Action]) {
  Run { rows, in_doubt } = model.run(inputs, actions)
  var text = ""
  for position, row in inputs { text.add(model.write_row(position, row)) }
  for index, action in actions {
    position = inputs.size + index
    line = text.count("\n") + 1
    text.add(model.write_action(action) + model.write_row(position, rows[position]))
    if in_doubt.has(position)
        or (action is :latest(requests, _) and repeats_a_mark(rows[requests])) {
      _ = compute(diagram.parse(text)) catch e {
        expect e.line == line
        return
      }

      panic("line {line} should be refused in\n{text}")
    }
  }

  source = diagram.parse(text)
  computed = compute(source)
  expect computed.map(row => as_drawn(row)) == source.rows.map(row => row.drawn)
  expect count_wrong_rows(source, computed) == 0
}

test "every operation agrees with the model on every pair of small rows" {
  rows = small_rows(6)
  for upper in rows {
    for wait in 0..=3 {
      expect_agreement([upper], [:delay(0, wait), :debounce(0, wait), :timeout(0, wait)])
    }

    for lower in rows {
      expect_agreement(
        [upper, lower],
        [:merge([1, 0]), :cancel(0, 1), :cancel(1, 0), :latest(0, 1), :latest(1, 0)],
      )
    }
  }
}

test "a row of replies can cancel its own requests, and only its first is in time" {
  rows = small_rows(6)
  for upper in rows {
    for lower in rows {
      expect_agreement([upper, lower], [:cancel(0, 1), :latest(2, 1), :cancel(1, 0), :latest(4, 0)])
    }
  }
}

test "a request stays canceled on any way from cancel to latest, and no other is canceled" {
  (pay, back, reply) = each((0, 1, 2), (0, 2, 1), (1, 0, 2), (1, 2, 0), (2, 0, 1), (2, 1, 0))

  // Row 3 has another event, and row 4 is the canceled row.
  ways: [List<Action>] = [
    [],
    [:delay(4, 1)],
    [:debounce(4, 1)],
    [:timeout(4, 3)],
    [:merge([3, 4])],
    [:cancel(4, 3)],
    [:latest(4, 3)],
    [:latest(3, 4)],
    [:cancel(3, 4)],
    [:merge([3, 4]), :debounce(5, 1)],
  ]

  for way in ways {
    actions = [Action.cancel(pay, back)] + way + [Action.latest(4 + way.size, reply)]
    for back_at in 0..4 {
      for reply_at in 0..5 {
        for other_at in 0..4 {
          for (other_mark, reply_mark) in [("a", "a"), ("b", "a"), ("b", "b")] {
            var inputs = List.filled(4, lone_event(other_at, other_mark))
            inputs[pay] = lone_event(1, "a")
            inputs[back] = lone_event(back_at, "x")
            inputs[reply] = lone_event(reply_at, reply_mark)
            expect_agreement(inputs, actions)
          }
        }
      }
    }
  }
}

test "a send agrees with the model on every pair of small rows" {
  wait: Short? = each(none, 0, 1, 2)
  (clicks, replies) = each((0, 1), (1, 0))
  rows = small_rows(6)
  for upper in rows {
    for lower in rows {
      expect_agreement([upper, lower], with_outcomes(:send(clicks, replies, wait, none), 2))
    }
  }
}

test "a send agrees with the model on every short row of repeated clicks" {
  wait: Short? = each(none, 0, 1)
  (clicks, replies) = each((0, 1), (1, 0))
  for number in 0..256 {
    for first_at in 0..5 {
      for second_at in first_at..5 {
        var inputs = List.filled(2, row_of_orders(number))
        inputs[replies] = row_of_orders(0)
        inputs[replies][first_at].add("a")
        inputs[replies][second_at].add(if (first_at + second_at) % 2 == 0 { "b" } else { "a" })
        expect_agreement(inputs, with_outcomes(:send(clicks, replies, wait, none), 2))
      }
    }
  }
}

test "sends agree with the model among other operations, on crowded rows" {
  repeats_marks = each(false, true)
  var rng = random.new(each(0..8))
  for _ in 0..250 {
    var inputs = [false, false, true, true].map(repeats => crowded_row(edit rng, repeats))
    rng.shuffle(edit inputs)

    var actions = List<Action>()
    for _ in 0..4 {
      actions.extend(next_actions(edit rng, model.run(inputs, actions).rows, repeats_marks))
    }

    expect_agreement(inputs, actions)
  }
}

test "a payment stays canceled on any way to a latest or a send, and an answered one isn't" {
  (pay, back, reply) = each((0, 1, 2), (0, 2, 1), (1, 0, 2), (1, 2, 0), (2, 0, 1), (2, 1, 0))

  // Row 3 has the payments, and row 4 is the replies again, below the deadline.
  ways: [List<Action>] = [
    [:timeout(3, 3)],
    [:delay(3, 1)],
    [:debounce(3, 1)],
    [:cancel(3, back)],
    [:latest(pay, 3)],
    [:send(3, back, none, none)],
    [:follow(:answered, 3)],
    [:follow(:expired, 3)],
    [:follow(:abandoned, 3)],
  ]

  for way in ways {
    for replies in [reply, back, 4] {
      actions = [Action.send(pay, reply, 2, back), Action.delay(reply, 0)]
        + way
        + [Action.latest(5, replies)]
        + with_outcomes(:send(5, replies, none, none), 7)

      for back_at in 0..5 {
        for reply_at in 0..5 {
          var inputs = List.filled(3, lone_event(1, "a"))
          inputs[back] = lone_event(back_at, "aa")
          inputs[back][0].add("x")
          inputs[reply] = lone_event(reply_at, "a")
          inputs[reply][6].add("a")
          expect_agreement(inputs, actions)
        }
      }
    }
  }
}

test "a canceled click and a fresh one with its mark agree with the model when they're merged" {
  // Row 4 has the first click, which is canceled by Back or is a payment that expires.
  first: Action = each(:cancel(0, 1), :send(0, 3, 1, none))
  actions =
    [first, :delay(4, each(0, 2)), :merge([2, 5])] + with_outcomes(:send(6, 3, none, none), 7)

  for back_at in 0..5 {
    for fresh_at in 0..6 {
      for reply_at in 0..7 {
        inputs = [
          lone_event(1, "a"),
          lone_event(back_at, "x"),
          lone_event(fresh_at, "a"),
          lone_event(reply_at, "a"),
        ]

        expect_agreement(inputs, actions)
      }
    }
  }
}

// The ways in which two requests marked a can meet, or stay apart. Rows 0 and 1 have one each, row
// 2 has Back and row 3 is silent. The last result of each has the requests that go on.
const meetings: [List<Action>] = [
  [:cancel(0, 2), :merge([1, 5])],
  [:send(0, 3, 1, none), :merge([1, 5])],
  [:merge([0, 1]), :send(5, 3, 1, none)],
  [:merge([0, 1]), :send(5, 3, none, 2)],
  [:merge([0, 1]), :send(5, 3, 3, 2), :follow(:ignored, 6)],
  [:merge([0, 1]), :send(5, 3, 1, none), :delay(1, 0)],
  // Doubt isn't catching: the second request only meets one that's in doubt.
  [:delay(0, 1), :merge([0, 5]), :send(6, 3, 1, none), :follow(:ignored, 7), :merge([1, 8])],
]

// What may happen to the requests in `row`, which is the last so far.
fn ways_on(row: Int) -> List<List<Action>> {
  calm = Action.debounce(row, 3)
  [
    [:delay(row, 1)],
    [calm],
    [calm, :delay(row + 1, 1), :timeout(row + 2, 3)],
    [calm, :cancel(row + 1, 4)],
    [calm, :latest(row + 1, 4)],
    [:latest(0, row), :debounce(row + 1, 3)],
    [:send(0, row, none, none), :follow(:answered, row + 1)],
    [:send(row, 3, 0, none), :debounce(row + 1, 3)],
    [:send(row, 3, none, none), :follow(:ignored, row + 1)],
    [calm, :send(row + 1, 4, none, none), :follow(:answered, row + 2)],
  ]
}

test "a request stays in doubt on any way to a latest or a send, and no other is in doubt" {
  meeting = meetings[each(0..meetings.size)]
  is_sent = each(false, true)
  for way in ways_on(4 + meeting.size) {
    row = 4 + meeting.size + way.size
    last: Action = if is_sent { :send(row, row + 1, none, none) } else { :latest(row, row + 1) }
    for (first_at, second_at) in [(0, 0), (0, 1), (0, 3), (1, 0), (3, 0)] {
      for back_at in [1, 4, 7] {
        for reply_at in 2..8 {
          inputs = [
            (first_at, "a"),
            (second_at, "a"),
            (back_at, "x"),
            (0, ""),
            (reply_at, "a"),
          ].map(((at, mark)) => lone_event(at, mark) + List.filled(6, ""))

          expect_agreement(inputs, meeting + way + [Action.delay(4, 1), last])
        }
      }
    }
  }
}

test "a reply in the column of a met request's cancellation follows the usual order" {
  (back, reply) = each((2, 3), (3, 2), (2, 2))
  last: Action = each(:latest(6, reply), :send(6, reply, none, none))
  for stack in ["a", "aa", "xa", "ax"] {
    var inputs = [lone_event(0, "a"), lone_event(1, "a"), lone_event(3, "x"), lone_event(3, "x")]
    inputs[reply] = lone_event(3, stack)
    expect_agreement(inputs, [:cancel(0, back), :merge([1, 4]), :debounce(5, 1), last])
  }
}

test "a send's own rows agree with the model as replies and as triggers" {
  // Row 3 has the payments. A request from row 1 meets one of them, or is canceled by it.
  first = Action.send(0, 2, each(0, 1), none)
  ways: [List<Action>] = [
    [:merge([1, 3]), :timeout(4, 3)],
    [:delay(1, 0), :cancel(4, 3)],
    [:cancel(1, 3), :merge([1, 4])],
  ]

  for way in ways {
    for last in [Action.latest(5, 3), Action.send(5, 3, none, none)] {
      for number in 0..256 {
        for other_at in 0..3 {
          inputs = [row_of_orders(number) + [""], lone_event(other_at, "a"), lone_event(0, "")]
          expect_agreement(inputs, [first] + way + [last])
        }
      }
    }
  }
}

test "chains of operations agree with the model" (sketches: [Sketch; 3], plan: Plan) {
  expect_agreement(sketches.map(sketch => columns_of(sketch)), planned_actions(plan, sketches.size))
}
