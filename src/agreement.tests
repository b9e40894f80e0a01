// Compares whole diagrams with the model in src/model.tests.
import random
import ./check { compute, count_wrong_rows }
import ./diagram
import ./generators {
  Plan, actions_of, crowded_row, lone_event, next_actions, planned_actions, repeats_a_mark,
  row_of_orders, sent_with_outcomes, small_rows,
}
import ./helpers { as_drawn }
import ./model { Action, Columns, Run, Short, Sketch, columns_of }

// Draws the inputs and the model's result for each action, and has the program check that diagram.
fn expect_agreement(inputs: [Columns], actions: [Action]) {
  Run { rows, in_doubt } = model.run(inputs, actions)
  var text = ""
  for position, row in inputs { text.add(model.write_row(position, row)) }
  for index, action in actions {
    position = inputs.size + index
    line = text.count("\n") + 1
    text.add(model.write_action(action) + model.write_row(position, rows[position]))
    if in_doubt.has(position)
        or (action is :latest(requests, _) and repeats_a_mark(rows[requests])) {
      _ = compute(diagram.parse(text)) catch e {
        expect e.line == line
        return
      }

      panic("line {line} should be refused in\n{text}")
    }
  }

  source = diagram.parse(text)
  computed = compute(source)
  expect computed.map(row => as_drawn(row)) == source.rows.map(row => row.drawn)
  expect count_wrong_rows(source, computed) == 0
}

fn expect_agreement_on_pairs(actions: [Action]) {
  rows = small_rows(6)
  for upper in rows {
    for lower in rows { expect_agreement([upper, lower], actions) }
  }
}

test "every operation agrees with the model on every pair of small rows" {
  rows = small_rows(6)
  for wait in 0..=3 {
    timed = actions_of("row", [
      "late = delay row by {wait}",
      "calm = debounce row for {wait}",
      "prompt = timeout row after {wait}",
    ])

    for row in rows { expect_agreement([row], timed) }
  }

  expect_agreement_on_pairs(actions_of("upper lower", [
    "result = merge lower upper",
    "result = cancel upper on lower",
    "result = cancel lower on upper",
    "result = latest upper with lower",
    "result = latest lower with upper",
  ]))
}

test "a row of replies can cancel its own requests, and only its first is in time" {
  expect_agreement_on_pairs(actions_of("upper lower", [
    "live = cancel upper on lower",
    "page = latest live with lower",
    "live = cancel lower on upper",
    "page = latest live with upper",
  ]))
}

// Each order of these three inputs, from the top.
const orders = [
  "pay back reply",
  "pay reply back",
  "back pay reply",
  "back reply pay",
  "reply pay back",
  "reply back pay",
]

test "a request stays canceled on any way from cancel to latest, and no other is canceled" {
  names = "{orders[each(0..orders.size)]} other"
  ways: [List<Text>] = [
    [],
    ["live = delay live by 1"],
    ["live = debounce live for 1"],
    ["live = timeout live after 3"],
    ["live = merge other live"],
    ["live = cancel live on other"],
    ["live = latest live with other"],
    ["live = latest other with live"],
    ["live = cancel other on live"],
    ["live = merge other live", "live = debounce live for 1"],
  ]

  for way in ways {
    actions =
      actions_of(names, ["live = cancel pay on back"] + way + ["page = latest live with reply"])
    for back_at in 0..4 {
      for reply_at in 0..5 {
        for other_at in 0..4 {
          for (other_mark, reply_mark) in [("a", "a"), ("b", "a"), ("b", "b")] {
            inputs = names.words().map(name => match name {
              "pay" => lone_event(1, "a")
              "back" => lone_event(back_at, "x")
              "reply" => lone_event(reply_at, reply_mark)
              else => lone_event(other_at, other_mark)
            })

            expect_agreement(inputs, actions)
          }
        }
      }
    }
  }
}

test "a send agrees with the model on every pair of small rows" {
  deadline = each("", "within 0", "within 1", "within 2")
  names = each("clicks replies", "replies clicks")
  expect_agreement_on_pairs(
    actions_of(names, sent_with_outcomes("send clicks with replies {deadline}"))
  )
}

test "a send agrees with the model on every short row of repeated clicks" {
  deadline = each("", "within 0", "within 1")
  names = each("clicks replies", "replies clicks")
  actions = actions_of(names, sent_with_outcomes("send clicks with replies {deadline}"))
  for number in 0..256 {
    clicks = row_of_orders(number)
    for first_at in 0..5 {
      for second_at in first_at..5 {
        var replies = row_of_orders(0)
        replies[first_at].add("a")
        replies[second_at].add(if (first_at + second_at) % 2 == 0 { "b" } else { "a" })
        inputs = names.words().map(name => if name == "clicks" { clicks } else { replies })
        expect_agreement(inputs, actions)
      }
    }
  }
}

test "sends agree with the model among other operations, on crowded rows" {
  repeats_marks = each(false, true)
  var rng = random.new(each(0..8))
  for _ in 0..250 {
    var inputs = [false, false, true, true].map(repeats => crowded_row(edit rng, repeats))
    rng.shuffle(edit inputs)

    var actions = List<Action>()
    for _ in 0..4 {
      actions.extend(next_actions(edit rng, model.run(inputs, actions).rows, repeats_marks))
    }

    expect_agreement(inputs, actions)
  }
}

test "a payment stays canceled on any way to a latest or a send, and an answered one isn't" {
  names = orders[each(0..orders.size)]

  // The echo is the replies again, below the deadline.
  paying: List<Text> = [
    "charges = send pay with reply within 2 unless back",
    "echo = delay reply by 0",
  ]
  ways = [
    "timeout charges after 3",
    "delay charges by 1",
    "debounce charges for 1",
    "cancel charges on back",
    "latest pay with charges",
    "send charges with back",
    "answered charges",
    "expired charges",
    "abandoned charges",
  ]

  for way in ways {
    for replies in ["reply", "back", "echo"] {
      lines = paying
        + ["requests = {way}", "page = latest requests with {replies}"]
        + sent_with_outcomes("send requests with {replies}")

      actions = actions_of(names, lines)
      for back_at in 0..5 {
        for reply_at in 0..5 {
          var back = lone_event(back_at, "aa"), reply = lone_event(reply_at, "a")
          back[0].add("x")
          reply[6].add("a")
          inputs = names.words().map(name => match name {
            "back" => back
            "reply" => reply
            else => lone_event(1, "a")
          })

          expect_agreement(inputs, actions)
        }
      }
    }
  }
}

test "a canceled click and a fresh one with its mark agree with the model when they're merged" {
  lines: List<Text> = [
    "canceled = {each("cancel click on back", "send click with reply within 1")}",
    "slow = delay canceled by {each(0, 2)}",
    "both = merge fresh slow",
  ]

  actions = actions_of("click back fresh reply", lines + sent_with_outcomes("send both with reply"))
  for back_at in 0..5 {
    for fresh_at in 0..6 {
      for reply_at in 0..7 {
        inputs = [
          lone_event(1, "a"),
          lone_event(back_at, "x"),
          lone_event(fresh_at, "a"),
          lone_event(reply_at, "a"),
        ]

        expect_agreement(inputs, actions)
      }
    }
  }
}

// The ways in which two requests marked a, `first` and `second`, can meet or stay apart. Those in
// `requests` go on.
const meetings: [List<Text>] = [
  // Back cancels the first, and the second is merged in.
  ["live = cancel first on back", "requests = merge second live"],
  // The first is a payment that expires, and the second is merged in.
  ["charges = send first with silent within 1", "requests = merge second charges"],
  // They're clicks of one send, whose payments expire.
  ["clicks = merge first second", "requests = send clicks with silent within 1"],
  // They're clicks of one send, and Back abandons the payment.
  ["clicks = merge first second", "requests = send clicks with silent unless back"],
  // They're a double click, and its ignored half goes on.
  [
    "clicks = merge first second",
    "charges = send clicks with silent within 3 unless back",
    "requests = ignored charges",
  ],
  // They meet in a send, but the second goes on from its own row, where they haven't met.
  [
    "clicks = merge first second",
    "charges = send clicks with silent within 1",
    "requests = delay second by 0",
  ],
  // Doubt isn't catching: the second only meets the ignored half of the first's double click.
  [
    "repeat = delay first by 1",
    "clicks = merge first repeat",
    "charges = send clicks with silent within 1",
    "spare = ignored charges",
    "requests = merge second spare",
  ],
]

// What may happen to the requests after that. Those in `onward` get to the last operation.
const ways_on: [List<Text>] = [
  // They're held up.
  ["onward = delay requests by 1"],
  // A debounce drops the earlier one. The other may then be held up, canceled or answered.
  ["onward = debounce requests for 3"],
  ["calm = debounce requests for 3", "held = delay calm by 1", "onward = timeout held after 3"],
  ["calm = debounce requests for 3", "onward = cancel calm on reply"],
  ["calm = debounce requests for 3", "onward = latest calm with reply"],
  ["calm = debounce requests for 3", "wire = send calm with reply", "onward = answered wire"],
  // They're the replies to an earlier step.
  ["shown = latest first with requests", "onward = debounce shown for 3"],
  ["wire = send first with requests", "onward = answered wire"],
  // They're the clicks of another send, which lets them expire or ignores one.
  ["wire = send requests with silent within 0", "onward = debounce wire for 3"],
  ["wire = send requests with silent", "onward = ignored wire"],
]

test "a request stays in doubt on any way to a latest or a send, and no other is in doubt" {
  meeting = meetings[each(0..meetings.size)]
  ending: List<Text> = [
    "slow = delay reply by 1",
    "page = {each("latest", "send")} onward with slow",
  ]
  for way in ways_on {
    actions = actions_of("first second back silent reply", meeting + way + ending)
    for (first_at, second_at) in [(0, 0), (0, 1), (0, 3), (1, 0), (3, 0)] {
      for back_at in [1, 4, 7] {
        for reply_at in 2..8 {
          inputs = [
            (first_at, "a"),
            (second_at, "a"),
            (back_at, "x"),
            (0, ""),
            (reply_at, "a"),
          ].map(((at, mark)) => lone_event(at, mark) + List.filled(6, ""))

          expect_agreement(inputs, actions)
        }
      }
    }
  }
}

test "a reply in the column of a met request's cancellation follows the usual order" {
  (back, reply) = each(("upper", "lower"), ("lower", "upper"), ("upper", "upper"))
  actions = actions_of("first second upper lower", [
    "live = cancel first on {back}",
    "both = merge second live",
    "calm = debounce both for 1",
    "page = {each("latest", "send")} calm with {reply}",
  ])

  for stack in ["a", "aa", "xa", "ax"] {
    tied = ["upper", "lower"].map(name => lone_event(3, if name == reply { stack } else { "x" }))
    expect_agreement([lone_event(0, "a"), lone_event(1, "a")] + tied, actions)
  }
}

test "a send's own rows agree with the model as replies and as triggers" {
  paying = "charges = send clicks with silent within {each(0, 1)}"

  // The other request meets one of the payments, or is canceled by it.
  ways: [List<Text>] = [
    ["both = merge other charges", "requests = timeout both after 3"],
    ["same = delay other by 0", "requests = cancel same on charges"],
    ["live = cancel other on charges", "requests = merge other live"],
  ]

  for way in ways {
    for verb in ["latest", "send"] {
      actions =
        actions_of("clicks other silent", [paying] + way + ["page = {verb} requests with charges"])
      for number in 0..256 {
        for other_at in 0..3 {
          inputs = [row_of_orders(number) + [""], lone_event(other_at, "a"), lone_event(0, "")]
          expect_agreement(inputs, actions)
        }
      }
    }
  }
}

test "chains of operations agree with the model" (sketches: [Sketch; 3], plan: Plan) {
  expect_agreement(sketches.map(sketch => columns_of(sketch)), planned_actions(plan, sketches.size))
}
