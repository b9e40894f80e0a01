// These tests run the real main on a simulated machine.
import server/scenarios { CommandResult, run_command }

const right = "a  x|\n> delay a by 1\nb  -x|\n"

fn with_tool(scene: fn()) {
  files: [(Str, [u8])] = [
    ("right", right),
    ("wrong", "a  x\n> delay a by 1\nb  x-\n"),
    ("broken", "a  x\n> delay z by 1\nb  x-\n"),
    ("binary", [0xff]),
  ]

  scenarios.run(main, autostart: false, files: files, scene)
}

test "a diagram that's right is drawn, and exits with 0" with scenarios {
  drawing = """
    (moment)    0
    a           x|

    > delay a by 1
    b           -x|
    (computed)  -x|
    """

  with_tool(() => {
    expect run_command("right")
      == CommandResult { stdout: "{drawing}\n\nright: ok, 1 of 1 operation as expected\n" }
    expect run_command("-", input: right)
      == CommandResult { stdout: "{drawing}\n\nstandard input: ok, 1 of 1 operation as expected\n" }
  })
}

test "a difference exits with 1" with scenarios {
  with_tool(() => {
    result = run_command("wrong")
    expect result.exit_code == 1 and result.stderr == ""
    expect result.stdout.contains("(differs)   ^^\n")
    expect result.stdout.ends_with("wrong: FAILED, 0 of 1 operation as expected\n")
  })
}

test "one wrong row fails the diagram, wherever it is, and is the only one counted" with scenarios {
  wrong = each(1..=3)
  var input = "r0  x\n"
  for row in 1..=3 {
    input.add("> delay r{row - 1} by 0\nr{row}  {if row == wrong { "y" } else { "x" }}\n")
  }

  with_tool(() => {
    result = run_command("-", input: input)
    expect result.exit_code == 1 and result.stdout.count("(differs)") == 1
    expect result.stdout.contains("r{wrong}          y\n(computed)  x\n(differs)   ^\n")
    expect result.stdout.ends_with("standard input: FAILED, 2 of 3 operations as expected\n")
  })
}

fn refusal(message: Str) -> CommandResult { CommandResult { exit_code: 2, stderr: "{message}\n" } }

test "what can't be checked exits with 2" with scenarios {
  with_tool(() => {
    expect run_command("broken") == refusal("broken:2: no row above is named 'z'")
    expect run_command("binary") == refusal("binary: it isn't UTF-8 text")
    expect run_command("missing") == refusal("missing: no such file or folder")
    for input in ["", "a  -x-|"] {
      expect run_command("-", input: input)
        == refusal("standard input: there's no operation to check, such as '> delay ROW by 2'")
    }

    // An operation that's refused has its own line, and no part of the diagram is drawn.
    expect run_command("-", input: "a  xx\nb  -x\n\n> latest a with b\nc  -x")
      == refusal("standard input:4: two requests are marked 'x', so a reply could answer either")
    expect run_command("-", input: "a  -x\n> delay a by 9223372036854775807\nb  -")
      == refusal("standard input:2: the wait would go past moment 9223372036854775807")

    expect run_command("").exit_code == 2
  })
}

test "every file is checked, and the worst one decides the exit code" with scenarios {
  with_tool(() => {
    expect run_command("wrong right").exit_code == 1

    result = run_command("broken wrong right")
    expect result.exit_code == 2
    expect result.stdout.contains("wrong: FAILED") and result.stdout.contains("right: ok")
  })
}

test "the reports on several files are set apart by a blank line" with scenarios {
  with_tool(() => {
    expect run_command("wrong right").stdout
      == run_command("wrong").stdout + "\n" + run_command("right").stdout
  })
}

test "a file that's refused leaves an empty report between the others" with scenarios {
  files: [(Str, [u8])] = [
    ("wrong.txt", "reply  ---a|\n> timeout reply after 2\npage   ---a|\n"),
    ("broken.txt", "reply  -a|-b\n> delay reply by 1\nslow   --a|\n"),
    ("right.txt", "reply  --a|\n> timeout reply after 2\npage   --a|\n"),
  ]

  drawing = """
    (moment)    0
    reply       ---a|

    > timeout reply after 2
    page        ---a|
    (computed)  --#
    (differs)     ^^^
      moment 2: expected nothing, computed #
      moment 3: expected a, computed nothing
      moment 4: expected |, computed nothing

    wrong.txt: FAILED, 0 of 1 operation as expected


    (moment)    0
    reply       --a|

    > timeout reply after 2
    page        --a|
    (computed)  --a|

    right.txt: ok, 1 of 1 operation as expected
    """

  scenarios.run(main, autostart: false, files: files, () => {
    expect run_command("wrong.txt broken.txt right.txt") == CommandResult {
      exit_code: 2,
      stdout: "{drawing}\n",
      stderr: "broken.txt:1: at moment 4, 'b' comes after the stream has ended\n",
    }
  })
}

test "a file's name can't send control characters to the terminal" with scenarios {
  files: [(Str, [u8])] = [("a\u{1b}c", right)]
  scenarios.run(main, autostart: false, files: files, () => {
    result = run_command("a\u{1b}c")
    expect result.exit_code == 0 and not result.stdout.contains("\u{1b}")
  })
}

const examples = embed "../examples/"

test "the examples pass, apart from the one that shows a mistake" with scenarios {
  with_tool(() => {
    for (name, bytes) in examples {
      expect run_command("-", input: bytes).exit_code
        == if name == "double-click.txt" { 1 } else { 0 }
    }
  })
}

// Runs the command on one file.
fn run_on(name: Str, text: Str, check_result: fn(CommandResult)) {
  files: [(Str, [u8])] = [(name, text)]
  scenarios.run(main, autostart: false, files: files, () => check_result(run_command(name)))
}

fn expect_report(name: Str, text: Str, exit_code: u8, drawing: Str) {
  run_on(name, text, result => {
    expect result == CommandResult { exit_code, stdout: "{drawing}\n" }
  })
}

// Expects every result to be just as it's drawn.
fn expect_passes(text: Str) {
  count = text.lines().count(line => line.starts_with(">"))
  tally = "{count} of {count.with_noun("operation", "operations")} as expected"
  run_on("right.txt", text, result => {
    expect result.exit_code == 0 and result.stderr == ""
    expect result.stdout.ends_with("\n\nright.txt: ok, {tally}\n")
  })
}

test "a stack keeps its order through a merge, a delay and a timeout" with scenarios {
  text = """
    redirect  --r|
    webhook   --w-----p|
    > merge webhook redirect
    news      --r-----p|
                w
    > delay news by 2
    heard     ----r-----p|
                  w
    > timeout heard after 4
    page      ----r---#
                  w
    """

  drawing = """
    (moment)    0    5    10
    redirect    --r|
    webhook     --w-----p|

    > merge webhook redirect
    news        --r-----p|
                  w
    (computed)  --r-----p|
                  w

    > delay news by 2
    heard       ----r-----p|
                    w
    (computed)  ----r-----p|
                    w

    > timeout heard after 4
    page        ----r---#
                    w
    (computed)  ----r---#
                    w

    bank.txt: ok, 3 of 3 operations as expected
    """

  expect_report("bank.txt", text, 0, drawing)
}

test "a failure drops a debounce's waiting click, and a trigger's failure ends a cancel"
    with scenarios {
  expect_passes("""
    clicks   -a--b-#
    back     -----#
    > debounce clicks for 2
    calm     ---a--#
    > cancel clicks on back
    live     -a--b#
    """)
}

test "an indented diagram with Windows line ends is drawn plainly" with scenarios {
  lines = [
    "// The upper row goes first.",
    "tap    -a-|",
    "key    -b--|",
    "> merge key tap",
    "both   -b--|  // the wrong way up",
    "        a",
  ]

  drawing = """
    (moment)    0
    tap         -a-|
    key         -b--|

    > merge key tap
    both        -b--|
                 a
    (computed)  -a--|
                 b
    (differs)    ^
      moment 1: expected b then a, computed a then b

    standard input: FAILED, 0 of 1 operation as expected
    """

  with_tool(() => {
    expect run_command("-", input: lines.map(line => "  {line}\r\n").join(""))
      == CommandResult { exit_code: 1, stdout: "{drawing}\n" }
  })
}

test "what's far past the drawing is a difference, and is only listed" with scenarios {
  text = """
    reply  -a|
    > delay reply by 100
    slow   ---
    """

  drawing = """
    (moment)    0    5    10   15   20   25   30   35   40
    reply       -a|

    > delay reply by 100
    slow        -------------------------------------------
    (computed)  -------------------------------------------...
    (differs)                                              ^
      moment 101: expected nothing, computed a
      moment 102: expected nothing, computed |

    far.txt: FAILED, 0 of 1 operation as expected
    """

  expect_report("far.txt", text, 1, drawing)
}

test "a newer request doesn't cancel an older one's next step" with scenarios {
  expect_passes("""
    cards    -a--b-----
    token    --a-------
    reply    -------a--
    > latest cards with token
    ready    --a-------
    > latest ready with reply
    page     -------a--
    """)
}

test "unless doesn't stop a click on its way, and an expired click is never sent" with scenarios {
  expect_passes("""
    clicks   -a-------
    back     --x------
    reply    --------a
    > debounce clicks for 3
    calm     ----a----
    > send calm with reply within 2 unless back
    charges  ----a----
    > cancel calm on back
    live     --|
    > send live with reply within 2 unless back
    safe     --|
    > expired charges
    sorry    ------a--
    > send sorry with reply
    backup   ---------
    > ignored backup
    spare    ------a--
    """)
}

test "a shopper can pay again after a timeout" with scenarios {
  text = """
    // A double click, a slow bank, and a second try.
    clicks   ---a-b-----c------
    reply    ---------a---bc-c-
    > send clicks with reply within 4
    charges  ---a-------c------
    > ignored charges
    spare    -----b------------
    > answered charges
    page     --------------c---
    > expired charges
    sorry    -------a----------
    > latest charges with reply
    raw      --------------c-c-
    """

  drawing = """
    (moment)    0    5    10   15
    clicks      ---a-b-----c------
    reply       ---------a---bc-c-

    > send clicks with reply within 4
    charges     ---a-------c------
    (computed)  ---a-------c------

    > ignored charges
    spare       -----b------------
    (computed)  -----b------------

    > answered charges
    page        --------------c---
    (computed)  --------------c---

    > expired charges
    sorry       -------a----------
    (computed)  -------a----------

    > latest charges with reply
    raw         --------------c-c-
    (computed)  --------------c-c-

    retry.txt: ok, 5 of 5 operations as expected
    """

  expect_report("retry.txt", text, 0, drawing)
}

test "a shopper can pay again after Back, and a delayed payment stays canceled" with scenarios {
  text = """
    clicks   --a----b-----c---|
    back     x---x------x---x--
    reply    ------a--b--b---c-
    > send clicks with reply unless back
    charges  --a----b-----c---|
    > abandoned charges
    left     ----a----------c-|
    > answered charges
    page     ---------b-------|
    > delay charges by 1
    wire     ---a----b-----c---|
    > latest wire with reply
    raw      ---------b--b-----
    """

  drawing = """
    (moment)    0    5    10   15
    clicks      --a----b-----c---|
    back        x---x------x---x---
    reply       ------a--b--b---c--

    > send clicks with reply unless back
    charges     --a----b-----c---|
    (computed)  --a----b-----c---|

    > abandoned charges
    left        ----a----------c-|
    (computed)  ----a----------c-|

    > answered charges
    page        ---------b-------|
    (computed)  ---------b-------|

    > delay charges by 1
    wire        ---a----b-----c---|
    (computed)  ---a----b-----c---|

    > latest wire with reply
    raw         ---------b--b------
    (computed)  ---------b--b------

    back.txt: ok, 5 of 5 operations as expected
    """

  expect_report("back.txt", text, 0, drawing)
}

test "ties in a send follow the usual order" with scenarios {
  text = """
    clicks   -a--c-d--e-f-
              b
    reply    ----a--------
    back     -----------x-
    > send clicks with reply within 3 unless back
    charges  -a----d----f-
    > ignored charges
    spare    -b--c----e---
    > answered charges
    page     ----a--------
    > expired charges
    sorry    ---------d---
    > abandoned charges
    left     -----------f-
    """

  drawing = """
    (moment)    0    5    10
    clicks      -a--c-d--e-f-
                 b
    reply       ----a--------
    back        -----------x-

    > send clicks with reply within 3 unless back
    charges     -a----d----f-
    (computed)  -a----d----f-

    > ignored charges
    spare       -b--c----e---
    (computed)  -b--c----e---

    > answered charges
    page        ----a--------
    (computed)  ----a--------

    > expired charges
    sorry       ---------d---
    (computed)  ---------d---

    > abandoned charges
    left        -----------f-
    (computed)  -----------f-

    ties.txt: ok, 5 of 5 operations as expected
    """

  expect_report("ties.txt", text, 0, drawing)
}

test "a cancel above a send abandons its payment" with scenarios {
  text = """
    clicks   -a----b----
    back     -------x---
    reply    --------ab-
    > cancel clicks on back
    live     -a----b|
    > debounce live for 2
    calm     ---a---b
                    |
    > send calm with reply
    charges  ---a---|
    > abandoned charges
    left     -------a
                    |
    > ignored charges
    spare    -------b
                    |
    > answered charges
    page     -------|
    """

  drawing = """
    (moment)    0    5    10
    clicks      -a----b----
    back        -------x---
    reply       --------ab-

    > cancel clicks on back
    live        -a----b|
    (computed)  -a----b|

    > debounce live for 2
    calm        ---a---b
                       |
    (computed)  ---a---b
                       |

    > send calm with reply
    charges     ---a---|
    (computed)  ---a---|

    > abandoned charges
    left        -------a
                       |
    (computed)  -------a
                       |

    > ignored charges
    spare       -------b
                       |
    (computed)  -------b
                       |

    > answered charges
    page        -------|
    (computed)  -------|

    upstream.txt: ok, 6 of 6 operations as expected
    """

  expect_report("upstream.txt", text, 0, drawing)
}

test "a send waits for its last payment, unless a row fails" with scenarios {
  text = """
    clicks   -a|
    quiet    ---|
    broken   ----#
    > send clicks with quiet within 5
    first    -a----|
    > expired first
    sorry    ------a
                   |
    > send clicks with broken within 5
    second   -a--#
    > expired second
    lost     ----#
    > send clicks with quiet
    third    -a-----
    """

  drawing = """
    (moment)    0    5
    clicks      -a|
    quiet       ---|
    broken      ----#

    > send clicks with quiet within 5
    first       -a----|
    (computed)  -a----|

    > expired first
    sorry       ------a
                      |
    (computed)  ------a
                      |

    > send clicks with broken within 5
    second      -a--#
    (computed)  -a--#

    > expired second
    lost        ----#
    (computed)  ----#

    > send clicks with quiet
    third       -a-----
    (computed)  -a-----

    ends.txt: ok, 5 of 5 operations as expected
    """

  expect_report("ends.txt", text, 0, drawing)
}

test "a send's rows are compared like any other" with scenarios {
  text = """
    reply    -----a---b--
    clicks   -a-c-b------
    > send clicks with reply within 4
    charges  -a-c--------
    > answered charges
    page     -----a-c----
    """

  drawing = """
    (moment)    0    5    10
    reply       -----a---b--
    clicks      -a-c-b------

    > send clicks with reply within 4
    charges     -a-c--------
    (computed)  -a---b------
    (differs)      ^ ^
      moment 3: expected c, computed nothing
      moment 5: expected nothing, computed b

    > answered charges
    page        -----a-c----
    (computed)  -----a---b--
    (differs)          ^ ^
      moment 7: expected c, computed nothing
      moment 9: expected nothing, computed b

    wrong.txt: FAILED, 0 of 2 operations as expected
    """

  expect_report("wrong.txt", text, 1, drawing)
}

test "a delayed send has no outcomes" with scenarios {
  text = """
    clicks   -a----
    reply    ---a--
    > send clicks with reply
    charges  -a----
    > delay charges by 1
    wire     --a---
    > answered wire
    page     ---a--
    """

  run_on("not-sent.txt", text, result => {
    expect result == refusal("not-sent.txt:7: 'wire' isn't the result of a send")
  })
}

test "two clicks may have one mark" with scenarios {
  text = """
    clicks   -a-a---
    reply    -----a-
    > send clicks with reply within 9
    charges  -a-----
    """

  drawing = """
    (moment)    0    5
    clicks      -a-a---
    reply       -----a-

    > send clicks with reply within 9
    charges     -a-----
    (computed)  -a-----

    same-mark.txt: ok, 1 of 1 operation as expected
    """

  expect_report("same-mark.txt", text, 0, drawing)
}

test "a double click keeps its mark" with scenarios {
  text = """
    clicks   -a-a----|
    reply    -----a---
    > send clicks with reply within 6
    charges  -a------|
    > ignored charges
    spare    ---a----|
    > answered charges
    page     -----a--|
    """

  drawing = """
    (moment)    0    5
    clicks      -a-a----|
    reply       -----a---

    > send clicks with reply within 6
    charges     -a------|
    (computed)  -a------|

    > ignored charges
    spare       ---a----|
    (computed)  ---a----|

    > answered charges
    page        -----a--|
    (computed)  -----a--|

    double.txt: ok, 3 of 3 operations as expected
    """

  expect_report("double.txt", text, 0, drawing)
}

test "a paid order isn't charged again" with scenarios {
  text = """
    clicks   -a----a-b---a-b|
    reply    ---a---a--b-----
    > send clicks with reply
    charges  -a------b------|
    > ignored charges
    spare    ------a-----a-b|
    > answered charges
    page     ---a------b----|
    """

  drawing = """
    (moment)    0    5    10   15
    clicks      -a----a-b---a-b|
    reply       ---a---a--b-----

    > send clicks with reply
    charges     -a------b------|
    (computed)  -a------b------|

    > ignored charges
    spare       ------a-----a-b|
    (computed)  ------a-----a-b|

    > answered charges
    page        ---a------b----|
    (computed)  ---a------b----|

    paid.txt: ok, 3 of 3 operations as expected
    """

  expect_report("paid.txt", text, 0, drawing)
}

test "an ignored order can be sent later, with its own deadline" with scenarios {
  text = """
    clicks   -a-b---b-----|
    reply    ----ba-----b--
    > send clicks with reply within 4
    charges  -a-----b-----|
    > ignored charges
    spare    ---b---------|
    > answered charges
    page     -----a-----b-|
    > expired charges
    sorry    -------------|
    """

  drawing = """
    (moment)    0    5    10
    clicks      -a-b---b-----|
    reply       ----ba-----b--

    > send clicks with reply within 4
    charges     -a-----b-----|
    (computed)  -a-----b-----|

    > ignored charges
    spare       ---b---------|
    (computed)  ---b---------|

    > answered charges
    page        -----a-----b-|
    (computed)  -----a-----b-|

    > expired charges
    sorry       -------------|
    (computed)  -------------|

    second-order.txt: ok, 4 of 4 operations as expected
    """

  expect_report("second-order.txt", text, 0, drawing)
}

test "repeats don't move the deadline" with scenarios {
  text = """
    clicks   -a-aa---|
    reply    ---------
    > send clicks with reply within 5
    charges  -a------|
    > ignored charges
    spare    ---aa---|
    > expired charges
    sorry    ------a-|
    """

  drawing = """
    (moment)    0    5
    clicks      -a-aa---|
    reply       ---------

    > send clicks with reply within 5
    charges     -a------|
    (computed)  -a------|

    > ignored charges
    spare       ---aa---|
    (computed)  ---aa---|

    > expired charges
    sorry       ------a-|
    (computed)  ------a-|

    impatient.txt: ok, 3 of 3 operations as expected
    """

  expect_report("impatient.txt", text, 0, drawing)
}

test "a mark may be repeated in one stack" with scenarios {
  text = """
    reply    ----a---b-
    clicks   -a--a-----
              a  b
              a  b
    > send clicks with reply
    charges  -a--b-----
    > ignored charges
    spare    -a--a-----
              a  b
    > answered charges
    page     ----a---b-
    """

  drawing = """
    (moment)    0    5
    reply       ----a---b-
    clicks      -a--a-----
                 a  b
                 a  b

    > send clicks with reply
    charges     -a--b-----
    (computed)  -a--b-----

    > ignored charges
    spare       -a--a-----
                 a  b
    (computed)  -a--a-----
                 a  b

    > answered charges
    page        ----a---b-
    (computed)  ----a---b-

    stacks.txt: ok, 3 of 3 operations as expected
    """

  expect_report("stacks.txt", text, 0, drawing)
}

test "each send keeps its own account of what's paid" with scenarios {
  text = """
    clicks   -a-b--b-a-
    fast     --a-b-----
    slow     ----a--b--
    > send clicks with fast
    one      -a-b------
    > send clicks with slow
    other    -a----b---
    """

  drawing = """
    (moment)    0    5
    clicks      -a-b--b-a-
    fast        --a-b-----
    slow        ----a--b--

    > send clicks with fast
    one         -a-b------
    (computed)  -a-b------

    > send clicks with slow
    other       -a----b---
    (computed)  -a----b---

    two-banks.txt: ok, 2 of 2 operations as expected
    """

  expect_report("two-banks.txt", text, 0, drawing)
}

test "a second charge for a paid order is a difference" with scenarios {
  text = """
    clicks   -a---a---|
    reply    ---a---a--
    > send clicks with reply
    charges  -a---a---|
    > answered charges
    page     ---a---a-|
    """

  drawing = """
    (moment)    0    5
    clicks      -a---a---|
    reply       ---a---a--

    > send clicks with reply
    charges     -a---a---|
    (computed)  -a-------|
    (differs)        ^
      moment 5: expected a, computed nothing

    > answered charges
    page        ---a---a-|
    (computed)  ---a-----|
    (differs)          ^
      moment 7: expected a, computed nothing

    charged-twice.txt: FAILED, 0 of 2 operations as expected
    """

  expect_report("charged-twice.txt", text, 1, drawing)
}

test "latest still refuses two requests with one mark" with scenarios {
  text = """
    clicks   -a-a---
    reply    -----a-
    > latest clicks with reply
    page     -----a-
    """

  run_on("latest.txt", text, result => {
    expect result
      == refusal("latest.txt:3: two requests are marked 'a', so a reply could answer either")
  })
}

test "a reply that may be an expired payment's isn't shown as its retry's answer" with scenarios {
  text = """
    clicks   -a----a---
    reply    -------a--
    > send clicks with reply within 3
    charges  -a----a---
    > answered charges
    page     -------a--
    """

  message = "retried.txt:3: the reply 'a' at moment 7 could answer a retry or be the late one "
    + "to a canceled click, so give the retry a mark of its own, "
    + "and give the order's later clicks that mark too"

  run_on("retried.txt", text, result => { expect result == refusal(message) })
}

fn expect_answer_in_doubt(text: Str, line: Int, at: Int) {
  run_on("late.txt", text, result => {
    expect result.exit_code == 2 and result.stdout == ""
    expect result.stderr.starts_with("late.txt:{line}: the reply 'a' at moment {at} could answer")
  })
}

test "a retry stays in doubt after a debounce has dropped the first try" with scenarios {
  text = """
    clicks   -a---a-----
    back     --x--------
    reply    ----a------
    > send clicks with reply unless back
    charges  -a---a-----
    > debounce charges for 4
    calm     ---------a-
    > delay reply by 6
    slow     ----------a
    > latest calm with slow
    page     ----------a
    """

  expect_answer_in_doubt(text, line: 10, at: 10)
}

test "a retry stays in doubt when a second send ignores the first try" with scenarios {
  text = """
    other    b-------
    clicks   -a----a-
    silent   --------
    reply    --b----a
    > send clicks with silent within 3
    charges  -a----a-
    > merge other charges
    all      ba----a-
    > send all with reply
    wire     b-----a-
    > answered wire
    page     --b----a
    """

  expect_answer_in_doubt(text, line: 9, at: 7)
}

test "the ignored half of a double click is in doubt once its payment expires" with scenarios {
  text = """
    clicks   -a-a----
    reply    -------a
    > send clicks with reply within 4
    charges  -a------
    > ignored charges
    spare    ---a----
    > latest spare with reply
    page     -------a
    """

  expect_answer_in_doubt(text, line: 7, at: 7)
}

test "a reply is shown if it's in time for both requests, or if they never meet" with scenarios {
  text = """
    clicks   -é-é-------
    silent   -----------
    bank     -----é-----
    receipt  ---------é-
    > send clicks with silent within 4
    first    -é---------
    // A reply on the deadline is in time for both halves of the double click.
    > ignored first
    spare    ---é-------
    > latest spare with bank
    early    -----é-----
    // The second bank's payment never meets the first bank's.
    > send clicks with bank
    second   -é---------
    > answered first
    one      -----------
    > answered second
    two      -----é-----
    > merge one two
    paid     -----é-----
    > latest paid with receipt
    page     ---------é-
    """

  drawing = """
    (moment)    0    5    10
    clicks      -é-é-------
    silent      -----------
    bank        -----é-----
    receipt     ---------é-

    > send clicks with silent within 4
    first       -é---------
    (computed)  -é---------

    > ignored first
    spare       ---é-------
    (computed)  ---é-------

    > latest spare with bank
    early       -----é-----
    (computed)  -----é-----

    > send clicks with bank
    second      -é---------
    (computed)  -é---------

    > answered first
    one         -----------
    (computed)  -----------

    > answered second
    two         -----é-----
    (computed)  -----é-----

    > merge one two
    paid        -----é-----
    (computed)  -----é-----

    > latest paid with receipt
    page        ---------é-
    (computed)  ---------é-

    no-doubt.txt: ok, 8 of 8 operations as expected
    """

  expect_report("no-doubt.txt", text, 0, drawing)
}

test "a row that nothing checks or reads is refused, as its operation was forgotten"
    with scenarios {
  text = """
    clicks   -a-a----
    reply    -----a--
    > send clicks with reply
    charges  -a------
    page     -a-a-a-a
    """

  message = "forgotten.txt:5: no operation names the row 'page', so a '>' line may be missing"
  run_on("forgotten.txt", text, result => { expect result == refusal(message) })
}

test "the first unread row is given, unless something else is refused" with scenarios {
  unread = "a  xx\n// A note\nb  -x\n    y\nc  -\n"
  with_tool(() => {
    // That goes for a diagram whose result differs too.
    for result in ["xx", "--"] {
      expect run_command("-", input: "{unread}> delay a by 0\nd  {result}")
        == refusal("standard input:3: no operation names the row 'b', so a '>' line may be missing")
    }

    expect run_command("-", input: "{unread}> latest a with c\nd  -")
      == refusal("standard input:6: two requests are marked 'x', so a reply could answer either")
    expect run_command("-", input: "{unread}> delay z by 0\nd  -")
      == refusal("standard input:6: no row above is named 'z'")
  })
}

test "an operation's refusal goes before that of an unread row above it" with scenarios {
  text = """
    clicks   -a-a---
    reply    -----a-
    stray    ---b---
    > latest clicks with reply
    page     -----a-
    """

  run_on("two-slips.txt", text, result => {
    expect result
      == refusal("two-slips.txt:4: two requests are marked 'a', so a reply could answer either")
  })
}

test "a row is read in any place of an operation, but not by being named like its words"
    with scenarios {
  rows = "a  -\nby -\n1  -\n"
  with_tool(() => {
    for words in ["merge 1 a by", "send a with by unless 1"] {
      expect run_command("-", input: "{rows}> {words}\nd  -").exit_code == 0
    }

    expect run_command("-", input: "{rows}> delay a by 1\nd  -").stderr.contains("row 'by'")
    expect run_command("-", input: "{rows}> send a with by within 1\nd  -").stderr
      .contains("row '1'")
  })
}

test "the advice for a retry covers the order's later clicks" with scenarios {
  text = """
    clicks   -a----a----a
    reply    --------a---
    > send clicks with reply within 3
    charges  -a----a-----
    """

  run_on("advice.txt", text, result => {
    expect result.exit_code == 2 and result.stdout == "" and result.stderr.contains("later clicks")
  })
}

test "a refusal shows an escape character by its code point" with scenarios {
  with_tool(() => {
    expect run_command("-", input: "clicks   -a--\n> delay \u{1b}[31mz by 1\nslow     --a-\n")
      == refusal("standard input:2: no row above is named '<U+001B>[31mz'")
    expect run_command("-", input: "a  -a--\n> delay a by \u{1b}[31m1\nb  --a-\n").stderr
      .starts_with("standard input:2: '<U+001B>[31m1' isn't a number of moments")
  })
}

// Some of each kind: controls, direction marks, joiners, spaces, selectors, tags, private and
// unassigned characters, blank symbols, and blank letters, which a name may have.
const unseen =
  "\u{0}\u{7}\u{8}\u{1b}\u{7f}\u{9b}\u{a0}\u{ad}\u{34f}\u{200b}\u{200d}\u{202e}\u{2066}"
    + "\u{2800}\u{3000}\u{3164}\u{e000}\u{fe0f}\u{feff}\u{ffa0}\u{ffff}\u{13441}\u{e0041}"

// Each of these is refused with a quote that has the ?, at least if that's a letter.
const quoting = [
  "a   -x\n> delay ?z by 1\nb   -x",
  "a   -x\n> timeout a after 1?\nb   -x",
  "a   -x\nb   -x\n> send a with b unless z??\nc   -x",
  "a?  -x\na?  -x",
  "a?  -x\n> merge a? a?\nb   -x",
  "a?  -x\n> answered a?\nb   -x",
  "a   -x\n> delay a by 0\nb   -x\nc?  -x",
]

test "no refusal has a control or invisible character, wherever it is in the diagram"
    with scenarios {
  template = quoting[each(0..quoting.size)]
  with_tool(() => {
    for c in unseen.chars {
      result = run_command("-", input: template.replace("?", "{c}"))
      expect result.exit_code == 2 and result.stdout == ""
      expect result.stderr.trim_suffix("\n").char_list().all(shown => shown is ' '..='~')
      expect not result.stderr.contains("\\x")
      if result.stderr.contains("expected a name") { continue }
      expect result.stderr.contains("U+{Int(c).hex(4).upper_ascii()}")
    }
  })
}

test "a refusal quotes what can be seen as it is" with scenarios {
  with_tool(() => {
    expect run_command("-", input: "a  -x\n> delay reçu-Ж買e\u{301}€ by 1\nb  -x")
      == refusal("standard input:2: no row above is named 'reçu-Ж買e\u{301}€'")
  })
}

test "a letter that looks like a blank, an end or a dash isn't a mark" with scenarios {
  (c, code) = each(('\u{ffa0}', "U+FFA0"), ('\u{1c0}', "U+01C0"), ('\u{ff70}', "U+FF70"))
  run_on("look-alike.txt", "clicks   -a-{c}\n> delay clicks by 1\nslow     --a-{c}\n", result => {
    expect result.exit_code == 2 and result.stdout == ""
    expect result.stderr.starts_with("look-alike.txt:1: at moment 3, {code} isn't a mark")
  })
}
