// Whole reports, which pin the layout. The other tests of the command leave the picture to these.
import server/scenarios { CommandResult, run_command }
import ../main { expect_report, with_tool }

test "a stack is drawn under its row, in the same order through each operation" with scenarios {
  text = """
    redirect  --r|
    webhook   --w-----p|
    > merge webhook redirect
    news      --r-----p|
                w
    > delay news by 2
    heard     ----r-----p|
                  w
    > timeout heard after 4
    page      ----r---#
                  w
    """

  drawing = """
    (moment)    0    5    10
    redirect    --r|
    webhook     --w-----p|

    > merge webhook redirect
    news        --r-----p|
                  w
    (computed)  --r-----p|
                  w

    > delay news by 2
    heard       ----r-----p|
                    w
    (computed)  ----r-----p|
                    w

    > timeout heard after 4
    page        ----r---#
                    w
    (computed)  ----r---#
                    w

    bank.txt: ok, 3 of 3 operations as expected
    """

  expect_report("bank.txt", text, 0, drawing)
}

test "a row is drawn to its end or else to the picture's edge, as a send waits or fails"
    with scenarios {
  text = """
    clicks   -a|
    quiet    ---|
    broken   ----#
    > send clicks with quiet within 5
    first    -a----|
    > expired first
    sorry    ------a
                   |
    > send clicks with broken within 5
    second   -a--#
    > expired second
    lost     ----#
    > send clicks with quiet
    third    -a-----
    """

  drawing = """
    (moment)    0    5
    clicks      -a|
    quiet       ---|
    broken      ----#

    > send clicks with quiet within 5
    first       -a----|
    (computed)  -a----|

    > expired first
    sorry       ------a
                      |
    (computed)  ------a
                      |

    > send clicks with broken within 5
    second      -a--#
    (computed)  -a--#

    > expired second
    lost        ----#
    (computed)  ----#

    > send clicks with quiet
    third       -a-----
    (computed)  -a-----

    ends.txt: ok, 5 of 5 operations as expected
    """

  expect_report("ends.txt", text, 0, drawing)
}

test "each wrong row has its own pointers and its own list of differences" with scenarios {
  text = """
    reply    -----a---b--
    clicks   -a-c-b------
    > send clicks with reply within 4
    charges  -a-c--------
    > answered charges
    page     -----a-c----
    """

  drawing = """
    (moment)    0    5    10
    reply       -----a---b--
    clicks      -a-c-b------

    > send clicks with reply within 4
    charges     -a-c--------
    (computed)  -a---b------
    (differs)      ^ ^
      moment 3: expected c, computed nothing
      moment 5: expected nothing, computed b

    > answered charges
    page        -----a-c----
    (computed)  -----a---b--
    (differs)          ^ ^
      moment 7: expected c, computed nothing
      moment 9: expected nothing, computed b

    wrong.txt: FAILED, 0 of 2 operations as expected
    """

  expect_report("wrong.txt", text, 1, drawing)
}

test "what's far past the drawing is a difference, and is only listed" with scenarios {
  text = """
    reply  -a|
    > delay reply by 100
    slow   ---
    """

  drawing = """
    (moment)    0    5    10   15   20   25   30   35   40
    reply       -a|

    > delay reply by 100
    slow        -------------------------------------------
    (computed)  -------------------------------------------...
    (differs)                                              ^
      moment 101: expected nothing, computed a
      moment 102: expected nothing, computed |

    far.txt: FAILED, 0 of 1 operation as expected
    """

  expect_report("far.txt", text, 1, drawing)
}

test "any letter takes one column, a short row is padded, and a comment isn't printed"
    with scenarios {
  text = """
    clicks  -é-é
    // The network is slow.
    > delay clicks by 1
    slow    --é-é-
    """

  drawing = """
    (moment)    0    5
    clicks      -é-é--

    > delay clicks by 1
    slow        --é-é-
    (computed)  --é-é-

    short.txt: ok, 1 of 1 operation as expected
    """

  expect_report("short.txt", text, 0, drawing)
}

test "an indented diagram with Windows line ends is drawn plainly" with scenarios {
  lines = [
    "// The upper row goes first.",
    "tap    -a-|",
    "key    -b--|",
    "> merge key tap",
    "both   -b--|  // the wrong way up",
    "        a",
  ]

  drawing = """
    (moment)    0
    tap         -a-|
    key         -b--|

    > merge key tap
    both        -b--|
                 a
    (computed)  -a--|
                 b
    (differs)    ^
      moment 1: expected b then a, computed a then b

    standard input: FAILED, 0 of 1 operation as expected
    """

  with_tool(() => {
    expect run_command("-", input: lines.map(line => "  {line}\r\n").join(""))
      == CommandResult { exit_code: 1, stdout: "{drawing}\n" }
  })
}
