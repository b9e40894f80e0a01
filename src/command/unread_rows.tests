// An input that no operation names is refused, after any other refusal.
import server/scenarios { run_command }
import ../main { expect_refused, refused, with_tool }

test "a row that nothing checks or reads is refused, as its operation was forgotten"
    with scenarios {
  text = """
    clicks   -a-a----
    reply    -----a--
    > send clicks with reply
    charges  -a------
    page     -a-a-a-a
    """

  expect_refused(text, "5: no operation names the row 'page', so a '>' line may be missing")
}

test "the first unread row is given, unless something else is refused" with scenarios {
  unread = "a  xx\n// A note\nb  -x\n    y\nc  -\n"
  with_tool(() => {
    // That goes for a diagram whose result differs too.
    for result in ["xx", "--"] {
      expect run_command("-", input: "{unread}> delay a by 0\nd  {result}")
        == refused("standard input:3: no operation names the row 'b', so a '>' line may be missing")
    }

    expect run_command("-", input: "{unread}> latest a with c\nd  -")
      == refused("standard input:6: two requests are marked 'x', so a reply could answer either")
    expect run_command("-", input: "{unread}> delay z by 0\nd  -")
      == refused("standard input:6: no row above is named 'z'")
  })
}

test "an operation's refusal goes before that of an unread row above it" with scenarios {
  text = """
    clicks   -a-a---
    reply    -----a-
    stray    ---b---
    > latest clicks with reply
    page     -----a-
    """

  expect_refused(text, "4: two requests are marked 'a', so a reply could answer either")
}

test "a row is read in any place of an operation, but not by being named like its words"
    with scenarios {
  rows = "a  -\nby -\n1  -\n"
  with_tool(() => {
    for words in ["merge 1 a by", "send a with by unless 1"] {
      expect run_command("-", input: "{rows}> {words}\nd  -").exit_code == 0
    }

    expect run_command("-", input: "{rows}> delay a by 1\nd  -").stderr.contains("row 'by'")
    expect run_command("-", input: "{rows}> send a with by within 1\nd  -").stderr
      .contains("row '1'")
  })
}
