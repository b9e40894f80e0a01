// When a reply to a request in doubt has the diagram refused.
import server/scenarios
import ../main { expect_passes, expect_refused }

fn in_doubt(line: Int, at: Int) -> Text {
  "{line}: the reply 'a' at moment {at} could answer a retry or be the late one to a canceled click, "
    + "so give the retry a mark of its own, and give the order's later clicks that mark too"
}

test "a reply that may be an expired payment's isn't shown as its retry's answer" with scenarios {
  text = """
    clicks   -a----a---
    reply    -------a--
    > send clicks with reply within 3
    charges  -a----a---
    > answered charges
    page     -------a--
    """

  expect_refused(text, in_doubt(line: 3, at: 7))
}

test "the advice for a retry covers the order's later clicks" with scenarios {
  text = """
    clicks   -a----a----a
    reply    --------a---
    > send clicks with reply within 3
    charges  -a----a-----
    """

  expect_refused(text, in_doubt(line: 3, at: 8))
}

test "a retry stays in doubt after a debounce has dropped the first try" with scenarios {
  text = """
    clicks   -a---a-----
    back     --x--------
    reply    ----a------
    > send clicks with reply unless back
    charges  -a---a-----
    > debounce charges for 4
    calm     ---------a-
    > delay reply by 6
    slow     ----------a
    > latest calm with slow
    page     ----------a
    """

  expect_refused(text, in_doubt(line: 10, at: 10))
}

test "a retry stays in doubt when a second send ignores the first try" with scenarios {
  text = """
    other    b-------
    clicks   -a----a-
    silent   --------
    reply    --b----a
    > send clicks with silent within 3
    charges  -a----a-
    > merge other charges
    all      ba----a-
    > send all with reply
    wire     b-----a-
    > answered wire
    page     --b----a
    """

  expect_refused(text, in_doubt(line: 9, at: 7))
}

test "the ignored half of a double click is in doubt once its payment expires" with scenarios {
  text = """
    clicks   -a-a----
    reply    -------a
    > send clicks with reply within 4
    charges  -a------
    > ignored charges
    spare    ---a----
    > latest spare with reply
    page     -------a
    """

  expect_refused(text, in_doubt(line: 7, at: 7))
}

test "a reply is shown if it's in time for both requests, or if they never meet" with scenarios {
  expect_passes("""
    clicks   -é-é-------
    silent   -----------
    bank     -----é-----
    receipt  ---------é-
    > send clicks with silent within 4
    first    -é---------
    // A reply on the deadline is in time for both halves of the double click.
    > ignored first
    spare    ---é-------
    > latest spare with bank
    early    -----é-----
    // The second bank's payment never meets the first bank's.
    > send clicks with bank
    second   -é---------
    > answered first
    one      -----------
    > answered second
    two      -----é-----
    > merge one two
    paid     -----é-----
    > latest paid with receipt
    page     ---------é-
    """)
}
