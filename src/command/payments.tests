// What `send` does with clicks that each have a mark of their own.
import server/scenarios
import ../main { expect_passes, expect_refused }

test "a shopper can pay again after a timeout" with scenarios {
  expect_passes("""
    // A double click, a slow bank, and a second try.
    clicks   ---a-b-----c------
    reply    ---------a---bc-c-
    > send clicks with reply within 4
    charges  ---a-------c------
    > ignored charges
    spare    -----b------------
    > answered charges
    page     --------------c---
    > expired charges
    sorry    -------a----------
    > latest charges with reply
    raw      --------------c-c-
    """)
}

test "a shopper can pay again after Back, and a delayed payment stays canceled" with scenarios {
  expect_passes("""
    clicks   --a----b-----c---|
    back     x---x------x---x--
    reply    ------a--b--b---c-
    > send clicks with reply unless back
    charges  --a----b-----c---|
    > abandoned charges
    left     ----a----------c-|
    > answered charges
    page     ---------b-------|
    > delay charges by 1
    wire     ---a----b-----c---|
    > latest wire with reply
    raw      ---------b--b-----
    """)
}

test "ties in a send follow the usual order" with scenarios {
  expect_passes("""
    clicks   -a--c-d--e-f-
              b
    reply    ----a--------
    back     -----------x-
    > send clicks with reply within 3 unless back
    charges  -a----d----f-
    > ignored charges
    spare    -b--c----e---
    > answered charges
    page     ----a--------
    > expired charges
    sorry    ---------d---
    > abandoned charges
    left     -----------f-
    """)
}

test "a delayed send has no outcomes" with scenarios {
  text = """
    clicks   -a----
    reply    ---a--
    > send clicks with reply
    charges  -a----
    > delay charges by 1
    wire     --a---
    > answered wire
    page     ---a--
    """

  expect_refused(text, "7: 'wire' isn't the result of a send")
}
