// What happens when clicks share a mark.
import server/scenarios
import ../main { expect_passes, expect_refused, run_on }

test "a double click keeps its mark" with scenarios {
  expect_passes("""
    clicks   -a-a----|
    reply    -----a---
    > send clicks with reply within 6
    charges  -a------|
    > ignored charges
    spare    ---a----|
    > answered charges
    page     -----a--|
    """)
}

test "a mark may be repeated in one stack" with scenarios {
  expect_passes("""
    reply    ----a---b-
    clicks   -a--a-----
              a  b
              a  b
    > send clicks with reply
    charges  -a--b-----
    > ignored charges
    spare    -a--a-----
              a  b
    > answered charges
    page     ----a---b-
    """)
}

test "repeats don't move the deadline" with scenarios {
  expect_passes("""
    clicks   -a-aa---|
    reply    ---------
    > send clicks with reply within 5
    charges  -a------|
    > ignored charges
    spare    ---aa---|
    > expired charges
    sorry    ------a-|
    """)
}

test "an ignored order can be sent later, with its own deadline" with scenarios {
  expect_passes("""
    clicks   -a-b---b-----|
    reply    ----ba-----b--
    > send clicks with reply within 4
    charges  -a-----b-----|
    > ignored charges
    spare    ---b---------|
    > answered charges
    page     -----a-----b-|
    > expired charges
    sorry    -------------|
    """)
}

test "a paid order isn't charged again" with scenarios {
  expect_passes("""
    clicks   -a----a-b---a-b|
    reply    ---a---a--b-----
    > send clicks with reply
    charges  -a------b------|
    > ignored charges
    spare    ------a-----a-b|
    > answered charges
    page     ---a------b----|
    """)
}

test "each send keeps its own account of what's paid" with scenarios {
  expect_passes("""
    clicks   -a-b--b-a-
    fast     --a-b-----
    slow     ----a--b--
    > send clicks with fast
    one      -a-b------
    > send clicks with slow
    other    -a----b---
    """)
}

test "a second charge for a paid order is a difference" with scenarios {
  text = """
    clicks   -a---a---|
    reply    ---a---a--
    > send clicks with reply
    charges  -a---a---|
    > answered charges
    page     ---a---a-|
    """

  run_on("twice.txt", text, result => {
    expect result.exit_code == 1 and result.stderr == ""
    expect result.stdout.lines().filter(line => line.starts_with("  moment"))
      == ["  moment 5: expected a, computed nothing", "  moment 7: expected a, computed nothing"]
    expect result.stdout.ends_with("twice.txt: FAILED, 0 of 2 operations as expected\n")
  })
}

test "latest refuses a double click" with scenarios {
  text = """
    clicks   -a-a---
    reply    -----a-
    > latest clicks with reply
    page     -----a-
    """

  expect_refused(text, "3: two requests are marked 'a', so a reply could answer either")
}
