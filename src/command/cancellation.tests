// What a failure or a cancellation stops, and what it doesn't.
import server/scenarios
import ../main { expect_passes }

test "a failure drops a debounce's waiting click, and a trigger's failure ends a cancel"
    with scenarios {
  expect_passes("""
    clicks   -a--b-#
    back     -----#
    > debounce clicks for 2
    calm     ---a--#
    > cancel clicks on back
    live     -a--b#
    """)
}

test "a newer request doesn't cancel an older one's next step" with scenarios {
  expect_passes("""
    cards    -a--b-----
    token    --a-------
    reply    -------a--
    > latest cards with token
    ready    --a-------
    > latest ready with reply
    page     -------a--
    """)
}

test "a cancel above a send abandons its payment" with scenarios {
  expect_passes("""
    clicks   -a----b----
    back     -------x---
    reply    --------ab-
    > cancel clicks on back
    live     -a----b|
    > debounce live for 2
    calm     ---a---b
                    |
    > send calm with reply
    charges  ---a---|
    > abandoned charges
    left     -------a
                    |
    > ignored charges
    spare    -------b
                    |
    > answered charges
    page     -------|
    """)
}

test "unless doesn't stop a click on its way, and an expired click is never sent" with scenarios {
  expect_passes("""
    clicks   -a-------
    back     --x------
    reply    --------a
    > debounce clicks for 3
    calm     ----a----
    > send calm with reply within 2 unless back
    charges  ----a----
    > cancel calm on back
    live     --|
    > send live with reply within 2 unless back
    safe     --|
    > expired charges
    sorry    ------a--
    > send sorry with reply
    backup   ---------
    > ignored backup
    spare    ------a--
    """)
}
