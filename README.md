# marbles

Checks a checkout team's marble diagrams. It reads the aligned rows, works out what each operation
emits, draws that beneath the expected row, and marks the differences.

    stet release -o out/marbles      # builds it
    out/marbles examples/double-click.txt

That file has:

    clicks   -a-b------c----|
    > debounce clicks for 3
    charges  ----a-b------c-|

And the command prints:

    (moment)    0    5    10   15
    clicks      -a-b------c----|

    > debounce clicks for 3
    charges     ----a-b------c-|
    (computed)  ------b------c-|
    (differs)       ^
      moment 4: expected a, computed nothing

    examples/double-click.txt: FAILED, 0 of 1 operation as expected

Give it one or more files with a diagram in each, or `-` for standard input. It exits with 0 if every
row is as expected, 1 if any differs, and 2 if a file can't be checked. examples/ has more diagrams.

## Drawing a diagram

A row is a name and a dashed line. All names begin in one column, and so do all dashed lines, lined
up with spaces. Each character is one moment, counted from 0. `//` begins a comment.

| Character | Means |
|-|-|
| `-` | nothing happens |
| a letter or a digit | an event with that mark |
| `\|` | the stream completes |
| `#` | the stream fails |

Only dashes may follow an end. A row with no end stays open and silent for ever.

To put several things at one moment, stack them on the lines below. They take no extra time, so
there are no brackets. Here `a` and `b` are at moment 1, and `c` and the end are at moment 4:

    clicks  -a--c
             b  |

A line that begins with `>` is an operation, and the row below it is its expected result. It can name
any rows above it. If one of those is a result too, it reads what was computed for that row.

| Operation | What it emits |
|-|-|
| `delay ROW by N` | Everything N moments later, including the end. |
| `merge ROW ROW ...` | The events of all the rows. It fails with the first that fails, and completes once all have. |
| `debounce ROW for N` | An event N moments later, unless another comes by then. A completion releases the waiting event at once, and a failure drops it. |
| `timeout ROW after N` | The row, until N moments pass with nothing in it, counted from moment 0 and from each event. Then it fails. |
| `cancel ROW on TRIGGER` | The row, until the trigger's first event, where it completes. If the trigger fails first, so does the result. To cancel a request, cancel the row with its replies. |
| `latest REQUESTS with REPLIES` | The replies to whichever request is the latest when they arrive. A reply has its request's mark, so each request needs a mark of its own. It ends as a merge does. |

## Where the promise about late replies stops

A late reply is kept out in two cases: `cancel` is applied to the row that has the reply, or `latest`
has seen a newer request. **Canceling a row of requests doesn't cancel one that's already been sent.**
It only ends that row, and `latest` still lets through the reply to its last request. So here `a` is
shown at moment 6, after Back was pressed:

    pay    -a-------
    back   ----x----
    reply  ------a--
    > cancel pay on back
    live   -a--|
    > latest live with reply
    leaky  ------a--

To keep it out, put `cancel` after `latest`, as examples/back-button.txt goes on to do. The promise is
also about one operation's result. A later operation that names the original row of replies sees all
of them.

## The order within a moment

**Read the column from top to bottom.** That's the only rule, and it means that:

- A stack's upper event goes first.
- An upper row goes before a lower one, in whatever order an operation names them. So a reply in the
  column of its cancellation gets through if its row is the upper one, and is late if it's the lower.
- A timer is on its operation's line, below the rows that it reads. So a reply exactly on the deadline
  is in time, and a click just as the quiet runs out starts the wait again.

## What's proved, and what's tested

Proved, for any streams that an operation is given (src/stream.stet and src/rules.stet):

- A stream's events are in order of time, and it has none after its end.
- `cancel` emits nothing that comes after its trigger's first event. `latest` emits no reply to a
  request once a later request has been sent.
- `delay`, `debounce`, `timeout`, `cancel`, `latest` and a merge of two rows emit just the events and
  the end that the table gives, at those moments and in the order above. So a stack takes no extra
  time in any of them.
- Two events that `debounce` emits are more than N moments apart, unless the end released the second.

It's also proved that the count of wrong rows is 0 just when each drawn stream equals the computed one.

Only tested: reading a diagram, giving each operation its rows and telling it which is the upper,
merging three or more rows, finding the moments that differ, drawing, and the exit codes. The tests
compare whole diagrams with a separate model that goes one moment at a time, on every pair of small
rows and on random chains of operations. A script runs rows of a million moments, and a chain of
100,000 operations. That a wait stays within a 64-bit count of moments is checked at run time.
