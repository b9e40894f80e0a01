# marbles

`marbles` is a command that checks a checkout team's marble diagrams. In such a diagram, each row is a
stream of events, such as clicks or a bank's replies, and each column is a moment. You name an operation
and draw the result that you expect from it. The command works out the real result, draws it beneath yours
and marks the differences. So you can find out on paper whether a double click is charged twice, or a late
reply reaches the page.

## Checking a diagram

From this folder, build the command and give it a diagram:

    stet build -o tmp/marbles
    tmp/marbles examples/double-click.txt

That file has a mistake in it, since the `debounce` only lets the second of two quick clicks through:

    // An impatient shopper clicks Pay twice, and we expect two charges. We're wrong.
    clicks   -a-b------c----|
    > debounce clicks for 3
    charges  ----a-b------c-|

So the command prints:

    (moment)    0    5    10   15
    clicks      -a-b------c----|

    > debounce clicks for 3
    charges     ----a-b------c-|
    (computed)  ------b------c-|
    (differs)       ^
      moment 4: expected a, computed nothing

    examples/double-click.txt: FAILED, 0 of 1 operation as expected

Give it one or more files with a diagram in each, or `-` for standard input. It exits with 0 if every
row is as expected, 1 if any differs, and 2 if a file can't be checked. The other diagrams in examples/
all pass.

To build a copy to ship, run `stet release -o out/marbles`, which proves the claims and runs the tests first.

## Drawing a diagram

A row is a name and a dashed line. All names begin in one column, and so do all dashed lines, lined
up with spaces. Each character is one moment, counted from 0. `//` begins a comment.

| Character | Means |
|-|-|
| `-` | nothing happens |
| a mark | an event with that mark |
| `\|` | the stream completes |
| `#` | the stream fails |

A mark is a digit from 0 to 9, or an uppercase or lowercase letter that's one column wide, such as `a`,
`é` or `Ж`.

Only dashes may follow an end. A row with no end stays open and silent for ever.

To put several things at one moment, stack them on the lines below. They take no extra time, so
there are no brackets. Here `a` and `b` are at moment 1, and `c` and the end are at moment 4:

    clicks  -a--c
             b  |

A line that begins with `>` is an operation, and the row below it is its expected result. It can name
any rows above it. If one of those is a result too, it reads what was computed for that row.

Any other row is an input, and **the diagram is refused if no operation names it**, since it may be an
expected row whose `>` line was forgotten. That slip can't be caught when a later operation reads the
row. A result needn't be named by anything.

| Operation | What it emits |
|-|-|
| `delay ROW by N` | Everything N moments later, including the end. |
| `merge ROW ROW ...` | The events of all the rows. It fails with the first that fails, and completes once all have. |
| `debounce ROW for N` | An event N moments later, unless another comes by then. A completion releases the waiting event at once, and a failure drops it. |
| `timeout ROW after N` | The row, until N moments pass with nothing in it, counted from moment 0 and from each event. Then it fails. |
| `cancel ROW on TRIGGER` | The row, until the trigger's first event, where it completes. If the trigger fails first, so does the result. Given requests, it also cancels those that are already out. |
| `latest REQUESTS with REPLIES` | The replies to whichever request is the latest when they arrive, unless it's been canceled by then. A reply has its request's mark, so each request needs a mark of its own. It ends as a merge does. |
| `send CLICKS with REPLIES [within N] [unless TRIGGER]` | The clicks that are sent as [payments](#payments), one at a time. |
| `ignored ROW`, `answered ROW`, `expired ROW`, `abandoned ROW` | A click's mark at the moment when that happens to it. ROW has to be the result of a `send` itself. |

## Payments

`send` follows each payment from its click to its outcome. Here (examples/retry.txt) `a` is clicked
twice and times out, Back abandons `c`, and only `d` is paid:

    clicks   -a-a----c----d---|
    back     ----------x-------
    reply    ------a----c---d--
    > send clicks with reply within 4 unless back
    charges  -a------c----d---|
    > ignored charges
    spare    ---a-------------|
    > expired charges
    sorry    -----a-----------|
    > abandoned charges
    left     ----------c------|
    > answered charges
    page     ---------------d-|

Either clause may be left out, but `within` goes first.

A click is **ignored**, and never queued, if a payment is pending, its order is already paid or the
click is already canceled. Otherwise it's sent, and is pending until the first of these:

- It's **answered** when a reply with its mark arrives. Any other reply does nothing.
- It has **expired** N moments after it was sent. N may be 0, and without `within` there's no deadline.
- It's **abandoned** at any event of TRIGGER, or when an operation above cancels the click.

A payment that expires or is abandoned is canceled from that point. An answered one isn't canceled by
its deadline or by TRIGGER. Every event in the five rows keeps any cancellation that its click had, and
an answer keeps its reply's too.

All five rows complete once CLICKS has completed and nothing is pending, whether or not REPLIES and
TRIGGER have. If any of those three fails first, they fail there, and a pending payment gets no outcome.

### Double clicks

A click's mark stands for its order, so **draw a double click with the same mark twice**, side by side
or in one stack. CLICKS may use a mark any number of times (examples/same-order.txt):

    clicks   -a-a----a-|
    reply    -----a-----
    > send clicks with reply within 6
    charges  -a--------|
    > ignored charges
    spare    ---a----a-|
    > answered charges
    page     -----a----|

- A repeat is ignored while a payment is pending, like any other click, and doesn't move the deadline.
- An order is **paid** once its payment is answered, and every later click with its mark is ignored.
  Each `send` keeps its own account of what's paid.
- A click that's ignored because another order is pending doesn't use up its mark. A later click with
  that mark can be sent, and its deadline counts from there.

An order that expired or was abandoned isn't paid, so a later click with its mark is sent as a retry.
But a reply with that mark could be the retry's or the late one to the first try, so the retry is
[in doubt](#requests-in-doubt), and **the diagram is refused if a reply would answer it**. To draw a retry
that's answered, give it a mark of its own, and **give the order's later clicks the new mark too**. With
the old mark they'd be taken for an unpaid order, and charged again.

`latest` refuses two requests with one mark. To use it on a double click, put a `send` or a `debounce`
before it that lets only one through. You can also give each click its own mark, but a `send` then takes
them for different orders.

## Late replies

A late reply is kept out if `cancel` is applied to its row, if `latest` has seen a newer request, or
if its request is canceled: it went through a `cancel` whose trigger has come, or it's a payment that
has expired or been abandoned. So here Back keeps `a` off the page:

    pay    -a-------
    back   ----x----
    reply  ------a--
    > cancel pay on back
    live   -a--|
    > latest live with reply
    page   ---------

A request stays canceled through any operations on its way to `latest` or `send`, and even if its row
had ended before Back. A `delay` moves the request, but not the moment at which it's canceled. A request
that's merged in from another row isn't canceled.

**Only `latest` and `send` tie a reply to its request.** Any other operation that names the original
row of replies sees all of them, as `merge live reply` would here.

### Requests in doubt

A reply can't say which try it's for. Requests with one mark **meet** when they share a row, or are
clicks of one `send`. If one of them is canceled there, the others are **in doubt**. Expiring and being
abandoned count as canceled. Doubt is kept through later operations just as cancellation is, even if the
canceled request is dropped.

**If a `latest` or a `send` would answer a request in doubt with a reply that's late for the canceled one,
the diagram is refused** at that operation's line. Here the payment expires at 5, so `latest` is refused:

    clicks   -a-a----
    reply    -------a
    > send clicks with reply within 4
    charges  -a------
    > ignored charges
    spare    ---a----
    > latest spare with reply
    page     -------a

Doubt does nothing else. A reply that's in time for both is shown, and one that's kept out stays out.

**Requests that never meet stay unrelated,** even with one mark. If the same clicks go to two `send`s,
a reply that's late for one's payment can still answer the other's. A cancellation only counts where they
meet, so the same goes for a request that's canceled after they've parted.

## Three traps

**A newer request in `latest` doesn't cancel an older one's next step.** It only keeps the older one's
replies out of that one result. Here card `b` replaces `a`, but `a` has had its token by then, so its
second reply still reaches the page:

    cards    -a--b-----
    token    --a-------
    reply    -------a--
    > latest cards with token
    ready    --a-------
    > latest ready with reply
    page     -------a--

**`unless` doesn't stop a click that's still on its way to the `send`.** It only abandons a payment that's
pending, so stopping the click takes a `cancel` as well. Here a `debounce` is holding the click when Back
is pressed. The first `send` charges it anyway, and the second doesn't:

    clicks   -a-------
    back     --x------
    reply    --------a
    > debounce clicks for 3
    calm     ----a----
    > send calm with reply unless back
    charges  ----a----
    > cancel calm on back
    live     --|
    > send live with reply unless back
    safe     --|

**A `send` on an `expired` or `abandoned` row sends nothing,** since those events are already canceled.
Here the second bank is never tried:

    clicks   -a------
    first    --------
    second   -----a--
    > send clicks with first within 2
    charges  -a------
    > expired charges
    sorry    ---a----
    > send sorry with second
    backup   --------

## The order within a moment

**Read the column from top to bottom.** That's the only rule, and it means that:

- A stack's upper event goes first.
- An upper row goes before a lower one, in whatever order an operation names them. So a reply in the
  column of its cancellation gets through if its row is the upper one, and is late if it's the lower.
- A result counts where its own row is drawn, and not where its events came from. So if `back` is above
  `reply`, but a merge of `back` is drawn below it and cancels it, a reply in that column is in time.
- A timer is on its operation's line, below the rows that it reads. So a reply exactly on the deadline
  is in time, and a click just as the quiet runs out starts the wait again. A click on a payment's
  deadline is ignored, unless something above it has settled the payment.
- A cancellation counts where its trigger or timer is drawn.

## What's proved, and what's tested

In short, it's proved that once a diagram has been read, each row is computed as this page says, every
difference is found and the exit code is right. It's also proved that a `send` never has two payments
pending or sends a paid order again. A canceled request's late reply is never shown as its answer: it's
either kept out or the diagram is refused. Much of reading the file, the printed picture and the wording
of messages are only tested.

The rest of this section has the details and the limits. The proofs are about runs that finish. That the
command doesn't crash, or run out of memory on a large diagram, is only tested.

**Reading a diagram** is in src/timeline.stet, src/diagram.stet and src/parser.stet. This much is proved
of one that's accepted:

- Each moment of a row has just the symbols in its column, from top to bottom, so a stack takes no
  extra time. A stream, drawn or computed, is in order of time and has no event after its end.
- No operation's line is skipped. Each operation is the one that its words ask for, on the rows above
  it that have those names. `ignored`, `answered`, `expired` and `abandoned` follow the `send` whose
  result they name.

The rest of reading is only tested: which lines make up a row, where its moment 0 is, that the rows
keep the file's order and each operation gets the row below it, and which texts are refused.

**Computing its rows** has its claims in src/rules.stet, src/latest.stet, src/doubt.stet,
src/payment_rules.stet, src/operation_rules.stet, src/check.stet, src/promises.stet and
src/payment_promises.stet. This much is proved of any diagram that has been read:

- Each result has just the events and the end that the table and [Payments](#payments) give, at those
  moments and in the order above. That covers a merge of any number of rows, which of two rows is the
  upper, and that an operation reads what was computed for a row and not what was drawn.
- A payment is only sent once every earlier one has had its outcome. Each click that comes before any
  failure is sent once or ignored once. A payment has one outcome at most, and an ignored click has none.
- An order that's been paid is never sent again by the same `send`.
- No event is made up or moved earlier. Each comes from a row that its operation, or its `send`, reads.
- Two events that `debounce` emits are more than N moments apart, unless the end released the second.
- An operation is refused in these three cases, and in no other: `latest` is given two requests with
  one mark; a `latest` or a `send` would answer a request [in doubt](#requests-in-doubt) with a reply
  that's late for the canceled one; or N moments after the last thing in its row (for `send`, CLICKS)
  would be past moment 9,223,372,036,854,775,807. Clicks that each have their own mark are never taken
  for a retry, unless one was in doubt already.

A canceled request's [late reply](#late-replies) is never shown as the answer to it, or to a request it
has met. These are the parts of that proof:

- The result of `cancel` has no event that comes after one of its trigger's.
- The result of `latest` has no reply that comes after a newer request.
- Neither `latest` nor `answered` shows a reply that comes after its request was canceled, expired or
  was abandoned, whatever operations the request went through.
- Nor do they show one that comes after that happened to a request that it has met, and an order that
  has expired or been abandoned in a `send` is never answered in that same `send`. These are checked on
  every `latest` and `send`, and the diagram is refused if such a reply would be shown.

The proof about doubt follows a request back by its mark and its moment. Where one stack has a mark twice
and only one of the two is in doubt, just this much is proved: each operation keeps each event's doubt,
and `latest` and `send` refuse a reply that's late by it.

**The verdict** is in src/check.stet, src/report.stet and src/main.stet. This much is proved:

- Every moment at which an expected row isn't what was computed is found, once and in order, and no
  other moment is. The report has a line for each.
- Once the command line is accepted, every file is checked. The exit code is 2 if any can't be read as
  a diagram, has no operation, has one that's refused or has an input that no operation names. Otherwise
  it's 0 if every expected row is exactly as computed, and 1 if any differs.
- In a diagram that passes, every row is either checked or read by an operation.

The picture and its pointers are only tested. So are the wording of each line and which row it's under,
the closing `ok` or `FAILED` with its count, and that the report is printed. So are a refusal's line and
wording, and that it shows the diagram's control and invisible characters by their code points. Outside
that proof, `--help` exits with 0, a wrong option with 2, and a report that can't be written with 101, or
141 if a pipe was closed.

**The tests** compare whole diagrams with a separate model that goes one moment at a time, on every
pair of small rows and on random chains of operations, and read printed reports back against it. They
make small slips at every place in a diagram, comment out its lines and change their ends, and it must
then be refused or be read as it looks. Every letter is tried as a mark. A script runs rows of a million
moments, chains of 100,000 operations, a merge of 100,000 rows, 500 payments among a million replies and
a million clicks with one mark.
