# Reviews

Nothing below is still open. The bug and questions 1, 2, 3 and 9 were mended, as were the marks that look
like something else, and the owner has settled the other questions as built.

## 2027-01-08, after "Let a double click keep its mark"

**Tried,** on the built program:
- 100,000 random diagrams with every operation, stacks, failures and repeated marks, against a new
  model of README.md and NOTES.md. Every row and every refusal's line agreed.
- The gaps that README.md, NOTES.md and the claims name, which gave the bug and the questions below.
- Odd text: a byte order mark, CR LF, control characters, no-break spaces, rows named like keywords,
  the largest N, a diagram twice or in Markdown, and files cut short. Links, pipes, a slow standard
  input, a missing file among good ones, and the report piped back in. Nothing was wrong.
- Rows of 3 million moments, stacks of a million and 200,000 operations. None took over 3 s or 1.4 GB.

### Bug: an abandoned payment's late reply is shown as its retry's answer

    clicks   -a---a--------
    back     --x-----------
    reply    ----a---------
    > send clicks with reply unless back
    charges  -a---a--------
    > debounce charges for 4
    calm     ---------a----
    > delay reply by 6
    slow     ----------a---
    > latest calm with slow
    page     --------------

**Right:** `page` is empty, or the diagram is refused. Back abandons the first payment at moment 2. The
only reply leaves at 4, before the retry is clicked at 5, so it can only be that payment's late reply.
SPEC.md says that it "never appears in the result", and rule 10 in NOTES.md, which is the owner's, adds
"whatever operations the payment goes through afterwards". With the retry marked `b`, `page` is empty.
A `send` that reads `charges` with `slow` directly is refused.

**The program** says `moment 10: expected nothing, computed a` and exits with 1. With the late reply
drawn on `page`, it says `ok` and exits with 0. `send calm with slow` and then `answered` show it too.
NOTES.md does say that a request that a `debounce` dropped doesn't count, but that contradicts its rules
2 and 10. The diagram was refused before marks could repeat.

### For the owner to decide
Each of these does what README.md or NOTES.md says.

1. **Should the ignored half of a double click share its payment's cancellation?** With clicks `-a-a`,
   reply `-------a` and `within 4`, the only payment expires at 5. A `latest` or `send` on the `ignored`
   row shows its late reply at 7, with no warning. So does `latest` after that row is merged with the
   payments and debounced.
2. **Should a second `send` remember a first try that it ignored?** Let `a` expire at 4 and be retried
   at 6, and merge those payments with a `b` at 0, giving `ba----a`. A second `send`, with replies
   `--b----a`, ignores the first `a` as `b` is pending. It shows the reply at 7 as the retry's answer,
   though it could be the first try's.
3. **How should a retry that succeeds be drawn?** Clicks `-a----a` with reply `--------a` and `within 3`
   are refused (the open question in NOTES.md). The message says to give the retry its own mark, but
   then it's another order. With clicks `-a----b----a` and reply `--------b`, the last `a` is sent
   although the retry paid for it, and a diagram that shows that second charge passes.
4. **Should a click that was never sent make a later one a retry?** If `a` reaches a `send` already
   canceled, as when a `debounce` releases it at Back, and a fresh `a` is then sent and answered, the
   diagram is refused. Only one payment went out there, so the reply could be to no other.
5. **Should a late reply make its order paid?** With clicks `-a------a`, reply `------a` and `within 3`,
   the second click is sent after the bank has replied to the first. That may be a double charge, and
   it passes.
6. **Should a failure cancel the payment that's pending?** Clicks `-a---#` with `within 5`, delayed by
   4, let `latest` show a reply at 8, past the deadline at 6.
7. **Should a canceled reply still answer?** A reply at 3 that goes through `cancel` with Back at 4, and
   then `delay` by 3, is shown by `answered` at 6, after Back.
8. **Should there be a limit on size?** A 1 KB diagram that merges a row with its own copy 22 times takes
   0.9 GB and prints 264 MB. That matters only if it's run on strangers' diagrams.

## 2027-01-08, a second look at the same code

**No new bug.** The one above is still there.

**Tried,** on the program from `stet release`:
- 60,000 random diagrams with every operation. Each got the same report as from `stet build`. The 46,874
  that the program accepted before the double-click ticket kept their output, as that ticket requires.
- The 56,171 accepted ones again, changed in ways whose effect is known without a model. Pasting in the
  computed rows passes, and both rows are then drawn alike. Tripling every moment and wait, or renaming
  the marks, changes nothing else. Cutting the inputs off at any place changes nothing before it.
- 20,000 files in one run with only 64 descriptors, a file or `-` given twice, and file names with
  wildcards, newlines, escape codes or bytes that aren't UTF-8. Odd spellings of N, and UTF-16.
- About 40,000 Unicode characters as marks. All that are accepted are one column wide, though a few look
  like something else: U+01C0 like `|`, U+FF70 like a dash, and U+FFA0 like a space.
- One very long row among many short ones, and a tall stack delayed a long way. Each took under a second,
  but files of 120 to 160 KB printed 200 to 400 MB, which adds to question 8.
- Payments of two steps, and results used as clicks or triggers, which gave most of the questions below.

### For the owner to decide
None of these breaks a rule in README.md or NOTES.md, but each could mislead a user.

9. **Should a row that nothing checks or reads be refused?** Here `> answered charges` was forgotten, so
   `page` is taken as an input. It shows four answers to one payment, and the diagram is `ok`.

       clicks   -a-a----
       reply    -----a--
       > send clicks with reply
       charges  -a------
       page     -a-a-a-a

10. **Should a newer request cancel the older one's next step?** Card `b` replaces `a` at 4, but `a`'s
    second reply is shown at 7, and this passes. A `cancel` on `cards` would carry on to that step. If the
    second step is a `send` at 5, it charges `a` after `b` was chosen.

        cards    -a--b-----
        token    --a-------
        reply    -------a--
        > latest cards with token
        ready    --a-------
        > latest ready with reply
        page     -------a--

11. **Should Back stop a click that's still on its way to `send`?** Take clicks `-a`, Back at 2 and
    `debounce for 3`. Then `send calm with reply unless back` charges `a` at 4, after Back, and shows its
    reply. `unless` only abandons what's pending, so the clicks need a `cancel` as well.
12. **How should a fallback be drawn?** To try a second bank on a timeout, one would write
    `send sorry with backup` on the `expired` row. Nothing is ever sent, since that row's events are all
    canceled already. The same goes for voiding a payment from the `abandoned` row.
13. **Should a request that arrives canceled replace a live one in `latest`?** Let `b` go out at 1, and
    merge in an `a` that a `debounce` releases at Back, at 4. Then `latest` drops `b`'s reply at 6, though
    `b` wasn't canceled and `a` can't be answered. A `send` ignores such a click.
14. **Should `cancel reply on left` keep out a reply in Back's column?** With `back` above `reply`, both
    at 4, the payment is abandoned. But `left`, its `abandoned` row, has to be drawn below `reply`, so
    that `cancel` still shows the reply. The payment then looks both abandoned and paid.
