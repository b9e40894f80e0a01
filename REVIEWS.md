# Reviews

## 2027-01-08, after "Let a double click keep its mark"

**Tried,** on the built program:
- 100,000 random diagrams with every operation, stacks, failures and repeated marks, against a new
  model of README.md and NOTES.md. Every row and every refusal's line agreed.
- The gaps that README.md, NOTES.md and the claims name, which gave the bug and the questions below.
- Odd text: a byte order mark, CR LF, control characters, no-break spaces, rows named like keywords,
  the largest N, a diagram twice or in Markdown, and files cut short. Links, pipes, a slow standard
  input, a missing file among good ones, and the report piped back in. Nothing was wrong.
- Rows of 3 million moments, stacks of a million and 200,000 operations. None took over 3 s or 1.4 GB.

### Bug: an abandoned payment's late reply is shown as its retry's answer

    clicks   -a---a--------
    back     --x-----------
    reply    ----a---------
    > send clicks with reply unless back
    charges  -a---a--------
    > debounce charges for 4
    calm     ---------a----
    > delay reply by 6
    slow     ----------a---
    > latest calm with slow
    page     --------------

**Right:** `page` is empty, or the diagram is refused. Back abandons the first payment at moment 2. The
only reply leaves at 4, before the retry is clicked at 5, so it can only be that payment's late reply.
SPEC.md says that it "never appears in the result", and rule 10 in NOTES.md, which is the owner's, adds
"whatever operations the payment goes through afterwards". With the retry marked `b`, `page` is empty.
A `send` that reads `charges` with `slow` directly is refused.

**The program** says `moment 10: expected nothing, computed a` and exits with 1. With the late reply
drawn on `page`, it says `ok` and exits with 0. `send calm with slow` and then `answered` show it too.
NOTES.md does say that a request that a `debounce` dropped doesn't count, but that contradicts its rules
2 and 10. The diagram was refused before marks could repeat.

### For the owner to decide
Each of these does what README.md or NOTES.md says.

1. **Should the ignored half of a double click share its payment's cancellation?** With clicks `-a-a`,
   reply `-------a` and `within 4`, the only payment expires at 5. A `latest` or `send` on the `ignored`
   row shows its late reply at 7, with no warning. So does `latest` after that row is merged with the
   payments and debounced.
2. **Should a second `send` remember a first try that it ignored?** Let `a` expire at 4 and be retried
   at 6, and merge those payments with a `b` at 0, giving `ba----a`. A second `send`, with replies
   `--b----a`, ignores the first `a` as `b` is pending. It shows the reply at 7 as the retry's answer,
   though it could be the first try's.
3. **How should a retry that succeeds be drawn?** Clicks `-a----a` with reply `--------a` and `within 3`
   are refused (the open question in NOTES.md). The message says to give the retry its own mark, but
   then it's another order. With clicks `-a----b----a` and reply `--------b`, the last `a` is sent
   although the retry paid for it, and a diagram that shows that second charge passes.
4. **Should a click that was never sent make a later one a retry?** If `a` reaches a `send` already
   canceled, as when a `debounce` releases it at Back, and a fresh `a` is then sent and answered, the
   diagram is refused. Only one payment went out there, so the reply could be to no other.
5. **Should a late reply make its order paid?** With clicks `-a------a`, reply `------a` and `within 3`,
   the second click is sent after the bank has replied to the first. That may be a double charge, and
   it passes.
6. **Should a failure cancel the payment that's pending?** Clicks `-a---#` with `within 5`, delayed by
   4, let `latest` show a reply at 8, past the deadline at 6.
7. **Should a canceled reply still answer?** A reply at 3 that goes through `cancel` with Back at 4, and
   then `delay` by 3, is shown by `answered` at 6, after Back.
8. **Should there be a limit on size?** A 1 KB diagram that merges a row with its own copy 22 times takes
   0.9 GB and prints 264 MB. That matters only if it's run on strangers' diagrams.
