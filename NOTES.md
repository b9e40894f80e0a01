# Notes

## Open questions
None.

## Rules that must always hold
1. A stream emits nothing after it ends.
2. A canceled request's late reply is never shown as the answer to it, or to a request it has met,
   whatever operations follow.
3. Events in one column follow one order, from top to bottom, whatever the operation.
4. Events stacked at one moment take no extra time.
5. No operation makes up an event, or loses one that its rule keeps.
6. A diagram passes only if every expected row is exactly the computed one, and every moment at
   which they differ is pointed out.
7. A diagram that can't be read for sure is refused with its line, and never guessed at.
8. No payment is sent while another is pending.
9. Each click before the end is either sent or ignored, and each payment has one outcome at most.
10. The late reply to an expired or abandoned payment is never shown as its answer, whatever
    operations the payment goes through afterwards.
11. An order that's been paid is never sent again by the same `send`.
12. In a diagram that passes, every row is either checked or read by an operation.

## Other rules
The owner has settled these six:
- `cancel` also cancels the requests that are already out. So it doesn't describe code that only
  stops sending, such as RxJS's `takeUntil` before `switchMap`.
- A `debounce` after `cancel` releases the click that it's holding at the moment of Back, already
  canceled. To drop that click, put `cancel` after `debounce`.
- A `#` in a row of replies belongs to no one request, so it ends the result even after Back or a
  newer request.
- A column is read from top to bottom, and an operation's timer is on the operation's own line.
- A reply has its request's mark, so `latest` refuses a row of requests that uses a mark twice.
- After its last dash, a row with no end is silent for ever. So a timeout or a delayed event past the
  edge of the drawing is still computed, and counts as a difference.

Payments:
- A click's mark stands for its order, and may be used any number of times. An order is paid once its
  payment has been answered, and each `send` keeps its own account of that.
- `send` sends a click unless a payment is pending, its order is paid or the click is already canceled.
  The payment is pending until the first of its reply, its deadline, an event of the trigger, and its
  click's cancellation. `ignored`, `answered`, `expired` and `abandoned` show those moments.
- A click that's ignored only because a payment is pending moves no deadline, and a later click with its
  mark can be sent. If it's canceled, it puts that one in doubt.
- A late reply doesn't make its order paid.
- A cancellation belongs to one click or payment. The others with its mark are at most in doubt.
- A payment that expires or is abandoned is canceled from there on. Every event keeps its click's
  cancellation, and an answer keeps its reply's too.
- All five rows complete once the clicks have and nothing is pending, or fail with the first named row
  that fails before that.
- A payment that's pending at a failure isn't canceled by its deadline or by the trigger.
- A reply answers its payment even if the reply itself is already canceled.

Doubt:
- Requests in one row meet whichever is the earlier, even if the canceled one comes after the reply.
- Only a canceled request puts others in doubt. One that's only in doubt doesn't pass that on to those
  it meets.
- A newer request in `latest` only keeps the older one's replies out of that result. It doesn't cancel
  the older one's next step, or put anything in doubt.
- A reply that's shown takes on its request's doubt and keeps its own, for when it's the request of a
  further step. A reply's own doubt doesn't stop it from answering.
- A diagram is refused even if the late reply has already come once, since replies can repeat.

The rest:
- A file with no operation is refused, so that an empty file can't pass as checked.
- An input that no operation names is refused even if a result differs. Any other refusal goes first.
- A row's name is letters, digits, `_` and `-`, begins with a letter or a digit, and is used once.
- Names and marks are one column wide for each character, and a row has no tabs. Digits are 0 to 9.
- An uppercase or lowercase letter is one in Unicode's category Lu or Ll, so `ª`, `ʰ` and `ǅ` aren't marks.
- A stacked symbol is directly under another symbol, with no blank line or comment between.
- The whole diagram may be indented.
- Lines end with LF or CR LF. A lone CR, U+0085, U+2028 or U+2029 is refused, even in a comment.
- An operation can't name a row twice. Its N may be 0.
- `latest` drops a reply whose mark belongs to no request that has been sent by then.
- A reply that `latest` lets through is canceled when its request is, if a further `latest` or `send`
  takes it as a request.
- If the event that cancels a request is also its reply, that reply is in time. Those stacked under it
  are late.
- Rows are compared by what happens in them, so trailing dashes don't matter. The order within a
  stack does.
- The picture goes at most 40 moments past the longest drawn row, and then shows `...`. Every
  difference is still listed. Comments aren't printed.
- With several files, each is checked even if an earlier one is refused, and the highest exit code
  is the command's. Refusals go to standard error, as `FILE:LINE: reason` where there's a line.
- In a word that a refusal quotes, a control or invisible character is shown like `<U+001B>`. That
  includes a blank letter in a row's name, any space but the plain one, and private or unassigned
  characters. A combining accent is shown as it is.
