# Notes

## Open questions
None.

## Rules that must always hold
1. A stream emits nothing after it ends.
2. A canceled request's late reply is never shown as the answer to it, or to a request it has met,
   whatever operations follow. A payment that expires or is abandoned counts as canceled.
3. Events in one column follow one order, from top to bottom, whatever the operation.
4. Events stacked at one moment take no extra time.
5. No operation makes up an event, or loses one that its rule keeps.
6. A diagram passes only if every row is either checked or read by an operation, and every expected row
   is exactly the computed one. Every moment at which they differ is pointed out.
7. A diagram that can't be read for sure is refused with its line, and never guessed at.
8. No payment is sent while another is pending, and a paid order is never sent again by the same `send`.
9. Each click before the end is either sent or ignored, and each payment has one outcome at most.

## Other rules
Reading a diagram:
- A row's name is letters, digits, `_` and `-`, begins with a letter or a digit, and is used once.
- Each character of a name is one column wide, its digits are 0 to 9, and a row has no tabs.
- An uppercase or lowercase letter is one in Unicode's category Lu or Ll, so `ª`, `ʰ` and `ǅ` aren't marks.
- A stacked symbol is directly under another symbol, with no blank line or comment between.
- The whole diagram may be indented.
- Lines end with LF or CR LF. A lone CR, U+0085, U+2028 or U+2029 is refused, even in a comment.
- An operation can't name a row twice. Its N may be 0.

Requests and replies:
- `latest` drops a reply whose mark belongs to no request that has been sent by then.
- A newer request in `latest` doesn't put the older one in doubt.
- A `#` in a row of replies belongs to no one request, so it ends the result even after Back or a
  newer request.
- A reply answers its payment even if the reply itself is already canceled.
- A reply that's shown takes on its request's cancellation and doubt, and keeps its own, for when a further
  `latest` or `send` takes it as a request. A reply's own doubt doesn't stop it from answering.

Cancellation and doubt:
- A cancellation belongs to one click or payment. The others with its mark are at most in doubt.
- `cancel` doesn't describe code that only stops sending, such as RxJS's `takeUntil` before `switchMap`.
- A `debounce` after `cancel` releases the click that it's holding at the moment of Back, already
  canceled. To drop that click, put `cancel` after `debounce`.
- If the event that cancels a request is also its reply, that reply is in time. Those stacked under it
  are late.
- A payment that's pending at a failure isn't canceled by its deadline or by the trigger.
- Requests in one row meet whichever is the earlier, even if the canceled one comes after the reply.
- Only a canceled request puts others in doubt. One that's only in doubt doesn't pass that on to those
  it meets.
- A diagram is refused for doubt even if the late reply has already come once, since replies can repeat.

Reports and refusals:
- Rows are compared by what happens in them, so trailing dashes don't matter. The order within a
  stack does.
- A timeout or a delayed event past the edge of the drawing is still computed, and counts as a difference.
- The picture goes at most 40 moments past the longest drawn row, and then shows `...`. Every
  difference is still listed. Comments aren't printed.
- An input that no operation names is refused even if a result differs. Any other refusal goes first.
- Refusals go to standard error, as `FILE:LINE: reason` where there's a line.
- In a word that a refusal quotes, a control or invisible character is shown like `<U+001B>`. That
  includes a blank letter in a row's name, any space but the plain one, and private or unassigned
  characters. A combining accent is shown as it is.
