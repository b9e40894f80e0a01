# Notes

## Open questions
- **Does canceling a row of requests also cancel the request that's still out?** Here it does, since
  SPEC.md says that a canceled request's late reply never appears (examples/back-button.txt). Real
  code that only stops sending, such as RxJS's `takeUntil` before `switchMap`, would show that reply,
  and `cancel` doesn't describe such code.
- **Should Back drop a click that `debounce` is still holding?** Here `cancel` ends its row with `|`,
  so a `debounce` after it releases that click at the moment of Back, though `latest` then drops its
  reply. Putting `cancel` after `debounce` drops the click.
- **Can a canceled request's late reply be a failure?** Here a `#` in a row of replies belongs to no
  one request, so it always ends the result of `latest`, even after Back or a newer request. To keep it
  out, a failure would need its request's mark.
- **Which order do simultaneous events follow?** SPEC.md asks for one order, and doesn't give it.
  Here a column is read from top to bottom, and an operation's timer sits on the operation's own
  line. So a reply in the very column of its cancellation is late if its row is below the one that
  cancels, and in time if it's above. A reply exactly on a timeout's deadline is in time.
- **How is a reply tied to its request?** Here it has the same mark. So `latest` refuses a row of
  requests that uses a mark twice, and doesn't guess which of them was answered.
- **What follows the last dash of a row that has no end?** Here it's silence for ever. So a timeout
  or a delayed event past the edge of the drawing is still computed, and counts as a difference.

## Rules that must always hold
1. A stream emits nothing after it ends.
2. A canceled request's late reply never appears in the result.
3. Events in one column follow one order, from top to bottom, whatever the operation.
4. Events stacked at one moment take no extra time.
5. No operation makes up an event, or loses one that its rule keeps.
6. A diagram passes only if every expected row is exactly the computed one, and every moment at
   which they differ is pointed out.
7. A diagram that can't be read for sure is refused with its line, and never guessed at.

## Other rules
- A file with no operation is refused, so that an empty file can't pass as checked.
- A row's name is letters, digits, `_` and `-`, begins with a letter or a digit, and is used once.
- Names and marks are one column wide for each character, and a row has no tabs. Digits are 0 to 9.
- A stacked symbol is directly under another symbol, with no blank line or comment between.
- The whole diagram may be indented.
- Lines end with LF or CR LF. A lone CR, U+0085, U+2028 or U+2029 is refused, even in a comment.
- An operation can't name a row twice. Its N may be 0.
- `latest` drops a reply whose mark belongs to no request that has been sent by then.
- A reply that `latest` lets through is canceled when its request is, if a further `latest` takes it
  as a request.
- Rows are compared by what happens in them, so trailing dashes don't matter. The order within a
  stack does.
- The picture goes at most 40 moments past the longest drawn row, and then shows `...`. Every
  difference is still listed. Comments aren't printed.
- With several files, each is checked even if an earlier one is refused, and the highest exit code
  is the command's. Refusals go to standard error, as `FILE:LINE: reason` where there's a line.
