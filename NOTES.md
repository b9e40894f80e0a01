# Notes

## Open questions
- **Which order do simultaneous events follow?** SPEC.md asks for one order, and doesn't give it.
  Here a column is read from top to bottom, and an operation's timer sits on the operation's own
  line. So a reply in the very column of its cancellation is late if its row is below the one that
  cancels, and in time if it's above. A reply exactly on a timeout's deadline is in time.
- **How is a reply tied to its request?** Here it has the same mark. So `latest` refuses a row of
  requests that uses a mark twice, and doesn't guess which of them was answered.
- **What follows the last dash of a row that has no end?** Here it's silence for ever. So a timeout
  or a delayed event past the edge of the drawing is still computed, and counts as a difference.

## Rules that must always hold
1. A stream emits nothing after it ends.
2. A canceled request's late reply never appears in the result.
3. Events in one column follow one order, from top to bottom, whatever the operation.
4. Events stacked at one moment take no extra time.
5. No operation makes up an event, or loses one that its rule keeps.
6. A diagram passes only if every expected row is exactly the computed one, and every moment at
   which they differ is pointed out.
7. A diagram that can't be read for sure is refused with its line, and never guessed at.
