# Notes

## Open questions
- **May a read start before its branch is known?** SPEC.md forbids that only for changes, so yes. If
  the branch isn't taken, the read's reply or failure is ignored. Services see some extra reads.
- **Does such a guess count as a call that has to keep its order?** We say yes. So that it can never
  overlap or hold up a change to the same thing, a read isn't guessed where that could happen.
- **How fine is a "thing"?** It's a declared name, such as `stock`. Two products' stock is one thing.
- **Which languages?** SPEC.md names none. Handlers are in a small language of our own, and the
  output is Python, with asyncio.

## Rules that must always hold
1. The faster handler gives me the same page, and makes the same changes, as the one I wrote.
2. Calls that touch the same thing keep their order whenever either changes it.
3. Nothing is changed until its conditions are known and all earlier calls have succeeded.
4. If several calls fail, I'm told of the earliest in the source, and never of one in a branch that
   wasn't taken.
5. Merging two reads never gives me a reply from before a change.
6. No call waits for something that it doesn't need, so my page is never slower than it was.
