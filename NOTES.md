# Notes

## Open questions
- **Who wins a tie?** SPEC.md doesn't say. Here nobody does: the leader is undefined, and the lead is 0. Brazilian law gives a tie to the older candidate, which the rows don't show.
- **Should a flagged formula be refused?** Here it's flagged and still computed exactly, by sending the values that it needs.

## Rules that must always hold
1. However the rows are divided, and in whatever order the pieces are merged, I get exactly the result that one list of all the rows would give.
2. A percentage comes from merged counts. Nothing is rounded until it's printed, and no total is too large to be exact.
3. A town's winner is chosen only after all of the town's pieces are combined. The same goes for everything else that's finished.
4. A tie never goes to whoever happened to be counted first.
5. Two towns with the same name, in different states, are never counted as one.
6. If a formula needs every individual value, I'm told so.
7. A row that can't be read stops the count. It's never skipped or guessed at.
