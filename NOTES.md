# Notes

## Open questions
- **May a multirest begin at a marked bar?** SPEC.md says that a multirest "never covers" a bar that opens with a rehearsal mark, key change or meter change. It also says that such a bar "starts a new run", and that each run becomes a single multirest. Both can't hold for a marked bar that's empty. We follow the second, as engravers do: 8 empty bars from letter B are one 8-bar rest with B over its start, and not a 1-bar rest and a 7-bar rest.
- **What does a worker acknowledge?** We take it to be the finished job, and not the receipt of the score. So a movement isn't lost if its worker dies halfway through.

## Rules that must always hold
1. No multirest runs through a rehearsal mark, a key change or a meter change.
2. Every part has exactly as many bars as its movement, and every note and sign is in the bar where the score has it.
3. A player reads one multirest for each run of empty bars, and never two where one would do.
4. No two workers hold the same movement at once.
5. If a worker leaves before acknowledging, its movement goes to the worker who has waited longest.
6. A movement or a set of parts that the server has confirmed is still there after a crash.
7. A movement is done only when every instrument has its part.
