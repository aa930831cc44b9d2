# Notes

## Open questions
- **May a multirest begin at a marked bar?** SPEC.md says that a multirest "never covers" a bar that opens with a rehearsal mark, key change or meter change. It also says that such a bar "starts a new run", and that each run becomes a single multirest. Both can't hold for a marked bar that's empty. We follow the second, as engravers do: 8 empty bars from letter B are one 8-bar rest with B over its start, and not a 1-bar rest and a 7-bar rest.
- **Is a repeated key or meter a change?** SPEC.md breaks a run at a "change", and has a bar record a key or meter that "starts there". We take every one that's recorded as a change. So a score that restates its key on every bar gets only 1-bar rests. The alternative is to ignore one that's already in force.
- **What does a worker acknowledge?** We take it to be the finished job, and not the receipt of the score. So a movement isn't lost if its worker dies halfway through.
- **Should a movement be removable?** SPEC.md gives no way, so there's none. A corrected score needs a new name, and every movement stays in memory and on disk. A server that has filled up takes no more until it's given more memory.
- **Who may connect?** SPEC.md doesn't say. Workers are on other machines, so every client needs a token.

## Rules that must always hold
1. No multirest runs through a rehearsal mark, a key change or a meter change.
2. Every part has exactly as many bars as its movement, and every note and sign is in the bar where the score has it.
3. A player reads one multirest for each run of empty bars, and never two where one would do.
4. No two workers hold the same movement at once.
5. If a worker leaves before acknowledging, its movement goes to the worker who has waited longest.
6. A movement or a set of parts that the server has confirmed is still there after a crash.
7. A movement is done only when every instrument has its part.
8. A movement that's accepted has the memory to be finished and downloaded.

## Other rules
- A single empty bar is a multirest of 1.
- Notes are copied without being interpreted or transposed, and without the spaces around them. So a bar of written-out rests isn't empty.
- Names are compared exactly, including their case, and one that isn't UTF-8 is refused. Tabs and other control characters aren't allowed in names, signs or notes.
- A LOAD is refused if the movement, its parts and the parts of every unfinished movement wouldn't all fit in memory, with room left to finish or download the largest. That's an estimate which errs on the high side, so a LOAD may be accepted once others are done. LOADs that arrive together take turns.
- A LOAD whose name is taken gets `exists`, however full the server is. Its bars are checked only if there's room for it.
- That room is for one large request at a time. If several come at once to a full server, some may be cut off, and can be sent again.
- A blank line, or a command with too few or too many words, counts as `unknown`.
- Movements go out in the order that they were loaded, and one that's given back or requeued keeps its place.
- A connection holds one movement at a time, for as long as it likes. Several connections may share a token.
- A worker that closes its sending side counts as disconnected. A machine that goes silent is noticed after about 3 minutes. If it's handed a movement meanwhile, that may take 3 more.
- Parts count only when they're acknowledged. The next worker starts afresh, and a restart puts every held movement back in the queue.
- A requeued worker stays connected, and finds out at its next PART or ACK. It may then TAKE again, from the back of the line.
- The server disconnects a client that's silent for a minute before signing in or in the middle of a request, one that reads nothing of a reply for a minute, and a librarian who's idle for an hour.
- The bundled worker reconnects 2 seconds after any failure, but exits with 2 if its token isn't a worker's.
