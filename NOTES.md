# Notes

## Open questions
- **Does a REVISE need room beside the old score?** We take it that it does, since the old one stays until the new one is saved, and a DOWNLOAD may still be sending it. So a server that's too full for a LOAD may refuse a correction of the same size, until something is removed.
- **Does "however full the server is" include its disk?** We take it to mean memory. A removal has to be written down, so on a disk with no room at all it gets `unavailable`.

## Rules that must always hold
1. No multirest runs through a rehearsal mark, a key change or a meter change.
2. Every part has exactly as many bars as its movement, and every note and sign is in the bar where the score has it.
3. A player reads one multirest for each run of empty bars, and never two where one would do.
4. No two workers hold the same movement at once.
5. If a worker leaves before acknowledging, its movement goes to the worker who has waited longest.
6. Whatever the server has confirmed survives a crash: a movement, its parts, a revision with its errata, or a removal.
7. A movement is done only when every instrument has its part.
8. A movement that's accepted has the memory to be finished and downloaded.
9. Once a REVISE or REMOVE is confirmed, no later DOWNLOAD sends the old score's parts, and no work on the old score makes a movement done, even one loaded again under that name.
10. CHANGES names every instrument and bar that a revision changed, and no others.

## Other rules
- A multirest may begin at a marked bar. A key or meter that's restated starts a new run, since the player must see it.
- A single empty bar is a multirest of 1.
- Notes are copied without being interpreted or transposed, and without the spaces around them. So a bar of written-out rests isn't empty.
- Names are compared exactly, including their case, and one that isn't UTF-8 is refused. Tabs and other control characters aren't allowed in names, signs or notes.
- A LOAD is refused if the movement, its parts and the parts of every unfinished movement wouldn't all fit in memory, with room left to finish or download the largest. That's an estimate which errs on the high side, so a LOAD may be accepted once others are done. A REVISE is judged in the same way, with its errata, and without the room that was kept for the score that it replaces. LOADs and REVISEs that arrive together take turns.
- A LOAD whose name is taken gets `exists`, however full the server is. Its bars are checked only if there's room for it.
- A REVISE of an unknown movement gets `missing`, and one that changes nothing gets its present number, however full the server is. Any other has its bars checked only if there's room for it.
- A REVISE that changes nothing leaves a worker its movement. One that goes back to an earlier score is a new revision.
- Errata are kept until their movement is removed. A replaced or removed score gives its memory back once no DOWNLOAD or TAKE is still sending it.
- When an ACK meets a REVISE or REMOVE, whichever is saved first takes effect first. Neither of those gets `saving`.
- That room is for one large request at a time. If several come at once to a full server, some may be cut off, and can be sent again.
- A blank line, or a command with too few or too many words, counts as `unknown`.
- Movements go out in the order that they were loaded, and one that's given back, requeued or revised keeps its place.
- A connection holds one movement at a time, for as long as it likes. Several connections may share a token.
- A worker that closes its sending side counts as disconnected. A machine that goes silent is noticed after about 3 minutes. If it's handed a movement meanwhile, that may take 3 more.
- Parts count only when they're acknowledged. The next worker starts afresh, and a restart puts every held movement back in the queue.
- A worker whose movement is requeued, revised or removed stays connected, and finds out at its next PART or ACK. It may then TAKE again, from the back of the line.
- The server disconnects a client that's silent for a minute before signing in or in the middle of a request, one that reads nothing of a reply for a minute, and a librarian who's idle for an hour.
- The bundled worker reconnects 2 seconds after any failure, but exits with 2 if its token isn't a worker's.
