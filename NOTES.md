# Notes

## Rules that must always hold
1. No multirest runs through a rehearsal mark, a key change or a meter change.
2. Every part has exactly as many bars as its movement, and every note and sign is in the bar where the score has it. That includes a part with cues.
3. A player reads one multirest for each run of empty bars, and never two where one would do. A bar that shows a cue isn't empty.
4. No two workers hold the same movement at once.
5. If a worker leaves before acknowledging, its movement goes to the worker who has waited longest.
6. Whatever the server has confirmed survives a crash: a movement, its parts, a revision with its errata, or a removal.
7. A movement is done only when every instrument has its part.
8. A movement that's accepted has the memory to be finished and downloaded.
9. Once a REVISE or REMOVE is confirmed, no later DOWNLOAD sends the old score's parts, and no work on the old score makes a movement done, even one loaded again under that name.
10. CHANGES names every instrument and bar that a revision changed, and no others.
11. A cue shows exactly the notes that the named instrument has in that bar, in the same revision as the rest of the part.
12. Asking for cues changes nothing that's stored, and a DOWNLOAD that doesn't ask has none.
13. Once a full disk has room again, the librarian can list, requeue and remove, and every accepted movement can be finished and downloaded.
14. However full its memory is, a server that's listening answers a request that comes alone and is within README.md's limits, one of which is on servers below about 32M.
15. A changed score is never taken for a repeat.
16. A server always starts with the limit under which it accepted its data.

## Other rules
- A multirest may begin at a marked bar. A key or meter that's restated starts a new run, since the player must see it.
- A single empty bar is a multirest of 1.
- An entrance is found from the player's own notes, so a cue doesn't interrupt the count of 8 empty bars, and nor does a sign.
- A DOWNLOAD of an unfinished movement gets `not_done`, even if its instrument, or the one that it takes cues from, isn't in the movement.
- Notes are copied without being interpreted or transposed, and without the spaces around them. So a bar of written-out rests isn't empty.
- Names are compared exactly, including their case, and one that isn't UTF-8 is refused. Tabs and other control characters aren't allowed in names, signs or notes.
- A LOAD is refused if the movement, its parts and the parts of every unfinished movement wouldn't all fit in memory, with room left to finish the largest, and at least 2.5 MiB to work in. That's an estimate which errs on the high side, so a LOAD may be accepted once others are done. A REVISE is judged in the same way, with its errata, and without the room that was kept for the score that it replaces. LOADs and REVISEs that arrive together take turns.
- A LOAD or REVISE whose room runs out while it's arriving gets `unavailable`, even if there's room again by its end. So does a repeat, if its movement is revised to that score or loaded again only after that point.
- A REVISE needs room beside the old score. So a server that's too full for a LOAD may refuse a correction of the same size, until something is removed.
- "However full the server is" means its memory. On a disk with no room at all, a REMOVE gets `unavailable`.
- A LOAD whose name is taken gets `exists`, however full the server is. Its bars are checked only if there's room for it.
- A REVISE of an unknown movement gets `missing`, and one that changes nothing gets its present number, however full the server is. Any other has its bars checked only if there's room for it.
- A REVISE that changes nothing leaves a worker its movement. One that goes back to an earlier score is a new revision.
- Errata are kept until their movement is removed. A replaced or removed score gives its memory back once no request is still using it.
- When an ACK meets a REVISE or REMOVE, whichever is saved first takes effect first. Neither of those gets `saving`.
- The room that's kept is for one large request at a time. If several come at once to a full server, some may be cut off, and can be sent again. None is kept for connections, which take about 10 KB each, and up to 500 KB for a few seconds after a large request.
- To start, a server needs room for the parts of its unfinished movements too. If it's started with a lower limit and is over 78% full, an ACK gets `unavailable` until something is removed.
- A blank line, or a command with too few or too many words, counts as `unknown`.
- Movements go out in the order that they were loaded, and one that's given back, requeued or revised keeps its place.
- A connection holds one movement at a time, for as long as it likes. Several connections may share a token.
- A worker that closes its sending side counts as disconnected. A machine that goes silent is noticed after about 3 minutes. If it's handed a movement meanwhile, that may take 3 more.
- Parts count only when they're acknowledged. The next worker starts afresh, and a restart puts every held movement back in the queue.
- A worker whose movement is requeued, revised or removed stays connected, and finds out at its next PART or ACK. It may then TAKE again, from the back of the line.
- The server disconnects a client that's silent for a minute before signing in or in the middle of a request, one that reads nothing of a reply for a minute, and a librarian who's idle for an hour.
- The bundled worker reconnects 2 seconds after any failure, but exits with 2 if its token isn't a worker's.
