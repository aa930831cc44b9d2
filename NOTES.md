# Notes

## Rules that must always hold
1. No multirest runs through a rehearsal mark, a key change or a meter change.
2. Every part, with or without cues, has exactly as many bars as its movement, and every note and sign is in the bar where the score has it.
3. A player reads one multirest for each run of empty bars, and never two where one would do. A bar that shows a cue isn't empty.
4. A cue shows exactly the notes that the named instrument has in that bar, in the same revision as the rest of the part. Cues are sent only when they're asked for, and are never stored.
5. No two workers hold the same movement at once.
6. If a worker leaves before acknowledging, its movement goes to the worker who has waited longest.
7. A movement is done only when every instrument has its part.
8. Whatever the server has confirmed survives a crash: a movement, its parts, a revision with its errata, or a removal.
9. Once a REVISE or REMOVE is confirmed, no later DOWNLOAD sends the old score's parts, and no work on the old score makes a movement done, even one loaded again under that name.
10. A changed score is never taken for a repeat, and CHANGES names every instrument and bar that it changed, and no others.
11. However full its memory is, a server can finish and send every movement that it has accepted, answers a request that comes alone, and starts again under the same limit. README.md's limits have the one exception, for long lines below about 32M.
12. Once a full disk has room again, the librarian can list, requeue and remove, and every accepted movement can be finished and downloaded.

## Other rules
### Music and names
- A single empty bar is a multirest of 1. A key or meter that's restated starts a new run, since the player must see it.
- Notes are copied without being interpreted or transposed. So a bar of written-out rests isn't empty.
- Names are compared exactly, including their case, and one that isn't UTF-8 is refused. Tabs and other control characters aren't allowed in names, signs or notes.
- A REVISE that goes back to an earlier score is a new revision. Errata are kept until their movement is removed.

### Which refusal a request gets
- A blank line, or a command with too few or too many words, counts as `unknown`.
- A DOWNLOAD of an unfinished movement gets `not_done`, even if it names an instrument that isn't in the movement.
- A LOAD whose name is taken gets `exists`, and a REVISE of an unknown movement gets `missing`, whatever their bars and however full the server is. A new score's bars are checked only if there's room for it.
- When an ACK meets a REVISE or REMOVE, whichever is saved first takes effect first. Neither of those gets `saving`.

### Memory
- A score is accepted only if it would fit with its parts, any errata and the parts of every other unfinished movement, with room left for the largest request and at least 2.5 MiB to work in. That's an estimate which errs on the high side, so a score may be accepted once others are done. LOADs and REVISEs that arrive together take turns.
- A REVISE needs room beside the old score, though not for that one's parts to come. So a full server may refuse a correction of the same size, until something is removed. A replaced or removed score gives its memory back once no request is still using it.
- A score whose room runs out while it's arriving gets `unavailable`, even if there's room again by its end. So does a repeat, if its movement is revised to that score or loaded again only after that point.
- No room is kept for connections, which take about 10 KB each, and up to 500 KB for a few seconds after a large request.
- To start, a server needs room for the parts of its unfinished movements too. If it's started with a lower limit and is over 78% full, an ACK gets `unavailable` until something is removed.

### Workers and connections
- A connection holds one movement at a time, for as long as it likes. Several connections may share a token.
- Parts count only when they're acknowledged. The next worker starts afresh, and a restart puts every held movement back in the queue.
- A worker whose movement is requeued, revised or removed stays connected, and finds out at its next PART or ACK. It may then TAKE again, from the back of the line.
- A worker that closes its sending side counts as disconnected. A machine that goes silent is noticed after about 3 minutes. If it's handed a movement meanwhile, that may take 3 more.
- The server disconnects a client that's silent for a minute before signing in or in the middle of a request, one that reads nothing of a reply for a minute, and a librarian who's idle for an hour.
- The bundled worker reconnects 2 seconds after any failure, but exits with 2 if its token isn't a worker's.
