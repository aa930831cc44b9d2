# Reviews

## 2027-01-07, of ff9f1da
There are two bugs, both in the reply to a large request on a full server. No wrong part, cue or erratum was seen, and no crash lost anything that had been confirmed.

### Bugs
Both use a server with `STET_MEMORY=256M`. To *fill* it, run a worker and LOAD `m0`, `m1` and so on, each with 30 instruments and 100 bars, and `c4 d4` in every cell. At `unavailable`, wait until all are done and go on, until none fits. That's about 350 movements. Then stop the worker. Each request below was the only one under way, and its client was reading while it sent.

**1. A LOAD or REVISE that's too large for the memory left gets no reply.**
- Input: fill the server. Send `LOAD big` with 16 instruments and 5,000 bars, and 200 bytes of notes in every cell. That's 16,085,067 bytes, which is within every limit.
- Right answer: `ERR unavailable`, which is README.md's reply when memory is full. The REVISE ticket says so too: "With no room for the new score and its parts, the reply is `unavailable`." By NOTES.md, that block gets `exists` after `LOAD m0`, and `missing` after `REVISE no`, "however full the server is". NOTES.md allows a request to be cut off only when several come at once.
- What it did: it reset the connection without a word, for `LOAD big`, `REVISE m0`, `LOAD m0` and `REVISE no` alike. Its log said `task stopped: Memory`. Nothing changed, and the server went on, but the librarian can't tell a full server from a crash or a network fault, or whether the score was saved.
- The same happened with 8 MB on a full 120M server, 4 MB on a full 40M one, and 16 MB on an empty 16M one. A full 512M server answered 16 MB rightly.

**2. A score that the server accepted can't always be sent again, if its columns are padded with spaces.**
- Input: on an empty server, `LOAD pad` with 16 instruments and 5,000 bars, where every cell is `c4 d4` padded with spaces to 200 bytes. It gets `OK`. Fill the server. Send the very same LOAD, and then the same block as `REVISE pad`.
- Right answer: `ERR exists`, and then `OK 1`. NOTES.md promises both "however full the server is", and that's how a librarian who lost a reply learns that the score was saved.
- What it did: it reset the connection without a reply, three times out of three for each. The same score without the padding got `exists` and `OK 1`. It may share a cure with bug 1, but here the request is one that the server has already taken.

### For the owner to decide
Each was tried. None is counted as a bug.
- **A repeated REVISE can undo a later one.** README.md calls it safe to send one again. But with corrections B, C and then B again, the last gets `OK 4` and C is gone, though CHANGES lists the bars. That matters if two people share the librarian's token, and one retries after `unsure`.
- **Large DOWNLOADs at once are cut off on a full server,** as NOTES.md warns. Of eight 16 MB ones on a full 150M server, six were reset with no `ERR`. One that was then sent alone was whole. A client has to check for `END` before it prints a part.
- **Written-out rests get no multirest and no cue.** Nine bars of `r1` before an entrance come as nine `PLAY` lines, with no warning. A score exported from another program may well write its rests out.
- **Workers can take every connection,** and keep them for ever. With the open files limited to 256, 96 idle workers made the librarian get `busy` until one left, so no REQUEUE could be sent. Strangers couldn't do that.
- **A log that's cut short after a kill loses confirmed work, with only a line in the server's log.** With the file cut in half by hand, the server started with 20 done movements queued again. That's the library's handling of a torn write. It refused to start on a damaged snapshot, a flipped bit, or a missing or empty file.
- **A cue in a bar with a sign isn't the ticket's `CUE other | notes`,** but `CUE f mark=B | a`. That's NOTES.md's open question.

### What else was tried, and was right
- 1,200 drawn LOADs, REVISEs and REMOVEs, with kills and clean stops, against a separate model of parts, errata and cues. That was 12,408 cued parts, with names and notes such as `END`, `CUE`, `REST 3`, `mark=A` and text that isn't ASCII.
- Three librarians revising and removing, two downloading cues and requeuing, and four workers, through 17 restarts. None of 55,801 downloads was stale or mixed two revisions.
- The largest movement, with the longest names and signs. A large movement finished last on a full server, and then a kill. Twelve workers on a full backlog.
- Requests that were pipelined, half-closed, cut short or ended with CR LF, lines at the size limit, wrong parts and huge rest counts, and workers who left the line.
- Strangers, a flood of silent connections, each role using the other's commands, odd TOKENS, a second server on the same data through a link, and a file that couldn't grow.

Not tried: a power failure, and a machine that goes silent.
