# Reviews

## 2027-01-07, of ff9f1da
There are two bugs, both in the reply to a large request on a full server. No wrong part, cue or erratum was seen, and no crash lost anything that had been confirmed.

### Bugs
Both use a server with `STET_MEMORY=256M`. To *fill* it, run a worker and LOAD `m0`, `m1` and so on, each with 30 instruments and 100 bars, and `c4 d4` in every cell. At `unavailable`, wait until all are done and go on, until none fits. That's about 350 movements. Then stop the worker. Each request below was the only one under way, and its client was reading while it sent.

**1. A LOAD or REVISE that's too large for the memory left gets no reply.**
- Input: fill the server. Send `LOAD big` with 16 instruments and 5,000 bars, and 200 bytes of notes in every cell. That's 16,085,067 bytes, which is within every limit.
- Right answer: `ERR unavailable`, which is README.md's reply when memory is full. The REVISE ticket says so too: "With no room for the new score and its parts, the reply is `unavailable`." By NOTES.md, that block gets `exists` after `LOAD m0`, and `missing` after `REVISE no`, "however full the server is". NOTES.md allows a request to be cut off only when several come at once.
- What it did: it reset the connection without a word, for `LOAD big`, `REVISE m0`, `LOAD m0` and `REVISE no` alike. Its log said `task stopped: Memory`. Nothing changed, and the server went on, but the librarian can't tell a full server from a crash or a network fault, or whether the score was saved.
- The same happened with 8 MB on a full 120M server, 4 MB on a full 40M one, and 16 MB on an empty 16M one. A full 512M server answered 16 MB rightly.

**2. A score that the server accepted can't always be sent again, if its columns are padded with spaces.**
- Input: on an empty server, `LOAD pad` with 16 instruments and 5,000 bars, where every cell is `c4 d4` padded with spaces to 200 bytes. It gets `OK`. Fill the server. Send the very same LOAD, and then the same block as `REVISE pad`.
- Right answer: `ERR exists`, and then `OK 1`. NOTES.md promises both "however full the server is", and that's how a librarian who lost a reply learns that the score was saved.
- What it did: it reset the connection without a reply, three times out of three for each. The same score without the padding got `exists` and `OK 1`. It may share a cure with bug 1, but here the request is one that the server has already taken.

### For the owner to decide
Each was tried. None is counted as a bug.
- **A repeated REVISE can undo a later one.** README.md calls it safe to send one again. But with corrections B, C and then B again, the last gets `OK 4` and C is gone, though CHANGES lists the bars. That matters if two people share the librarian's token, and one retries after `unsure`.
- **Large DOWNLOADs at once are cut off on a full server,** as NOTES.md warns. Of eight 16 MB ones on a full 150M server, six were reset with no `ERR`. One that was then sent alone was whole. A client has to check for `END` before it prints a part.
- **Written-out rests get no multirest and no cue.** Nine bars of `r1` before an entrance come as nine `PLAY` lines, with no warning. A score exported from another program may well write its rests out.
- **Workers can take every connection,** and keep them for ever. With the open files limited to 256, 96 idle workers made the librarian get `busy` until one left, so no REQUEUE could be sent. Strangers couldn't do that.
- **A log that's cut short after a kill loses confirmed work, with only a line in the server's log.** With the file cut in half by hand, the server started with 20 done movements queued again. That's the library's handling of a torn write. It refused to start on a damaged snapshot, a flipped bit, or a missing or empty file.
- **A cue in a bar with a sign isn't the ticket's `CUE other | notes`,** but `CUE f mark=B | a`. That's NOTES.md's open question.

### What else was tried, and was right
- 1,200 drawn LOADs, REVISEs and REMOVEs, with kills and clean stops, against a separate model of parts, errata and cues. That was 12,408 cued parts, with names and notes such as `END`, `CUE`, `REST 3`, `mark=A` and text that isn't ASCII.
- Three librarians revising and removing, two downloading cues and requeuing, and four workers, through 17 restarts. None of 55,801 downloads was stale or mixed two revisions.
- The largest movement, with the longest names and signs. A large movement finished last on a full server, and then a kill. Twelve workers on a full backlog.
- Requests that were pipelined, half-closed, cut short or ended with CR LF, lines at the size limit, wrong parts and huge rest counts, and workers who left the line.
- Strangers, a flood of silent connections, each role using the other's commands, odd TOKENS, a second server on the same data through a link, and a file that couldn't grow.

Not tried: a power failure, and a machine that goes silent.

## 2027-01-07, of 90b7f26
The code is still that of ff9f1da, so the two bugs above are open, and this review looked elsewhere. There are two more, both on a server whose memory is nearly full. Again no wrong part was seen, and no crash lost anything that had been confirmed. To *fill* a server is as above.

### Bugs
**1. After the disk has been full for a moment, a busy server can shut the librarian out, and cut off a DOWNLOAD.** To stand in for a full disk, limit the running server's file size with `prlimit --pid PID --fsize=1:`, and lift that with `--fsize=unlimited:`. Its log then says that the disk is full.
- Input: with `STET_MEMORY=256M`, LOAD `m0` to `m23`, each with one instrument and 50 bars of 60,000 bytes. All get `OK`, though one may need sending again. Have 24 workers each TAKE one and send its part. Fill the disk, and have one worker ACK, which rightly gets `unavailable`. Free the disk 3 seconds later. All the workers stay connected. After 20 seconds, send STATUS, `REQUEUE m1`, `REMOVE m2` and other workers' ACKs, one at a time.
- Right answer: `OK` to each, as the disk has room again. README.md says that a removal works "however full the memory is", and that it's safe to send a request again after `unavailable`. By NOTES.md's rule 8, an accepted movement has the memory to be finished.
- What it did: the librarian couldn't sign in. A new connection was reset, or had no reply to AUTH in 5 seconds, and STATUS on one that was already open was reset. ACKs got `unavailable`, or were reset. It was the same after 80 seconds, in both of two runs. It ended when the workers disconnected, and the librarian had no way to make them. Without the full disk, STATUS, REQUEUE and ACK all worked. With 14 workers on 3 MB movements, or 23 on 2.4 MB ones, it didn't happen.
- A second input, with no worker holding anything: with `STET_MEMORY=420M`, load and finish `big`, with 128 instruments, 5,000 bars and 23 bytes in each cell. Fill the server. Send `DOWNLOAD big`, and pause in reading it. Fill the disk, send `REMOVE big`, which rightly gets `unavailable`, and free the disk 5 seconds later. After 10 more, send STATUS, and then read on.
- Right answer: the list, and the whole download. It's the only large request, and README.md says that a DOWNLOAD under way finishes.
- What it did: it reset STATUS, and reset the DOWNLOAD after 15,003 of its 640,128 lines. Then it worked again. With the same pause and no full disk, both were whole.

**2. A lone DOWNLOAD just after a restart from a crash can be reset.** This one is minor, since a second try works.
- Input: with `STET_MEMORY=128M`, LOAD `big` with one instrument and 256 bars of 65,534 bytes, and let a worker finish it. Kill the server as soon as STATUS says `done`, and start it again. Send `DOWNLOAD big` as soon as it's listening.
- Right answer: the part. README.md says that there's memory to download every accepted movement "even after a restart", and NOTES.md allows a request to be cut off only when several come at once.
- What it did: it sent `OK` and reset the connection, 8 times out of 10, and logged `task stopped: Memory`. Half a second later the DOWNLOAD was whole. It also happened with 4 MB at 32M and 8 MB at 64M. It didn't on full 150M or 256M servers, or when the kill came 3 seconds after `done`.

The earlier review's bug 2 doesn't need padding. On a 16M server that was filled with movements of 10 bars and 10 instruments, sending an accepted 190 KB score again, as a LOAD or a REVISE, was reset in 4 tries out of 8. That score had 513 bars, with three 17-byte signs and nine 33-byte cells in each.

### For the owner to decide
Each was tried. None is counted as a bug.
- **A server that's restarted with too little memory says that it's listening, and then can't be used.** With data that filled 256M, STATUS was reset at 200M, though REMOVE and a small DOWNLOAD worked. At 180M, AUTH had no reply in 5 seconds, so nothing could be removed. README.md doesn't warn against lowering the limit.
- **Loading slows down as the catalog grows.** With a worker running, the first 2,000 short movements took 2 seconds, and the last 2,000 of 20,000 took 41, on a busy machine. That's 3 minutes in all, but few orchestras have so many.
- **If the data folder is moved or swapped for a copy while the server runs, a LOAD can still get `OK`.** A restart on the old path then lacks that movement. Three seconds later the server was refusing LOADs. When the folder was deleted instead, it said `unsure` at once.
- **5,001 bars or 129 instruments get `syntax`,** and the connection stays open. README.md's table gives `too_long` for "a limit was passed".
- **Direction marks, such as U+200F, are refused in notes.** Text that's pasted from a Hebrew or Arabic score may have them unseen.

### What else was tried, and was right
- Ten awkward shapes of movement, each on about the smallest server that accepts it and on one a quarter larger. Each was held while the server filled, and then finished, downloaded and removed, with kills between. Only the resets above were seen.
- Up to 30 large ACKs at the same instant on a full server, which all got `OK`. Up to 256 STATUS at once, where some or all were cut off, as NOTES.md allows, but the server lived.
- On a full server, 30 connections that stayed open after a 16 MB DOWNLOAD each, and 20 of those pipelined.
- One movement passed down a line of 300 workers by closes, resets and REQUEUEs, in exact order. In 19,797 STATUS replies while four workers ran, no movement went backward.
- Every Unicode character in notes, through the bundled worker. Each came back unchanged, or was refused at LOAD.
- Full catalogs that were saved by the real builds from before cues and before REVISE, and then opened, cued and finished by this one. Those from be06148, which accepted more than fits, opened but couldn't all be finished in the same memory.
- slow/silent_machine.py, which passes. A trace showed that LOAD, ACK, REVISE and REMOVE each sync the disk before they reply.

Not tried: a real power failure, or a disk that's really full.
