# Orchestral Part Extractor
This program turns an orchestra's score into a part for each player. In a part, each run of empty bars becomes one multirest, so a player reads one 24-bar rest instead of twenty-four empty bars. A rehearsal mark, a key or a meter always starts a new run.

The librarian loads each movement into a server. Workers, which may be on other machines, each take a movement and send back its parts, and the server refuses any part that isn't right for its score. The librarian then downloads the parts, with cues from another instrument if they're wanted. The librarian can also correct or remove a score, and list which bars of which parts need reprinting.

## Extracting your first part
The same program is the server and a worker. Build it with `stet build`, which writes tmp/main. Then paste all of this into bash, in the same folder.

```bash
# Make a token for the librarian, and one for a worker named ann.
librarian=$(od -An -N16 -tx1 /dev/urandom | tr -d ' ')
ann=$(od -An -N16 -tx1 /dev/urandom | tr -d ' ')

# Start a server on an empty folder, connect once it's listening, and start a worker.
data=$(mktemp -d)
TOKENS=librarian:$librarian,ann:$ann tmp/main serve --listen 127.0.0.1:7400 --data "$data" &
server=$!
until exec 3<> /dev/tcp/127.0.0.1/7400; do kill -0 $server || break; sleep 0.1; done 2> /dev/null
WORKER_TOKEN=$ann tmp/main work --server 127.0.0.1:7400 &
worker=$!

# Sign in, and load a movement for flute and horn.
cat >&3 <<EOF
AUTH $librarian
LOAD adagio flute horn
key=C meter=4/4 | c2 d2 |
| e1 |
| |
mark=A | |
| |
| f1 | g1
END
EOF
head -n 2 <&3

# Wait until the movement is done, and download the horn's part.
ask() { echo "$1" >&3 && sed '/^END$/q; /^ERR /q' <&3; }
while ask STATUS | grep -E 'queued|held' > /dev/null; do sleep 0.1; done
ask 'DOWNLOAD adagio horn'

# Hang up, and stop both.
exec 3>&-
kill $worker $server; wait $worker $server; rm -r "$data"
```

Apart from a few lines of log, that prints:

```text
listening on 127.0.0.1:7400
OK librarian
OK
OK
PART horn
REST 3 key=C meter=4/4
REST 2 mark=A
PLAY | g1
END
```

For real work, give `--data` a folder that you keep, and talk to the server with any TCP client. In TOKENS, the token named `librarian` is the librarian's, and any others are workers'. For workers on other machines, listen on an address that they can reach. Nothing is encrypted, so use a network that you trust, or a tunnel.

Stop the server with SIGTERM before you start a new build on the same data. If it crashed, start the old build once more and stop that, since another build won't open what a crash left. A build from before the REVISE command was added can't open data that this one has saved.

## The protocol
Lines are UTF-8. Yours may end with LF or CR LF, and the server's end with LF. A *block* is any number of lines and then `END`. A connection begins with `AUTH token`, and gets `OK librarian` or `OK worker`.

| Who | Request | Reply |
|-|-|-|
| librarian | `LOAD movement instrument…`, and a block of bars | `OK`, once it's on disk |
| librarian | `REVISE movement instrument…`, and a block of bars | `OK n`, with the revision's number, once it's on disk |
| librarian | `REMOVE movement` | `OK`, once that's on disk. Its parts and errata go too |
| librarian | `STATUS` | `OK`, and a block with `movement queued`, `movement held worker` or `movement done` for each. From revision 2, the line ends with ` rev=n` |
| librarian | `CHANGES movement [n]` | `OK`, and a block with the errata of each revision after n, which is 1 if it's left out |
| librarian | `REQUEUE movement` | `OK`, having taken it back from its worker |
| librarian | `DOWNLOAD movement [instrument]` | `OK`, and a block with `PART instrument` before each part's lines |
| librarian | `DOWNLOAD movement instrument CUE other` | The same for that one part, with cues from `other` |
| worker | `TAKE` | When it's this worker's turn, `OK movement instrument…`, and a block of bars |
| worker | `PART instrument`, and a block of the part's lines | `OK` if the part is right |
| worker | `ACK`, after all the parts | `OK`, once they're on disk and the movement is done |

### How music is written
- **A bar** is its signs, and then `| notes` for each instrument. The signs are any of `mark=…`, `key=…` and `meter=…`. Notes are any text without a `|`, and an instrument with none rests for the bar.
- **A line of a part** is `PLAY signs | notes` or `REST count signs`.
- **A cue** is the line `CUE other signs | notes`. It has the other instrument's notes for one bar, and that bar's signs if it has any.
- **A line of errata** says what a revision changed for one instrument. `3 horn 4-5 7` means that revision 3 changed the horn's bars 4, 5 and 7. The other forms are `3 tuba added` and `3 harp removed`.

### Downloading parts
**A DOWNLOAD without `END` is incomplete,** so check for that line before you print a part. If it's missing, send the request again.

Cues help a player to come in after a long rest. An *entrance* is a bar in which the player has notes, straight after 8 or more in which they have none, whatever signs or cues those bars show. Each of the two bars before an entrance comes out of the rest and is sent as a cue, unless the other instrument has no notes in it. So an instrument that's cued from itself gets its plain part. Cues are worked out for each DOWNLOAD, and workers never send them.

### Correcting or removing a score
A LOAD makes revision 1. A REVISE replaces the whole score, and may change its instruments and length. The movement is queued again in its old place, and has no parts until a worker has finished it. If the score is as it stands, nothing changes and the reply has the present number, so a REVISE whose reply was lost can be sent again. But **sending it again undoes any other revision that was made in between.**

CHANGES lists what differs from each revision to the next. A bar differs if its signs or that instrument's notes do, or if only one of the two scores has it. Instruments are matched by name, and listed in the revision's order, with dropped ones last. Bars are matched by number, from 1, so **an inserted or deleted bar shifts all those after it,** and each that then differs is listed. CHANGES lists only an instrument's own bars, so **for a cued copy, check the other instrument's errata too.**

A REMOVE works whether the movement is queued, held or done. If the name is loaded again, it starts at revision 1, at the back of the queue.

A worker whose movement is revised or removed gets `requeued`. A DOWNLOAD that's under way finishes with the revision that it began with.

### Errors
Any other reply is `ERR word explanation`. The request then changed nothing, unless the word is `unsure`.

| Word | Meaning |
|-|-|
| `syntax` | The request is malformed, or has too many bars or instruments, or a name that's too long |
| `exists`, `missing` | The name is taken, or there's no such movement, instrument or revision |
| `wrong`, `incomplete` | A part is wrong at the bar that's named, or one hasn't been sent |
| `holding`, `not_held`, `requeued` | The worker already holds a movement, no movement is held, or the librarian requeued, revised or removed it |
| `not_done`, `done`, `saving` | It's too early to download, or too late to requeue |
| `unavailable`, `unsure` | The disk or memory is full or failing. It's safe to send the request again, but see the warning on revisions above |
| `too_long` | A line has too many bytes, or a block too many bytes or lines. This closes the connection |
| `denied`, `unknown`, `busy` | The token isn't known, the command isn't known, or there are too many connections or wrong tokens. These close the connection |

## Limits
### Sizes
| What | The most allowed | Beyond that |
|-|-|-|
| A movement's bars | 5,000 | `syntax` |
| A movement's instruments | 128 | `syntax` |
| A name, or a sign's value | One word of 64 bytes | `syntax` |
| The line with AUTH | 1,024 bytes | `too_long` |
| Any other request's first line | 16,384 bytes | `too_long` |
| A score's block | 64 KiB in a line, and 16 MiB in all | `too_long` |
| A worker's block for one part | 128 KiB in a line, and 32 MiB in all | `too_long` |
| The lines of any block | 100,000 | `too_long` |

So a score of 5,001 to 100,000 bars gets `syntax` and the connection stays open, while a longer one gets `too_long` and the connection closes.

### Memory
The server keeps everything in memory, and the largest movements take 100 to 250 MB each. It keeps room to work in too, so it accepts one of those only with 400 to 800 MB in all. To set its limit, use a setting such as `STET_MEMORY=2G`.

- **When memory is nearly full,** a request that comes alone is still answered, and a REMOVE still works. A score that there's no room for gets `unavailable`, but a LOAD that's sent again still gets `exists`, and such a REVISE its present number. Several large requests at once may be cut off, and can be sent again.
- **With too little memory for its data,** the server doesn't say that it's listening. It exits with 1 and a message that names STET_MEMORY, and loses nothing. One that does start lets the librarian sign in, list and remove. A server always starts with the limit under which it accepted its data.
- **Below about 32M,** a server starts even on data that leaves it no working room. It may then cut off a long line, until something is removed.

### A full disk
While the disk is full, any change gets `unavailable`, even a REMOVE. No worker has to disconnect, and a DOWNLOAD under way finishes.

Once the disk has room again, changes are still refused for about ten times as long as the server takes to start. That's about 5 seconds for a full 256M server, but **a large catalog may refuse changes for more than 10 seconds.** With eight of the largest movements at 2G, it took 16.

## What's proved
The compiler proves these rules for every input. Each is proved of the functions that do that job, and the steps between them are only tested: that a request reaches the right function with the movement that it names, and that a reply's text reaches the client. No proof says that a request can't crash, or be cut off for lack of memory.

- **Parts.** The worker's extraction always makes a right part, and the server's check accepts right parts and no others. A right part has exactly the movement's number of bars, with every note and sign in its bar. No multirest runs through a rehearsal mark, key or meter, and one follows another only at such a sign.
- **Reading a score.** In a score that's accepted, each bar has exactly the signs on its line, and each instrument has its own notes, without the spaces around them. That a valid score is accepted is only tested.
- **Sending a correction again.** A REVISE is taken for a repeat only if its instruments and all of its bars are those of the present score, even if there was no room to keep them as they arrived. That a true repeat is recognized is only tested.
- **The text that a player gets.** A DOWNLOAD sends each part that was asked for once, under its own instrument's name. Each played bar, multirest or cue is one line, with its signs and its notes or count. No note or sign can add a line to a right part, or end it early.
- **Cues.** Given a right part, the cued one has a cue in just the bars that should have one, with exactly the named instrument's notes for that bar. It still has the movement's number of bars, with every sign and each of the player's own notes in its bar, and one rest follows another only at a sign. The part and its cues come from one revision.
- **Errata.** A revision's errata name every instrument and bar that it changed, and no others, in order and with neighboring bars joined. CHANGES sends one line for each, for just the revisions after n.
- **Finishing a movement.** A movement is marked done only with a right part for every instrument, made from its present score. All such parts are accepted, though a full or failing disk or memory can still keep them from being saved. Parts that were saved before REVISE was added don't say which score they were made from, so only their contents are checked.
- **Changing what's saved.** Only REVISE changes a movement's score or makes a done one unfinished. One that changes anything drops the parts, and adds its errata to the earlier ones. Only REMOVE removes a movement, and no command changes their order. A change that's refused leaves every movement as it was, though after `unavailable` that's only tested. Each new score is told apart from all the earlier ones, even one with the same name and bars. That this carries on after a restart is only tested.
- **Room.** A score is saved only after it passes a check for room, which is given every saved movement. That the check asks for enough, and that requests take turns at it, is only tested.
- **Saving a copy.** From time to time the server saves a copy of all its movements. Rebuilding them from that copy gives back each one's name, score, errata and parts, in the same order. That assumes that each has an instrument, which LOAD requires. Sharing memory between a rebuilt movement and a connection that's still using it changes nothing in the movement. Writing the copy to disk and reading it back is only tested.
- **The queue.** It hands out the oldest movement that nobody holds, and always hands one out if any is free. When it's told of a change, it queues the unfinished movements in the order that they were loaded, and takes back just those that were revised or removed. A movement that's given back or requeued keeps its place. A worker who gives one back frees no other, and one who has lost a movement has no right to it without taking it again. A REQUEUE can't take back a movement that's marked as being saved.
- **A worker's requests.** One that's refused leaves the worker's accepted parts as they were, though after `unavailable` or `unsure` that's only tested. Between requests, they're dropped only if the worker has lost the movement. An ACK checks that the worker still holds it, marks it as being saved, and only then saves the parts, for the very score that the worker took. It says `OK` only after the save is confirmed. That no other client acts between the check and the mark is only tested.
- **Roles.** No command runs until Stet's server library has accepted the client's token. Then only the librarian's token reaches the librarian's code, and only a worker's reaches the worker's. Which commands each of those takes is only tested.

## What's checked at run time
- Every name and sign is one printable word, and every bar has notes for each instrument. That includes those that are read from disk.
- A DOWNLOAD checks that a done movement has one part for each instrument. Parts that are read from a saved copy aren't checked against their score again.
- No score in a saved copy is newer than the copy itself.

## What's only tested
The tests in src/scenes/ run the whole server on a simulated network, disk and clock. The scripts in test/ run the built program, for real sockets, sizes and memory. `stet prove --thorough` checks the proofs, and `stet test --thorough --scripts` runs all of these tests. They check that:

- Requests are split rightly into lines and words, a score reaches its worker unchanged, a worker's part is read rightly, and each refusal gets its reply.
- The commands, the queue and the saved movements work together, and STATUS lists them rightly. Random runs of the whole server are compared with a plain model.
- Workers are served in order of arrival, a disconnect gives a movement back, and no movement is with two workers when many act at once.
- A REQUEUE does the right thing during a save, or while its worker has stopped reading.
- The queue follows each REVISE and REMOVE, even if its librarian has left, or it meets an ACK, a TAKE or a DOWNLOAD.
- Asking for cues stores nothing, and a worker's cue is refused.
- Confirmed movements, parts, revisions, errata and removals survive crashes, power failures and a full disk.
- Data from before REVISE was added still opens, with every movement at revision 1.
- The time limits in NOTES.md hold, and so do the limits on size.
- There's memory to finish, list and download every movement that was accepted, with or without cues, even after a restart or a REQUEUE. Replaced and removed scores give theirs back, and a full server can be emptied.
- A full server answers a lone request of any size or shape, and a lone DOWNLOAD, TAKE or PART works straight after a change or a crash.
- A moment of full disk costs no memory, whatever workers and downloads are partway through.
- A server starts only if it can be used, and always with the limit that accepted its data.
- A worker's part, which is kept only as far as its first wrong line, gets the reply that the whole would.
- No token reaches a reply, the log or the disk.
- The example above prints what it says.

One more script, slow/silent_machine.py, checks that a machine which has gone silent is noticed. It takes four minutes, so it's run by hand.

## What isn't checked
Nothing checks the `busy` replies to too many connections or wrong tokens, which come from Stet's server library.
