# Orchestral Part Extractor
A server that turns a score into parts. The librarian loads movements, workers on other machines each take one and send back a part for every instrument, and the librarian downloads the parts. In a part, each run of empty bars is one multirest, and a rehearsal mark, key or meter starts a new run. The server refuses any part that isn't right for its score. The librarian can also correct or remove a score, list which bars of which parts need reprinting, and download a part with cues from another instrument.

## Running it
Build it with `stet build`, which writes tmp/main. The same program is the server and a worker.

    librarian=$(od -An -N16 -tx1 /dev/urandom | tr -d ' ')
    ann=$(od -An -N16 -tx1 /dev/urandom | tr -d ' ')
    TOKENS=librarian:$librarian,ann:$ann tmp/main serve --listen 127.0.0.1:7400 --data data &
    WORKER_TOKEN=$ann tmp/main work --server 127.0.0.1:7400 &

In TOKENS, the token named `librarian` is the librarian's, and any others are workers'. For workers on other machines, listen on an address that they can reach. Nothing is encrypted, so use a network that you trust, or a tunnel. Stop the server with SIGTERM before you start a new build on the same data. A build from before REVISE can't open data that this one has saved.

The librarian can use any TCP client. In bash, once the server is listening:

    exec 3<> /dev/tcp/127.0.0.1/7400
    cat >&3 <<EOF
    AUTH $librarian
    LOAD adagio flute horn
    key=C meter=4/4 | c2 d2 |
    | e1 |
    | |
    mark=A | |
    | |
    | f1 | g1
    END
    EOF
    sleep 3
    echo 'DOWNLOAD adagio horn' >&3
    sed '/^END$/q' <&3

That prints three lines of `OK`, and then:

    PART horn
    REST 3 key=C meter=4/4
    REST 2 mark=A
    PLAY | g1
    END

## The protocol
Lines are UTF-8, and end with LF or CR LF. A *block* is any number of lines and then `END`. A connection begins with `AUTH token`, and gets `OK librarian` or `OK worker`.

| Who | Request | Reply |
|-|-|-|
| librarian | `LOAD movement instrument…`, and a block of bars | `OK`, once it's on disk |
| librarian | `REVISE movement instrument…`, and a block of bars | `OK n`, with the revision's number, once it's on disk |
| librarian | `REMOVE movement` | `OK`, once that's on disk. Its parts and errata go too |
| librarian | `STATUS` | `OK`, and a block with `movement queued`, `movement held worker` or `movement done` for each. From revision 2, the line ends with ` rev=n` |
| librarian | `CHANGES movement [n]` | `OK`, and a block with the errata of each revision after n, which is 1 if it's left out |
| librarian | `REQUEUE movement` | `OK`, having taken it back from its worker |
| librarian | `DOWNLOAD movement [instrument]` | `OK`, and a block with `PART instrument` before each part's lines |
| librarian | `DOWNLOAD movement instrument CUE other` | The same for that one part, with cues from `other` |
| worker | `TAKE` | When it's this worker's turn, `OK movement instrument…`, and a block of bars |
| worker | `PART instrument`, and a block of the part's lines | `OK` if the part is right |
| worker | `ACK`, after all the parts | `OK`, once they're on disk and the movement is done |

- **A bar** is its signs, and then `| notes` for each instrument. The signs are any of `mark=…`, `key=…` and `meter=…`. Notes are any text without a `|`, and an instrument with none rests for the bar.
- **A line of a part** is `PLAY signs | notes` or `REST count signs`.
- **A cue** is the line `CUE other signs | notes`, with the other instrument's notes for one bar, and that bar's signs if it has any. An *entrance* is a bar in which the player has notes, straight after 8 or more in which they have none. Each of the two bars before an entrance comes out of the rest and is sent as a cue, unless the other instrument has no notes in it. So an instrument that's cued from itself gets its plain part. Cues are worked out for each DOWNLOAD, and workers never send them.
- **A revision** replaces the whole score, and may change its instruments and length. A LOAD is revision 1. The movement is queued again in its old place, and has no parts until a worker has finished it. If the score is as it stands, nothing changes and the reply has the present number, so a REVISE whose reply was lost can be sent again. But **that undoes any other revision that was made in between.**
- **A removal** works in any state, and however full the memory is. If the name is loaded again, it starts at revision 1, at the back of the queue. A worker whose movement is revised or removed gets `requeued`, and a DOWNLOAD under way finishes with the revision that it began with.
- **A DOWNLOAD without `END` is incomplete,** so check for that line before you print a part. If it's missing, send the request again.
- **A line of errata** is `3 horn 4-5 7`, `3 tuba added` or `3 harp removed`: a revision, an instrument, and what differs from the revision before. A bar differs if its signs or that instrument's notes do, or if only one of the two scores has it. Instruments are matched by name, and listed in the revision's order, with dropped ones last. Bars are matched by number, from 1, so **an inserted or deleted bar shifts all those after it,** and each that then differs is listed.
- **A cued copy needs the other instrument's errata checked too,** since CHANGES lists only an instrument's own bars.
- **Limits.** A movement has up to 5,000 bars, 128 instruments, 64 KiB in a bar and 16 MiB in all. A name or a sign's value is one word of up to 64 bytes. The server keeps everything in memory, and the largest movements take 100 to 250 MB each. It keeps room to work in too, so it accepts one of those only with 400 to 800 MB in all. To set its limit, use a setting such as `STET_MEMORY=2G`.
- **When memory is nearly full,** a request that comes alone is still answered. A score that there's no room for gets `unavailable`, but a LOAD that's sent again still gets `exists`, and such a REVISE its present number. Several large requests at once may be cut off.
- **With too little memory for its data,** the server doesn't say that it's listening. It exits with 1 and a message that names STET_MEMORY, and loses nothing. One that does start lets the librarian sign in, list and remove. A server always starts with the limit under which it accepted its data.
- **Below about 32M,** a server starts even on data that leaves it no working room, and may then cut off a long line until something is removed.
- **When the disk is full,** a change gets `unavailable`. After it has room again, changes are refused for about ten times as long as the server takes to start. That's about 5 seconds for a full 256M server, and a large catalog may take more than 10: with eight of the largest movements at 2G, it took 16. No worker has to disconnect, and a DOWNLOAD under way finishes.

Any other reply is `ERR word explanation`. The request then changed nothing, unless the word is `unsure`.

| Word | Meaning |
|-|-|
| `syntax`, `exists`, `missing` | The request is malformed, its name is taken, or there's no such movement, instrument or revision |
| `wrong`, `incomplete` | A part is wrong at the bar that's named, or one hasn't been sent |
| `holding`, `not_held`, `requeued` | The worker already holds a movement, no movement is held, or the librarian requeued, revised or removed it |
| `not_done`, `done`, `saving` | It's too early to download, or too late to requeue |
| `unavailable`, `unsure` | The disk or memory is full or failing. It's safe to send the request again, but see the warning on revisions above |
| `denied`, `unknown`, `too_long`, `busy` | The token or the command isn't known, a limit was passed, or the server is full. These close the connection |

## What's proved
Each rule is proved of the functions that do that job. The steps between them are only tested: that a request reaches the right function with the movement that it names, and that a reply's text reaches the client. No proof says that a request can't panic, or be cut off for lack of memory.

The *catalog* is the saved movements. It gives each score a *serial number*, which tells it from any other that has had the same name. A *hold* is a worker's right to the movement that it took.

- **Parts.** The worker's extraction always makes a right part, and the server's check accepts right parts and no others. A right part has exactly the movement's number of bars, with every note and sign in its bar. No multirest runs through a rehearsal mark, key or meter, and one follows another only at such a sign.
- **Reading a score.** In a score that's accepted, each bar has exactly the signs on its line, and each instrument has the notes in its own cell, without the spaces around them. That a valid score is accepted is only tested.
- **Repeats.** A REVISE is taken for a repeat only if its instruments and all of its lines read as the present score, including lines that there was no room to keep. That a true repeat is recognized is only tested.
- **The text that a player gets.** A DOWNLOAD without cues sends each part that was asked for once, under its own instrument's name. Each played bar or multirest is one line, with its signs and its notes or count. With or without cues, no note or sign can add a line to a right part, or end it early.
- **Cues.** Given a right part, the cued one has a cue in just the bars that should have one, with exactly the named instrument's notes for that bar. It still has the movement's number of bars, with every sign and each of the player's own notes in its bar, and one rest follows another only at a sign. The part and its cues come from one revision.
- **Errata.** A revision's errata name every instrument and bar that it changed, and no others, in order and with neighboring bars joined. CHANGES sends one line for each, for just the revisions after n.
- **Finishing a movement.** A movement is marked done only with a right part for every instrument, made for its present score. The catalog accepts all such parts, though a full or failing disk or memory can still keep them from being saved. Parts in a log from before REVISE have no serial number, so only their contents are checked.
- **Changing the catalog.** Only REVISE changes a movement's score or makes a done one unfinished. One that changes anything is never taken for a repeat: it drops the parts, and adds its errata to the earlier ones. Only REMOVE removes a movement, and no command changes their order. A command that the catalog refuses leaves it as it was. No command gives out a serial number twice, even for a name that's loaded again with the same bars.
- **Room.** A score is saved only after it passes a check for room, which is given every movement in the catalog. That the check asks for enough, and that requests take turns at it, is only tested.
- **Snapshots.** A snapshot is a copy of the catalog, in rows. Restoring the rows gives back every movement's name, serial number, score, errata and parts, in the same order. That assumes that each has an instrument, which LOAD requires. Sharing a score or a part with a connection that still has it changes no movement. Writing the rows to disk and reading them back is only tested, and so is that serial numbers carry on after a restart.
- **The queue.** It hands out the oldest movement that nobody holds, and always hands one out if any is free. When it's told of a change to the catalog, it queues the unfinished movements in the catalog's order, and ends just the holds whose scores were revised or removed. A movement that's given back or requeued keeps its place. A worker who gives one back frees no other, and a hold that has ended never counts again. A REQUEUE can't end a hold that's marked as being saved.
- **A worker's requests.** One that's refused leaves the worker's accepted parts as they were, though after `unavailable` or `unsure` that's only tested. Between requests, they're dropped only if its hold has ended. An ACK checks its hold, marks it as being saved, and only then saves the parts, under that score's serial number. It says `OK` only after the catalog has confirmed them. That no other client acts between the check and the mark is only tested.
- **Roles.** No command runs until Stet's server library has accepted the client's token. Then only the librarian's token reaches the librarian's code, and only a worker's reaches the worker's. Which commands each of those takes is only tested.

## What's checked at run time
- Every name and sign is one printable word, and every bar has notes for each instrument. That includes those that are read from disk.
- A DOWNLOAD checks that a done movement has one part for each instrument. Parts that are read from a snapshot aren't checked against their score again.
- No score in a snapshot has a serial number that its catalog hasn't reached.

## What's only tested
- Splitting requests into lines and words, the score's text on its way to a worker, reading a worker's part, and which reply each refusal gets.
- That the commands, the queue and the catalog work together. Drawn runs of the whole server are compared with a plain model.
- That workers are served in order of arrival, that a disconnect gives a movement back, and that no movement is with two workers when many act at once.
- What a REQUEUE does during a save, or while its worker has stopped reading.
- That the queue follows each REVISE and REMOVE, even if its librarian has left, and what happens when one meets an ACK, a TAKE or a DOWNLOAD.
- That asking for cues stores nothing, and that a worker's cue is refused.
- That confirmed movements, parts, revisions, errata and removals survive crashes, power failures and a full disk.
- That data from before REVISE still opens, with every movement at revision 1.
- The time limits in NOTES.md, and the limits on size.
- That there's memory to finish, list and download every movement that was accepted, with or without cues, even after a restart or a REQUEUE. That replaced and removed scores give theirs back, and that a full server can be emptied.
- That a full server answers a lone request of any size or shape, and that a lone DOWNLOAD, TAKE or PART works straight after a change or a crash.
- That a moment of full disk costs no memory, whatever workers and downloads are partway through.
- That a server starts only if it can be used, and always with the limit that accepted its data.
- That a worker's part, which is kept only as far as its first wrong line, gets the reply that the whole would.
- That a machine which has gone silent is noticed. slow/silent_machine.py takes four minutes, so it's run by hand.
- That no token reaches a reply, the log or the disk.

## What isn't checked
- The `busy` replies to too many connections or wrong tokens, which come from Stet's server library.
