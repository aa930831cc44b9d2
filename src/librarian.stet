// The librarian's commands.
import error
import semaphore
import tasks
import server/listener { Connection, EndReason }
import ./catalog
import ./cues { Line }
import ./dispatch { Dispatch }
import ./incoming { ScoreBlock }
import ./loans { Loan }
import ./movement { Errata, Movement, Part }
import ./notation
import ./refusal { Refusal }
import ./room
import ./score { Score, Word }
import ./wire { Reply }

// LOADs and REVISEs take turns, so that each one's check for room counts all those before it.
pub shared port Loading = semaphore.Semaphore

pub fn respond(edit connection: Connection, request: [Text]) {
  match request {
    ["LOAD", name, ..] => load(edit connection, name, request[2..])
    ["REVISE", name, ..] => revise(edit connection, name, request[2..])
    ["REMOVE", name] => remove(edit connection, name)
    ["STATUS"] => send_status(edit connection)
    ["CHANGES", name] => send_changes(edit connection, name, "1")
    ["CHANGES", name, since] => send_changes(edit connection, name, since)
    ["REQUEUE", name] => requeue(edit connection, name)
    ["DOWNLOAD", name] => download(edit connection, name, none)
    ["DOWNLOAD", name, instrument] => download(edit connection, name, instrument)
    ["DOWNLOAD", name, instrument, "CUE", other] =>
      download_with_cues(edit connection, name, instrument, other)
    else => fail Refusal.unknown
  }
}

fn load(edit connection: Connection, name: Str, instruments: [Text]) {
  block = incoming.read_score(edit connection, revised: none)
  semaphore.with_permit(Loading, () => {
    // A LOAD that's sent again has to learn that it was saved, however full the server is.
    if Word.of(name) is some(title) and catalog.find(title) is not none { fail Refusal.exists }
    lines = lines_if_room(name, instruments, block)
    catalog.load(notation.parse_word(name), notation.parse_score(instruments, lines))
  }) catch tasks.CancelReason(_) {
    fail EndReason.draining
  }

  connection.send("OK\n")
}

fn revise(edit connection: Connection, name: Str, instruments: [Text]) {
  block = incoming.read_score(edit connection, revised: Word.of(name))
  title = notation.parse_word(name)
  revision = semaphore.with_permit(Loading, () => {
    loan = find(title)
    present = loan.movement

    // A REVISE that's sent again has to learn that it was saved, however full the server is.
    if block.repeats(instruments, present.score.value) { return present.revision() }
    lines = lines_if_room(title, instruments, block)
    catalog.revise(title, notation.parse_score(instruments, lines))
  }) catch tasks.CancelReason(_) {
    fail EndReason.draining
  }

  confirm_change(edit connection, "OK {revision}\n")
}

fn lines_if_room(name: Str, instruments: [Text], block: ScoreBlock) -> [List<u8>] {
  if block.kept() is some(lines) and room.has_room(catalog.all(), name, instruments, lines) {
    return lines
  }

  fail error.new(507, "there's no memory for another score")
}

// This needs no room, so it doesn't wait for a turn.
fn remove(edit connection: Connection, name: Str) {
  catalog.remove(find(name).movement.name)
  confirm_change(edit connection, "OK\n")
}

// By the time of this reply, a worker who had the old score has lost it.
fn confirm_change(edit connection: Connection, reply: Str) {
  // The change is saved, so it mustn't be reported as a failure. The queue will follow when it can,
  // and the catalog refuses parts for the old score meanwhile.
  dispatch.catch_up() catch _ {}
  connection.send(reply)
}

fn send_status(edit connection: Connection) { connection.send(status_reply()) }

// The movements are dropped when this returns, and so aren't kept while the reply is sent.
fn status_reply() -> Text {
  var reply = "OK\n"
  for movement in catalog.all() { reply.add(status_line(movement)) }
  reply.add("END\n")
  reply
}

fn status_line(movement: Movement) -> Text {
  revision = if movement.revision() == 1 { "" } else { " rev={movement.revision()}" }
  "{movement.name} {progress(movement)}{revision}\n"
}

fn progress(movement: Movement) -> Text {
  if movement.is_done() { return "done" }
  if Dispatch.holder(movement.edition()) is some(worker) { "held {worker}" } else { "queued" }
}

fn send_changes(edit connection: Connection, name: Str, since: Str) {
  claim before send_errata(_, history, known) {
    any find(asked) returned loan {
      asked == name and history == loan.movement.history.value and since.parse_digits(10) == known
    }
  }

  loan = find(name)
  movement = loan.movement
  known = since.parse_digits(10) else fail Refusal.no_revision
  if not 1 <= known <= movement.revision() { fail Refusal.no_revision }
  send_errata(edit connection, movement.history.value, known)
}

// Sends those of each revision after `known`, a line at a time, as there may be any number.
fn send_errata(edit connection: Connection, history: [Errata], known: Size) {
  require 1 <= known <= history.size + 1

  spec lines = errata_lines(history, known + 1)
  claim if succeeds { Connection.send.calls.size == lines.size + 2 }
  claim before Connection.send(_, text) {
    sent = Connection.send.calls.size
    if sent == 0 {
      text == "OK\n"
    } else if lines.get(sent - 1) is some(line) {
      text == line
    } else {
      text == "END\n"
    }
  }

  connection.send("OK\n")
  for revision in known + 1..history.size + 2 {
    invariant lines[Connection.send.calls.size - 1..] == errata_lines(history, revision)

    for at, erratum in history[revision - 2].value {
      // What's left to send is the rest of this revision's lines, and then the later revisions'.
      invariant lines[Connection.send.calls.size - 1..]
        == lines_of(history[revision - 2], revision)[at..] + errata_lines(history, revision + 1)

      connection.send("{revision} {notation.write_erratum(erratum)}\n")
    }
  }

  connection.send("END\n")
}

// The lines of CHANGES, from this revision on.
spec fn errata_lines(history: [Errata], revision: Int) -> [[u8]] {
  decreases history.size + 2 - revision

  if not 2 <= revision <= history.size + 1 { return [] }
  lines_of(history[revision - 2], revision) + errata_lines(history, revision + 1)
}

spec fn lines_of(errata: Errata, revision: Size) -> [[u8]] {
  errata.value.map(erratum => decimal(revision) + " " + notation.text_of_erratum(erratum) + "\n")
}

fn requeue(edit connection: Connection, name: Str) {
  loan = find(name)
  movement = loan.movement
  if movement.is_done() { fail Refusal.done }
  match Dispatch.revoke(movement.name) {
    :revoked => connection.send("OK\n")
    :not_held => fail Refusal.no_holder
    :saving => fail Refusal.saving
  }
}

// Sends one instrument's part, or else all of them.
fn download(edit connection: Connection, name: Str, instrument: Str?) {
  claim before send_parts(_, owners, parts, wanted) {
    any find(asked) returned loan {
      asked == name
        and owners == loan.movement.score.instruments
        and loan.movement.parts == parts
        and wanted == instrument
    }
  }

  loan = find(name)
  movement = loan.movement
  finished = movement.parts else fail Refusal.not_done
  if instrument is some(wanted) and movement.score.player(wanted) is none {
    fail Refusal.no_instrument
  }

  send_parts(edit connection, movement.score.instruments, finished, instrument)
}

fn send_parts(edit connection: Connection, owners: [Word], parts: [Part], instrument: Str?) {
  require parts.size == owners.size

  spec whole = "OK\n" + text_of_parts(owners, parts, instrument, 0) + "END\n"
  claim before Reply.add(reply, _, text) { whole.starts_with(reply.text() + text) }
  claim before Reply.end(reply, _) { reply.text() == whole }
  claim if succeeds { Reply.end.calls.size == 1 and Reply.end returned _ }
  claim never uses Connection.send except [Reply.add, Reply.end]

  var reply = Reply.new()
  reply.add(edit connection, "OK\n")
  for player, owner in owners {
    invariant reply.text() + text_of_parts(owners, parts, instrument, player) + "END\n" == whole

    if instrument is some(wanted) and wanted != owner { continue }
    reply.add(edit connection, "PART {owner}\n")
    for at, entry in parts[player].value {
      invariant reply.text()
          + notation.text_of_part(parts[player].value[at..])
          + text_of_parts(owners, parts, instrument, player + 1)
          + "END\n"
        == whole

      reply.add(edit connection, "{notation.write_entry(entry)}\n")
    }
  }

  reply.add(edit connection, "END\n")
  reply.end(edit connection)
}

// Each part from `first` on that was asked for, once, in the score's order and under its
// instrument.
spec fn text_of_parts(owners: [Word], parts: [Part], instrument: Str?, first: Int) -> [u8] {
  decreases owners.size - first

  owner = owners.get(first) else return ""
  part = parts.get(first) else return ""
  later = text_of_parts(owners, parts, instrument, first + 1)
  if instrument is some(wanted) and wanted != owner { return later }
  "PART " + owner + "\n" + notation.text_of_part(part.value) + later
}

// The part and its cues come from one look at the catalog, so they're of the same revision.
fn download_with_cues(edit connection: Connection, name: Str, instrument: Str, source: Str) {
  claim before send_cued_part(_, score, parts, player, other) {
    any find(asked) returned loan {
      asked == name
        and score == loan.movement.score.value
        and loan.movement.parts == parts
        and score.instruments.get(player) == instrument
        and score.instruments.get(other) == source
    }
  }

  loan = find(name)
  movement = loan.movement
  finished = movement.parts else fail Refusal.not_done
  player = movement.score.player(instrument) else fail Refusal.no_instrument
  other = movement.score.player(source) else fail Refusal.no_instrument

  send_cued_part(edit connection, movement.score.value, finished, player, other)
}

fn send_cued_part(
  edit connection: Connection,
  score: Score,
  parts: [Part],
  player: Size,
  other: Size,
) {
  require parts.size == score.instruments.size, player < parts.size, other < parts.size

  claim before send_lines(_, owner, lines, source) {
    last cues.add_cues(parts[player].value, score, player, other) returned cued
      and lines == cued
      and owner == score.instruments[player]
      and source == score.instruments[other]
  }

  claim if succeeds { send_lines.calls.size == 1 and send_lines returned _ }
  claim never uses Connection.send except [send_lines]

  lines = cues.add_cues(parts[player].value, score, player, other)
  send_lines(edit connection, score.instruments[player], lines, score.instruments[other])
}

fn send_lines(edit connection: Connection, owner: Word, lines: [Line], source: Word) {
  spec whole = "OK\nPART " + owner + "\n" + notation.text_of_cued_part(lines, source) + "END\n"
  claim before Reply.add(reply, _, text) { whole.starts_with(reply.text() + text) }
  claim before Reply.end(reply, _) { reply.text() == whole }
  claim if succeeds { Reply.end.calls.size == 1 and Reply.end returned _ }
  claim never uses Connection.send except [Reply.add, Reply.end]

  var reply = Reply.new()
  reply.add(edit connection, "OK\nPART {owner}\n")
  for at, line in lines {
    invariant reply.text() + notation.text_of_cued_part(lines[at..], source) + "END\n" == whole

    reply.add(edit connection, "{notation.write_line(line, source)}\n")
  }

  reply.add(edit connection, "END\n")
  reply.end(edit connection)
}

fn find(name: Str) -> Loan {
  catalog.find(notation.parse_word(name)) else fail Refusal.missing
}
