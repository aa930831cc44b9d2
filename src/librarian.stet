// The librarian's commands: what each does, and when it's refused. replies.stet writes the replies
// that have a block.
import error
import semaphore
import tasks
import server/listener { Connection, EndReason }
import ./catalog
import ./cues
import ./dispatch { Dispatch }
import ./incoming { ScoreBlock }
import ./loans { Loan }
import ./movement { Movement, Part }
import ./notation
import ./refusal { Refusal }
import ./replies
import ./room
import ./score { Word }

// LOADs and REVISEs take turns, so that each one's check for room counts all those before it.
pub shared port Loading = semaphore.Semaphore

pub fn respond(edit connection: Connection, request: [Text]) {
  match request {
    ["LOAD", name, ..] => load(edit connection, name, request[2..])
    ["REVISE", name, ..] => revise(edit connection, name, request[2..])
    ["REMOVE", name] => remove(edit connection, name)
    ["STATUS"] => replies.send_status(edit connection)
    ["CHANGES", name] => send_changes(edit connection, name, "1")
    ["CHANGES", name, since] => send_changes(edit connection, name, since)
    ["REQUEUE", name] => requeue(edit connection, name)
    ["DOWNLOAD", name] => download(edit connection, name, none)
    ["DOWNLOAD", name, instrument] => download(edit connection, name, instrument)
    ["DOWNLOAD", name, instrument, "CUE", other] =>
      download_with_cues(edit connection, name, instrument, other)
    else => fail Refusal.unknown
  }
}

fn load(edit connection: Connection, name: Str, instruments: [Text]) {
  block = incoming.read_score(edit connection, revised: none)
  in_turn(() => {
    // A LOAD that's sent again has to learn that it was saved, however full the server is.
    if Word.of(name) is some(title) and catalog.borrow(title) is not none { fail Refusal.exists }
    lines = lines_if_room(name, instruments, block)
    catalog.load(notation.parse_word(name), notation.parse_score(instruments, lines))
  })

  connection.send("OK\n")
}

fn revise(edit connection: Connection, name: Str, instruments: [Text]) {
  block = incoming.read_score(edit connection, revised: Word.of(name))
  title = notation.parse_word(name)
  revision = in_turn(() => {
    loan = borrow_or_refuse(title)

    // A REVISE that's sent again has to learn that it was saved, however full the server is.
    if block.repeats(instruments, loan.movement.score.value) { return loan.movement.revision() }
    lines = lines_if_room(title, instruments, block)
    catalog.revise(title, notation.parse_score(instruments, lines))
  })

  confirm_change(edit connection, "OK {revision}\n")
}

// Runs `work` once the LOADs and REVISEs ahead of it are done. A shutdown ends the wait.
fn in_turn<R>(work: fn() -> R fails Refusal | error.Error) -> R {
  semaphore.with_permit(Loading, work) catch tasks.CancelReason(_) { fail EndReason.draining }
}

fn lines_if_room(name: Str, instruments: [Text], block: ScoreBlock) -> [List<u8>] {
  if block.kept() is some(lines) and room.has_room(catalog.all(), name, instruments, lines) {
    return lines
  }

  fail error.new(507, "there's no memory for another score")
}

// This needs no room, so it doesn't wait for a turn.
fn remove(edit connection: Connection, name: Str) {
  catalog.remove(borrow_or_refuse(name).movement.name)
  confirm_change(edit connection, "OK\n")
}

// By the time of this reply, a worker who had the old score has lost it.
fn confirm_change(edit connection: Connection, reply: Str) {
  // The change is saved, so it mustn't be reported as a failure. The queue will follow when it can,
  // and the catalog refuses parts for the old score meanwhile.
  dispatch.catch_up() catch _ {}
  connection.send(reply)
}

fn send_changes(edit connection: Connection, name: Str, since: Str) {
  claim before replies.send(_, block) {
    block is :errata(history, known) and any borrow_or_refuse(asked) returned loan {
      asked == name and history == loan.movement.history.value and since.parse_digits(10) == known
    }
  }

  loan = borrow_or_refuse(name)
  known = since.parse_digits(10) else fail Refusal.no_revision
  if not 1 <= known <= loan.movement.revision() { fail Refusal.no_revision }
  replies.send(edit connection, :errata(loan.movement.history.value, known))
}

fn requeue(edit connection: Connection, name: Str) {
  loan = borrow_or_refuse(name)
  if loan.movement.is_done() { fail Refusal.done }
  match Dispatch.revoke(loan.movement.name) {
    :revoked => connection.send("OK\n")
    :not_held => fail Refusal.no_holder
    :saving => fail Refusal.saving
  }
}

// Sends one instrument's part, or else all of them.
fn download(edit connection: Connection, name: Str, instrument: Str?) {
  claim before replies.send(_, block) {
    block is :parts(owners, parts, wanted) and any borrow_or_refuse(asked) returned loan {
      asked == name
        and owners == loan.movement.score.instruments
        and loan.movement.parts == parts
        and wanted == instrument
    }
  }

  loan = borrow_or_refuse(name)
  finished = finished_parts(loan.movement)
  score = loan.movement.score.value
  if instrument is some(wanted) and score.player(wanted) is none { fail Refusal.no_instrument }
  replies.send(edit connection, :parts(score.instruments, finished, instrument))
}

// The part and its cues come from one look at the catalog, so they're of the same revision.
fn download_with_cues(edit connection: Connection, name: Str, instrument: Str, source: Str) {
  claim before replies.send(_, block) {
    block is :cued_part(owner, lines, heard)
      and owner == instrument
      and heard == source
      and any borrow_or_refuse(asked) returned loan {
        score = loan.movement.score.value
        asked == name
          and loan.movement.parts is some(parts)
          and score.player(instrument) is some(player)
          and score.player(source) is some(other)
          and last cues.add_cues(parts[player].value, score, player, other) returned cued
          and lines == cued
      }
  }

  claim if succeeds { replies.send.calls.size == 1 and replies.send returned _ }
  claim never uses Connection.send except [replies.send]

  loan = borrow_or_refuse(name)
  finished = finished_parts(loan.movement)
  score = loan.movement.score.value
  player = score.player(instrument) else fail Refusal.no_instrument
  other = score.player(source) else fail Refusal.no_instrument

  lines = cues.add_cues(finished[player].value, score, player, other)
  replies.send(
    edit connection,
    :cued_part(score.instruments[player], lines, score.instruments[other]),
  )
}

fn finished_parts(movement: Movement) -> [Part] {
  finished = movement.parts else fail Refusal.not_done
  if finished.size != movement.score.instruments.size {
    panic("a movement that's done has one part for each instrument")
  }

  finished
}

// A request for a movement that's missing is refused, and one to a catalog that's failing fails.
fn borrow_or_refuse(name: Str) -> Loan {
  catalog.borrow(notation.parse_word(name)) else fail Refusal.missing
}
