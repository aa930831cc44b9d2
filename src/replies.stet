// Writes the librarian's replies that have a block. All but STATUS are sent in pieces as they're
// written, and each of those is proved to be the text that notation.stet specifies.
import server/listener { Connection }
import ./catalog
import ./cues { Line }
import ./dispatch { Dispatch }
import ./movement { Errata, Movement, Part }
import ./notation {
  text_of_cued_part, text_of_errata, text_of_history, text_of_part, text_of_parts,
}
import ./score { Word }
import ./wire { Reply }

// ## DOWNLOAD and CHANGES

// What goes between a reply's OK and its END. Keep the movement's loan while it's being sent.
pub type Block =
  | parts(owners: [Word], parts: [Part], instrument: Str?)  // that instrument's, or else all
  | cued_part(owner: read Word, lines: [Line], source: read Word)
  | errata(history: [Errata], known: Size)  // those of each revision after `known`

spec fn Block.text(self) -> [u8] {
  match self {
    :parts(owners, parts, instrument) => text_of_parts(owners, parts, instrument, 0)
    :cued_part(owner, lines, source) => "PART " + owner + "\n" + text_of_cued_part(lines, source)
    :errata(history, known) => text_of_history(history, known + 1)
  }
}

pub fn send(edit connection: Connection, block: Block) {
  // Whatever has been sent is the start of the right reply, and a call that succeeds sends it all.
  spec whole = "OK\n" + block.text() + "END\n"
  claim before Reply.add(reply, _, text) { whole.starts_with(reply.text() + text) }
  claim before Reply.end(reply, _) { reply.text() == whole }
  claim if succeeds { Reply.end.calls.size == 1 and Reply.end returned _ }
  claim never uses Connection.send except [Reply.add, Reply.end]

  var reply = Reply.new()
  reply.add(edit connection, "OK\n")
  match block {
    :parts(owners, parts, instrument) =>
      add_parts(edit reply, edit connection, owners, parts, instrument)
    :cued_part(owner, lines, source) =>
      add_cued_part(edit reply, edit connection, owner, lines, source)
    :errata(history, known) => add_errata(edit reply, edit connection, history, known)
  }

  reply.add(edit connection, "END\n")
  reply.end(edit connection)
}

fn add_parts(
  edit reply: Reply,
  edit connection: Connection,
  owners: [Word],
  parts: [Part],
  instrument: Str?,
) {
  require parts.size == owners.size

  spec goal = reply.text() + text_of_parts(owners, parts, instrument, 0)
  for player, owner in owners {
    invariant reply.text() + text_of_parts(owners, parts, instrument, player) == goal

    if instrument is some(wanted) and wanted != owner { continue }
    reply.add(edit connection, "PART {owner}\n")
    for at, entry in parts[player].value {
      invariant reply.text()
          + text_of_part(parts[player].value[at..])
          + text_of_parts(owners, parts, instrument, player + 1)
        == goal

      reply.add(edit connection, "{notation.write_entry(entry)}\n")
    }
  }
}

fn add_cued_part(
  edit reply: Reply,
  edit connection: Connection,
  owner: Word,
  lines: [Line],
  source: Word,
) {
  reply.add(edit connection, "PART {owner}\n")

  spec goal = reply.text() + text_of_cued_part(lines, source)
  for at, line in lines {
    invariant reply.text() + text_of_cued_part(lines[at..], source) == goal

    reply.add(edit connection, "{notation.write_line(line, source)}\n")
  }
}

fn add_errata(edit reply: Reply, edit connection: Connection, history: [Errata], known: Size) {
  require 1 <= known <= history.size + 1

  spec goal = reply.text() + text_of_history(history, known + 1)
  for revision in known + 1..history.size + 2 {
    invariant reply.text() + text_of_history(history, revision) == goal

    errata = history[revision - 2].value
    for at, erratum in errata {
      invariant reply.text()
          + text_of_errata(errata[at..], revision)
          + text_of_history(history, revision + 1)
        == goal

      reply.add(edit connection, "{revision} {notation.write_erratum(erratum)}\n")
    }
  }
}

// ## STATUS

// This one is written whole before any of it is sent. Sending may wait, and meanwhile the movements
// could change, or be kept without a loan.
pub fn send_status(edit connection: Connection) { connection.send(write_status()) }

fn write_status() -> Text {
  var reply = "OK\n"
  for movement in catalog.all() { reply.add(status_line(movement)) }
  reply.add("END\n")
  reply
}

fn status_line(movement: Movement) -> Text {
  revision = if movement.revision() == 1 { "" } else { " rev={movement.revision()}" }
  "{movement.name} {progress(movement)}{revision}\n"
}

fn progress(movement: Movement) -> Text {
  if movement.is_done() { return "done" }
  if Dispatch.holder(movement.edition()) is some(worker) { "held {worker}" } else { "queued" }
}
