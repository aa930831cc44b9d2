// The librarian's commands.
import server/listener { Connection }
import ./catalog
import ./dispatch { Dispatch }
import ./movement { Movement }
import ./notation
import ./refusal { Refusal }
import ./wire

pub fn respond(edit connection: Connection, request: [Text]) {
  match request {
    ["LOAD", name, ..] => load(edit connection, name, request[2..])
    ["STATUS"] => send_status(edit connection)
    else => fail Refusal.unknown
  }
}

fn load(edit connection: Connection, name: Str, instruments: [Text]) {
  // The whole block is read before anything is refused, so that no bar is taken for a command.
  lines = wire.read_block(edit connection, wire.score_limits)
  catalog.load(notation.parse_word(name), notation.parse_score(instruments, lines))
  connection.send("OK\n")
}

fn send_status(edit connection: Connection) {
  lines = catalog.all().map(movement => "{movement.name} {progress(movement)}\n")
  connection.send("OK\n{lines.join("")}END\n")
}

fn progress(movement: Movement) -> Text {
  if movement.is_done() { return "done" }
  if Dispatch.holder(movement.name) is some(worker) { "held {worker}" } else { "queued" }
}
