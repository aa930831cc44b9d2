// A worker's commands, and what the server remembers about its connection.
import server/listener { Connection }
import ./dispatch { Assignment }
import ./notation
import ./refusal { Refusal }

pub unique type Session { worker: Text, assignment: Assignment? = none }

pub fn Session.new(worker: Str) -> Session { Session { worker } }

pub fn Session.respond(edit self, edit connection: Connection, request: [Text]) {
  match request {
    ["TAKE"] => @take_movement(edit connection)
    else => fail Refusal.unknown
  }
}

fn Session.take_movement(edit self, edit connection: Connection) {
  if @assignment is not none { fail Refusal.holding }
  assignment = dispatch.wait_for_movement(edit connection, @worker)
  score = assignment.score
  connection.send("OK {assignment.hold.lease.movement} {score.instruments.join(" ")}\n")
  connection.send("{notation.write_bars(score.bars)}END\n")
  @assignment = assignment
}
