// An extraction worker, which runs on any machine that can reach the server.
import error
import net
import settings
import tasks
import server/config
import server/listener { Connection }
import ./notation
import ./parts
import ./refusal { Refusal }
import ./wire

const reconnect_delay = 2s

// The server's reply, when it isn't OK.
data Refused { reply: Text }

// Works until the process is stopped, or the server rejects its token.
pub fn run(server: settings.Peer) {
  token = settings.secret("WORKER_TOKEN") else fail config.invalid("WORKER_TOKEN", "it isn't set")
  loop {
    // Whatever goes wrong, disconnecting gives the movement back.
    work(server, token) catch e {
      match e {
        Refused(refused) => {
          if refused.reply.starts_with("ERR denied") or refused.reply == "OK librarian" {
            fail config.invalid("WORKER_TOKEN", "the server doesn't know it as a worker's")
          }

          Log.line("the server said {refused.reply}")
        }
        Refusal(problem) => Log.line("can't read the movement: {problem.reply()}")
        listener.EndReason(reason) => Log.line("lost the server: {reason}")
        error.Error(failure) => Log.line("can't reach the server: {failure}")
      }
    }

    if tasks.sleep(reconnect_delay) is not :woke { return }
  }
}

fn work(server: settings.Peer, token: settings.Secret) {
  socket = net.connect(server.host, server.port)
  wire.limit_silence(socket)

  // The wait for a movement has no limit, provided that the server's machine still answers.
  var connection = listener.wrap_outgoing(socket.id(), forever)
  role = ask(edit connection, "AUTH {token.expose()}\n")
  if role != ["worker"] { fail Refused { reply: "OK {role.join(" ")}" } }
  loop { extract_next_movement(edit connection) }
}

fn extract_next_movement(edit connection: Connection) {
  heading = ask(edit connection, "TAKE\n")
  name = heading.first() else fail Refused { reply: "OK" }
  var lines = List<List<u8>>()
  wire.read_block(edit connection, wire.derived_limits, line => lines.push(line))
  score = notation.parse_score(heading[1..], lines)
  for player, instrument in score.instruments {
    part = notation.write_part(parts.extract(score, player))
    _ = ask(edit connection, "PART {instrument}\n{part}END\n")
  }

  _ = ask(edit connection, "ACK\n")
  Log.line("finished {name}")
}

// Sends a request, and returns the words after the reply's OK.
fn ask(edit connection: Connection, request: Str) -> List<Text> {
  connection.send(request)
  reply = wire.read_words(edit connection, wire.derived_limits.line)
  if reply.first() != "OK" { fail Refused { reply: reply.join(" ") } }
  copy reply[1..]
}
