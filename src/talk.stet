// Handles one connection: it reads each request, and turns each failure into a reply.
import error
import net
import server/config
import server/listener { Connection }
import ./librarian
import ./refusal { Refusal }
import ./sign_in
import ./wire
import ./worker_session

const max_request_size = 16 << 10

pub const options: listener.Options = listener.Options { read_timeout: 60s, shutdown_timeout: 4s }

pub fn handle_connection(edit connection: Connection, tokens: config.Tokens) {
  // No command runs until the client has signed in, and then only those of its own role.
  claim before librarian.respond(_, _) { sign_in.admit returned some(:librarian) }
  claim before worker_session.Session.respond(_, _, _) { sign_in.admit returned some(:worker(_)) }

  wire.limit_silence(connection.socket)
  admitted = sign_in.admit(edit connection, tokens) else return
  connection.mark_idle()
  match admitted {
    :librarian => {
      connection.idle_timeout = 1h
      loop {
        is_open = answer(edit connection, (client, words) => librarian.respond(edit client, words))
        if not is_open { return }
      }
    }
    :worker(name) => {
      // A worker may take as long as it needs, provided that its machine still answers.
      connection.idle_timeout = forever
      var session = worker_session.Session.new(name)
      loop {
        is_open = answer(edit connection, (client, words) => session.respond(edit client, words))
        if not is_open { return }
        session.free_job_if_lost(edit connection)
      }
    }
  }
}

// Answers one request. Returns false if the connection has to close.
fn answer(
  edit connection: Connection,
  respond: fn(edit Connection, [Text]) fails Refusal | error.Error | listener.EndReason,
) -> Bool {
  request = wire.read_words(edit connection, max_request_size)
  respond(edit connection, request) catch e {
    match e {
      Refusal(refusal) => {
        connection.send("{refusal.reply()}\n")

        // The client may be speaking another protocol, so its later lines mustn't run as commands.
        if refusal is :unknown { return false }
      }
      error.Error(failure) => connection.send(report_storage_failure(failure))
      listener.EndReason(reason) => fail reason
    }
  }

  connection.mark_idle()  // A shutdown doesn't wait for a connection that is between requests.
  true
}

// Logs the failure, and returns the reply.
fn report_storage_failure(failure: error.Error) -> Str {
  Log.line("the catalog failed: {failure}")
  if failure.had_no_effect() {
    "ERR unavailable the server is out of room or can't use its disk, so try again later\n"
  } else {
    "ERR unsure that may or may not have been saved\n"
  }
}

pub fn send_goodbye(socket: net.Conn, reason: listener.EndReason) {
  match reason {
    :full => _ = Net.write(socket, "ERR busy the server is full, so try again later\n")
    :too_long => _ = Net.write(socket, "ERR too_long that line or block is too large\n")
    :draining | :idle | :stopped(_) | :closed | :aborted => {}
  }
}
