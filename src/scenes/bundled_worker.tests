// The worker that this program runs as.
import server/scenarios { becomes_true, checkpoint, listen_at, start_command, wait, write_bytes }
import /src/main {
  all_parts, ask, load, receive, send, serve_command, status, token_ending, token_of, with_server,
  work_command,
}

with scenarios

// `kill()` would end the worker too, so this starts the server as a process that can end alone.
fn start_server_process() -> scenarios.HostProcess {
  server = start_command(serve_command)
  expect becomes_true(5s, () => server.stdout().contains("listening"))
  server
}

test "the worker extracts each movement, and comes back after the server restarts" {
  with_server(is_started: false, () => {
    server = start_server_process()
    _ = start_command(work_command)
    expect load("adagio") == "OK\n"
    expect becomes_true(5s, () => status() == ["adagio done"])

    server.signal(:kill)
    wait(10s)
    _ = start_server_process()
    expect load("finale") == "OK\n"
    expect becomes_true(5s, () => status() == ["adagio done", "finale done"])
    expect ask("DOWNLOAD finale") == all_parts
  })
}

test "the worker tries again 2 seconds after a refusal, a bad score or a lost connection" {
  with_server(is_started: false, worker: "ann", () => {
    listen_at("server", 9000)
    _ = start_command("work --server 127.0.0.1:9000")
    greeting = "AUTH {token_of("ann")}\n"
    expect receive("server") == greeting
    expect send("server", "OK worker\n") == "TAKE\n"

    if each("ERR busy\n", "OK\n", "OK adagio flute\n| |\nEND\n", none) is some(bad_reply) {
      expect write_bytes("server", bad_reply, 10ms).is_closed()
    }

    listen_at("server", 9000)
    expect write_bytes("server", "", 1_700ms).bytes() == ""
    expect write_bytes("server", "", 500ms).bytes() == greeting
  })
}

test "the worker gives up if its token isn't a worker's" {
  with_server(worker: each("stranger", "librarian"), () => {
    since = checkpoint()
    expect start_command(work_command).wait_for_exit(5s) == 2
    expect since.places_reached("WORKER_TOKEN") == [:log]
    expect since.places_reached(token_ending).is_empty()
  })
}
