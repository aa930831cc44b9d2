// What the tests in scenes/ share. A scene runs the real main on a simulated network, disk and
// clock. A helper that only one of those files uses stays in that file.
import server/scenarios { becomes_true, close, start_command, wait, write_bytes }

// ## Running a scene

pub const serve_command = "serve --listen 127.0.0.1:8090 --data data"
pub const work_command = "work --server 127.0.0.1:8090"

const token_owners: [Str] = ["librarian", "ann", "bo", "cy", "di", "ed"]
pub const token_ending = "0123456789abcdef"

pub fn token_of(name: Str) -> Text { "{name}-{token_ending}" }

// `tokens` says who has one, and `worker` whose the bundled worker is given. If the server isn't
// started for the scene, `start([])` starts it.
pub fn with_server(
  is_started: Bool = true,
  tokens: [Str] = token_owners,
  worker: Str = "ed",
  scene: fn(),
) {
  settings = serve_command.words().map(word => copy word) + [
    "TOKENS={tokens.map(name => "{name}:{token_of(name)}").join(",")}",
    "WORKER_TOKEN={token_of(worker)}",
  ]
  scenarios.run(main, autostart: is_started, settings: settings, scene)
}

// ## Talking to the server

// Sends text on the named connection, which stays open, and returns what arrives within a second.
pub fn send(connection: Str, text: Str) -> Text {
  write_bytes(connection, text, 1s).bytes().utf8_lossy()
}

pub fn receive(connection: Str) -> Text { send(connection, "") }

// Sends text, and doesn't wait for the reply.
pub fn begin(connection: Str, text: Str) {
  expect write_bytes(connection, text, 10ms).bytes().is_empty()
}

pub fn await_reply(connection: Str) -> Text {
  write_bytes(connection, "", 30s).bytes().utf8_lossy()
}

// Opens a connection that's named after the worker.
pub fn sign_in_worker(worker: Str) {
  expect send(worker, "AUTH {token_of(worker)}\n") == "OK worker\n"
}

pub fn sign_in_librarian(connection: Str) {
  expect send(connection, "AUTH {token_of("librarian")}\n") == "OK librarian\n"
}

// Sends one request as the librarian, on a new connection.
pub fn ask(request: Str) -> Text {
  reply = send("librarian", "AUTH {token_of("librarian")}\n{request}\n")
  close("librarian")
  reply.trim_prefix("OK librarian\n")
}

pub fn ask_for_block(request: Str) -> List<Text> {
  lines = ask(request).lines().map(line => copy line)
  expect lines.first() == "OK" and lines.last() == "END"
  copy lines[1..lines.size - 1]
}

pub fn status() -> List<Text> { ask_for_block("STATUS") }

// Signs a worker in, and returns the reply to its TAKE, which is empty if it has to wait.
pub fn join(worker: Str) -> Text {
  sign_in_worker(worker)
  send(worker, "TAKE\n")
}

// Runs the bundled worker until the movement is done.
pub fn finish(name: Str) {
  process = start_command(work_command)
  expect becomes_true(5s, () => status().any(line => line.starts_with("{name} done")))
  process.signal(:kill)
  wait(1s)
}

// ## Refusals

pub const missing = "ERR missing there's no such movement\n"
pub const not_done = "ERR not_done the movement's parts aren't finished\n"
pub const requeued = "ERR requeued the librarian has taken your movement back\n"

// ## The adagio

// README.md's example has the same bars.
pub const bars = """
  key=C meter=4/4 | c2 d2 |
  | e1 |
  | |
  mark=A | |
  | |
  | f1 | g1

  """

pub const flute_part =
  "PART flute\nPLAY key=C meter=4/4 | c2 d2\nPLAY | e1\nREST 1\nREST 2 mark=A\nPLAY | f1\nEND\n"

pub const horn_part = "PART horn\nREST 3 key=C meter=4/4\nREST 2 mark=A\nPLAY | g1\nEND\n"

pub const all_parts = "OK\n{(flute_part + horn_part).replace("END\n", "")}END\n"

pub fn load(name: Str) -> Text { ask("LOAD {name} flute horn\n{bars}END") }

pub fn handout(movement: Str) -> Text { "OK {movement} flute horn\n{bars}END\n" }

// Loads the adagio, and has ann take it and send its parts, but not acknowledge.
pub fn have_ann_send_parts() {
  expect load("adagio") == "OK\n"
  expect join("ann") == handout("adagio")
  expect send("ann", horn_part + flute_part) == "OK\nOK\n"
}

// ## The adagio, corrected

// The horn has a note in bar 2, so the flute's part is as it was.
pub const new_bars = bars.replace("| e1 |", "| e1 | c1")

pub const new_horn_part =
  horn_part.replace("REST 3 key=C meter=4/4", "REST 1 key=C meter=4/4\nPLAY | c1\nREST 1")

pub const all_new_parts = "OK\n{(flute_part + new_horn_part).replace("END\n", "")}END\n"

pub fn revision_of(name: Str) -> Text { "REVISE {name} flute horn\n{new_bars}END" }

pub fn revise(name: Str) -> Text { ask(revision_of(name)) }

pub fn new_handout(movement: Str) -> Text { "OK {movement} flute horn\n{new_bars}END\n" }

// ## A long movement

// This is far more than a connection buffers, so sending it waits for the worker to read.
pub fn long_bars() -> Text { "| {"c".repeat(1_000)} |\n".repeat(300) }

pub fn long_handout() -> Text { "OK long flute horn\n{long_bars()}END\n" }

pub fn long_parts() -> Text {
  "PART flute\n{"PLAY | {"c".repeat(1_000)}\n".repeat(300)}END\nPART horn\nREST 300\nEND\n"
}
