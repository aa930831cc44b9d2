// These tests run the real main on a simulated network, disk and clock.
import server/scenarios {
  becomes_true, checkpoint, close, listen_at, power_loss, send_sigterm, start, start_command, wait,
  write_bytes,
}

with scenarios

// ## Running a scene

pub const serve_command = "serve --listen 127.0.0.1:8090 --data data"
pub const work_command = "work --server 127.0.0.1:8090"

const token_owners: [Str] = ["librarian", "ann", "bo", "cy", "di", "ed"]
pub const token_ending = "0123456789abcdef"

pub fn token_of(name: Str) -> Text { "{name}-{token_ending}" }

// `tokens` says who has one, and `worker` whose the bundled worker is given. If the server isn't
// started for the scene, `start([])` starts it.
pub fn with_server(
  is_started: Bool = true,
  tokens: [Str] = token_owners,
  worker: Str = "ed",
  scene: fn(),
) {
  settings = serve_command.words().map(word => copy word) + [
    "TOKENS={tokens.map(name => "{name}:{token_of(name)}").join(",")}",
    "WORKER_TOKEN={token_of(worker)}",
  ]
  scenarios.run(main, autostart: is_started, settings: settings, scene)
}

// ## Talking to the server

// Sends text on the named connection, which stays open, and returns what arrives within a second.
pub fn send(connection: Str, text: Str) -> Text {
  write_bytes(connection, text, 1s).bytes().utf8_lossy()
}

pub fn receive(connection: Str) -> Text { send(connection, "") }

// Sends text, and doesn't wait for the reply.
pub fn begin(connection: Str, text: Str) {
  expect write_bytes(connection, text, 10ms).bytes().is_empty()
}

pub fn await_reply(connection: Str) -> Text {
  write_bytes(connection, "", 30s).bytes().utf8_lossy()
}

// Opens a connection that's named after the worker.
pub fn sign_in_worker(worker: Str) {
  expect send(worker, "AUTH {token_of(worker)}\n") == "OK worker\n"
}

pub fn sign_in_librarian(connection: Str) {
  expect send(connection, "AUTH {token_of("librarian")}\n") == "OK librarian\n"
}

// Sends one request as the librarian, on a new connection.
pub fn ask(request: Str) -> Text {
  reply = send("librarian", "AUTH {token_of("librarian")}\n{request}\n")
  close("librarian")
  reply.trim_prefix("OK librarian\n")
}

pub fn ask_for_block(request: Str) -> List<Text> {
  lines = ask(request).lines().map(line => copy line)
  expect lines.first() == "OK" and lines.last() == "END"
  copy lines[1..lines.size - 1]
}

pub fn status() -> List<Text> { ask_for_block("STATUS") }

// Signs a worker in, and returns the reply to its TAKE, which is empty if it has to wait.
pub fn join(worker: Str) -> Text {
  sign_in_worker(worker)
  send(worker, "TAKE\n")
}

// Runs the bundled worker until the movement is done.
pub fn finish(name: Str) {
  process = start_command(work_command)
  expect becomes_true(5s, () => status().any(line => line.starts_with("{name} done")))
  process.signal(:kill)
  wait(1s)
}

// ## Refusals

pub const missing = "ERR missing there's no such movement\n"
pub const not_done = "ERR not_done the movement's parts aren't finished\n"
pub const requeued = "ERR requeued the librarian has taken your movement back\n"

// ## The adagio

// README.md's example has the same bars.
pub const bars = """
  key=C meter=4/4 | c2 d2 |
  | e1 |
  | |
  mark=A | |
  | |
  | f1 | g1

  """

pub const flute_part =
  "PART flute\nPLAY key=C meter=4/4 | c2 d2\nPLAY | e1\nREST 1\nREST 2 mark=A\nPLAY | f1\nEND\n"

pub const horn_part = "PART horn\nREST 3 key=C meter=4/4\nREST 2 mark=A\nPLAY | g1\nEND\n"

pub const all_parts = "OK\n{(flute_part + horn_part).replace("END\n", "")}END\n"

pub fn load(name: Str) -> Text { ask("LOAD {name} flute horn\n{bars}END") }

pub fn handout(movement: Str) -> Text { "OK {movement} flute horn\n{bars}END\n" }

// Loads the adagio, and has ann take it and send its parts, but not acknowledge.
pub fn have_ann_send_parts() {
  expect load("adagio") == "OK\n"
  expect join("ann") == handout("adagio")
  expect send("ann", horn_part + flute_part) == "OK\nOK\n"
}

// ## The adagio, corrected

// The horn has a note in bar 2, so the flute's part is as it was.
pub const new_bars = bars.replace("| e1 |", "| e1 | c1")

pub const new_horn_part =
  horn_part.replace("REST 3 key=C meter=4/4", "REST 1 key=C meter=4/4\nPLAY | c1\nREST 1")

pub const all_new_parts = "OK\n{(flute_part + new_horn_part).replace("END\n", "")}END\n"

pub fn revision_of(name: Str) -> Text { "REVISE {name} flute horn\n{new_bars}END" }

pub fn revise(name: Str) -> Text { ask(revision_of(name)) }

pub fn new_handout(movement: Str) -> Text { "OK {movement} flute horn\n{new_bars}END\n" }

// ## A long movement

// This is far more than a connection buffers, so sending it waits for the worker to read.
pub fn long_bars() -> Text { "| {"c".repeat(1_000)} |\n".repeat(300) }

pub fn long_handout() -> Text { "OK long flute horn\n{long_bars()}END\n" }

pub fn long_parts() -> Text {
  "PART flute\n{"PLAY | {"c".repeat(1_000)}\n".repeat(300)}END\nPART horn\nREST 300\nEND\n"
}

// ## Time limits

// Whether the server closes a silent connection within 5 seconds of the limit, and says nothing.
fn is_dropped_after(connection: Str, limit: Duration) -> Bool {
  wait(limit - 5s, jumps: 10)
  if write_bytes(connection, "", 100ms).is_closed() { return false }
  last_reply = write_bytes(connection, "", 10s)
  last_reply.is_closed() and last_reply.bytes().is_empty()
}

test "a client has a minute to sign in" {
  with_server(() => {
    expect send("stranger", each("", "AUTH libr")) == ""
    expect is_dropped_after("stranger", 1m)
  })
}

test "a worker who stalls in a request for a minute loses its movement to the next in line" {
  with_server(() => {
    have_ann_send_parts()
    expect join("bo") == ""
    expect send("ann", each("AC", "PART horn\n", "PART horn\nREST 3 key=C meter=4/4\nRE")) == ""
    expect is_dropped_after("ann", 1m)
    expect receive("bo") == handout("adagio")
  })
}

test "a librarian who stalls in a LOAD for a minute is dropped, and nothing is loaded" {
  with_server(() => {
    sign_in_librarian("desk")
    expect send("desk", "LOAD adagio flute horn\n{bars}") == ""
    expect is_dropped_after("desk", 1m)
    expect status().is_empty()
  })
}

test "a request may take longer than a minute, as long as it keeps arriving" {
  with_server(() => {
    expect load("adagio") == "OK\n"
    expect join("ann") == handout("adagio")
    for line in ["PART horn", "REST 3 key=C meter=4/4", "REST 2 mark=A", "PLAY | g1"] {
      expect send("ann", "{line}\n") == ""
      wait(50s)
    }

    expect send("ann", "END\n") == "OK\n"
  })
}

test "a librarian may be idle for an hour since the last request" {
  with_server(() => {
    sign_in_librarian("desk")
    wait(59m, jumps: 10)
    expect send("desk", "STATUS\n") == "OK\nEND\n"
    expect is_dropped_after("desk", 1h)
  })
}

test "a worker may be idle for days, before it takes a movement and between its parts" {
  with_server(() => {
    expect load("adagio") == "OK\n"
    sign_in_worker("ann")
    for (request, reply) in [
      (copy "TAKE\n", handout("adagio")),
      (flute_part, "OK\n"),
      ("{horn_part}ACK\n", "OK\nOK\n"),
    ] {
      wait(72h, jumps: 10)
      expect send("ann", request) == reply
    }
  })
}

// ## Clients that stop reading

// Leaves ann partway through a score that she isn't reading, with bo and then cy in line.
fn have_ann_stop_reading() {
  for worker in ["ann", "bo", "cy"] { expect join(worker) == "" }
  expect ask("LOAD long flute horn\n{long_bars()}END") == "OK\n"
  expect status() == ["long held ann"]
}

test "a worker who's requeued partway through a score gets the rest, but can't touch it" {
  with_server(() => {
    have_ann_stop_reading()
    expect ask("REQUEUE long") == "OK\n"
    expect receive("bo") == long_handout()

    expect receive("ann") == long_handout()
    expect send("ann", "{long_parts()}ACK\n") == requeued.repeat(3)
    expect send("ann", "TAKE\n") == ""
    expect receive("cy") == ""

    expect send("bo", "{long_parts()}ACK\n") == "OK\nOK\nOK\n"
    expect status() == ["long done"]
  })
}

test "a requeued worker who never reads on doesn't free the next one's hold when it's dropped" {
  with_server(() => {
    have_ann_stop_reading()
    expect ask("REQUEUE long") == "OK\n"
    expect receive("bo") == long_handout()

    if each(true, false) {
      close("ann")
    } else {
      wait(65s)
      expect write_bytes("ann", "", 1s).is_closed()
    }

    expect receive("cy") == ""
    expect status() == ["long held bo"]
  })
}

test "a worker who stops reading for a minute loses its movement to the next in line" {
  with_server(() => {
    have_ann_stop_reading()
    wait(55s)
    expect status() == ["long held ann"]
    wait(10s)
    expect status() == ["long held bo"]
    expect ["bo", "cy"].map(receive) == [long_handout(), ""]
  })
}

// ## The server against a plain model

type Worker = ann | bo | cy
type Title = scherzo | adagio

// `finish` sends both parts and an ACK, which single steps would seldom do in order.
type Action =
  | load(Title)
  | ask_for_work(Worker)
  | send_part(Worker, is_flute: Bool, is_right: Bool)
  | acknowledge(Worker)
  | finish(Worker)
  | leave(Worker)
  | requeue(Title)
  | revise(Title, is_corrected: Bool)
  | remove(Title)
  | restart(is_clean: Bool)

type Actions = List<Action> where it.size <= 24

// A movement that's corrected has `new_bars`.
data ModelMovement {
  title: Title,
  holder: Worker? = none,
  is_done: Bool = false,
  is_corrected: Bool = false,
  revision: Int = 1,
}

data ModelWorker { was_requeued: Bool = false, has_flute: Bool = false, has_horn: Bool = false }

data Model {
  movements: List<ModelMovement> = [],
  workers: [ModelWorker; 3] = [ModelWorker {}; 3],
  line: List<Worker> = [],
}

fn Model.holds(self, worker: Worker) -> Bool { @movements.any(it => it.holder == worker) }

fn Model.forget(edit self, worker: Worker) {
  for edit movement in @movements {
    if movement.holder == worker { movement.holder = none }
  }

  @workers[Int(worker)] = ModelWorker {}
  @line.retain(other => other != worker)
}

fn Model.take_back(edit self, holder: Worker?) {
  worker = holder else return
  @forget(worker)
  @workers[Int(worker)].was_requeued = true
}

// The reply to a PART or an ACK, if the worker has no right to send one.
fn Model.refusal(self, worker: Worker) -> Text? {
  if @holds(worker) { return none }
  if @workers[Int(worker)].was_requeued { "ERR requeued" } else { "ERR not_held" }
}

// Takes the action on the server and in the model, and compares their replies.
fn Model.act(edit self, action: Action) {
  match action {
    :load(title) => {
      is_new = @movements.all(it => it.title != title)
      expect load(title.name).starts_with(if is_new { "OK\n" } else { "ERR exists" })
      if is_new { @movements.push(ModelMovement { title }) }
    }

    // A worker who's in line is waiting for a reply, and so sends nothing.
    :ask_for_work(worker) | :send_part(worker, _, _) | :acknowledge(worker) | :finish(worker)
      if @line.has(worker) => {}

    :ask_for_work(worker) => {
      reply = send(worker.name, "TAKE\n")
      if @holds(worker) {
        expect reply.starts_with("ERR holding")
      } else {
        @forget(worker)
        @line.push(worker)
        expect reply == if @serve_first_in_line() is some(held) { held.handout() } else { "" }
      }
    }
    :send_part(worker, is_flute, is_right) => {
      is_corrected = @movements.any(it => it.holder == worker and it.is_corrected)
      part = if is_flute { flute_part } else if is_corrected { new_horn_part } else { horn_part }
      reply = send(worker.name, if is_right { part } else { part.replace(" mark=A", "") })
      expect reply.starts_with(@refusal(worker) else if is_right { "OK\n" } else { "ERR wrong" })
      if reply == "OK\n" {
        edit sender = @workers[Int(worker)]
        if is_flute { sender.has_flute = true } else { sender.has_horn = true }
      }
    }
    :acknowledge(worker) => {
      is_whole = @workers[Int(worker)].has_flute and @workers[Int(worker)].has_horn
      reply = send(worker.name, "ACK\n")
      expect reply.starts_with(
        @refusal(worker) else if is_whole { "OK\n" } else { "ERR incomplete" }
      )
      if reply == "OK\n" and edit @movements.first_where(it => it.holder == worker) is some(held) {
        held.is_done = true
        @forget(worker)
      }
    }
    :finish(worker) => {
      for is_flute in [true, false] { @act(:send_part(worker, is_flute, true)) }
      @act(:acknowledge(worker))
    }
    :leave(worker) => {
      close(worker.name)
      sign_in_worker(worker.name)
      @forget(worker)
    }
    :requeue(title) => {
      reply = ask("REQUEUE {title.name}")
      match @movements.first_where(it => it.title == title) {
        none => expect reply.starts_with("ERR missing")
        some(ModelMovement { is_done: true, .. }) => expect reply.starts_with("ERR done")
        some(ModelMovement { holder: none, .. }) => expect reply.starts_with("ERR not_held")
        some(ModelMovement { holder: some(worker), .. }) => {
          expect reply == "OK\n"
          @take_back(worker)
        }
      }
    }
    :revise(title, is_corrected) => {
      reply = ask("REVISE {title.name} flute horn\n{if is_corrected { new_bars } else { bars }}END")
      place = @movements.find_where(it => it.title == title) else {
        expect reply == missing
        return
      }

      was = @movements[place]
      if was.is_corrected != is_corrected {
        @take_back(was.holder)
        @movements[place] = ModelMovement { title, is_corrected, revision: was.revision + 1 }
      }

      expect reply == "OK {@movements[place].revision}\n"
    }
    :remove(title) => {
      found = @movements.first_where(it => it.title == title)
      expect ask("REMOVE {title.name}") == if found is none { missing } else { "OK\n" }
      @take_back(found?.holder)
      @movements.retain(it => it.title != title)
    }
    :restart(is_clean) => {
      if is_clean { send_sigterm() } else { power_loss() }
      start([])
      for worker in Worker.all { @act(:leave(worker)) }
    }
  }
}

// Gives the oldest free movement to the worker who has waited longest.
fn Model.serve_first_in_line(edit self) -> ModelMovement? {
  edit movement = try @movements.first_where(it => it.holder is none and not it.is_done)
  movement.holder = try @line.first()
  @line.remove(0)
  movement
}

fn ModelMovement.handout(self) -> Text {
  if @is_corrected { new_handout(@title.name) } else { handout(@title.name) }
}

fn ModelMovement.download(self) -> Text {
  if not @is_done { not_done } else if @is_corrected { all_new_parts } else { all_parts }
}

// No rest in these scores is long enough for a cue.
fn ModelMovement.cued_horn(self) -> Text {
  if @is_done {
    "OK\n{if @is_corrected { new_horn_part } else { horn_part }}"
  } else {
    not_done
  }
}

fn ModelMovement.status_line(self) -> Text {
  ending = if @revision >= 2 { " rev={@revision}" } else { "" }
  if @is_done { return "{@title.name} done{ending}" }
  if @holder is some(worker) { return "{@title.name} held {worker.name}{ending}" }
  "{@title.name} queued{ending}"
}

test "the server agrees with a plain model" (actions: Actions) {
  with_server(() => {
    var model = Model {}
    for worker in Worker.all { sign_in_worker(worker.name) }

    // With one worker holding a movement and one in line, most actions have something to act on.
    opening: List<Action> = [:load(:scherzo), :ask_for_work(:ann), :ask_for_work(:bo)]
    for action in opening + actions {
      model.act(action)
      while model.line.first() is some(worker) and model.serve_first_in_line() is some(held) {
        expect receive(worker.name) == held.handout()
      }

      expect status() == model.movements.map(movement => movement.status_line())
    }

    for movement in model.movements {
      expect ask("DOWNLOAD {movement.title.name}") == movement.download()
      expect ask("DOWNLOAD {movement.title.name} horn CUE flute") == movement.cued_horn()
      expect ask_for_block("CHANGES {movement.title.name}")
        == List.filled_by(movement.revision - 1, i => "{i + 2} horn 2")
    }
  })
}

// ## The bundled worker

// `kill()` would end the worker too, so this starts the server as a process that can end alone.
fn start_server_process() -> scenarios.HostProcess {
  server = start_command(serve_command)
  expect becomes_true(5s, () => server.stdout().contains("listening"))
  server
}

test "the worker extracts each movement, and comes back after the server restarts" {
  with_server(is_started: false, () => {
    server = start_server_process()
    _ = start_command(work_command)
    expect load("adagio") == "OK\n"
    expect becomes_true(5s, () => status() == ["adagio done"])

    server.signal(:kill)
    wait(10s)
    _ = start_server_process()
    expect load("finale") == "OK\n"
    expect becomes_true(5s, () => status() == ["adagio done", "finale done"])
    expect ask("DOWNLOAD finale") == all_parts
  })
}

test "the worker tries again 2 seconds after a refusal, a bad score or a lost connection" {
  with_server(is_started: false, worker: "ann", () => {
    listen_at("server", 9000)
    _ = start_command("work --server 127.0.0.1:9000")
    greeting = "AUTH {token_of("ann")}\n"
    expect receive("server") == greeting
    expect send("server", "OK worker\n") == "TAKE\n"

    if each("ERR busy\n", "OK\n", "OK adagio flute\n| |\nEND\n", none) is some(bad_reply) {
      expect write_bytes("server", bad_reply, 10ms).is_closed()
    }

    listen_at("server", 9000)
    expect write_bytes("server", "", 1_700ms).bytes() == ""
    expect write_bytes("server", "", 500ms).bytes() == greeting
  })
}

test "the worker gives up if its token isn't a worker's" {
  with_server(worker: each("stranger", "librarian"), () => {
    since = checkpoint()
    expect start_command(work_command).wait_for_exit(5s) == 2
    expect since.places_reached("WORKER_TOKEN") == [:log]
    expect since.places_reached(token_ending).is_empty()
  })
}
