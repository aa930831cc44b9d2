// These tests run the real main on a simulated network, disk and clock.
import tasks
import server/scenarios {
  checkpoint, close, power_loss, send_sigterm, set_disk_fault, start, wait, write_bytes,
}

with scenarios

const bars = """
  key=C meter=4/4 | c1 |
  | d1 |
  | |
  mark=A | |
  | |
  | e1 | g1

  """

fn with_server(scenario: fn()) {
  tokens = ["librarian", "ann", "bo", "cy"].map(name => "{name}:{token_of(name)}").join(",")
  scenarios.run(
    main,
    settings: ["--listen", "127.0.0.1:8090", "--data", "data", "TOKENS={tokens}"],
    scenario,
  )
}

fn token_of(name: Str) -> Text { "{name}-0123456789abcdef" }

// Sends text on the named connection, which stays open, and returns what arrives within a second.
fn send(connection: Str, text: Str) -> Text {
  write_bytes(connection, text, 1s).bytes().utf8_lossy()
}

// Sends one request as the librarian, on a new connection.
fn ask(request: Str) -> Text {
  reply = send("librarian", "AUTH {token_of("librarian")}\n{request}\n")
  close("librarian")
  reply.trim_prefix("OK librarian\n")
}

// Opens a connection that's named after the worker.
fn sign_in_worker(worker: Str) {
  expect send(worker, "AUTH {token_of(worker)}\n") == "OK worker\n"
}

fn load(name: Str) -> Text { ask("LOAD {name} flute horn\n{bars}END") }

fn status() -> List<Text> {
  lines = ask("STATUS").lines().map(line => copy line)
  expect lines.first() == "OK" and lines.last() == "END"
  copy lines[1..lines.size - 1]
}

fn receive(connection: Str) -> Text { send(connection, "") }

// Signs a worker in, and returns the reply to its TAKE, which is empty if it has to wait.
fn join(worker: Str) -> Text {
  sign_in_worker(worker)
  send(worker, "TAKE\n")
}

fn handout(movement: Str) -> Text { "OK {movement} flute horn\n{bars}END\n" }

// ## Signing in

test "a client without a token is turned away" {
  with_server(() => {
    first_line = each("STATUS", "AUTH", "AUTH librarian", "AUTH {token_of("stranger")}")
    reply = write_bytes("stranger", "{first_line}\nLOAD adagio flute\n| c1\nEND\n", 1s)
    expect reply.bytes() == "ERR denied begin with AUTH and a valid token\n"
    expect reply.is_closed()
    expect status().is_empty()
  })
}

test "a worker can't use the librarian's commands" {
  with_server(() => {
    sign_in_worker("ann")
    request = each("STATUS", "LOAD adagio flute\n| c1\nEND")
    expect send("ann", "{request}\n") == "ERR unknown that isn't one of your commands\n"
    expect status().is_empty()
  })
}

// ## Loading

test "movements are listed in the order that they were loaded, and a name is used once" {
  with_server(() => {
    expect status().is_empty()
    for name in ["scherzo", "adagio"] { expect load(name) == "OK\n" }
    expect load("scherzo") == "ERR exists a movement already has that name\n"
    expect status() == ["scherzo queued", "adagio queued"]
  })
}

test "a bad movement is refused whole, and the connection carries on" {
  with_server(() => {
    expect ask("LOAD adagio flute\n| c1\nSTATUS\n| d1\nEND\nSTATUS")
      == "ERR syntax line 2: a bar needs one | for each instrument\nOK\nEND\n"
  })
}

test "a movement that's cut off isn't loaded" {
  with_server(() => {
    expect ask("LOAD adagio flute\n| c1") == ""
    expect status().is_empty()
  })
}

test "a line that isn't a command, or is too long, closes the connection" {
  with_server(() => {
    expect ask("HELLO\nSTATUS") == "ERR unknown that isn't one of your commands\n"
    expect ask("LOAD adagio flute\n|{"c".repeat(64 << 10)}\nEND\nSTATUS")
      == "ERR too_long that line or block is too large\n"
  })
}

test "movements outlast a shutdown and a power failure" {
  with_server(() => {
    expect load("scherzo") == "OK\n"
    send_sigterm()
    start([])
    expect load("adagio") == "OK\n"
    power_loss()
    start([])
    expect status() == ["scherzo queued", "adagio queued"]
  })
}

test "a movement that can't be saved is refused, and can be loaded later" {
  with_server(() => {
    set_disk_fault(:full)
    expect load("adagio").starts_with("ERR unavailable")
    expect status().is_empty()
    set_disk_fault(:ok)
    expect load("adagio") == "OK\n"
  })
}

// ## Taking movements

test "a worker holds one movement at a time, for as long as it needs" {
  with_server(() => {
    for name in ["scherzo", "adagio"] { expect load(name) == "OK\n" }
    expect join("ann") == handout("scherzo")
    wait(3h)
    expect send("ann", "TAKE\n") == "ERR holding you already hold a movement\n"
    expect status() == ["scherzo held ann", "adagio queued"]
    expect ask("TAKE").starts_with("ERR unknown")
  })
}

test "workers wait, and get movements in the order that they asked" {
  with_server(() => {
    for worker in ["cy", "ann", "bo"] { expect join(worker) == "" }
    wait(3h)
    simulate(only: [], () => {
      _ = ask("LOAD scherzo flute horn\n{bars}END\nLOAD adagio flute horn\n{bars}END")
    })

    expect status() == ["scherzo held cy", "adagio held ann"]
    expect ["cy", "ann", "bo"].map(receive) == [handout("scherzo"), handout("adagio"), ""]
  })
}

test "a worker's movement goes to the next in line when it disconnects" {
  with_server(() => {
    expect load("adagio") == "OK\n"
    expect join("ann") == handout("adagio")
    for worker in ["cy", "bo"] { expect join(worker) == "" }

    close("ann")
    expect write_bytes("cy", "", 50ms).bytes() == handout("adagio")
    expect join("ann") == ""

    close("cy")
    expect ["ann", "bo"].map(receive) == ["", handout("adagio")]
  })
}

test "a worker who leaves the line is passed over" {
  with_server(() => {
    for worker in ["ann", "bo"] { expect join(worker) == "" }
    simulate(only: [], () => { _ = tasks.all(() => close("ann"), () => load("adagio")) })
    expect receive("bo") == handout("adagio")
  })
}

test "a shutdown doesn't wait for workers, and a held movement is queued again after it" {
  with_server(() => {
    expect load("adagio") == "OK\n"
    expect ["ann", "bo"].map(join) == [handout("adagio"), ""]
    since = checkpoint()
    send_sigterm()
    expect since.exit_codes() == [0]

    // server/waiters looks for a shutdown once a second.
    expect checkpoint().at - since.at < 1_100

    start([])
    expect join("cy") == handout("adagio")
  })
}
