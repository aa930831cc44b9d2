// REVISE and CHANGES.
import tasks
import server/scenarios { close, kill, send_sigterm, set_disk_fault, start, wait }
import /src/main {
  all_new_parts, ask, ask_for_block, await_reply, bars, begin, finish, flute_part, handout,
  have_ann_send_parts, horn_part, join, load, missing, new_bars, new_handout, new_horn_part,
  not_done, receive, requeued, revise, revision_of, send, sign_in_librarian, sign_in_worker, status,
  with_server,
}

with scenarios

// ## One revision

test "a revised movement is queued again in its old place, whatever its state" {
  with_server(() => {
    have_ann_send_parts()
    expect load("finale") == "OK\n"
    state = each("queued", "held ann", "done")
    if state == "queued" { close("ann") }
    if state == "done" { expect send("ann", "ACK\n") == "OK\n" }
    expect status().first() == "adagio {state}"

    expect revise("adagio") == "OK 2\n"
    expect status() == ["adagio queued rev=2", "finale queued"]
    expect ask("DOWNLOAD adagio flute") == not_done
    expect join("bo") == new_handout("adagio")
    expect send("bo", "{flute_part}{new_horn_part}ACK\n") == "OK\nOK\nOK\n"
    expect ask("DOWNLOAD adagio") == all_new_parts
  })
}

test "work on an old score doesn't count, even if a later revision goes back to it" {
  with_server(() => {
    have_ann_send_parts()
    expect revise("adagio") == "OK 2\n"
    expect ask("REVISE adagio flute horn\n{bars}END") == "OK 3\n"
    expect send("ann", "{horn_part}ACK\n") == requeued.repeat(2)
    expect status() == ["adagio queued rev=3"]
  })
}

test "a REVISE that's refused, or changes nothing, leaves the worker its movement" {
  with_server(() => {
    have_ann_send_parts()
    (request, reply) = each(
      ("adagio flute horn\n{bars}", "OK 1"),
      ("finale flute horn\nSTATUS\n", "ERR missing there's no such movement"),
      ("adagio flute horn\nSTATUS\n", "ERR syntax line 1: a bar needs one | for each instrument"),
      ("adagio horn horn\n{bars}", "ERR syntax horn is listed twice"),
      ("adagio\n{bars}", "ERR syntax a movement has 1 to 128 instruments"),
      ("adagio flute horn\n", "ERR syntax a movement has 1 to 5000 bars"),
    )
    expect ask("REVISE {request}END\nSTATUS") == "{reply}\nOK\nadagio held ann\nEND\n"
    expect send("ann", "ACK\n") == "OK\n"
  })
}

test "a worker who asks while a revision is being saved gets the new score" {
  with_server(() => {
    for name in ["adagio", "finale"] { expect load(name) == "OK\n" }
    sign_in_librarian("desk")
    sign_in_worker("ann")
    set_disk_fault(:slow(2s))
    begin("desk", "{revision_of("adagio")}\n")
    begin("ann", "TAKE\n")
    expect ["desk", "ann"].map(await_reply) == ["OK 2\n", new_handout("adagio")]
  })
}

test "an ACK that comes while a change is being saved is refused, and its worker can carry on" {
  with_server(() => {
    have_ann_send_parts()
    expect load("finale") == "OK\n"
    sign_in_librarian("desk")
    (request, reply, next) = each(
      (revision_of("adagio"), "OK 2\n", new_handout("adagio")),
      (copy "REMOVE adagio", "OK\n", handout("finale")),
    )

    set_disk_fault(:slow(2s))
    begin("desk", "{request}\n")
    begin("ann", "ACK\nTAKE\n")
    wait(20s)
    expect ["desk", "ann"].map(receive) == [reply, requeued + next]
  })
}

test "when an ACK crosses a change, the old parts are never left to download" {
  with_server(() => {
    have_ann_send_parts()
    sign_in_librarian("desk")
    set_disk_fault(:slow(20ms), optional: true)

    // After the last two, ann's parts would be right again.
    reload = "adagio flute horn\n{bars}END\n"
    (requests, replies, listed) = each(
      ("{revision_of("adagio")}\n", "OK 2\n", "adagio queued rev=2"),
      ("{revision_of("adagio")}\nREVISE {reload}", "OK 2\nOK 3\n", "adagio queued rev=3"),
      ("REMOVE adagio\nLOAD {reload}", "OK\nOK\n", "adagio queued"),
    )
    (to_ann, to_desk) = simulate(only: [], () => {
      tasks.all(() => send("ann", "ACK\n"), () => send("desk", requests))
    })

    expect to_desk + receive("desk") == replies
    expect to_ann == "OK\n" or to_ann == requeued
    expect status() == [listed]
    expect ask("DOWNLOAD adagio") == not_done
    expect join("bo").starts_with("OK adagio")
  })
}

test "revisions that arrive together are numbered in turn, and each is compared with the last" {
  with_server(() => {
    expect load("adagio") == "OK\n"
    desks = ["oboe", "tuba"]
    for desk in desks { sign_in_librarian(desk) }
    replies = simulate(only: [], () => {
      tasks.map(desks, desk => send(desk, "REVISE adagio {desk}\n| c1\nEND\n"))
    })

    expect replies.sorted() == ["OK 2\n", "OK 3\n"]
    (first, second) = if replies[0] == "OK 2\n" { ("oboe", "tuba") } else { ("tuba", "oboe") }
    expect ask_for_block("CHANGES adagio 2") == ["3 {second} added", "3 {first} removed"]
  })
}

// ## A season of corrections
// Each of these steps carries on from the one before.

const trio_bars = """
  key=C meter=4/4 | | c2 d2 |
  | c1 | e1 |
  | | |
  | | |
  mark=A | | |
  | g1 | f1 |
  | | | C1

  """

const tuba_first = "key=C meter=4/4 | |\n| | c1\n| |\n| |\nmark=A | |\n| | g1\n| C1 |\n"
const horn_first = "key=C meter=4/4 | |\n| c1 |\n| |\n| |\nmark=A | |\n| g1 |\n| | C1\n"

const adagio_errata: List<Text> = [
  "2 horn 2", "3 horn 4-5 7", "3 flute 4-5 7", "3 tuba added", "4 flute removed",
]

const no_revision = "ERR missing the movement has no such revision\n"

fn correct_one_note() {
  expect revise("adagio") == "OK 2\n"
  expect status() == ["adagio queued rev=2"]
  expect ask("DOWNLOAD adagio flute") == not_done
  expect ask_for_block("CHANGES adagio") == ["2 horn 2"]

  finish("adagio")
  expect ask_for_block("DOWNLOAD adagio horn")
    == ["PART horn", "REST 1 key=C meter=4/4", "PLAY | c1", "REST 1", "REST 2 mark=A", "PLAY | g1"]
}

fn send_the_correction_again() {
  finished = ask_for_block("DOWNLOAD adagio")
  respelled = new_bars.replace("key=C meter=4/4 | c2 d2 |", "meter=4/4 key=C |  c2 d2  |")
  expect ask("REVISE adagio flute horn\n{respelled}END") == "OK 2\n"
  expect status() == ["adagio done rev=2"]
  expect ask_for_block("DOWNLOAD adagio") == finished
}

fn change_the_instruments() {
  expect ask("REVISE adagio horn flute tuba\n{trio_bars}END") == "OK 3\n"
  expect ask("REVISE adagio tuba horn\n{tuba_first}END") == "OK 4\n"
  expect ask_for_block("CHANGES adagio") == adagio_errata
  expect ask_for_block("CHANGES adagio 3") == ["4 flute removed"]
  expect ask_for_block("CHANGES adagio 4").is_empty()
  for since in ["5", "0", "x", "-1", "99999999999999999999"] {
    expect ask("CHANGES adagio {since}") == no_revision
  }

  finish("adagio")
  expect ask_for_block("DOWNLOAD adagio tuba")
    == ["PART tuba", "REST 4 key=C meter=4/4", "REST 2 mark=A", "PLAY | C1"]
  expect ask("DOWNLOAD adagio flute").starts_with("ERR missing")
}

fn revise_a_held_movement() {
  expect ask("LOAD rondo oboe\n| a1\n|\nEND") == "OK\n"
  expect join("ann") == "OK rondo oboe\n| a1\n|\nEND\n"
  expect send("ann", "PART oboe\nPLAY | a1\nREST 1\nEND\n") == "OK\n"
  expect join("bo") == ""

  expect ask("REVISE rondo oboe\n| b1\n|\nEND") == "OK 2\n"
  expect receive("bo") == "OK rondo oboe\n| b1\n|\nEND\n"
  expect send("ann", "ACK\n") == requeued
  expect status() == ["adagio done rev=4", "rondo held bo rev=2"]
}

fn remove_it_and_load_it_again() {
  expect send("bo", "PART oboe\nPLAY | b1\nREST 1\nEND\n") == "OK\n"
  expect ask("REMOVE rondo") == "OK\n"
  for command in ["REMOVE", "DOWNLOAD", "CHANGES"] { expect ask("{command} rondo") == missing }

  expect ask("LOAD finale oboe\n| c1\nEND\nLOAD rondo oboe\n| b1\n|\nEND") == "OK\nOK\n"
  expect send("bo", "ACK\n") == requeued
  expect status() == ["adagio done rev=4", "finale queued", "rondo queued"]
  expect ask_for_block("CHANGES rondo").is_empty()
}

fn be_refused() {
  finished = ask("DOWNLOAD adagio")
  sign_in_librarian("desk")
  expect send("desk", "REVISE largo oboe\n| a1\nEND\n") == missing
  expect send("desk", "REVISE adagio tuba horn\n| a1\nEND\n").starts_with("ERR syntax")
  expect send("ann", "REMOVE adagio\n").starts_with("ERR unknown")
  expect send("desk", "DOWNLOAD adagio\n") == finished
  expect status()[0] == "adagio done rev=4"
}

test "a movement is corrected, rescored and reordered, and all of it outlasts a restart" {
  with_server(() => {
    expect load("adagio") == "OK\n"
    finish("adagio")
    correct_one_note()
    send_the_correction_again()
    change_the_instruments()
    revise_a_held_movement()
    remove_it_and_load_it_again()
    be_refused()

    expect ask("REVISE adagio horn tuba\n{horn_first}END\nREMOVE finale") == "OK 5\nOK\n"
    for is_clean in [false, true] {
      if is_clean { send_sigterm() } else { kill() }
      start([])
      expect status() == ["adagio queued rev=5", "rondo queued"]
      expect ask_for_block("CHANGES adagio") == adagio_errata
      expect join(if is_clean { "cy" } else { "di" }) == "OK adagio horn tuba\n{horn_first}END\n"
    }
  })
}
