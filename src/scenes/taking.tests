// TAKE, and the line of workers who wait for a movement.
import tasks
import server/scenarios { checkpoint, close, send_sigterm, start, wait, write_bytes }
import /src/main {
  ask, bars, flute_part, handout, have_ann_send_parts, horn_part, join, load, receive, send,
  sign_in_librarian, sign_in_worker, status, with_server,
}

with scenarios

// ## Waiting in line

test "a worker holds one movement at a time, for as long as it needs" {
  with_server(() => {
    for name in ["scherzo", "adagio"] { expect load(name) == "OK\n" }
    expect join("ann") == handout("scherzo")
    wait(3h)
    expect send("ann", "TAKE\n") == "ERR holding you already hold a movement\n"
    expect status() == ["scherzo held ann", "adagio queued"]
    expect ask("TAKE").starts_with("ERR unknown")
  })
}

test "workers wait, and get movements in the order that they asked" {
  with_server(() => {
    for worker in ["cy", "ann", "bo"] { expect join(worker) == "" }
    simulate(only: [], () => {
      _ = ask("LOAD scherzo flute horn\n{bars}END\nLOAD adagio flute horn\n{bars}END")
    })

    expect status() == ["scherzo held cy", "adagio held ann"]
    expect ["cy", "ann", "bo"].map(receive) == [handout("scherzo"), handout("adagio"), ""]
  })
}

test "workers keep their places in line for hours" {
  with_server(() => {
    for worker in ["cy", "ann", "bo"] { expect join(worker) == "" }
    wait(3h)
    _ = ask("LOAD scherzo flute horn\n{bars}END\nLOAD adagio flute horn\n{bars}END")
    expect status() == ["scherzo held cy", "adagio held ann"]
    expect ["cy", "ann", "bo"].map(receive) == [handout("scherzo"), handout("adagio"), ""]
  })
}

test "a newcomer who asks just as a movement comes free doesn't pass those in line" {
  with_server(() => {
    expect load("adagio") == "OK\n"
    expect ["ann", "cy", "bo"].map(join) == [handout("adagio"), "", ""]
    sign_in_worker("di")
    sign_in_librarian("desk")
    request = each("REQUEUE adagio\n", "LOAD finale flute horn\n{bars}END\n", none)
    (_, to_newcomer) = simulate(only: [], () => {
      tasks.all(
        () => {
          if request is some(text) { expect send("desk", text) == "OK\n" } else { close("ann") }
        },
        () => send("di", "TAKE\n"),
      )
    })

    expect to_newcomer == "" and receive("bo") == ""
    expect receive("cy").starts_with("OK ")
  })
}

test "movements that come free together go to the two who have waited longest" {
  with_server(() => {
    for name in ["scherzo", "adagio"] { expect load(name) == "OK\n" }
    expect ["ann", "bo"].map(join) == [handout("scherzo"), handout("adagio")]
    for worker in ["di", "ed", "cy"] { expect join(worker) == "" }
    replies = simulate(only: [], () => {
      _ = tasks.all(() => close("ann"), () => ask("REQUEUE adagio"))
      tasks.map(["di", "ed", "cy"], receive)
    })

    expect replies[..2].sorted() == [handout("adagio"), handout("scherzo")] and replies[2] == ""
  })
}

test "a worker's movement goes to the next in line when it disconnects" {
  with_server(() => {
    expect load("adagio") == "OK\n"
    expect join("ann") == handout("adagio")
    for worker in ["cy", "bo"] { expect join(worker) == "" }

    close("ann")
    expect write_bytes("cy", "", 50ms).bytes() == handout("adagio")
    expect join("ann") == ""

    close("cy")
    expect ["ann", "bo"].map(receive) == ["", handout("adagio")]
  })
}

test "a worker who leaves the line is passed over" {
  with_server(() => {
    for worker in ["ann", "bo"] { expect join(worker) == "" }
    simulate(only: [], () => { _ = tasks.all(() => close("ann"), () => load("adagio")) })
    expect receive("bo") == handout("adagio")
  })
}

test "a shutdown doesn't wait for workers, and a held movement is queued again after it" {
  with_server(() => {
    expect load("adagio") == "OK\n"
    expect ["ann", "bo"].map(join) == [handout("adagio"), ""]
    since = checkpoint()
    send_sigterm()
    expect since.exit_codes() == [0]

    // server/waiters looks for a shutdown once a second.
    expect checkpoint().at - since.at < 1_100

    start([])
    expect join("cy") == handout("adagio")
  })
}

test "a shutdown doesn't wait for a worker who has sent parts" {
  with_server(() => {
    have_ann_send_parts()
    since = checkpoint()
    send_sigterm()
    expect since.exit_codes() == [0] and checkpoint().at - since.at < 1_100
  })
}

// ## Many workers at once

// The movements that workers have been handed and haven't let go of, as the workers see it.
shared port Desks = DeskList { pick_up, put_down, has_no_duplicates }

type DeskList { movements: List<Text> = [] }

fn DeskList.pick_up(edit self, movement: Str) { @movements.push(movement) }

fn DeskList.put_down(edit self, movement: Str) { @movements.retain(other => other != movement) }

fn DeskList.has_no_duplicates(self) -> Bool { Set.of(@movements).size == @movements.size }

// Takes a movement, works on it for a while, and then finishes it or disconnects. Returns the
// movement if it was finished.
fn work_once(worker: Str, finishes: Bool) -> Text? {
  reply = write_bytes(worker, "TAKE\n", 10s).bytes().utf8_lossy()
  movement = reply.words().get(1) else panic("{worker} was never served")
  Desks.pick_up(movement)
  _ = tasks.sleep(300ms)
  if finishes {
    expect send(worker, "{flute_part}{horn_part}ACK\n") == "OK\nOK\nOK\n"
  }

  Desks.put_down(movement)
  close(worker)
  if finishes { movement } else { none }
}

test "no movement is ever held by two workers, and each is finished once" with Desks = DeskList {} {
  with_server(() => {
    workers = ["ann", "bo", "cy", "di"]
    for worker in workers { sign_in_worker(worker) }
    (_, finished) = always(
      () => Desks.has_no_duplicates(),
      () => simulate(only: [], () => {
        tasks.all(
          () => {
            for name in ["adagio", "finale"] { expect load(name) == "OK\n" }
          },
          () => {
            // The two who finish come last, or they could leave nothing for the others to take.
            tasks.map_index(workers.size, i => {
              if i >= 2 { _ = tasks.sleep(100ms) }
              work_once(workers[i], finishes: i >= 2)
            })
          },
        )
      }),
    )

    expect finished.filter_map(movement => movement).sorted() == ["adagio", "finale"]
    expect status() == ["adagio done", "finale done"]
  })
}
