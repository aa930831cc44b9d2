// REMOVE.
import server/scenarios { close, set_disk_fault }
import /src/main {
  ask, await_reply, bars, begin, handout, have_ann_send_parts, horn_part, join, load, missing,
  requeued, send, sign_in_librarian, sign_in_worker, status, with_server,
}

with scenarios

test "a movement is removed in any state, and its name then goes to the back of the queue" {
  with_server(() => {
    have_ann_send_parts()
    for name in ["scherzo", "finale"] { expect load(name) == "OK\n" }
    state = each("queued", "held ann", "done")
    if state == "queued" { close("ann") }
    if state == "done" { expect send("ann", "ACK\n") == "OK\n" }
    expect status().first() == "adagio {state}"

    expect ask("REMOVE adagio") == "OK\n"
    for command in ["REMOVE", "DOWNLOAD", "REQUEUE", "CHANGES"] {
      expect ask("{command} adagio") == missing
    }

    expect load("adagio") == "OK\n"
    expect status() == ["scherzo queued", "finale queued", "adagio queued"]
    expect ["bo", "cy", "di"].map(join) == ["scherzo", "finale", "adagio"].map(handout)
  })
}

test "work on a removed movement can't finish one that's loaded with the same name and bars" {
  with_server(() => {
    have_ann_send_parts()
    expect ask("REMOVE adagio\nLOAD adagio flute horn\n{bars}END") == "OK\nOK\n"
    expect send("ann", "{horn_part}ACK\n") == requeued.repeat(2)
    expect status() == ["adagio queued"]
    expect send("ann", "TAKE\n") == handout("adagio")
  })
}

test "a REMOVE leaves another movement's worker its hold and its parts" {
  with_server(() => {
    have_ann_send_parts()
    expect load("finale") == "OK\n"
    expect ask("REMOVE finale") == "OK\n"
    expect send("ann", "ACK\n") == "OK\n"
  })
}

test "a worker who asks while a removal is being saved gets the next movement" {
  with_server(() => {
    for name in ["adagio", "finale"] { expect load(name) == "OK\n" }
    sign_in_librarian("desk")
    sign_in_worker("ann")
    set_disk_fault(:slow(2s))
    begin("desk", "REMOVE adagio\n")
    begin("ann", "TAKE\n")
    expect ["desk", "ann"].map(await_reply) == ["OK\n", handout("finale")]
  })
}
