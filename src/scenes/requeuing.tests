// REQUEUE, and what happens when it meets a PART or an ACK.
import tasks
import server/scenarios { close, power_loss, set_disk_fault, start }
import /src/main {
  all_parts, ask, await_reply, bars, begin, flute_part, handout, have_ann_send_parts, horn_part,
  join, load, receive, requeued, send, sign_in_librarian, status, with_server,
}

with scenarios

test "a requeued movement goes to the next worker, and its old one can't touch it" {
  with_server(() => {
    have_ann_send_parts()
    for worker in ["bo", "cy"] { expect join(worker) == "" }
    expect ask("REQUEUE adagio") == "OK\n"
    expect receive("bo") == handout("adagio")

    expect send("ann", "{horn_part}ACK\n") == requeued.repeat(2)
    close("ann")
    expect receive("cy") == ""
    expect status() == ["adagio held bo"]
  })
}

test "a worker who's requeued partway through a part is told so, whatever else is wrong with it" {
  with_server(() => {
    have_ann_send_parts()
    part = each("horn\nREST 3 key=C meter=4/4\nREST 2 mark=A\nPLAY | g1", "horn\n?", "tuba\nREST 6")
    expect send("ann", "PART {part}\n") == ""
    expect ask("REQUEUE adagio") == "OK\n"
    expect send("ann", "END\n") == requeued
  })
}

test "a REQUEUE leaves the parts that another movement's worker has sent" {
  with_server(() => {
    have_ann_send_parts()
    expect load("finale") == "OK\n"
    expect join("bo") == handout("finale")
    expect ask("REQUEUE finale") == "OK\n"
    expect send("ann", "ACK\n") == "OK\n"
    expect ask("DOWNLOAD adagio") == all_parts
  })
}

test "a worker whose movement was requeued may take another" {
  with_server(() => {
    have_ann_send_parts()
    expect ask("REQUEUE adagio") == "OK\n"
    expect send("ann", "TAKE\n") == handout("adagio")
    expect send("ann", "ACK\n") == "ERR incomplete flute has no part yet\n"
  })
}

test "a requeued worker is told so until it takes another movement, and not after" {
  with_server(() => {
    expect load("adagio") == "OK\n"
    expect join("ann") == handout("adagio")
    expect ask("REQUEUE adagio") == "OK\n"
    for _ in 0..2 { expect send("ann", "ACK\n") == requeued }

    expect send("ann", "TAKE\n") == handout("adagio")
    expect send("ann", "{flute_part}{horn_part}ACK\n") == "OK\nOK\nOK\n"
    expect send("ann", "ACK\n") == "ERR not_held you don't hold a movement\n"
  })
}

test "only a held movement can be requeued" {
  with_server(() => {
    have_ann_send_parts()
    expect send("ann", "ACK\n") == "OK\n"
    expect load("finale") == "OK\n"
    expect ask("REQUEUE adagio") == "ERR done the movement is already done\n"
    expect ask("REQUEUE finale") == "ERR not_held no worker holds the movement\n"
    expect ask("REQUEUE scherzo") == "ERR missing there's no such movement\n"
    expect status() == ["adagio done", "finale queued"]
  })
}

const saving = "ERR saving its worker has acknowledged, and the parts are being saved\n"

test "a REQUEUE that an ACK overtakes says `saving`, since that save may still fail" {
  with_server(() => {
    have_ann_send_parts()
    for desk in ["desk", "other desk"] { sign_in_librarian(desk) }

    // The REQUEUE looks at the catalog first, and its answer is held up by the LOAD's sync.
    set_disk_fault(:slow(2s))
    begin("other desk", "LOAD finale flute horn\n{bars}END\n")
    begin("desk", "REQUEUE adagio\n")
    has_room = each(true, false)
    if not has_room { set_disk_fault(:full) }
    begin("ann", "ACK\n")
    expect await_reply("desk") == saving

    if has_room {
      expect await_reply("ann") == "OK\n"
      expect status() == ["adagio done", "finale queued"]
    } else {
      expect await_reply("ann").starts_with("ERR unavailable")
      expect status() == ["adagio held ann", "finale queued"]
      expect ask("REQUEUE adagio") == "OK\n"
    }
  })
}

test "a REQUEUE that follows an ACK says `done` only once the parts are on disk" {
  with_server(() => {
    have_ann_send_parts()
    sign_in_librarian("desk")
    set_disk_fault(:slow(2s))
    begin("ann", "ACK\n")
    begin("desk", "REQUEUE adagio\n")
    expect receive("desk") == ""
    expect await_reply("desk") == "ERR done the movement is already done\n"

    power_loss()
    set_disk_fault(:ok)
    start([])
    expect ask("DOWNLOAD adagio") == all_parts
  })
}

test "a movement whose worker leaves during the save isn't handed out again" {
  with_server(() => {
    have_ann_send_parts()
    expect join("bo") == ""
    set_disk_fault(:slow(2s))
    begin("ann", "ACK\n")
    close("ann")
    expect await_reply("bo") == ""
    expect status() == ["adagio done"]
  })
}

test "when an ACK and a REQUEUE cross, exactly one succeeds" {
  with_server(() => {
    have_ann_send_parts()
    expect join("bo") == ""
    sign_in_librarian("desk")
    set_disk_fault(:slow(200ms), optional: true)
    replies = simulate(only: [], () => {
      tasks.all(() => send("ann", "ACK\n"), () => send("desk", "REQUEUE adagio\n"))
    })

    if replies.0 == "OK\n" {
      expect replies.1.words().get(1) is some("saving" | "done")
      expect status() == ["adagio done"]
      expect receive("bo") == ""
    } else {
      expect replies == (requeued, "OK\n")
      expect receive("bo") == handout("adagio")
    }
  })
}
