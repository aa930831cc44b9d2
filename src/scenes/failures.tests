// Whatever fails, what's confirmed is kept.
import server/scenarios { close, power_loss, set_disk_fault, start, wait, write_bytes }
import /src/main {
  all_parts, ask, ask_for_block, begin, flute_part, handout, have_ann_send_parts, horn_part, join,
  load, new_handout, not_done, receive, requeued, revise, revision_of, send, sign_in_librarian,
  status, with_server,
}

with scenarios

// ## A save whose outcome is unknown

test "parts that are saved after their worker was told it's unsure aren't asked for again" {
  with_server(() => {
    have_ann_send_parts()
    set_disk_fault(:error)
    expect write_bytes("ann", "ACK\n", 5m).bytes().starts_with("ERR unsure")
    set_disk_fault(:ok)
    wait(1m)
    expect status() == ["adagio done"]

    if each(true, false) { expect send("ann", "ACK\n") == "OK\n" }
    expect join("bo") == ""
    close("ann")
    expect receive("bo") == ""
    expect load("finale") == "OK\n"
    expect receive("bo") == handout("finale")
  })
}

test "an ACK that was unsure can be repeated after the catalog has changed" {
  with_server(() => {
    have_ann_send_parts()
    set_disk_fault(:error)
    expect write_bytes("ann", "ACK\n", 5m).bytes().starts_with("ERR unsure")
    set_disk_fault(:ok)
    wait(1m)
    expect load("finale") == "OK\n"
    expect status() == ["adagio done", "finale queued"]
    expect send("ann", "ACK\n") == "OK\n"
  })
}

test "a change whose librarian leaves, or is told it's unsure, still takes the movement back" {
  with_server(() => {
    have_ann_send_parts()
    expect join("bo") == ""
    sign_in_librarian("desk")
    if each(true, false) {
      set_disk_fault(:slow(2s))
      begin("desk", "{revision_of("adagio")}\n")
      close("desk")
    } else {
      set_disk_fault(:error)
      expect write_bytes("desk", "{revision_of("adagio")}\n", 5m).bytes().starts_with("ERR unsure")
    }

    set_disk_fault(:ok)
    wait(1m)
    expect receive("bo") == new_handout("adagio")
    expect send("ann", "ACK\n") == requeued
    expect revise("adagio") == "OK 2\n"
    expect status() == ["adagio held bo rev=2"]
  })
}

// ## A failure at each step
// These run many times, each with a crash, a power loss, a full disk or a failed sync at another
// step.

test "whatever fails, a confirmed movement is kept, and any that's kept reaches a worker" {
  with_server(() => {
    reply = simulate(() => load("adagio"))
    wait(5s)

    is_kept = status() == ["adagio queued"]
    if reply == "OK\n" { expect is_kept }
    if reply.starts_with("ERR unavailable") { expect not is_kept }
    expect join("ann") == if is_kept { handout("adagio") } else { "" }
  })
}

test "whatever fails, confirmed parts are kept, and otherwise the next worker can finish" {
  with_server(() => {
    have_ann_send_parts()
    reply = simulate(() => send("ann", "ACK\n"))
    close("ann")
    wait(5s)

    if status() == ["adagio done"] {
      expect not reply.starts_with("ERR unavailable")
      expect join("bo") == ""
    } else {
      expect reply != "OK\n"
      expect join("bo") == handout("adagio")
      expect send("bo", "{flute_part}{horn_part}ACK\n") == "OK\nOK\nOK\n"
    }

    power_loss()
    start([])
    expect ask("DOWNLOAD adagio") == all_parts
  })
}

test "whatever fails, a confirmed revision is kept, and comes with its errata or not at all" {
  with_server(() => {
    have_ann_send_parts()
    expect send("ann", "ACK\n") == "OK\n"
    reply = simulate(() => revise("adagio"))
    wait(5s)

    if status() == ["adagio done"] {
      expect not reply.starts_with("OK")
      expect ask_for_block("CHANGES adagio").is_empty()
      expect ask("DOWNLOAD adagio") == all_parts
    } else {
      expect not reply.starts_with("ERR unavailable")
      expect ask_for_block("CHANGES adagio") == ["2 horn 2"]
      expect ask("DOWNLOAD adagio") == not_done
      expect join("bo") == new_handout("adagio")
    }
  })
}

test "whatever fails, a confirmed removal is kept, and a removed movement reaches no worker" {
  with_server(() => {
    expect load("adagio") == "OK\n"
    reply = simulate(() => ask("REMOVE adagio"))
    wait(5s)

    is_removed = status().is_empty()
    if reply == "OK\n" { expect is_removed }
    if reply.starts_with("ERR unavailable") { expect not is_removed }
    expect join("ann") == if is_removed { "" } else { handout("adagio") }
  })
}
