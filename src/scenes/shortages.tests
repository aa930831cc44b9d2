// What's refused, and what still works, when memory is short or the disk is full.
import runtime
import server/scenarios { set_disk_fault, wait }
import /src/main {
  ask, bars, have_ann_send_parts, load, missing, new_bars, revise, send, sign_in_librarian, status,
  with_server,
}

with scenarios

test "a movement that can't be saved is refused, and can be loaded later" {
  with_server(() => {
    set_disk_fault(:full)
    expect load("adagio").starts_with("ERR unavailable")
    expect status().is_empty()
    set_disk_fault(:ok)
    expect load("adagio") == "OK\n"
  })
}

test "a LOAD that's sent again says `exists`, even if the movement took the last of the room" {
  with_server(() => {
    expect load("adagio") == "OK\n"
    runtime.simulate_memory_shortage(true)
    expect load("finale").starts_with("ERR unavailable")
    expect load("adagio").starts_with("ERR exists")
  })
}

test "whatever the server is short of, a name is said to exist exactly when it's listed" {
  with_server(() => {
    have_ann_send_parts()
    if each(true, false) { expect send("ann", "ACK\n") == "OK\n" }
    expect load("finale") == "OK\n"
    if each(true, false) { runtime.simulate_memory_shortage(true) } else { set_disk_fault(:full) }

    for name in ["adagio", "scherzo", "finale", "scherzo"] {
      is_listed = status().any(line => line.starts_with("{name} "))
      expect load(name).starts_with(if is_listed { "ERR exists" } else { "ERR unavailable" })
    }
  })
}

test "a server with no room refuses a new revision, but confirms one that's sent again" {
  with_server(() => {
    for name in ["adagio", "finale"] { expect load(name) == "OK\n" }
    expect revise("adagio") == "OK 2\n"
    if each(true, false) { runtime.simulate_memory_shortage(true) } else { set_disk_fault(:full) }
    expect revise("finale").starts_with("ERR unavailable")
    expect revise("adagio") == "OK 2\n"
    expect revise("scherzo") == missing
    expect status() == ["adagio queued rev=2", "finale queued"]
  })
}

test "a REVISE that runs out of room partway is compared whole, with the score at its end" {
  with_server(() => {
    expect load("adagio") == "OK\n"
    sign_in_librarian("desk")
    (sent, is_same) = each((bars, true), (new_bars, false), (bars.replace("g1", "a1"), false))
    cut = sent.lines()[..each(0..=6)].sum(line => line.size + 1)
    expect send("desk", "REVISE adagio flute horn\n{sent[..cut]}") == ""
    runtime.simulate_memory_shortage(true)
    expect send("desk", sent[cut..]) == ""

    runtime.simulate_memory_shortage(false)
    is_revised_meanwhile = each(false, true)
    if is_revised_meanwhile { expect ask("REVISE adagio tuba\n| c1\nEND") == "OK 2\n" }
    runtime.simulate_memory_shortage(true)

    reply = if is_same and not is_revised_meanwhile { "OK 1\n" } else { "ERR unavailable" }
    expect send("desk", "END\n").starts_with(reply)
    expect send("desk", "STATUS\n").starts_with("OK\nadagio queued")
  })
}

test "a score whose bars were dropped isn't saved, even if there's room by its end" {
  with_server(() => {
    expect load("adagio") == "OK\n"
    sign_in_librarian("desk")
    runtime.simulate_memory_shortage(true)
    expect send("desk", "{each("LOAD finale", "REVISE adagio")} flute horn\n{new_bars}") == ""
    runtime.simulate_memory_shortage(false)
    expect send("desk", "| c1 | c1\nEND\n").starts_with("ERR unavailable")
    expect status() == ["adagio queued"]
  })
}

test "a server that's too short of memory for a LOAD or an ACK still removes a movement" {
  with_server(() => {
    have_ann_send_parts()
    runtime.simulate_memory_shortage(true)
    expect load("finale").starts_with("ERR unavailable")
    expect send("ann", "ACK\n").starts_with("ERR unavailable")
    expect ask("REMOVE adagio") == "OK\n"
    expect status().is_empty()
  })
}

test "a removal that can't be saved leaves the worker its movement" {
  with_server(() => {
    have_ann_send_parts()
    set_disk_fault(:full)
    expect ask("REMOVE adagio").starts_with("ERR unavailable")
    expect ask("REMOVE finale") == missing
    set_disk_fault(:ok)
    wait(5s)
    expect send("ann", "ACK\n") == "OK\n"
  })
}

test "parts that can't be saved can be acknowledged later" {
  with_server(() => {
    have_ann_send_parts()
    set_disk_fault(:full)
    expect send("ann", "ACK\n").starts_with("ERR unavailable")
    expect status() == ["adagio held ann"]
    set_disk_fault(:ok)
    wait(5s)
    expect send("ann", "ACK\n") == "OK\n"
    expect status() == ["adagio done"]
  })
}

test "a movement can be requeued after its parts couldn't be saved" {
  with_server(() => {
    have_ann_send_parts()
    set_disk_fault(:full)
    expect send("ann", "ACK\n").starts_with("ERR unavailable")
    expect ask("REQUEUE adagio") == "OK\n"
  })
}
