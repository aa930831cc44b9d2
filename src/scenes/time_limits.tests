// Clients that are slow, silent or idle.
import server/scenarios { close, wait, write_bytes }
import /src/main {
  ask, bars, flute_part, handout, have_ann_send_parts, horn_part, join, load, long_bars,
  long_handout, long_parts, receive, requeued, send, sign_in_librarian, sign_in_worker, status,
  with_server,
}

with scenarios

// ## Clients that stop sending

// Whether the server closes a silent connection within 5 seconds of the limit, and says nothing.
fn is_dropped_after(connection: Str, limit: Duration) -> Bool {
  wait(limit - 5s, jumps: 10)
  if write_bytes(connection, "", 100ms).is_closed() { return false }
  last_reply = write_bytes(connection, "", 10s)
  last_reply.is_closed() and last_reply.bytes().is_empty()
}

test "a client has a minute to sign in" {
  with_server(() => {
    expect send("stranger", each("", "AUTH libr")) == ""
    expect is_dropped_after("stranger", 1m)
  })
}

test "a worker who stalls in a request for a minute loses its movement to the next in line" {
  with_server(() => {
    have_ann_send_parts()
    expect join("bo") == ""
    expect send("ann", each("AC", "PART horn\n", "PART horn\nREST 3 key=C meter=4/4\nRE")) == ""
    expect is_dropped_after("ann", 1m)
    expect receive("bo") == handout("adagio")
  })
}

test "a librarian who stalls in a LOAD for a minute is dropped, and nothing is loaded" {
  with_server(() => {
    sign_in_librarian("desk")
    expect send("desk", "LOAD adagio flute horn\n{bars}") == ""
    expect is_dropped_after("desk", 1m)
    expect status().is_empty()
  })
}

test "a request may take longer than a minute, as long as it keeps arriving" {
  with_server(() => {
    expect load("adagio") == "OK\n"
    expect join("ann") == handout("adagio")
    for line in ["PART horn", "REST 3 key=C meter=4/4", "REST 2 mark=A", "PLAY | g1"] {
      expect send("ann", "{line}\n") == ""
      wait(50s)
    }

    expect send("ann", "END\n") == "OK\n"
  })
}

test "a librarian may be idle for an hour since the last request" {
  with_server(() => {
    sign_in_librarian("desk")
    wait(59m, jumps: 10)
    expect send("desk", "STATUS\n") == "OK\nEND\n"
    expect is_dropped_after("desk", 1h)
  })
}

test "a worker may be idle for days, before it takes a movement and between its parts" {
  with_server(() => {
    expect load("adagio") == "OK\n"
    sign_in_worker("ann")
    for (request, reply) in [
      (copy "TAKE\n", handout("adagio")),
      (flute_part, "OK\n"),
      ("{horn_part}ACK\n", "OK\nOK\n"),
    ] {
      wait(72h, jumps: 10)
      expect send("ann", request) == reply
    }
  })
}

// ## Clients that stop reading

// Leaves ann partway through a score that she isn't reading, with bo and then cy in line.
fn have_ann_stop_reading() {
  for worker in ["ann", "bo", "cy"] { expect join(worker) == "" }
  expect ask("LOAD long flute horn\n{long_bars()}END") == "OK\n"
  expect status() == ["long held ann"]
}

test "a worker who's requeued partway through a score gets the rest, but can't touch it" {
  with_server(() => {
    have_ann_stop_reading()
    expect ask("REQUEUE long") == "OK\n"
    expect receive("bo") == long_handout()

    expect receive("ann") == long_handout()
    expect send("ann", "{long_parts()}ACK\n") == requeued.repeat(3)
    expect send("ann", "TAKE\n") == ""
    expect receive("cy") == ""

    expect send("bo", "{long_parts()}ACK\n") == "OK\nOK\nOK\n"
    expect status() == ["long done"]
  })
}

test "a requeued worker who never reads on doesn't free the next one's hold when it's dropped" {
  with_server(() => {
    have_ann_stop_reading()
    expect ask("REQUEUE long") == "OK\n"
    expect receive("bo") == long_handout()

    if each(true, false) {
      close("ann")
    } else {
      wait(65s)
      expect write_bytes("ann", "", 1s).is_closed()
    }

    expect receive("cy") == ""
    expect status() == ["long held bo"]
  })
}

test "a worker who stops reading for a minute loses its movement to the next in line" {
  with_server(() => {
    have_ann_stop_reading()
    wait(55s)
    expect status() == ["long held ann"]
    wait(10s)
    expect status() == ["long held bo"]
    expect ["bo", "cy"].map(receive) == [long_handout(), ""]
  })
}
