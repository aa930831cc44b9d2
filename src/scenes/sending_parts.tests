// PART and ACK.
import server/scenarios { close, power_loss, start }
import /src/main {
  all_parts, ask, flute_part, handout, have_ann_send_parts, horn_part, join, load, receive, send,
  sign_in_worker, status, with_server,
}

with scenarios

test "a movement is done once its worker acknowledges, and is never handed out again" {
  with_server(() => {
    have_ann_send_parts()
    expect status() == ["adagio held ann"]
    expect send("ann", "ACK\nTAKE\n") == "OK\n"
    expect status() == ["adagio done"]

    power_loss()
    start([])
    expect join("bo") == ""
    expect status() == ["adagio done"]
  })
}

test "a wrong part is refused, and a movement isn't done without it" {
  with_server(() => {
    expect load("adagio") == "OK\n"
    expect join("ann") == handout("adagio")
    expect send("ann", flute_part) == "OK\n"

    (part, reply) = each(
      ("horn\nREST 5 key=C meter=4/4\nPLAY | g1", "wrong bar 1 should be REST 3 key=C meter=4/4"),
      ("horn\nREST 3 key=C meter=4/4\nREST 2 mark=A", "wrong bar 6 should be PLAY | g1"),
      (
        "horn\nREST 3 key=C meter=4/4\nREST 2 mark=A\nPLAY | g1\nREST 1",
        "wrong the movement has no bar 7",
      ),
      ("horn\nREST 0\nACK", "syntax line 1: a rest needs a count of 1 or more bars"),
      ("tuba\nREST 6", "missing the movement has no such instrument"),
    )
    expect send("ann", "PART {part}\nEND\n") == "ERR {reply}\n"
    expect send("ann", "ACK\n") == "ERR incomplete horn has no part yet\n"
    expect send("ann", "{horn_part}ACK\n") == "OK\nOK\n"
  })
}

test "a malformed line outranks a wrong one, and a part is kept once, in the server's spelling" {
  with_server(() => {
    expect load("adagio") == "OK\n"
    expect join("ann") == handout("adagio")
    expect send("ann", "PART horn\nREST 4 key=C meter=4/4\nREST 2 mark=A\nPLAY g1\nEND\n")
      == "ERR syntax line 3: expected PLAY signs | notes, or REST count signs\n"

    respelled = "PART horn\nREST 03 meter=4/4 key=C\nREST 2 mark=A\nPLAY |g1\nEND\n"
    for _ in 0..2 { expect send("ann", respelled) == "OK\n" }
    expect send("ann", "{flute_part}ACK\n") == "OK\nOK\n"
    expect ask("DOWNLOAD adagio horn") == "OK\n{horn_part}"
  })
}

test "a refused request leaves the parts that were already accepted" {
  with_server(() => {
    have_ann_send_parts()
    (request, word) = each(
      ("PART horn\nREST 6 key=C meter=4/4\nEND", "wrong"),
      ("PART horn\nEND", "wrong"),
      ("PART horn\nREST 0\nEND", "syntax"),
      ("PART tuba\nREST 6\nEND", "missing"),
      ("TAKE", "holding"),
    )
    expect send("ann", "{request}\n").starts_with("ERR {word} ")
    expect send("ann", "ACK\n") == "OK\n"
    expect ask("DOWNLOAD adagio") == all_parts
  })
}

test "a worker who holds nothing can't send parts or acknowledge" {
  with_server(() => {
    have_ann_send_parts()
    sign_in_worker("bo")
    expect send("bo", "{horn_part}ACK\n") == "ERR not_held you don't hold a movement\n".repeat(2)
    expect status() == ["adagio held ann"]
  })
}

test "if a worker leaves before acknowledging, the next one starts afresh" {
  with_server(() => {
    have_ann_send_parts()
    expect join("bo") == ""
    close("ann")
    expect receive("bo") == handout("adagio")
    expect send("bo", "ACK\n") == "ERR incomplete flute has no part yet\n"
  })
}
