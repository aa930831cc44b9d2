// Who is let in, in which role, and that tokens stay secret.
import server/scenarios {
  checkpoint, count_writes_containing, run_command, send_sigterm, set_disk_fault, start, wait,
  write_bytes,
}
import /src/main {
  ask, have_ann_send_parts, join, send, serve_command, sign_in_worker, status, token_ending,
  token_of, with_server,
}

with scenarios

test "a client without a token is turned away" {
  with_server(() => {
    first_line = each("STATUS", "AUTH", "AUTH librarian", "AUTH {token_of("stranger")}")
    reply = write_bytes("stranger", "{first_line}\nLOAD adagio flute\n| c1\nEND\n", 1s)
    expect reply.bytes() == "ERR denied begin with AUTH and a valid token\n"
    expect reply.is_closed()
    expect status().is_empty()
  })
}

test "a worker can't use the librarian's commands" {
  with_server(() => {
    sign_in_worker("ann")
    request = each(
      "STATUS",
      "REQUEUE adagio",
      "DOWNLOAD adagio",
      "DOWNLOAD adagio horn CUE flute",
      "LOAD adagio flute\n| c1\nEND",
      "REVISE adagio flute\n| c1\nEND",
      "REMOVE adagio",
      "CHANGES adagio",
    )
    expect send("ann", "{request}\n") == "ERR unknown that isn't one of your commands\n"
    expect status().is_empty()
  })
}

test "a stranger gets the same reply however close the guess, and whatever is loaded" {
  with_server(() => {
    if each(true, false) { have_ann_send_parts() }
    token = token_of(each("librarian", "ann"))
    guess = each(copy token[..token.size - 1], "{token}0", token.upper_ascii(), "{token} {token}")
    reply = write_bytes("stranger", "AUTH {guess}\nSTATUS\nTAKE\n", 1s)
    expect reply.bytes() == "ERR denied begin with AUTH and a valid token\n"
    expect reply.is_closed()
  })
}

test "no token reaches a reply, the log or the disk" {
  with_server(is_started: false, () => {
    since = checkpoint()
    start([])
    have_ann_send_parts()
    var replies: List<Text> = [
      send("stranger", "AUTH {token_of("stranger")}\n"),
      join("bo"),
      send("ann", "TAKE\n"),
    ]
    for request in ["STATUS", "REQUEUE finale", "DOWNLOAD adagio", "AUTH {token_of("librarian")}"] {
      replies.push(ask(request))
    }

    set_disk_fault(:full)
    replies.push(send("ann", "ACK\n"))
    set_disk_fault(:ok)
    wait(5s)
    replies.push(send("ann", "ACK\nAUTH {token_of("ann")}\n"))
    send_sigterm()

    // These searches do find what's meant to be there.
    expect since.places_reached("the catalog failed") == [:log]
    expect count_writes_containing("adagio") > 0

    expect not replies.join("").contains(token_ending)
    expect since.places_reached(token_ending).is_empty()
    expect count_writes_containing(token_ending) == 0
  })
}

test "the server won't start without a librarian's token" {
  with_server(is_started: false, tokens: ["ann"], () => {
    outcome = run_command(serve_command)
    expect outcome.exit_code == 2 and outcome.stderr.contains("it needs a token named librarian")
    expect not outcome.stderr.contains(token_ending)
  })
}
