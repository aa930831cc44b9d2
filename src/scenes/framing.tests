// How lines and blocks are read, and the limits on their size.
import server/scenarios { write_bytes }
import /src/main {
  ask, bars, finish, horn_part, load, send, sign_in_librarian, sign_in_worker, status, token_of,
  with_server,
}

with scenarios

const too_long = "ERR too_long that line or block is too large\n"

test "a bad movement is refused whole, and the connection carries on" {
  with_server(() => {
    expect ask("LOAD adagio flute\n| c1\nSTATUS\n| d1\nEND\nSTATUS")
      == "ERR syntax line 2: a bar needs one | for each instrument\nOK\nEND\n"
  })
}

test "no line of a refused block is taken for a command" {
  with_server(() => {
    expect load("adagio") == "OK\n"
    sign_in_librarian("desk")
    bad_name = "ERR syntax a name is 1 to 64 printable bytes, with no |\n"
    for (heading, reply) in [
      ("LOAD a|b oboe", bad_name),
      ("REVISE a|b oboe", bad_name),
      ("LOAD adagio oboe", "ERR exists a movement already has that name\n"),
    ] {
      expect send("desk", "{heading}\nREMOVE adagio\nEND\n") == reply
    }

    expect send("desk", "STATUS\n") == "OK\nadagio queued\nEND\n"
    last_reply = write_bytes("desk", "\n", 1s)
    expect last_reply.bytes() == "ERR unknown that isn't one of your commands\n"
    expect last_reply.is_closed()
  })
}

test "a movement that's cut off isn't loaded" {
  with_server(() => {
    expect ask("LOAD adagio flute\n| c1") == ""
    expect status().is_empty()
  })
}

test "a line that isn't a command, or is too long, closes the connection" {
  with_server(() => {
    expect ask("HELLO\nSTATUS") == "ERR unknown that isn't one of your commands\n"
    expect ask("LOAD adagio flute\n|{"c".repeat(64 << 10)}\nEND\nSTATUS") == too_long
  })
}

test "a request's line may have 16,384 bytes, and no more" {
  with_server(() => {
    sign_in_librarian("desk")
    expect send("desk", "{"STATUS".pad_end(16_384)}\n") == "OK\nEND\n"
    reply = write_bytes("desk", "{"STATUS".pad_end(16_385)}\n", 1s)
    expect reply.bytes() == too_long and reply.is_closed()
  })
}

test "the line with AUTH may have 1,024 bytes, and no more" {
  with_server(() => {
    line = "AUTH {token_of("ann")}"
    expect send("ann", "{line.pad_end(1_024)}\n") == "OK worker\n"
    expect send("bo", "{line.pad_end(1_025)}\n") == too_long
  })
}

test "a part may have 128 KiB in a line and 32 MiB in all, and no more" {
  with_server(() => {
    sign_in_worker("ann")
    longest = "c".repeat(128 << 10)
    fullest = "{longest[1..]}\n".repeat(256)
    (fits, too_large) = each(("{longest}\n", "c{longest}\n"), (fullest, "\n{fullest}"))
    expect send("ann", "PART horn\n{fits}END\n").starts_with("ERR not_held")
    expect send("ann", "PART horn\n{too_large}END\n") == too_long
  })
}

test "too many bars are a mistake of syntax, until the block has over 100,000 lines" {
  with_server(() => {
    sign_in_librarian("desk")
    for count in [5_001, 100_000] {
      expect send("desk", "LOAD m oboe\n{"|\n".repeat(count)}END\n")
        == "ERR syntax a movement has 1 to 5000 bars\n"
    }

    expect send("desk", "STATUS\n") == "OK\nEND\n"
    reply = write_bytes("desk", "LOAD m oboe\n{"|\n".repeat(100_001)}END\n", 1s)
    expect reply.bytes() == too_long and reply.is_closed()
  })
}

test "lines may end with CR LF, and no CR is kept or sent back" {
  with_server(() => {
    requests = "AUTH {token_of("librarian")}\nLOAD adagio flute horn\n{bars}END\n"
    expect send("desk", requests.replace("\n", "\r\n")) == "OK librarian\nOK\n"
    expect send("desk", "REVISE adagio flute horn\n{bars}END\n") == "OK 1\n"

    finish("adagio")
    expect send("desk", "DOWNLOAD adagio horn\r\n") == "OK\n{horn_part}"
  })
}

test "END and CUE may be names and notes" {
  with_server(() => {
    expect ask("LOAD END END CUE\n{"| END |\n".repeat(8)}| END | CUE\nEND") == "OK\n"
    finish("END")
    expect status() == ["END done"]
    expect ask("DOWNLOAD END CUE") == "OK\nPART CUE\nREST 8\nPLAY | CUE\nEND\n"
    expect ask("DOWNLOAD END CUE CUE END")
      == "OK\nPART CUE\nREST 6\nCUE END | END\nCUE END | END\nPLAY | CUE\nEND\n"
  })
}
