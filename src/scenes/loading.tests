// LOAD and STATUS.
import server/scenarios { power_loss, send_sigterm, start, write_bytes }
import /src/main { ask, handout, join, load, sign_in_librarian, status, with_server }

with scenarios

test "movements are listed in the order that they were loaded, and a name is used once" {
  with_server(() => {
    expect status().is_empty()
    for name in ["scherzo", "adagio"] { expect load(name) == "OK\n" }
    expect load("scherzo") == "ERR exists a movement already has that name\n"
    expect status() == ["scherzo queued", "adagio queued"]
  })
}

test "a movement with thousands of instruments is refused as one with 129 is" {
  with_server(() => {
    names = List.filled_by(each(129, 3_000), i => "{i}").join(" ")
    expect ask("LOAD adagio {names}\n| c1\nEND")
      == "ERR syntax a movement has 1 to 128 instruments\n"
  })
}

test "names are compared exactly, and one that isn't UTF-8 is refused" {
  with_server(() => {
    for name in ["adagio", "Adagio", "Fl\u{f6}te", "Fl\u{fffd}te"] { expect load(name) == "OK\n" }

    sign_in_librarian("desk")
    latin_1 = concat(["Fl", [0xf6], "te"])
    request = each(
      concat(["LOAD ", latin_1, " flute\n| c1\nEND\n"]),
      concat(["LOAD finale ", latin_1, "\n| c1\nEND\n"]),
      concat(["DOWNLOAD ", latin_1, "\n"]),
    )
    expect write_bytes("desk", request, 1s).bytes()
      == "ERR syntax a name is 1 to 64 printable bytes, with no |\n"
    expect status().size == 4
  })
}

test "movements outlast a shutdown and a power failure" {
  with_server(() => {
    expect load("scherzo") == "OK\n"
    send_sigterm()
    start([])
    expect load("adagio") == "OK\n"
    power_loss()
    start([])
    expect status() == ["scherzo queued", "adagio queued"]
    expect ["ann", "bo"].map(join) == [handout("scherzo"), handout("adagio")]
  })
}
