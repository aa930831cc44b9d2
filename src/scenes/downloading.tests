// DOWNLOAD, with and without cues.
import tasks
import server/scenarios {
  count_writes_containing, kill, power_loss, send_sigterm, set_disk_fault, start, wait,
}
import /src/main {
  all_parts, ask, ask_for_block, bars, begin, finish, have_ann_send_parts, horn_part, join, load,
  long_bars, long_handout, long_parts, missing, not_done, receive, revision_of, send,
  sign_in_librarian, status, with_server,
}

with scenarios

// ## Plain parts

test "finished parts can be downloaded together or singly, even after a restart" {
  with_server(() => {
    have_ann_send_parts()
    expect ask("DOWNLOAD adagio") == "ERR not_done the movement's parts aren't finished\n"
    expect send("ann", "ACK\n") == "OK\n"

    if each(true, false) { send_sigterm() } else { power_loss() }
    start([])
    expect ask("DOWNLOAD adagio") == all_parts
    expect ask("DOWNLOAD adagio horn") == "OK\n{horn_part}"
    expect ask("DOWNLOAD adagio tuba") == "ERR missing the movement has no such instrument\n"
    expect ask("DOWNLOAD finale") == "ERR missing there's no such movement\n"
  })
}

test "a DOWNLOAD that's under way finishes with the revision that it began with" {
  with_server(() => {
    expect ask("LOAD long flute horn\n{long_bars()}END") == "OK\n"
    expect join("ann") == long_handout()
    expect send("ann", "{long_parts()}ACK\n") == "OK\nOK\nOK\n"
    finished = ask("DOWNLOAD long")

    // The LOAD delays the reply until the desk has stopped reading. The STATUS shows that the
    // DOWNLOAD was still going when the change was made.
    sign_in_librarian("desk")
    set_disk_fault(:slow(2s))
    begin("desk", "LOAD finale flute horn\n{bars}END\nDOWNLOAD long\nSTATUS\n")
    wait(5s)
    set_disk_fault(:ok)
    (request, reply, listed) =
      each((revision_of("long"), "OK 2\n", "long queued rev=2\n"), (copy "REMOVE long", "OK\n", ""))
    expect ask(request) == reply
    expect receive("desk") == "OK\n{finished}OK\n{listed}finale queued\nEND\n"
  })
}

// ## Cues

const no_instrument = "ERR missing the movement has no such instrument\n"

fn largo_bar(number: Int) -> Text {
  signs = match number {
    1 => "key=C meter=4/4"
    23 => "mark=A"
    30 => "mark=B"
    else => ""
  }

  oboe = if number is 8 | 28 { "o{number}" } else { "" }
  horn = if number is 9 | 17 | 30 { "h{number}" } else { "" }
  "{signs} | f{number} | {oboe} | {horn}\n"
}

fn largo() -> Text {
  "largo flute oboe horn\n{List.filled_by(40, i => largo_bar(i + 1)).join("")}END"
}

const horn_cued_by_flute = """
  OK
  PART horn
  REST 6 key=C meter=4/4
  CUE flute | f7
  CUE flute | f8
  PLAY | h9
  REST 7
  PLAY | h17
  REST 5
  REST 5 mark=A
  CUE flute | f28
  CUE flute | f29
  PLAY mark=B | h30
  REST 10
  END

  """

const horn_cued_by_oboe = """
  OK
  PART horn
  REST 7 key=C meter=4/4
  CUE oboe | o8
  PLAY | h9
  REST 7
  PLAY | h17
  REST 5
  REST 5 mark=A
  CUE oboe | o28
  REST 1
  PLAY mark=B | h30
  REST 10
  END

  """

const horn_without_cues = """
  OK
  PART horn
  REST 8 key=C meter=4/4
  PLAY | h9
  REST 7
  PLAY | h17
  REST 5
  REST 7 mark=A
  PLAY mark=B | h30
  REST 10
  END

  """

fn with_finished_largo(scene: fn()) {
  with_server(() => {
    expect ask("LOAD {largo()}") == "OK\n"
    finish("largo")
    scene()
  })
}

test "a part is cued from the instrument that's named, and nothing is stored" {
  with_finished_largo(() => {
    writes = count_writes_containing("")
    expect ask("DOWNLOAD largo horn CUE flute") == horn_cued_by_flute
    expect ask("DOWNLOAD largo horn CUE oboe") == horn_cued_by_oboe
    expect ask("DOWNLOAD largo horn") == horn_without_cues
    expect ask("DOWNLOAD largo horn CUE horn") == horn_without_cues

    expect status() == ["largo done"]
    expect writes > 0 and count_writes_containing("") == writes
  })
}

test "a part with no entrance, or nothing to hear before one, is sent plain" {
  with_finished_largo(() => {
    for (instrument, other) in [("flute", "oboe"), ("oboe", "horn")] {
      expect ask_for_block("DOWNLOAD largo {instrument} CUE {other}")
        == ask_for_block("DOWNLOAD largo {instrument}")
    }
  })
}

test "a request for cues is refused as any DOWNLOAD is, and the connection carries on" {
  with_finished_largo(() => {
    expect load("finale") == "OK\n"
    sign_in_librarian("desk")
    for (request, reply) in [
      ("largo horn CUE tuba", no_instrument),
      ("largo tuba CUE flute", no_instrument),
      ("presto horn CUE flute", missing),
      ("finale horn CUE flute", not_done),
      ("finale horn CUE tuba", not_done),
      ("largo horn CUE flute", horn_cued_by_flute),
    ] {
      expect send("desk", "DOWNLOAD {request}\n") == reply
    }
  })
}

test "a request for cues in any other form isn't a command" {
  with_server(() => {
    ending = each("horn CUE", "CUE flute", "horn cue flute", "horn CUE flute oboe")
    expect ask("DOWNLOAD largo {ending}\nSTATUS") == "ERR unknown that isn't one of your commands\n"
  })
}

test "cues follow a revision of the other instrument, and need neither a worker nor the disk" {
  with_finished_largo(() => {
    expect ask("DOWNLOAD largo horn CUE flute") == horn_cued_by_flute
    expect ask("REVISE {largo().replace("f8", "g8")}") == "OK 2\n"
    expect ask_for_block("CHANGES largo") == ["2 flute 8"]
    expect ask("DOWNLOAD largo horn CUE flute") == not_done

    finish("largo")
    corrected = horn_cued_by_flute.replace("f8", "g8")
    expect ask("DOWNLOAD largo horn CUE flute") == corrected

    kill()
    wait(10s)
    start([])
    set_disk_fault(:full, optional: true)  // Nothing should run into it.
    expect ask("DOWNLOAD largo horn CUE flute") == corrected
  })
}

test "a request for cues that crosses a revision gets the old part with the old cues, or neither" {
  with_finished_largo(() => {
    for desk in ["desk", "other desk"] { sign_in_librarian(desk) }
    set_disk_fault(:slow(20ms), optional: true)
    (to_reviser, to_reader) = simulate(only: [], () => {
      tasks.all(
        () => send("desk", "REVISE {largo().replace("f8 | o8 |", "g8 | o8 | h8")}\n"),
        () => send("other desk", "DOWNLOAD largo horn CUE flute\n"),
      )
    })

    expect to_reviser == "OK 2\n"
    expect to_reader == horn_cued_by_flute or to_reader == not_done
    expect send("other desk", "DOWNLOAD largo horn CUE flute\n") == not_done
  })
}

test "a worker can't send a cue" {
  with_server(() => {
    expect ask("LOAD {largo()}") == "OK\n"
    expect join("ann").starts_with("OK largo")
    expect send("ann", horn_cued_by_flute.trim_prefix("OK\n"))
      == "ERR syntax line 2: expected PLAY signs | notes, or REST count signs\n"
  })
}
