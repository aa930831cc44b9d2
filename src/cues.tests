import ./notation { duet }

// The horn's part with cues from the flute. Each bar is written as `signs | flute | horn`.
fn cued_horn(bars: Str) -> List<Text> {
  loaded = duet(bars)
  add_cues(parts.extract(loaded, 1), loaded, 1, 0).map(line => notation.write_line(line, "flute"))
}

fn flute_alone(bars: Size) -> Text { "| f |\n".repeat(bars) }

test "a rest of 8 bars gets cues, unless it ends the movement, and one of 7 gets none" {
  expect cued_horn("{flute_alone(6)}| a |\n| b |\n| c | h\n{flute_alone(7)}| | i\n{flute_alone(9)}")
    == ["REST 6", "CUE flute | a", "CUE flute | b", "PLAY | h", "REST 7", "PLAY | i", "REST 9"]
}

test "a bar in which the other instrument is silent stays a rest" {
  (last_bars, lines) = each<(Str, List<Text>)>(
    ("| a |\n| |", ["REST 6", "CUE flute | a", "REST 1"]),
    ("| |\n| b |", ["REST 7", "CUE flute | b"]),
    ("| |\n| |", ["REST 8"]),
  )
  expect cued_horn("{flute_alone(6)}{last_bars}\n| | h") == lines + ["PLAY | h"]
}

test "a cue shows the signs of its bar" {
  expect cued_horn("{flute_alone(6)}meter=3/4 key=D | a |\nmark=B | b |\n| | h")
    == ["REST 6", "CUE flute key=D meter=3/4 | a", "CUE flute mark=B | b", "PLAY | h"]
}

test "a sign is shown once, whether its bar is the cue or the rest beside it" {
  (last_bars, lines) = each<(Str, List<Text>)>(
    ("mark=B | a |\n| |", ["CUE flute mark=B | a", "REST 1"]),
    ("| a |\nmark=B | |", ["CUE flute | a", "REST 1 mark=B"]),
    ("mark=B | |\n| b |", ["REST 1 mark=B", "CUE flute | b"]),
  )
  expect cued_horn("{flute_alone(6)}{last_bars}\n| | h") == ["REST 6"] + lines + ["PLAY | h"]
}

test "a long rest may be made of eight short ones" {
  expect cued_horn("{"key=C | f |\n".repeat(8)}| | h")
    == List.filled(6, copy "REST 1 key=C")
      + ["CUE flute key=C | f", "CUE flute key=C | f", "PLAY | h"]
}

// The horn rests for some bars, and then the last three are drawn freely.
data DrawnBar { is_marked: Bool, has_flute: Bool }
data Passage { opening: Int where 0 <= it <= 9, ending: [DrawnBar; 3], horn_enters: Bool }

data PlainBar { signs: Text, flute: Text, horn: Text }

fn plain_bars(passages: [Passage]) -> List<PlainBar> {
  var bars = List<PlainBar>()
  for passage in passages {
    for _ in 0..passage.opening { bars.push(PlainBar { signs: "", flute: "f", horn: "" }) }
    for i, drawn in passage.ending {
      bars.push(PlainBar {
        signs: if drawn.is_marked { " mark={bars.size}" } else { "" },
        flute: if drawn.has_flute { "f{bars.size}" } else { "" },
        horn: if passage.horn_enters and i == 2 { "h{bars.size}" } else { "" },
      })
    }
  }

  bars
}

// From README.md's rule: it writes every bar out, puts in the cues, and then joins the rests.
fn plain_cued_horn(bars: [PlainBar]) -> List<Text> {
  var written = bars.map(bar => if bar.horn == "" { "" } else { "PLAY{bar.signs} | {bar.horn}" })
  var empty_bars = 0
  for at, bar in bars {
    if bar.horn != "" and empty_bars >= 8 {
      for cued in at - 2..at {
        if bars[cued].flute != "" {
          written[cued] = "CUE flute{bars[cued].signs} | {bars[cued].flute}"
        }
      }
    }

    empty_bars = if bar.horn == "" { empty_bars + 1 } else { 0 }
  }

  var lines = List<Text>(), run = 0
  for at, line in written {
    if line != "" {
      lines.push(line)
      continue
    }

    run += 1
    if written.get(at + 1) == "" and bars[at + 1].signs == "" { continue }
    lines.push("REST {run}{bars[at + 1 - run].signs}")
    run = 0
  }

  lines
}

test "a cued part is the text that a plain version gives" (first: Passage, others: List<Passage>) {
  bars = plain_bars([first] + others)
  expect cued_horn(bars.map(bar => "{bar.signs}|{bar.flute}|{bar.horn}\n").join(""))
    == plain_cued_horn(bars)
}
