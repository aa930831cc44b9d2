// Other modules' tests use these two as well.
pub fn lines_of(text: Str) -> List<List<u8>> { text.lines().map(line => copy line.bytes) }

pub fn duet(text: Str) -> Score { parse_score(["flute", "horn"], lines_of(text)) }

fn parse_part(lines: [List<u8>]) -> List<Entry> { lines.map(line => parse_part_line(line, 1)) }

fn write_bars(bars: [Bar]) -> Text { bars.map(write_bar).join("\n") }

test "a bar has its signs, and then each instrument's notes" {
  expect duet("meter=3/4  mark=A key=E♭ | c4  d4 |\n|\u{a0}|g2.").bars == [
    Bar { signs: Signs { mark: "A", key: "E♭", meter: "3/4" }, notes: ["c4  d4", ""] },
    Bar { signs: Signs {}, notes: ["", "g2."] },
  ]
}

test "a bad bar is refused, with its line number" {
  (bar, problem) = each(
    ("| c1", "a bar needs one | for each instrument"),
    ("| c1 | |", "a bar needs one | for each instrument"),
    ("tempo=60 | |", "a sign starts with mark=, key= or meter="),
    ("mark | |", "a sign starts with mark=, key= or meter="),
    ("mark= | |", "a sign's value is 1 to 64 bytes"),
    ("key=C key=D | |", "a bar has at most one sign of each kind"),
    ("| c1\u{1b}[2J |", "it has a tab or another control character"),
  )
  expect duet("| |\n{bar}") fails e and e == :syntax("line 2: {problem}")
}

expect parse_score(["flute"], [['|', 0xff]]) fails :syntax("line 1: it isn't UTF-8")
expect parse_score(["horn", "horn"], lines_of("| |")) fails :syntax("horn is listed twice")
expect parse_score(["a|b"], lines_of("|")) fails :syntax(_)
expect parse_word("a".repeat(64)).size == 64
expect parse_word("a".repeat(65)) fails :syntax(_)

test "a movement has 1 to 5,000 bars" {
  expect duet("| |\n".repeat(5_000)).bars.size == 5_000
  expect duet("| |\n".repeat(each(0, 5_001))) fails :syntax("a movement has 1 to 5000 bars")
}

test "a movement has 1 to 128 instruments" {
  players = List.filled_by(129, i => "player-{i}")
  expect parse_score(players[..128], lines_of("|".repeat(128))).instruments.size == 128

  count = each(0, 129)
  expect parse_score(players[..count], lines_of("|".repeat(count))) fails :syntax(
    "a movement has 1 to 128 instruments"
  )
}

test "a bar, and a part made from it, read back the same" (signs: Signs, flute: Text, horn: Text) {
  score = duet("{sign_words(signs).join(" ")}|{flute}|{horn}") catch _ { return }
  expect score.bars[0].signs == signs
  expect duet(write_bars(score.bars)) == score

  part = parts.extract(score, each(0, 1))
  expect parse_part(lines_of(write_part(part))) == part
}

// A bar that comes up to four times in a row, so that rests run long and signs repeat.
data Passage { signs: Signs?, flute: Text?, horn: Text?, repeats: Int where 0 <= it <= 3 }

fn as_notes(drawn: Text?) -> Text {
  var notes = ""
  for c in (drawn else "").chars {
    if c != '|' and not c.is_unsafe_to_print() { notes.push_char(c) }
  }

  unicode.trim(notes)
}

// Each bar's signs and notes, spelled as README.md has them and by nothing in the program.
fn spelled_bars(passages: [Passage]) -> List<(Text, List<Text>)> {
  passages.flat_map(passage => {
    signs = passage.signs else Signs {}
    var spelled = ""
    for (kind, sign) in [("mark", signs.mark), ("key", signs.key), ("meter", signs.meter)] {
      if sign is some(value) { spelled.add(" {kind}={value}") }
    }

    notes: List<Text> = [as_notes(passage.flute), as_notes(passage.horn)]
    List.filled(1 + passage.repeats, (spelled, notes))
  })
}

fn plain_part(bars: [(Text, List<Text>)], player: Size) -> Text {
  var text = "", rest = 0
  for (signs, notes) in reverse bars {
    if notes[player] != "" {
      text = "PLAY{signs} | {notes[player]}\n" + if rest > 0 { "REST {rest}\n{text}" } else { text }
      rest = 0
    } else if signs != "" {
      text = "REST {rest + 1}{signs}\n{text}"
      rest = 0
    } else {
      rest += 1
    }
  }

  if rest > 0 { "REST {rest}\n{text}" } else { text }
}

test "a score of many bars reaches the player as the text that a plain version gives" (
  first: Passage,
  others: List<Passage>,
) {
  bars = spelled_bars([first] + others)
  loaded = duet(bars.map(((signs, notes)) => "{signs}|{notes.join("|")}\n").join(""))
  at_worker = duet(write_bars(loaded.bars))
  expect at_worker == loaded

  for player in 0..2 {
    extracted = parts.extract(at_worker, player)
    at_server = parse_part(lines_of(write_part(extracted)))
    expect at_server == extracted
    expect write_part(at_server) == plain_part(bars, player)
  }
}

test "a bad line of a part is refused" {
  line =
    each("", "PLAY c1", "REST", "REST 0", "REST -1", "REST 4294967296", "REST 2 | c1", "REST 2 A")
  expect parse_part([copy line.bytes]) fails :syntax(_)
}
