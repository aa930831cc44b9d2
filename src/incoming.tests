import ./loans { Ledger, Loans }
import ./movement { Movement }
import ./notation { duet, lines_of }

with Loans = Ledger {}

test "a block repeats a score exactly when it parses as that, wherever its room ran out" {
  present = duet("key=C meter=4/4 | c2 d2 |\n| | e1")
  names = each<List<Text>>(["flute", "horn"], ["horn", "flute"], ["flute"], [])
  first = each("meter=4/4  key=C |  c2 d2| ", "key=C | c2 d2 |", "key=C meter=4/4 | c2  d2 |", "?")
  lines = lines_of(first + each("\n| | e1", "\n| e1 |", "\n| | e1\t", "\n| | e1\n| |", ""))

  var block = ScoreBlock {}
  last_with_room = each(0..=lines.size)
  for i, line in lines {
    block.add(line)
    if i == last_with_room {
      block.drop_lines(loans.lend(Movement.new("adagio", 1, Frozen.of(present))))
    }
  }

  is_same = (notation.parse_score(names, lines) == present) catch _ { false }
  expect block.repeats(names, present) == is_same
  expect not block.repeats(names, duet("key=C meter=4/4 | c2 d2 |\n| | g1"))
  expect (block.kept() is none) == (last_with_room < lines.size)
}

// What a worker is told about the flute's part.
fn verdict(score: Score, entries: fn() -> List<Entry> fails Refusal) -> Text {
  movement.check_part(entries(), score, 0) catch refusal { return refusal.reply() }
  "OK"
}

type UpToThree = Int where 0 <= it <= 3

table PartLine | text: Str {
  note         | "PLAY | c1"
  short_rest   | "REST 1"
  long_rest    | "REST 2"
  marked       | "REST 1 mark=A"
  malformed    | "REST"
}

test "a part gets the reply that it would if all its lines were kept" (
  right_lines: UpToThree,
  others: List<PartLine>,
) {
  held = duet("| c1 |\n| |\n| |\nmark=A | |")
  right: List<PartLine> = [:note, :long_rest, :marked]
  lines = (right[..right_lines] + others).map(line => line.text)

  var block = PartBlock {}
  for line in lines { block.add(line, held, 0) }
  expect block.entries.size <= right.size + 1

  whole = verdict(held, () => {
    List.filled_by(lines.size, i => notation.parse_part_line(lines[i], i + 1))
  })

  expect verdict(held, () => (copy block).into_entries()) == whole
}
