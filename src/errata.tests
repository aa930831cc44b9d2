import ./notation
import ./parts
import ./score { Bar, Signs }

fn score_of(instruments: Str, bars: [Text]) -> Score {
  notation.parse_score(instruments.words().map(name => copy name), bars.map(bar => copy bar.bytes))
}

fn listed(was: Score, now: Score) -> List<Text> {
  compare(was, now).map(erratum => notation.write_erratum(erratum))
}

test "neighboring bars are joined, and a sign counts for every instrument" {
  was = score_of("flute horn", ["| a | a", "| a | a", "| a | a", "| a |", "| a | a", "| a | a"])
  now = score_of("flute horn", ["| b | a", "| b | a", "| a | a", "key=D | a |", "| a |", "| b | a"])
  expect listed(was, now) == ["flute 1-2 4 6", "horn 4-5"]
}

test "a bar that only one score has differs, even if it's empty" {
  (short, long) = (score_of("oboe", ["| a"]), score_of("oboe", ["| a", "|", "|"]))
  expect listed(short, long) == ["oboe 2-3"] and listed(long, short) == ["oboe 2-3"]
}

test "an inserted bar shifts all those after it" {
  was = score_of("oboe", ["| a", "| b", "| c"])
  expect listed(was, score_of("oboe", ["| a", "| g", "| b", "| c"])) == ["oboe 2-4"]
}

test "instruments are matched by name, and dropped ones come last in their old order" {
  was = score_of("viola harp flute horn", ["| a | b | c | d"])
  expect listed(was, score_of("horn flute harp viola", ["| d | c | b | a"])).is_empty()
  expect listed(was, score_of("horn tuba Flute flute", ["| e | | c | c"]))
    == ["horn 1", "tuba added", "Flute added", "viola removed", "harp removed"]
}

// There are few choices, so that two drawn scores have much in common.
type Player = flute | horn | harp
data DrawnBar { has_mark: Bool, is_playing: [Bool; 3] }
data DrawnScore { players: List<Player>, bars: List<DrawnBar> }

fn DrawnScore.score(self) -> Score {
  players = Set.of(@players).keys()
  Score {
    instruments: players.map(player => Word.of(player.name) else panic("a name is one word")),
    bars: @bars.map(bar => Bar {
      signs: if bar.has_mark { Signs { mark: "A" } } else { Signs {} },
      notes: players.map(player => if bar.is_playing[Int(player)] { copy "c1" } else { copy "" }),
    }),
  }
}

fn part_of(score: Score, instrument: Word) -> List<parts.Entry>? {
  parts.extract(score, try score.player(instrument))
}

test "an instrument is listed exactly when its printed part has changed" (
  first: DrawnScore,
  players: List<Player>?,
  edits: List<(u8, DrawnBar?)>,
) {
  var second = DrawnScore { players: players else first.players, bars: first.bars }
  for (place, bar) in edits.first_items(3) {
    at = place % (second.bars.size + 1)
    if at < second.bars.size { second.bars.remove(at) }
    if bar is some(drawn) { second.bars.insert(at, drawn) }
  }

  (was, now) = (first.score(), second.score())
  for instrument in was.instruments + now.instruments {
    lines = compare(was, now).count(erratum => erratum.instrument == instrument)
    expect lines == if part_of(was, instrument) == part_of(now, instrument) { 0 } else { 1 }
  }
}
