// A part with cues: another instrument's notes in the last bars of a long rest, by which the player
// finds the entrance. It's made for one DOWNLOAD, and never stored or read from a worker.
import ./parts { Entry, RestLength }
import ./score { Score, Signs }

// The fewest empty bars that come before an entrance.
const long_rest = 8

// Its signs are those of the first bar that it covers. It borrows its text, so that a DOWNLOAD
// with cues fits in the room that's kept for one without.
pub data Line { signs: read Signs, music: Music }

pub type Music = play(notes: Str) | rest(bars: RestLength) | cue(notes: Str)

// ## Adding cues
// `player` and `other` are positions in the score's instruments, and `at` is a bar's, all from 0.

// `part` is the player's finished part of this score.
pub fn add_cues(part: [Entry], score: Score, player: Size, other: Size) -> List<Line> {
  require player < score.instruments.size, other < score.instruments.size

  var lines = List<Line>(), at = 0
  for entry in part {
    end = at + entry.bars()
    while at < end {
      line = match entry.music {
        :play(notes) => Line { signs: entry.signs, music: :play(notes) }
        :rest(_) => line_in_rest(score, player, other, at, end)
      }

      at += line.bars()
      lines.push(line)
    }
  }

  lines
}

// The line that starts at this bar of a multirest, which stops short of `rest_end`.
fn line_in_rest(score: Score, player: Size, other: Size, at: Size, rest_end: Size) -> Line {
  require player < score.instruments.size, other < score.instruments.size
  require at < rest_end <= score.bars.size

  bar = score.bars[at]
  if has_cue(score, player, other, at) {
    return Line { signs: bar.signs, music: :cue(bar.notes[other]) }
  }

  var end = at + 1
  while end < rest_end and not has_cue(score, player, other, end) { end += 1 }
  Line { signs: bar.signs, music: :rest(RestLength(end - at)) }
}

fn has_cue(score: Score, player: Size, other: Size, at: Size) -> Bool {
  require player < score.instruments.size, other < score.instruments.size, at < score.bars.size

  score.bars[at].notes[other] != ""
    and (enters_at(score, player, at + 1) or enters_at(score, player, at + 2))
}

fn enters_at(score: Score, player: Size, at: Size) -> Bool {
  require player < score.instruments.size

  long_rest <= at < score.bars.size
    and score.bars[at].notes[player] != ""
    and score.bars[at - long_rest..at].all(bar => bar.notes[player] == "")
}

fn Line.bars(self) -> Int {
  match @music {
    :play(_) | :cue(_) => 1
    :rest(bars) => Int(bars)
  }
}
