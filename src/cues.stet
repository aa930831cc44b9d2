// A part with cues: another instrument's notes in the last bars of a long rest, by which the player
// finds the entrance. It's made for one DOWNLOAD, and never stored or read from a worker.
import ./parts { Entry, RestLength, continues_rest, is_silent }
import ./score { Score, Signs }

// The fewest empty bars that come before an entrance.
const long_rest = 8

// Its signs are those of the first bar that it covers. It borrows its text, so that a DOWNLOAD
// with cues needs little memory.
pub data Line { signs: read Signs, music: Music }

pub type Music = play(notes: Str) | rest(bars: RestLength) | cue(notes: Str)

// ## What makes a cued part right
// `player` and `other` are positions in the score's instruments, and `at` is a bar's, all from 0.

// The lines account for the movement's bars exactly, and each is right for the bars that it covers.
pub spec fn is_cued_part(lines: [Line], score: Score, player: Int, other: Int) -> Bool {
  bar_count(lines) == score.bars.size and is_start_of_cued_part(lines, score, player, other)
}

spec fn is_start_of_cued_part(lines: [Line], score: Score, player: Int, other: Int) -> Bool {
  every i in 0..lines.size {
    is_line(lines[i], score, player, other, bar_count(lines[..i]))
  }
}

spec fn bar_count(lines: [Line]) -> Int { lines.sum(line => length(line)) }

spec fn length(line: Line) -> Int {
  if line.music is :rest(bars) { Int(bars) } else { 1 }
}

spec fn is_line(line: Line, score: Score, player: Int, other: Int, at: Int) -> Bool {
  end = at + length(line)
  0 <= at and end <= score.bars.size and line.signs == score.bars[at].signs and match line.music {
    :play(notes) => notes != "" and score.bars[at].notes.get(player) == notes
    :cue(notes) => is_cued(score, player, other, at) and score.bars[at].notes.get(other) == notes
    :rest(_) => is_silent(score, player, at)
      and (every bar in at..end { not is_cued(score, player, other, bar) })
      and (every bar in at + 1..end { continues_rest(score, player, bar) })
      and (is_cued(score, player, other, end) or not continues_rest(score, player, end))
  }
}

spec fn is_cued(score: Score, player: Int, other: Int, at: Int) -> Bool {
  (is_entrance(score, player, at + 1) or is_entrance(score, player, at + 2))
    and not is_silent(score, other, at)
}

spec fn is_entrance(score: Score, player: Int, at: Int) -> Bool {
  8 <= at < score.bars.size
    and not is_silent(score, player, at)
    and every bar in at - 8..at { is_silent(score, player, bar) }
}

// ## Adding cues

// `part` is the player's finished part of this score.
pub fn add_cues(part: [Entry], score: Score, player: Size, other: Size) -> List<Line> {
  require player < score.instruments.size, other < score.instruments.size
  spec is_right = parts.is_part(part, score, player)
  claim if is_right { is_cued_part(result, score, player, other) }

  var lines = List<Line>(), at = 0
  for i, entry in part {
    invariant at == parts.bar_count(part[..i]) and at == bar_count(lines)
    invariant if is_right { is_start_of_cued_part(lines, score, player, other) }

    end = at + entry.bars()
    while at < end {
      invariant parts.bar_count(part[..i]) <= at <= end and at == bar_count(lines)
      invariant if is_right { is_start_of_cued_part(lines, score, player, other) }

      line = match entry.music {
        :play(notes) => Line { signs: entry.signs, music: :play(notes) }
        :rest(_) => line_in_rest(score, player, other, at, end)
      }

      at += line.bars()
      lines.push(line)
    }
  }

  lines
}

// The line that starts at this bar of a multirest, which stops short of `rest_end`.
fn line_in_rest(score: Score, player: Size, other: Size, at: Size, rest_end: Size) -> Line {
  require player < score.instruments.size, other < score.instruments.size
  require at < rest_end <= score.bars.size
  claim at + length(result) <= rest_end
  claim if is_silent(score, player, at)
      and (every bar in at + 1..rest_end { continues_rest(score, player, bar) })
      and not continues_rest(score, player, rest_end) {
    is_line(result, score, player, other, at)
  }

  bar = score.bars[at]
  if has_cue(score, player, other, at) {
    return Line { signs: bar.signs, music: :cue(bar.notes[other]) }
  }

  var end = at + 1
  while end < rest_end and not has_cue(score, player, other, end) { end += 1 }
  Line { signs: bar.signs, music: :rest(RestLength(end - at)) }
}

fn has_cue(score: Score, player: Size, other: Size, at: Size) -> Bool {
  require player < score.instruments.size, other < score.instruments.size, at < score.bars.size
  claim result == is_cued(score, player, other, at)

  score.bars[at].notes[other] != ""
    and (enters_at(score, player, at + 1) or enters_at(score, player, at + 2))
}

fn enters_at(score: Score, player: Size, at: Size) -> Bool {
  require player < score.instruments.size
  claim result == is_entrance(score, player, at)

  long_rest <= at < score.bars.size
    and score.bars[at].notes[player] != ""
    and score.bars[at - long_rest..at].all(bar => bar.notes[player] == "")
}

fn Line.bars(self) -> Int {
  match @music {
    :play(_) | :cue(_) => 1
    :rest(bars) => Int(bars)
  }
}

// ## What a player can rely on

// Cues never put a player in the wrong bar, or hide a note or a sign. One who counts to any bar
// finds their own notes there, or else a rest or just what the other instrument plays in it.
pub proof fn cues_hide_nothing(lines: [Line], score: Score, player: Size, other: Size, at: Size) {
  require is_cued_part(lines, score, player, other), at < score.bars.size

  spec i = index_covering(lines, at)
  spec start = bar_count(lines[..i])
  spec notes = if lines[i].music is :play(written) { written } else { "" }
  claim start <= at < start + length(lines[i])
  claim score.bars[at].notes.get(player) == notes
  claim score.bars[at].signs == if start == at { lines[i].signs } else { Signs {} }
  claim if lines[i].music is :cue(heard) {
    heard != "" and score.bars[at].notes.get(other) == heard
  }
}

spec fn index_covering(lines: [Line], at: Int) -> Int {
  claim if 0 <= at < bar_count(lines) {
    0 <= result < lines.size
      and bar_count(lines[..result]) <= at < bar_count(lines[..result]) + length(lines[result])
  }

  if lines.is_empty() { return 0 }
  earlier = lines[..lines.size - 1]
  if at >= bar_count(earlier) { earlier.size } else { index_covering(earlier, at) }
}

// One rest follows another only where there's a sign to show, even if a cue was left out.
pub proof fn rests_stay_whole(lines: [Line], score: Score, player: Size, other: Size, i: Size) {
  require is_cued_part(lines, score, player, other), i + 1 < lines.size
  require lines[i].music is :rest(_), lines[i + 1].music is :rest(_)
  claim lines[i + 1].signs != Signs {}
}
