// One instrument's part: what makes it right, how to extract it, and how to check one.
import bytes { Bytes }
import ./score { Score, Signs }

// A line of a part. Its signs are those of the first bar that it covers.
pub data Entry { signs: Signs, music: Music }
pub Entry is Bytes

pub type Music = play(notes: Text) | rest(bars: RestLength)
pub type RestLength = u32 where it >= 1

// ## What makes a part right
// `player` is the instrument's position in the score, and `at` is a bar's, both from 0.

// The entries account for the movement's bars exactly, and each is right for the bars that it
// covers.
pub spec fn is_part(part: [Entry], score: Score, player: Int) -> Bool {
  bar_count(part) == score.bars.size and is_start_of_part(part, score, player)
}

spec fn is_start_of_part(entries: [Entry], score: Score, player: Int) -> Bool {
  every i in 0..entries.size { is_entry(entries[i], score, player, bar_count(entries[..i])) }
}

pub spec fn bar_count(entries: [Entry]) -> Int { entries.sum(entry => length(entry)) }

spec fn length(entry: Entry) -> Int {
  match entry.music {
    :play(_) => 1
    :rest(bars) => Int(bars)
  }
}

spec fn is_entry(entry: Entry, score: Score, player: Int, at: Int) -> Bool {
  end = at + length(entry)
  0 <= at and end <= score.bars.size and entry.signs == score.bars[at].signs and match entry.music {
    :play(notes) => notes != "" and score.bars[at].notes.get(player) == notes
    :rest(_) => is_silent(score, player, at)
      and every bar in at + 1..end { continues_rest(score, player, bar) }
      and not continues_rest(score, player, end)
  }
}

pub spec fn is_silent(score: Score, player: Int, at: Int) -> Bool {
  0 <= at < score.bars.size and score.bars[at].notes.get(player) == ""
}

// A bar with a rehearsal mark, a key or a meter always starts a new run.
pub spec fn continues_rest(score: Score, player: Int, at: Int) -> Bool {
  is_silent(score, player, at)
    and score.bars[at].signs.mark is none
    and score.bars[at].signs.key is none
    and score.bars[at].signs.meter is none
}

// ## Extracting

pub fn extract(score: Score, player: Size) -> List<Entry> {
  require player < score.instruments.size
  claim is_part(result, score, player)

  var part = List<Entry>(), at = 0
  while at < score.bars.size {
    entry = entry_at(score, player, at)
    at += entry.bars()
    part.push(entry)
  }

  part
}

// The only entry that can start at this bar.
fn entry_at(score: Score, player: Size, at: Size) -> Entry {
  require player < score.instruments.size, at < score.bars.size
  claim is_entry(result, score, player, at)

  bar = score.bars[at]
  if bar.notes[player] != "" {
    return Entry { signs: bar.signs, music: :play(bar.notes[player]) }
  }

  var end = at + 1
  while end < score.bars.size
      and score.bars[end].notes[player] == ""
      and score.bars[end].signs == Signs {} {
    end += 1
  }

  Entry { signs: bar.signs, music: :rest(RestLength(end - at)) }
}

pub fn Entry.bars(self) -> Int {
  match @music {
    :play(_) => 1
    :rest(bars) => Int(bars)
  }
}

// ## Checking

// Where a part first goes wrong. `expected` is none if the part goes on after the last bar.
pub data Mistake { bar_number: Int, expected: Entry? }

// Whether the right part has this entry, given that one of its entries starts at this bar.
pub fn is_entry_at(entry: Entry, score: Score, player: Size, at: Size) -> Bool {
  require player < score.instruments.size

  at < score.bars.size and entry == entry_at(score, player, at)
}

pub fn find_mistake(part: [Entry], score: Score, player: Size) -> Mistake? {
  require player < score.instruments.size
  claim (result is none) == is_part(part, score, player)

  var at = 0
  for i, entry in part {
    invariant at == bar_count(part[..i]) and 0 <= at <= score.bars.size
    invariant is_start_of_part(part[..i], score, player)

    if at == score.bars.size { return Mistake { bar_number: at + 1, expected: none } }
    expected = entry_at(score, player, at)
    if entry != expected { return Mistake { bar_number: at + 1, expected } }
    at += entry.bars()
  }

  if at == score.bars.size { return none }
  Mistake { bar_number: at + 1, expected: entry_at(score, player, at) }
}

// ## What a player can rely on

// A player who counts to any bar of the movement finds its notes there, or a rest if it has none.
// If the bar has a sign, an entry starts there and shows it, so no rest runs through a sign.
pub proof fn no_note_or_sign_is_missed(part: [Entry], score: Score, player: Size, at: Size) {
  require is_part(part, score, player), at < score.bars.size

  spec i = index_covering(part, at)
  spec notes = if part[i].music is :play(written) { written } else { "" }
  claim bar_count(part[..i]) <= at < bar_count(part[..i]) + length(part[i])
  claim score.bars[at].notes.get(player) == notes
  claim score.bars[at].signs == if bar_count(part[..i]) == at { part[i].signs } else { Signs {} }
}

spec fn index_covering(entries: [Entry], at: Int) -> Int {
  claim if 0 <= at < bar_count(entries) {
    0 <= result < entries.size
      and bar_count(entries[..result])
        <= at
        < bar_count(entries[..result]) + length(entries[result])
  }

  if entries.is_empty() { return 0 }
  earlier = entries[..entries.size - 1]
  if at >= bar_count(earlier) { earlier.size } else { index_covering(earlier, at) }
}

// One rest follows another only where there's a sign to show.
pub proof fn rests_are_never_split(part: [Entry], score: Score, player: Size, i: Size) {
  require is_part(part, score, player), i + 1 < part.size
  require part[i].music is :rest(_), part[i + 1].music is :rest(_)
  claim part[i + 1].signs != Signs {}
}
