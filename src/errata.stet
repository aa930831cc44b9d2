// What a revision changed in each instrument's part.
import ./score { Score, Word }

// Neighboring bars, counted from 1.
pub data Span { first: Int, last: Int }

pub type Change = added | removed | bars(List<Span>)
pub data Erratum { instrument: Word, change: Change }

pub fn compare(was: Score, now: Score) -> List<Erratum> {
  changed = now.instruments.filter_map(instrument => erratum_for(was, now, instrument))
  dropped = was.instruments.filter(instrument => not now.instruments.has(instrument))
  changed + dropped.map(instrument => Erratum { instrument, change: :removed })
}

// Returns none if the instrument's part is as it was.
fn erratum_for(was: Score, now: Score, instrument: Word) -> Erratum? {
  player = now.player(instrument) else panic("the instrument is in the new score")
  old_player = was.player(instrument) else return Erratum { instrument, change: :added }

  var spans = List<Span>()
  for at in 0..max(was.bars.size, now.bars.size) {
    is_same = was.bars.get(at) is some(old_bar)
      and now.bars.get(at) is some(bar)
      and bar.signs == old_bar.signs
      and bar.notes[player] == old_bar.notes[old_player]
    if not is_same { add_bar(edit spans, at + 1) }
  }

  if spans.is_empty() { none } else { Erratum { instrument, change: :bars(spans) } }
}

// `number` comes after every bar that's in the spans.
fn add_bar(edit spans: List<Span>, number: Int) {
  if edit spans.last() is some(span) and span.last == number - 1 {
    span.last = number
  } else {
    spans.push(Span { first: number, last: number })
  }
}
