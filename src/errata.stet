// What a revision changed in each instrument's part.
import ./score { Score, Signs, Word }

// Neighboring bars, counted from 1.
pub data Span { first: Size, last: Size }

pub type Change = added | removed | bars(List<Span>)
pub data Erratum { instrument: Word, change: Change }

// ## What makes errata right

// Each instrument whose part has changed has one erratum, in the new score's order, and then each
// that was dropped. No other has any.
pub spec fn are_errata(errata: [Erratum], was: Score, now: Score) -> Bool {
  errata.map(erratum => erratum.instrument)
      == now.instruments.filter(instrument => is_affected(was, now, instrument))
        + was.instruments.filter(instrument => not now.instruments.has(instrument))
    and every erratum in errata { is_true(erratum, was, now) }
}

spec fn is_affected(was: Score, now: Score, instrument: Word) -> Bool {
  not was.instruments.has(instrument) or any number: Int { differs(was, now, instrument, number) }
}

spec fn is_true(erratum: Erratum, was: Score, now: Score) -> Bool {
  was_there = was.instruments.has(erratum.instrument)
  is_there = now.instruments.has(erratum.instrument)
  match erratum.change {
    :added => is_there and not was_there
    :removed => was_there and not is_there
    :bars(spans) => was_there and is_there and are_tidy(spans) and every number: Int {
      covers(spans, number) == differs(was, now, erratum.instrument, number)
    }
  }
}

spec fn differs(was: Score, now: Score, instrument: Word, number: Int) -> Bool {
  signs_at(was, number) != signs_at(now, number)
    or notes_at(was, instrument, number) != notes_at(now, instrument, number)
}

// These are none if the score has no such bar.
spec fn signs_at(score: Score, number: Int) -> Signs? { score.bars.get(number - 1)?.signs }

spec fn notes_at(score: Score, instrument: Word, number: Int) -> Text? {
  bar = try score.bars.get(number - 1)
  bar.notes.get(try score.instruments.find(instrument))
}

spec fn covers(spans: [Span], number: Int) -> Bool {
  any span in spans { span.first <= number <= span.last }
}

// They ascend, and no two are neighbors.
spec fn are_tidy(spans: [Span]) -> Bool {
  (every span in spans { span.first <= span.last })
    and every i in 1..spans.size { spans[i - 1].last + 1 < spans[i].first }
}

// ## Comparing

pub fn compare(was: Score, now: Score) -> List<Erratum> {
  claim are_errata(result, was, now)

  changed = now.instruments.filter_map(instrument => erratum_for(was, now, instrument))
  dropped = was.instruments.filter(instrument => not now.instruments.has(instrument))
  changed + dropped.map(instrument => Erratum { instrument, change: :removed })
}

// Returns none if the instrument's part is as it was.
fn erratum_for(was: Score, now: Score, instrument: Word) -> Erratum? {
  claim (result is not none) == is_affected(was, now, instrument)
  claim if result is some(erratum) {
    erratum.instrument == instrument and is_true(erratum, was, now)
  }

  player = now.player(instrument) else panic("the instrument is in the new score")
  old_player = was.player(instrument) else return Erratum { instrument, change: :added }

  var spans = List<Span>()
  for at in 0..max(was.bars.size, now.bars.size) {
    invariant every number: Int {
      covers(spans, number) == (number <= at and differs(was, now, instrument, number))
    }

    is_same = was.bars.get(at) is some(old_bar)
      and now.bars.get(at) is some(bar)
      and bar.signs == old_bar.signs
      and bar.notes[player] == old_bar.notes[old_player]
    if not is_same { add_bar(edit spans, at + 1) }
  }

  if spans.is_empty() { none } else { Erratum { instrument, change: :bars(spans) } }
}

fn add_bar(edit spans: List<Span>, number: Size) {
  proved require are_tidy(spans) and every span in spans { span.last < number }
  claim are_tidy(spans) and every span in spans { span.last <= number }
  claim every other: Int {
    covers(spans, other) == (other == number or covers(old spans, other))
  }

  if edit spans.last() is some(span) and span.last == number - 1 {
    span.last = number
  } else {
    spans.push(Span { first: number, last: number })
  }
}
