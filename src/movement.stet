// A movement in the catalog. It can only be finished with a right part for every instrument.
import ./errata { Erratum }
import ./notation
import ./parts { Entry }
import ./refusal { Refusal }
import ./score { Bar, Score, Word }

// Scores and parts are Frozen so that connections can share them with the catalog.
pub type Part = Frozen<List<Entry>>

// What one revision changed. It's Frozen so that adding a revision never copies the earlier ones.
pub type Errata = Frozen<List<Erratum>>

// One of the scores that a name has had. Each that the catalog accepts gets a new serial number,
// so work on one can't be taken for work on another, even if they have the same name and bars.
pub data Edition { name: Word, serial: Int }

// All that the queue needs to know of a movement.
pub data Standing { edition: Edition, is_done: Bool }

pub type Movement {
  pub readonly name: Word,
  pub readonly serial: Int,
  pub readonly score: Frozen<Score>,
  pub readonly parts: List<Part>? = none,  // in the order of the instruments, once it's done
  pub readonly text_size: Int,  // of all its bars, kept so that a LOAD needn't read every score
  pub readonly history: Frozen<List<Errata>>,  // for each revision from the second
}

pub fn Movement.new(name: Word, serial: Int, score: Frozen<Score>) -> Movement {
  claim not result.is_done() and result.revision() == 1

  text_size = score.bars.sum(bar => bar.text_size())
  Movement { name, serial, score, text_size, history: Frozen.of(List<Errata>()) }
}

pub fn Movement.revision(self) -> Int { @history.value.size + 1 }

// It has the earlier errata, and then those that lead from the earlier score to its own.
pub spec fn Movement.is_revision_of(self, was: Movement) -> Bool {
  @history.value.last() is some(newest)
    and @history.value == was.history.value + [newest]
    and errata.are_errata(newest.value, was.score.value, @score.value)
}

pub fn Movement.revise(edit self, serial: Int, score: Frozen<Score>) {
  claim @name == old @name and @serial == serial and @score == score and not @is_done()
  claim @is_revision_of(old self)

  changes = Frozen.of(errata.compare(@score.value, score.value))
  @history.edit_value(history => history.push(changes))
  self = Movement { ..Movement.new(@name, serial, score), history: @history }
}

pub fn Movement.edition(self) -> Edition { Edition { name: @name, serial: @serial } }

pub fn Movement.is_done(self) -> Bool { @parts is not none }

pub fn Movement.standing(self) -> Standing { Standing { edition: @edition(), is_done: @is_done() } }

// There's a right part for every instrument, and no more.
pub spec fn are_parts_of(finished: [Part], score: Score) -> Bool {
  finished.size == score.instruments.size
    and every player in 0..finished.size { parts.is_part(finished[player].value, score, player) }
}

// It's harmless to finish a movement twice, as a worker does if it repeats an ACK.
pub fn Movement.finish(edit self, finished: [Part]) {
  claim succeeds == are_parts_of(finished, (old @score).value)
  claim if succeeds { @parts == finished } else { identical(self, old self) }
  claim identical(self, Movement { ..old self, parts: @parts })

  if finished.size != @score.instruments.size {
    fail Refusal.incomplete("it needs one part for each instrument")
  }

  for player, part in finished { check_part(part.value, @score.value, player) }
  @parts = copy finished
}

// Swaps what it has in common with `other` for that one's copy (see loans.stet). It's called for
// each piece that's restored, so it has to compare little but sizes until something is whole.
pub fn Movement.share_with(edit self, other: Movement) {
  claim self == old self

  // The score is whole before the first entry, so it isn't compared again for each of those.
  // `is_done` would stop too soon: starting the first part trims the score, which copies it.
  has_entries = @parts?.first() is some(first) and not first.value.is_empty()
  if has_entries {
    // Comparing all the parts would go through the whole ones for each entry of the last. So that
    // one is compared first, and its size settles it until it's whole too.
    is_last_part_whole = @parts?.last() == other.parts?.last()
    if is_last_part_whole and @parts == other.parts { @parts = other.parts }
  } else if @score == other.score {
    @score = other.score
    if @history == other.history { @history = other.history }
  }
}

pub fn check_part(part: [Entry], score: Score, player: Size) {
  require player < score.instruments.size
  claim succeeds == parts.is_part(part, score, player)

  mistake = parts.find_mistake(part, score, player) else return
  fail Refusal.wrong(
    if mistake.expected is some(entry) {
      "bar {mistake.bar_number} should be {notation.write_entry(entry)}"
    } else {
      "the movement has no bar {mistake.bar_number}"
    }
  )
}

// ## Snapshots

// A snapshot has a movement's serial number, each revision's errata, its bars, and then the start
// and the entries of each part.
pub type Piece = serial(Int) | errata(List<Erratum>) | bar(Bar) | part | entry(Entry)

// All that a movement holds, as proofs see it.
pub spec data Contents {
  name: Word,
  serial: Int,
  history: List<List<Erratum>>,
  instruments: List<Word>,
  bars: List<Bar>,
  parts: List<List<Entry>>?,
}

pub spec fn Movement.contents(self) -> Contents {
  Contents {
    name: @name,
    serial: @serial,
    history: @history.value.map(changes => changes.value),
    instruments: @score.instruments,
    bars: @score.bars,
    parts: if @parts is some(finished) { finished.map(part => part.value) } else { none },
  }
}

pub spec fn Contents.can_take(self, piece: Piece) -> Bool {
  match piece {
    :bar(bar) => bar.notes.size == @instruments.size
    :serial(_) | :errata(_) | :part => true
    :entry(_) => (@parts else []).size > 0
  }
}

pub spec fn Contents.with_piece(self, piece: Piece) -> Contents {
  finished = @parts else []
  match piece {
    :serial(serial) => Contents { ..self, serial }
    :errata(changes) => Contents { ..self, history: @history + [changes] }
    :bar(bar) => Contents { ..self, bars: @bars + [bar] }
    :part => Contents { ..self, parts: finished + [[]] }
    :entry(entry) => {
      last = finished.last() else return self
      Contents { ..self, parts: finished[..finished.size - 1] + [last + [entry]] }
    }
  }
}

// Rebuilds a movement from one with no bars. It's only for what a snapshot saved, so it doesn't
// check the parts again.
pub fn Movement.restore(edit self, take piece: Piece) {
  claim @contents() == (old self).contents().with_piece(piece)

  match take piece {
    :serial(serial) => @serial = serial
    :errata(changes) => @history.edit_value(history => history.push(Frozen.of(changes)))
    :bar(bar) => {
      @text_size += bar.text_size()
      @score.edit_value(score => {
        if bar.notes.size != score.instruments.size { panic("a saved bar fits its score") }
        score.bars.push(bar)
      })
    }
    :part => {
      @trim_last_list()
      @parts = (@parts.take() else []) + [Frozen.of(List<Entry>())]
    }
    :entry(entry) => {
      edit finished = @parts else panic("a part starts before its entries")
      finished[finished.size - 1].edit_value(part => part.push(entry))
    }
  }
}

// Call this when the list that's being restored is complete. It grew a piece at a time, so it has
// room for up to twice as many, and a catalog that fitted in memory before might no longer fit.
pub fn Movement.trim_last_list(edit self) {
  claim @contents() == (old self).contents()

  if edit @parts is some(finished) {
    finished[finished.size - 1].edit_value(part => part.shrink_to_fit())
  } else {
    // allow(slow-guard): it checks the bars once for each movement that's restored
    @score.edit_value(score => score.bars.shrink_to_fit())
  }
}
