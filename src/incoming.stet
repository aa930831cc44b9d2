// Reads the block of a request, which may be larger than the memory that's left. The whole block is
// read before anything is refused, so that none of its lines is taken for a command.
import server/listener { Connection }
import ./catalog
import ./loans { Loan }
import ./notation { is_reading_of }
import ./parts { Entry }
import ./refusal { Refusal }
import ./room
import ./score { Score, Word }
import ./wire

// ## Scores

// What's left of a LOAD's or a REVISE's bars.
type Bars =
  | kept(lines: List<List<u8>>)
  | start_of(loan: Loan, count: Size)  // no room, but they were this score's first bars
  | dropped

// `lines` is every line that has arrived.
pub type ScoreBlock {
  bars: Bars = :kept([]),
  size: Size = 0,
  pub readonly lines: ProofOnly<List<List<u8>>> = proof_only([]),
}
  claim match @bars {
    :kept(kept) => kept == @lines
    :start_of(loan, count) =>
      count == @lines.size and is_start_of(@lines, loan.movement.score.value)
    :dropped => true
  }

spec fn is_start_of(lines: [List<u8>], score: Score) -> Bool {
  lines.size <= score.bars.size and every i, line in lines { is_reading_of(score.bars[i], line) }
}

// `revised` is the movement whose score this block may repeat.
pub fn read_score(edit connection: Connection, revised: Word?) -> ScoreBlock {
  var block = ScoreBlock {}
  wire.read_block(edit connection, wire.score_limits, line => {
    block.add(line)
    if block.bars is :kept(kept) and not room.has_room_to_read(kept.size, block.size) {
      block.drop_lines(borrow_if_possible(revised))
    }
  })

  block
}

// Nothing may be refused partway through a block. If the movement is missing or the catalog is
// failing, the request finds that out at its end.
fn borrow_if_possible(name: Word?) -> Loan? {
  catalog.borrow(try name) catch _ { none }
}

fn ScoreBlock.add(edit self, take line: List<u8>) {
  claim @lines == old @lines + [line]

  @lines = proof_only(@lines + [line])
  @size += line.size
  match edit @bars {
    :kept(kept) => kept.push(line)
    :start_of(loan, count) => {
      if loan.movement.score.bars.get(count) is some(bar) and notation.reads_as(line, bar) {
        count += 1
      } else {
        @bars = :dropped
      }
    }
    :dropped => {}
  }
}

fn ScoreBlock.drop_lines(edit self, take present: Loan?) {
  claim @lines == old @lines

  :kept(kept) = @bars else return
  @bars = match take present {
    some(loan) if reads_as_start(kept, loan.movement.score.value) => :start_of(loan, kept.size)
    else => :dropped
  }
}

fn reads_as_start(lines: [List<u8>], score: Score) -> Bool {
  claim if result { is_start_of(lines, score) }

  if lines.size > score.bars.size { return false }
  for i, line in lines {
    if not notation.reads_as(line, score.bars[i]) { return false }
  }

  true
}

// Returns none if there was no room for them.
pub fn ScoreBlock.kept(self) -> [List<u8>]? {
  claim if result is some(kept) { kept == @lines }

  if @bars is :kept(kept) { kept[..] } else { none }
}

// Whether parsing the block, with these instruments, would give this score.
pub fn ScoreBlock.repeats(self, instruments: [Text], score: Score) -> Bool {
  // A revision that changes anything is never taken for one that was sent again.
  claim if result {
    score.instruments == instruments
      and score.bars.size == @lines.size
      and every i, bar in score.bars { is_reading_of(bar, @lines[i]) }
  }

  instruments == score.instruments and match @bars {
    :kept(kept) => kept.size == score.bars.size and reads_as_start(kept, score)
    :start_of(loan, count) => count == score.bars.size and loan.movement.score.value == score
    :dropped => false
  }
}

// ## Parts

// A part as far as its first wrong entry, which shows its first mistake as the whole would. So it
// takes little more than the room that was kept for the right one. Whether it's right is left to
// `movement.check_part`.
pub type PartBlock {
  entries: List<Entry> = [],
  next_bar: Size? = 0,  // none after a wrong entry
  lines_read: Size = 0,
  malformed: Refusal? = none,
}

pub fn read_part(edit connection: Connection, score: Score, player: Size) -> PartBlock {
  require player < score.instruments.size

  var block = PartBlock {}
  wire.read_block(edit connection, wire.derived_limits, line => block.add(line, score, player))
  block
}

// For a part that will be refused whatever it holds.
pub fn skip_part(edit connection: Connection) {
  wire.read_block(edit connection, wire.derived_limits, _ => {})
}

fn PartBlock.add(edit self, line: [u8], score: Score, player: Size) {
  require player < score.instruments.size

  if @malformed is not none { return }
  @lines_read += 1
  entry = notation.parse_part_line(line, @lines_read) catch refusal {
    @malformed = refusal
    return
  }

  at = @next_bar else return
  @next_bar = if parts.is_entry_at(entry, score, player, at) { at + entry.bars() } else { none }
  @entries.push(entry)
}

// Fails if any line was malformed, even after a wrong one.
pub fn PartBlock.into_entries(take self) -> List<Entry> {
  if @malformed is some(refusal) { fail refusal }
  take @entries
}
