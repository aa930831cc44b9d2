// Whether there's room in memory for another score, or to serve those that were saved. One that
// took the room that an earlier one needs would leave that unfinished, or out of reach, until
// something was removed.
//
// These are estimates that err on the high side, and test/drawn_memory.py tries them.
import runtime
import serving
import server/config
import ./movement { Movement }
import ./notation
import ./score { max_word_size }
import ./wire

// What each of these takes besides its text. A cell is one bar of one instrument.
const memory_per_line = 64
const memory_per_bar = 128
const memory_per_cell = 64
const memory_per_entry = 240
const logged_per_entry = 32
const memory_per_erratum = 256
const memory_per_span = 40
const memory_per_listing = 352
const memory_per_listed_part = 16

// The catalog's table may double with the next movement, or when it's loaded after a restart.
const memory_per_spare_slot = 160

// For a request that works a line at a time, and for the program itself, which counts toward the
// limit on a small server.
const working_room = 2_560 << 10

// The request's share of that, and what the program adds as it begins to serve.
const line_room = 640 << 10
const listening_room = 1 << 20

// `text_size` counts the notes and signs in all the parts together.
data Extent { players: Int, bars: Int, text_size: Int }

// `name`, `instruments` and `lines` are a LOAD's or a REVISE's, and haven't been checked yet. A
// score that's being replaced needs no more room, but what it has isn't counted as free.
pub fn has_room(loaded: [Movement], name: Str, instruments: [Text], lines: [List<u8>]) -> Bool {
  players = min(instruments.size, notation.max_instruments)
  score_size = lines.sum(line => line.size)
  signs_size = lines.sum(line => min(line.find_or_end('|'), 3 * max_word_size))
  added = Extent {
    players,
    bars: min(lines.size, notation.max_bars),
    text_size: score_size + players * signs_size,
  }

  var owed = added.for_score(score_size) + added.for_parts() + added.for_listing()
  owed += (loaded.size + 1) * memory_per_spare_slot
  var largest_request = added.for_a_request()
  for movement in loaded {
    extent = extent_of(movement)
    if movement.name == name {
      owed += added.for_errata(extent)
    } else {
      owed += extent.for_listing() + if movement.is_done() { 0 } else { extent.for_parts() }
      largest_request = max(largest_request, extent.for_a_request())
    }
  }

  config.has_memory_for_growth(owed + with_working_room(largest_request))
}

// Whether a block that's arriving may keep its lines. Of any score, it asks less than `has_room`.
pub fn has_room_to_read(lines: Size, size: Size) -> Bool {
  config.has_memory_for_growth(2 * size + lines * memory_per_line + working_room)
}

// Whether a server that has loaded these could answer any lone request, even once workers have sent
// the parts of all that's unfinished. It asks less than `has_room` did of the same movements.
pub fn can_serve(loaded: [Movement]) -> Bool {
  limit = runtime.read(:memory_limit) else return true
  in_use = listening_room + (runtime.read(:memory) else return true)

  var owed = 0, largest_request = 0
  for movement in loaded {
    extent = extent_of(movement)
    owed += extent.for_listing()
    if not movement.is_done() {
      owed += extent.for_parts()
      largest_request = max(largest_request, extent.for_a_request())
    }
  }

  // The first test passes whatever an earlier build accepted, which kept no working room.
  needed = owed + largest_request
  config.has_memory_for_growth(needed)
    or (needed + line_room <= serving.may_hold(in_use, limit)
      and in_use + needed + line_room <= serving.Split.shut.of(limit))
}

// Half of a request's room is only a margin, so on a large server that does for both.
fn with_working_room(request: Int) -> Int { max(request, request / 2 + working_room) }

fn extent_of(movement: Movement) -> Extent {
  Extent {
    players: movement.score.instruments.size,
    bars: movement.score.bars.size,
    text_size: movement.text_size,
  }
}

fn Extent.for_score(self, score_size: Int) -> Int {
  rounded_up(score_size) + @bars * (memory_per_bar + @players * memory_per_cell)
}

// A part's own list takes about as much as one more entry.
fn Extent.for_parts(self) -> Int {
  rounded_up(@text_size) + @players * (@bars + 1) * memory_per_entry
}

// At worst every other bar differs, and every old instrument is dropped.
fn Extent.for_errata(self, replaced: Extent) -> Int {
  (@players + replaced.players) * memory_per_erratum + @players * (@bars / 2 + 1) * memory_per_span
}

// A STATUS or a LOAD has a copy of every movement, apart from its bars and entries.
fn Extent.for_listing(self) -> Int { memory_per_listing + @players * memory_per_listed_part }

// An ACK logs all the parts at once. A LOAD or a PART holds one block twice over, which the
// allocator rounds up, and a snapshot may have borrowed a little of that room.
fn Extent.for_a_request(self) -> Int {
  logged = @text_size + @players * @bars * logged_per_entry
  max(logged, 11 * min(@text_size, wire.score_limits.block) / 4)
}

// The allocator may give a text a quarter more than it needs.
fn rounded_up(size: Int) -> Int { size + size / 4 }
