// The rules on memory. A score that took the room that an earlier one needs would leave that
// unfinished, or out of reach, until something was removed. So room is checked at four points:
//
// - while a score arrives, to keep its lines
// - before a score is saved, for it and for all that's owed to the other movements
// - before parts are saved
// - before the server listens, for the movements that it has loaded
//
// The first two stop at 70% of the memory limit, as `config.has_memory_for_growth` does. The sizes
// are estimates that err on the high side, and test/drawn_memory.py tries them.
import error
import runtime
import serving
import tasks
import server/config
import ./catalog
import ./movement { Movement }
import ./notation
import ./score { max_word_size }
import ./wire

// What each of these takes besides its text. A cell is one bar of one instrument.
const memory_per_line = 64
const memory_per_bar = 128
const memory_per_cell = 64
const memory_per_entry = 240
const logged_per_entry = 32
const memory_per_erratum = 256
const memory_per_span = 40
const memory_per_listing = 352
const memory_per_listed_part = 16

// The catalog's table may double with the next movement, or when it's loaded after a restart.
const memory_per_spare_slot = 160

// For a request that works a line at a time, and for the program itself, which counts toward the
// limit on a small server.
const working_room = 2_560 << 10

// The request's share of that, and what the program adds as it begins to serve.
const line_room = 640 << 10
const listening_room = 1 << 20

// A block is held twice over, as lines and as a score. The allocator may add a quarter to each, and
// a snapshot may have borrowed a quarter of the block's size.
const block_room_percent = 275

// Room was kept for a movement's parts, so they may go past the 70% where scores are refused.
const parts_limit_percent = 78

// The runtime samples memory every 10 ms, so by this time its count is up to date.
const sampling_delay = 50ms

// ## Accepting a score

// Whether a block that's arriving may keep its lines. Of any score, it asks less than `has_room`.
pub fn has_room_to_read(lines: Size, size: Size) -> Bool {
  config.has_memory_for_growth(2 * size + lines * memory_per_line + working_room)
}

// `name`, `instruments` and `lines` are a LOAD's or a REVISE's, and haven't been checked yet. A
// score that's being replaced needs no more room, but what it has isn't counted as free.
pub fn has_room(loaded: [Movement], name: Str, instruments: [Text], lines: [List<u8>]) -> Bool {
  players = min(instruments.size, notation.max_instruments)
  score_size = lines.sum(line => line.size)
  signs_size = lines.sum(line => min(line.find_or_end('|'), 3 * max_word_size))
  added = Extent {
    players,
    bars: min(lines.size, notation.max_bars),
    text_size: score_size + players * signs_size,
  }

  var for_added = added.for_score(score_size) + added.for_parts() + added.for_listing()
  var owed = Owed {}
  for movement in loaded {
    if movement.name == name {
      for_added += added.for_errata(extent_of(movement))
    } else {
      owed.add(movement)
    }
  }

  for_spare_slots = (loaded.size + 1) * memory_per_spare_slot
  largest_request = max(owed.largest_request, added.for_a_request())
  config.has_memory_for_growth(
    for_added + owed.lasting + for_spare_slots + with_working_room(largest_request)
  )
}

// Half of a request's room is only a margin, so on a large server that does for both.
fn with_working_room(request: Int) -> Int { max(request, request / 2 + working_room) }

// ## Saving parts

pub fn check_room_for_parts() {
  if serving.lasts_past(parts_limit_percent, 0) {
    fail error.new(507, "there's no memory for the parts")
  }
}

// ## Starting

pub fn check_room_to_start() {
  if can_serve_catalog() { return }

  // A start after a crash takes a snapshot, which borrows memory until it's done.
  catalog.finish_snapshot()
  _ = tasks.sleep(sampling_delay)
  if not can_serve_catalog() {
    fail config.exit_error(1, "there's too little memory for the data, so raise STET_MEMORY")
  }
}

// Whether the server could answer any lone request, even once workers have sent the parts of all
// that's unfinished. It asks less than `has_room` did of the same movements.
fn can_serve_catalog() -> Bool {
  loaded = catalog.all()
  var owed = Owed {}
  for movement in loaded { owed.add(movement) }

  // A movement that's done has no ACK to come, and a REVISE of it can be answered without its
  // lines.
  needed = owed.lasting + owed.largest_unfinished_request
  could_have_been_accepted(needed) or leaves_room_to_work(needed)
}

// This passes whatever any build accepted under the same limit. Early ones kept no working room, so
// it asks for none.
fn could_have_been_accepted(needed: Int) -> Bool { config.has_memory_for_growth(needed) }

// This passes data that's past the 70%, as under a lowered limit, if the runtime would still let
// one request have what it needs, and let the state that connections share grow.
fn leaves_room_to_work(needed: Int) -> Bool {
  limit = runtime.read(:memory_limit) else return true
  in_use = listening_room + (runtime.read(:memory) else return true)
  needed + line_room <= serving.may_hold(in_use, limit)
    and in_use + needed + line_room <= serving.Split.shut.of(limit)
}

// ## Estimates

// What saved movements may still need, beyond the memory that they have. Requests are counted one
// at a time, so only the largest matters.
data Owed {
  lasting: Int = 0,  // to list them all, and for the parts of those that are unfinished
  largest_request: Int = 0,
  largest_unfinished_request: Int = 0,
}

fn Owed.add(edit self, movement: Movement) {
  extent = extent_of(movement)
  request = extent.for_a_request()
  @lasting += extent.for_listing()
  @largest_request = max(@largest_request, request)
  if not movement.is_done() {
    @lasting += extent.for_parts()
    @largest_unfinished_request = max(@largest_unfinished_request, request)
  }
}

// `text_size` counts the notes and signs in all the parts together.
data Extent { players: Int, bars: Int, text_size: Int }

fn extent_of(movement: Movement) -> Extent {
  Extent {
    players: movement.score.instruments.size,
    bars: movement.score.bars.size,
    text_size: movement.text_size,
  }
}

fn Extent.for_score(self, score_size: Int) -> Int {
  rounded_up(score_size) + @bars * (memory_per_bar + @players * memory_per_cell)
}

// A part's own list takes about as much as one more entry.
fn Extent.for_parts(self) -> Int {
  rounded_up(@text_size) + @players * (@bars + 1) * memory_per_entry
}

// At worst every other bar differs, and every old instrument is dropped.
fn Extent.for_errata(self, replaced: Extent) -> Int {
  (@players + replaced.players) * memory_per_erratum + @players * (@bars / 2 + 1) * memory_per_span
}

// A STATUS or a LOAD has a copy of every movement, apart from its bars and entries.
fn Extent.for_listing(self) -> Int { memory_per_listing + @players * memory_per_listed_part }

// The larger of an ACK, which logs all the parts at once, and a LOAD or REVISE of the whole score.
// A PART needs no more, since it's kept in the room for the parts.
fn Extent.for_a_request(self) -> Int {
  logged = @text_size + @players * @bars * logged_per_entry
  max(logged, min(@text_size, wire.score_limits.block) * block_room_percent / 100)
}

// The allocator may give a text a quarter more than it needs.
fn rounded_up(size: Int) -> Int { size + size / 4 }
