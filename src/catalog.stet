// The movements that have been loaded, which is all that's kept through a restart.
// server/state_machine runs the commands one at a time, and answers once they're on disk.
import bytes { Bytes }
import error
import server/state_machine
import ./loans { Lent, Loan, Loans }
import ./movement { Contents, Edition, Movement, Part, Piece, Standing, are_parts_of }
import ./refusal { Refusal }
import ./room
import ./score { Score, Word }

// The movements are in the order that they were loaded. `version` rises whenever the scores change,
// and is the serial number of the score that came in then. loans.stet explains `lent`.
pub type Catalog { movements: Map<Word, Movement> = Map(), version: Size = 0, lent: Lent = Lent {} }
  claim every name, movement in @movements { movement.name == name and movement.serial <= @version }

  // A serial number is never used again. While a movement keeps its number, it keeps its score and
  // its errata, and if it's done it stays done.
  claim every method except [restore] {
    @version >= old @version and every name, now in @movements {
      now.serial > old @version
        or ((old @movements).get(name) is some(was)
          and now.serial == was.serial
          and now.score == was.score
          and now.history == was.history
          and if was.is_done() { now.is_done() })
    }
  }

// The version comes first, and each movement is followed by its pieces. A row mustn't be a whole
// movement: the engine reads a snapshot back to check it, and the server ends if there's no memory
// for a row. A snapshot from before scores could be replaced has no version or serial numbers, so
// they're all 0.
pub type SnapshotRow = version(Size) | movement(name: Word, instruments: List<Word>) | piece(Piece)
pub SnapshotRow is Bytes

pub Catalog is state_machine.InRows {
  Row = SnapshotRow

  fn each_row(self, save: fn(take SnapshotRow)) { _ = @save_rows(save) }

  fn restore(edit self, row: SnapshotRow) {
    claim if can_restore((old self).contents(), row) {
      @contents() == with_row((old self).contents(), row)
    }

    match row {
      :version(version) => {
        if not @movements.is_empty() { panic("the version is a snapshot's first row") }
        @version = version
      }
      :movement(name, instruments) => {
        if not @movements.is_empty() {
          edit previous = @movements.value_at(@movements.size - 1)
          previous.trim_last_list()  // This copies a list that was shared.
          @lent.share_restored(edit previous)
        }

        @movements[name] = Movement.new(name, 0, Frozen.of(Score { instruments, bars: [] }))
      }
      :piece(piece) => {
        if piece is :serial(serial) and serial > @version {
          panic("a score is newer than its catalog")
        }

        edit movement = @movements.value_at(@movements.size - 1)
        movement.restore(piece)
        @lent.share_restored(edit movement)
      }
    }
  }
}

// `serial` says which score the parts were made from. It's none only in a log from before scores
// could be replaced.
pub type Command =
  | load(name: Word, score: Frozen<Score>)
  | finish(name: Word, parts: List<Part>, serial: Int?)
  | revise(name: Word, score: Frozen<Score>)
  | remove(name: Word)

fn Command.name(self) -> Word {
  match self {
    :load(name, _) | :finish(name, _, _) | :revise(name, _) | :remove(name) => name
  }
}

// A command as the log has it.
pub type LoggedCommand =
  | load(name: Word, score: Frozen<Score>)
  | finish(name: Word, parts: List<Part>)
  | finish_edition(name: Word, parts: List<Part>, serial: Int)
  | revise(name: Word, score: Frozen<Score>)
  | remove(name: Word)

pub LoggedCommand is Bytes

// A list that's read from bytes has room for up to twice as many items. The catalog keeps these
// lists, so they're trimmed, or one that fitted in memory before a crash might not fit after it.
pub Command is StandIn {
  As = LoggedCommand

  fn stand_in(self) -> LoggedCommand {
    match self {
      :load(name, score) => :load(name, score)
      :finish(name, parts, none) => :finish(name, parts)
      :finish(name, parts, some(serial)) => :finish_edition(name, parts, serial)
      :revise(name, score) => :revise(name, score)
      :remove(name) => :remove(name)
    }
  }

  fn from_stand_in(take value: LoggedCommand) -> Command? {
    claim result is some(command) and command.stand_in() == value

    match take value {
      :load(name, score) => :load(name, Frozen.of(copy score.value))  // A copy has no spare room.
      :finish(name, parts) => :finish(name, trimmed(parts), none)
      :finish_edition(name, parts, serial) => :finish(name, trimmed(parts), serial)
      :revise(name, score) => :revise(name, Frozen.of(copy score.value))
      :remove(name) => :remove(name)
    }
  }
}

fn trimmed(take parts: List<Part>) -> List<Part> {
  claim result == old parts

  for edit part in parts { part.edit_value(entries => entries.shrink_to_fit()) }
  parts.shrink_to_fit()
  parts
}

// Every movement, in order, as it stood at one version of the catalog.
pub data Outline { version: Size, movements: List<Standing> }

pub type Query = all | named(Word) | outline_unless(version: Size?)
pub type Found = movements(List<Movement>) | outline(Outline?)

// `revision` is given only for a REVISE.
pub data Saved { revision: Int? = none }

pub shared port Engine = state_machine.Machine<Catalog, Command, Query, Saved, Refusal, Found>

// Opens the catalog in `folder`, and keeps it open while `serve` runs.
pub fn run(folder: Path, serve: concurrent fn() fails error.Error) {
  state_machine.run(
    Engine,
    folder,
    () => Catalog { lent: Loans.lent() },
    state_machine.Config<Command> { may_grow: brings_a_score },
    execute: (catalog, command) => {
      saved = catalog.execute(command)
      catalog.share_if_lent(command.name())
      saved
    },
    look_up: (catalog, query) => catalog.look_up(query),
    serve: serve,
  )
}

// The engine refuses these when memory is short, and no others, so a full server can be emptied.
fn brings_a_score(command: Command) -> Bool {
  match command {
    :load(_, _) | :revise(_, _) => true
    :finish(_, _, _) | :remove(_) => false
  }
}

pub fn load(name: Word, take score: Score) {
  _ = state_machine.execute(Engine, :load(name, Frozen.of(score)))
}

pub fn finish(edition: Edition, take parts: List<Part>) {
  // The catalog is always told which score the parts came from.
  claim before state_machine.execute<Catalog, Command, Query, Saved>(_, command) {
    command is :finish(name, _, some(serial)) and name == edition.name and serial == edition.serial
  }

  room.check_room_for_parts()
  _ = state_machine.execute(Engine, :finish(edition.name, parts, edition.serial))
}

// Returns the movement's revision number.
pub fn revise(name: Word, take score: Score) -> Int {
  saved = state_machine.execute(Engine, :revise(name, Frozen.of(score)))
  saved.revision else panic("it asked for a revision")
}

pub fn remove(name: Word) { _ = state_machine.execute(Engine, :remove(name)) }

// Returns the movements in the order that they were loaded. They aren't on loan, so drop them
// before you wait for anything.
pub fn all() -> List<Movement> { select(:all) }

// Returns none if there's no such movement, and fails if the catalog is failing.
pub fn borrow(name: Word) -> Loan? { loans.lend(try select(:named(name)).first()) }

fn select(query: Query) -> List<Movement> {
  :movements(found) = state_machine.look_up(Engine, query) else panic("it asked for movements")
  found
}

// Takes a snapshot, and returns once the engine has no more use for the memory that one borrows.
pub fn finish_snapshot() { _ = state_machine.snapshot_now(Engine) }

// Returns none if the catalog is still at that version.
pub fn outline_unless(version: Size?) -> Outline? {
  :outline(found) =
    state_machine.look_up(Engine, :outline_unless(version)) else panic("it asked for an outline")
  found
}

fn Catalog.execute(edit self, command: Command) -> Saved {
  claim if fails { identical(self, old self) }
  claim match command {
    :load(name, score) => succeeds == not (old @movements).has(name)
      and if succeeds {
        @movements.get(name) is some(loaded)
          and loaded.score == score
          and not loaded.is_done()
          and loaded.revision() == 1
      }
    :finish(name, sent, serial) => succeeds
        == ((old @movements).get(name) is some(was)
          and (serial is none or serial == was.serial)
          and are_parts_of(sent, was.score.value))
      and if succeeds { @movements.get(name) is some(done) and done.parts == sent }
    :revise(name, score) => succeeds == (old @movements).has(name)
      and if succeeds {
        (old @movements).get(name) is some(was)
          and @movements.get(name) is some(now)
          and result.revision == now.revision()
          and if was.score == score {
            identical(self, old self)
          } else {
            now.score == score and not now.is_done() and now.is_revision_of(was)
          }
      }
    :remove(name) => succeeds == (old @movements).has(name) and not @movements.has(name)
  }

  spec named = match command {
    :load(name, _) | :finish(name, _, _) | :revise(name, _) | :remove(name) => name
  }

  // The version moves on whenever the queue has to, and a new score takes it as its serial number.
  claim if succeeds and command is not :finish(_, _, _) {
    identical(self, old self)
      or (@version > old @version
        and if @movements.get(named) is some(now) { now.serial == @version })
  }

  // No command changes a movement's place, and a new one goes to the back.
  claim @movements.keys() == match command {
    :load(name, _) if succeeds => (old @movements).keys() + [name]
    :remove(name) => (old @movements).keys().filter(other => other != name)
    else => (old @movements).keys()
  }

  claim every other: Word {
    other == named or @movements.get(other) == (old @movements).get(other)
  }

  match command {
    :load(name, score) => {
      if @movements.has(name) { fail Refusal.exists }
      @version += 1
      @movements[name] = Movement.new(name, @version, score)
    }
    :finish(name, parts, serial) => {
      edit movement = @movements.get(name) else fail Refusal.requeued
      if serial is not none and serial != movement.serial { fail Refusal.requeued }
      movement.finish(parts)
    }
    :revise(name, score) => {
      edit movement = @movements.get(name) else fail Refusal.missing
      if movement.score != score {
        @version += 1
        movement.revise(@version, score)
      }

      return Saved { revision: movement.revision() }
    }
    :remove(name) => {
      if not @movements.has(name) { fail Refusal.missing }
      @version += 1
      @movements.retain((other, _) => other != name)

      // A Map keeps its room as it empties. A full server may have no room to copy a large one.
      if @movements.size < 1_000 { @movements.shrink_to_fit() }
    }
  }

  Saved {}
}

// Call this after each command, since the engine doesn't say which ones it's replaying.
fn Catalog.share_if_lent(edit self, name: Word) {
  claim @movements == old @movements and @version == old @version

  @lent.share_replayed(name, edit @movements, @version)
}

fn Catalog.look_up(self, query: Query) -> Found {
  claim match query {
    :all => result is :movements(found) and found == @movements.values()
    :named(name) => result is :movements(found)
      and found == @movements.values().filter(movement => movement.name == name)
    :outline_unless(seen) => result is :outline(found)
      and (found is none) == (seen == @version)
      and if found is some(outline) {
        outline.version == @version
          and outline.movements == @movements.values().map(movement => movement.standing())
      }
  }

  match query {
    :all => :movements(@movements.values())
    :named(name) => :movements(if @movements.get(name) is some(movement) { [movement] } else { [] })
    :outline_unless(seen) if seen == @version => :outline(none)
    :outline_unless(_) => {
      movements = @movements.map((_, movement) => movement.standing())
      :outline(Outline { version: @version, movements })
    }
  }
}

// ## Snapshots

spec fn Catalog.contents(self) -> [Contents] { @movements.values().map(each => each.contents()) }

spec fn can_restore(restored: [Contents], row: SnapshotRow) -> Bool {
  match row {
    :version(_) => restored.is_empty()
    :movement(name, _) => every other in restored { other.name != name }
    :piece(piece) => restored.last() is some(last) and last.can_take(piece)
  }
}

spec fn with_row(restored: [Contents], row: SnapshotRow) -> [Contents] {
  match row {
    :version(_) => restored
    :movement(name, instruments) =>
      restored + [Contents { name, serial: 0, history: [], instruments, bars: [], parts: none }]
    :piece(piece) => {
      last = restored.last() else return restored
      restored[..restored.size - 1] + [last.with_piece(piece)]
    }
  }
}

// Every row goes through here, so that proofs can follow what `restore` will make of the rows.
fn save_row(
  take row: SnapshotRow,
  save: fn(take SnapshotRow),
  edit restored: ProofOnly<List<Contents>>,
) {
  proved require can_restore(restored, row)
  claim restored == with_row(old restored, row)

  restored = proof_only(with_row(restored, row))
  save(row)
}

// Returns what restoring the rows gives, which is the catalog as it is now. The claim leaves out a
// done movement with no instruments, which has no row to show that it's done. LOAD refuses those.
fn Catalog.save_rows(self, save: fn(take SnapshotRow)) -> ProofOnly<List<Contents>> {
  claim if every _, each in @movements { each.parts is not some([]) } { result == @contents() }

  var restored: ProofOnly<List<Contents>> = proof_only([])
  save_row(:version(@version), save, edit restored)
  for i in 0..@movements.size {
    invariant restored.size == i
    invariant every j in 0..i { restored[j].name == @movements.values()[j].name }

    // Each movement that has been saved so far comes back whole.
    invariant every j in 0..i {
      @movements.values()[j].parts is some([]) or restored[j] == @movements.values()[j].contents()
    }

    save_movement(@movements.value_at(i), save, edit restored)
  }

  restored
}

fn save_movement(
  movement: Movement,
  save: fn(take SnapshotRow),
  edit restored: ProofOnly<List<Contents>>,
) {
  proved require every other in restored { other.name != movement.name }
  spec whole = movement.contents()
  claim restored
    == old restored
      + [Contents { ..whole, parts: if whole.parts is some([]) { none } else { whole.parts } }]

  save_row(:movement(movement.name, movement.score.instruments), save, edit restored)
  save_row(:piece(:serial(movement.serial)), save, edit restored)
  for at, changes in movement.history.value {
    invariant restored
      == old restored + [Contents { ..whole, history: whole.history[..at], bars: [], parts: none }]

    save_row(:piece(:errata(changes.value)), save, edit restored)
  }

  for at, bar in movement.score.bars {
    invariant restored == old restored + [Contents { ..whole, bars: whole.bars[..at], parts: none }]

    save_row(:piece(:bar(bar)), save, edit restored)
  }

  finished = movement.parts else return
  spec all_parts = whole.parts else []
  for player, part in finished {
    invariant restored
      == old restored
        + [Contents { ..whole, parts: if player == 0 { none } else { all_parts[..player] } }]

    save_row(:piece(:part), save, edit restored)
    for at, entry in part.value {
      invariant restored
        == old restored + [Contents { ..whole, parts: all_parts[..player] + [part.value[..at]] }]

      save_row(:piece(:entry(entry)), save, edit restored)
    }
  }
}
