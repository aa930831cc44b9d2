// Loans keep a movement from being in memory twice after the disk has failed.
//
// A connection that looks a movement up shares its score, parts and errata with the catalog, and
// may keep them for as long as its client takes. When the disk refuses a change, the engine undoes
// it by loading the whole catalog again. Left alone, the new catalog would have its own copy of
// everything that connections still have, which a full server has no room for. So:
//
// 1. `catalog.borrow` returns a Loan, and the Ledger lists its movement until the Loan is dropped.
// 2. After each change, `dispatch.catch_up` has the Ledger forget the scores that have left.
// 3. A catalog that's about to be loaded is given what's on loan, as its Lent.
// 4. After each row of its snapshot and each command of its log, it offers that movement to its
//    Lent. `Movement.share_with` then swaps whatever is whole, and equal, for the lent copy.
//
// None of this changes what a movement holds, so a slip here could only cost memory.
import ./movement { Movement, Standing }
import ./score { Word }

// ## Lending

// Keep this in a variable for as long as you use any of the movement's score, parts or errata.
// Taking just the movement from it, as in `borrow(name).movement`, ends the loan at once.
pub unique type Loan { pub readonly movement: Movement, number: Int } cleanup Loans.remove(number)

pub fn lend(take movement: Movement) -> Loan {
  number = Loans.add(movement)
  Loan { movement, number }
}

pub shared port Loans = Ledger { add, remove, forget_departed, lent }
pub data Ledger { movements: Map<Int, Movement> = Map(), loans_made: Int = 0 }

// This takes the movement, since the runtime would want room for all that the caller has before it
// let a copy be made here.
pub fn Ledger.add(edit self, take movement: Movement) -> Int {
  @loans_made += 1
  @movements[@loans_made] = movement
  @loans_made
}

pub fn Ledger.remove(edit self, number: Int) { @movements.swap_remove(number) }

// Forgets the scores that had left the catalog by this version. A new catalog would have no use
// for them, and would keep them after their loans had ended.
pub fn Ledger.forget_departed(edit self, version: Size, catalog: [Standing]) {
  @movements.retain((_, movement) => {
    edition = movement.edition()
    edition.serial > version or catalog.any(standing => standing.edition == edition)
  })
}

// Of two loans of one movement, one that has its parts has all that the other does.
pub fn Ledger.lent(self) -> Lent {
  var by_name = Map<Word, Movement>()
  for _, movement in @movements {
    if movement.is_done() or not by_name.has(movement.name) { by_name[movement.name] = movement }
  }

  Lent { by_name }
}

// ## Loading the catalog again

// What connections had when a catalog began to load.
pub data Lent { by_name: Map<Word, Movement> = Map() }

// For a movement that has just had a row of a snapshot restored.
pub fn Lent.share_restored(self, edit movement: Movement) {
  claim movement == old movement

  if @by_name.get(movement.name) is some(lent) { movement.share_with(lent) }
}

// For the movement that a command has just named, which brought the catalog to this version.
pub fn Lent.share_replayed(
  edit self,
  name: Word,
  edit movements: Map<Word, Movement>,
  version: Size,
) {
  claim movements == old movements

  lent = @by_name.get(name) else return
  if edit movements.get(name) is some(movement) and movement.serial == lent.serial {
    movement.share_with(lent)
  } else if lent.serial <= version {
    @by_name.swap_remove(name)  // That score has come and gone.
  }
}
