// The movements that connections have from the catalog, and may keep while they wait.
//
// When the disk refuses a change, the engine undoes it by loading the whole catalog again. The new
// one has to share these, or each would be in memory twice for as long as its connection kept it.
import ./movement { Movement, Standing }
import ./score { Word }

pub shared port Loans = Ledger { add, remove, follow, by_name }
pub data Ledger { lent: Map<Int, Movement> = Map(), loans_made: Int = 0 }

// This takes the movement, since the runtime would want room for all that the caller has before it
// let a copy be made here.
pub fn Ledger.add(edit self, take movement: Movement) -> Int {
  @loans_made += 1
  @lent[@loans_made] = movement
  @loans_made
}

pub fn Ledger.remove(edit self, number: Int) { @lent.swap_remove(number) }

// Forgets the scores that had left the catalog by this version. A new catalog would have no use
// for them, and would keep them after their loans had ended.
pub fn Ledger.follow(edit self, version: Size, catalog: [Standing]) {
  @lent.retain((_, movement) => {
    edition = movement.edition()
    edition.serial > version or catalog.any(standing => standing.edition == edition)
  })
}

// Of two loans of one movement, one that has its parts has all that the other does.
pub fn Ledger.by_name(self) -> Map<Word, Movement> {
  var movements = Map<Word, Movement>()
  for _, movement in @lent {
    if movement.is_done() or not movements.has(movement.name) {
      movements[movement.name] = movement
    }
  }

  movements
}

// Keep this for as long as you use any of the movement's score, parts or errata.
pub unique type Loan { pub readonly movement: Movement, number: Int } cleanup Loans.remove(number)

pub fn lend(take movement: Movement) -> Loan {
  number = Loans.add(movement)
  Loan { movement, number }
}
