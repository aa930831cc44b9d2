import ./parts
import ./score { Score }

with Loans = Ledger {}

fn edition_of(name: Word, serial: Int) -> Movement {
  Movement.new(name, serial, Frozen.of(Score { instruments: ["flute"], bars: [] }))
}

test "a movement is on loan until its last loan ends" {
  first = lend(edition_of("adagio", 1))
  second = lend(edition_of("adagio", 1))
  _ = take first
  expect Loans.lent().by_name.keys() == ["adagio"]
  _ = take second
  expect Loans.lent().by_name.is_empty()
}

test "the loan with the parts is the one to share, whichever came first" {
  var done = edition_of("adagio", 1)
  done.finish([Frozen.of(List<parts.Entry>())])
  movements: List<Movement> = [done, edition_of("adagio", 1)]
  _loans = (if each(true, false) { movements } else { movements.reversed() }).map(it => lend(it))
  expect Loans.lent().by_name["adagio"] == done
}

test "a score that has left the catalog is forgotten, but not one that's newer than the outline" {
  _loans = [
    lend(edition_of("adagio", 1)),
    lend(edition_of("scherzo", 2)),
    lend(edition_of("finale", 4)),
  ]
  Loans.forget_departed(3, [
    edition_of("adagio", 3).standing(),
    edition_of("scherzo", 2).standing(),
  ])
  expect Loans.lent().by_name.keys() == ["scherzo", "finale"]
}
