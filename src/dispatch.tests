import sim
import ./movement { Standing }

// Who has been given a movement and hasn't left or been requeued. It's kept apart from the
// dispatcher's own record, which could only ever show one holder.
shared port Holders = HolderList { add, remove, remove_holder_of, are_distinct }

type HolderList { leases: List<Lease> = [] }

fn HolderList.add(edit self, lease: Lease) { @leases.push(lease) }

fn HolderList.remove(edit self, lease: Lease) { @leases.retain(other => other != lease) }

fn HolderList.remove_holder_of(edit self, movement: Word) {
  @leases.retain(lease => lease.edition.name != movement)
}

fn HolderList.are_distinct(self) -> Bool {
  Set.of(@leases.map(lease => lease.edition.name)).size == @leases.size
}

fn hold_for_a_while(worker: Str) {
  hold = Dispatch.grant(worker) else return
  Holders.add(hold.lease)
  _ = tasks.sleep(10ms * Sim.below(4))
  Holders.remove(hold.lease)
}

fn requeue_soon(movement: Word) {
  _ = tasks.sleep(10ms * Sim.below(3))
  if Dispatch.revoke(movement) is :revoked { Holders.remove_holder_of(movement) }
}

// In this outline, every score came in at the last version.
fn outline_of(names: [Word], version: Size) -> Outline {
  movements =
    names.map(name => Standing { edition: Edition { name, serial: version }, is_done: false })
  Outline { version, movements }
}

test "an outline that arrives late doesn't undo a newer one" with Dispatch = new() {
  Dispatch.follow(outline_of(["adagio"], 2))
  hold = Dispatch.grant("ann") else panic("the adagio is free")
  Dispatch.follow(outline_of(["adagio", "finale"], 1))
  expect Dispatch.honors(hold.lease) and Dispatch.grant("bo") is none
}

test "no movement is held twice while workers come, go and are requeued"
    with Dispatch = new(), Holders = HolderList {} {
  movements: List<Word> = ["adagio", "finale"]
  Dispatch.follow(outline_of(movements, 1))

  always(
    () => Holders.are_distinct(),
    () => simulate(only: [], () => {
      _ = tasks.all(
        () => tasks.map(["ann", "bo", "cy"], worker => {
          for _ in 0..3 { hold_for_a_while(worker) }
        }),
        () => {
          for movement in movements + movements { requeue_soon(movement) }
        },
      )
    }),
  )

  // Every worker has left, so every movement is free again.
  expect movements.all(name => Dispatch.holder(Edition { name, serial: 1 }) is none)
}
