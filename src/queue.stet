// The unfinished movements, and who holds each. This isn't saved, because a hold ends with its
// connection, and so none outlives the server.
import ./movement { Edition, Standing }
import ./score { Word }

// A worker's right to one score of a movement. Each time that one is taken, it's under a new
// number.
pub data Lease { edition: Edition, worker: Text, number: Int }

pub type Queue {
  pub readonly movements: List<Edition> = [],  // oldest first, including those that are held
  leases: Map<Word, Lease> = Map(),
  saving: Set<Lease> = Set(),
  leases_granted: Int = 0,
}
  claim every name, lease in @leases {
    lease.edition.name == name and @movements.has(lease.edition) and lease.number < @leases_granted
  }

  // Until a movement is retired, only the catalog decides whether it's in the queue, and where.
  claim every method except [follow, retire] { @movements == old @movements }

  // Only its own worker ends a hold that's being saved, unless its score has left the catalog. The
  // first three methods are called for that worker.
  claim every method except [end_saving, release, retire, follow] {
    every lease: Lease {
      if (old self).is_saving(lease) { @is_saving(lease) }
    }
  }

  // A lease that has ended is never honored again.
  claim every method {
    @leases_granted >= old @leases_granted and every lease: Lease {
      if lease.number < old @leases_granted and @honors(lease) { (old self).honors(lease) }
    }
  }

pub fn Queue.new() -> Queue {
  claim result.movements.is_empty()

  Queue {}
}

pub fn Queue.honors(self, lease: Lease) -> Bool { @leases.get(lease.edition.name) == lease }

spec fn Queue.is_saving(self, lease: Lease) -> Bool { @honors(lease) and @saving.has(lease) }

fn Queue.lease_of(self, movement: Edition) -> read Lease? {
  lease = try @leases.get(movement.name)
  if lease.edition == movement { lease } else { none }
}

pub fn Queue.holder(self, movement: Edition) -> Text? {
  claim (result is none) == (@leases.get(movement.name)?.edition != movement)
  claim every lease: Lease {
    if @honors(lease) and lease.edition == movement { result == lease.worker }
  }

  @lease_of(movement)?.worker
}

pub proof fn one_holder_at_a_time(queue: Queue, a: Lease, b: Lease) {
  require queue.honors(a), queue.honors(b), a != b
  claim a.edition.name != b.edition.name
}

// Queues the catalog's unfinished movements in its order, and ends each hold on a score that it no
// longer has. One that's done stays for as long as it's held, so that its worker can repeat an ACK.
pub fn Queue.follow(edit self, catalog: [Standing]) {
  claim @movements
    == catalog
      .filter(it => not it.is_done or (old self).lease_of(it.edition) is not none)
      .map(it => it.edition)
  claim every lease: Lease {
    @honors(lease) == ((old self).honors(lease) and catalog.any(it => it.edition == lease.edition))
  }

  claim @saving == old @saving

  var movements = List<Edition>(), leases = Map<Word, Lease>()
  for standing in catalog {
    held = @lease_of(standing.edition)
    if held is some(lease) { leases[standing.edition.name] = lease }
    if held is not none or not standing.is_done { movements.push(standing.edition) }
  }

  @movements = movements
  @leases = leases
}

// The oldest movement that nobody holds.
pub fn Queue.next(self) -> Edition? {
  @movements.first_where(movement => not @leases.has(movement.name))
}

pub fn Queue.grant(edit self, worker: Str) -> Lease? {
  // A worker gets a movement whenever one is free, and never one that's held.
  claim (result is none) == every movement in @movements { (old @leases).has(movement.name) }
  claim if result is some(lease) {
    @honors(lease)
      and not (old @leases).has(lease.edition.name)
      and lease.number == old @leases_granted
  }

  // It's one in the queue, and every older one is held.
  claim if result is some(lease) {
    lease.worker == worker and any place, movement in @movements {
      movement == lease.edition
        and every older in @movements[..place] { (old @leases).has(older.name) }
    }
  }

  claim every other: Lease {
    result == other or @honors(other) == (old self).honors(other)
  }

  claim @movements == old @movements and @saving == old @saving

  lease = Lease { edition: try @next(), worker, number: @leases_granted }
  @leases_granted += 1
  @leases[lease.edition.name] = lease
  lease
}

// Gives a movement back, in its old place in the queue.
pub fn Queue.release(edit self, lease: Lease) {
  // A worker who leaves frees their own movement, and never one that has gone to someone else.
  claim if (old self).honors(lease) { not @leases.has(lease.edition.name) }
  claim every other: Lease { other == lease or @honors(other) == (old self).honors(other) }
  claim every other: Lease {
    @saving.has(other) == ((old @saving).has(other) and other != lease)
  }

  claim @movements == old @movements

  if @honors(lease) { @leases.swap_remove(lease.edition.name) }
  @saving.swap_remove(lease)
}

// A movement can't be revoked while its parts are on their way to the disk. Otherwise the
// librarian and the worker could both be told that they had succeeded.
pub fn Queue.begin_saving(edit self, lease: Lease) {
  claim every other: Lease {
    @saving.has(other) == ((old @saving).has(other) or other == lease)
  }

  claim identical(self, Queue { ..old self, saving: @saving })

  @saving.add(lease)
}

pub fn Queue.end_saving(edit self, lease: Lease) {
  claim every other: Lease {
    @saving.has(other) == ((old @saving).has(other) and other != lease)
  }

  claim identical(self, Queue { ..old self, saving: @saving })

  @saving.swap_remove(lease)
}

pub type Revocation = revoked | not_held | saving

// Takes a movement back from whoever holds it.
pub fn Queue.revoke(edit self, movement: Word) -> Revocation {
  claim (result is :revoked)
    == ((old @leases).get(movement) is some(held) and not @saving.has(held))
  claim (result is :not_held) == not (old @leases).has(movement)
  claim every lease: Lease {
    @honors(lease)
      == ((old self).honors(lease) and not (result is :revoked and lease.edition.name == movement))
  }

  claim @movements == old @movements and @saving == old @saving

  if @saving.has(@leases.get(movement) else return :not_held) { return :saving }
  @leases.swap_remove(movement)
  :revoked
}

// Removes a movement that's done.
pub fn Queue.retire(edit self, movement: Edition) {
  claim @movements == (old @movements).filter(other => other != movement)
  claim every lease: Lease {
    @honors(lease) == ((old self).honors(lease) and lease.edition != movement)
  }

  claim @saving == old @saving

  if @lease_of(movement) is not none { @leases.swap_remove(movement.name) }
  @movements.retain(other => other != movement)
}
