// The unfinished movements, and who holds each. This isn't saved, because a hold ends with its
// connection, and so none outlives the server.
import ./score { Word }

// A worker's right to a movement. Each time that one is taken, it's under a new number.
pub data Lease { movement: Word, worker: Text, number: Int }

pub type Queue {
  pub readonly movements: List<Word> = [],  // oldest first, including those that are held
  leases: Map<Word, Lease> = Map(),
  saving: Set<Lease> = Set(),
  leases_granted: Int = 0,
}
  claim every movement, lease in @leases {
    lease.movement == movement and @movements.has(movement) and lease.number < @leases_granted
  }

  // Until a movement is retired, it stays in the queue, and no later one gets ahead of it.
  claim every method except [retire] { (old @movements).is_prefix_of(@movements) }

  // Only its own worker ends a hold that's being saved. These three methods are called for it.
  claim every method except [end_saving, release, retire] {
    every lease: Lease {
      if (old self).is_saving(lease) { @is_saving(lease) }
    }
  }

  // A lease that has ended is never honored again.
  claim every method {
    @leases_granted >= old @leases_granted and every lease: Lease {
      if lease.number < old @leases_granted and @honors(lease) { (old self).honors(lease) }
    }
  }

pub fn Queue.new() -> Queue {
  claim result.movements.is_empty()

  Queue {}
}

pub fn Queue.honors(self, lease: Lease) -> Bool { @leases.get(lease.movement) == lease }

spec fn Queue.is_saving(self, lease: Lease) -> Bool { @honors(lease) and @saving.has(lease) }

pub fn Queue.holder(self, movement: Word) -> Text? {
  claim (result is none) == not @leases.has(movement)
  claim every lease: Lease {
    if @honors(lease) and lease.movement == movement { result == lease.worker }
  }

  @leases.get(movement)?.worker
}

pub proof fn one_holder_at_a_time(queue: Queue, a: Lease, b: Lease) {
  require queue.honors(a), queue.honors(b), a != b
  claim a.movement != b.movement
}

pub fn Queue.add(edit self, movement: Word) {
  claim identical(self, Queue { ..old self, movements: @movements })
  claim @movements == old @movements + [movement]

  @movements.push(movement)
}

// The oldest movement that nobody holds.
pub fn Queue.next(self) -> Word? {
  @movements.first_where(movement => not @leases.has(movement))
}

pub fn Queue.grant(edit self, worker: Str) -> Lease? {
  // A worker gets a movement whenever one is free, and never one that's held.
  claim (result is none) == every movement in @movements { (old @leases).has(movement) }
  claim if result is some(lease) {
    @honors(lease) and not (old @leases).has(lease.movement) and lease.number == old @leases_granted
  }

  // It's one in the queue, and every older one is held.
  claim if result is some(lease) {
    lease.worker == worker and any place, movement in @movements {
      movement == lease.movement and every older in @movements[..place] { (old @leases).has(older) }
    }
  }

  claim every other: Lease {
    result == other or @honors(other) == (old self).honors(other)
  }

  claim @movements == old @movements and @saving == old @saving

  lease = Lease { movement: try @next(), worker, number: @leases_granted }
  @leases_granted += 1
  @leases[lease.movement] = lease
  lease
}

// Gives a movement back, in its old place in the queue.
pub fn Queue.release(edit self, lease: Lease) {
  // A worker who leaves frees their own movement, and never one that has gone to someone else.
  claim if (old self).honors(lease) { not @leases.has(lease.movement) }
  claim every other: Lease { other == lease or @honors(other) == (old self).honors(other) }
  claim every other: Lease {
    @saving.has(other) == ((old @saving).has(other) and other != lease)
  }

  claim @movements == old @movements

  if @honors(lease) { @leases.swap_remove(lease.movement) }
  @saving.swap_remove(lease)
}

// A movement can't be revoked while its parts are on their way to the disk. Otherwise the
// librarian and the worker could both be told that they had succeeded.
pub fn Queue.begin_saving(edit self, lease: Lease) {
  claim every other: Lease {
    @saving.has(other) == ((old @saving).has(other) or other == lease)
  }

  claim identical(self, Queue { ..old self, saving: @saving })

  @saving.add(lease)
}

pub fn Queue.end_saving(edit self, lease: Lease) {
  claim every other: Lease {
    @saving.has(other) == ((old @saving).has(other) and other != lease)
  }

  claim identical(self, Queue { ..old self, saving: @saving })

  @saving.swap_remove(lease)
}

pub type Revocation = revoked | not_held | saving

// Takes a movement back from whoever holds it.
pub fn Queue.revoke(edit self, movement: Word) -> Revocation {
  claim (result is :revoked)
    == ((old @leases).get(movement) is some(held) and not @saving.has(held))
  claim (result is :not_held) == not (old @leases).has(movement)
  claim every lease: Lease {
    @honors(lease)
      == ((old self).honors(lease) and not (result is :revoked and lease.movement == movement))
  }

  claim @movements == old @movements and @saving == old @saving

  if @saving.has(@leases.get(movement) else return :not_held) { return :saving }
  @leases.swap_remove(movement)
  :revoked
}

// Removes a movement that's done.
pub fn Queue.retire(edit self, movement: Word) {
  claim @movements == (old @movements).filter(other => other != movement)
  claim every lease: Lease {
    @honors(lease) == ((old self).honors(lease) and lease.movement != movement)
  }

  claim @saving == old @saving

  @movements.retain(other => other != movement)
  @leases.swap_remove(movement)
}
