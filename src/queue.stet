// The unfinished movements, and who holds each. This isn't saved, because a hold ends with its
// connection, and so none outlives the server.
import ./score { Word }

// A worker's right to a movement. Each time that one is taken, it's under a new number.
pub data Lease { movement: Word, worker: Text, number: Int }

pub type Queue {
  pub readonly movements: List<Word> = [],  // oldest first, including those that are held
  leases: Map<Word, Lease> = Map(),
  saving: Set<Lease> = Set(),
  leases_granted: Int = 0,
}
  claim every _, lease in @leases { lease.number < @leases_granted }

  // A lease that has ended is never honored again.
  claim every method {
    @leases_granted >= old @leases_granted and every lease: Lease {
      if lease.number < old @leases_granted and @honors(lease) { (old self).honors(lease) }
    }
  }

pub fn Queue.new() -> Queue { Queue {} }

pub fn Queue.honors(self, lease: Lease) -> Bool { @leases.get(lease.movement) == lease }

pub fn Queue.holder(self, movement: Word) -> Text? { @leases.get(movement)?.worker }

pub proof fn one_holder_at_a_time(queue: Queue, a: Lease, b: Lease) {
  require queue.honors(a), queue.honors(b), a != b
  claim a.movement != b.movement
}

pub fn Queue.add(edit self, movement: Word) { @movements.push(movement) }

// The oldest movement that nobody holds.
pub fn Queue.next(self) -> Word? {
  @movements.first_where(movement => not @leases.has(movement))
}

pub fn Queue.grant(edit self, worker: Str) -> Lease? {
  // A worker gets a movement whenever one is free, and never one that's held.
  claim (result is none) == every movement in @movements { (old @leases).has(movement) }
  claim if result is some(lease) {
    @honors(lease) and not (old @leases).has(lease.movement) and lease.number == old @leases_granted
  }

  claim every other: Lease {
    result == other or @honors(other) == (old self).honors(other)
  }

  claim @movements == old @movements

  lease = Lease { movement: try @next(), worker, number: @leases_granted }
  @leases_granted += 1
  @leases[lease.movement] = lease
  lease
}

// Gives a movement back, in its old place in the queue.
pub fn Queue.release(edit self, lease: Lease) {
  // A worker who leaves frees their own movement, and never one that has gone to someone else.
  claim if (old self).honors(lease) { not @leases.has(lease.movement) }
  claim every other: Lease { other == lease or @honors(other) == (old self).honors(other) }
  claim @movements == old @movements

  if @honors(lease) { @leases.swap_remove(lease.movement) }
  @saving.swap_remove(lease)
}

// A movement can't be revoked while its parts are on their way to the disk. Otherwise the
// librarian and the worker could both be told that they had succeeded.
pub fn Queue.begin_saving(edit self, lease: Lease) { @saving.add(lease) }

pub fn Queue.end_saving(edit self, lease: Lease) { @saving.swap_remove(lease) }

pub type Revocation = revoked | not_held | saving

// Takes a movement back from whoever holds it.
pub fn Queue.revoke(edit self, movement: Word) -> Revocation {
  claim (result is :revoked)
    == ((old @leases).get(movement) is some(held) and not @saving.has(held))
  claim every lease: Lease {
    @honors(lease)
      == ((old self).honors(lease) and not (result is :revoked and lease.movement == movement))
  }

  claim @movements == old @movements

  if @saving.has(@leases.get(movement) else return :not_held) { return :saving }
  @leases.swap_remove(movement)
  :revoked
}

// Removes a movement that's done.
pub fn Queue.retire(edit self, movement: Word) {
  claim @movements == (old @movements).filter(other => other != movement)
  claim every lease: Lease {
    @honors(lease) == ((old self).honors(lease) and lease.movement != movement)
  }

  @movements.retain(other => other != movement)
  @leases.swap_remove(movement)
}
