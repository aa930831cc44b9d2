fn queue_of(movements: [Word]) -> Queue { Queue { movements: copy movements } }

fn Queue.lease_to(edit self, worker: Str) -> Lease { @grant(worker) else panic("nothing is free") }

test "movements go out oldest first, and one that's given back keeps its place" {
  var queue = queue_of(["allegro", "adagio", "finale"])
  first = queue.lease_to("ann")
  expect first.movement == "allegro"
  expect queue.lease_to("bo").movement == "adagio"

  queue.release(first)
  expect queue.lease_to("cy").movement == "allegro"
  expect queue.lease_to("ann").movement == "finale"
  expect queue.grant("di") is none
}

test "a movement can't be revoked while it's being saved" {
  var queue = queue_of(["adagio"])
  lease = queue.lease_to("ann")
  queue.begin_saving(lease)
  expect queue.revoke("adagio") == :saving
  queue.end_saving(lease)
  expect queue.revoke("adagio") == :revoked
  expect queue.revoke("adagio") == :not_held
}

test "an old lease can't free a movement, even if the same worker has taken it again" {
  var queue = queue_of(["adagio"])
  first = queue.lease_to("ann")
  queue.release(first)
  second = queue.lease_to("ann")

  queue.release(first)
  expect queue.honors(second) and not queue.honors(first)
}
