fn standing(name: Word, serial: Int = 0, is_done: Bool = false) -> Standing {
  Standing { edition: Edition { name, serial }, is_done }
}

fn queue_of(movements: [Word]) -> Queue {
  var queue = Queue.new()
  queue.follow(movements.map(name => standing(name)))
  queue
}

fn Queue.lease_to(edit self, worker: Str) -> Lease { @grant(worker) else panic("nothing is free") }

test "movements go out oldest first, and one that's given back keeps its place" {
  var queue = queue_of(["allegro", "adagio", "finale"])
  first = queue.lease_to("ann")
  expect first.edition.name == "allegro"
  expect queue.lease_to("bo").edition.name == "adagio"

  queue.release(first)
  expect queue.lease_to("cy").edition.name == "allegro"
  expect queue.lease_to("ann").edition.name == "finale"
  expect queue.grant("di") is none
}

test "a movement can't be revoked while it's being saved" {
  var queue = queue_of(["adagio"])
  lease = queue.lease_to("ann")
  queue.begin_saving(lease)
  expect queue.revoke("adagio") == :saving
  queue.end_saving(lease)
  expect queue.revoke("adagio") == :revoked
  expect queue.revoke("adagio") == :not_held
}

test "an old lease can't free a movement, even if the same worker has taken it again" {
  var queue = queue_of(["adagio"])
  first = queue.lease_to("ann")
  queue.release(first)
  second = queue.lease_to("ann")

  queue.release(first)
  expect queue.honors(second) and not queue.honors(first)
}

test "a hold ends when its score leaves the catalog, and the next score takes its place" {
  var queue = queue_of(["allegro", "adagio", "finale"])
  (first, second) = (queue.lease_to("ann"), queue.lease_to("bo"))
  queue.follow([standing("allegro", serial: 1), standing("adagio"), standing("finale")])
  expect not queue.honors(first) and queue.honors(second)

  third = queue.lease_to("cy")
  expect third.edition == Edition { name: "allegro", serial: 1 }
  queue.retire(first.edition)
  expect queue.honors(third) and queue.holder(first.edition) is none
}

test "a movement that's done stays in the queue only if it's still held" {
  var queue = queue_of(["allegro", "adagio"])
  lease = queue.lease_to("ann")
  queue.follow([standing("allegro", is_done: true), standing("adagio", is_done: true)])
  expect queue.honors(lease) and queue.movements == [lease.edition]
}
