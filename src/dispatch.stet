// Hands the catalog's movements to workers, in the order that the workers asked.
import error
import tasks
import server/listener { Connection }
import server/state_machine
import server/waiters
import ./catalog { Outline }
import ./loans { Loan, Loans }
import ./movement { Edition }
import ./queue { Lease, Queue, Revocation }
import ./score { Score, Word }

// All the workers wait in one line.
const line = "movements"

// Woken when the librarian takes a movement back, or the scores change.
pub const revocations = tasks.Notify.new()

pub shared port Dispatch = Dispatcher {
  follow,
  version,
  grant,
  release,
  revoke,
  begin_saving,
  end_saving,
  retire,
  honors,
  holder,
  answer_waiter,
}

// `followed` is the version of the catalog that the queue was last made from.
pub type Dispatcher { queue: Queue, waiting: waiters.Waiters, followed: Size? = none }

pub fn new() -> Dispatcher {
  Dispatcher { queue: Queue.new(), waiting: waiters.Waiters.new() }
}

pub fn Dispatcher.follow(edit self, outline: Outline) {
  // Several tasks may fetch outlines, and an older one would end the holds on newer scores.
  if @followed is some(version) and outline.version <= version { return }

  @followed = outline.version
  @queue.follow(outline.movements)
  revocations.wake_all()
  @waiting.wake(line, @openings())
}

pub fn Dispatcher.version(self) -> Size? { @followed }

pub fn Dispatcher.grant(edit self, worker: Str) -> Hold? {
  Hold { lease: try @queue.grant(worker) }
}

pub fn Dispatcher.release(edit self, lease: Lease) {
  @queue.release(lease)
  @waiting.wake(line, @openings())
}

pub fn Dispatcher.revoke(edit self, movement: Word) -> Revocation {
  outcome = @queue.revoke(movement)
  revocations.wake_all()
  @waiting.wake(line, @openings())
  outcome
}

pub fn Dispatcher.begin_saving(edit self, lease: Lease) { @queue.begin_saving(lease) }

pub fn Dispatcher.end_saving(edit self, lease: Lease) { @queue.end_saving(lease) }

pub fn Dispatcher.retire(edit self, movement: Edition) { @queue.retire(movement) }

pub fn Dispatcher.honors(self, lease: Lease) -> Bool { @queue.honors(lease) }

pub fn Dispatcher.holder(self, movement: Edition) -> Text? { @queue.holder(movement) }

pub fn Dispatcher.answer_waiter(edit self, query: waiters.Query) -> waiters.Reply {
  openings = @openings()
  @waiting.answer(query, _ => openings)
}

// This is never more than 1, since waiters who are let through together may pass each other.
fn Dispatcher.openings(self) -> Size {
  if @queue.next() is none { 0 } else { 1 }
}

// However a worker's connection ends, its Hold is dropped, and that gives the movement back.
pub unique type Hold { pub readonly lease: Lease } cleanup Dispatch.release(lease)

pub data Assignment { hold: Hold, loan: Loan }

pub fn Assignment.score(self) -> read Score { @loan.movement.score.value }

type Turn = assigned(Assignment) | failed(error.Error)

// Waits behind the workers who asked earlier, until there's a movement for this one.
pub fn wait_for_movement(edit connection: Connection, worker: Str) -> Assignment {
  turn = waiters.wait_in_queue(
    edit connection,
    [line],
    forever,
    waiters.WaitOptions {},
    query => Dispatch.answer_waiter(query),
    _ => take_turn(worker),
  ) else fail listener.EndReason.draining

  match take turn {
    :assigned(assignment) => assignment
    :failed(failure) => fail failure
  }
}

fn take_turn(worker: Str) -> Turn? {
  hold = try Dispatch.grant(worker)
  found = borrow_or_catch_up(hold.lease.edition) catch failure { return :failed(failure) }
  loan = try take found

  // Its last worker may have left without learning that its parts were saved.
  if loan.movement.is_done() {
    Dispatch.retire(loan.movement.edition())
    return none
  }

  :assigned(Assignment { hold, loan })
}

// Returns none if the score has left the catalog since the queue was made.
fn borrow_or_catch_up(edition: Edition) -> Loan? {
  found = catalog.borrow(edition.name)
  if found is some(loan) and loan.movement.edition() == edition { return found }
  catch_up()
  none
}

// Brings the queue and the loans up to date with all that the catalog has saved.
pub fn catch_up() {
  outline = catalog.outline_unless(Dispatch.version()) else return
  Loans.forget_departed(outline.version, outline.movements)
  Dispatch.follow(outline)
}

// Queues the unfinished movements, and then follows each change once it's on disk. The librarian's
// own connection can't be relied on for that, as it may end, or get no clear answer, during a save.
pub fn follow_catalog() {
  while not tasks.is_canceled() {
    state_machine.on_change().watch(watch => {
      catch_up() catch _ {
        _ = tasks.sleep(1s)  // The disk is failing, which the engine has logged.
        return
      }

      _ = watch.wait()
    })
  }
}
