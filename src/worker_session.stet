// A worker's commands, and what the server remembers about its connection.
import server/listener { Connection }
import ./catalog
import ./dispatch { Assignment, Dispatch }
import ./incoming
import ./movement { Part }
import ./notation
import ./parts { is_part }
import ./refusal { Refusal }
import ./wire { Reply }

// The parts stay here until the worker acknowledges, so one who leaves has saved none of them.
data Job { assignment: Assignment, parts: Map<Text, Part> = Map() }

// The librarian can take a movement back at any time, so each command has to ask.
fn Job.is_held(self) -> Bool { Dispatch.honors(@assignment.hold.lease) }

// `has_lost_job` is true from when a job that was taken back is freed, until the next TAKE.
pub type Session { worker: Text, job: Job? = none, has_lost_job: Bool = false }

pub fn Session.new(worker: Str) -> Session { Session { worker } }

// Waits for the worker's next request, and frees its score and parts if it loses them first. A hung
// worker may stay connected for ever, and others need that memory.
pub fn Session.free_job_if_lost(edit self, edit connection: Connection) {
  claim identical(self, old self) or last Dispatch.honors returned false

  job = @job else return
  _ = connection.wait_for_input_or(dispatch.revocations, forever, () => not job.is_held())
  if not job.is_held() {
    @job = none
    @has_lost_job = true
  }
}

fn Session.why_no_job(self) -> Refusal {
  if @has_lost_job { :requeued } else { :not_held }
}

pub fn Session.respond(edit self, edit connection: Connection, request: [Text]) {
  // A refused request leaves the worker with its movement, and the parts that it has sent.
  claim if fails Refusal(_) { identical(self, old self) }

  match request {
    ["TAKE"] => @take_movement(edit connection)
    ["PART", instrument] => @receive_part(edit connection, instrument)
    ["ACK"] => @acknowledge(edit connection)
    else => fail Refusal.unknown
  }
}

fn Session.take_movement(edit self, edit connection: Connection) {
  if @job is some(job) and job.is_held() { fail Refusal.holding }
  @job = none
  @has_lost_job = false

  assignment = dispatch.wait_for_movement(edit connection, @worker)
  score = assignment.score()
  var reply = Reply.new()
  name = assignment.hold.lease.edition.name
  reply.add(edit connection, "OK {name} {score.instruments.join(" ")}\n")
  for bar in score.bars { reply.add(edit connection, "{notation.write_bar(bar)}\n") }
  reply.add(edit connection, "END\n")
  reply.end(edit connection)
  @job = Job { assignment }
}

fn Session.receive_part(edit self, edit connection: Connection, instrument: Str) {
  // A part is kept only if it's right, and it leaves the other instruments' parts alone.
  claim if succeeds {
    old @job is some(was)
      and @job is some(job)
      and job.assignment.score().player(instrument) is some(player)
      and job.parts.get(instrument) is some(part)
      and is_part(part.value, job.assignment.score(), player)
      and identical(job.assignment, was.assignment)
      and every other: Text {
        other == instrument or job.parts.get(other) == was.parts.get(other)
      }
  }

  // Nothing is refused until the block has ended, and the movement may be taken back meanwhile.
  edit job = @job else {
    incoming.skip_part(edit connection)
    fail @why_no_job()
  }

  score = job.assignment.score()
  player = score.player(instrument) else {
    incoming.skip_part(edit connection)
    fail if job.is_held() { Refusal.no_instrument } else { Refusal.requeued }
  }

  block = incoming.read_part(edit connection, score, player)
  if not job.is_held() { fail Refusal.requeued }

  // This is the check that's proved, and it has to stay. The block compared its entries with the
  // score only to know how many to keep, and it accepts a part that's wrong or too short.
  part = block.into_entries()
  movement.check_part(part, score, player)
  job.parts[instrument] = Frozen.of(part)
  connection.send("OK\n")
}

// If the parts can't be saved, the worker still holds the movement, and may acknowledge again.
fn Session.acknowledge(edit self, edit connection: Connection) {
  // Only a movement's holder saves its parts, and it can't be requeued until that save has ended.
  claim before catalog.finish(edition, _) {
    last Dispatch.honors(lease) returned true
      and lease.edition == edition
      and Dispatch.begin_saving(lease) called
      and Dispatch.end_saving never called
  }

  claim after catalog.finish(_, _) failed _ { Dispatch.end_saving called }

  // It leaves the queue, and the worker is told OK, only once the parts are saved.
  claim before Dispatch.retire(edition) { catalog.finish(edition, _) returned _ }
  claim before Connection.send(_, _) { catalog.finish returned _ }
  claim if succeeds { Dispatch.retire called and @job is none }

  job = @job else fail @why_no_job()
  if not job.is_held() { fail Refusal.requeued }

  var parts = List<Part>()
  for instrument in job.assignment.score().instruments {
    parts.push(
      job.parts.get(instrument) else fail Refusal.incomplete("{instrument} has no part yet")
    )
  }

  // Nothing has waited since the check above, so the movement is still this worker's.
  lease = job.assignment.hold.lease
  Dispatch.begin_saving(lease)
  catalog.finish(lease.edition, parts) catch failure {
    Dispatch.end_saving(lease)

    // The worker may TAKE as soon as it's told, so its hold has to have ended by then.
    if failure is Refusal(:requeued) { dispatch.catch_up() }
    fail failure
  }

  Dispatch.retire(lease.edition)
  @job = none
  connection.send("OK\n")
}
