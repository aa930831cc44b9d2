// Drawn runs of the whole server, compared with a plain model.
import server/scenarios { close, power_loss, send_sigterm, start }
import /src/main {
  all_new_parts, all_parts, ask, ask_for_block, bars, finish, flute_part, handout, horn_part, load,
  missing, new_bars, new_handout, new_horn_part, not_done, receive, revise, send, sign_in_worker,
  status, with_server,
}

with scenarios

type Worker = ann | bo | cy
type Title = scherzo | adagio

// `finish` sends both parts and an ACK, which single steps would seldom do in order.
type Action =
  | load(Title)
  | ask_for_work(Worker)
  | send_part(Worker, is_flute: Bool, is_right: Bool)
  | acknowledge(Worker)
  | finish(Worker)
  | leave(Worker)
  | requeue(Title)
  | revise(Title, is_corrected: Bool)
  | remove(Title)
  | restart(is_clean: Bool)

type Actions = List<Action> where it.size <= 24

// A movement that's corrected has `new_bars`.
data ModelMovement {
  title: Title,
  holder: Worker? = none,
  is_done: Bool = false,
  is_corrected: Bool = false,
  revision: Int = 1,
}

data ModelWorker { was_requeued: Bool = false, has_flute: Bool = false, has_horn: Bool = false }

data Model {
  movements: List<ModelMovement> = [],
  workers: [ModelWorker; 3] = [ModelWorker {}; 3],
  line: List<Worker> = [],
}

fn Model.holds(self, worker: Worker) -> Bool { @movements.any(it => it.holder == worker) }

fn Model.forget(edit self, worker: Worker) {
  for edit movement in @movements {
    if movement.holder == worker { movement.holder = none }
  }

  @workers[Int(worker)] = ModelWorker {}
  @line.retain(other => other != worker)
}

fn Model.take_back(edit self, holder: Worker?) {
  worker = holder else return
  @forget(worker)
  @workers[Int(worker)].was_requeued = true
}

// The reply to a PART or an ACK, if the worker has no right to send one.
fn Model.refusal(self, worker: Worker) -> Text? {
  if @holds(worker) { return none }
  if @workers[Int(worker)].was_requeued { "ERR requeued" } else { "ERR not_held" }
}

// Takes the action on the server and in the model, and compares their replies.
fn Model.act(edit self, action: Action) {
  match action {
    :load(title) => {
      is_new = @movements.all(it => it.title != title)
      expect load(title.name).starts_with(if is_new { "OK\n" } else { "ERR exists" })
      if is_new { @movements.push(ModelMovement { title }) }
    }

    // A worker who's in line is waiting for a reply, and so sends nothing.
    :ask_for_work(worker) | :send_part(worker, _, _) | :acknowledge(worker) | :finish(worker)
      if @line.has(worker) => {}

    :ask_for_work(worker) => {
      reply = send(worker.name, "TAKE\n")
      if @holds(worker) {
        expect reply.starts_with("ERR holding")
      } else {
        @forget(worker)
        @line.push(worker)
        expect reply == if @serve_first_in_line() is some(held) { held.handout() } else { "" }
      }
    }
    :send_part(worker, is_flute, is_right) => {
      is_corrected = @movements.any(it => it.holder == worker and it.is_corrected)
      part = if is_flute { flute_part } else if is_corrected { new_horn_part } else { horn_part }
      reply = send(worker.name, if is_right { part } else { part.replace(" mark=A", "") })
      expect reply.starts_with(@refusal(worker) else if is_right { "OK\n" } else { "ERR wrong" })
      if reply == "OK\n" {
        edit sender = @workers[Int(worker)]
        if is_flute { sender.has_flute = true } else { sender.has_horn = true }
      }
    }
    :acknowledge(worker) => {
      is_whole = @workers[Int(worker)].has_flute and @workers[Int(worker)].has_horn
      reply = send(worker.name, "ACK\n")
      expect reply.starts_with(
        @refusal(worker) else if is_whole { "OK\n" } else { "ERR incomplete" }
      )
      if reply == "OK\n" and edit @movements.first_where(it => it.holder == worker) is some(held) {
        held.is_done = true
        @forget(worker)
      }
    }
    :finish(worker) => {
      for is_flute in [true, false] { @act(:send_part(worker, is_flute, true)) }
      @act(:acknowledge(worker))
    }
    :leave(worker) => {
      close(worker.name)
      sign_in_worker(worker.name)
      @forget(worker)
    }
    :requeue(title) => {
      reply = ask("REQUEUE {title.name}")
      match @movements.first_where(it => it.title == title) {
        none => expect reply.starts_with("ERR missing")
        some(ModelMovement { is_done: true, .. }) => expect reply.starts_with("ERR done")
        some(ModelMovement { holder: none, .. }) => expect reply.starts_with("ERR not_held")
        some(ModelMovement { holder: some(worker), .. }) => {
          expect reply == "OK\n"
          @take_back(worker)
        }
      }
    }
    :revise(title, is_corrected) => {
      reply = ask("REVISE {title.name} flute horn\n{if is_corrected { new_bars } else { bars }}END")
      place = @movements.find_where(it => it.title == title) else {
        expect reply == missing
        return
      }

      was = @movements[place]
      if was.is_corrected != is_corrected {
        @take_back(was.holder)
        @movements[place] = ModelMovement { title, is_corrected, revision: was.revision + 1 }
      }

      expect reply == "OK {@movements[place].revision}\n"
    }
    :remove(title) => {
      found = @movements.first_where(it => it.title == title)
      expect ask("REMOVE {title.name}") == if found is none { missing } else { "OK\n" }
      @take_back(found?.holder)
      @movements.retain(it => it.title != title)
    }
    :restart(is_clean) => {
      if is_clean { send_sigterm() } else { power_loss() }
      start([])
      for worker in Worker.all { @act(:leave(worker)) }
    }
  }
}

// Gives the oldest free movement to the worker who has waited longest.
fn Model.serve_first_in_line(edit self) -> ModelMovement? {
  edit movement = try @movements.first_where(it => it.holder is none and not it.is_done)
  movement.holder = try @line.first()
  @line.remove(0)
  movement
}

fn ModelMovement.handout(self) -> Text {
  if @is_corrected { new_handout(@title.name) } else { handout(@title.name) }
}

fn ModelMovement.download(self) -> Text {
  if not @is_done { not_done } else if @is_corrected { all_new_parts } else { all_parts }
}

// No rest in these scores is long enough for a cue.
fn ModelMovement.cued_horn(self) -> Text {
  if @is_done {
    "OK\n{if @is_corrected { new_horn_part } else { horn_part }}"
  } else {
    not_done
  }
}

fn ModelMovement.status_line(self) -> Text {
  ending = if @revision >= 2 { " rev={@revision}" } else { "" }
  if @is_done { return "{@title.name} done{ending}" }
  if @holder is some(worker) { return "{@title.name} held {worker.name}{ending}" }
  "{@title.name} queued{ending}"
}

test "the server agrees with a plain model" (actions: Actions) {
  with_server(() => {
    var model = Model {}
    for worker in Worker.all { sign_in_worker(worker.name) }

    // With one worker holding a movement and one in line, most actions have something to act on.
    opening: List<Action> = [:load(:scherzo), :ask_for_work(:ann), :ask_for_work(:bo)]
    for action in opening + actions {
      model.act(action)
      while model.line.first() is some(worker) and model.serve_first_in_line() is some(held) {
        expect receive(worker.name) == held.handout()
      }

      expect status() == model.movements.map(movement => movement.status_line())
    }

    for movement in model.movements {
      expect ask("DOWNLOAD {movement.title.name}") == movement.download()
      expect ask("DOWNLOAD {movement.title.name} horn CUE flute") == movement.cued_horn()
      expect ask_for_block("CHANGES {movement.title.name}")
        == List.filled_by(movement.revision - 1, i => "{i + 2} horn 2")
    }
  })
}
