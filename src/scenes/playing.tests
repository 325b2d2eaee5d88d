// Helpers that take the model's steps on the real server, and compare the two.
import server/scenarios { close, set_disk_fault, start, wait, write_bytes }
import ../model { Bearing, Logger, Model, Step, StepUpTo, Stop, Structures }
import ./helpers { Small, already_received, free_disk, send, shut_down, time_to_notice }

// ## Single steps

// Takes one of the model's steps on the real server, and returns the reply.
pub fn play<most>(step: StepUpTo<most>) -> Text {
  match step {
    :register(start, end, structures) => send("rig", "REGISTER {values(start, end, structures)}")
    :take_next(logger) => send(logger.name, "TAKE {logger.name} 0")
    :wait_in_line(logger) => send(logger.name, "TAKE {logger.name}")
    :acknowledge(logger, id, results) => {
      angles = results.map(((strike, dip)) => " {strike}/{dip}")
      send(logger.name, "ACK {id}{angles.join("")}")
    }
    :withdraw(logger, id) => send(logger.name, "WITHDRAW {id} for-{logger.name}")
    :reinstate(logger, id) => send(logger.name, "REINSTATE {id}")
    :correct(logger, id, start, end, structures) =>
      send(logger.name, "CORRECT {id} for-{logger.name} {values(start, end, structures)}")
    :relog(logger, id) => send(logger.name, "RELOG {id} for-{logger.name}")
    :disconnect(logger) => {
      hang_up(logger.name)
      ""
    }
    :press_enter(logger) => send(logger.name, "")
    :mistype(logger) => mistype(logger.name)
    :show(id) => send("office", "SHOW {id}")
    :results(id) => send("office", "RESULTS {id}")
    :list(from, to) => send("office", "LIST {from} {to}")
    :status => send("office", "STATUS")
    :fill_disk => {
      set_disk_fault(:full, optional: true)
      ""
    }
    :free_disk => {
      free_disk()
      ""
    }
    :restart(stop) => {
      shut_down(stop)
      set_disk_fault(:ok)
      start([])
      for name in ["rig", "office", "ann", "bo", "cy", "di"] { hang_up(name) }
      ""
    }
  }
}

fn values(start: Int, end: Int, structures: Structures) -> Text {
  angles = structures.map(((alpha, beta)) => " {alpha}/{beta}")
  "{start} {end} 90 60{angles.join("")}"
}

fn mistype(connection: Str) -> Text {
  reply = write_bytes(connection, "take {connection}\n", 1s)
  text = reply.bytes().utf8_lossy().trim_end()
  if not reply.is_closed() { return text }
  close(connection)
  "{text}, and closed"
}

pub fn hang_up(connection: Str) {
  _ = send(connection, "STATUS")  // A connection has to be open before it can be closed.
  close(connection)
  wait(10 * time_to_notice)  // In a race, the simulation may resume the server late.
}

// Takes the step on both, and compares its reply, what each logger is then sent, and the counts.
pub fn compare<most>(edit model: Model, step: StepUpTo<most>) {
  // A request that's sent during a wait isn't read until the wait ends.
  if step is :take_next(logger)
      | :wait_in_line(logger)
      | :acknowledge(logger, _, _)
      | :withdraw(logger, _)
      | :reinstate(logger, _)
      | :correct(logger, _, _, _, _)
      | :relog(logger, _) {
    if model.line.has(logger.name) { return }
  }

  expect play(step) == model.reply_to(step)
  sent = model.serve_line()
  for logger in Logger.all {
    expect already_received(logger.name) == (sent.get(logger.name) else "")
  }

  expect play(Step.status) == model.reply_to(Step.status)
}

// Compares every piece, and then the whole of the queue's order, after a restart.
pub fn compare_what_lasts(edit model: Model, stop: Stop) {
  compare(edit model, Step.restart(stop))
  for id in 1..=model.cores.size {
    for step in [Step.show(id), :results(id)] { expect play(step) == model.reply_to(step) }
  }

  expect play(Step.list(0, 200)) == model.reply_to(Step.list(0, 200))
  for place, id in model.queue {
    expect send("place {place}", "TAKE ann 0").starts_with("PIECE {id} ")
  }
}

// ## Shifts

// What happens on an ordinary shift. Little of it is refused, so the queue goes through more.
pub type Event =
  | drill(Structures)
  | ask(Logger)
  | finish(Logger, Bearing)
  | leave(Logger)
  | fumble(Logger)
  | amend(Logger, Amendment, pick: Small)
  | think_again(Logger, pick: Small)
  | fill_disk
  | free_disk
  | restart(Stop)

pub type Amendment = withdraw | correct | relog

// The logger amends its own piece, or picks one of those that nobody has.
fn amendment_step(logger: Logger, amendment: Amendment, pick: Small, model: Model) -> Step? {
  others = model.queue + model.filed.keys().filter(id => not model.withdrawn.has(id))
  choices = if model.held.get(logger.name) is some(own) { [own] + others } else { others }
  if choices.is_empty() { return none }

  id = choices[pick % choices.size]
  core = model.cores[id - 1]
  match amendment {
    :withdraw => :withdraw(logger, id)
    :correct => :correct(logger, id, core.start, core.end, [(pick, 10)])
    :relog => :relog(logger, id)
  }
}

fn steps_of(event: Event, model: Model) -> List<Step> {
  match event {
    :drill(structures) => [:register(model.cores.size, model.cores.size + 1, structures)]
    :ask(logger) => [:wait_in_line(logger)]
    :finish(logger, strike) => {
      id = model.held.get(logger.name) else return [:wait_in_line(logger)]
      results = model.cores[id - 1].structures.map(((alpha, _)) => (strike, alpha))
      [:acknowledge(logger, id, results), :wait_in_line(logger)]
    }
    :leave(logger) => [:disconnect(logger), :wait_in_line(logger)]
    :fumble(logger) => [:press_enter(logger), :mistype(logger)]
    :amend(logger, amendment, pick) => if amendment_step(logger, amendment, pick, model)
        is some(step) {
      [step]
    } else {
      []
    }
    :think_again(logger, pick) => {
      ids = model.withdrawn.keys()
      if ids.is_empty() { [] } else { [:reinstate(logger, ids[pick % ids.size])] }
    }
    :fill_disk => [:fill_disk]
    :free_disk => [:free_disk]
    :restart(stop) => [Step.restart(stop)] + Logger.all.map(logger => Step.wait_in_line(logger))
  }
}

pub fn play_shift(edit model: Model, events: [Event]) {
  for event in events {
    for step in steps_of(event, model) { compare(edit model, step) }
  }
}
