// Generated requests and shifts, which the server has to answer as the model does.
import server/scenarios
import ../main { with_server }
import ../model { Logger, Model, Results, Step, Stop, Structures }
import ./playing { Event, Small, compare, compare_what_lasts, play_shift }

with scenarios

// Anything that a client might try. Much of it is refused.
type Attempt =
  | register(start: Small, end: Small, Structures)
  | take_next(Logger)
  | wait_in_line(Logger)
  | acknowledge(Logger, piece: Small, Results)
  | withdraw(Logger, piece: Small)
  | reinstate(Logger, piece: Small)
  | correct(Logger, piece: Small, start: Small, end: Small, Structures)
  | relog(Logger, piece: Small)
  | disconnect(Logger)
  | press_enter(Logger)
  | mistype(Logger)
  | show(piece: Small)
  | results(piece: Small)
  | list(from: Small, to: Small)
  | fill_disk
  | free_disk
  | restart(Stop)

fn step_of(attempt: Attempt) -> Step {
  match attempt {
    :register(start, end, structures) => :register(start, end, structures)
    :take_next(logger) => :take_next(logger)
    :wait_in_line(logger) => :wait_in_line(logger)
    :acknowledge(logger, id, results) => :acknowledge(logger, id, results)
    :withdraw(logger, id) => :withdraw(logger, id)
    :reinstate(logger, id) => :reinstate(logger, id)
    :correct(logger, id, start, end, structures) => :correct(logger, id, start, end, structures)
    :relog(logger, id) => :relog(logger, id)
    :disconnect(logger) => :disconnect(logger)
    :press_enter(logger) => :press_enter(logger)
    :mistype(logger) => :mistype(logger)
    :show(id) => :show(id)
    :results(id) => :results(id)
    :list(from, to) => :list(from, to)
    :fill_disk => :fill_disk
    :free_disk => :free_disk
    :restart(stop) => :restart(stop)
  }
}

test "the server replies as the model does" (attempts: List<Attempt>, stop: Stop) {
  with_server(() => {
    var model = Model {}
    head_start: List<Step> = [
      :register(0, 1, []),
      :register(3, 4, [(45, 120)]),
      :take_next(:ann),
      :take_next(:bo),
    ]
    for step in head_start + attempts.map(step_of) { compare(edit model, step) }
    compare_what_lasts(edit model, stop)
  })
}

test "through a shift, the server gives out and keeps what the model does" (
  events: List<Event>,
  stop: Stop,
) {
  with_server(() => {
    var model = Model {}
    head_start =
      Logger.all.map(logger => Event.ask(logger)) + [Event.drill([(45, 120)]), :drill([])]
    play_shift(edit model, head_start + events)
    compare_what_lasts(edit model, stop)
  })
}

test "a full disk delays the saving of dropped pieces' places, and loses none of them" (
  leavers: List<Logger>,
  later: List<Event>,
  stop: Stop,
) {
  with_server(() => {
    var model = Model {}
    head_start = List.filled(5, Event.drill([])) + Logger.all.map(logger => Event.ask(logger))
    outage = [Event.fill_disk] + leavers.map(logger => Event.leave(logger)) + [:free_disk]
    play_shift(edit model, head_start + outage + later)
    compare_what_lasts(edit model, stop)
  })
}

test "pieces that were filed, dropped, held or queued come back as the model says" (
  between: List<Event>,
  order: List<Small>,
  stop: Stop,
) {
  with_server(() => {
    var model = Model {}
    play_shift(edit model, List.filled(6, Event.drill([(45, 120)])))
    play_shift(edit model, [:ask(:ann), :ask(:bo), :ask(:cy), :finish(:ann, 10), :leave(:cy)])
    compare(edit model, :disconnect(:bo))
    for id in [1, 2, 4, 5] { compare(edit model, :withdraw(:ann, id)) }

    play_shift(edit model, between + order.map(pick => Event.think_again(:di, pick)))
    compare_what_lasts(edit model, stop)
  })
}
