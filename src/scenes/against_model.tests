// Generated requests and shifts, which the server has to answer as the model does.
import server/scenarios
import ../main { with_server }
import ../model { Logger, Model, Step, StepUpTo, Stop }
import ./helpers { Small }
import ./playing { Event, compare, compare_what_lasts, play_shift }

with scenarios

// Anything that a client might try, and much of it is refused. The numbers are small, so that steps
// often name the same depths and pieces. STATUS is left out because it follows every step.
type Attempt = StepUpTo<6> where it is not :status

test "the server replies as the model does" (attempts: List<Attempt>, stop: Stop) {
  with_server(() => {
    var model = Model {}
    head_start: List<Step> = [
      :register(0, 1, []),
      :register(3, 4, [(45, 120)]),
      :take_next(:ann),
      :take_next(:bo),
    ]
    for step in head_start { compare(edit model, step) }
    for attempt in attempts { compare(edit model, attempt) }
    compare_what_lasts(edit model, stop)
  })
}

test "through a shift, the server gives out and keeps what the model does" (
  events: List<Event>,
  stop: Stop,
) {
  with_server(() => {
    var model = Model {}
    head_start =
      Logger.all.map(logger => Event.ask(logger)) + [Event.drill([(45, 120)]), :drill([])]
    play_shift(edit model, head_start + events)
    compare_what_lasts(edit model, stop)
  })
}

test "a full disk delays the saving of dropped pieces' places, and loses none of them" (
  leavers: List<Logger>,
  later: List<Event>,
  stop: Stop,
) {
  with_server(() => {
    var model = Model {}
    head_start = List.filled(5, Event.drill([])) + Logger.all.map(logger => Event.ask(logger))
    outage = [Event.fill_disk] + leavers.map(logger => Event.leave(logger)) + [:free_disk]
    play_shift(edit model, head_start + outage + later)
    compare_what_lasts(edit model, stop)
  })
}

test "pieces that were filed, dropped, held or queued come back as the model says" (
  between: List<Event>,
  order: List<Small>,
  stop: Stop,
) {
  with_server(() => {
    var model = Model {}
    play_shift(edit model, List.filled(6, Event.drill([(45, 120)])))
    play_shift(edit model, [:ask(:ann), :ask(:bo), :ask(:cy), :finish(:ann, 10), :leave(:cy)])
    compare(edit model, Step.disconnect(:bo))
    for id in [1, 2, 4, 5] { compare(edit model, Step.withdraw(:ann, id)) }

    play_shift(edit model, between + order.map(pick => Event.think_again(:di, pick)))
    compare_what_lasts(edit model, stop)
  })
}
