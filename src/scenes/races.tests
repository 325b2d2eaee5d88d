// Several clients at once, whose replies have to be the model's in some order.
import concurrency_check { Timing }
import tasks
import server/scenarios
import ../main { with_server }
import ../model { Model, Step }
import ./playing { play }

with scenarios

// Runs the scripts at the same time, and expects replies that the model gives in some order.
fn expect_turns(head_start: [Step], scripts: [List<Step>]) {
  with_server(() => {
    var model = Model {}
    for step in head_start { expect play(step) == model.reply_to(step) }

    timing = Timing { gaps: [0s, 1ms, 100ms] }
    calls = simulate(only: [], () => tasks.map(scripts, script => {
      script.map(step => concurrency_check.call(step, timing, request => play(request)))
    }))

    violation = concurrency_check.find_violation(
      model,
      concurrency_check.merge(calls),
      (edit state, call) => call.result == state.reply_to(call.request),
    )
    expect violation is none
  })
}

test "loggers that work at the same time get distinct pieces, as if they had taken turns" {
  scripts: List<List<Step>> = [
    [:register(1, 2, []), :register(2, 3, []), :results(1), :results(2)],
    [:take_next(:ann), :acknowledge(:ann, 1, []), :take_next(:ann), :acknowledge(:ann, 2, [])],
    [:take_next(:bo), :disconnect(:bo), :take_next(:bo), :acknowledge(:bo, 1, [])],
    [:take_next(:cy), :acknowledge(:cy, 2, []), :disconnect(:cy), :take_next(:cy)],
    [:mistype(:di), :take_next(:di), :mistype(:di), :acknowledge(:di, 1, [])],
  ]

  expect_turns([:register(0, 1, [])], scripts)
}

test "corrections that race with loggers and each other act as if they had taken turns" {
  scripts: List<List<Step>> = [
    [:take_next(:ann), :correct(:ann, 1, 0, 2, []), :acknowledge(:ann, 3, []), :disconnect(:ann)],
    [:take_next(:bo), :acknowledge(:bo, 2, []), :acknowledge(:bo, 1, []), :take_next(:bo)],
    [:correct(:cy, 1, 0, 3, []), :relog(:cy, 2), :withdraw(:cy, 3)],
    [:correct(:di, 2, 2, 5, []), :withdraw(:di, 1), :relog(:di, 1)],
    [:list(0, 9), :results(1), :list(0, 9), :status],
  ]

  expect_turns([:register(0, 1, []), :register(4, 5, [])], scripts)
}

test "reinstatements that race for a piece and its depths act as if they had taken turns" {
  scripts: List<List<Step>> = [
    [:reinstate(:ann, 1), :take_next(:ann), :withdraw(:ann, 1), :reinstate(:ann, 2)],
    [:reinstate(:bo, 1), :take_next(:bo), :acknowledge(:bo, 1, []), :take_next(:bo)],
    [:reinstate(:cy, 2), :withdraw(:cy, 2), :correct(:cy, 1, 0, 1, [])],
    [:register(0, 1, []), :list(0, 9), :results(1), :status],
  ]

  // Pieces 1 and 2 overlap, so at most one of them can come back.
  expect_turns(
    [:register(0, 2, []), :withdraw(:di, 1), :register(1, 3, []), :withdraw(:di, 2)],
    scripts,
  )
}
