// Runs the real main on a simulated network, disk and clock. The tests that use this are in
// scenes/, with a file for each subject, and what they share is in scenes/helpers.tests.
import server/scenarios

pub fn with_server(scenario: fn()) {
  scenarios.run(main, settings: ["--listen", "127.0.0.1:8090"], scenario)
}

// This server has room for only three connections.
pub fn with_three_places(scenario: fn()) {
  scenarios.run(main_with_three_places, settings: ["--listen", "127.0.0.1:8090"], scenario)
}

fn main_with_three_places() -> u8 {
  run(listener.Options { ..talk.options, max_connections: 3 }) catch _ { return 1 }
  0
}
