// Runs the built server, and has one logger send far more slips and blank lines than a connection's
// memory could hold. The test runner sets PROGRAM and PORT.
import settings
import ./client { ask, connect, expect_reply, start_server, stop_server }

fn main() {
  port = settings.port("PORT") else panic("PORT isn't set")
  server = start_server(port)
  ann = connect(port)
  expect_reply(ann, "REGISTER 1000 1450 90 60 90/0", "OK 1")
  _ = ask(ann, "TAKE ann", "PIECE 1 ")

  // These are the longest lines that are allowed, and the slip has as many words as fit.
  (blank, slip) = (" \t".repeat(2_048), "x ".repeat(2_048))
  for _ in 0..5_000 { expect_reply(ann, "{blank}\n{slip}", "ERR unknown") }
  expect_reply(ann, "{"\n".repeat(5_000_000)}ACK 1 180/30", "OK 1")
  stop_server(server)
}
