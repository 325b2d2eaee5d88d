// Scripted loggers take, acknowledge and drop pieces, against the real main on simulated sockets.
import fake_net
import system { FakeDisk, FakeEnv }
import test_peers { Action, Client, PeerEvent, Step, send, with_peers }
import ./main

with fake_net,
  Env = FakeEnv { arguments: ["--listen", "127.0.0.1:7000"], trusts_arguments: true },
  Fs, Disk, FileInfo, FileControl = FakeDisk.new()

// A client that connects after `delay_ms`, and sends its first lines.
fn client(name: Str, delay_ms: Int, lines: Str) -> Client {
  Client { name, steps: [Step { after_ms: delay_ms, action: :dial(7000) }, send(1, lines)] }
}

// Runs the server with the clients, and returns each line that they received, after the name of
// the one that did. `react` gives a client's next steps.
fn transcript(clients: [Client], react: fn(Str, Str) -> List<Step>) -> List<Text> {
  var lines = List<Text>()
  outcome = with_peers(
    1m,
    [],
    clients,
    (event, received) => {
      var steps = List<Step>()
      while test_peers.read_line(edit received) is some(bytes) {
        line = bytes.utf8_lossy()
        lines.push("{event.peer}: {line}")
        steps += react(event.peer, line)
      }

      steps
    },
    () => main.main(),
  )

  expect outcome.unfinished_steps.is_empty()
  lines
}

const piece = "PIECE 1 0 450 90.00 60.00 45.00/120.00"

test "however a logger goes away, the next in line gets its piece" {
  unfinished_ack = each("", "ACK 1 10/2")
  departure: Action = each(:close, :reset, :shutdown)
  clients = [
    client("ann", 100, "TAKE ann\n"),
    client("bo", 200, "TAKE bo\n"),
    client("cy", 300, "TAKE cy\n"),
    client("rig", 400, "REGISTER 0 450 90 60 45/120\n"),
    client("office", 9000, "RESULTS 1\n"),
  ]

  lines = transcript(clients, (name, line) => {
    if line != piece { return [] }
    if name == "ann" {
      return [send(10, unfinished_ack), Step { after_ms: 10, action: departure }]
    }

    [send(10, "ACK 1 30/40\n")]
  })

  expect lines.filter(line => not line.starts_with("rig"))
    == ["ann: {piece}", "bo: {piece}", "bo: OK 1", "office: FILED 1 bo 30.00/40.00"]
}

test "a logger that acknowledges and leaves at once has filed its piece" {
  clients = [
    client("rig", 100, "REGISTER 0 450 90 60 45/120\n"),
    client("ann", 200, "TAKE ann\n"),
    client("bo", 205, "TAKE bo\n"),
    client("office", 9000, "RESULTS 1\n"),
  ]

  lines = transcript(clients, (_, line) => {
    if line == piece { [send(10, "ACK 1 10/20\n"), Step { action: :close }] } else { [] }
  })

  expect lines == ["rig: OK 1", "ann: {piece}", "office: FILED 1 ann 10.00/20.00"]
}

// ## Unfinished lines

// A client that sends its text after `delay_ms`, and then closes its sending side.
fn piped(name: Str, delay_ms: Int, text: Str) -> Client {
  var sender = client(name, delay_ms, text)
  sender.steps.push(Step { action: :shutdown })
  sender
}

test "a last line with no newline isn't run, and its sender is told, unless it's blank" {
  clients = [
    piped("rig", 100, "REGISTER 0 100 90 60 90/0\nREGISTER 100 200 90 60 45/120"),
    piped("office", 1000, "STATUS\n  "),
  ]

  expect transcript(clients, (_, _) => [])
    == ["rig: OK 1", "rig: BYE unfinished", "office: STATUS queued 1 held 0 filed 0"]
}

test "a logger whose ACK is unfinished is told, and its piece goes back" {
  clients = [
    client("rig", 100, "REGISTER 0 100 90 60 90/0\n"),
    client("ann", 200, "TAKE ann\n"),
    client("bo", 1000, "TAKE bo\n"),
  ]

  lines = transcript(clients, (name, line) => {
    if name != "ann" or not line.starts_with("PIECE") { return [] }
    [send(10, "ACK 1 180/3"), Step { after_ms: 10, action: :shutdown }]
  })

  taken = "PIECE 1 0 100 90.00 60.00 90.00/0.00"
  expect lines == ["rig: OK 1", "ann: {taken}", "ann: BYE unfinished", "bo: {taken}"]
}
