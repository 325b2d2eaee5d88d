// Scripted loggers take, acknowledge and drop pieces, against the real main on simulated sockets.
import fake_net
import system { FakeDisk, FakeEnv }
import test_peers { Action, Client, PeerEvent, Step, send, with_peers }
import ./main

with fake_net,
  Env = FakeEnv { arguments: ["--listen", "127.0.0.1:7000"], trusts_arguments: true },
  Fs, Disk, FileInfo, FileControl = FakeDisk.new()

// A client that connects after `delay_ms`, and sends its first lines.
fn client(name: Str, delay_ms: Int, lines: Str) -> Client {
  Client { name, steps: [Step { after_ms: delay_ms, action: :dial(7000) }, send(1, lines)] }
}

// Runs the server with the clients, and returns each line that they received, after the name of
// the one that did. `react` gives a client's next steps.
fn transcript(clients: [Client], react: fn(Str, Str) -> List<Step>) -> List<Text> {
  var lines = List<Text>()
  outcome = with_peers(
    1m,
    [],
    clients,
    (event, received) => {
      var steps = List<Step>()
      while test_peers.read_line(edit received) is some(bytes) {
        line = bytes.utf8_lossy()
        lines.push("{event.peer}: {line}")
        steps += react(event.peer, line)
      }

      steps
    },
    () => main.main(),
  )

  expect outcome.unfinished_steps.is_empty()
  lines
}

const piece = "PIECE 1 0 450 90.00 60.00 45.00/120.00"

test "however a logger goes away, the next in line gets its piece" {
  unfinished_ack = each("", "ACK 1 10/2")
  departure: Action = each(:close, :reset, :shutdown)
  clients = [
    client("ann", 100, "TAKE ann\n"),
    client("bo", 200, "TAKE bo\n"),
    client("cy", 300, "TAKE cy\n"),
    client("rig", 400, "REGISTER 0 450 90 60 45/120\n"),
    client("office", 9000, "RESULTS 1\n"),
  ]

  lines = transcript(clients, (name, line) => {
    if line != piece { return [] }
    if name == "ann" {
      return [send(10, unfinished_ack), Step { after_ms: 10, action: departure }]
    }

    [send(10, "ACK 1 30/40\n")]
  })

  var expected: List<Text> = [
    "ann: {piece}",
    "bo: {piece}",
    "bo: OK 1",
    "office: FILED 1 bo 30.00/40.00",
  ]
  if departure is :shutdown and unfinished_ack != "" { expected.insert(1, "ann: BYE unfinished") }
  expect lines.filter(line => not line.starts_with("rig")) == expected
}

test "a logger that acknowledges and leaves at once has filed its piece" {
  clients = [
    client("rig", 100, "REGISTER 0 450 90 60 45/120\n"),
    client("ann", 200, "TAKE ann\n"),
    client("bo", 205, "TAKE bo\n"),
    client("office", 9000, "RESULTS 1\n"),
  ]

  lines = transcript(clients, (_, line) => {
    if line == piece { [send(10, "ACK 1 10/20\n"), Step { action: :close }] } else { [] }
  })

  expect lines == ["rig: OK 1", "ann: {piece}", "office: FILED 1 ann 10.00/20.00"]
}

// ## Unfinished lines

// A client that sends its text after `delay_ms`, and then closes its sending side.
fn piped(name: Str, delay_ms: Int, text: Str) -> Client {
  var sender = client(name, delay_ms, text)
  sender.steps.push(Step { action: :shutdown })
  sender
}

test "a last line with no newline isn't run, and its sender is told, unless it's blank" {
  clients = [
    piped("rig", 100, "REGISTER 0 100 90 60 90/0\nREGISTER 100 200 90 60 45/120"),
    piped("office", 1000, "STATUS\n  "),
  ]

  expect transcript(clients, (_, _) => [])
    == ["rig: OK 1", "rig: BYE unfinished", "office: STATUS queued 1 held 0 filed 0"]
}

test "a client whose only line is unfinished is told so, unless it's too long or has no bytes" {
  clients = [
    piped("stranger", 100, "hello"),
    piped("return", 200, "STATUS\r"),
    piped("longest", 300, "x".repeat(4_096)),
    piped("too long", 400, "x".repeat(5_000)),
    piped("silent", 500, ""),
  ]

  expect transcript(clients, (_, _) => []) == [
    "stranger: BYE unfinished",
    "return: BYE unfinished",
    "longest: BYE unfinished",
    "too long: BYE long",
  ]
}

test "a logger whose ACK is unfinished is told, and its piece goes back" {
  clients = [
    client("rig", 100, "REGISTER 0 100 90 60 90/0\n"),
    client("ann", 200, "TAKE ann\n"),
    client("bo", 1000, "TAKE bo\n"),
  ]

  lines = transcript(clients, (name, line) => {
    if name != "ann" or not line.starts_with("PIECE") { return [] }
    [send(10, "ACK 1 180/3"), Step { after_ms: 10, action: :shutdown }]
  })

  taken = "PIECE 1 0 100 90.00 60.00 90.00/0.00"
  expect lines == ["rig: OK 1", "ann: {taken}", "ann: BYE unfinished", "bo: {taken}"]
}

type Line = register | register_with_crlf | blank
type Position = Int where 0 <= it <= 100

test "wherever a file is cut off, every line that was begun gets a reply, and only whole ones run" (
  lines: List<Line>,
  cut_from_end: Position,
  pause_at: Position,
) {
  var file = "STATUS\n"
  for at, line in lines {
    file.add(match line {
      :register => "REGISTER {at} {at + 1} 90 60 45/120\n"
      :register_with_crlf => "  REGISTER {at} {at + 1} 90 60\r\n"
      :blank => " \t\r\n"
    })
  }

  sent = file.first_bytes(max(file.size - cut_from_end, 7))
  (whole_lines, rest) = sent.cut_last('\n')
  count = whole_lines.count("REGISTER")
  var expected =
    ["rig: STATUS queued 0 held 0 filed 0"] + List.filled_by(count, at => "rig: OK {at + 1}")
  if not (rest else "").is_blank() { expected.push("rig: BYE unfinished") }
  expected.push("office: STATUS queued {count} held 0 filed 0")

  split = max(sent.size - pause_at, 1)
  var rig = client("rig", 100, sent[..split])
  rig.steps += [send(50, sent[split..]), Step { action: :shutdown }]
  expect transcript([rig, client("office", 9000, "STATUS\n")], (_, _) => []) == expected
}

test "a client that closes as it waits in a TAKE has left, whatever it sent after that" {
  clients = [
    piped("ann", 100, "TAKE ann\n{each("ACK 1 10/2", "STATUS\nACK 1 10/2")}"),
    client("rig", 1000, "REGISTER 0 450 90 60 45/120\nRESULTS 1\n"),
  ]

  expect transcript(clients, (_, _) => []) == ["rig: OK 1", "rig: QUEUED 1"]
}

test "a stranger that's cut off for speaking another protocol isn't told of an unfinished line" {
  stun: List<u8> = [0, 1, 0, 0, 0x21, 0x12, 0xA4, 0x42] + List.filled(12, u8(7))
  opening = each(stun, copy "POST / HTTP/1.1\r\n\r\nREGISTER 0 1 0 0".bytes)
  steps = [
    Step { after_ms: 100, action: :dial(7000) },
    Step { after_ms: 1, action: :send(opening) },
  ]
  expect transcript([Client { name: "stranger", steps }], (_, _) => []).is_empty()
}
