// These tests run the real main on a simulated network, disk and clock.
import tasks
import server/scenarios { checkpoint, send_sigterm, write_bytes }

with scenarios

fn with_server(scenario: fn()) {
  scenarios.run(main, settings: ["--listen", "127.0.0.1:8090"], scenario)
}

// Sends a request on the named connection, which stays open. Returns the reply, which is empty if
// there's none within a second.
fn send(connection: Str, request: Str) -> Text { exchange(connection, "{request}\n") }

fn receive(connection: Str) -> Text { exchange(connection, "") }

fn exchange(connection: Str, text: Str) -> Text {
  write_bytes(connection, text, 1s).bytes().utf8_lossy().trim_end()
}

// ## Registering

test "pieces are numbered as they're registered, and a refused one takes no number" {
  with_server(() => {
    expect send("rig", "REGISTER 1000 1450 90 60 45/120") == "OK 1"
    expect send("rig", "REGISTER 1449 2000 90 60") == "ERR overlap 1"
    expect send("rig", "REGISTER 2000 1450 90 60") == "ERR interval"
    expect send("rig", "REGISTER 1450 2000 90 60") == "OK 2"
  })
}

test "when several drillers register the same depths at once, only one succeeds" {
  with_server(() => {
    replies =
      simulate(only: [], () => tasks.map_index(3, i => send("rig-{i}", "REGISTER {i} 9 0 60")))
    expect replies.sorted() == ["ERR overlap 1", "ERR overlap 1", "OK 1"]
  })
}

// ## Connections

test "a line that isn't a command closes the connection, and the lines after it aren't run" {
  with_server(() => {
    reply = write_bytes("stranger", "HELLO\nREGISTER 0 100 90 60\n", 1s)
    expect reply.bytes() == "ERR unknown\n" and reply.is_closed()
    expect send("rig", "REGISTER 0 100 90 60") == "OK 1"
  })
}

test "a line that's too long closes the connection" {
  with_server(() => {
    expect send("rig", "REGISTER 0 100 90 60{" ".repeat(4_096)}") == "BYE long"
  })
}

test "a shutdown doesn't wait for an idle client" {
  with_server(() => {
    expect send("rig", "REGISTER 0 100 90 60") == "OK 1"
    since = checkpoint()
    send_sigterm()
    expect since.exit_codes() == [0] and checkpoint().at - since.at < 1000
    expect receive("rig") == "BYE stopping"
  })
}
