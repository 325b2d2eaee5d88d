// What the scripts here use to run the built server and talk to it. The test runner sets PROGRAM.
import exec
import net
import server/listener

pub fn server_command(port: net.Port) -> exec.Command {
  program = Env.get("PROGRAM") else panic("PROGRAM isn't set")
  exec.any_program(program, ["--listen", "127.0.0.1:{port}"])
}

// Returns none if the server exits without listening.
pub fn try_to_start_server(port: net.Port, settings: List<exec.EnvVar>) -> exec.Child? {
  options = exec.Start { output: :pipe, error: :inherit, settings }
  :started(server) = exec.start(server_command(port), options) else panic("the server didn't start")
  if Exec.stream(server, :output)?.next() is none { none } else { server }
}

pub fn start_server(port: net.Port, settings: List<exec.EnvVar> = []) -> exec.Child {
  try_to_start_server(port, settings) else panic("the server didn't listen")
}

pub fn stop_server(take server: exec.Child) {
  if exec.stop(server, :term, 10s) is not :exited(0) { panic("the server didn't stop cleanly") }
}

pub fn connect(port: net.Port) -> net.Conn { net.connect("127.0.0.1", port) }

// A connection is closed when it's dropped.
pub fn disconnect(take _socket: net.Conn) {}

pub fn reply_to(socket: net.Conn, request: Str) -> Text {
  var connection = listener.wrap_outgoing(socket.id(), 2m)
  connection.send("{request}\n")
  connection.read_line(8_192).utf8_lossy()  // A listing may be longer than any request.
}

// Sends a request, and returns what follows `prefix` in the reply.
pub fn ask(socket: net.Conn, request: Str, prefix: Str) -> Text {
  reply = reply_to(socket, request)
  reply.strip_prefix(prefix) else panic("{request} got {reply}")
}

pub fn expect_reply(socket: net.Conn, request: Str, expected: Str) {
  reply = reply_to(socket, request)
  if reply != expected { panic("{request} got {reply}, and not {expected}") }
}
