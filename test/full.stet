// Runs the built server with little memory, and fills it with connections and then with data. A
// simulated server has no memory limit, so only a script can do this. The test runner sets PORT.
import exec
import io
import net
import settings
import tasks
import server/listener
import ./client { ask, connect, disconnect, expect_reply, reply_to, start_server, stop_server }
import ./filling { angles, memory, registration, too_many_pieces, work_until_full }

const small_memory_mb = 32

// This is several times what fits in that memory.
const too_many_connections = 5_000

fn start_empty_server(port: net.Port) -> exec.Child {
  io.remove_tree("data")
  start_server(port, memory(small_memory_mb))
}

// Asks again for up to a minute, while the server gets round to a connection that has closed.
fn wait_until<E>(is_done: fn() -> Bool fails E, what: Str) {
  for _ in 0..600 {
    if is_done() { return }
    _ = tasks.sleep(100ms)
  }

  panic("it never happened that {what}")
}

// Returns the connections that the server took before it turned one away.
fn crowd_in(port: net.Port) -> List<net.Conn> {
  var crowd = List<net.Conn>()
  for _ in 0..too_many_connections {
    socket = connect(port)
    reply = reply_to(socket, "RESULTS 1")
    if reply == "BYE full" { return crowd }
    if reply != "HELD 1 ann" { panic("a newcomer got {reply}") }
    crowd.push(socket)
  }

  panic("nobody was turned away")
}

// Passes over any replies, and returns the reason in the server's last line.
fn read_goodbye(socket: net.Conn) -> Text {
  var connection = listener.wrap_outgoing(socket.id(), 2m)
  loop {
    line = connection.read_line(4_096).utf8_lossy()
    if line.strip_prefix("BYE ") is some(reason) { return reason }
  }
}

// ## Connections

// A newcomer is turned away, and those who were there first lose nothing.
fn fill_with_connections(port: net.Port) {
  server = start_empty_server(port)
  ann = connect(port)
  expect_reply(ann, registration(1), "OK 1")
  _ = ask(ann, "TAKE ann", "PIECE 1 ")

  var crowd = crowd_in(port)
  expect_reply(connect(port), registration(2), "BYE full")
  for socket in crowd {
    expect_reply(socket, "STATUS", "STATUS queued 0 held 1 filed 0")
  }

  expect_reply(ann, "ACK 1{angles()}", "OK 1")

  crowd.clear()
  wait_until(() => reply_to(connect(port), registration(2)) == "OK 2", "a newcomer was let in")
  stop_server(server)

  restarted = start_server(port, memory(small_memory_mb))
  expect_reply(connect(port), "STATUS", "STATUS queued 1 held 0 filed 1")
  _ = ask(connect(port), "TAKE ann", "PIECE 2 ")
  stop_server(restarted)
}

// Newcomers take every silent client's place, and a blank line doesn't cost a logger its own.
fn replace_all_idle_clients_with_a_crowd(port: net.Port) {
  server = start_empty_server(port)
  (ann, silent, blank) = (connect(port), connect(port), connect(port))
  expect_reply(ann, registration(1), "OK 1")
  _ = ask(ann, "TAKE ann", "PIECE 1 ")
  ann.add("\n")
  blank.add("\n")

  var earlier = crowd_in(port)
  _ = tasks.sleep(7s)  // The listener gives a client 5 seconds.
  crowd = crowd_in(port)
  earlier.append([silent, blank])
  reasons = earlier.map(socket => read_goodbye(socket))
  if reasons.any(reason => reason != "idle") { panic("they were sent away with {reasons}") }

  for socket in crowd { expect_reply(socket, "RESULTS 1", "HELD 1 ann") }
  expect_reply(ann, "RESULTS 1", "HELD 1 ann")
  stop_server(server)
}

// One idle client gives way, and the others don't. Nor does a logger that has a piece or waits.
fn replace_just_one_idle_client_with_one_newcomer(port: net.Port) {
  server = start_empty_server(port)
  (ann, bo) = (connect(port), connect(port))
  expect_reply(ann, registration(1), "OK 1")
  _ = ask(ann, "TAKE ann", "PIECE 1 ")
  bo.add("TAKE bo\n")
  crowd = List.filled_by(126, _ => connect(port))
  for socket in crowd {
    expect_reply(socket, "STATUS", "STATUS queued 0 held 1 filed 0")
  }

  _ = tasks.sleep(7s)
  expect_reply(connect(port), registration(2), "OK 2")
  _ = ask(bo, "", "PIECE 2 ")
  expect_reply(ann, "ACK 1{angles()}", "OK 1")
  stop_server(server)

  reasons = crowd.map(socket => read_goodbye(socket))
  if reasons.sorted() != ["idle"] + List<Text>.filled(125, "stopping") {
    panic("the crowd got {reasons}")
  }
}

fn keep_every_logger(port: net.Port) {
  server = start_empty_server(port)
  holders = List.filled_by(64, _ => connect(port))
  for at, socket in holders {
    expect_reply(socket, registration(at + 1), "OK {at + 1}")
    _ = ask(socket, "TAKE ann", "PIECE {at + 1} ")
  }

  waiters = List.filled_by(64, _ => connect(port))
  for socket in waiters { socket.add("TAKE bo\n") }

  _ = tasks.sleep(7s)
  expect_reply(connect(port), "STATUS", "BYE full")
  expect_reply(holders[0], "STATUS", "STATUS queued 0 held 64 filed 0")
  stop_server(server)
  if not waiters.all(socket => read_goodbye(socket) == "stopping") {
    panic("a waiter was sent away")
  }
}

// ## Data

// Returns the number that the first piece to be refused would have had.
fn register_until_full(rig: net.Conn, first: Int) -> Int {
  for id in first..too_many_pieces {
    reply = reply_to(rig, registration(id))
    if reply == "ERR full" { return id }
    if reply != "OK {id}" { panic("piece {id} got {reply}") }
  }

  panic("no piece was refused")
}

// Returns the piece whose results were refused, which the logger still has.
fn log_until_full(bo: net.Conn, first: Int) -> Int {
  for id in first..too_many_pieces {
    _ = ask(bo, "TAKE bo 0", "PIECE {id} ")
    reply = reply_to(bo, "ACK {id}{angles()}")
    if reply == "ERR full" { return id }
    if reply != "OK {id}" { panic("the results of piece {id} got {reply}") }
  }

  panic("no results were refused")
}

// What's refused changes nothing, and a piece that's dropped meanwhile keeps its new place.
fn fill_with_data(port: net.Port) {
  server = start_empty_server(port)
  (ann, rig) = (connect(port), connect(port))

  // Piece 1 is filed, piece 2 is held and piece 3 is withdrawn.
  for id in 1..=3 { expect_reply(rig, registration(id), "OK {id}") }
  _ = ask(ann, "TAKE ann", "PIECE 1 ")
  expect_reply(ann, "ACK 1{angles()}", "OK 1")
  _ = ask(ann, "TAKE ann", "PIECE 2 ")
  expect_reply(rig, "WITHDRAW 3 cy", "OK 3")

  refused = register_until_full(rig, 4)
  bo = connect(port)
  dropped = log_until_full(bo, 4)
  correction = "CORRECT {dropped} bo {dropped} {dropped + 1} 0 0"
  for request in ["WITHDRAW {dropped} bo", correction, "RELOG 1 bo", "REINSTATE 3"] {
    expect_reply(bo, request, "ERR full")
  }

  expect_reply(bo, "RESULTS {dropped}", "HELD {dropped} bo")
  disconnect(bo)
  wait_until(() => reply_to(rig, "RESULTS {dropped}") == "QUEUED {dropped}", "bo's piece went back")
  (free, filed) = (refused - dropped, dropped - 3)
  expect_reply(rig, "STATUS", "STATUS queued {free} held 1 filed {filed} withdrawn 1")
  _ = exec.stop(server, :kill, 10s)

  larger_server = start_server(port)
  cy = connect(port)
  expect_reply(cy, "STATUS", "STATUS queued {free + 1} held 0 filed {filed} withdrawn 1")
  _ = ask(cy, "TAKE cy", "PIECE {dropped} ")
  expect_reply(cy, "ACK {dropped}{angles()}", "OK {dropped}")
  expect_reply(cy, registration(refused), "OK {refused}")
  expect_reply(cy, "REINSTATE 3", "OK 3")
  stop_server(larger_server)
}

// ## Data and connections together

// The ways in which a client can make the server hold memory for it.
fn openings() -> List<Text> {
  long_request = "{"STATUS".pad_end(4_096)}\n"
  [
    "",
    " ".repeat(4_000),
    "ACK 1{" 1/1".repeat(1_000)}\n\n{"x ".repeat(2_048)}\n",
    "TAKE bo\n",
    "TAKE bo\n{long_request.repeat(16)}",
  ]
}

// Everyone that the server lets in is served until it stops. This starts with piece 1 at the front.
fn crowd_in_on_data(port: net.Port, opening: Str) {
  server = start_server(port, memory(small_memory_mb))
  ann = connect(port)
  _ = ask(ann, "TAKE ann", "PIECE 1 ")

  crowd = crowd_in(port)
  if crowd.size < 100 { panic("only {crowd.size} clients were let in") }
  for socket in crowd { socket.add(opening) }
  expect_reply(ann, "RESULTS 1", "HELD 1 ann")

  stop_server(server)

  // When memory is short, the listener sends away clients that have stalled partway through a line.
  has_stalled = not opening.is_empty() and not opening.ends_with("\n")
  for socket in crowd {
    reason = read_goodbye(socket)
    if reason != "stopping" and not (has_stalled and reason == "full") { panic("BYE {reason}") }
  }
}

// A server that's full of data still has room for its clients, whether they take pieces or wait.
fn fill_with_both(port: net.Port, are_pieces_filed: Bool) {
  server = start_empty_server(port)
  (ann, bo) = (connect(port), connect(port))
  expect_reply(bo, registration(1), "OK 1")
  _ = ask(ann, "TAKE ann", "PIECE 1 ")
  if are_pieces_filed {
    work_until_full(bo, :file, first_depth: 2)
  } else {
    _ = register_until_full(bo, 2)
  }

  crowd = crowd_in(port)
  for socket in crowd { expect_reply(socket, "RESULTS 1", "HELD 1 ann") }
  expect_reply(ann, "RESULTS 1", "HELD 1 ann")
  stop_server(server)

  for opening in openings() { crowd_in_on_data(port, opening) }
}

fn main() {
  port = settings.port("PORT") else panic("PORT isn't set")
  fill_with_connections(port)
  replace_all_idle_clients_with_a_crowd(port)
  replace_just_one_idle_client_with_one_newcomer(port)
  keep_every_logger(port)
  fill_with_data(port)
  for are_pieces_filed in [false, true] { fill_with_both(port, are_pieces_filed) }
}
