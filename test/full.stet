// Runs the built server with little memory, and fills it with connections and then with data. A
// simulated server has no memory limit, so only a script can do this. The test runner sets PORT.
import exec
import io
import net
import settings
import tasks
import ./client { ask, expect_reply, reply_to, start_server, stop_server }

// Each of these is several times what fits in `small_memory`.
const too_many_connections = 5_000
const too_many_pieces = 50_000

fn small_memory() -> List<exec.EnvVar> { [exec.EnvVar { name: "STET_MEMORY", value: "32M" }] }

fn connect(port: net.Port) -> net.Conn { net.connect("127.0.0.1", port) }

fn angles() -> Text { " 45/60".repeat(100) }

fn registration(id: Int) -> Text { "REGISTER {id} {id + 1} 90 60{angles()}" }

// Asks again for up to a minute, while the server gets round to a connection that has closed.
fn wait_until<E>(is_done: fn() -> Bool fails E, what: Str) {
  for _ in 0..600 {
    if is_done() { return }
    _ = tasks.sleep(100ms)
  }

  panic("it never happened that {what}")
}

// Returns the connections that the server took before it turned one away.
fn crowd_in(port: net.Port) -> List<net.Conn> {
  var crowd = List<net.Conn>()
  for _ in 0..too_many_connections {
    socket = connect(port)
    reply = reply_to(socket, "RESULTS 1")
    if reply == "BYE full" { return crowd }
    if reply != "HELD 1 ann" { panic("a newcomer got {reply}") }
    crowd.push(socket)
  }

  panic("nobody was turned away")
}

// A newcomer is turned away, and those who were there first lose nothing.
fn fill_with_connections(port: net.Port) {
  server = start_server(port, small_memory())
  ann = connect(port)
  expect_reply(ann, registration(1), "OK 1")
  _ = ask(ann, "TAKE ann", "PIECE 1 ")

  var crowd = crowd_in(port)
  expect_reply(connect(port), registration(2), "BYE full")
  for socket in crowd {
    expect_reply(socket, "STATUS", "STATUS queued 0 held 1 filed 0")
  }

  expect_reply(ann, "ACK 1{angles()}", "OK 1")

  crowd.clear()
  wait_until(() => reply_to(connect(port), registration(2)) == "OK 2", "a newcomer was let in")
  stop_server(server)
}

// Returns the number that the first piece to be refused would have had.
fn register_until_full(rig: net.Conn, first: Int) -> Int {
  for id in first..too_many_pieces {
    reply = reply_to(rig, registration(id))
    if reply == "ERR full" { return id }
    if reply != "OK {id}" { panic("piece {id} got {reply}") }
  }

  panic("no piece was refused")
}

// Returns the piece whose results were refused, which the logger still has.
fn log_until_full(bo: net.Conn, first: Int) -> Int {
  for id in first..too_many_pieces {
    _ = ask(bo, "TAKE bo 0", "PIECE {id} ")
    reply = reply_to(bo, "ACK {id}{angles()}")
    if reply == "ERR full" {
      expect_reply(bo, "RESULTS {id}", "HELD {id} bo")
      return id
    }

    if reply != "OK {id}" { panic("the results of piece {id} got {reply}") }
  }

  panic("no results were refused")
}

// What's refused changes nothing, and a piece that's dropped meanwhile keeps its new place. This
// starts with piece 1 filed and piece 2 queued.
fn fill_with_data(port: net.Port) {
  server = start_server(port, small_memory())
  (ann, rig) = (connect(port), connect(port))
  _ = ask(ann, "TAKE ann", "PIECE 2 ")

  refused = register_until_full(rig, 3)
  dropped = log_until_full(connect(port), 3)
  wait_until(() => reply_to(rig, "RESULTS {dropped}") == "QUEUED {dropped}", "bo's piece went back")
  (free, filed) = (refused - dropped, dropped - 2)
  expect_reply(rig, "STATUS", "STATUS queued {free} held 1 filed {filed}")
  _ = exec.stop(server, :kill, 10s)

  larger_server = start_server(port)
  cy = connect(port)
  expect_reply(cy, "STATUS", "STATUS queued {free + 1} held 0 filed {filed}")
  _ = ask(cy, "TAKE cy", "PIECE {dropped} ")
  expect_reply(cy, "ACK {dropped}{angles()}", "OK {dropped}")
  expect_reply(cy, registration(refused), "OK {refused}")
  stop_server(larger_server)
}

// A server that's full of data still has room for everyone that it lets in.
fn fill_with_both(port: net.Port) {
  io.remove_tree("data")
  server = start_server(port, small_memory())
  (ann, rig) = (connect(port), connect(port))
  expect_reply(rig, registration(1), "OK 1")
  _ = ask(ann, "TAKE ann", "PIECE 1 ")
  _ = register_until_full(rig, 2)

  crowd = crowd_in(port)
  for socket in crowd { expect_reply(socket, "RESULTS 1", "HELD 1 ann") }
  expect_reply(ann, "RESULTS 1", "HELD 1 ann")
  stop_server(server)
}

fn main() {
  port = settings.port("PORT") else panic("PORT isn't set")
  fill_with_connections(port)
  fill_with_data(port)
  fill_with_both(port)
}
