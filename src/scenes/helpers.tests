// What the scenes of several subjects share.
import server/scenarios { kill, power_loss, send_sigterm, start, write_bytes }
import ../model { Stop }

// ## Talking to the server

// Sends a request on the named connection, which stays open. Returns the reply, which is empty if
// there's none within a second.
pub fn send(connection: Str, request: Str) -> Text { exchange(connection, "{request}\n") }

pub fn receive(connection: Str) -> Text { exchange(connection, "") }

// A waiter that nobody wakes still looks up once a second, which `receive` would wait for.
pub fn already_received(connection: Str) -> Text { exchange(connection, "", 1ms) }

pub fn exchange(connection: Str, text: Str, timeout: Duration = 1s) -> Text {
  write_bytes(connection, text, timeout).bytes().utf8_lossy().trim_end()
}

// ## Stopping it

pub fn shut_down(stop: Stop) {
  match stop {
    :sigterm => send_sigterm()
    :kill => kill()
    :power_loss => power_loss()
  }
}

pub fn restart(stop: Stop) {
  shut_down(stop)
  start([])
}

// ## Pieces

// Piece n covers the nth metre of the hole, and has one structure.
pub fn registration(id: Int) -> Text { "REGISTER {(id - 1) * 1000} {id * 1000} 90 60 45/120" }

pub fn piece_line(id: Int) -> Text {
  "PIECE {id} {(id - 1) * 1000} {id * 1000} 90.00 60.00 45.00/120.00"
}

pub fn register_pieces(count: Int) {
  for id in 1..=count { expect send("rig", registration(id)) == "OK {id}" }
}

pub const first_registration = "REGISTER 1000 1450 90 60 90/0"
pub const first_piece = "PIECE 1 1000 1450 90.00 60.00 90.00/0.00"

pub fn give_ann_the_first_piece() {
  expect send("rig", first_registration) == "OK 1"
  expect send("ann", "TAKE ann") == first_piece
}

// Piece 2 was meant to end at 1900.
pub fn register_with_a_mistake() {
  expect send("rig", "REGISTER 1000 1450 90 60 90/0") == "OK 1"
  expect send("rig", "REGISTER 1450 19000 90 60") == "OK 2"
  expect send("rig", "REGISTER 20000 20400 90 60") == "OK 3"
}

pub fn register_three_in_a_row() {
  expect send("rig", "REGISTER 1000 1450 90 60 90/0") == "OK 1"
  expect send("rig", "REGISTER 1450 1900 90 60") == "OK 2"
  expect send("rig", "REGISTER 1900 2300 90 60") == "OK 3"
}

// Has a new logger take each of these pieces in turn.
pub fn expect_given_out(ids: [Int]) {
  for id in ids {
    expect send("taker of {id}", "TAKE di").starts_with("PIECE {id} ")
  }
}
