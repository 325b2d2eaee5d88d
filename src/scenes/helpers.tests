// What the scenes of several subjects share.
import server/scenarios { kill, power_loss, send_sigterm, start, write_bytes }
import ../model { Stop }

// ## Talking to the server

// Sends a request on the named connection, which stays open. Returns the reply, which is empty if
// there's none within a second.
pub fn send(connection: Str, request: Str) -> Text { exchange(connection, "{request}\n") }

pub fn receive(connection: Str) -> Text { exchange(connection, "") }

// A waiter that nobody wakes still looks up once a second, which `receive` would wait for.
pub fn already_received(connection: Str) -> Text { exchange(connection, "", 1ms) }

pub fn exchange(connection: Str, text: Str, timeout: Duration = 1s) -> Text {
  write_bytes(connection, text, timeout).bytes().utf8_lossy().trim_end()
}

// ## Stopping it

pub fn shut_down(stop: Stop) {
  match stop {
    :sigterm => send_sigterm()
    :kill => kill()
    :power_loss => power_loss()
  }
}

pub fn restart(stop: Stop) {
  shut_down(stop)
  start([])
}

// ## Pieces

// Registers a piece for each of these lists of arguments, on a bench that has none yet.
pub fn register(pieces: [Text]) {
  for at, values in pieces { expect send("rig", "REGISTER {values}") == "OK {at + 1}" }
}

// Piece n covers the nth metre of the hole, and has one structure.
fn metre(id: Int) -> Text { "{(id - 1) * 1000} {id * 1000} 90 60 45/120" }

pub fn registration(id: Int) -> Text { "REGISTER {metre(id)}" }

pub fn piece_line(id: Int) -> Text {
  "PIECE {id} {(id - 1) * 1000} {id * 1000} 90.00 60.00 45.00/120.00"
}

pub fn register_pieces(count: Size) { register(List.filled_by(count, at => metre(at + 1))) }

// A piece whose one structure works out to 180/30, as it's registered and as TAKE gives it.
pub const first_values = "1000 1450 90 60 90/0"
pub const first_piece = "PIECE 1 1000 1450 90.00 60.00 90.00/0.00"

pub const three_in_a_row: List<Text> = [first_values, "1450 1900 90 60", "1900 2300 90 60"]

// Piece 2 was meant to end at 1900.
pub const three_with_a_typo: List<Text> = [first_values, "1450 19000 90 60", "20000 20400 90 60"]

// Has a new logger take each of these pieces in turn.
pub fn expect_given_out(ids: [Int]) {
  for id in ids {
    expect send("taker of {id}", "TAKE di").starts_with("PIECE {id} ")
  }
}
