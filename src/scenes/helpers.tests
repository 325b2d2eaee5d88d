// What the scenes of several subjects share.
import server/scenarios {
  close, kill, power_loss, send_sigterm, set_disk_fault, start, wait, write_bytes,
}
import ../model { Stop }

// A generated number is small, so that it often names a piece that exists.
pub type Small = Int where 0 <= it <= 6

// ## Talking to the server

// Long enough for the server to act on what a client did. It's far less than the second after which
// a waiter looks up or a move is tried again, so neither of those can hide a missed step.
pub const time_to_notice = 10ms

// Sends a request on the named connection, which stays open. Returns the reply, which is empty if
// there's none within a second.
pub fn send(connection: Str, request: Str) -> Text { exchange(connection, "{request}\n") }

pub fn receive(connection: Str) -> Text { exchange(connection, "") }

// A waiter that nobody wakes still looks up once a second, which `receive` would wait for.
pub fn already_received(connection: Str) -> Text { exchange(connection, "", 1ms) }

pub fn exchange(connection: Str, text: Str, timeout: Duration = 1s) -> Text {
  write_bytes(connection, text, timeout).bytes().utf8_lossy().trim_end()
}

// Has the logger of this name begin a TAKE that finds no piece.
pub fn join_the_line(logger: Str) {
  expect exchange(logger, "TAKE {logger}\n", time_to_notice) == ""
}

// Closes the connection, and gives the server time to take back any piece that it had.
pub fn disconnect(connection: Str) {
  close(connection)
  wait(time_to_notice)
}

// ## Restarts and the disk

// After a fault, the log goes on refusing records for a moment, and a move that it refused is tried
// again only once a second. This is ample for both.
pub const time_to_recover = 5s

pub fn free_disk() {
  set_disk_fault(:ok)
  wait(time_to_recover)
}

pub fn shut_down(stop: Stop) {
  match stop {
    :sigterm => send_sigterm()
    :kill => kill()
    :power_loss => power_loss()
  }
}

pub fn restart(stop: Stop) {
  shut_down(stop)
  start([])
}

// ## Pieces

// Registers a piece for each of these lists of arguments, on a bench that has none yet.
pub fn register(pieces: [Text]) {
  for at, values in pieces { expect send("rig", "REGISTER {values}") == "OK {at + 1}" }
}

// Piece n covers the nth metre of the hole, and has one structure.
fn metre(id: Int) -> Text { "{(id - 1) * 1000} {id * 1000} 90 60 45/120" }

pub fn registration(id: Int) -> Text { "REGISTER {metre(id)}" }

pub fn piece_line(id: Int) -> Text {
  "PIECE {id} {(id - 1) * 1000} {id * 1000} 90.00 60.00 45.00/120.00"
}

pub fn register_pieces(count: Size) { register(List.filled_by(count, at => metre(at + 1))) }

// A piece whose one structure works out to 180/30, as it's registered and as TAKE gives it.
pub const first_values = "1000 1450 90 60 90/0"
pub const first_piece = "PIECE 1 1000 1450 90.00 60.00 90.00/0.00"

pub const three_in_a_row: List<Text> = [first_values, "1450 1900 90 60", "1900 2300 90 60"]

// Piece 2 was meant to end at 1900.
pub const three_with_a_typo: List<Text> = [first_values, "1450 19000 90 60", "20000 20400 90 60"]

// Has a new logger take each of these pieces in turn.
pub fn expect_given_out(ids: [Int]) {
  for id in ids {
    expect send("taker of {id}", "TAKE di").starts_with("PIECE {id} ")
  }
}
