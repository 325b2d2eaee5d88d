// What the scripts use to run the server with little memory, and to fill that with pieces.
import exec
import net
import system
import ./client { ask, reply_to }

// This is several times what one client can register in the memory that the scripts allow.
pub const too_many_pieces = 50_000

pub const most_structures = 100

pub fn memory(megabytes: Int) -> List<exec.EnvVar> {
  [exec.EnvVar { name: "STET_MEMORY", value: system.any_setting("{megabytes}M") }]
}

// These do for a piece's structures, and for its results too.
pub fn angles(structures: Int = most_structures) -> Text { " 45/60".repeat(structures) }

pub fn registration(depth: Int, structures: Int = most_structures) -> Text {
  "REGISTER {depth} {depth + 1} 90 60{angles(structures)}"
}

// What's done each time that a piece is registered.
pub type Work = register | file | withdraw

// Registers pieces `spacing` apart, and does the work after each, until the server says ERR full.
pub fn work_until_full(
  socket: net.Conn,
  work: Work,
  first_depth: Int,
  spacing: Int = 1,
  structures: Int = most_structures,
) {
  for round in 0..too_many_pieces {
    id = try_change(socket, registration(first_depth + round * spacing, structures)) else return
    request = match work {
      :register => continue
      :file => {
        (taken, _) = ask(socket, "TAKE bo", "PIECE ").cut(' ')
        "ACK {taken}{angles(structures)}"
      }
      :withdraw => "WITHDRAW {id} cy"
    }

    if try_change(socket, request) is none { return }
  }

  panic("nothing was refused")
}

// Returns the number in the reply, or none once the server is full.
fn try_change(socket: net.Conn, request: Str) -> Text? {
  reply = reply_to(socket, request)
  if reply == "ERR full" { return none }
  reply.strip_prefix("OK ") else panic("{request} got {reply}")
}
