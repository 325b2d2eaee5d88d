// Runs the built server with the largest pieces and many clients at once, and then checks every
// result after a kill. The test runner sets PROGRAM and PORT.
import exec
import net
import settings
import tasks
import ./client { ask, connect, start_server, stop_server }

const driller_count = 20
const logger_count = 200
const pieces_per_logger = 50
const piece_count = logger_count * pieces_per_logger

// Registers a share of the pieces, from the bottom of the hole up.
fn drill(port: net.Port, driller: Int) {
  socket = connect(port)
  structures = " 89.99/359.99".repeat(100)
  for round in 0..piece_count / driller_count {
    end = (piece_count - round * driller_count - driller) * 100
    _ = ask(socket, "REGISTER {end - 100} {end} 359.99 -89.99{structures}", "OK ")
  }
}

// Drops one piece and logs its share of the rest. Returns each piece's number and expected results.
fn log_pieces(port: net.Port, name: Str) -> List<(Text, Text)> {
  _ = ask(connect(port), "TAKE {name}", "PIECE ")

  socket = connect(port)
  var filed = List<(Text, Text)>()
  for _ in 0..pieces_per_logger {
    piece = ask(socket, "TAKE {name}", "PIECE ")
    words = piece.words().list()
    results = ask(socket, "ORIENT {words[3..].join(" ")}", "ORIENTED ")
    id = ask(socket, "ACK {words[0]} {results}", "OK ")
    filed.push((id, "{name} {results}"))
  }

  filed
}

fn main() {
  port = settings.port("PORT") else panic("PORT isn't set")
  first_server = start_server(port)
  (_, by_logger) = tasks.all(
    () => tasks.map_index(driller_count, driller => drill(port, driller)),
    () => tasks.map_index(logger_count, logger => log_pieces(port, "logger-{logger}")),
  )
  _ = exec.stop(first_server, :kill, 10s)

  second_server = start_server(port)
  office = connect(port)
  filed = Map.of_pairs(by_logger.flatten())
  if filed.size != piece_count { panic("a piece was filed twice") }
  for id, expected in filed {
    if ask(office, "RESULTS {id}", "FILED {id} ") != expected { panic("piece {id} has changed") }
  }

  _ = ask(office, "STATUS", "STATUS queued 0 held 0 filed {piece_count}")
  stop_server(second_server)
}
