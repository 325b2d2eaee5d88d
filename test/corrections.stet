// Runs the built server with 50,000 pieces, and corrects, lists, withdraws and reinstates them all
// over the queue. The test runner sets PROGRAM and PORT.
import exec
import net
import settings
import tasks
import ./client { ask, connect, expect_reply, start_server, stop_server }

const piece_count = 50_000

// Many clients share each sync of the disk, which would otherwise take most of the time.
const client_count = 100

// Piece numbers depend on which client is first, so pieces are known by their depths.
fn depths(metre: Int) -> Text { "{metre * 1000} {metre * 1000 + 900}" }

// Runs `work` for each metre of the hole, and returns what it gave for each.
fn for_each_metre<E>(
  port: net.Port,
  work: concurrent fn(net.Conn, Int) -> Text fails E,
) -> List<Text> {
  rounds = piece_count / client_count
  tasks
    .map_index(client_count, client => {
      socket = connect(port)
      var replies = List<Text>()
      for round in 0..rounds { replies.push(work(socket, client * rounds + round)) }
      replies
    })
    .flatten()
}

// The longest request and the longest listing that there can be.
fn try_the_largest(socket: net.Conn) {
  deepest = Int.max_value()
  var listing = "LISTED", id = ""
  for start in deepest - 101..deepest {
    id = ask(socket, "REGISTER {start} {start + 1} 0 0", "OK ")
    if start < deepest - 1 { listing.add(" {id}:{start}-{start + 1}") }
  }

  values = "{deepest - 1} {deepest} 359.99 -89.99{" 89.99/359.99".repeat(100)}"
  replacement = ask(socket, "CORRECT {id} {"n".repeat(64)} {values}", "OK ")
  for request in ["WITHDRAW {replacement} cy", "REINSTATE {replacement}"] {
    expect_reply(socket, request, "OK {replacement}")
  }

  expect_reply(socket, "SHOW {replacement}", "PIECE {replacement} {values}")
  expect_reply(socket, "LIST {deepest - 101} {deepest}", "{listing} MORE")
}

fn main() {
  port = settings.port("PORT") else panic("PORT isn't set")
  first_server = start_server(port)
  ids = for_each_metre(
    port,
    (socket, metre) => ask(socket, "REGISTER {depths(metre)} 90 60", "OK "),
  )
  replacements = for_each_metre(port, (socket, metre) => {
    ask(socket, "CORRECT {ids[metre]} cy {depths(metre)} 91 61", "OK ")
  })

  // This withdraws all but the first ten pieces that were registered.
  kept = List.filled_by(10, at => ids.find("{at + 1}") else panic("a number was skipped"))
  _ = for_each_metre(port, (socket, metre) => {
    (id, start) = (replacements[metre], metre * 1000)
    expect_reply(socket, "LIST {start} {start + 1000}", "LISTED {id}:{start}-{start + 900}")
    if kept.has(metre) { "" } else { ask(socket, "WITHDRAW {id} cy", "OK ") }
  })

  _ = exec.stop(first_server, :kill, 10s)
  second_server = start_server(port)
  ann = connect(port)
  expect_reply(ann, "STATUS", "STATUS queued 10 held 0 filed 0 withdrawn {2 * piece_count - 10}")
  for metre in kept {
    id = replacements[metre]
    expect_reply(ann, "TAKE ann", "PIECE {id} {depths(metre)} 91.00 61.00")
    expect_reply(ann, "ACK {id}", "OK {id}")
  }

  _ = for_each_metre(port, (socket, metre) => {
    id = replacements[metre]
    reply = if kept.has(metre) { "ERR not_withdrawn" } else { "OK {id}" }
    expect_reply(socket, "REINSTATE {id}", reply)
    expect_reply(socket, "REINSTATE {ids[metre]}", "ERR replaced {id}")
    reply
  })

  _ = exec.stop(second_server, :kill, 10s)
  third_server = start_server(port)
  bo = connect(port)
  counts = "queued {piece_count - 10} held 0 filed 10 withdrawn {piece_count}"
  expect_reply(bo, "STATUS", "STATUS {counts}")

  try_the_largest(bo)
  stop_server(third_server)
}
