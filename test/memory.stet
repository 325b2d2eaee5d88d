// Starts the built server on data that there's barely memory for, or too little. The test runner
// sets PROGRAM and PORT.
import exec
import io
import net
import settings
import tasks
import ./client {
  ask, connect, expect_reply, reply_to, server_command, start_server, stop_server,
  try_to_start_server,
}
import ./filling { Work, memory, registration, work_until_full }

const piece_count = 20_000

// Many clients share each sync of the disk, which would otherwise take most of the time.
const client_count = 50

fn register_large_pieces(port: net.Port) {
  server = start_server(port)
  tasks.each_index(client_count, client => {
    socket = connect(port)
    for round in 0..piece_count / client_count {
      reply = reply_to(socket, registration(round * client_count + client))
      if not reply.starts_with("OK ") { panic("a piece got {reply}") }
    }
  })

  stop_server(server)
}

fn expect_refusal(port: net.Port, megabytes: Int) {
  run = exec.run(server_command(port), exec.Start { settings: memory(megabytes) }, 20s)
  if run.status is not :exited(1)
      or not run.unchecked_output.is_empty()
      or not run.error.contains("STET_MEMORY") {
    panic("with {megabytes} MB, the server didn't refuse to start as it should")
  }
}

// The server has room for four connections for each MB, and every one of them is answered.
fn expect_answers(port: net.Port, megabytes: Int) {
  crowd = List.filled_by(4 * megabytes, _ => connect(port))
  for socket in crowd {
    for (question, answer) in [
      ("STATUS", "STATUS "),
      ("SHOW 1", "PIECE 1 "),
      ("LIST 0 1000", "LISTED"),
    ] {
      _ = ask(socket, question, answer)
    }
  }
}

// Whatever its memory, a server either refuses to start or answers.
fn try_each_size(port: net.Port) {
  for megabytes in reverse 16..64 {
    if try_to_start_server(port, memory(megabytes)) is some(server) {
      expect_answers(port, megabytes)
      stop_server(server)
    } else {
      expect_refusal(port, megabytes)
    }
  }
}

// Small pieces fill the memory in larger steps, as the bench's lists grow.
fn restart_when_full(port: net.Port, megabytes: Int, structures: Int, work: Work) {
  io.remove_tree("data")
  server = start_server(port, memory(megabytes))
  tasks.each_index(client_count, client => {
    work_until_full(
      connect(port),
      work,
      first_depth: client,
      spacing: client_count,
      structures: structures,
    )
  })

  _ = exec.stop(server, :kill, 10s)

  restarted = start_server(port, memory(megabytes))
  expect_answers(port, megabytes)
  stop_server(restarted)
}

fn main() {
  port = settings.port("PORT") else panic("PORT isn't set")
  register_large_pieces(port)
  try_each_size(port)
  expect_refusal(port, 32)

  server = start_server(port, memory(64))
  expect_reply(connect(port), "STATUS", "STATUS queued {piece_count} held 0 filed 0")
  stop_server(server)

  for work in Work.all {
    for structures in [0, 100] { restart_when_full(port, 16, structures, work) }
  }
}
