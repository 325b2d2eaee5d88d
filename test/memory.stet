// Starts the built server on data that there's barely memory for, or too little. The test runner
// sets PROGRAM and PORT.
import exec
import net
import settings
import system
import tasks
import ./client { expect_reply, reply_to, server_command, start_server, stop_server }

const piece_count = 20_000

// Many clients share each sync of the disk, which would otherwise take most of the time.
const client_count = 50

fn memory(megabytes: Int) -> List<exec.EnvVar> {
  [exec.EnvVar { name: "STET_MEMORY", value: system.any_setting("{megabytes}M") }]
}

fn connect(port: net.Port) -> net.Conn { net.connect("127.0.0.1", port) }

fn registration(depth: Int, structures: Int) -> Text {
  "REGISTER {depth} {depth + 1} 90 60{" 45/60".repeat(structures)}"
}

fn register_large_pieces(port: net.Port) {
  server = start_server(port)
  tasks.each_index(client_count, client => {
    socket = connect(port)
    for round in 0..piece_count / client_count {
      reply = reply_to(socket, registration(round * client_count + client, 100))
      if not reply.starts_with("OK ") { panic("a piece got {reply}") }
    }
  })

  stop_server(server)
}

fn expect_refusal(port: net.Port, megabytes: Int) {
  run = exec.run(server_command(port), exec.Start { settings: memory(megabytes) }, 20s)
  if run.status is not :exited(1)
      or not run.unchecked_output.is_empty()
      or not run.error.contains("STET_MEMORY") {
    panic("with {megabytes} MB, the server didn't refuse to start as it should")
  }
}

fn main() {
  port = settings.port("PORT") else panic("PORT isn't set")
  register_large_pieces(port)
  expect_refusal(port, 32)

  server = start_server(port, memory(64))
  expect_reply(connect(port), "STATUS", "STATUS queued {piece_count} held 0 filed 0")
  stop_server(server)
}
