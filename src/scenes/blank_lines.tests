// Blank lines, which aren't requests.
import server/scenarios { checkpoint, send_sigterm, wait }
import ../main { with_server }
import ./helpers { exchange, piece_line, receive, register_pieces, send }

with scenarios

test "a blank line gets no reply, even on a new connection" {
  with_server(() => {
    register_pieces(1)
    expect send("office", "\n \t\r\nSTATUS") == "STATUS queued 1 held 0 filed 0"
    expect send("office", each("", "\r\r", " ".repeat(4_096))) == ""
    expect send("office", " ".repeat(4_097)) == "BYE long"
  })
}

test "a blank line starts the hour of silence afresh" {
  with_server(() => {
    register_pieces(1)
    expect send("ann", "TAKE ann") == piece_line(1)
    for _ in 0..3 {
      for name in ["ann", "stranger"] { expect send(name, "") == "" }
      wait(59m)
    }

    expect send("office", "RESULTS 1") == "HELD 1 ann" and receive("stranger") == ""
    wait(2m)
    expect receive("ann") == "BYE idle" and receive("stranger") == "BYE idle"
  })
}

test "a blank line has 30 seconds of its own, and takes none from the next line" {
  with_server(() => {
    register_pieces(1)
    expect send("ann", "TAKE ann") == piece_line(1)
    expect exchange("ann", " ", 29s) == ""
    for _ in 0..3 { expect exchange("ann", "\n ", 29s) == "" }
    expect send("ann", "RESULTS 1") == "HELD 1 ann"
    expect exchange("ann", "\n ", 31s) == "BYE idle"
  })
}

test "a shutdown doesn't wait for a client whose last line was blank" {
  with_server(() => {
    expect send("ann", "") == ""
    since = checkpoint()
    send_sigterm()
    expect since.exit_codes() == [0] and checkpoint().at - since.at < 1000
    expect receive("ann") == "BYE stopping"
  })
}
