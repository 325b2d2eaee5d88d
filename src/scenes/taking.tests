// TAKE: waiting in line, and how a logger loses its piece.
import server/scenarios { close, wait, write_bytes_until }
import ../main { with_server }
import ./helpers {
  already_received, disconnect, exchange, join_the_line, piece_line, receive, register_pieces,
  registration, send,
}

with scenarios

test "a logger has one piece at a time" {
  with_server(() => {
    register_pieces(2)
    expect send("ann", "TAKE ann") == piece_line(1)
    expect send("ann", "TAKE ann") == "ERR holding 1"
    expect send("ann", "STATUS") == "STATUS queued 1 held 1 filed 0"
  })
}

test "waiting loggers are served in the order of their arrival, however long they wait" {
  with_server(() => {
    for name in ["ann", "gone", "bo", "cy"] { expect send(name, "TAKE {name}") == "" }
    close("gone")
    wait(3h)

    simulate(only: [], () => {
      expect send("rig", "{registration(1)}\n{registration(2)}") == "OK 1\nOK 2"
    })

    expect ["ann", "bo", "cy"].map(name => receive(name)) == [piece_line(1), piece_line(2), ""]
  })
}

test "a waiting logger gets a new or a dropped piece at once" {
  with_server(() => {
    for name in ["ann", "bo"] { join_the_line(name) }
    register_pieces(1)
    expect already_received("ann") == piece_line(1)
    disconnect("ann")
    expect already_received("bo") == piece_line(1)
  })
}

test "a wait ends when its seconds are up, and holds back no earlier reply" {
  with_server(() => {
    expect send("ann", "TAKE ann 0") == "NONE"
    expect send("ann", "STATUS\nTAKE ann 5") == "STATUS queued 0 held 0 filed 0"
    wait(5s)
    expect receive("ann") == "NONE"
  })
}

test "a logger that disconnects returns its piece to the front of the queue" {
  with_server(() => {
    register_pieces(2)
    expect send("ann", "TAKE ann") == piece_line(1)
    disconnect("ann")
    expect send("bo", "TAKE bo") == piece_line(1)
  })
}

test "a logger that's silent for an hour loses its piece to one that's waiting" {
  with_server(() => {
    register_pieces(1)
    expect send("ann", "TAKE ann") == piece_line(1)
    expect send("bo", "TAKE bo") == ""
    wait(59m)
    expect receive("bo") == ""
    wait(2m)
    expect receive("ann") == "BYE idle" and receive("bo") == piece_line(1)
  })
}

test "a logger has 30 seconds from a line's first byte to finish it, or loses its piece" {
  with_server(() => {
    register_pieces(1)
    expect send("ann", "TAKE ann") == piece_line(1)
    expect send("bo", "TAKE bo") == ""
    expect exchange("ann", "ACK 1 ", 28s) == ""
    expect exchange("ann", each("", "10/2")) == ""
    expect already_received("bo") == ""
    wait(2s)
    expect already_received("ann") == "BYE idle" and already_received("bo") == piece_line(1)
  })
}

test "a line that's finished in time is carried out, however long the silence before it" {
  with_server(() => {
    register_pieces(1)
    expect send("ann", "TAKE ann") == piece_line(1)
    wait(59m)
    expect exchange("ann", "ACK 1 10/2", 29s) == ""
    expect send("ann", "0") == "OK 1"
    expect send("ann", "RESULTS 1") == "FILED 1 ann 10.00/20.00"
  })
}

test "part of a line that's sent behind a TAKE doesn't cut the wait short" {
  with_server(() => {
    expect exchange("ann", "TAKE ann\nACK 1 ") == ""
    wait(5m)
    register_pieces(1)
    expect receive("ann") == piece_line(1)
    expect send("ann", "10/20") == "OK 1"
  })
}

test "a waiter that leaves with many requests unread doesn't hold up the next in line" {
  with_server(() => {
    expect exchange("ann", "TAKE ann\n{"STATUS\n".repeat(3_000)}") == ""
    expect send("bo", "TAKE bo") == ""
    close("ann")
    register_pieces(1)
    expect receive("bo") == piece_line(1)
  })
}

test "a logger that leaves its replies unread for a minute loses its piece" {
  with_server(() => {
    expect send("rig", "REGISTER 0 450 90 60{" 45/120".repeat(100)}") == "OK 1"
    expect send("ann", "TAKE ann").starts_with("PIECE 1 ")
    _ = write_bytes_until("ann", "SHOW 1\n".repeat(500), 0s, _ => true)
    wait(58s)
    expect send("office", "RESULTS 1") == "HELD 1 ann"
    wait(4s)
    expect send("office", "RESULTS 1") == "QUEUED 1"
  })
}
