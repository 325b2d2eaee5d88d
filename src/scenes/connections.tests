// Lines that are too long, and what a shutdown does to each kind of connection.
import server/scenarios { checkpoint, send_sigterm }
import ../main { with_server }
import ./helpers { piece_line, receive, register_pieces, send }

with scenarios

test "a line that's too long closes the connection" {
  with_server(() => {
    expect send("rig", "REGISTER 0 100 90 60{" ".repeat(4_096)}") == "BYE long"
  })
}

test "a line may have 4,096 bytes, and no more" {
  with_server(() => {
    expect send("rig", "REGISTER 0 100 90 60".pad_end(4_096)) == "OK 1"
    expect send("rig", "REGISTER 100 200 90 60".pad_end(4_097)) == "BYE long"
  })
}

test "a logger that's cut off for a line that's too long returns its piece" {
  with_server(() => {
    register_pieces(2)
    expect send("ann", "TAKE ann") == piece_line(1)
    expect send("ann", each("HELLO", "ACK 1").pad_end(5_000)) == "BYE long"
    expect send("bo", "TAKE bo") == piece_line(1)
  })
}

test "a shutdown doesn't wait for an idle client" {
  with_server(() => {
    expect send("rig", "REGISTER 0 100 90 60") == "OK 1"
    since = checkpoint()
    send_sigterm()
    expect since.exit_codes() == [0] and checkpoint().at - since.at < 1000
    expect receive("rig") == "BYE stopping"
  })
}

// A waiter looks up once a second to see whether the server is stopping.
test "a shutdown ends a logger's wait" {
  with_server(() => {
    expect send("ann", "TAKE ann") == ""
    since = checkpoint()
    send_sigterm()
    expect since.exit_codes() == [0] and checkpoint().at - since.at < 1100
    expect receive("ann") == "NONE\nBYE stopping"
  })
}

test "a shutdown doesn't pass a held piece on to a waiting logger" {
  with_server(() => {
    register_pieces(1)
    expect send("ann", "TAKE ann") == piece_line(1)
    expect send("bo", "TAKE bo") == ""
    send_sigterm()
    expect receive("ann") == "BYE stopping" and receive("bo") == "NONE\nBYE stopping"
  })
}
