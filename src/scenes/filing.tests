// ORIENT and ACK.
import server/scenarios
import ../main { with_server }
import ./helpers { disconnect, piece_line, register_pieces, send }

with scenarios

test "a logger can have the bench do its trigonometry" {
  with_server(() => {
    expect send("ann", "ORIENT 90 60 90/0 60/180") == "ORIENTED 180.00/30.00 0.00/0.00"
    expect send("ann", "ORIENT 90 60") == "ORIENTED"
    expect send("ann", "ORIENT 90") == "ERR syntax"
    expect send("ann", "ORIENT 90 60 91/0") == "ERR range"
  })
}

test "a piece is queued, held and then filed under its logger's name" {
  with_server(() => {
    expect send("rig", "REGISTER 0 450 90 60 45/120 10/0") == "OK 1"
    expect send("rig", "RESULTS 1") == "QUEUED 1"
    expect send("ann", "TAKE ann") == "PIECE 1 0 450 90.00 60.00 45.00/120.00 10.00/0.00"
    expect send("rig", "RESULTS 1") == "HELD 1 ann"
    expect send("ann", "ACK 1 360/45.5 -10/90") == "OK 1"
    expect send("rig", "RESULTS 1") == "FILED 1 ann 0.00/45.50 350.00/90.00"
    expect send("rig", "SHOW 1") == "PIECE 1 0 450 90.00 60.00 45.00/120.00 10.00/0.00"
    expect send("rig", "{each("SHOW", "RESULTS", "ACK")} 2") == "ERR missing"
  })
}

test "only the connection that has a piece can file it, and only once" {
  with_server(() => {
    register_pieces(2)
    expect send("ann", "TAKE ann") == piece_line(1)
    expect send("other ann", "TAKE ann") == piece_line(2)
    expect send("other ann", "ACK 1 1/1") == "ERR not_held"
    expect send("rig", "ACK 1 1/1") == "ERR not_held"
    expect send("ann", "ACK 1 2/2") == "OK 1"
    expect send("ann", "ACK 1 3/3") == "ERR filed"

    disconnect("ann")
    expect send("rig", "RESULTS 1") == "FILED 1 ann 2.00/2.00"
    expect send("rig", "STATUS") == "STATUS queued 0 held 1 filed 1"
  })
}

test "a logger whose results are refused keeps its piece" {
  with_server(() => {
    register_pieces(1)
    expect send("ann", "TAKE ann") == piece_line(1)
    expect send("ann", "ACK 1") == "ERR count"
    expect send("ann", "ACK 1 1/1 2/2") == "ERR count"
    expect send("ann", "ACK 1 1/90.01") == "ERR range"
    expect send("ann", "ACK 1 1/90") == "OK 1"
  })
}

test "a piece with no structures is acknowledged with no results" {
  with_server(() => {
    expect send("rig", "REGISTER 0 450 90 60") == "OK 1"
    expect send("ann", "TAKE ann\nACK 1\nRESULTS 1")
      == "PIECE 1 0 450 90.00 60.00\nOK 1\nFILED 1 ann"
  })
}
