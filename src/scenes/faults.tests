// Each of these runs many times, with a crash, a power failure or a bad disk at each step in turn.
import server/scenarios { close, wait }
import ../main { with_server }
import ./helpers {
  expect_given_out, piece_line, register_pieces, registration, restart, send, time_to_recover,
}

with scenarios

test "whatever fails, a confirmed piece is kept, and a retry doesn't register it twice" {
  with_server(() => {
    reply = simulate(() => send("rig", registration(1)))

    wait(time_to_recover)
    retry = send("new rig", registration(1))
    expect retry == "ERR overlap 1" or (retry == "OK 1" and reply != "OK 1")
    restart(:power_loss)
    expect send("office", "STATUS") == "STATUS queued 1 held 0 filed 0"
  })
}

test "whatever fails, confirmed results are kept, and a piece is filed just once" {
  with_server(() => {
    register_pieces(1)
    expect send("ann", "TAKE ann") == piece_line(1)
    reply = simulate(() => send("ann", "ACK 1 10/20"))

    close("ann")
    wait(time_to_recover)
    taken = send("bo", "TAKE bo 0")
    was_filed = taken == "NONE"
    expect was_filed or (taken == piece_line(1) and reply != "OK 1")
    expect send("bo", "ACK 1 30/40") == if was_filed { "ERR filed" } else { "OK 1" }

    restart(:power_loss)
    expect send("office", "RESULTS 1")
      == if was_filed { "FILED 1 ann 10.00/20.00" } else { "FILED 1 bo 30.00/40.00" }
  })
}

test "whatever fails, a correction is all or nothing, and a retry doesn't make it twice" {
  with_server(() => {
    register_pieces(1)
    expect send("ann", "TAKE ann\nACK 1 10/20").ends_with("OK 1")
    request = "CORRECT 1 cy 0 900 90 60"
    reply = simulate(() => send("rig", request))

    wait(time_to_recover)
    listed = send("new rig", "LIST 0 9000")
    was_made = listed == "LISTED 2:0-900"
    expect was_made or (listed == "LISTED 1:0-1000" and reply != "OK 2")
    expect send("new rig", request) == if was_made { "ERR withdrawn" } else { "OK 2" }

    restart(:power_loss)
    expect send("office", "RESULTS 1") == "REPLACED 1 cy 2 FILED ann 10.00/20.00"
    expect send("office", "STATUS") == "STATUS queued 1 held 0 filed 0 withdrawn 1"
  })
}

test "whatever fails, a confirmed withdrawal is kept" {
  with_server(() => {
    register_pieces(1)
    reply = simulate(() => send("rig", "WITHDRAW 1 cy"))

    wait(time_to_recover)
    retry = send("new rig", "WITHDRAW 1 cy")
    expect retry == "ERR withdrawn" or (retry == "OK 1" and reply != "OK 1")
    restart(:power_loss)
    expect send("bo", "TAKE bo 0") == "NONE"
  })
}

test "whatever fails, a confirmed reinstatement is kept, and a retry doesn't move the piece" {
  with_server(() => {
    register_pieces(2)
    expect send("rig", "WITHDRAW 1 cy") == "OK 1"
    reply = simulate(() => send("rig", "REINSTATE 1"))

    wait(time_to_recover)
    expect send("new rig", registration(3)) == "OK 3"
    retry = send("new rig", "REINSTATE 1")
    was_made = retry == "ERR not_withdrawn"
    expect was_made or (retry == "OK 1" and reply != "OK 1")

    restart(:power_loss)
    expect send("office", "STATUS") == "STATUS queued 3 held 0 filed 0"
    expect_given_out(if was_made { [2, 1, 3] } else { [2, 3, 1] })
  })
}

test "whatever fails as a filed piece is reinstated, it keeps its results and isn't given out" {
  with_server(() => {
    register_pieces(1)
    expect send("ann", "TAKE ann\nACK 1 10/20\nWITHDRAW 1 cy").ends_with("OK 1\nOK 1")
    reply = simulate(() => send("rig", "REINSTATE 1"))

    wait(time_to_recover)
    restart(:power_loss)
    results = send("office", "RESULTS 1")
    expect results == "FILED 1 ann 10.00/20.00"
      or (results == "WITHDRAWN 1 cy FILED ann 10.00/20.00" and reply != "OK 1")
    expect send("bo", "TAKE bo 0") == "NONE"
  })
}
