// REINSTATE.
import server/scenarios
import ../main { with_server }
import ../model { Stop }
import ./helpers {
  already_received, expect_given_out, first_piece, join_the_line, register, restart, send,
  three_in_a_row,
}

with scenarios

test "a filed piece is reinstated with its results, and isn't given out again" {
  with_server(() => {
    register(three_in_a_row)
    expect send("ann", "TAKE ann\nACK 1 180/30") == "{first_piece}\nOK 1"
    expect send("rig", "WITHDRAW 1 cy") == "OK 1"
    expect send("rig", "REINSTATE 1") == "OK 1"

    if each(false, true) { restart(:kill) }
    expect send("office", "RESULTS 1") == "FILED 1 ann 180.00/30.00"
    expect send("office", "LIST 0 3000") == "LISTED 1:1000-1450 2:1450-1900 3:1900-2300"
    expect send("office", "STATUS") == "STATUS queued 2 held 0 filed 1"
    expect_given_out([2, 3])
    expect send("bo", "TAKE bo 0") == "NONE"
  })
}

test "a reinstated piece joins the back of the queue, takes no number, and outlasts a restart" {
  with_server(() => {
    register(three_in_a_row)
    expect send("rig", "WITHDRAW 1 cy") == "OK 1"
    expect send("rig", "REINSTATE 1") == "OK 1"
    expect send("rig", "RESULTS 1") == "QUEUED 1"
    expect send("rig", "REGISTER 2300 2700 90 60") == "OK 4"

    restart(each(Stop.all))
    expect_given_out([2, 3, 1, 4])
  })
}

test "a reinstated piece goes to a waiting logger, and not to the one that had it" {
  with_server(() => {
    register(three_in_a_row)
    expect send("ann", "TAKE ann") == first_piece
    expect_given_out([2, 3])
    expect send("ann", "WITHDRAW 1 ann") == "OK 1"
    join_the_line("bo")
    expect send("ann", "REINSTATE 1") == "OK 1"
    expect already_received("bo") == first_piece
    expect send("ann", "ACK 1 180/30") == "ERR not_held"
    expect send("bo", "ACK 1 180/30") == "OK 1"
  })
}

test "only a withdrawn piece can be reinstated" {
  with_server(() => {
    register(three_in_a_row)
    for request in ["REINSTATE", "REINSTATE 1 cy"] { expect send("rig", request) == "ERR syntax" }
    expect send("rig", "REINSTATE 0") == "ERR range"
    expect send("rig", "REINSTATE 9") == "ERR missing"
    expect send("rig", "REINSTATE 1") == "ERR not_withdrawn"
    expect send("rig", "STATUS") == "STATUS queued 3 held 0 filed 0"

    expect send("ann", "TAKE ann") == first_piece
    expect send("rig", "REINSTATE 1") == "ERR not_withdrawn"
    expect send("ann", "ACK 1 180/30\nREINSTATE 1") == "OK 1\nERR not_withdrawn"
  })
}

test "a replacement is for good, whatever becomes of the piece that took over" {
  with_server(() => {
    register(three_in_a_row)
    expect send("rig", "CORRECT 3 cy 1900 2200 90 60") == "OK 4"
    expect send("rig", "WITHDRAW 4 cy") == "OK 4"
    expect send("rig", "REINSTATE 3") == "ERR replaced 4"
    expect send("rig", "REINSTATE 4") == "OK 4"
    expect send("rig", "RESULTS 3") == "REPLACED 3 cy 4"
    expect send("rig", "STATUS") == "STATUS queued 3 held 0 filed 0 withdrawn 1"

    expect send("rig", "CORRECT 4 cy 1900 2250 90 60") == "OK 5"
    expect send("rig", "REINSTATE 3") == "ERR replaced 4"
    expect send("ann", "TAKE ann\nACK 1 180/30\nRELOG 1 cy").ends_with("OK 6")
    expect send("rig", "REINSTATE 1") == "ERR replaced 6"
  })
}

test "a piece may be withdrawn and reinstated again" {
  with_server(() => {
    register(three_in_a_row)
    for request in ["WITHDRAW 2 cy", "REINSTATE 2", "WITHDRAW 2 di"] {
      expect send("rig", request) == "OK 2"
    }

    restart(each(Stop.all))
    expect send("office", "RESULTS 2") == "WITHDRAWN 2 di"
    expect send("office", "REINSTATE 2") == "OK 2"
    expect send("office", "REINSTATE 2") == "ERR not_withdrawn"
    expect send("office", "STATUS") == "STATUS queued 3 held 0 filed 0"
  })
}

test "a piece can't be reinstated while others have its depths, and then takes them back" {
  with_server(() => {
    register(three_in_a_row)
    expect send("rig", "WITHDRAW 2 cy") == "OK 2"
    expect send("rig", "REGISTER 1899 1900 90 60") == "OK 4"
    expect send("rig", "CORRECT 1 cy 1000 1451 90 60") == "OK 5"
    expect send("rig", "REINSTATE 2") == "ERR overlap 5"
    expect send("rig", "WITHDRAW 5 cy") == "OK 5"
    expect send("rig", "REINSTATE 2") == "ERR overlap 4"
    expect send("rig", "RESULTS 2") == "WITHDRAWN 2 cy"
    expect send("rig", "WITHDRAW 4 cy") == "OK 4"
    expect send("rig", "REINSTATE 2") == "OK 2"

    restart(each(Stop.all))
    for request in ["REINSTATE 4", "REINSTATE 5", "REGISTER 1500 1600 90 60"] {
      expect send("office", request) == "ERR overlap 2"
    }

    expect send("office", "LIST 0 3000") == "LISTED 2:1450-1900 3:1900-2300"
  })
}
