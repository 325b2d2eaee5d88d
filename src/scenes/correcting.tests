// CORRECT and RELOG.
import server/scenarios
import ../main { with_server }
import ../model { Stop }
import ./helpers {
  already_received, disconnect, expect_given_out, join_the_line, register, register_pieces, restart,
  send, three_with_a_typo,
}

with scenarios

test "a correction frees the mistaken depths, keeps the piece's place, and outlasts a restart" {
  with_server(() => {
    register(three_with_a_typo)
    expect send("rig", "REGISTER 1900 2300 90 60") == "ERR overlap 2"
    expect send("rig", "CORRECT 2 cy 1450 1900 90 60") == "OK 4"
    expect send("rig", "REGISTER 1900 2300 90 60") == "OK 5"

    restart(each(Stop.all))
    expect send("office", "RESULTS 2") == "REPLACED 2 cy 4"
    expect send("office", "SHOW 2") == "PIECE 2 1450 19000 90.00 60.00"
    expect send("office", "LIST 0 30000")
      == "LISTED 1:1000-1450 4:1450-1900 5:1900-2300 3:20000-20400"
    expect send("office", "STATUS") == "STATUS queued 4 held 0 filed 0 withdrawn 1"
    expect_given_out([1, 4, 3, 5])
  })
}

test "a refused correction changes nothing, and takes no number" {
  with_server(() => {
    register(three_with_a_typo)
    expect send("rig", "CORRECT 2 cy 1400 20100 90 60") == "ERR overlap 1"
    expect send("rig", "CORRECT 2 cy 1450 20100 90 60") == "ERR overlap 3"
    expect send("rig", "CORRECT 9 cy 5 5 90 60") == "ERR interval"
    expect send("rig", "WITHDRAW 9 cy") == "ERR missing"
    expect send("rig", "WITHDRAW 2") == "ERR syntax"
    expect send("rig", "RELOG 2 cy") == "ERR not_filed"
    expect send("rig", "STATUS") == "STATUS queued 3 held 0 filed 0"
    expect send("rig", "REGISTER 0 10 90 60") == "OK 4"
  })
}

test "a logger that corrects its piece has the replacement, under its own name" {
  with_server(() => {
    register(three_with_a_typo)
    expect send("ann", "TAKE ann").starts_with("PIECE 1 ")
    expect send("rig", "WITHDRAW 1 ann") == "ERR held ann"
    expect send("rig", "CORRECT 1 ann 1000 1500 90 60") == "ERR held ann"
    expect send("ann", "CORRECT 1 cy 1000 1450 90 60 90/0 45/120") == "OK 4"
    expect send("rig", "RESULTS 4") == "HELD 4 ann"
    expect send("ann", "ACK 1 180/30") == "ERR withdrawn"
    expect send("ann", "ACK 4 180/30") == "ERR count"
    expect send("ann", "ACK 4 180/30 265.58/37.89") == "OK 4"
  })
}

test "a replacement that's dropped goes to the front, and may be corrected in turn" {
  with_server(() => {
    register(three_with_a_typo)
    expect send("ann", "TAKE ann").starts_with("PIECE 1 ")
    expect send("bo", "TAKE bo").starts_with("PIECE 2 ")
    expect send("bo", "CORRECT 2 bo 1450 1900 90 60") == "OK 4"
    disconnect("bo")
    expect send("rig", "CORRECT 4 cy 1450 1950 90 60") == "OK 5"

    restart(each(Stop.all))
    expect send("office", "RESULTS 2") == "REPLACED 2 bo 4"
    expect_given_out([5, 1, 3])
  })
}

test "the replacement of a filed piece joins the back of the queue" {
  with_server(() => {
    register_pieces(2)
    expect send("ann", "TAKE ann\nACK 1 10/20").ends_with("OK 1")
    expect send("rig", "CORRECT 1 cy 0 900 90 60") == "OK 3"
    if each(false, true) { restart(:kill) }
    expect send("office", "RESULTS 1") == "REPLACED 1 cy 3 FILED ann 10.00/20.00"
    expect_given_out([2, 3])
  })
}

test "a piece with wrong results is logged again, and both results can be read" {
  with_server(() => {
    register(three_with_a_typo)
    expect send("ann", "TAKE ann").starts_with("PIECE 1 ")
    expect send("rig", "RELOG 1 cy") == "ERR not_filed"
    expect send("ann", "ACK 1 30/18") == "OK 1"
    expect_given_out([2, 3])
    join_the_line("bo")
    expect send("rig", "RELOG 1 cy") == "OK 4"
    expect already_received("bo") == "PIECE 4 1000 1450 90.00 60.00 90.00/0.00"
    expect send("bo", "ACK 4 180/30") == "OK 4"
    expect send("rig", "RESULTS 1") == "REPLACED 1 cy 4 FILED ann 30.00/18.00"
    expect send("rig", "RESULTS 4") == "FILED 4 bo 180.00/30.00"
    expect send("rig", "STATUS") == "STATUS queued 0 held 2 filed 1 withdrawn 1"
    expect send("rig", "RELOG 1 cy") == "ERR withdrawn"
  })
}
