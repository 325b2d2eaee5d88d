// WITHDRAW.
import server/scenarios
import ../main { with_server }
import ../model { Stop }
import ./helpers { piece_line, register, register_pieces, restart, send, three_with_a_typo }

with scenarios

test "a withdrawn piece frees its logger and its depths, and its record stays" {
  with_server(() => {
    register(three_with_a_typo)
    expect send("ann", "TAKE ann").starts_with("PIECE 1 ")
    expect send("ann", "WITHDRAW 1 ann") == "OK 1"
    expect send("ann", "TAKE ann") == "PIECE 2 1450 19000 90.00 60.00"
    expect send("ann", "ACK 2") == "OK 2"
    expect send("rig", "WITHDRAW 2 cy") == "OK 2"
    expect send("rig", "RESULTS 1") == "WITHDRAWN 1 ann"
    expect send("rig", "RESULTS 2") == "WITHDRAWN 2 cy FILED ann"
    expect send("rig", "REGISTER 1000 1900 90 60") == "OK 4"
    expect send("rig", "STATUS") == "STATUS queued 2 held 0 filed 0 withdrawn 2"

    restart(each(Stop.all))
    expect send("office", "SHOW 1") == "PIECE 1 1000 1450 90.00 60.00 90.00/0.00"
    expect send("office", "RESULTS 2") == "WITHDRAWN 2 cy FILED ann"
    expect send("office", "LIST 0 30000") == "LISTED 4:1000-1900 3:20000-20400"
  })
}

test "a withdrawn piece can't be changed or acknowledged, whatever it was before" {
  with_server(() => {
    register_pieces(3)
    expect send("ann", "TAKE ann\nACK 1 1/1\nTAKE ann").ends_with(piece_line(2))
    id = each(1..=3)
    expect send("ann", "WITHDRAW {id} cy") == "OK {id}"
    for request in [
      "WITHDRAW {id} di",
      "CORRECT {id} di 0 9000 0 0",
      "RELOG {id} di",
      "ACK {id} 1/1",
      "ACK {id}",
    ] {
      expect send("ann", request) == "ERR withdrawn"
    }

    expect send("ann", "RESULTS {id}").starts_with("WITHDRAWN {id} cy")
  })
}

test "a piece can't be withdrawn from another connection, whatever name is given" {
  with_server(() => {
    register_pieces(1)
    expect send("ann", "TAKE ann") == piece_line(1)
    expect send("rig", "WITHDRAW 1 {each("ann", "cy")}") == "ERR held ann"
    expect send("ann", "ACK 1 1/1") == "OK 1"
  })
}
