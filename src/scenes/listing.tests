// LIST.
import server/scenarios
import ../main { with_server }
import ./helpers { register, send, three_with_a_typo }

with scenarios

test "LIST gives the pieces that overlap its depths, and not those that touch them" {
  with_server(() => {
    register(three_with_a_typo)
    expect send("rig", "LIST 1450 20000") == "LISTED 2:1450-19000"
    expect send("rig", "LIST 1449 1451") == "LISTED 1:1000-1450 2:1450-19000"
    expect send("rig", "LIST 19000 20000") == "LISTED"
    expect send("rig", "LIST 5 5") == "ERR interval"
  })
}

test "LIST gives 100 pieces at most, and says if it left any out" {
  with_server(() => {
    var hundred = "LISTED"
    for id in 1..=101 {
      expect send("rig", "REGISTER {id * 10 - 10} {id * 10} 90 60") == "OK {id}"
      if id <= 100 { hundred.add(" {id}:{id * 10 - 10}-{id * 10}") }
    }

    expect send("rig", "LIST 0 2000") == "{hundred} MORE"
    expect send("rig", "LIST 0 1000") == hundred
    expect send("rig", "LIST 1000 2000") == "LISTED 101:1000-1010"
  })
}
