// REGISTER, and how its arguments are read.
import tasks
import server/scenarios
import ../main { with_server }
import ./helpers { send }

with scenarios

test "pieces are numbered as they're registered, and a refused one takes no number" {
  with_server(() => {
    expect send("rig", "REGISTER 1000 1450 90 60 45/120") == "OK 1"
    expect send("rig", "REGISTER 1449 2000 90 60") == "ERR overlap 1"
    expect send("rig", "REGISTER 2000 1450 90 60") == "ERR interval"
    expect send("rig", "REGISTER 1450 2000 90 60") == "OK 2"
  })
}

test "words may have any spaces and tabs between them, but a pair or a number is one word" {
  with_server(() => {
    expect send("rig", "REGISTER\t0   100\t90 60 90/0  ") == "OK 1"
    expect send("rig", "SHOW 001") == "PIECE 1 0 100 90.00 60.00 90.00/0.00"
    expect send("rig", "REGISTER 100 200 90 60 45 / 120") == "ERR syntax"
    expect send("rig", "REGISTER 100 200 90,5 60") == "ERR syntax"
  })
}

test "the first bad argument decides a refusal, unless there are too few" {
  with_server(() => {
    expect send("rig", "REGISTER 5 5 400 60") == "ERR interval"
    expect send("rig", "REGISTER 0 5 400 x") == "ERR range"
    expect send("rig", "REGISTER 0 5 x 400") == "ERR syntax"
    expect send("rig", "REGISTER 5 5 400") == "ERR syntax"
    expect send("rig", "STATUS") == "STATUS queued 0 held 0 filed 0"
  })
}

test "when several drillers register the same depths at once, only one succeeds" {
  with_server(() => {
    replies =
      simulate(only: [], () => tasks.map_index(3, i => send("rig-{i}", "REGISTER {i} 9 0 60")))
    expect replies.sorted() == ["ERR overlap 1", "ERR overlap 1", "OK 1"]
  })
}
