// What outlasts a shutdown, a kill or a power failure.
import server/scenarios { send_sigterm, set_disk_fault, start }
import ../main { with_server }
import ../model { Stop }
import ./helpers { disconnect, exchange, piece_line, register_pieces, registration, restart, send }

with scenarios

test "results, depths and the order of the queue survive a restart" {
  with_server(() => {
    register_pieces(5)
    for i, name in ["ann", "bo", "cy"] { expect send(name, "TAKE {name}") == piece_line(i + 1) }
    expect send("ann", "ACK 1 10/20") == "OK 1"
    for name in ["bo", "cy"] { disconnect(name) }

    expect send("rig", "STATUS") == "STATUS queued 4 held 0 filed 1"
    restart(each(Stop.all))
    expect send("new rig", "RESULTS 1") == "FILED 1 ann 10.00/20.00"
    expect send("new rig", registration(1)) == "ERR overlap 1"
    expect send("new rig", registration(6)) == "OK 6"
    for id in [3, 2, 4, 5, 6] { expect send("logger {id}", "TAKE di") == piece_line(id) }
  })
}

test "a piece that's held at a restart is given out again, ahead of those never taken" {
  with_server(() => {
    register_pieces(2)
    expect send("ann", "TAKE ann") == piece_line(1)
    restart(each(Stop.all))
    expect send("ann again", "ACK 1 10/20") == "ERR not_held"
    expect send("bo", "TAKE bo") == piece_line(1)
  })
}

test "pieces that are held at a restart keep their order" {
  with_server(() => {
    register_pieces(7)
    for id in 1..=5 { expect send("before {id}", "TAKE ann") == piece_line(id) }
    restart(each(Stop.all))
    for id in 1..=7 { expect send("after {id}", "TAKE bo") == piece_line(id) }
  })
}

test "a shutdown keeps the order of held pieces, whatever their loggers are in the middle of" {
  with_server(() => {
    register_pieces(4)
    for id in 1..=4 { expect send("before {id}", "TAKE ann") == piece_line(id) }
    expect exchange("before 2", "ACK 2 10/") == ""

    // The sync outlasts the shutdown, so this request is cut off as it waits.
    set_disk_fault(:slow(10s))
    expect send("before 3", registration(5)) == ""
    send_sigterm()

    set_disk_fault(:ok)
    start([])
    for id in 1..=4 { expect send("after {id}", "TAKE bo") == piece_line(id) }
  })
}
