// A disk that's full, slow or failing.
import server/scenarios { checkpoint, close, set_disk_fault, wait, write_bytes }
import ../main { with_server }
import ../model { Stop }
import ./helpers {
  disconnect, exchange, expect_given_out, free_disk, piece_line, receive, register_pieces,
  registration, restart, send,
}

with scenarios

// Waits until the log takes records again, but not for the second after which the server tries to
// save a dropped piece's move by itself. So any such move is still unsaved.
fn free_disk_before_a_retry() {
  set_disk_fault(:ok)
  wait(200ms)
}

test "on a full disk, changes are refused and a dropped piece still goes back" {
  with_server(() => {
    register_pieces(1)
    expect send("ann", "TAKE ann") == piece_line(1)
    set_disk_fault(:full)
    since = checkpoint()
    expect send("rig", registration(2)) == "ERR disk"
    expect since.was_logged("can't save a change")
    expect send("ann", "ACK 1 10/20") == "ERR disk"
    expect send("rig", "STATUS") == "STATUS queued 0 held 1 filed 0"
    close("ann")
    expect send("bo", "TAKE bo") == piece_line(1)

    free_disk()
    expect send("bo", "ACK 1 30/40") == "OK 1"
    expect send("rig", registration(2)) == "OK 2"
  })
}

test "a piece that's dropped on a bad disk keeps its new place, once the disk works again" {
  with_server(() => {
    register_pieces(2)
    for i, name in ["ann", "bo"] { expect send(name, "TAKE {name}") == piece_line(i + 1) }
    set_disk_fault(each(:full, :error))
    expect exchange("rig", "{registration(3)}\n", 5s) != "OK 3"
    close("bo")
    wait(1m)

    set_disk_fault(:ok)
    wait(1m)
    restart(each(Stop.all))
    expect send("cy", "TAKE cy") == piece_line(2)
  })
}

test "a dropped piece's place is saved by the next reply or a shutdown, with no time to spare" {
  with_server(() => {
    register_pieces(2)
    for i, name in ["ann", "bo"] { expect send(name, "TAKE {name}") == piece_line(i + 1) }
    set_disk_fault(:full)
    disconnect("bo")

    free_disk_before_a_retry()
    stop = each(Stop.all)
    if stop is not :sigterm { expect send("rig", registration(3)) == "OK 3" }
    restart(stop)
    expect send("cy", "TAKE cy") == piece_line(2)
  })
}

test "a piece that's filed before its move is saved leaves a log that opens" {
  with_server(() => {
    register_pieces(1)
    expect send("ann", "TAKE ann") == piece_line(1)
    set_disk_fault(:full)
    close("ann")
    expect send("bo", "TAKE bo") == piece_line(1)

    free_disk_before_a_retry()
    expect send("bo", "ACK 1 10/20") == "OK 1"
    restart(:sigterm)
    expect send("office", "RESULTS 1") == "FILED 1 bo 10.00/20.00"
  })
}

test "on a full disk, a correction is refused last of all, and changes nothing" {
  with_server(() => {
    register_pieces(2)
    expect send("ann", "TAKE ann\nACK 1 10/20\nTAKE ann").ends_with(piece_line(2))
    set_disk_fault(:full)
    for request in ["WITHDRAW 2 cy", "CORRECT 2 cy 1000 1500 90 60", "RELOG 1 cy"] {
      expect send("ann", request) == "ERR disk"
    }

    expect send("ann", "CORRECT 2 cy 0 1500 90 60") == "ERR overlap 1"
    expect send("rig", "WITHDRAW 2 cy") == "ERR held ann"
    expect send("rig", "STATUS") == "STATUS queued 0 held 1 filed 1"
    expect send("rig", "LIST 0 9000") == "LISTED 1:0-1000 2:1000-2000"

    free_disk()
    expect send("rig", "RELOG 1 cy") == "OK 3"
  })
}

test "a piece that's withdrawn or corrected before its move is saved leaves the right queue" {
  with_server(() => {
    register_pieces(3)
    for i, name in ["ann", "bo", "cy"] { expect send(name, "TAKE {name}") == piece_line(i + 1) }
    set_disk_fault(:full)
    for name in ["bo", "cy"] { disconnect(name) }

    free_disk_before_a_retry()
    is_corrected = each(false, true)
    request = if is_corrected { "CORRECT 2 di 1000 1500 90 60" } else { "WITHDRAW 2 di" }
    expect send("rig", request) == if is_corrected { "OK 4" } else { "OK 2" }
    restart(each(Stop.all))
    expect_given_out(if is_corrected { [3, 4, 1] } else { [3, 1] })
  })
}

test "on a full disk, a reinstatement is refused last of all, and changes nothing" {
  with_server(() => {
    register_pieces(3)
    expect send("rig", "WITHDRAW 1 cy\nWITHDRAW 2 cy\nCORRECT 3 cy 1500 3000 90 60")
      == "OK 1\nOK 2\nOK 4"
    set_disk_fault(:full)
    expect [1, 2, 3, 4, 5].map(id => send("rig", "REINSTATE {id}"))
      == ["ERR disk", "ERR overlap 4", "ERR replaced 4", "ERR not_withdrawn", "ERR missing"]
    expect send("rig", "RESULTS 1") == "WITHDRAWN 1 cy"
    expect send("rig", "LIST 0 9000") == "LISTED 4:1500-3000"

    free_disk()
    expect send("rig", "REINSTATE 1") == "OK 1"
  })
}

test "a reinstated piece is at the back, even if its move to the front had yet to be saved" {
  with_server(() => {
    register_pieces(3)
    for i, name in ["ann", "bo", "cy"] { expect send(name, "TAKE {name}") == piece_line(i + 1) }
    set_disk_fault(:full)
    for name in ["cy", "bo"] { disconnect(name) }

    free_disk_before_a_retry()
    expect send("rig", "WITHDRAW 2 di\nREINSTATE 2") == "OK 2\nOK 2"
    restart(each(Stop.all))
    expect_given_out([3, 1, 2])
  })
}

test "a bench that says ERR disk gives its results, but after a restart not until there's room" {
  with_server(() => {
    register_pieces(1)
    expect send("ann", "TAKE ann\nACK 1 180/30").ends_with("OK 1")
    set_disk_fault(:full)
    expect send("rig", registration(2)) == "ERR disk"
    expect send("office", "RESULTS 1") == "FILED 1 ann 180.00/30.00"

    restart(each(Stop.all))
    expect send("new office", "RESULTS 1") == "BYE disk"
    set_disk_fault(:ok)
    wait(1m)
    expect send("later office", "RESULTS 1") == "FILED 1 ann 180.00/30.00"
  })
}

test "nobody hears of a piece before it's on the disk" {
  with_server(() => {
    expect send("ann", "TAKE ann") == ""
    set_disk_fault(:slow(10s))
    expect send("rig", registration(1)) == ""
    expect send("other rig", registration(1)) == ""
    expect send("office", "SHOW 1") == ""
    expect receive("ann") == ""

    wait(10s)
    expect ["rig", "other rig", "office", "ann"].map(name => receive(name))
      == ["OK 1", "ERR overlap 1", piece_line(1), piece_line(1)]
  })
}

test "a confirmation isn't held back by the next request's sync" {
  with_server(() => {
    set_disk_fault(:slow(10s))
    expect send("rig", "{registration(1)}\n{registration(2)}") == ""
    wait(10s)
    expect receive("rig") == "OK 1"
  })
}

test "a change that can't be synced isn't confirmed" {
  with_server(() => {
    set_disk_fault(:error)
    reply = write_bytes("rig", "{registration(1)}\n", 1m)
    expect reply.bytes() == "BYE disk\n" and reply.is_closed()
  })
}
