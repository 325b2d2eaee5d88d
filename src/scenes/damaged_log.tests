// A log that has lost its end, and the note of what was confirmed, which shows that.
import tasks
import server/scenarios {
  checkpoint, close, kill, power_loss, read_file_bytes, remove_file, send_sigterm, set_disk_fault,
  start, wait, write_file,
}
import ../main { with_server }
import ../model { Model, Step, Stop }
import ./helpers {
  Small, exchange, free_disk, piece_line, register, register_pieces, registration, restart, send,
  shut_down,
}
import ./playing { Event, hang_up, play, play_shift }

with scenarios

fn contents(path: Str) -> List<u8> { read_file_bytes(path) else panic("{path} is missing") }

// Zeros follow the last record, as room for the next.
fn end_of_records(path: Str) -> Int {
  (contents(path).find_last_where(byte => byte != 0) else -1) + 1
}

// The log moves to the other file after each crash.
fn log_in_use() -> Text {
  if end_of_records("data/bench.0") > end_of_records("data/bench.1") {
    "data/bench.0"
  } else {
    "data/bench.1"
  }
}

type Damage = cut | zeroed | flipped(bit: Small) | emptied_with_the_other

fn damage_log(damage: Damage, from_end: u8) {
  path = log_in_use()
  var log = contents(path)
  at = max(end_of_records(path) - 1 - from_end, 0)
  match damage {
    :cut => log.truncate(at)
    :zeroed => for edit byte in log[at..] { byte = 0 }
    :flipped(bit) => log[at] ^= 1 << bit
    :emptied_with_the_other => {
      for name in ["data/bench.0", "data/bench.1"] { write_file(name, "") }
      return
    }
  }

  write_file(path, log)
}

// Starts the server, and returns false if it refuses its data.
fn try_to_start() -> Bool {
  since = checkpoint()
  start([])
  if since.output().contains("listening on") { return true }
  expect since.exit_codes() == [4] and not since.log_lines().is_empty()
  false
}

// What README.md says to do, to go on without the changes that a log has lost.
fn give_up_what_is_lost() {
  for path in ["data/answered", "data/bench.end"] { remove_file(path) }
}

// Returns where the log ended before the acknowledgement, and before the last registration.
fn file_one_piece_of_three() -> (Int, Int) {
  register(["0 100 90 60 90/0", "100 200 90 60 90/0"])
  expect send("ann", "TAKE ann").starts_with("PIECE 1 ")
  before_filing = end_of_records("data/bench.0")
  expect send("ann", "ACK 1 180/30") == "OK 1"
  before_third = end_of_records("data/bench.0")
  expect send("rig", "REGISTER 200 300 90 60") == "OK 3"
  (before_filing, before_third)
}

test "a log that has lost confirmed changes is refused until it's put back" {
  with_server(() => {
    (before_filing, before_third) = file_one_piece_of_three()
    if each(false, true) {
      kill()
    } else {
      set_disk_fault(:full)
      send_sigterm()
      set_disk_fault(:ok)
    }

    whole = contents("data/bench.0")
    var flipped = copy whole
    flipped[before_third + 20] ^= 1
    write_file(
      "data/bench.0",
      each(whole[..before_filing], whole[..before_third + 20], flipped[..]),
    )
    for _ in 0..2 { expect not try_to_start() }

    write_file("data/bench.0", whole)
    expect try_to_start()
    expect send("office", "RESULTS 1") == "FILED 1 ann 180.00/30.00"
    expect send("office", "REGISTER 900 1000 90 60") == "OK 4"
  })
}

test "someone may choose to go on without the changes that were lost" {
  with_server(() => {
    (before_filing, _) = file_one_piece_of_three()
    shut_down(each(:kill, :sigterm))
    write_file("data/bench.0", contents("data/bench.0")[..before_filing])
    for _ in 0..2 { expect not try_to_start() }

    give_up_what_is_lost()
    expect try_to_start()
    expect send("office", "STATUS") == "STATUS queued 2 held 0 filed 0"
    expect send("office", "REGISTER 200 300 90 60") == "OK 3"
    restart(:kill)
    expect send("new office", "STATUS") == "STATUS queued 3 held 0 filed 0"
  })
}

test "a piece whose results were given up is logged again, and its new results last" {
  with_server(() => {
    (before_filing, _) = file_one_piece_of_three()
    kill()
    write_file("data/bench.0", contents("data/bench.0")[..before_filing])
    expect not try_to_start()

    give_up_what_is_lost()
    expect try_to_start()
    expect send("bo", "TAKE bo") == "PIECE 1 0 100 90.00 60.00 90.00/0.00"
    expect send("bo", "ACK 1 181/31") == "OK 1"
    restart(:kill)
    expect send("office", "RESULTS 1") == "FILED 1 bo 181.00/31.00"
  })
}

test "damage with a good record after it can't be given up, and only a whole copy will do" {
  with_server(() => {
    (before_filing, before_third) = file_one_piece_of_three()
    kill()
    whole =
      ["data/answered", "data/bench.0", "data/bench.1"].map(path => (copy path, contents(path)))
    var damaged = contents("data/bench.0")
    damaged[(before_filing + before_third) / 2] ^= 1
    write_file("data/bench.0", damaged)
    expect not try_to_start()
    give_up_what_is_lost()
    expect not try_to_start()

    for (path, saved) in whole { write_file(path, saved) }
    expect try_to_start()
    expect send("office", "RESULTS 1") == "FILED 1 ann 180.00/30.00"
    expect send("office", "STATUS") == "STATUS queued 2 held 0 filed 1"
  })
}

test "a dropped piece's move counts as confirmed once the log has had it at a clean stop" {
  with_server(() => {
    register(["0 100 90 60", "100 200 90 60"])
    expect send("ann", "TAKE ann").starts_with("PIECE 1 ")
    expect send("bo", "TAKE bo").starts_with("PIECE 2 ")
    before_move = end_of_records("data/bench.0")
    close("bo")
    wait(1s)
    send_sigterm()
    write_file("data/bench.0", contents("data/bench.0")[..before_move])
    expect not try_to_start()

    give_up_what_is_lost()
    expect try_to_start()
    expect send("cy", "TAKE cy") == "PIECE 1 0 100 90.00 60.00"
  })
}

test "data with no note of what was confirmed opens, even on a full disk, and then gets one" {
  with_server(() => {
    register_pieces(1)
    send_sigterm()
    remove_file("data/answered")
    is_full = each(false, true)
    if is_full { set_disk_fault(:full) }
    since = checkpoint()
    expect try_to_start() and since.was_logged("taken to be whole")
    expect send("office", "RESULTS 1") == "QUEUED 1"
    if is_full {
      free_disk()
      expect send("office", registration(2)) == "OK 2"
    }

    kill()
    damage_log(:emptied_with_the_other, 0)
    expect not try_to_start()
  })
}

test "a note that's cut short is refused, and one that a power failure could have garbled isn't" {
  with_server(() => {
    register_pieces(1)
    kill()
    whole = contents("data/answered")
    at = each(0, 7, 11)
    write_file("data/answered", whole[..at])
    expect not try_to_start()

    var garbled = copy whole
    garbled[at] ^= 4
    write_file("data/answered", garbled)
    expect try_to_start()
    expect send("office", "RESULTS 1") == "QUEUED 1"
  })
}

test "of changes that are confirmed at the same time, the log can't lose even the last" {
  with_server(() => {
    replies =
      simulate(only: [], () => tasks.map_index(3, i => send("rig-{i}", registration(i + 1))))
    expect replies.sorted() == ["OK 1", "OK 2", "OK 3"]
    kill()
    damage_log(:cut, 30)  // The log may end with 16 bytes of its own, after the last record.
    expect not try_to_start()
  })
}

test "whatever fails as the note is made and first written, the bench starts again" {
  with_server(() => {
    register_pieces(1)
    kill()
    remove_file("data/answered")
    reply = simulate(() => {
      start([])
      send("new rig", registration(2))
    })

    power_loss()
    expect try_to_start()
    results = send("office", "RESULTS 2")
    expect results == "QUEUED 2" or (results == "ERR missing" and reply != "OK 2")
  })
}

test "however a shift ends and its log is damaged, the bench has all that it confirmed or refuses" (
  events: List<Event>,
  stop: Stop,
  damage: Damage,
  from_end: u8,
) {
  with_server(() => {
    var model = Model {}
    play_shift(edit model, List.filled(3, Event.drill([(45, 120)])) + events)
    if stop is :power_loss { wait(2s) }  // The last moments before one aren't covered.
    shut_down(stop)
    set_disk_fault(:ok)
    _ = model.reply_to(Step.restart(stop))

    whole = ["data/bench.0", "data/bench.1"].map(path => (copy path, contents(path)))
    damage_log(damage, from_end)
    if not try_to_start() {
      expect not try_to_start()
      for (path, log) in whole { write_file(path, log) }
      expect try_to_start()
    }

    hang_up("office")
    for id in 1..=model.cores.size {
      for step in [Step.show(id), :results(id)] { expect play(step) == model.reply_to(step) }
    }
  })
}

test "a log that has lost only what was never confirmed opens" {
  with_server(() => {
    register_pieces(1)
    expect send("ann", "TAKE ann") == piece_line(1)
    confirmed = end_of_records("data/bench.0")
    if each(false, true) {
      close("ann")
      wait(5s)
      expect send("rig", "RESULTS 1") == "QUEUED 1"
    } else {
      set_disk_fault(:slow(10s))
      expect exchange("ann", "ACK 1 10/20\n", 5s) == ""
    }

    kill()
    set_disk_fault(:ok)
    expect end_of_records("data/bench.0") > confirmed + 5
    write_file("data/bench.0", contents("data/bench.0")[..confirmed + each(0, 5)])
    expect try_to_start()
    expect send("office", "RESULTS 1") == "QUEUED 1"
  })
}
