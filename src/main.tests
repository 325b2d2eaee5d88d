// These tests run the real main on a simulated network, disk and clock.
import server/scenarios {
  checkpoint, close, kill, power_loss, read_file_bytes, remove_file, send_sigterm, set_disk_fault,
  start, wait, write_bytes, write_file,
}
import ./angles { Degrees }
import ./model { Model, Step, Stop, Tilt }
import ./scenes/helpers {
  already_received, exchange, first_piece, first_registration, give_ann_the_first_piece, piece_line,
  receive, register_pieces, registration, restart, send, shut_down,
}
import ./scenes/playing { Event, Small, hang_up, play, play_shift }

with scenarios

pub fn with_server(scenario: fn()) {
  scenarios.run(main, settings: ["--listen", "127.0.0.1:8090"], scenario)
}

// ## A log that has lost its end

fn contents(path: Str) -> List<u8> { read_file_bytes(path) else panic("{path} is missing") }

// Zeros follow the last record, as room for the next.
fn end_of_records(path: Str) -> Int {
  (contents(path).find_last_where(byte => byte != 0) else -1) + 1
}

// Starts the server, and returns false if it refuses its data.
fn try_to_start() -> Bool {
  since = checkpoint()
  start([])
  if since.output().contains("listening on") { return true }
  expect since.exit_codes() == [4] and not since.log_lines().is_empty()
  false
}

// What README.md says to do, to go on without the changes that a log has lost.
fn give_up_what_is_lost() {
  for path in ["data/answered", "data/bench.end"] { remove_file(path) }
}

// Returns where the log ended before the acknowledgement, and before the last registration.
fn file_one_piece_of_three() -> (Int, Int) {
  expect send("rig", "REGISTER 0 100 90 60 90/0") == "OK 1"
  expect send("rig", "REGISTER 100 200 90 60 90/0") == "OK 2"
  expect send("ann", "TAKE ann").starts_with("PIECE 1 ")
  before_filing = end_of_records("data/bench.0")
  expect send("ann", "ACK 1 180/30") == "OK 1"
  before_third = end_of_records("data/bench.0")
  expect send("rig", "REGISTER 200 300 90 60") == "OK 3"
  (before_filing, before_third)
}

test "a log that has lost confirmed changes is refused until it's put back" {
  with_server(() => {
    (before_filing, before_third) = file_one_piece_of_three()
    if each(false, true) {
      kill()
    } else {
      set_disk_fault(:full)
      send_sigterm()
      set_disk_fault(:ok)
    }

    whole = contents("data/bench.0")
    var flipped = copy whole
    flipped[before_third + 20] ^= 1
    write_file(
      "data/bench.0",
      each(whole[..before_filing], whole[..before_third + 20], flipped[..]),
    )
    for _ in 0..2 { expect not try_to_start() }

    write_file("data/bench.0", whole)
    expect try_to_start()
    expect send("office", "RESULTS 1") == "FILED 1 ann 180.00/30.00"
    expect send("office", "REGISTER 900 1000 90 60") == "OK 4"
  })
}

test "someone may choose to go on without the changes that were lost" {
  with_server(() => {
    (before_filing, _) = file_one_piece_of_three()
    shut_down(each(:kill, :sigterm))
    write_file("data/bench.0", contents("data/bench.0")[..before_filing])
    for _ in 0..2 { expect not try_to_start() }

    give_up_what_is_lost()
    expect try_to_start()
    expect send("office", "STATUS") == "STATUS queued 2 held 0 filed 0"
    expect send("office", "REGISTER 200 300 90 60") == "OK 3"
    restart(:kill)
    expect send("new office", "STATUS") == "STATUS queued 3 held 0 filed 0"
  })
}

test "a piece whose results were given up is logged again, and its new results last" {
  with_server(() => {
    (before_filing, _) = file_one_piece_of_three()
    kill()
    write_file("data/bench.0", contents("data/bench.0")[..before_filing])
    expect not try_to_start()

    give_up_what_is_lost()
    expect try_to_start()
    expect send("bo", "TAKE bo") == "PIECE 1 0 100 90.00 60.00 90.00/0.00"
    expect send("bo", "ACK 1 181/31") == "OK 1"
    restart(:kill)
    expect send("office", "RESULTS 1") == "FILED 1 bo 181.00/31.00"
  })
}

test "damage with a good record after it can't be given up, and only a whole copy will do" {
  with_server(() => {
    (before_filing, before_third) = file_one_piece_of_three()
    kill()
    whole =
      ["data/answered", "data/bench.0", "data/bench.1"].map(path => (copy path, contents(path)))
    var damaged = contents("data/bench.0")
    damaged[(before_filing + before_third) / 2] ^= 1
    write_file("data/bench.0", damaged)
    expect not try_to_start()
    give_up_what_is_lost()
    expect not try_to_start()

    for (path, saved) in whole { write_file(path, saved) }
    expect try_to_start()
    expect send("office", "RESULTS 1") == "FILED 1 ann 180.00/30.00"
    expect send("office", "STATUS") == "STATUS queued 2 held 0 filed 1"
  })
}

test "a dropped piece's move counts as confirmed once the log has had it at a clean stop" {
  with_server(() => {
    expect send("rig", "REGISTER 0 100 90 60") == "OK 1"
    expect send("rig", "REGISTER 100 200 90 60") == "OK 2"
    expect send("ann", "TAKE ann").starts_with("PIECE 1 ")
    expect send("bo", "TAKE bo").starts_with("PIECE 2 ")
    before_move = end_of_records("data/bench.0")
    close("bo")
    wait(1s)
    send_sigterm()
    write_file("data/bench.0", contents("data/bench.0")[..before_move])
    expect not try_to_start()

    give_up_what_is_lost()
    expect try_to_start()
    expect send("cy", "TAKE cy") == "PIECE 1 0 100 90.00 60.00"
  })
}

test "data with no note of what was confirmed opens, even on a full disk, and then gets one" {
  with_server(() => {
    register_pieces(1)
    send_sigterm()
    remove_file("data/answered")
    is_full = each(false, true)
    if is_full { set_disk_fault(:full) }
    since = checkpoint()
    expect try_to_start() and since.was_logged("taken to be whole")
    expect send("office", "RESULTS 1") == "QUEUED 1"
    if is_full {
      set_disk_fault(:ok)
      wait(5s)
      expect send("office", registration(2)) == "OK 2"
    }

    kill()
    damage_log(:emptied_with_the_other, 0)
    expect not try_to_start()
  })
}

test "a note that's cut short is refused, and one that a power failure could have garbled isn't" {
  with_server(() => {
    register_pieces(1)
    kill()
    whole = contents("data/answered")
    at = each(0, 7, 11)
    write_file("data/answered", whole[..at])
    expect not try_to_start()

    var garbled = copy whole
    garbled[at] ^= 4
    write_file("data/answered", garbled)
    expect try_to_start()
    expect send("office", "RESULTS 1") == "QUEUED 1"
  })
}

test "of changes that are confirmed at the same time, the log can't lose even the last" {
  with_server(() => {
    replies =
      simulate(only: [], () => tasks.map_index(3, i => send("rig-{i}", registration(i + 1))))
    expect replies.sorted() == ["OK 1", "OK 2", "OK 3"]
    kill()
    damage_log(:cut, 30)  // The log may end with 16 bytes of its own, after the last record.
    expect not try_to_start()
  })
}

test "whatever fails as the note is made and first written, the bench starts again" {
  with_server(() => {
    register_pieces(1)
    kill()
    remove_file("data/answered")
    reply = simulate(() => {
      start([])
      send("new rig", registration(2))
    })

    power_loss()
    expect try_to_start()
    results = send("office", "RESULTS 2")
    expect results == "QUEUED 2" or (results == "ERR missing" and reply != "OK 2")
  })
}

// The log moves to the other file after each crash.
fn log_in_use() -> Text {
  if end_of_records("data/bench.0") > end_of_records("data/bench.1") {
    "data/bench.0"
  } else {
    "data/bench.1"
  }
}

type Damage = cut | zeroed | flipped(bit: Small) | emptied_with_the_other

fn damage_log(damage: Damage, from_end: u8) {
  path = log_in_use()
  var log = contents(path)
  at = max(end_of_records(path) - 1 - from_end, 0)
  match damage {
    :cut => log.truncate(at)
    :zeroed => for edit byte in log[at..] { byte = 0 }
    :flipped(bit) => log[at] ^= 1 << bit
    :emptied_with_the_other => {
      for name in ["data/bench.0", "data/bench.1"] { write_file(name, "") }
      return
    }
  }

  write_file(path, log)
}

test "however a shift ends and its log is damaged, the bench has all that it confirmed or refuses" (
  events: List<Event>,
  stop: Stop,
  damage: Damage,
  from_end: u8,
) {
  with_server(() => {
    var model = Model {}
    play_shift(edit model, List.filled(3, Event.drill([(45, 120)])) + events)
    if stop is :power_loss { wait(2s) }  // The last moments before one aren't covered.
    shut_down(stop)
    set_disk_fault(:ok)
    _ = model.reply_to(:restart(stop))

    whole = ["data/bench.0", "data/bench.1"].map(path => (copy path, contents(path)))
    damage_log(damage, from_end)
    if not try_to_start() {
      expect not try_to_start()
      for (path, log) in whole { write_file(path, log) }
      expect try_to_start()
    }

    hang_up("office")
    for id in 1..=model.cores.size {
      for step in [Step.show(id), :results(id)] { expect play(step) == model.reply_to(step) }
    }
  })
}

test "a log that has lost only what was never confirmed opens" {
  with_server(() => {
    register_pieces(1)
    expect send("ann", "TAKE ann") == piece_line(1)
    confirmed = end_of_records("data/bench.0")
    if each(false, true) {
      close("ann")
      wait(5s)
      expect send("rig", "RESULTS 1") == "QUEUED 1"
    } else {
      set_disk_fault(:slow(10s))
      expect exchange("ann", "ACK 1 10/20\n", 5s) == ""
    }

    kill()
    set_disk_fault(:ok)
    expect end_of_records("data/bench.0") > confirmed + 5
    write_file("data/bench.0", contents("data/bench.0")[..confirmed + each(0, 5)])
    expect try_to_start()
    expect send("office", "RESULTS 1") == "QUEUED 1"
  })
}

// ## Blank lines

test "a blank line gets no reply, even on a new connection" {
  with_server(() => {
    register_pieces(1)
    expect send("office", "\n \t\r\nSTATUS") == "STATUS queued 1 held 0 filed 0"
    expect send("office", each("", "\r\r", " ".repeat(4_096))) == ""
    expect send("office", " ".repeat(4_097)) == "BYE long"
  })
}

test "a blank line starts the hour of silence afresh" {
  with_server(() => {
    register_pieces(1)
    expect send("ann", "TAKE ann") == piece_line(1)
    for _ in 0..3 {
      for name in ["ann", "stranger"] { expect send(name, "") == "" }
      wait(59m)
    }

    expect send("office", "RESULTS 1") == "HELD 1 ann" and receive("stranger") == ""
    wait(2m)
    expect receive("ann") == "BYE idle" and receive("stranger") == "BYE idle"
  })
}

test "a blank line has 30 seconds of its own, and takes none from the next line" {
  with_server(() => {
    register_pieces(1)
    expect send("ann", "TAKE ann") == piece_line(1)
    expect exchange("ann", " ", 29s) == ""
    for _ in 0..3 { expect exchange("ann", "\n ", 29s) == "" }
    expect send("ann", "RESULTS 1") == "HELD 1 ann"
    expect exchange("ann", "\n ", 31s) == "BYE idle"
  })
}

test "a shutdown doesn't wait for a client whose last line was blank" {
  with_server(() => {
    expect send("ann", "") == ""
    since = checkpoint()
    send_sigterm()
    expect since.exit_codes() == [0] and checkpoint().at - since.at < 1000
    expect receive("ann") == "BYE stopping"
  })
}

// ## Lines that aren't commands

fn expect_cut_off(connection: Str, lines: Str) {
  reply = write_bytes(connection, "{lines}\n", 1s)
  expect reply.bytes() == "ERR unknown\n" and reply.is_closed()
}

test "a logger that mistypes a command keeps its piece" {
  with_server(() => {
    give_ann_the_first_piece()
    expect send("ann", "ack 1 180/30") == "ERR unknown"
    expect send("ann", "AKC 1 180/30") == "ERR unknown"
    expect send("ann", "RESULTS 1") == "HELD 1 ann"
    expect send("ann", "ACK 1 180/30") == "OK 1"
  })
}

test "what a logger types as it waits is dealt with after its piece" {
  with_server(() => {
    for name in ["ann", "bo"] { expect send(name, "TAKE {name}") == "" }
    expect send("ann", "\n\nhello") == ""
    expect send("rig", first_registration) == "OK 1"
    expect receive("ann") == "{first_piece}\nERR unknown"
    expect receive("ann") == "" and receive("bo") == ""
    expect send("ann", "RESULTS 1") == "HELD 1 ann"
  })
}

test "a logger keeps its place in line, however much it types as it waits" {
  with_server(() => {
    for name in ["ann", "bo"] { expect send(name, "TAKE {name}") == "" }
    expect exchange("ann", "{"\n".repeat(10_000)}oops\nACK 1 180/30\n") == ""
    wait(3h)
    expect send("rig", first_registration) == "OK 1"
    expect receive("ann") == "{first_piece}\nERR unknown\nOK 1" and receive("bo") == ""
  })
}

test "a logger keeps its piece after bytes that aren't UTF-8, or that begin another protocol" {
  with_server(() => {
    give_ann_the_first_piece()
    not_text: List<u8> = [0xFF, 0xFE]
    tls: List<u8> = [0x16, 3, 1, 0, 4, 1, 0, 0, 0]
    stun: List<u8> = [0, 1, 0, 0, 0x21, 0x12, 0xA4, 0x42] + List.filled(12, u8(7))
    line = each(not_text, tls, stun, copy "POST / HTTP/1.1\r".bytes, copy "\u{c}".bytes)
    expect write_bytes("ann", concat([line, "\n"]), 1s).bytes() == "ERR unknown\n"
    expect send("ann", "ACK 1 180/30") == "OK 1"
  })
}

test "a logger may make any number of slips in a row" {
  with_server(() => {
    give_ann_the_first_piece()
    expect send("ann", "{"oops\n".repeat(1_000)}ACK 1 180/30")
      == "{"ERR unknown\n".repeat(1_000)}OK 1"
  })
}

test "the reply to a slip isn't held back by a wait that follows it" {
  with_server(() => {
    expect send("ann", "TAKE ann 0") == "NONE"
    expect send("ann", "take ann\nTAKE ann") == "ERR unknown"
  })
}

test "a slip doesn't cost a logger its piece while the disk can't be synced" {
  with_server(() => {
    give_ann_the_first_piece()
    set_disk_fault(:error)
    expect exchange("rig", "REGISTER 0 10 0 0\n", 1m) == "BYE disk"
    expect send("ann", "\noops") == "ERR unknown"

    set_disk_fault(:ok)
    wait(1m)
    expect send("ann", "ACK 1 180/30") == "OK 1"
  })
}

test "a logger that leaves after a slip returns its piece to the front" {
  with_server(() => {
    give_ann_the_first_piece()
    expect send("rig", "REGISTER 1450 1900 90 60") == "OK 2"
    expect send("ann", "oops") == "ERR unknown"
    close("ann")
    wait(10ms)
    expect send("bo", "TAKE bo") == first_piece
  })
}

test "NONE establishes a connection, and a later refusal doesn't undo that" {
  with_server(() => {
    give_ann_the_first_piece()
    expect send("bo", "TAKE bo 0") == "NONE"
    expect send("bo", "take bo") == "ERR unknown"
    expect send("bo", "STATUS") == "STATUS queued 0 held 1 filed 0"
    expect send("bo", "SHOW 9\nstatus\nRESULTS 1") == "ERR missing\nERR unknown\nHELD 1 ann"
  })
}

test "a blank line doesn't establish a connection" {
  with_server(() => {
    expect send("rig", first_registration) == "OK 1"
    expect_cut_off("stranger", "\nHELO there\nREGISTER 0 10 0 0")
    expect send("office", "STATUS") == "STATUS queued 1 held 0 filed 0"
  })
}

test "a refused request doesn't establish a connection" {
  with_server(() => {
    expect send("rig", first_registration) == "OK 1"
    set_disk_fault(:full, optional: true)
    (request, refusal) =
      each(("SHOW 9", "ERR missing"), ("TAKE", "ERR syntax"), ("REGISTER 0 10 0 0", "ERR disk"))
    expect send("stranger", request) == refusal
    expect_cut_off("stranger", "status")
  })
}

// Random bytes are seldom a command, so these lines also start with one, and have extreme numbers.
// WITHDRAW and CORRECT may take a piece too, and have a test of their own.
const openings: List<Text> = [
  "", "REGISTER", "TAKE", "ORIENT", "ORIENT 90 60", "SHOW", "RESULTS", "LIST", "STATUS", "RELOG",
  "RELOG 1", "REINSTATE", "REINSTATE 1", "ACK", "ACK 1",
]

type Word =
  | small(Small)
  | number(Int)
  | angle(Degrees)
  | pair(Degrees, Degrees)
  | pair_in_range(Tilt, Tilt)
  | noise(List<u8>)

fn line_of(opening: Str, words: [Word]) -> List<u8> {
  var line = copy opening.bytes
  for word in words {
    line.extend(match word {
      :small(number) => concat([" {number}"])
      :number(number) => concat([" {number}"])
      :angle(angle) => concat([" {angle}"])
      :pair(first, second) => concat([" {first}/{second}"])
      :pair_in_range(first, second) => concat([" {first}/{second}"])
      :noise(bytes) => bytes.filter(byte => byte != '\n')
    })
  }

  line.truncate(4_096)
  line
}

test "no line takes a piece from its logger, except an ACK that files it" (words: List<Word>) {
  with_server(() => {
    give_ann_the_first_piece()
    for opening in openings {
      reply = write_bytes("ann", concat([line_of(opening, words), "\n"]), 1s)
      if opening.starts_with("ACK") and reply.bytes() == "OK 1\n" {
        expect send("ann", "RESULTS 1").starts_with("FILED 1 ann ")
        return
      }

      expect send("ann", "RESULTS 1") == "HELD 1 ann"
    }
  })
}

test "a WITHDRAW or a CORRECT takes a piece only from its sender, and says so" (words: List<Word>) {
  with_server(() => {
    give_ann_the_first_piece()
    opening = each("WITHDRAW", "WITHDRAW 1 cy", "CORRECT", "CORRECT 1 cy", "CORRECT 1 cy 0 9 0 0")
    line = concat([line_of(opening, words), "\n"])
    expect write_bytes("rig", line, 1s).bytes().starts_with("ERR ")
    expect send("rig", "RESULTS 1") == "HELD 1 ann"

    reply = write_bytes("ann", line, 1s).bytes().utf8_lossy()
    if reply.starts_with("ERR ") {
      expect send("ann", "RESULTS 1") == "HELD 1 ann"
    } else if opening.starts_with("WITHDRAW") {
      expect reply == "OK 1\n" and send("ann", "RESULTS 1").starts_with("WITHDRAWN 1 ")
    } else {
      expect reply == "OK 2\n" and send("ann", "RESULTS 2") == "HELD 2 ann"
    }
  })
}

test "a stranger changes nothing, whatever its first line has" (words: List<Word>) {
  with_server(() => {
    expect send("rig", first_registration) == "OK 1"
    opening = concat([each("", " \r\n"), line_of("hello", words)])
    commands_after = "\nREGISTER 0 10 0 0\nTAKE eve\nACK 1 1/1\n"
    expect write_bytes("stranger", concat([opening, commands_after]), 1s).is_closed()
    expect send("rig", "STATUS") == "STATUS queued 1 held 0 filed 0"
  })
}

test "a first line that isn't a command closes the connection, and the lines after it aren't run" {
  with_server(() => {
    reply = write_bytes("stranger", "HELLO\nREGISTER 0 100 90 60\n", 1s)
    expect reply.bytes() == "ERR unknown\n" and reply.is_closed()
    expect send("rig", "REGISTER 0 100 90 60") == "OK 1"
  })
}

// ## Connections

test "a line that's too long closes the connection" {
  with_server(() => {
    expect send("rig", "REGISTER 0 100 90 60{" ".repeat(4_096)}") == "BYE long"
  })
}

test "a line may have 4,096 bytes, and no more" {
  with_server(() => {
    expect send("rig", "REGISTER 0 100 90 60".pad_end(4_096)) == "OK 1"
    expect send("rig", "REGISTER 100 200 90 60".pad_end(4_097)) == "BYE long"
  })
}

test "a logger that's cut off for a line that's too long returns its piece" {
  with_server(() => {
    register_pieces(2)
    expect send("ann", "TAKE ann") == piece_line(1)
    expect send("ann", each("HELLO", "ACK 1").pad_end(5_000)) == "BYE long"
    expect send("bo", "TAKE bo") == piece_line(1)
  })
}

test "a shutdown doesn't wait for an idle client" {
  with_server(() => {
    expect send("rig", "REGISTER 0 100 90 60") == "OK 1"
    since = checkpoint()
    send_sigterm()
    expect since.exit_codes() == [0] and checkpoint().at - since.at < 1000
    expect receive("rig") == "BYE stopping"
  })
}

// A waiter looks up once a second to see whether the server is stopping.
test "a shutdown ends a logger's wait" {
  with_server(() => {
    expect send("ann", "TAKE ann") == ""
    since = checkpoint()
    send_sigterm()
    expect since.exit_codes() == [0] and checkpoint().at - since.at < 1100
    expect receive("ann") == "NONE\nBYE stopping"
  })
}

test "a shutdown doesn't pass a held piece on to a waiting logger" {
  with_server(() => {
    register_pieces(1)
    expect send("ann", "TAKE ann") == piece_line(1)
    expect send("bo", "TAKE bo") == ""
    send_sigterm()
    expect receive("ann") == "BYE stopping" and receive("bo") == "NONE\nBYE stopping"
  })
}

// ## A full server

fn main_with_three_places() -> u8 {
  run(listener.Options { ..talk.options, max_connections: 3 }) catch _ { return 1 }
  0
}

// What a connection sent before the newcomer came, and what it sends every second until then. Its
// own piece's number stands for #. Those that wait come last, so that they take nobody's piece.
table Past          | lines: Str                               | goes_on_with: Str   | gives_way: Bool {
  nothing           | ""                                       | ""                  | true
  blank             | "\n"                                     | ""                  | true
  refused           | "SHOW x\n"                               | ""                  | true
  asked             | "STATUS\n"                               | ""                  | true
  slipped           | "STATUS\noops\n"                         | ""                  | true
  stalled_at_once   | "STAT"                                   | ""                  | true
  stalled           | "STATUS\nSTAT"                           | ""                  | true
  found_none        | "TAKE bo 0\n"                            | ""                  | true
  filed             | "REGISTER #0 #1 0 0\nTAKE ann\nACK #\n"  | ""                  | true
  withdrew          | "REGISTER #0 #1 0 0\nTAKE ann\nWITHDRAW # ann\n" | ""          | true
  still_asking      | "STATUS\n"                               | "STATUS\n"          | false
  still_blank       | "STATUS\n"                               | "\n"                | false
  still_typing      | "STATUS\nSHOW"                           | " "                 | false
  holding           | "REGISTER #0 #1 0 0\nTAKE ann\n"         | ""                  | false
  holding_slipped   | "REGISTER #0 #1 0 0\nTAKE ann\noops\n\n" | ""                  | false
  holding_refused   | "REGISTER #0 #1 0 0\nTAKE ann\nTAKE ann\nACK # 1/1\n" | ""     | false
  holding_stalled   | "REGISTER #0 #1 0 0\nTAKE ann\nACK"      | ""                  | false
  holding_corrected | "REGISTER #0 #1 0 0\nTAKE ann\nCORRECT # ann #0 #2 0 0\n" | "" | false
  waiting           | "TAKE bo\n"                              | ""                  | false
  waiting_stalled   | "STATUS\nTAKE bo 60\nACK"                | ""                  | false
}

fn expect_room_made_by_the_idle(crowd: [Past]) {
  scenarios.run(main_with_three_places, settings: ["--listen", "127.0.0.1:8090"], () => {
    in_order = crowd.sorted_by(past => Int(past))
    var next_id = 1
    for at, past in in_order {
      replies = exchange("{at}", past.lines.replace("#", "{next_id}"), 10ms)
      next_id += past.lines.count("REGISTER") + past.lines.count("CORRECT")
      expect not replies.contains("BYE")
    }

    expect send("too early", "STATUS") == "BYE full"
    for _ in 0..7 {
      wait(1s)
      for at, past in in_order {
        expect not exchange("{at}", past.goes_on_with, 50ms).contains("BYE")
      }
    }

    is_room_made = crowd.any(past => past.gives_way)
    expect send("newcomer", "SHOW 99") == if is_room_made { "ERR missing" } else { "BYE full" }
    var sent_away = 0
    for at, past in in_order {
      goodbye = already_received("{at}")
      if goodbye == "" { continue }
      expect goodbye == "BYE idle" and past.gives_way
      sent_away += 1
    }

    expect sent_away == if is_room_made { 1 } else { 0 }
  })
}

test "on a full server, a connection gives way exactly if it's silent, with no piece and no wait" {
  expect_room_made_by_the_idle([each(Past.all), :holding, :waiting])
}

test "in any crowd, one that's idle gives way, or else the newcomer is turned away" (
  first: Past,
  second: Past,
  third: Past,
) {
  expect_room_made_by_the_idle([first, second, third])
}
