// Lines that aren't commands, from loggers and from strangers.
import server/scenarios { set_disk_fault, wait, write_bytes }
import ../angles { Degrees }
import ../main { with_server }
import ../model { Tilt }
import ./helpers { Small, disconnect, exchange, first_piece, first_values, receive, register, send }

with scenarios

fn expect_cut_off(connection: Str, lines: Str) {
  reply = write_bytes(connection, "{lines}\n", 1s)
  expect reply.bytes() == "ERR unknown\n" and reply.is_closed()
}

test "a logger that mistypes a command keeps its piece" {
  with_server(() => {
    register([first_values])
    expect send("ann", "TAKE ann") == first_piece
    expect send("ann", "ack 1 180/30") == "ERR unknown"
    expect send("ann", "AKC 1 180/30") == "ERR unknown"
    expect send("ann", "RESULTS 1") == "HELD 1 ann"
    expect send("ann", "ACK 1 180/30") == "OK 1"
  })
}

test "what a logger types as it waits is dealt with after its piece" {
  with_server(() => {
    for name in ["ann", "bo"] { expect send(name, "TAKE {name}") == "" }
    expect send("ann", "\n\nhello") == ""
    register([first_values])
    expect receive("ann") == "{first_piece}\nERR unknown"
    expect receive("ann") == "" and receive("bo") == ""
    expect send("ann", "RESULTS 1") == "HELD 1 ann"
  })
}

test "a logger keeps its place in line, however much it types as it waits" {
  with_server(() => {
    for name in ["ann", "bo"] { expect send(name, "TAKE {name}") == "" }
    expect exchange("ann", "{"\n".repeat(10_000)}oops\nACK 1 180/30\n") == ""
    wait(3h)
    register([first_values])
    expect receive("ann") == "{first_piece}\nERR unknown\nOK 1" and receive("bo") == ""
  })
}

test "a logger keeps its piece after bytes that aren't UTF-8, or that begin another protocol" {
  with_server(() => {
    register([first_values])
    expect send("ann", "TAKE ann") == first_piece
    not_text: List<u8> = [0xFF, 0xFE]
    tls: List<u8> = [0x16, 3, 1, 0, 4, 1, 0, 0, 0]
    stun: List<u8> = [0, 1, 0, 0, 0x21, 0x12, 0xA4, 0x42] + List.filled(12, u8(7))
    line = each(not_text, tls, stun, copy "POST / HTTP/1.1\r".bytes, copy "\u{c}".bytes)
    expect write_bytes("ann", concat([line, "\n"]), 1s).bytes() == "ERR unknown\n"
    expect send("ann", "ACK 1 180/30") == "OK 1"
  })
}

test "a logger may make any number of slips in a row" {
  with_server(() => {
    register([first_values])
    expect send("ann", "TAKE ann") == first_piece
    expect send("ann", "{"oops\n".repeat(1_000)}ACK 1 180/30")
      == "{"ERR unknown\n".repeat(1_000)}OK 1"
  })
}

test "the reply to a slip isn't held back by a wait that follows it" {
  with_server(() => {
    expect send("ann", "TAKE ann 0") == "NONE"
    expect send("ann", "take ann\nTAKE ann") == "ERR unknown"
  })
}

test "a slip doesn't cost a logger its piece while the disk can't be synced" {
  with_server(() => {
    register([first_values])
    expect send("ann", "TAKE ann") == first_piece
    set_disk_fault(:error)
    expect exchange("rig", "REGISTER 0 10 0 0\n", 1m) == "BYE disk"
    expect send("ann", "\noops") == "ERR unknown"

    set_disk_fault(:ok)
    wait(1m)
    expect send("ann", "ACK 1 180/30") == "OK 1"
  })
}

test "a logger that leaves after a slip returns its piece to the front" {
  with_server(() => {
    register([first_values])
    expect send("ann", "TAKE ann") == first_piece
    expect send("rig", "REGISTER 1450 1900 90 60") == "OK 2"
    expect send("ann", "oops") == "ERR unknown"
    disconnect("ann")
    expect send("bo", "TAKE bo") == first_piece
  })
}

test "NONE establishes a connection, and a later refusal doesn't undo that" {
  with_server(() => {
    register([first_values])
    expect send("ann", "TAKE ann") == first_piece
    expect send("bo", "TAKE bo 0") == "NONE"
    expect send("bo", "take bo") == "ERR unknown"
    expect send("bo", "STATUS") == "STATUS queued 0 held 1 filed 0"
    expect send("bo", "SHOW 9\nstatus\nRESULTS 1") == "ERR missing\nERR unknown\nHELD 1 ann"
  })
}

test "a blank line doesn't establish a connection" {
  with_server(() => {
    register([first_values])
    expect_cut_off("stranger", "\nHELO there\nREGISTER 0 10 0 0")
    expect send("office", "STATUS") == "STATUS queued 1 held 0 filed 0"
  })
}

test "a refused request doesn't establish a connection" {
  with_server(() => {
    register([first_values])
    set_disk_fault(:full, optional: true)
    (request, refusal) =
      each(("SHOW 9", "ERR missing"), ("TAKE", "ERR syntax"), ("REGISTER 0 10 0 0", "ERR disk"))
    expect send("stranger", request) == refusal
    expect_cut_off("stranger", "status")
  })
}

// Random bytes are seldom a command, so these lines also start with one, and have extreme numbers.
// WITHDRAW and CORRECT may take a piece too, and have a test of their own.
const openings: List<Text> = [
  "", "REGISTER", "TAKE", "ORIENT", "ORIENT 90 60", "SHOW", "RESULTS", "LIST", "STATUS", "RELOG",
  "RELOG 1", "REINSTATE", "REINSTATE 1", "ACK", "ACK 1",
]

type Word =
  | small(Small)
  | number(Int)
  | angle(Degrees)
  | pair(Degrees, Degrees)
  | pair_in_range(Tilt, Tilt)
  | noise(List<u8>)

fn line_of(opening: Str, words: [Word]) -> List<u8> {
  var line = copy opening.bytes
  for word in words {
    line.extend(match word {
      :small(number) => concat([" {number}"])
      :number(number) => concat([" {number}"])
      :angle(angle) => concat([" {angle}"])
      :pair(first, second) => concat([" {first}/{second}"])
      :pair_in_range(first, second) => concat([" {first}/{second}"])
      :noise(bytes) => bytes.filter(byte => byte != '\n')
    })
  }

  line.truncate(4_096)
  line
}

test "no line takes a piece from its logger, except an ACK that files it" (words: List<Word>) {
  with_server(() => {
    register([first_values])
    expect send("ann", "TAKE ann") == first_piece
    for opening in openings {
      reply = write_bytes("ann", concat([line_of(opening, words), "\n"]), 1s)
      if opening.starts_with("ACK") and reply.bytes() == "OK 1\n" {
        expect send("ann", "RESULTS 1").starts_with("FILED 1 ann ")
        return
      }

      expect send("ann", "RESULTS 1") == "HELD 1 ann"
    }
  })
}

test "a WITHDRAW or a CORRECT takes a piece only from its sender, and says so" (words: List<Word>) {
  with_server(() => {
    register([first_values])
    expect send("ann", "TAKE ann") == first_piece
    opening = each("WITHDRAW", "WITHDRAW 1 cy", "CORRECT", "CORRECT 1 cy", "CORRECT 1 cy 0 9 0 0")
    line = concat([line_of(opening, words), "\n"])
    expect write_bytes("rig", line, 1s).bytes().starts_with("ERR ")
    expect send("rig", "RESULTS 1") == "HELD 1 ann"

    reply = write_bytes("ann", line, 1s).bytes().utf8_lossy()
    if reply.starts_with("ERR ") {
      expect send("ann", "RESULTS 1") == "HELD 1 ann"
    } else if opening.starts_with("WITHDRAW") {
      expect reply == "OK 1\n" and send("ann", "RESULTS 1").starts_with("WITHDRAWN 1 ")
    } else {
      expect reply == "OK 2\n" and send("ann", "RESULTS 2") == "HELD 2 ann"
    }
  })
}

test "a stranger changes nothing, whatever its first line has" (words: List<Word>) {
  with_server(() => {
    register([first_values])
    opening = concat([each("", " \r\n"), line_of("hello", words)])
    commands_after = "\nREGISTER 0 10 0 0\nTAKE eve\nACK 1 1/1\n"
    expect write_bytes("stranger", concat([opening, commands_after]), 1s).is_closed()
    expect send("rig", "STATUS") == "STATUS queued 1 held 0 filed 0"
  })
}

test "a first line that isn't a command closes the connection, and the lines after it aren't run" {
  with_server(() => {
    reply = write_bytes("stranger", "HELLO\nREGISTER 0 100 90 60\n", 1s)
    expect reply.bytes() == "ERR unknown\n" and reply.is_closed()
    expect send("rig", "REGISTER 0 100 90 60") == "OK 1"
  })
}
