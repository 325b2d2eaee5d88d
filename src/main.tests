// These tests run the real main on a simulated network, disk and clock.
import server/scenarios { checkpoint, send_sigterm, wait }
import ./scenes/helpers { already_received, exchange, piece_line, receive, register_pieces, send }

with scenarios

pub fn with_server(scenario: fn()) {
  scenarios.run(main, settings: ["--listen", "127.0.0.1:8090"], scenario)
}

// ## Connections

test "a line that's too long closes the connection" {
  with_server(() => {
    expect send("rig", "REGISTER 0 100 90 60{" ".repeat(4_096)}") == "BYE long"
  })
}

test "a line may have 4,096 bytes, and no more" {
  with_server(() => {
    expect send("rig", "REGISTER 0 100 90 60".pad_end(4_096)) == "OK 1"
    expect send("rig", "REGISTER 100 200 90 60".pad_end(4_097)) == "BYE long"
  })
}

test "a logger that's cut off for a line that's too long returns its piece" {
  with_server(() => {
    register_pieces(2)
    expect send("ann", "TAKE ann") == piece_line(1)
    expect send("ann", each("HELLO", "ACK 1").pad_end(5_000)) == "BYE long"
    expect send("bo", "TAKE bo") == piece_line(1)
  })
}

test "a shutdown doesn't wait for an idle client" {
  with_server(() => {
    expect send("rig", "REGISTER 0 100 90 60") == "OK 1"
    since = checkpoint()
    send_sigterm()
    expect since.exit_codes() == [0] and checkpoint().at - since.at < 1000
    expect receive("rig") == "BYE stopping"
  })
}

// A waiter looks up once a second to see whether the server is stopping.
test "a shutdown ends a logger's wait" {
  with_server(() => {
    expect send("ann", "TAKE ann") == ""
    since = checkpoint()
    send_sigterm()
    expect since.exit_codes() == [0] and checkpoint().at - since.at < 1100
    expect receive("ann") == "NONE\nBYE stopping"
  })
}

test "a shutdown doesn't pass a held piece on to a waiting logger" {
  with_server(() => {
    register_pieces(1)
    expect send("ann", "TAKE ann") == piece_line(1)
    expect send("bo", "TAKE bo") == ""
    send_sigterm()
    expect receive("ann") == "BYE stopping" and receive("bo") == "NONE\nBYE stopping"
  })
}

// ## A full server

fn main_with_three_places() -> u8 {
  run(listener.Options { ..talk.options, max_connections: 3 }) catch _ { return 1 }
  0
}

// What a connection sent before the newcomer came, and what it sends every second until then. Its
// own piece's number stands for #. Those that wait come last, so that they take nobody's piece.
table Past          | lines: Str                               | goes_on_with: Str   | gives_way: Bool {
  nothing           | ""                                       | ""                  | true
  blank             | "\n"                                     | ""                  | true
  refused           | "SHOW x\n"                               | ""                  | true
  asked             | "STATUS\n"                               | ""                  | true
  slipped           | "STATUS\noops\n"                         | ""                  | true
  stalled_at_once   | "STAT"                                   | ""                  | true
  stalled           | "STATUS\nSTAT"                           | ""                  | true
  found_none        | "TAKE bo 0\n"                            | ""                  | true
  filed             | "REGISTER #0 #1 0 0\nTAKE ann\nACK #\n"  | ""                  | true
  withdrew          | "REGISTER #0 #1 0 0\nTAKE ann\nWITHDRAW # ann\n" | ""          | true
  still_asking      | "STATUS\n"                               | "STATUS\n"          | false
  still_blank       | "STATUS\n"                               | "\n"                | false
  still_typing      | "STATUS\nSHOW"                           | " "                 | false
  holding           | "REGISTER #0 #1 0 0\nTAKE ann\n"         | ""                  | false
  holding_slipped   | "REGISTER #0 #1 0 0\nTAKE ann\noops\n\n" | ""                  | false
  holding_refused   | "REGISTER #0 #1 0 0\nTAKE ann\nTAKE ann\nACK # 1/1\n" | ""     | false
  holding_stalled   | "REGISTER #0 #1 0 0\nTAKE ann\nACK"      | ""                  | false
  holding_corrected | "REGISTER #0 #1 0 0\nTAKE ann\nCORRECT # ann #0 #2 0 0\n" | "" | false
  waiting           | "TAKE bo\n"                              | ""                  | false
  waiting_stalled   | "STATUS\nTAKE bo 60\nACK"                | ""                  | false
}

fn expect_room_made_by_the_idle(crowd: [Past]) {
  scenarios.run(main_with_three_places, settings: ["--listen", "127.0.0.1:8090"], () => {
    in_order = crowd.sorted_by(past => Int(past))
    var next_id = 1
    for at, past in in_order {
      replies = exchange("{at}", past.lines.replace("#", "{next_id}"), 10ms)
      next_id += past.lines.count("REGISTER") + past.lines.count("CORRECT")
      expect not replies.contains("BYE")
    }

    expect send("too early", "STATUS") == "BYE full"
    for _ in 0..7 {
      wait(1s)
      for at, past in in_order {
        expect not exchange("{at}", past.goes_on_with, 50ms).contains("BYE")
      }
    }

    is_room_made = crowd.any(past => past.gives_way)
    expect send("newcomer", "SHOW 99") == if is_room_made { "ERR missing" } else { "BYE full" }
    var sent_away = 0
    for at, past in in_order {
      goodbye = already_received("{at}")
      if goodbye == "" { continue }
      expect goodbye == "BYE idle" and past.gives_way
      sent_away += 1
    }

    expect sent_away == if is_room_made { 1 } else { 0 }
  })
}

test "on a full server, a connection gives way exactly if it's silent, with no piece and no wait" {
  expect_room_made_by_the_idle([each(Past.all), :holding, :waiting])
}

test "in any crowd, one that's idle gives way, or else the newcomer is turned away" (
  first: Past,
  second: Past,
  third: Past,
) {
  expect_room_made_by_the_idle([first, second, third])
}
