// Who gives way when a newcomer finds the server full.
import server/scenarios { wait }
import ../main { with_three_places }
import ./helpers { already_received, exchange, send, time_to_notice }

with scenarios

// What a connection sent before the newcomer came, and what it sends every second until then. Its
// own piece's number stands for #. Those that wait come last, so that they take nobody's piece.
table Past          | lines: Str                               | goes_on_with: Str   | gives_way: Bool {
  nothing           | ""                                       | ""                  | true
  blank             | "\n"                                     | ""                  | true
  refused           | "SHOW x\n"                               | ""                  | true
  asked             | "STATUS\n"                               | ""                  | true
  slipped           | "STATUS\noops\n"                         | ""                  | true
  stalled_at_once   | "STAT"                                   | ""                  | true
  stalled           | "STATUS\nSTAT"                           | ""                  | true
  found_none        | "TAKE bo 0\n"                            | ""                  | true
  filed             | "REGISTER #0 #1 0 0\nTAKE ann\nACK #\n"  | ""                  | true
  withdrew          | "REGISTER #0 #1 0 0\nTAKE ann\nWITHDRAW # ann\n" | ""          | true
  still_asking      | "STATUS\n"                               | "STATUS\n"          | false
  still_blank       | "STATUS\n"                               | "\n"                | false
  still_typing      | "STATUS\nSHOW"                           | " "                 | false
  holding           | "REGISTER #0 #1 0 0\nTAKE ann\n"         | ""                  | false
  holding_slipped   | "REGISTER #0 #1 0 0\nTAKE ann\noops\n\n" | ""                  | false
  holding_refused   | "REGISTER #0 #1 0 0\nTAKE ann\nTAKE ann\nACK # 1/1\n" | ""     | false
  holding_stalled   | "REGISTER #0 #1 0 0\nTAKE ann\nACK"      | ""                  | false
  holding_corrected | "REGISTER #0 #1 0 0\nTAKE ann\nCORRECT # ann #0 #2 0 0\n" | "" | false
  waiting           | "TAKE bo\n"                              | ""                  | false
  waiting_stalled   | "STATUS\nTAKE bo 60\nACK"                | ""                  | false
}

fn expect_room_made_by_the_idle(crowd: [Past]) {
  with_three_places(() => {
    in_order = crowd.sorted_by(past => Int(past))
    var next_id = 1
    for at, past in in_order {
      replies = exchange("{at}", past.lines.replace("#", "{next_id}"), time_to_notice)
      next_id += past.lines.count("REGISTER") + past.lines.count("CORRECT")
      expect not replies.contains("BYE")
    }

    expect send("too early", "STATUS") == "BYE full"
    for _ in 0..7 {
      wait(1s)
      for at, past in in_order {
        expect not exchange("{at}", past.goes_on_with, 50ms).contains("BYE")
      }
    }

    is_room_made = crowd.any(past => past.gives_way)
    expect send("newcomer", "SHOW 99") == if is_room_made { "ERR missing" } else { "BYE full" }
    var sent_away = 0
    for at, past in in_order {
      goodbye = already_received("{at}")
      if goodbye == "" { continue }
      expect goodbye == "BYE idle" and past.gives_way
      sent_away += 1
    }

    expect sent_away == if is_room_made { 1 } else { 0 }
  })
}

test "on a full server, a connection gives way exactly if it's silent, with no piece and no wait" {
  expect_room_made_by_the_idle([each(Past.all), :holding, :waiting])
}

test "in any crowd, one that's idle gives way, or else the newcomer is turned away" (
  first: Past,
  second: Past,
  third: Past,
) {
  expect_room_made_by_the_idle([first, second, third])
}
