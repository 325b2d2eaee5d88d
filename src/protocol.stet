// Reads requests and writes replies. README.md describes the protocol.
import ./angles { Alpha, Beta, Degrees, Plunge, Trend }
import ./piece { Depth, Interval, Piece, Structure, max_structures }
import ./refusal { Refusal }

pub type Request = register(Piece)

// ## Requests

pub fn parse(line: [u8]) -> Request {
  words = (line.utf8() else fail Refusal.unknown).words().list()
  command = words.first() else fail Refusal.unknown
  arguments = words[1..]
  match command {
    "REGISTER" => :register(parse_piece(arguments))
    else => fail Refusal.unknown
  }
}

fn parse_piece(arguments: [Str]) -> Piece {
  [start, end, trend, plunge, ..] = arguments else fail Refusal.syntax
  Piece {
    interval: parse_interval(start, end),
    trend: Trend.of(parse_degrees(trend)) else fail Refusal.range,
    plunge: Plunge.of(parse_degrees(plunge)) else fail Refusal.range,
    structures: parse_structures(arguments[4..]),
  }
}

fn parse_interval(start_word: Str, end_word: Str) -> Interval {
  start = Depth.of(parse_int(start_word)) else fail Refusal.range
  end = Depth.of(parse_int(end_word)) else fail Refusal.range
  if end <= start { fail Refusal.interval }
  Interval { start, end }
}

fn parse_structures(words: [Str]) -> List<Structure> {
  if words.size > max_structures { fail Refusal.count }
  words.map(word => {
    (alpha, beta) = parse_angle_pair(word)
    Structure {
      alpha: Alpha.of(alpha) else fail Refusal.range,
      beta: Beta.of(beta) else fail Refusal.range,
    }
  })
}

// Reads a word such as "45/120.5".
fn parse_angle_pair(word: Str) -> (Degrees, Degrees) {
  (first, second) = word.cut('/')
  (parse_degrees(first), parse_degrees(second else fail Refusal.syntax))
}

// An angle that's finer than a hundredth of a degree is refused, and not rounded.
fn parse_degrees(word: Str) -> Degrees { Degrees.read(word) else fail Refusal.syntax }

fn parse_int(word: Str) -> Int { word.to_int() else fail Refusal.syntax }

// ## Replies

pub fn format_refusal(refusal: Refusal) -> Text {
  match refusal {
    :unknown => "ERR unknown"
    :syntax => "ERR syntax"
    :range => "ERR range"
    :interval => "ERR interval"
    :count => "ERR count"
    :overlap(id) => "ERR overlap {id}"
    :full => "ERR full"
  }
}
