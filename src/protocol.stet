// Reads requests and writes replies. README.md describes the protocol.
import ./angles { Alpha, Beta, Degrees, Plunge, Trend }
import ./bench { Counts }
import ./piece { Depth, Interval, LoggerName, Piece, PieceId, Structure, max_structures }
import ./refusal { Refusal }

pub type Request = register(Piece) | take_next(logger: LoggerName, timeout: Duration) | status

// ## Requests

pub fn parse(line: [u8]) -> Request {
  words = (line.utf8() else fail Refusal.unknown).words().list()
  command = words.first() else fail Refusal.unknown
  arguments = words[1..]
  match command {
    "REGISTER" => :register(parse_piece(arguments))
    "TAKE" => match arguments {
      [name] => :take_next(parse_name(name), forever)
      [name, seconds] => :take_next(parse_name(name), parse_seconds(seconds))
      else => fail Refusal.syntax
    }
    "STATUS" => if arguments.is_empty() { :status } else { fail Refusal.syntax }
    else => fail Refusal.unknown
  }
}

fn parse_piece(arguments: [Str]) -> Piece {
  [start, end, trend, plunge, ..] = arguments else fail Refusal.syntax
  Piece {
    interval: parse_interval(start, end),
    trend: Trend.of(parse_degrees(trend)) else fail Refusal.range,
    plunge: Plunge.of(parse_degrees(plunge)) else fail Refusal.range,
    structures: parse_structures(arguments[4..]),
  }
}

fn parse_interval(start_word: Str, end_word: Str) -> Interval {
  start = Depth.of(parse_int(start_word)) else fail Refusal.range
  end = Depth.of(parse_int(end_word)) else fail Refusal.range
  if end <= start { fail Refusal.interval }
  Interval { start, end }
}

fn parse_structures(words: [Str]) -> List<Structure> {
  if words.size > max_structures { fail Refusal.count }
  words.map(word => {
    (alpha, beta) = parse_angle_pair(word)
    Structure {
      alpha: Alpha.of(alpha) else fail Refusal.range,
      beta: Beta.of(beta) else fail Refusal.range,
    }
  })
}

// Reads a word such as "45/120.5".
fn parse_angle_pair(word: Str) -> (Degrees, Degrees) {
  (first, second) = word.cut('/')
  (parse_degrees(first), parse_degrees(second else fail Refusal.syntax))
}

// An angle that's finer than a hundredth of a degree is refused, and not rounded.
fn parse_degrees(word: Str) -> Degrees { Degrees.read(word) else fail Refusal.syntax }

fn parse_name(word: Str) -> LoggerName { LoggerName.of(word) else fail Refusal.syntax }

fn parse_seconds(word: Str) -> Duration {
  seconds = parse_int(word)
  if seconds < 0 { fail Refusal.range }
  Duration.from_seconds(seconds)
}

fn parse_int(word: Str) -> Int { word.to_int() else fail Refusal.syntax }

// ## Replies

pub fn format_piece(id: PieceId, piece: Piece) -> Text {
  var line = "PIECE {id} {piece.interval.start} {piece.interval.end} {piece.trend} {piece.plunge}"
  for structure in piece.structures { line.add(" {structure.alpha}/{structure.beta}") }
  line
}

pub fn format_counts(counts: Counts) -> Text { "STATUS queued {counts.queued} held {counts.held}" }

pub fn format_refusal(refusal: Refusal) -> Text {
  match refusal {
    :unknown => "ERR unknown"
    :syntax => "ERR syntax"
    :range => "ERR range"
    :interval => "ERR interval"
    :count => "ERR count"
    :overlap(id) => "ERR overlap {id}"
    :holding(id) => "ERR holding {id}"
    :full => "ERR full"
  }
}
