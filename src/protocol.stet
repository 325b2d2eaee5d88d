// Reads requests and writes replies. README.md describes the protocol.
import ./angles { Alpha, Beta, Degrees, Dip, Orientation, Plunge, Trend }
import ./bench { Counts, Progress }
import ./depths { Listing }
import ./piece { Depth, Filing, Interval, LoggerName, Piece, PieceId, Structure, max_structures }
import ./refusal { Refusal, Unsaved }

pub type Request =
  | register(Piece)
  | take_next(logger: LoggerName, timeout: Duration)
  | orient(Trend, Plunge, List<Structure>)
  | acknowledge(PieceId, List<Orientation>)
  | withdraw(PieceId, by: LoggerName)
  | reinstate(PieceId)
  | correct(PieceId, by: LoggerName, Piece)
  | relog(PieceId, by: LoggerName)
  | show(PieceId)
  | results(PieceId)
  | list(Interval)
  | status

// ## Requests

// A blank line isn't a request. `Str.is_blank` would take other kinds of space too.
pub fn is_blank(line: [u8]) -> Bool {
  claim result == every byte in line { byte == ' ' or byte == '\t' or byte == '\r' }

  line.all(byte => byte is ' ' | '\t' | '\r')
}

pub fn parse(line: [u8]) -> Request {
  claim never panics  // A panic would end the connection, and cost its logger a piece.

  words = (line.utf8() else fail Refusal.unknown).words().list()
  command = words.first() else fail Refusal.unknown
  arguments = words[1..]
  match command {
    "REGISTER" => :register(parse_piece(arguments))
    "TAKE" => match arguments {
      [name] => :take_next(parse_name(name), forever)
      [name, seconds] => :take_next(parse_name(name), parse_seconds(seconds))
      else => fail Refusal.syntax
    }
    "ORIENT" => match arguments {
      [trend, plunge, ..] =>
        :orient(parse_trend(trend), parse_plunge(plunge), parse_structures(arguments[2..]))
      else => fail Refusal.syntax
    }
    "ACK" => match arguments {
      [id, ..] => :acknowledge(parse_id(id), arguments[1..].map(word => parse_orientation(word)))
      else => fail Refusal.syntax
    }
    "WITHDRAW" => match arguments {
      [id, name] => :withdraw(parse_id(id), parse_name(name))
      else => fail Refusal.syntax
    }
    "REINSTATE" => :reinstate(parse_lone_id(arguments))
    "CORRECT" => match arguments {
      [id, name, _, _, _, _, ..] =>
        :correct(parse_id(id), parse_name(name), parse_piece(arguments[2..]))
      else => fail Refusal.syntax
    }
    "RELOG" => match arguments {
      [id, name] => :relog(parse_id(id), parse_name(name))
      else => fail Refusal.syntax
    }
    "SHOW" => :show(parse_lone_id(arguments))
    "RESULTS" => :results(parse_lone_id(arguments))
    "LIST" => match arguments {
      [from, to] => :list(parse_interval(from, to))
      else => fail Refusal.syntax
    }
    "STATUS" => if arguments.is_empty() { :status } else { fail Refusal.syntax }
    else => fail Refusal.unknown
  }
}

fn parse_piece(arguments: [Str]) -> Piece {
  [start, end, trend, plunge, ..] = arguments else fail Refusal.syntax
  Piece {
    interval: parse_interval(start, end),
    trend: parse_trend(trend),
    plunge: parse_plunge(plunge),
    structures: parse_structures(arguments[4..]),
  }
}

fn parse_interval(start_word: Str, end_word: Str) -> Interval {
  start = Depth.of(parse_int(start_word)) else fail Refusal.range
  end = Depth.of(parse_int(end_word)) else fail Refusal.range
  if end <= start { fail Refusal.interval }
  Interval { start, end }
}

fn parse_trend(word: Str) -> Trend { Trend.of(parse_degrees(word)) else fail Refusal.range }

fn parse_plunge(word: Str) -> Plunge { Plunge.of(parse_degrees(word)) else fail Refusal.range }

fn parse_structures(words: [Str]) -> List<Structure> {
  if words.size > max_structures { fail Refusal.count }
  words.map(word => {
    (alpha, beta) = parse_angle_pair(word)
    Structure {
      alpha: Alpha.of(alpha) else fail Refusal.range,
      beta: Beta.of(beta) else fail Refusal.range,
    }
  })
}

// Any strike can be brought into range. A dip that's out of range is a mistake, so it's refused.
fn parse_orientation(word: Str) -> Orientation {
  (strike, dip) = parse_angle_pair(word)
  Orientation { strike: angles.to_strike(strike), dip: Dip.of(dip) else fail Refusal.range }
}

// Reads a word such as "45/120.5".
fn parse_angle_pair(word: Str) -> (Degrees, Degrees) {
  (first, second) = word.cut('/')
  (parse_degrees(first), parse_degrees(second else fail Refusal.syntax))
}

// An angle that's finer than a hundredth of a degree is refused, and not rounded.
fn parse_degrees(word: Str) -> Degrees { Degrees.read(word) else fail Refusal.syntax }

fn parse_lone_id(arguments: [Str]) -> PieceId {
  [id] = arguments else fail Refusal.syntax
  parse_id(id)
}

fn parse_id(word: Str) -> PieceId { PieceId.of(parse_int(word)) else fail Refusal.range }

fn parse_name(word: Str) -> LoggerName { LoggerName.of(word) else fail Refusal.syntax }

fn parse_seconds(word: Str) -> Duration {
  seconds = parse_int(word)
  if seconds < 0 { fail Refusal.range }
  Duration.from_seconds(seconds)
}

fn parse_int(word: Str) -> Int { word.to_int() else fail Refusal.syntax }

// ## Replies

// The reply to a TAKE that got no piece.
pub const no_piece = "NONE"

pub fn format_ok(id: PieceId) -> Text { "OK {id}" }

pub fn format_piece(id: PieceId, piece: Piece) -> Text {
  claim not result.starts_with("ERR")  // So a logger that's given a piece is established.

  var line = "PIECE {id} {piece.interval.start} {piece.interval.end} {piece.trend} {piece.plunge}"
  for structure in piece.structures { line.add(" {structure.alpha}/{structure.beta}") }
  line
}

pub fn format_progress(id: PieceId, progress: Progress) -> Text {
  match progress {
    :queued => "QUEUED {id}"
    :held(logger) => "HELD {id} {logger}"
    :filed(filing) => "FILED {id} {format_filing(filing)}"
    :withdrawn(withdrawal, filing) => {
      line = match withdrawal.replacement {
        some(replacement) => "REPLACED {id} {withdrawal.by} {replacement}"
        none => "WITHDRAWN {id} {withdrawal.by}"
      }

      if filing is some(results) { "{line} FILED {format_filing(results)}" } else { line }
    }
  }
}

fn format_filing(filing: Filing) -> Text {
  "{filing.logger}{format_orientations(filing.orientations)}"
}

pub fn format_oriented(orientations: [Orientation]) -> Text {
  "ORIENTED{format_orientations(orientations)}"
}

// Each orientation comes after a space, so that an empty list adds nothing to its line.
fn format_orientations(orientations: [Orientation]) -> Text {
  orientations.map(orientation => " {orientation.strike}/{orientation.dip}").join("")
}

pub fn format_listing(listing: Listing) -> Text {
  var line = "LISTED"
  for span in listing.spans {
    line.add(" {span.piece}:{span.interval.start}-{span.interval.end}")
  }

  if listing.has_more { line.add(" MORE") }
  line
}

pub fn format_counts(counts: Counts) -> Text {
  line = "STATUS queued {counts.queued} held {counts.held} filed {counts.filed}"
  if counts.withdrawn == 0 { line } else { "{line} withdrawn {counts.withdrawn}" }
}

pub fn format_refusal(refusal: Refusal) -> Text {
  match refusal {
    :unknown => "ERR unknown"
    :syntax => "ERR syntax"
    :range => "ERR range"
    :interval => "ERR interval"
    :count => "ERR count"
    :overlap(id) => "ERR overlap {id}"
    :holding(id) => "ERR holding {id}"
    :missing => "ERR missing"
    :filed => "ERR filed"
    :not_held => "ERR not_held"
    :withdrawn => "ERR withdrawn"
    :not_filed => "ERR not_filed"
    :held(logger) => "ERR held {logger}"
    :not_withdrawn => "ERR not_withdrawn"
    :replaced(replacement) => "ERR replaced {replacement}"
  }
}

pub fn format_unsaved(reason: Unsaved) -> Text {
  match reason {
    :full => "ERR full"
    :disk => "ERR disk"
  }
}

pub fn is_refusal(reply: Str) -> Bool { reply.starts_with("ERR") }

// The last line that a connection is sent. Each has its newline, so sending it takes no memory.
pub table Goodbye | line: Str {
  idle            | "BYE idle\n"
  long            | "BYE long\n"
  full            | "BYE full\n"
  stopping        | "BYE stopping\n"
  disk            | "BYE disk\n"
  unfinished      | "BYE unfinished\n"
}
