// A piece of core, as the drillers register it, and the results that a logger files against it.
import ./angles { Alpha, Beta, Orientation, Plunge, Trend }

pub const max_structures = 100

// Pieces are numbered from 1, in the order in which they're registered.
pub type PieceId = Int where it >= 1

// Millimetres along the borehole, from its collar.
pub type Depth = Int where it >= 0

// An interval includes its start and not its end, so one piece may start where another ends.
pub data Interval { start: Depth, end: Depth } where start < end

pub spec fn overlaps(a: Interval, b: Interval) -> Bool { max(a.start, b.start) < min(a.end, b.end) }

// A plane that crosses the core, such as a vein or a fracture.
pub data Structure { alpha: Alpha, beta: Beta }

pub data Piece { interval: Interval, trend: Trend, plunge: Plunge, structures: List<Structure> }
  where structures.size <= max_structures

pub type LoggerName = Text where 1 <= it.size <= 64 and it.bytes.all(byte => is_name_byte(byte))

fn is_name_byte(byte: u8) -> Bool {
  byte.is_letter() or byte.is_digit() or byte is '.' | '_' | '-'
}

// There's one orientation for each of the piece's structures, in the same order.
pub data Filing { logger: LoggerName, orientations: List<Orientation> }

// Who withdrew a piece, and the piece that took over from it, if it was corrected.
pub data Withdrawal { by: LoggerName, replacement: PieceId? }
