// Why a request is refused. A refused request changes nothing.
import ./piece { PieceId }

pub type Refusal =
  | unknown           // The line isn't a command.
  | syntax            // An argument is missing, extra or malformed.
  | range             // A number is outside its range.
  | interval          // The interval's end isn't deeper than its start.
  | count             // There are too many structures.
  | overlap(PieceId)  // The interval overlaps that piece's.
  | holding(PieceId)  // The logger has yet to acknowledge that piece.
  | full              // The server has no room for more.
