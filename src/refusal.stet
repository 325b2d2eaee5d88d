// Why a request is refused. A refused request changes nothing. README.md explains these to users.
import ./piece { LoggerName, PieceId }

pub type Refusal =
  | unknown            // The line isn't a command.
  | syntax             // An argument is missing, extra or malformed.
  | range              // A number is outside its range.
  | interval           // The interval's end isn't deeper than its start.
  | count              // There are too many structures, or not one result for each.
  | overlap(PieceId)   // The interval overlaps that piece's.
  | holding(PieceId)   // The logger has yet to acknowledge that piece.
  | missing            // No piece has that number.
  | filed              // The piece's results have been filed already.
  | not_held           // This connection doesn't have the piece.
  | withdrawn          // The piece has been withdrawn or replaced.
  | not_filed          // The piece has no results to log again.
  | held(LoggerName)   // Another connection has the piece, under that name.
  | not_withdrawn      // The piece has no withdrawal to take back.
  | replaced(PieceId)  // That piece replaced it, which can't be taken back.

// Why a change that the rules allow wasn't made.
pub type Unsaved =
  | full  // The server has no memory for more.
  | disk  // The disk is full or failing.
