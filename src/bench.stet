// The bench's state and its rules. Nothing here waits or uses a port.
import ./depths { Depths }
import ./piece { Piece, PieceId }
import ./refusal { Refusal }

pub type Bench {
  pieces: List<Piece> = [],  // Piece number n is at index n - 1.
  depths: Depths = Depths.new(),
}

pub fn Bench.new() -> Bench { Bench {} }

pub fn Bench.register(edit self, piece: Piece) -> PieceId {
  if @depths.overlapping(piece.interval) is some(other) { fail Refusal.overlap(other) }

  id = @pieces.size + 1
  @depths.add(piece.interval, id)
  @pieces.push(piece)
  id
}
