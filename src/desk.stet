// The desk is how connections reach the one bench that they share. No other task runs during one of
// its methods, so each checks and changes the bench in a single step.
import server/config
import ./bench { Bench }
import ./piece { Piece, PieceId }
import ./refusal { Refusal }

pub shared port Desk = SharedBench { register }

pub type SharedBench { bench: Bench }

pub fn SharedBench.new(take bench: Bench) -> SharedBench { SharedBench { bench } }

pub fn SharedBench.register(edit self, piece: Piece) -> PieceId fails Refusal {
  if not config.has_memory_for_growth() { fail Refusal.full }
  @bench.register(piece)
}
