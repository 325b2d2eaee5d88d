// What has to outlast a restart, and what each saved change means. Only claims use the Ledger.
import ./bench { Change }
import ./piece { Filing, Piece, PieceId, overlaps }

// Who holds a piece isn't here, since a restart ends every connection.
pub spec data Ledger {
  pieces: List<Piece>,
  queue: List<PieceId>,
  filings: SpecMap<PieceId, Filing>,
}

// The change keeps the bench's rules, if it's made to this ledger.
pub spec fn Ledger.allows(self, change: Change) -> Bool {
  match change {
    :registered(piece) => every other in @pieces { not overlaps(other.interval, piece.interval) }
    :filed(id, filing) =>
      @is_unfiled(id) and filing.orientations.size == @pieces[id - 1].structures.size
    :put_back(id) => @is_unfiled(id)
  }
}

// The ledger as it is after the change.
pub spec fn Ledger.after(self, change: Change) -> Ledger {
  var next = self
  match change {
    :registered(piece) => {
      next.pieces = @pieces + [piece]
      next.queue = @queue + [@pieces.size + 1]
    }
    :filed(id, filing) => {
      next.filings = @filings.with_entry(id, filing)
      next.queue = all_but(@queue, id)
    }
    :put_back(id) => next.queue = [id] + all_but(@queue, id)
  }

  next
}

spec fn Ledger.is_unfiled(self, id: PieceId) -> Bool { id <= @pieces.size and not @filings.has(id) }

pub spec fn all_but(queue: [PieceId], id: PieceId) -> [PieceId] {
  queue.filter(queued => queued != id)
}
