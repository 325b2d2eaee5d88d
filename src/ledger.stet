// What has to outlast a restart, and what each saved change means. Only claims use the Ledger.
import ./bench { Change }
import ./piece { Filing, Interval, Piece, PieceId, Withdrawal, overlaps }

// Who holds a piece isn't here, since a restart ends every connection.
pub spec data Ledger {
  pieces: List<Piece>,
  queue: List<PieceId>,
  filings: SpecMap<PieceId, Filing>,
  withdrawals: SpecMap<PieceId, Withdrawal>,
}

// The change keeps the bench's rules, if it's made to this ledger.
pub spec fn Ledger.allows(self, change: Change) -> Bool {
  match change {
    :registered(piece) => every other: PieceId { not @occupies(other, piece.interval) }
    :filed(id, filing) =>
      @is_to_be_logged(id) and filing.orientations.size == @pieces[id - 1].structures.size
    :put_back(id) => @is_to_be_logged(id)
    :withdrawn(id, _) => @is_active(id)
    :replaced(id, _, piece) => @is_active(id)
      and every other: PieceId { other == id or not @occupies(other, piece.interval) }
    :reinstated(id) => @is_withdrawn_unreplaced(id)
      and every other: PieceId { not @occupies(other, @pieces[id - 1].interval) }
  }
}

// The ledger as it is after the change.
pub spec fn Ledger.after(self, change: Change) -> Ledger {
  var next = self
  match change {
    :registered(piece) => {
      next.pieces = @pieces + [piece]
      next.queue = @queue + [@pieces.size + 1]
    }
    :filed(id, filing) => {
      next.filings = @filings.with_entry(id, filing)
      next.queue = all_but(@queue, id)
    }
    :put_back(id) => next.queue = [id] + all_but(@queue, id)
    :withdrawn(id, by) => {
      next.withdrawals = @withdrawals.with_entry(id, Withdrawal { by, replacement: none })
      next.queue = all_but(@queue, id)
    }
    :replaced(id, by, piece) => {
      replacement = @pieces.size + 1
      next.pieces = @pieces + [piece]
      next.withdrawals = @withdrawals.with_entry(id, Withdrawal { by, replacement })
      next.queue = if @filings.has(id) {
        @queue + [replacement]
      } else {
        replacing(@queue, id, replacement)
      }
    }
    :reinstated(id) => {
      next.withdrawals = @withdrawals.without(id)
      if not @filings.has(id) { next.queue = @queue + [id] }
    }
  }

  next
}

// The piece exists, and isn't withdrawn.
pub spec fn Ledger.is_active(self, id: PieceId) -> Bool {
  id <= @pieces.size and not @withdrawals.has(id)
}

pub spec fn Ledger.is_to_be_logged(self, id: PieceId) -> Bool {
  @is_active(id) and not @filings.has(id)
}

spec fn Ledger.is_withdrawn_unreplaced(self, id: PieceId) -> Bool {
  id <= @pieces.size and @withdrawals.get(id) is some(withdrawal) and withdrawal.replacement is none
}

// The piece is active, and has some of these depths.
pub spec fn Ledger.occupies(self, id: PieceId, interval: Interval) -> Bool {
  @is_active(id) and overlaps(@pieces[id - 1].interval, interval)
}

pub spec fn all_but(queue: [PieceId], id: PieceId) -> [PieceId] {
  queue.filter(queued => queued != id)
}

pub spec fn replacing(queue: [PieceId], id: PieceId, replacement: PieceId) -> [PieceId] {
  queue.map(queued => if queued == id { replacement } else { queued })
}

// The queue with `moved` at its front, in that order, and the rest as they were.
pub spec fn moved_to_front(queue: [PieceId], moved: [PieceId]) -> [PieceId] {
  moved + not_in(queue, moved)
}

spec fn not_in(queue: [PieceId], moved: [PieceId]) -> [PieceId] {
  queue.filter(queued => not moved.has(queued))
}

// ## What the desk's changes do to such a queue

pub proof fn removing_a_piece(queue: [PieceId], moved: [PieceId], id: PieceId) {
  claim all_but(moved_to_front(queue, moved), id)
    == moved_to_front(all_but(queue, id), all_but(moved, id))

  leaving_out(queue, moved, id)
}

pub proof fn dropping_a_piece(queue: [PieceId], moved: [PieceId], id: PieceId) {
  claim [id] + all_but(moved_to_front(queue, moved), id)
    == moved_to_front(queue, [id] + all_but(moved, id))

  leaving_out(queue, moved, id)
}

pub proof fn saving_a_move(queue: [PieceId], moved: [PieceId], id: PieceId) {
  require not moved.has(id)
  claim moved_to_front(queue, moved + [id]) == moved_to_front([id] + all_but(queue, id), moved)

  leaving_out(queue, moved, id)
}

pub proof fn adding_a_piece(queue: [PieceId], moved: [PieceId], id: PieceId) {
  require not moved.has(id)
  claim moved_to_front(queue, moved) + [id] == moved_to_front(queue + [id], moved)
}

pub proof fn replacing_a_piece(
  queue: [PieceId],
  moved: [PieceId],
  id: PieceId,
  replacement: PieceId,
) {
  require not queue.has(replacement) and not moved.has(replacement)
  claim replacing(moved_to_front(queue, moved), id, replacement)
    == moved_to_front(replacing(queue, id, replacement), replacing(moved, id, replacement))

  replacing_the_rest(queue, moved, id, replacement)
}

proof fn replacing_the_rest(queue: [PieceId], moved: [PieceId], id: PieceId, replacement: PieceId) {
  require not queue.has(replacement) and not moved.has(replacement)
  claim replacing(not_in(queue, moved), id, replacement)
    == not_in(replacing(queue, id, replacement), replacing(moved, id, replacement))

  if queue.size > 0 {
    replacing_the_rest(queue[..queue.size - 1], moved, id, replacement)
  }
}

// Leaving out both `moved` and `id` gives the same queue, whichever way it's done.
proof fn leaving_out(queue: [PieceId], moved: [PieceId], id: PieceId) {
  spec rest = not_in(queue, moved + [id])
  claim rest == not_in(queue, [id] + all_but(moved, id))
  claim rest == all_but(not_in(queue, moved), id)
  claim rest == not_in(all_but(queue, id), moved)
  claim rest == not_in(all_but(queue, id), all_but(moved, id))

  if queue.size > 0 { leaving_out(queue[..queue.size - 1], moved, id) }
}
