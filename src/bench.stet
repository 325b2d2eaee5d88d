// The bench's state and its rules. Nothing here waits or uses a port.
import bytes { Bytes }
import ./angles { Orientation }
import ./depths { Depths }
import ./piece { Filing, LoggerName, Piece, PieceId, overlaps }
import ./refusal { Refusal, Unsaved }

// Stands for one connection. A piece is held by a session, since two loggers may give one name.
pub type SessionId = distinct Int

pub data Holder { session: SessionId, logger: LoggerName }

pub type Progress = queued | held(LoggerName) | filed(Filing)

pub data Counts { queued: Int, held: Int, filed: Int }

// What's saved. Who holds a piece isn't, since a restart ends every connection.
pub type Change = registered(Piece) | filed(PieceId, Filing) | put_back(PieceId)

pub Change is Bytes

pub type Bench {
  pieces: List<Piece> = [],  // Piece number n is at index n - 1.
  depths: Depths = Depths.new(),
  // The pieces that are still to be logged, front first. One that's held keeps its place here, and
  // other loggers pass over it.
  queue: Deque<PieceId> = Deque(),
  holders: Map<PieceId, Holder> = Map(),
  filings: Map<PieceId, Filing> = Map(),
}
  // Registered intervals never overlap.
  claim every later, piece in @pieces {
    every earlier in 0..later { not overlaps(@pieces[earlier].interval, piece.interval) }
  }
  claim @depths.indexes(@pieces)

pub fn Bench.new() -> Bench { Bench {} }

// ## Questions

pub fn Bench.piece(self, id: PieceId) -> read Piece? { @pieces.get(id - 1) }

pub fn Bench.progress(self, id: PieceId) -> Progress {
  if @filings.get(id) is some(filing) { return :filed(filing) }
  if @holders.get(id) is some(holder) { :held(holder.logger) } else { :queued }
}

pub fn Bench.held_by(self, session: SessionId) -> PieceId? {
  for id, holder in @holders {
    if holder.session == session { return id }
  }

  none
}

// The number of pieces that loggers could take now.
pub fn Bench.available(self) -> Size { @queue.size - @holders.size }

pub fn Bench.counts(self) -> Counts {
  Counts { queued: @available(), held: @holders.size, filed: @filings.size }
}

fn Bench.first_available(self) -> PieceId? {
  for id in @queue {
    if not @holders.has(id) { return id }
  }

  none
}

// ## Changes
// A method that's given `save` calls it after its checks and before its edits, so a change that
// can't be saved isn't made.

pub fn Bench.register(edit self, piece: Piece, save: fn(Change) fails Unsaved) -> PieceId {
  claim if succeeds { @pieces == old @pieces + [piece] and result == @pieces.size }
  claim if fails { identical(self, old self) }

  // A piece is refused exactly when it overlaps another.
  claim (fails Refusal) == any other in old @pieces { overlaps(other.interval, piece.interval) }

  if @depths.overlapping(piece.interval) is some(other) { fail Refusal.overlap(other) }
  save(:registered(piece))

  id = @pieces.size + 1
  @depths.add(piece.interval, id)
  @pieces.push(piece)
  @queue.push_back(id)
  id
}

// Gives the holder the first piece that nobody has. Returns none if there's no such piece, or if
// the holder's session has one already.
pub fn Bench.hand_out(edit self, holder: Holder) -> PieceId? {
  if @held_by(holder.session) is not none { return none }

  id = try @first_available()
  @holders[id] = holder
  id
}

// Files the results of the piece that the session holds, under its logger's name.
pub fn Bench.acknowledge(
  edit self,
  session: SessionId,
  id: PieceId,
  orientations: [Orientation],
  save: fn(Change) fails Unsaved,
) {
  @check_unfiled(id)
  holder = @holders.get(id) else fail Refusal.not_held
  if holder.session != session { fail Refusal.not_held }
  @file(id, Filing { logger: holder.logger, orientations: copy orientations }, save)
}

// Returns the session's piece, if it has one, to the front of the queue, and says which it was.
pub fn Bench.disconnect(edit self, session: SessionId) -> PieceId? {
  id = try @held_by(session)
  @put_back(id)
  id
}

// Makes a saved change again, at startup. It fails if the change couldn't have been made.
pub fn Bench.replay(edit self, change: Change) {
  match change {
    :registered(piece) => _ = @register(piece, _ => {})
    :filed(id, filing) => {
      @check_unfiled(id)
      @file(id, filing, _ => {})
    }
    :put_back(id) => {
      @check_unfiled(id)
      @put_back(id)
    }
  }
}

fn Bench.check_unfiled(self, id: PieceId) {
  if id > @pieces.size { fail Refusal.missing }
  if @filings.has(id) { fail Refusal.filed }
}

fn Bench.file(edit self, id: PieceId, filing: Filing, save: fn(Change) fails Unsaved) {
  if filing.orientations.size != @pieces[id - 1].structures.size { fail Refusal.count }
  save(:filed(id, filing))

  @filings[id] = filing
  @holders.swap_remove(id)
  @queue.remove(position_in(@queue, id))
}

fn Bench.put_back(edit self, id: PieceId) {
  @holders.swap_remove(id)
  @queue.remove(position_in(@queue, id))
  @queue.push_front(id)
}

// The search is short, since a piece that has been handed out is near the front.
fn position_in(queue: Deque<PieceId>, id: PieceId) -> Size {
  for at, queued in queue {
    if queued == id { return at }
  }

  panic("a piece that's still to be logged is in the queue")
}
