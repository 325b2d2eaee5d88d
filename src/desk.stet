// The desk is how connections reach the one bench that they share. No other task runs during one of
// its methods, so each checks and changes the bench in a single step.
import tasks
import server/listener
import server/waiters { Waiters }
import ./angles { Orientation }
import ./bench { Bench, Counts, Holder, Progress, SessionId }
import ./depths { Listing }
import ./journal
import ./ledger { Ledger, all_but, moved_to_front, replacing }
import ./piece { Interval, LoggerName, Piece, PieceId }
import ./refusal { Refusal, Unsaved }

// All loggers wait in one line, which has this key.
const pieces_key = "pieces"

// By default, a waiter could hold several times the memory that `talk.options` allows for.
const wait_options = waiters.WaitOptions { read_ahead_bytes: 4_096 }

pub shared port Desk = SharedBench {
  connect,
  disconnect,
  save_move,
  register,
  held_by,
  hand_out,
  answer_waiter,
  acknowledge,
  withdraw,
  reinstate,
  correct,
  relog,
  look_up,
  list,
  counts,
}

pub type SharedBench {
  bench: Bench,
  // Dropped pieces whose moves to the front the disk hasn't taken yet. The latest is first.
  unsaved_moves: List<PieceId> = [],
  logged_queue: ProofOnly<List<PieceId>>,
  waiting: Waiters = Waiters.new(),
  sessions_opened: Int = 0,
}
  // The log lacks nothing but those moves.
  claim @bench.ledger().queue == moved_to_front(@logged_queue, @unsaved_moves)

  // What `logged` returns changes only by a record, and just as replaying that record would.
  claim every method { journal.save.calls.size <= 1 }
  claim every method {
    every journal.save(change) returned _ {
      (old self).logged().allows(change) and @logged() == (old self).logged().after(change)
    }
  }

  claim every method { journal.save returned _ or @logged() == (old self).logged() }

  // Only a drop, which has claims of its own, changes the bench ahead of the log.
  claim every method except [disconnect] {
    @bench.ledger() == (old @bench).ledger() or any journal.save(change) returned _ {
      @bench.ledger() == (old @bench).ledger().after(change)
    }
  }

// What a restart would get back from the log.
spec fn SharedBench.logged(self) -> Ledger { Ledger { ..@bench.ledger(), queue: @logged_queue } }

pub fn SharedBench.new(take bench: Bench) -> SharedBench {
  claim result.logged() == bench.ledger()

  SharedBench { logged_queue: proof_only(bench.ledger().queue), bench }
}

// ## Sessions

// A connection owns its Session, so its piece goes back however the connection ends.
pub unique type Session { pub readonly id: SessionId } cleanup Desk.disconnect(id)

pub fn Session.open() -> Session { Session { id: Desk.connect() } }

fn SharedBench.connect(edit self) -> SessionId {
  @sessions_opened += 1
  SessionId(@sessions_opened)
}

fn SharedBench.disconnect(edit self, session: SessionId) {
  // It tries to save any move, and a shutdown makes none.
  claim journal.save called or @bench.ledger() == (old @bench).ledger()
  claim if listener.is_stopping returned true { identical(@bench, old @bench) }
  claim if (old @bench).held_by(session) is none { identical(@bench, old @bench) }

  // At any other time the session's piece is at the front and free, whatever the disk does.
  claim every id: PieceId {
    if (old @bench).holds(session, id) and not listener.is_stopping returned true {
      @bench.ledger() == (old @bench).ledger().after(:put_back(id)) and @bench.is_free(id)
    }
  }

  // The move is left unsaved only if the disk refuses it, or has earlier ones to take first.
  claim if journal.save returned _ { @unsaved_moves.size <= (old @unsaved_moves).size }

  // A shutdown ends every session, in no useful order. Their pieces keep their places in the queue,
  // as they would after a crash, and the restart frees them.
  if listener.is_stopping() { return }

  id = @bench.disconnect(session) else return
  proof ledger.dropping_a_piece(@logged_queue, @unsaved_moves, id)
  @unsaved_moves.retain(moved => moved != id)
  @unsaved_moves.insert(0, id)
  @wake_next_logger()
  if not @save_move() { Log.line("can't save yet that piece {id} is at the front") }
}

// ## Saving dropped pieces' moves
// A dropped piece has to go back even if the disk refuses its record, so that's tried again.

// Saves the earliest move that's unsaved. Returns false if there's none, or the disk refuses it.
fn SharedBench.save_move(edit self) -> Bool {
  claim identical(@bench, old @bench)

  // So once there's nothing left to save, a restart would get back just what the bench has.
  claim result or journal.save failed _ or @logged() == @bench.ledger()
  claim @unsaved_moves.size == (old @unsaved_moves).size - if result { 1 } else { 0 }

  id = @unsaved_moves.last() else return false
  journal.save(:put_back(id)) catch _ { return false }
  _ = @unsaved_moves.pop()
  proof ledger.saving_a_move(@logged_queue, @unsaved_moves, id)
  @logged_queue = proof_only([id] + all_but(@logged_queue, id))
  true
}

// Saves as many moves as the disk will take.
pub fn save_moves() {
  while Desk.save_move() {}
}

// Runs until it's canceled, so that moves are saved even if no request comes.
pub fn keep_saving_moves() {
  while tasks.sleep(1s) is :woke { save_moves() }
}

// ## Requests

pub fn SharedBench.register(edit self, piece: Piece) -> PieceId fails Refusal | Unsaved {
  claim succeeds == any journal.save(change) returned _ { change == :registered(piece) }
  claim (fails Unsaved) == (journal.save failed _)

  id = @bench.register(piece, journal.save)
  @logged_queue = proof_only(@logged_queue + [id])
  @wake_next_logger()
  id
}

pub fn SharedBench.acknowledge(
  edit self,
  session: SessionId,
  id: PieceId,
  orientations: [Orientation],
) fails Refusal | Unsaved {
  claim succeeds == any journal.save(change) returned _ {
    change is :filed(filed, filing) and filed == id and filing.orientations == orientations
  }

  claim (fails Unsaved) == (journal.save failed _)

  // It's refused unless this very session holds the piece and has a result for each structure.
  claim (fails Refusal)
    == not ((old @bench).holds(session, id)
      and orientations.size == @bench.ledger().pieces[id - 1].structures.size)

  @bench.acknowledge(session, id, orientations, journal.save)
  proof ledger.removing_a_piece(@logged_queue, @unsaved_moves, id)
  @unsaved_moves.retain(moved => moved != id)
  @logged_queue = proof_only(all_but(@logged_queue, id))
}

pub fn SharedBench.withdraw(edit self, session: SessionId, id: PieceId, by: LoggerName)
    fails Refusal | Unsaved {
  claim succeeds == any journal.save(change) returned _ { change == :withdrawn(id, by) }
  claim (fails Unsaved) == (journal.save failed _)

  // It's refused unless the piece is active, and no session but this very one has it.
  claim (fails Refusal)
    == (not (old @bench).ledger().is_active(id) or (old @bench).is_held_by_another(session, id))

  @bench.withdraw(session, id, by, journal.save)
  proof ledger.removing_a_piece(@logged_queue, @unsaved_moves, id)
  @unsaved_moves.retain(moved => moved != id)
  @logged_queue = proof_only(all_but(@logged_queue, id))
}

pub fn SharedBench.reinstate(edit self, id: PieceId) fails Refusal | Unsaved {
  claim succeeds == any journal.save(change) returned _ { change == :reinstated(id) }
  claim (fails Unsaved) == (journal.save failed _)

  // It's refused unless the piece was withdrawn with no replacement, and its depths are still free.
  claim (fails Refusal) == not (old @bench).ledger().allows(:reinstated(id))

  @bench.reinstate(id, journal.save)
  proof ledger.adding_a_piece(@logged_queue, @unsaved_moves, id)
  @logged_queue =
    proof_only(if @bench.ledger().filings.has(id) { @logged_queue } else { @logged_queue + [id] })

  @wake_next_logger()
}

pub fn SharedBench.correct(
  edit self,
  session: SessionId,
  id: PieceId,
  by: LoggerName,
  piece: Piece,
) -> PieceId fails Refusal | Unsaved {
  claim succeeds == any journal.save(change) returned _ { change == :replaced(id, by, piece) }
  claim (fails Unsaved) == (journal.save failed _)

  // It's refused as a withdrawal is, or if the replacement overlaps some other piece.
  claim (fails Refusal)
    == (not (old @bench).ledger().allows(:replaced(id, by, piece))
      or (old @bench).is_held_by_another(session, id))
  claim if succeeds {
    result == @bench.ledger().pieces.size
      and @bench.holds(session, result) == (old @bench).holds(session, id)
  }

  replacement = @bench.correct(session, id, by, piece, journal.save)
  proof ledger.adding_a_piece(@logged_queue, @unsaved_moves, replacement)
  proof ledger.replacing_a_piece(@logged_queue, @unsaved_moves, id, replacement)

  // The replacement takes the piece's place, even one that the disk hasn't taken yet.
  @unsaved_moves = @unsaved_moves.map(moved => if moved == id { replacement } else { moved })

  // A filed piece isn't in the queue, so it has no move to pass on. Its replacement joins the back.
  prove if @bench.ledger().filings.has(id) { @unsaved_moves == old @unsaved_moves }
  @logged_queue = proof_only(
    if @bench.ledger().filings.has(id) {
      @logged_queue + [replacement]
    } else {
      replacing(@logged_queue, id, replacement)
    }
  )

  @wake_next_logger()
  replacement
}

pub fn SharedBench.relog(edit self, session: SessionId, id: PieceId, by: LoggerName) -> PieceId
    fails Refusal | Unsaved {
  // It's refused unless the piece is filed and isn't withdrawn, so never for an overlap.
  spec before = (old @bench).ledger()
  claim (fails Refusal) == not (before.is_active(id) and before.filings.has(id))
  claim if succeeds {
    @bench.ledger() == before.after(:replaced(id, by, before.pieces[id - 1]))
  }

  @correct(session, id, by, @bench.filed_piece(id))
}

pub fn SharedBench.look_up(self, id: PieceId) -> (Piece, Progress)? {
  claim if result is some((piece, progress)) {
    @bench.piece(id) == piece and progress == @bench.progress(id)
  } else {
    @bench.piece(id) is none
  }

  (try @bench.piece(id), @bench.progress(id))
}

pub fn SharedBench.list(self, interval: Interval) -> Listing {
  claim result == @bench.list(interval)

  @bench.list(interval)
}

pub fn SharedBench.counts(self) -> Counts { @bench.counts() }

// ## Waiting for a piece

// Waits behind the loggers that came earlier, and takes the next piece. Returns none if the time
// runs out or the server is stopping.
pub fn wait_for_piece(
  edit connection: listener.Connection,
  holder: Holder,
  timeout: Duration,
) -> (PieceId, Piece)? {
  if Desk.held_by(holder.session) is some(id) { fail Refusal.holding(id) }

  waiters.wait_in_queue(
    edit connection,
    [pieces_key],
    timeout,
    wait_options,
    query => Desk.answer_waiter(query),
    _ => Desk.hand_out(holder),
  )
}

fn SharedBench.held_by(self, session: SessionId) -> PieceId? { @bench.held_by(session) }

fn SharedBench.hand_out(edit self, holder: Holder) -> (PieceId, Piece)? {
  // The logger is shown the piece that it now holds, which nobody had.
  claim if result is some((id, piece)) {
    (old @bench).is_free(id) and @bench.holds(holder.session, id) and @bench.piece(id) == piece
  }

  // Nor does it come to hold a piece without being told.
  claim if result is none { identical(@bench, old @bench) }

  id = try @bench.hand_out(holder)
  (id, @bench.piece(id) else panic("only registered pieces are handed out"))
}

fn SharedBench.answer_waiter(edit self, query: waiters.Query) -> waiters.Reply {
  turns = @turns()
  @waiting.answer(query, _ => turns)
}

fn SharedBench.wake_next_logger(edit self) { @waiting.wake(pieces_key, @turns()) }

// Loggers are let through one at a time, so that the first in line gets the first piece.
fn SharedBench.turns(self) -> Size { min(@bench.available(), 1) }
