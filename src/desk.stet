// The desk is how connections reach the one bench that they share. No other task runs during one of
// its methods, so each checks and changes the bench in a single step.
import server/listener
import server/waiters { Waiters }
import ./angles { Orientation }
import ./bench { Bench, Counts, Holder, Progress, SessionId }
import ./journal
import ./piece { Piece, PieceId }
import ./refusal { Refusal, Unsaved }

// All loggers wait in one line, which has this key.
const pieces_key = "pieces"

pub shared port Desk = SharedBench {
  connect,
  disconnect,
  register,
  held_by,
  hand_out,
  answer_waiter,
  acknowledge,
  look_up,
  counts,
}

pub type SharedBench { bench: Bench, waiting: Waiters = Waiters.new(), sessions_opened: Int = 0 }
  // A method saves at most one record, and replaying that record makes the same change again.
  claim every method { journal.save.calls.size <= 1 }
  claim every method {
    every journal.save(change) returned _ {
      (old @bench).ledger().allows(change)
        and @bench.ledger() == (old @bench).ledger().after(change)
    }
  }

  // Nothing that has to last changes without a record. `disconnect` has a claim of its own.
  claim every method except [disconnect] {
    journal.save returned _ or @bench.ledger() == (old @bench).ledger()
  }

pub fn SharedBench.new(take bench: Bench) -> SharedBench { SharedBench { bench } }

// ## Sessions

// A connection owns its Session, so its piece goes back however the connection ends.
pub unique type Session { pub readonly id: SessionId } cleanup Desk.disconnect(id)

pub fn Session.open() -> Session { Session { id: Desk.connect() } }

fn SharedBench.connect(edit self) -> SessionId {
  @sessions_opened += 1
  SessionId(@sessions_opened)
}

fn SharedBench.disconnect(edit self, session: SessionId) {
  // It tries to save any move, and a shutdown makes none.
  claim journal.save called or @bench.ledger() == (old @bench).ledger()
  claim before journal.save(change) { change is :put_back(id) and (old @bench).holds(session, id) }
  claim if listener.is_stopping returned true { identical(@bench, old @bench) }

  // At any other time the session's piece is at the front and free, whatever the disk does.
  claim every id: PieceId {
    if (old @bench).holds(session, id) and not listener.is_stopping returned true {
      @bench.ledger() == (old @bench).ledger().after(:put_back(id)) and @bench.is_free(id)
    }
  }

  // A shutdown ends every session, in no useful order. Their pieces keep their places in the queue,
  // as they would after a crash, and the restart frees them.
  if listener.is_stopping() { return }

  id = @bench.disconnect(session) else return
  @wake_next_logger()

  // The piece has to go back even if that can't be saved. A restart then only loses its new place.
  journal.save(:put_back(id)) catch _ { Log.line("couldn't save that piece {id} is at the front") }
}

// ## Requests

pub fn SharedBench.register(edit self, piece: Piece) -> PieceId fails Refusal | Unsaved {
  claim succeeds == any journal.save(change) returned _ { change == :registered(piece) }
  claim (fails Unsaved) == (journal.save failed _)

  id = @bench.register(piece, journal.save)
  @wake_next_logger()
  id
}

pub fn SharedBench.acknowledge(
  edit self,
  session: SessionId,
  id: PieceId,
  orientations: [Orientation],
) fails Refusal | Unsaved {
  claim succeeds == any journal.save(change) returned _ {
    change is :filed(filed, filing) and filed == id and filing.orientations == orientations
  }

  claim (fails Unsaved) == (journal.save failed _)

  @bench.acknowledge(session, id, orientations, journal.save)
}

pub fn SharedBench.look_up(self, id: PieceId) -> (Piece, Progress)? {
  (try @bench.piece(id), @bench.progress(id))
}

pub fn SharedBench.counts(self) -> Counts { @bench.counts() }

// ## Waiting for a piece

// Waits behind the loggers that came earlier, and takes the next piece. Returns none if the time
// runs out or the server is stopping.
pub fn wait_for_piece(
  edit connection: listener.Connection,
  holder: Holder,
  timeout: Duration,
) -> (PieceId, Piece)? {
  if Desk.held_by(holder.session) is some(id) { fail Refusal.holding(id) }

  waiters.wait_in_queue(
    edit connection,
    [pieces_key],
    timeout,
    waiters.WaitOptions {},
    query => Desk.answer_waiter(query),
    _ => Desk.hand_out(holder),
  )
}

fn SharedBench.held_by(self, session: SessionId) -> PieceId? { @bench.held_by(session) }

fn SharedBench.hand_out(edit self, holder: Holder) -> (PieceId, Piece)? {
  id = try @bench.hand_out(holder)
  (id, @bench.piece(id) else panic("only registered pieces are handed out"))
}

fn SharedBench.answer_waiter(edit self, query: waiters.Query) -> waiters.Reply {
  turns = @turns()
  @waiting.answer(query, _ => turns)
}

fn SharedBench.wake_next_logger(edit self) { @waiting.wake(pieces_key, @turns()) }

// Loggers are let through one at a time, so that the first in line gets the first piece.
fn SharedBench.turns(self) -> Size { min(@bench.available(), 1) }
