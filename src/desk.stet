// The desk is how connections reach the one bench that they share. No other task runs during one of
// its methods, so each checks and changes the bench in a single step.
import server/listener
import server/waiters { Waiters }
import ./angles { Orientation }
import ./bench { Bench, Counts, Holder, Progress, SessionId }
import ./journal
import ./piece { Piece, PieceId }
import ./refusal { Refusal, Unsaved }

// All loggers wait in one line, which has this key.
const pieces_key = "pieces"

pub shared port Desk = SharedBench {
  connect,
  disconnect,
  register,
  held_by,
  hand_out,
  answer_waiter,
  acknowledge,
  look_up,
  counts,
}

pub type SharedBench { bench: Bench, waiting: Waiters = Waiters.new(), sessions_opened: Int = 0 }

pub fn SharedBench.new(take bench: Bench) -> SharedBench { SharedBench { bench } }

// ## Sessions

// A connection owns its Session, so its piece goes back however the connection ends.
pub unique type Session { pub readonly id: SessionId } cleanup Desk.disconnect(id)

pub fn Session.open() -> Session { Session { id: Desk.connect() } }

fn SharedBench.connect(edit self) -> SessionId {
  @sessions_opened += 1
  SessionId(@sessions_opened)
}

fn SharedBench.disconnect(edit self, session: SessionId) {
  // A shutdown ends every session, in no useful order. Their pieces keep their places in the queue,
  // as they would after a crash, and the restart frees them.
  if listener.is_stopping() { return }

  id = @bench.disconnect(session) else return
  @wake_next_logger()

  // The piece has to go back even if that can't be saved. A restart then only loses its new place.
  journal.save(:put_back(id)) catch _ { Log.line("couldn't save that piece {id} is at the front") }
}

// ## Requests

pub fn SharedBench.register(edit self, piece: Piece) -> PieceId fails Refusal | Unsaved {
  id = @bench.register(piece, journal.save)
  @wake_next_logger()
  id
}

pub fn SharedBench.acknowledge(
  edit self,
  session: SessionId,
  id: PieceId,
  orientations: [Orientation],
) fails Refusal | Unsaved {
  @bench.acknowledge(session, id, orientations, journal.save)
}

pub fn SharedBench.look_up(self, id: PieceId) -> (Piece, Progress)? {
  (try @bench.piece(id), @bench.progress(id))
}

pub fn SharedBench.counts(self) -> Counts { @bench.counts() }

// ## Waiting for a piece

// Waits behind the loggers that came earlier, and takes the next piece. Returns none if the time
// runs out or the server is stopping.
pub fn wait_for_piece(
  edit connection: listener.Connection,
  holder: Holder,
  timeout: Duration,
) -> (PieceId, Piece)? {
  if Desk.held_by(holder.session) is some(id) { fail Refusal.holding(id) }

  waiters.wait_in_queue(
    edit connection,
    [pieces_key],
    timeout,
    waiters.WaitOptions {},
    query => Desk.answer_waiter(query),
    _ => Desk.hand_out(holder),
  )
}

fn SharedBench.held_by(self, session: SessionId) -> PieceId? { @bench.held_by(session) }

fn SharedBench.hand_out(edit self, holder: Holder) -> (PieceId, Piece)? {
  id = try @bench.hand_out(holder)
  (id, @bench.piece(id) else panic("only registered pieces are handed out"))
}

fn SharedBench.answer_waiter(edit self, query: waiters.Query) -> waiters.Reply {
  turns = @turns()
  @waiting.answer(query, _ => turns)
}

fn SharedBench.wake_next_logger(edit self) { @waiting.wake(pieces_key, @turns()) }

// Loggers are let through one at a time, so that the first in line gets the first piece.
fn SharedBench.turns(self) -> Size { min(@bench.available(), 1) }
