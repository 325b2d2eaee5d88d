// The bench's state and its rules. Nothing here waits or uses a port.

// A panic in the middle of a change would end the whole server.
must only panic explicitly

import bytes { Bytes }
import ./angles { Orientation }
import ./depths { Depths, Listing, Span }
import ./ledger { Ledger, all_but }
import ./piece { Filing, Interval, LoggerName, Piece, PieceId, Withdrawal, overlaps }
import ./queue { Queue }
import ./refusal { Refusal, Unsaved }

// Stands for one connection. A piece is held by a session, since two loggers may give one name.
pub type SessionId = distinct Int

pub data Holder { session: SessionId, logger: LoggerName }

pub type Progress = queued | held(LoggerName) | filed(Filing) | withdrawn(Withdrawal, Filing?)

pub data Counts { queued: Int, held: Int, filed: Int, withdrawn: Int }

// What's saved. Who holds a piece isn't, since a restart ends every connection.
pub type Change =
  | registered(Piece)
  | filed(PieceId, Filing)
  | put_back(PieceId)
  | withdrawn(PieceId, by: LoggerName)
  | replaced(PieceId, by: LoggerName, Piece)  // It's one record, so a crash can't split it.
  | reinstated(PieceId)

pub Change is Bytes

// A move takes a dropped piece to the front of the queue. It's the one change that no client asks
// for, and it has happened whether or not it can be saved.
pub fn Change.is_move(self) -> Bool { self is :put_back(_) }

pub type Bench {
  pieces: List<Piece> = [],  // Piece number n is at index n - 1.
  depths: Depths = Depths.new(),
  // The pieces that are still to be logged, front first. One that's held keeps its place here, and
  // other loggers pass over it.
  queue: Queue = Queue.new(),
  holders: Map<PieceId, Holder> = Map(),
  filings: Map<PieceId, Filing> = Map(),  // A withdrawn piece keeps its results here.
  withdrawals: Map<PieceId, Withdrawal> = Map(),
}
  // Pieces that aren't withdrawn never overlap.
  claim every later, piece in @pieces {
    every earlier in 0..later {
      @withdrawals.has(earlier + 1)
        or @withdrawals.has(later + 1)
        or not overlaps(@pieces[earlier].interval, piece.interval)
    }
  }
  claim @depths.indexes(@pieces, @withdrawals)

  // No piece is lost: the queue has each piece that isn't filed or withdrawn, and nothing else.
  claim every id: PieceId { @queue.items().has(id) == @ledger().is_to_be_logged(id) }

  claim @queue.size + @filed_count() + @withdrawals.size == @pieces.size

  // The record of a correction always leads on to a later piece.
  claim every id, withdrawal in @withdrawals {
    id <= @pieces.size and if withdrawal.replacement is some(later) { id < later <= @pieces.size }
  }

  // Only a piece that's in the queue is held, and a session holds at most one.
  claim every id, _ in @holders { @ledger().is_to_be_logged(id) }
  claim every id, holder in @holders {
    every other_id, other in @holders { id == other_id or holder.session != other.session }
  }

  // A filed piece has one result for each of its structures.
  claim every id, filing in @filings {
    id <= @pieces.size and filing.orientations.size == @pieces[id - 1].structures.size
  }

  // Neither a piece nor its filed results ever change.
  claim every pub method {
    @pieces.starts_with(old @pieces)
      and every id, filing in old @filings { @filings.get(id) == filing }
  }

  // A withdrawn piece isn't filed, and its record stays until it's reinstated. A replacement is for
  // good.
  claim every pub method {
    every id, withdrawal in old @withdrawals {
      @filings.get(id) == (old @filings).get(id)
        and (@withdrawals.get(id) == withdrawal
          or (withdrawal.replacement is none and not @withdrawals.has(id)))
    }
  }

  // Results are filed only by acknowledging them, or by replaying that.
  claim every pub method except [acknowledge, replay] { @filings == old @filings }

  // Nor is a piece withdrawn or reinstated unless that's asked for.
  claim every pub method except [withdraw, reinstate, correct, replay] {
    @withdrawals == old @withdrawals
  }

  claim every pub method except [reinstate, replay] {
    every id, _ in old @withdrawals { @withdrawals.has(id) }
  }

pub spec fn Bench.ledger(self) -> Ledger {
  Ledger {
    pieces: @pieces,
    queue: @queue.items(),
    filings: SpecMap.of(@filings),
    withdrawals: SpecMap.of(@withdrawals),
  }
}

spec fn Bench.filed_count(self) -> Int { @filings.keys().count(id => not @withdrawals.has(id)) }

pub spec fn Bench.is_free(self, id: PieceId) -> Bool {
  @ledger().is_to_be_logged(id) and not @holders.has(id)
}

pub spec fn Bench.holds(self, session: SessionId, id: PieceId) -> Bool {
  @holders.get(id) is some(holder) and holder.session == session
}

pub spec fn Bench.is_held_by_another(self, session: SessionId, id: PieceId) -> Bool {
  @holders.get(id) is some(holder) and holder.session != session
}

spec fn Bench.is_shallowest_overlap(
  self,
  id: PieceId,
  interval: Interval,
  ignored: PieceId?,
) -> Bool {
  id != ignored and @ledger().occupies(id, interval) and every other: PieceId {
    if other != ignored and @ledger().occupies(other, interval) {
      @pieces[id - 1].interval.start <= @pieces[other - 1].interval.start
    }
  }
}

// Every piece but this one has the holder that it had before.
spec fn Bench.keeps_other_holders(self, before: Bench, id: PieceId) -> Bool {
  every other: PieceId {
    other == id or @holders.get(other) == before.holders.get(other)
  }
}

pub fn Bench.new() -> Bench {
  claim result.ledger().pieces.is_empty()

  Bench {}
}

// ## Questions

pub fn Bench.piece(self, id: PieceId) -> read Piece? {
  claim if id <= @pieces.size { result == @pieces[id - 1] } else { result is none }

  @pieces.get(id - 1)
}

// Returns the values of a piece that can be logged again.
pub fn Bench.filed_piece(self, id: PieceId) -> Piece {
  claim succeeds == (@ledger().is_active(id) and @filings.has(id))
  claim if succeeds { result == @pieces[id - 1] }

  @check_active(id)
  if not @filings.has(id) { fail Refusal.not_filed }
  @pieces[id - 1]
}

pub fn Bench.progress(self, id: PieceId) -> Progress {
  claim match result {
    :withdrawn(withdrawal, filing) =>
      @withdrawals.get(id) == withdrawal and @filings.get(id) == filing
    :filed(filing) => @filings.get(id) == filing and @ledger().is_active(id)
    :held(logger) => @holders.get(id) is some(holder) and holder.logger == logger
    :queued => id > @pieces.size or @is_free(id)
  }

  if @withdrawals.get(id) is some(withdrawal) { return :withdrawn(withdrawal, @filings.get(id)) }
  if @filings.get(id) is some(filing) { return :filed(filing) }
  if @holders.get(id) is some(holder) { :held(holder.logger) } else { :queued }
}

pub fn Bench.list(self, interval: Interval) -> Listing {
  // It lists only pieces that have some of these depths and aren't withdrawn, shallowest first.
  claim every span in result.spans {
    @ledger().occupies(span.piece, interval) and span.interval == @pieces[span.piece - 1].interval
  }

  claim result.is_in_order() and result.spans.size <= 100

  // It says that there are more exactly when it leaves one out, which is past the last of 100.
  claim every id: PieceId {
    if @ledger().occupies(id, interval) {
      result.spans.any(span => span.piece == id) or result.stops_before(@pieces[id - 1].interval)
    }
  }

  claim if result.has_more {
    any id: PieceId {
      @ledger().occupies(id, interval) and result.stops_before(@pieces[id - 1].interval)
    }
  }

  @depths.list(interval)
}

pub fn Bench.held_by(self, session: SessionId) -> PieceId? {
  claim if result is some(id) { @holds(session, id) }
  claim if result is none {
    every _, holder in @holders { holder.session != session }
  }

  for id, holder in @holders {
    if holder.session == session { return id }
  }

  none
}

// The number of pieces that loggers could take now.
pub fn Bench.available(self) -> Size {
  claim never panics

  // So loggers are never left waiting while there's a piece to have.
  claim every id: PieceId {
    if @is_free(id) { result > 0 }
  }

  proof pigeonhole(@holders.keys(), id => id, @queue.items())
  Size.of(@queue.size - @holders.size) else panic("a piece that's held is in the queue")
}

pub fn Bench.counts(self) -> Counts {
  // Every piece is counted once.
  claim result.queued + result.held + result.filed + result.withdrawn == @pieces.size
  claim result.held == @holders.size and result.filed == @filed_count()
  claim result.withdrawn == @withdrawals.size

  withdrawn = @withdrawals.size
  filed = @pieces.size - withdrawn - @queue.size
  Counts { queued: @available(), held: @holders.size, filed, withdrawn }
}

// ## Changes
// A method that's given `save` calls it after its checks and before its edits, so a change that
// can't be saved isn't made.

pub fn Bench.register(edit self, piece: Piece, save: fn(Change) fails Unsaved) -> PieceId {
  claim if succeeds { @pieces == old @pieces + [piece] and result == @pieces.size }
  claim if succeeds {
    @queue.items() == old @queue.items() + [result] and @holders == old @holders
  }

  claim if fails { identical(self, old self) }

  // A piece is refused exactly when it overlaps another that isn't withdrawn.
  claim (fails Refusal)
    == any other: PieceId { (old self).ledger().occupies(other, piece.interval) }

  // The refusal names the shallowest of those.
  claim every named: PieceId {
    if fails Refusal.overlap(named) { @is_shallowest_overlap(named, piece.interval, ignored: none) }
  }

  @check_no_overlap(piece.interval, ignored: none)
  save(:registered(piece))

  id = @pieces.size + 1
  @depths.add(Span { interval: piece.interval, piece: id })
  @pieces.push(piece)
  @queue.push_back(id)
  id
}

// Gives the holder the first piece that nobody has. Returns none if there's no such piece, or if
// the holder's session has one already.
pub fn Bench.hand_out(edit self, holder: Holder) -> PieceId? {
  // The piece wasn't filed or withdrawn, nobody had it, and every piece ahead of it is held.
  claim if result is some(id) {
    @ledger().is_to_be_logged(id)
      and not (old @holders).has(id)
      and id == @queue.items().first_where(queued => not (old @holders).has(queued))
  }

  claim if result is some(id) {
    @holders.get(id) == holder and @keeps_other_holders(old self, id)
  }

  claim identical(@queue, old @queue)

  // A logger with empty hands gets a piece whenever there's one to have.
  claim if result is none {
    identical(self, old self)
      and (any _, other in @holders { other.session == holder.session } or every id: PieceId {
        if @ledger().is_to_be_logged(id) { @holders.has(id) }
      })
  }

  if @held_by(holder.session) is not none { return none }

  id = try @queue.first_where(queued => not @holders.has(queued))
  @holders[id] = holder
  id
}

// Files the results of the piece that the session holds, under its logger's name.
pub fn Bench.acknowledge(
  edit self,
  session: SessionId,
  id: PieceId,
  orientations: [Orientation],
  save: fn(Change) fails Unsaved,
) {
  // It's refused unless this session holds the piece and has a result for each structure.
  claim (fails Refusal)
    == not ((old self).holds(session, id) and orientations.size == @pieces[id - 1].structures.size)
  claim if succeeds {
    not (old @filings).has(id)
      and @filings.get(id) is some(filing)
      and filing.logger == (old @holders)[id].logger
      and filing.orientations == orientations
  }

  claim every other: PieceId {
    other == id or @filings.get(other) == (old @filings).get(other)
  }

  // The piece leaves the queue, and the others keep their order.
  claim if succeeds { @queue.items() == all_but((old @queue).items(), id) }
  claim @keeps_other_holders(old self, id)
  claim if fails { identical(self, old self) }

  @check_to_be_logged(id)
  holder = @holders.get(id) else fail Refusal.not_held
  if holder.session != session { fail Refusal.not_held }
  @file(id, Filing { logger: holder.logger, orientations: copy orientations }, save)
}

// Returns the session's piece, if it has one, to the front of the queue, and says which it was.
pub fn Bench.disconnect(edit self, session: SessionId) -> PieceId? {
  claim every id: PieceId { (result == id) == (old self).holds(session, id) }
  claim if result is some(id) {
    @queue.items().first() == id and not @holders.has(id) and @keeps_other_holders(old self, id)
  }

  // The others keep their order behind it.
  claim if result is some(id) { @queue.items() == [id] + all_but((old @queue).items(), id) }
  claim if result is none { identical(self, old self) }

  id = try @held_by(session)
  @put_back(id)
  id
}

// Takes a piece off the bench, and keeps the record of it.
pub fn Bench.withdraw(
  edit self,
  session: SessionId,
  id: PieceId,
  by: LoggerName,
  save: fn(Change) fails Unsaved,
) {
  // It's refused unless the piece is active, and no other session has it.
  claim (fails Refusal)
    == (not (old self).ledger().is_active(id) or (old self).is_held_by_another(session, id))

  claim if succeeds { @ledger() == (old self).ledger().after(:withdrawn(id, by)) }
  claim @keeps_other_holders(old self, id)
  claim if fails { identical(self, old self) }

  @check_active(id)
  @check_no_other_holder(session, id)
  save(:withdrawn(id, by))
  @apply_withdrawal(id, by, new_piece: none)
}

// Takes back a withdrawal. The piece is filed again if it was, or else joins the back of the queue.
pub fn Bench.reinstate(edit self, id: PieceId, save: fn(Change) fails Unsaved) {
  // It's refused unless the piece was withdrawn with no replacement, and its depths are still free.
  claim (fails Refusal) == not (old self).ledger().allows(:reinstated(id))

  claim every named: PieceId {
    if fails Refusal.overlap(named) {
      @is_shallowest_overlap(named, @pieces[id - 1].interval, ignored: none)
    }
  }

  claim every named: PieceId {
    if fails Refusal.replaced(named) { @withdrawals[id].replacement == named }
  }

  claim if succeeds { @ledger() == (old self).ledger().after(:reinstated(id)) }
  claim if fails { identical(self, old self) }

  // No values, results or holders change, so nobody's work is lost.
  claim @pieces == old @pieces and @filings == old @filings and @holders == old @holders

  // Nor is any work done twice or left undone: a logger can have it just if it had no results.
  claim if succeeds {
    @ledger().is_active(id) and @is_free(id) == not (old @filings).has(id)
  }

  if id > @pieces.size { fail Refusal.missing }
  withdrawal = @withdrawals.get(id) else fail Refusal.not_withdrawn
  if withdrawal.replacement is some(replacement) { fail Refusal.replaced(replacement) }
  interval = @pieces[id - 1].interval
  @check_no_overlap(interval, ignored: none)
  save(:reinstated(id))

  @depths.add(Span { interval, piece: id })
  @withdrawals.swap_remove(id)
  if not @filings.has(id) { @queue.push_back(id) }
}

// Withdraws a piece and registers its replacement, and returns the replacement's number.
pub fn Bench.correct(
  edit self,
  session: SessionId,
  id: PieceId,
  by: LoggerName,
  piece: Piece,
  save: fn(Change) fails Unsaved,
) -> PieceId {
  // It's refused as a withdrawal is, or if the replacement overlaps some other piece.
  claim (fails Refusal)
    == (not (old self).ledger().allows(:replaced(id, by, piece))
      or (old self).is_held_by_another(session, id))

  claim every named: PieceId {
    if fails Refusal.overlap(named) { @is_shallowest_overlap(named, piece.interval, ignored: id) }
  }

  // It's all or nothing.
  claim if succeeds {
    @ledger() == (old self).ledger().after(:replaced(id, by, piece))
  }

  claim if succeeds {
    result == @pieces.size and @ledger().is_to_be_logged(result) and not @ledger().is_active(id)
  }

  claim if fails { identical(self, old self) }

  // Whoever had the piece has its replacement, and every other holder keeps what it had.
  claim if succeeds {
    @holders.get(result) == (old @holders).get(id) and every other: PieceId {
      other == id or other == result or @holders.get(other) == (old @holders).get(other)
    }
  }

  @check_active(id)
  @check_no_other_holder(session, id)
  @check_no_overlap(piece.interval, ignored: id)
  save(:replaced(id, by, piece))

  holder = @holders.get(id)
  @apply_withdrawal(id, by, piece)
  replacement = @pieces.size
  if holder is some(same_holder) { @holders[replacement] = same_holder }
  replacement
}

// Makes a saved change again, at startup. It fails if the change couldn't have been made.
pub fn Bench.replay(edit self, change: Change) {
  claim succeeds == (old self).ledger().allows(change)
  claim if succeeds { @ledger() == (old self).ledger().after(change) }
  claim if fails { identical(self, old self) }

  // So every piece in the queue is free after a restart.
  claim every id, _ in @holders { (old @holders).has(id) }

  match change {
    :registered(piece) => _ = @register(piece, _ => {})
    :filed(id, filing) => {
      @check_to_be_logged(id)
      @file(id, filing, _ => {})
    }
    :put_back(id) => {
      @check_to_be_logged(id)
      @put_back(id)
    }
    :withdrawn(id, by) => {
      @check_active(id)
      @apply_withdrawal(id, by, new_piece: none)
    }
    :replaced(id, by, piece) => {
      @check_active(id)
      @check_no_overlap(piece.interval, ignored: id)
      @apply_withdrawal(id, by, piece)
    }
    :reinstated(id) => @reinstate(id, _ => {})
  }
}

// A piece is active if it exists and isn't withdrawn.
fn Bench.check_active(self, id: PieceId) {
  if id > @pieces.size { fail Refusal.missing }
  if @withdrawals.has(id) { fail Refusal.withdrawn }
}

fn Bench.check_to_be_logged(self, id: PieceId) {
  @check_active(id)
  if @filings.has(id) { fail Refusal.filed }
}

fn Bench.check_no_other_holder(self, session: SessionId, id: PieceId) {
  if @holders.get(id) is some(holder) and holder.session != session {
    fail Refusal.held(holder.logger)
  }
}

fn Bench.check_no_overlap(self, interval: Interval, ignored: PieceId?) {
  claim succeeds == every id: PieceId { id == ignored or not @ledger().occupies(id, interval) }
  claim every named: PieceId {
    if fails Refusal.overlap(named) { @is_shallowest_overlap(named, interval, ignored) }
  }

  if @depths.overlapping(interval, ignored) is some(other) { fail Refusal.overlap(other.piece) }
}

fn Bench.file(edit self, id: PieceId, filing: Filing, save: fn(Change) fails Unsaved) {
  proved require @ledger().is_to_be_logged(id)

  if filing.orientations.size != @pieces[id - 1].structures.size { fail Refusal.count }
  save(:filed(id, filing))

  @filings[id] = filing
  @holders.swap_remove(id)
  @queue.remove(id)
}

fn Bench.put_back(edit self, id: PieceId) {
  proved require @ledger().is_to_be_logged(id)

  @holders.swap_remove(id)
  @queue.remove(id)
  @queue.push_front(id)
}

// Withdraws the piece. If there's a `new_piece`, that replaces it under the next number.
fn Bench.apply_withdrawal(edit self, id: PieceId, by: LoggerName, take new_piece: Piece?) {
  proved require @ledger().allows(withdrawal_change(id, by, new_piece))
  claim @ledger() == (old self).ledger().after(withdrawal_change(id, by, new_piece))
  claim new_piece is none or (@is_free(@pieces.size) and not @ledger().is_active(id))
  claim identical(@filings, old @filings) and @keeps_other_holders(old self, id)

  next_id = @pieces.size + 1
  @depths.remove(Span { interval: @pieces[id - 1].interval, piece: id })
  @withdrawals[id] = Withdrawal { by, replacement: if new_piece is none { none } else { next_id } }
  proof withdrawing_a_piece(@filings, old @withdrawals, @withdrawals, id)
  @holders.swap_remove(id)

  if take new_piece is some(piece) {
    @depths.add(Span { interval: piece.interval, piece: next_id })
    @pieces.push(piece)
    if @filings.has(id) { @queue.push_back(next_id) } else { @queue.replace(id, next_id) }
  } else if not @filings.has(id) {
    @queue.remove(id)
  }
}

spec fn withdrawal_change(id: PieceId, by: LoggerName, new_piece: Piece?) -> Change {
  if new_piece is some(piece) { :replaced(id, by, piece) } else { :withdrawn(id, by) }
}

// A withdrawal takes one from the count of filed pieces, if the piece was filed.
proof fn withdrawing_a_piece(
  filings: Map<PieceId, Filing>,
  before: Map<PieceId, Withdrawal>,
  after: Map<PieceId, Withdrawal>,
  id: PieceId,
) {
  require not before.has(id),
    every other: PieceId { after.has(other) == (before.has(other) or other == id) }
  claim filings.keys().count(filed => not after.has(filed))
    == filings.keys().count(filed => not before.has(filed)) - Int(filings.has(id))
}
