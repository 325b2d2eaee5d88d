// Handles one connection: it reads each line, carries out the request, and sends the reply.
import net
import tasks
import server/listener { Connection }
import ./bench { Holder }
import ./conduct {
  has_been_established, has_disk_failed, is_all_on_the_disk, is_asked_for, is_latest_whole_line,
  is_stranger, protects_its_piece, says_nothing_of_the_bench, was_ended_by_the_listener,
  was_given_a_piece,
}
import ./crowding { Place }
import ./desk { Desk, Session }
import ./geometry
import ./journal
import ./protocol { Goodbye, Request }
import ./refusal { Refusal, Unsaved }

// The longest request, with all its structures written in full, is under half of this.
const max_line_size = 4_096

// What may have arrived of a line before its newline, with a carriage return.
const max_part_size = max_line_size + 1

pub const options: listener.Options = listener.Options {
  idle_timeout: 1h,  // A logger is silent for as long as it takes to log a piece.
  request_read_timeout: 30s,
  write_timeout: 1m,
  shutdown_timeout: 4s,
  files_per_connection: 0,
  // The listener shares out half of the memory by this, but the data may take 70%. A connection
  // uses about a sixth of it, so all of them fit in what the data leaves.
  memory_per_connection: 128 << 10,
  limits: tasks.Limits { cpu: :per_slice(10s), memory: (1 << 20) + 16 * max_line_size },
}

pub fn handle_connection(edit connection: Connection) {
  // No reply tells of anything that isn't on the disk.
  claim before Connection.send(_, reply) {
    says_nothing_of_the_bench(reply) or is_all_on_the_disk()
  }

  // Only a line that was finished is run, and a blank one is neither run nor answered.
  claim before protocol.parse(line) { is_latest_whole_line(line) and not protocol.is_blank(line) }
  claim before Connection.send(_, reply) { is_asked_for(reply) }

  // Nothing more is read or run from a stranger.
  claim before Connection.read_line(_, _) { not is_stranger() }
  claim before crowding.wait_or_give_way(_, _, _) { not is_stranger() }
  claim before respond(_, _, _) { not is_stranger() }

  // While the disk works, it never hangs up on an established client or one that was given a piece.
  claim if succeeds { has_disk_failed() or not has_been_established() }
  claim if succeeds { has_disk_failed() or not was_given_a_piece() }
  claim if fails { was_ended_by_the_listener() }

  // A logger that has a piece, or waits for one, is never offered up to make room for a newcomer.
  claim before desk.wait_for_piece(waiter, _, _) { waiter.evict_when_full is :never }
  claim before Connection.read_line(reader, _) { protects_its_piece(reader) }
  claim before crowding.wait_or_give_way(reader, _, _) { protects_its_piece(reader) }

  session = Session.open()
  var place = Place.of_newcomer(edit connection)

  // Only a request that's accepted shows that a client speaks this protocol. A refused one is
  // enough to improve its place, but doesn't establish it.
  var is_established = false
  loop {
    invariant is_established == has_been_established() and not is_stranger()
    invariant is_established or not was_given_a_piece()
    invariant (place is :reserved) == (connection.evict_when_full is :never)
    invariant protects_its_piece(connection)
    invariant every desk.wait_for_piece(_, holder, _) returned _ { holder.session == session.id }

    line = next_line(edit connection, place)
    if protocol.is_blank(line) { continue }

    if run_line(edit connection, session, edit place, line) is some(reply) {
      if not send_once_durable(edit connection, reply) { return }
      if not protocol.is_refusal(reply) { is_established = true }
    } else {
      connection.send("{protocol.format_refusal(:unknown)}\n")

      // A stranger may be speaking another protocol, so its later lines mustn't run.
      if not is_established { return }
    }

    connection.flush()  // The next request may wait, for a piece or for the disk.
  }
}

// Reads a whole line. A client that closes partway through one is told that it wasn't run.
fn next_line(edit connection: Connection, place: Place) -> List<u8> {
  connection.mark_idle()  // A shutdown doesn't wait for a connection that is between requests.
  {
    if place is not :reserved {
      crowding.wait_or_give_way(edit connection, place, max_part_size)
    }

    connection.read_line(max_line_size)
  } catch :closed {
    // This fails too if nothing was left, or if the client was speaking another protocol.
    part = connection.read_some(max_part_size)
    if not protocol.is_blank(part) {
      connection.send(Goodbye.unfinished.line)
      connection.mark_idle()  // Otherwise the failure would reset the connection.
      connection.flush()
    }

    fail listener.EndReason.closed
  }
}

// Returns the reply, which may be a refusal, or none if the line isn't a command.
fn run_line(edit connection: Connection, session: Session, edit place: Place, line: [u8]) -> Text? {
  reply = {
    request = protocol.parse(line)
    if request is :take_next(_, _) { place.reserve(edit connection) }
    respond(edit connection, session, request)
  } catch e {
    match e {
      Refusal(:unknown) => return none
      Refusal(refusal) => protocol.format_refusal(refusal)
      Unsaved(reason) => protocol.format_unsaved(reason)
      listener.EndReason(reason) => fail reason
    }
  }

  place.review(edit connection, session)
  reply
}

// Even a question or a refusal may have seen a change that a power failure could still undo, so
// every command waits for the disk. If that fails, this says goodbye instead, and returns false.
fn send_once_durable(edit connection: Connection, reply: Str) -> Bool {
  desk.save_moves()
  if not journal.wait_until_durable() {
    connection.send(Goodbye.disk.line)
    return false
  }

  connection.send("{reply}\n")
  true
}

fn respond(edit connection: Connection, session: Session, request: Request) -> Text {
  match request {
    :register(piece) => protocol.format_ok(Desk.register(piece))
    :take_next(logger, timeout) => {
      holder = Holder { session: session.id, logger }
      (id, piece) =
        desk.wait_for_piece(edit connection, holder, timeout) else return protocol.no_piece
      protocol.format_piece(id, piece)
    }
    :orient(trend, plunge, structures) => {
      orientations = structures.map(structure => geometry.orient(trend, plunge, structure))
      protocol.format_oriented(orientations)
    }
    :acknowledge(id, orientations) => {
      Desk.acknowledge(session.id, id, orientations)
      protocol.format_ok(id)
    }
    :withdraw(id, by) => {
      Desk.withdraw(session.id, id, by)
      protocol.format_ok(id)
    }
    :reinstate(id) => {
      Desk.reinstate(id)
      protocol.format_ok(id)
    }
    :correct(id, by, piece) => protocol.format_ok(Desk.correct(session.id, id, by, piece))
    :relog(id, by) => protocol.format_ok(Desk.relog(session.id, id, by))
    :show(id) => {
      (piece, _) = Desk.look_up(id) else fail Refusal.missing
      protocol.format_piece(id, piece)
    }
    :results(id) => {
      (_, progress) = Desk.look_up(id) else fail Refusal.missing
      protocol.format_progress(id, progress)
    }
    :list(interval) => protocol.format_listing(Desk.list(interval))
    :status => protocol.format_counts(Desk.counts())
  }
}

// The listener calls this whenever a connection ends, unless handle_connection returned normally.
pub fn send_goodbye(socket: net.Conn, reason: listener.EndReason) {
  goodbye: Goodbye = match reason {
    :full => :full
    :idle => :idle
    :too_long => :long
    :draining => :stopping
    :stopped(_) | :closed | :aborted => return
  }

  _ = Net.write(socket, goodbye.line)
}
