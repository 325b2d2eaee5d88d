// Handles one connection: it reads each line, carries out the request, and sends the reply.
import net
import tasks
import server/listener
import ./bench { Holder }
import ./crowding { Place }
import ./desk { Desk, Session }
import ./geometry
import ./journal
import ./protocol { Goodbye, Request }
import ./refusal { Refusal, Unsaved }

// The longest request, with all its structures written in full, is under half of this.
const max_line_size = 4_096

// What may have arrived of a line before its newline, with a carriage return.
const max_part_size = max_line_size + 1

pub const options: listener.Options = listener.Options {
  idle_timeout: 1h,  // A logger is silent for as long as it takes to log a piece.
  request_read_timeout: 30s,
  write_timeout: 1m,
  shutdown_timeout: 4s,
  files_per_connection: 0,
  // The listener shares out half of the memory by this, but the data may take 70%. A connection
  // uses about a sixth of it, so all of them fit in what the data leaves.
  memory_per_connection: 128 << 10,
  limits: tasks.Limits { cpu: :per_slice(10s), memory: (1 << 20) + 16 * max_line_size },
}

spec fn has_been_established() -> Bool {
  any listener.Connection.send(_, reply) returned _ { not reply.starts_with("ERR") }
}

// The listener is told to keep the connection, unless the desk has said that it has no piece since
// it was last given one.
spec fn protects_its_piece(connection: listener.Connection) -> Bool {
  connection.evict_when_full is :never or after desk.wait_for_piece(_, holder, _) returned some(_) {
    Desk.held_by(holder.session) returned none
  }
}

pub fn handle_connection(edit connection: listener.Connection) {
  // No reply is sent until all that its request changed or saw is on the disk.
  claim before listener.Connection.send(_, reply) {
    reply == "BYE disk\n"
      or reply == "BYE unfinished\n"
      or reply == "ERR unknown\n"
      or (after respond returned _ { journal.wait_until_durable returned true }
        and after respond failed _ { journal.wait_until_durable returned true })
  }

  // A blank line is neither run nor answered.
  claim before protocol.parse(line) { not protocol.is_blank(line) }
  claim before listener.Connection.send(_, reply) {
    (last listener.Connection.read_line(_, _) returned line and not protocol.is_blank(line))
      or (reply == "BYE unfinished\n"
        and last listener.Connection.read_some(_, _) returned part
        and not protocol.is_blank(part))
  }

  // Only a line that was finished is run.
  claim before protocol.parse(line) {
    last listener.Connection.read_line(_, _) returned whole and line == whole
  }

  // Nothing is read or run after a line that isn't a command, unless the connection is established.
  claim before listener.Connection.read_line(_, _) {
    not protocol.parse failed Refusal.unknown or has_been_established()
  }

  claim before crowding.wait_or_give_way(_, _, _) {
    not protocol.parse failed Refusal.unknown or has_been_established()
  }

  claim before respond(_, _, _) {
    not protocol.parse failed Refusal.unknown or has_been_established()
  }

  // It hangs up on an established connection only if the disk can't be synced.
  claim if succeeds {
    journal.wait_until_durable returned false or not has_been_established()
  }

  // So while the disk works, it never hangs up on a logger that was given a piece.
  claim if succeeds {
    journal.wait_until_durable returned false or not desk.wait_for_piece returned some(_)
  }

  // Any other end comes from the listener, as for a line that's too long or a client that has left.
  claim if fails {
    listener.Connection.read_line failed _
      or listener.Connection.fill_buffer failed _
      or listener.Connection.wait_for_more_input_or failed _
      or listener.Connection.send failed _
      or listener.Connection.flush failed _
      or desk.wait_for_piece failed listener.EndReason(_)
  }

  // A logger that has a piece, or waits for one, is never offered up to make room for a newcomer.
  claim before desk.wait_for_piece(waiter, _, _) { waiter.evict_when_full is :never }
  claim before listener.Connection.read_line(reader, _) { protects_its_piece(reader) }
  claim before crowding.wait_or_give_way(reader, _, _) { protects_its_piece(reader) }

  session = Session.open()
  var place = Place.of_newcomer(edit connection), is_established = false
  loop {
    invariant is_established == has_been_established()
    invariant is_established or not protocol.parse failed Refusal.unknown
    invariant is_established or not desk.wait_for_piece returned some(_)
    invariant (place is :reserved) == (connection.evict_when_full is :never)
    invariant protects_its_piece(connection)
    invariant every desk.wait_for_piece(_, holder, _) returned _ { holder.session == session.id }

    connection.mark_idle()  // A shutdown doesn't wait for a connection that is between requests.
    line = next_line(edit connection, place)
    if protocol.is_blank(line) { continue }

    reply = {
      request = protocol.parse(line)
      if request is :take_next(_, _) { place.reserve(edit connection) }
      respond(edit connection, session, request)
    } catch e {
      match e {
        // This reply says nothing of the bench, so it doesn't wait for the disk.
        Refusal(:unknown) => {
          connection.send("{protocol.format_refusal(:unknown)}\n")

          // A stranger may be speaking another protocol, so its later lines mustn't run.
          if not is_established { return }
          connection.flush()
          continue
        }
        Refusal(refusal) => protocol.format_refusal(refusal)
        Unsaved(reason) => protocol.format_unsaved(reason)
        listener.EndReason(reason) => fail reason
      }
    }

    place.review(edit connection, session)
    desk.save_moves()

    // Even a question or a refusal may have seen a change that a power failure could still undo.
    if not journal.wait_until_durable() { return connection.send(Goodbye.disk.line) }
    connection.send("{reply}\n")
    connection.flush()  // The next request may wait, for a piece or for the disk.
    if not protocol.is_refusal(reply) { is_established = true }
  }
}

// Reads a whole line. A client that closes partway through one is told that it wasn't run.
fn next_line(edit connection: listener.Connection, place: Place) -> List<u8> {
  {
    if place is not :reserved {
      crowding.wait_or_give_way(edit connection, place, max_part_size)
    }

    connection.read_line(max_line_size)
  } catch :closed {
    // This fails too if nothing was left, or if the client was speaking another protocol.
    part = connection.read_some(max_part_size)
    if not protocol.is_blank(part) {
      connection.send(Goodbye.unfinished.line)
      connection.mark_idle()  // Otherwise the failure would reset the connection.
      connection.flush()
    }

    fail listener.EndReason.closed
  }
}

fn respond(edit connection: listener.Connection, session: Session, request: Request) -> Text {
  match request {
    :register(piece) => protocol.format_ok(Desk.register(piece))
    :take_next(logger, timeout) => {
      holder = Holder { session: session.id, logger }
      (id, piece) =
        desk.wait_for_piece(edit connection, holder, timeout) else return protocol.no_piece
      protocol.format_piece(id, piece)
    }
    :orient(trend, plunge, structures) => {
      orientations = structures.map(structure => geometry.orient(trend, plunge, structure))
      protocol.format_oriented(orientations)
    }
    :acknowledge(id, orientations) => {
      Desk.acknowledge(session.id, id, orientations)
      protocol.format_ok(id)
    }
    :withdraw(id, by) => {
      Desk.withdraw(session.id, id, by)
      protocol.format_ok(id)
    }
    :reinstate(id) => {
      Desk.reinstate(id)
      protocol.format_ok(id)
    }
    :correct(id, by, piece) => protocol.format_ok(Desk.correct(session.id, id, by, piece))
    :relog(id, by) => protocol.format_ok(Desk.relog(session.id, id, by))
    :show(id) => {
      (piece, _) = Desk.look_up(id) else fail Refusal.missing
      protocol.format_piece(id, piece)
    }
    :results(id) => {
      (_, progress) = Desk.look_up(id) else fail Refusal.missing
      protocol.format_progress(id, progress)
    }
    :list(interval) => protocol.format_listing(Desk.list(interval))
    :status => protocol.format_counts(Desk.counts())
  }
}

// The listener calls this whenever a connection ends, unless handle_connection returned normally.
pub fn send_goodbye(socket: net.Conn, reason: listener.EndReason) {
  goodbye: Goodbye = match reason {
    :full => :full
    :idle => :idle
    :too_long => :long
    :draining => :stopping
    :stopped(_) | :closed | :aborted => return
  }

  _ = Net.write(socket, goodbye.line)
}
