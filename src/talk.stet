// Handles one connection: it reads each line, carries out the request, and sends the reply.
import net
import tasks
import server/listener
import ./bench { Holder }
import ./desk { Desk, Session }
import ./geometry
import ./journal
import ./protocol { Request }
import ./refusal { Refusal, Unsaved }

// The longest request, with all its structures written in full, is under half of this.
const max_line_size = 4_096

pub const options: listener.Options = listener.Options {
  idle_timeout: 1h,  // A logger is silent for as long as it takes to log a piece.
  request_read_timeout: 30s,
  write_timeout: 1m,
  shutdown_timeout: 4s,
  files_per_connection: 0,
  // The listener shares out half of the memory by this, but the data may take 70%. A connection
  // uses about a sixth of it, so all of them fit in what the data leaves.
  memory_per_connection: 128 << 10,
  limits: tasks.Limits { cpu: :per_slice(10s), memory: (1 << 20) + 16 * max_line_size },
}

pub fn handle_connection(edit connection: listener.Connection) {
  // No reply is sent until all that its request changed or saw is on the disk.
  claim before listener.Connection.send(_, reply) {
    reply == "BYE disk\n"
      or reply == "ERR unknown\n"
      or (after respond returned _ { journal.wait_until_durable returned true }
        and after respond failed _ { journal.wait_until_durable returned true })
  }

  session = Session.open()
  var is_established = false

  // A full listener makes room by ending a connection that has sent no line. One that has sent only
  // blank lines has to give way too.
  connection.evict_when_full = :any_idle
  loop {
    connection.mark_idle()  // A shutdown doesn't wait for a connection that is between requests.
    line = connection.read_line(max_line_size)
    if protocol.is_blank(line) { continue }
    connection.evict_when_full = options.evict_when_full

    reply = respond(edit connection, session, protocol.parse(line)) catch e {
      match e {
        // This reply says nothing of the bench, so it doesn't wait for the disk.
        Refusal(:unknown) => {
          connection.send("{protocol.format_refusal(:unknown)}\n")

          // A stranger may be speaking another protocol, so its later lines mustn't run.
          if not is_established { return }
          connection.flush()
          continue
        }
        Refusal(refusal) => protocol.format_refusal(refusal)
        Unsaved(reason) => "ERR {reason.name}"
        listener.EndReason(reason) => fail reason
      }
    }

    desk.save_moves()

    // Even a question or a refusal may have seen a change that a power failure could still undo.
    if not journal.wait_until_durable() { return connection.send("BYE disk\n") }
    connection.send("{reply}\n")
    connection.flush()  // The next request may wait, for a piece or for the disk.
    if not reply.starts_with("ERR") { is_established = true }
  }
}

fn respond(edit connection: listener.Connection, session: Session, request: Request) -> Text {
  match request {
    :register(piece) => "OK {Desk.register(piece)}"
    :take_next(logger, timeout) => {
      holder = Holder { session: session.id, logger }
      (id, piece) = desk.wait_for_piece(edit connection, holder, timeout) else return "NONE"
      protocol.format_piece(id, piece)
    }
    :orient(trend, plunge, structures) => {
      orientations = structures.map(structure => geometry.orient(trend, plunge, structure))
      "ORIENTED{protocol.format_orientations(orientations)}"
    }
    :acknowledge(id, orientations) => {
      Desk.acknowledge(session.id, id, orientations)
      "OK {id}"
    }
    :show(id) => {
      (piece, _) = Desk.look_up(id) else fail Refusal.missing
      protocol.format_piece(id, piece)
    }
    :results(id) => {
      (_, progress) = Desk.look_up(id) else fail Refusal.missing
      protocol.format_progress(id, progress)
    }
    :status => protocol.format_counts(Desk.counts())
  }
}

// The listener calls this whenever a connection ends, unless handle_connection returned normally.
pub fn send_goodbye(socket: net.Conn, reason: listener.EndReason) {
  match reason {
    :full => _ = Net.write(socket, "BYE full\n")
    :idle => _ = Net.write(socket, "BYE idle\n")
    :too_long => _ = Net.write(socket, "BYE long\n")
    :draining => _ = Net.write(socket, "BYE stopping\n")
    :stopped(_) | :closed | :aborted => {}
  }
}
