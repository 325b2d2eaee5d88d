// Decides which connections give way when a newcomer finds the server full.
//
// The listener does the sending away. It picks a connection that allows it and is waiting to read,
// and makes that read fail with `:full`.
import tasks
import server/listener
import ./desk { Desk, Session }

// How long a client is silent before it gives way. The listener fixes this.
const patience = 5s

// How firmly a connection holds its place.
pub type Place =
  | on_trial      // It has sent no line but blank ones, so it gives way even if it's still typing.
  | while_active  // It has sent a request, even a refused one, and gives way only if it's silent.
  | reserved      // It has a piece or is waiting for one, and never gives way.

pub fn Place.of_newcomer(edit connection: listener.Connection) -> Place {
  tell_listener(edit connection, :on_trial)
}

// Call this before a wait for a piece.
pub fn Place.reserve(edit self, edit connection: listener.Connection) {
  self = tell_listener(edit connection, :reserved)
}

// Call this after each request, whether or not it was refused.
pub fn Place.review(edit self, edit connection: listener.Connection, session: Session) {
  // The desk has to search for a session's piece, so it's asked only if there could be one.
  has_piece = self is :reserved and Desk.held_by(session.id) is not none
  if not has_piece { self = tell_listener(edit connection, :while_active) }
}

fn tell_listener(edit connection: listener.Connection, place: Place) -> Place {
  connection.evict_when_full = if place is :reserved { :never } else { :any_idle }
  place
}

// Waits until a whole line has arrived, or more than `max_bytes` of one, unless a newcomer takes
// the connection's place first. A plain `read_line` would give way too, but it takes a slow typist
// for an idle client, and ends one that has stalled in a line with `:full` and not `:idle`.
pub fn wait_or_give_way(edit connection: listener.Connection, place: Place, max_bytes: Int) {
  while not connection.buffered().has('\n') and connection.buffered_size() <= max_bytes {
    last_heard = Clock.monotonic()
    is_typing = place is :while_active and connection.buffered_size() > 0
    if is_typing and types_more_in_time(edit connection) { continue }

    // This is the wait in which a newcomer can take the place.
    connection.fill_buffer() catch :full {
      is_silent = Clock.monotonic() - last_heard >= patience
      fail if is_silent { listener.EndReason.idle } else { listener.EndReason.full }
    }
  }
}

// Waits up to `patience` for more of a line, and keeps the connection's place meanwhile.
fn types_more_in_time(edit connection: listener.Connection) -> Bool {
  // The listener's only such wait is meant for a server that also pushes messages, so it asks what
  // else to wake for. Here there's nothing else, and only input or the time limit ends it.
  no_signal = tasks.Notify.new()
  connection.wait_for_more_input_or(no_signal, patience, () => false) is :input
}
