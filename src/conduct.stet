// What has happened on one connection so far. Only the claims of `talk.handle_connection` use these
// terms, and they spell the replies afresh so that they share no mistake with src/protocol.stet.
import server/listener { Connection }
import ./desk { Desk }
import ./journal
import ./protocol
import ./refusal { Refusal }
import ./talk

// ## The disk

pub spec fn says_nothing_of_the_bench(reply: [u8]) -> Bool {
  reply == "BYE disk\n" or reply == "BYE unfinished\n" or reply == "ERR unknown\n"
}

// All that the requests so far changed or saw is on the disk, whether or not they were refused.
pub spec fn is_all_on_the_disk() -> Bool {
  after talk.respond returned _ { journal.wait_until_durable returned true }
    and after talk.respond failed _ { journal.wait_until_durable returned true }
}

pub spec fn has_disk_failed() -> Bool { journal.wait_until_durable returned false }

// ## Blank and unfinished lines

pub spec fn is_latest_whole_line(line: [u8]) -> Bool {
  last Connection.read_line(_, _) returned whole and line == whole
}

// The reply is to a whole line, or says that a part of one wasn't run. Neither was blank.
pub spec fn is_asked_for(reply: [u8]) -> Bool {
  (last Connection.read_line(_, _) returned line and not protocol.is_blank(line))
    or (reply == "BYE unfinished\n"
      and last Connection.read_some(_, _) returned part
      and not protocol.is_blank(part))
}

// ## Slips and strangers

pub spec fn has_been_established() -> Bool {
  any Connection.send(_, reply) returned _ { not reply.starts_with("ERR") }
}

// It has sent a line that isn't a command, and isn't established.
pub spec fn is_stranger() -> Bool {
  protocol.parse failed Refusal.unknown and not has_been_established()
}

// As for a line that's too long, or a client that has left.
pub spec fn was_ended_by_the_listener() -> Bool {
  Connection.read_line failed _
    or Connection.fill_buffer failed _
    or Connection.wait_for_more_input_or failed _
    or Connection.send failed _
    or Connection.flush failed _
    or desk.wait_for_piece failed listener.EndReason(_)
}

// ## Pieces

pub spec fn was_given_a_piece() -> Bool { desk.wait_for_piece returned some(_) }

// The listener is told to keep the connection, unless the desk has said that it has no piece since
// it was last given one.
pub spec fn protects_its_piece(connection: Connection) -> Bool {
  connection.evict_when_full is :never or after desk.wait_for_piece(_, holder, _) returned some(_) {
    Desk.held_by(holder.session) returned none
  }
}
