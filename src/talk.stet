// Handles one connection: it answers each request, and sends notices in between. Only this task
// writes to the socket, so nobody waits for a slow client.
import net
import server/listener
import ./broker { Hub }
import ./protocol { max_line_size }

// However a connection ends, its Member is dropped, and that frees its watches.
unique type Member { id: Int } cleanup Hub.leave(id)

spec fn is_own_id(id: Int) -> Bool { last Hub.join() returned joined and joined == id }

// True if every reply and notice that the broker has handed over has been sent.
spec fn has_sent_all() -> Bool {
  has_sent_notices = after Hub.take_notices(_) returned notices {
    listener.Connection.send(_, protocol.format_notices(notices)) returned _
  }

  has_sent_notices
    and after Hub.handle(_, _) returned some(reply) {
      listener.Connection.send(_, protocol.format_reply(reply)) returned _
    }
}

// The listener goes on reading after it has given up its address, which a new broker may then have.
fn refuse_if_stopping() {
  if listener.is_stopping() { fail listener.EndReason.draining }
}

// How many lines of its batch a client may have handled before it gives way to the others.
const max_lines_in_turn = 8

// Reads the lines of a client, which may also have to be woken for a notice.
type LineReader { lines_in_turn: Int = 0 }

// Returns none if the client has notices to send before it has a whole line.
fn LineReader.next_line(edit self, edit connection: listener.Connection, id: Int) -> List<u8>? {
  claim if succeeds and result is some(line) {
    (last listener.Connection.read_line returned buffered and buffered == line)
      or (last listener.Connection.read_line_or returned some(awaited) and awaited == line)
  }

  // `read_line_or` gives way at every line. Each notice from a batch of changes would then be a
  // write of its own, which costs far more than the change.
  if @lines_in_turn < max_lines_in_turn and connection.buffered().has('\n') {
    @lines_in_turn += 1
    return connection.read_line(max_line_size)
  }

  @lines_in_turn = 1
  connection.read_line_or(max_line_size, broker.notice_signal(id), () => Hub.has_notices(id))
}

pub fn handle_connection(edit connection: listener.Connection) {
  // A closed connection leaves nothing behind in the broker, and removes no other client.
  claim after Hub.join() returned id { Hub.leave(id) called }
  claim if succeeds or fails { Hub.leave.calls.size == 1 }

  // A connection only acts as the client that it joined as, and on the line that it last read.
  claim before protocol.parse_request(line) {
    last LineReader.next_line returned some(received) and received == line
  }

  claim Hub.publish never called
  claim before Hub.has_notices(id) { is_own_id(id) }
  claim before Hub.take_notices(id) { is_own_id(id) }
  claim before Hub.handle(id, request) {
    is_own_id(id) and last protocol.parse_request returned some(parsed) and parsed == request
  }

  // Rule 10, stopping. A request is only carried out if the broker still had its addresses after it
  // arrived.
  claim before Hub.handle {
    after LineReader.next_line returned some(_) { listener.is_stopping returned false }
  }

  // Rule 1, no missed notice. What's taken from the broker is sent before any more is, so nothing
  // is dropped or overtaken.
  claim before Hub.take_notices { has_sent_all() }
  claim before Hub.handle { has_sent_all() }
  claim before LineReader.next_line { has_sent_all() }

  member = Member { id: Hub.join() }
  var reader = LineReader {}
  loop {
    connection.send(protocol.format_notices(Hub.take_notices(member.id)))
    connection.mark_idle()  // A shutdown doesn't wait for a connection that is between requests.
    line = reader.next_line(edit connection, member.id) else continue
    refuse_if_stopping()

    // A bad line closes the connection, since the client may be speaking some other protocol.
    request = protocol.parse_request(line) else return connection.send("bye bad-request\n")
    connection.idle_timeout = forever  // From now on it may only listen.
    reply = Hub.handle(member.id, request) else return connection.send("bye bad-request\n")
    connection.send(protocol.format_reply(reply))
  }
}

// A connection at the writers' address.
pub fn handle_writer(edit connection: listener.Connection) {
  // Rule 9, the writers' address. It never joins the broker, so it has no watch and gets no notice.
  claim never uses Hub except [Hub.publish]
  claim before listener.Connection.send(_, bytes) {
    bytes == "ok 0\n".bytes or bytes == "bye bad-request\n".bytes
  }

  // It announces just the change on the line that it last read.
  claim before protocol.parse_request(line) {
    last listener.Connection.read_line returned received and received == line
  }

  claim before Hub.publish(change) {
    last protocol.parse_request returned some(parsed) and parsed == :changed(change)
  }

  // A change isn't answered until it has been announced.
  claim before listener.Connection.send {
    after protocol.parse_request returned some(:changed(change)) { Hub.publish(change) returned _ }
  }

  // Rule 10, stopping. A request only gets `ok` if the broker still had its addresses after it
  // arrived.
  claim before listener.Connection.send(_, bytes) {
    bytes != "ok 0\n".bytes
      or after listener.Connection.read_line returned _ { listener.is_stopping returned false }
  }

  loop {
    connection.mark_idle()

    // A writer needs no LineReader. With no notices to wait for, it never calls `read_line_or`, so
    // it doesn't give way at every line in the first place.
    line = connection.read_line(max_line_size)
    refuse_if_stopping()

    match protocol.parse_request(line) {
      some(:changed(change)) => Hub.publish(change)
      some(:ping) => {}
      some(:watch(_) | :unwatch(_) | :skip_own(_) | :skip_repeats(_))
        | some(:restate(_) | :restate_end | :list_folds(_))
        | none => return connection.send("bye bad-request\n")
    }

    connection.idle_timeout = forever
    connection.send("ok 0\n")
  }
}

// The listener calls this whenever a connection ends, unless its handler returned normally.
pub fn send_goodbye(socket: net.Conn, reason: listener.EndReason) {
  word = match reason {
    :full => "full"
    :idle => "idle"
    :draining => "shutdown"
    :too_long => "bad-request"
    :stopped(_) | :closed | :aborted => return
  }

  _ = Net.write(socket, "bye {word}\n")
}
