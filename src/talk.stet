// Handles one connection: it reads requests, and sends their replies and the news of its jobs.
import net
import tasks
import server/listener
import ./idle
import ./jobs { Board, Jobs }
import ./memory
import ./protocol { CallId, Goodbye, Reply }
import ./session { Session }

const max_line_size = 16 << 20  // The largest building takes about half of this.
const max_read_ahead = 2 * max_line_size
const max_memory = 1 << 30  // Buildings and lists of cases are frozen, so they don't count.

pub const options: listener.Options = listener.Options {
  read_timeout: idle.timeout_within_a_line,
  shutdown_timeout: 4s,
  files_per_connection: 0,
  memory_per_connection: 16 << 20,
  limits: tasks.Limits { cpu: :per_slice(10s), memory: max_memory },
}

pub fn handle_connection(edit connection: listener.Connection) {
  with Jobs = Board() {
    tasks.cancel_when(() => converse(edit connection), jobs.work)
  }
}

fn converse(edit connection: listener.Connection) {
  // The session gets each request as it was parsed.
  claim before Session.respond(_, _, request) {
    last protocol.parse returned parsed and identical(parsed, request)
  }

  var session = Session()
  loop {
    send_next_news(edit connection, edit session)
    connection.mark_idle()  // A shutdown doesn't wait for a connection that is between replies.
    input = idle.wait_for_line(edit connection, session, max_line_size) catch :closed {
      return finish_jobs(edit connection, edit session)
    }

    line = input else continue

    // The client may be speaking some other protocol, so its later lines mustn't be run.
    id = protocol.id_of(line) else return send(edit connection, goodbye("not_a_request"))
    replies = answer(edit session, id, line) catch e { [protocol.refused(id, e)] }
    for reply in replies { send(edit connection, reply) }
  }
}

fn answer(edit session: Session, id: CallId, line: [u8]) -> List<Reply> {
  memory.check_line(line)
  session.respond(id, protocol.parse(line))
}

// Requests and replies can both be megabytes long, so if this didn't read as it sent, a client that
// sends several before it reads would wait for the server while the server waited for it.
fn send(edit connection: listener.Connection, reply: Reply) {
  connection.send_while_reading(reply.line(), max_read_ahead)
}

// More news can be posted while this waits to send, so it sends just one piece, or a long line of
// jobs would keep the client's requests from being read.
fn send_next_news(edit connection: listener.Connection, edit session: Session) {
  // The session gets the news as it left the board.
  claim before Session.hear(_, heard_ticket, heard) {
    last Jobs.next_news returned some(item) and identical(item, (heard_ticket, heard))
  }

  if Jobs.next_news() is some((ticket, news)) { send(edit connection, session.hear(ticket, news)) }
}

// A client that has closed its sending side may still be reading. If it isn't, a write soon fails.
fn finish_jobs(edit connection: listener.Connection, edit session: Session) {
  while session.has_unfinished_jobs() {
    connection.mark_idle()

    // Only a read is woken by a shutdown, so this has to keep looking for one.
    _ = Jobs.notify().wait_until(100ms, () => Jobs.has_news())
    if listener.is_draining() { fail listener.EndReason.draining }
    if tasks.is_canceled() { fail listener.EndReason.aborted }
    send_next_news(edit connection, edit session)
  }
}

fn goodbye(reason: Str) -> Reply { :goodbye(Goodbye { reason }) }

// The listener calls this whenever a connection ends, unless handle_connection returned normally.
pub fn send_goodbye(socket: net.Conn, reason: listener.EndReason) {
  word = match reason {
    :full => "full"
    :idle => "idle"
    :too_long => "too_long"
    :draining => "shutting_down"
    :stopped(_) | :closed | :aborted => return
  }

  _ = Net.write(socket, goodbye(word).line())
}
