// Handles one connection: it reads each line, and sends the reply.
import cores
import net
import tasks
import server/listener
import ./opening
import ./protocol { Command, max_line_size }
import ./session { Session }

// How long a line that could be the start of a STUN header waits for each further piece.
const stun_pause = 500ms

pub const options: listener.Options = listener.Options {
  // The drill is lost with its connection, so leave time to sit in a debugger.
  idle_timeout: 1h,
  read_timeout: 60s,
  shutdown_timeout: 4s,
  limits: tasks.Limits { cpu: :per_slice(10s), memory: 8 << 20 },
  files_per_connection: 0,
  memory_per_connection: 256 << 10,
  http: true,  // This turns the listener's screen off, since opening.stet does that job.
}

pub fn handle_connection(edit connection: listener.Connection) {
  if speaks_other_protocol(edit connection) { return }

  var session = Session.new(), has_had_ok = false
  loop {
    connection.mark_idle()  // A shutdown doesn't wait for a connection that is between requests.
    line = connection.read_line(max_line_size)
    if line.trim().is_empty() { continue }

    command = protocol.parse(line) catch e {
      connection.send("ERR {e.reply()}\n")

      // Until a command has worked, the client may be speaking some other protocol.
      if e is :unknown_command and not has_had_ok { return }
      continue
    }

    reply = answer(edit connection, edit session, command)
    if reply.starts_with("OK") { has_had_ok = true }
    connection.send("{reply}\n")
  }
}

// Waits for enough of the first bytes to tell, and leaves them all to be read.
fn speaks_other_protocol(edit connection: listener.Connection) -> Bool {
  connection.mark_idle()
  loop {
    match opening.judge(connection.buffered()) {
      :other_protocol => return true
      :lines => return false
      :unfinished => connection.fill_buffer()
      :line_or_stun => if not has_sent_more(edit connection) { return false }
    }
  }
}

fn has_sent_more(edit connection: listener.Connection) -> Bool {
  connection.read_timeout = stun_pause
  had = connection.buffered_size()
  connection.fill_buffer() catch :idle | :closed | :draining {}
  connection.read_timeout = options.read_timeout
  connection.buffered_size() > had
}

fn answer(edit connection: listener.Connection, edit session: Session, command: Command) -> Text {
  // The client gets the session's own reply, or else is told that nothing was done.
  claim if succeeds {
    identical((session, result), answered(old session, command))
      or command.may_take_long() and result == "ERR busy" and identical(session, old session)
  }

  // Earlier replies don't wait for long work.
  claim before answer_on_helper(_, _) { listener.Connection.flush returned _ }

  if not command.may_take_long() { return session.answer(command) }

  connection.flush()
  answer_on_helper(edit session, command)
}

// Long work runs on a helper thread, so that other clients are still served.
fn answer_on_helper(edit session: Session, command: Command) -> Text {
  (changed, reply) = cores.compute(() => answered(session, command)) else return "ERR busy"

  session = changed
  reply
}

// The session as a command would leave it, and the reply.
fn answered(session: Session, command: Command) -> (Session, Text) {
  var draft = copy session
  reply = draft.answer(command)
  (draft, reply)
}

// The listener calls this whenever a connection ends, unless handle_connection returned normally.
pub fn send_goodbye(socket: net.Conn, reason: listener.EndReason) {
  match reason {
    :full => _ = Net.write(socket, "ERR full\n")
    :too_long => _ = Net.write(socket, "ERR line_too_long\n")
    :draining | :idle | :stopped(_) | :closed | :aborted => {}
  }
}
