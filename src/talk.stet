// Handles one connection: it reads each line, and sends the reply.
import cores
import net
import tasks
import server/listener
import ./protocol { Command }
import ./session { Session }

const max_line_size = 256

pub const options: listener.Options = listener.Options {
  // The drill is lost with its connection, so leave time to sit in a debugger.
  idle_timeout: 1h,
  read_timeout: 60s,
  shutdown_timeout: 4s,
  limits: tasks.Limits { cpu: :per_slice(10s), memory: 8 << 20 },
  files_per_connection: 0,
  memory_per_connection: 256 << 10,
  // An HTTP request is an unknown command, which the listener would drop with no reply.
  http: true,
}

// These begin with no line to refuse, and would wait for a reply.
fn is_tls_or_stun(first_bytes: [u8]) -> Bool {
  first_bytes.be16(0) == 0x1603 or first_bytes.be32(4) == 0x2112_a442
}

pub fn handle_connection(edit connection: listener.Connection) {
  connection.mark_idle()
  connection.fill_buffer()
  if is_tls_or_stun(connection.buffered()) { return }

  var session = Session.new(), has_had_ok = false
  loop {
    connection.mark_idle()  // A shutdown doesn't wait for a connection that is between requests.
    line = connection.read_line(max_line_size)
    if line.trim().is_empty() { continue }

    command = protocol.parse(line) catch e {
      connection.send("ERR {e.reply()}\n")

      // Until a command has worked, the client may be speaking some other protocol.
      if e is :unknown_command and not has_had_ok { return }
      continue
    }

    reply = answer(edit connection, edit session, command)
    if reply.starts_with("OK") { has_had_ok = true }
    connection.send("{reply}\n")
  }
}

fn answer(edit connection: listener.Connection, edit session: Session, command: Command) -> Text {
  // The client gets the session's own reply, or else is told that nothing was done.
  claim if succeeds {
    identical((session, result), answered(old session, command))
      or command.may_take_long() and result == "ERR busy" and identical(session, old session)
  }

  // Earlier replies don't wait for long work.
  claim before answer_on_helper(_, _) { listener.Connection.flush returned _ }

  if not command.may_take_long() { return session.answer(command) }

  connection.flush()
  answer_on_helper(edit session, command)
}

// Long work runs on a helper thread, so that other clients are still served.
fn answer_on_helper(edit session: Session, command: Command) -> Text {
  (changed, reply) = cores.compute(() => answered(session, command)) else return "ERR busy"

  session = changed
  reply
}

// The session as a command would leave it, and the reply.
fn answered(session: Session, command: Command) -> (Session, Text) {
  var draft = copy session
  reply = draft.answer(command)
  (draft, reply)
}

// The listener calls this whenever a connection ends, unless handle_connection returned normally.
pub fn send_goodbye(socket: net.Conn, reason: listener.EndReason) {
  match reason {
    :full => _ = Net.write(socket, "ERR full\n")
    :too_long => _ = Net.write(socket, "ERR line_too_long\n")
    :draining | :idle | :stopped(_) | :closed | :aborted => {}
  }
}
