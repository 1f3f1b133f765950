// Handles one connection: it reads each line, and sends the reply.
import net
import tasks
import server/listener
import ./protocol
import ./session { Session }

const max_line_size = 256

pub const options: listener.Options = listener.Options {
  // The drill is lost with its connection, so leave time to sit in a debugger.
  idle_timeout: 1h,
  read_timeout: 60s,
  shutdown_timeout: 4s,
  limits: tasks.Limits { cpu: :per_slice(10s), memory: 8 << 20 },
  files_per_connection: 0,
}

pub fn handle_connection(edit connection: listener.Connection) {
  var session = Session.new()
  loop {
    connection.mark_idle()  // A shutdown doesn't wait for a connection that is between requests.
    line = connection.read_line(max_line_size)
    if line.trim().is_empty() { continue }

    command = protocol.parse(line) catch e {
      connection.send("ERR {e.reply()}\n")

      // The client may be speaking some other protocol.
      if e is :unknown_command { return }
      continue
    }

    connection.send("{session.answer(command)}\n")
  }
}

// The listener calls this whenever a connection ends, unless handle_connection returned normally.
pub fn send_goodbye(socket: net.Conn, reason: listener.EndReason) {
  match reason {
    :full => _ = Net.write(socket, "ERR full\n")
    :too_long => _ = Net.write(socket, "ERR line_too_long\n")
    :draining | :idle | :stopped(_) | :closed | :aborted => {}
  }
}
