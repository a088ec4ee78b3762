// Handles one connection: it reads each line, parses it, and sends the reply.
import net
import server/listener
import ./protocol

const max_line_size = 256

// A station may be silent for a whole injection, but not in the middle of a line.
pub const options: listener.Options = listener.Options {
  idle_timeout: 1h,
  read_timeout: 60s,
  shutdown_timeout: 4s,
}

pub fn handle_connection(edit connection: listener.Connection) {
  loop {
    connection.mark_idle()
    line = connection.read_line(max_line_size)

    // An unknown command closes the connection, since the client may speak some other protocol.
    request = protocol.parse(line) catch refusal {
      return connection.send(protocol.error_line(refusal))
    }

    match request {
      :adducts => connection.send(protocol.adduct_table())
    }
  }
}

// The listener calls this whenever a connection ends, unless handle_connection returned normally.
pub fn send_goodbye(socket: net.Conn, reason: listener.EndReason) {
  match reason {
    :full => _ = Net.write(socket, protocol.error_line(:busy))
    :too_long => _ = Net.write(socket, protocol.error_line(:too_long))
    :draining | :idle | :stopped(_) | :closed | :aborted => {}
  }
}
