// Handles one connection: it reads each line, parses it, and sends the reply.
import net
import server/listener
import server/mailbox
import ./owner { Answer, Owner, Request }
import ./protocol

const max_line_size = 256

// A station may be silent for a whole injection, but not in the middle of a line.
pub const options: listener.Options = listener.Options {
  idle_timeout: 1h,
  read_timeout: 60s,
  shutdown_timeout: 4s,
}

pub fn handle_connection(edit connection: listener.Connection) {
  loop {
    connection.mark_idle()
    line = connection.read_line(max_line_size)
    command = protocol.parse(line) catch reason {
      connection.send(protocol.error_line(reason))

      // A client with an unknown command may be speaking some other protocol.
      if reason is :unknown_command { return }
      continue
    }

    match command {
      :adducts => connection.send(protocol.adduct_table())
      :ask(request) => connection.send(protocol.reply(ask(request)))
    }
  }
}

// The call only fails as this connection or the server is stopped. A feature may have been added by
// then, so the client gets no reply, and not a refusal.
fn ask(request: Request) -> Answer fails listener.EndReason {
  mailbox.call(Owner, request) catch _ { fail listener.EndReason.aborted }
}

// The listener calls this whenever a connection ends, unless handle_connection returned normally.
pub fn send_goodbye(socket: net.Conn, reason: listener.EndReason) {
  match reason {
    :full => _ = Net.write(socket, protocol.error_line(:busy))
    :too_long => _ = Net.write(socket, protocol.error_line(:too_long))
    :draining | :idle | :stopped(_) | :closed | :aborted => {}
  }
}
