// Handles one connection: it reads each line, parses it, and sends the reply.
import net
import server/listener
import ./budget
import ./history { RevisionNumber }
import ./lines { Line }
import ./owner { Latest, revision_added }
import ./protocol
import ./replies

// While more requests are waiting, the listener would hold back up to 64 KB of replies. So it's
// only left to gather a few short ones.
const requests_per_flush = 16

pub const options: listener.Options = listener.Options {
  memory_per_connection: budget.bytes_per_listener_slot,
  idle_timeout: 1h,  // A station may be silent for a whole injection.
  shutdown_timeout: 4s,
}

pub fn handle_connection(edit connection: listener.Connection) {
  _seat = budget.take_seat() else fail listener.EndReason.full

  // A subscriber's next revision. It reads the history at its own pace, so a slow one misses
  // nothing, and holds up nobody.
  var unsent: RevisionNumber? = none
  answer_requests(edit connection, edit unsent) catch reason {
    if reason is not :aborted { prepare_to_close(edit connection, unsent) }
    fail reason
  }

  prepare_to_close(edit connection, unsent)
}

// In a shutdown, a normal close tells a subscriber that it has the batch's last revision, whatever
// ended its connection.
fn prepare_to_close(edit connection: listener.Connection, unsent: RevisionNumber?) {
  first = unsent else return
  connection.flush()  // This comes first, since a shutdown may begin while it waits.
  if listener.is_stopping() {
    _ = catch_up(edit connection, first)
    connection.mark_idle()
    connection.flush()
  }
}

fn answer_requests(edit connection: listener.Connection, edit unsent: RevisionNumber?) {
  var request_count = 0
  loop {
    request_count += 1
    if request_count % requests_per_flush == 0 { connection.flush() }
    line = next_line(edit connection, edit unsent) catch :too_long {
      return connection.send(protocol.error_line(:too_long))
    }

    command = protocol.parse(line) catch reason {
      connection.send(protocol.error_line(reason))

      // A client with an unknown command may be speaking some other protocol.
      if reason is :unknown_command { return }
      continue
    }

    match command {
      :adducts => connection.send(protocol.adduct_table())
      :subscribe(first) => subscribe(edit connection, edit unsent, first)
      :ask(request) => replies.send(edit connection, owner.ask(request))
    }
  }
}

// Waits for the client's next line, and sends a subscriber its revisions meanwhile.
fn next_line(edit connection: listener.Connection, edit unsent: RevisionNumber?) -> List<u8> {
  connection.mark_idle()
  var line = Line()
  while unsent is some(first) {
    next = catch_up(edit connection, first)
    unsent = next
    if not line.has_begun() { connection.mark_idle() }
    whole = line.read_or(
      edit connection,
      revision_added,
      () => Latest.number() >= next,
    ) catch reason {
      // A normal close tells a subscriber that it has every revision so far.
      if reason is :closed | :draining { unsent = catch_up(edit connection, next) }
      connection.mark_idle()
      fail reason
    }

    return whole else continue
  }

  line.read(edit connection)
}

fn subscribe(
  edit connection: listener.Connection,
  edit unsent: RevisionNumber?,
  first: RevisionNumber,
) {
  // A second subscription could take the client's revisions backward.
  if unsent is not none { return connection.send(protocol.error_line(:subscribed)) }

  // Asking for no revisions just checks that the history can be read from there.
  answer = owner.ask(:history(first, first - 1))
  replies.send(edit connection, answer)
  if answer is :refused(_) { return }
  unsent = first

  // If the process is killed, the system would close normally, and a short copy would look final.
  Net.reset_on_close(connection.socket)
  connection.idle_timeout = forever  // It may only listen. TCP keepalive drops a dead one.
}

// Sends a subscriber the revisions from `first` to the one that's the latest now, and returns the
// next number.
fn catch_up(edit connection: listener.Connection, first: RevisionNumber) -> RevisionNumber {
  replies.send_revisions(edit connection, first, Latest.number())
}

// The listener calls this whenever a connection ends, unless handle_connection returned normally.
pub fn send_goodbye(socket: net.Conn, reason: listener.EndReason) {
  match reason {
    :full => _ = Net.write(socket, protocol.error_line(:busy))
    :too_long | :draining | :idle | :stopped(_) | :closed | :aborted => {}
  }
}
