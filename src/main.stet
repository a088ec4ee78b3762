// Groups the features that acquisition stations stream over TCP into adduct sets. README.md has the
// protocol.
import cli
import net
import tasks
import server/listener
import ./talk

// Groups the features that acquisition stations send into adduct sets.
data Options is cli.Cli {
  listen: net.Address,  // where stations and analysts connect
}

// The exit code is 2 for a bad option, and 1 for any other failure.
fn main() {
  options = cli.read<Options>("adducts")
  address = options.listen
  has_listened = listener.serve(
    address.host,
    address.port,
    talk.options,
    port => Console.line("listening on {address.line_with_port(port)}"),
    connection => talk.handle_connection(edit connection),
    talk.send_goodbye,
  )
  if not has_listened { tasks.quit(1) }
}
