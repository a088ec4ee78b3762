// Groups the features that acquisition stations stream over TCP into adduct sets. README.md has the
// protocol.
import cli
import net
import tasks
import server/listener
import server/mailbox
import ./batch { Batch }
import ./budget { SeatCount, Seats }
import ./features { Settings }
import ./masses { Ppm }
import ./owner { Announcement, Latest, Owner }
import ./talk

type Window = Duration
  where 0s <= it <= 1h and it.micros() % 1000 == 0, "must be whole milliseconds, up to 1h"

// This isn't a Step, which is a byte, or -1 would be told to be "from 0 to 255".
type Atoms = Int where 0 <= it <= 5

// Groups the features that acquisition stations send into adduct sets.
data Options is cli.Cli {
  listen: net.Address,  // where stations and analysts connect
  ppm: Ppm = 5,         // how far apart two masses may be and still agree, in parts per million
  window: Window = 5s,  // how long before or after its group's apex a feature may elute
  isotopes: Atoms = 0,  // the most carbon-13 atoms to look for in an ion
}

// The exit code is 2 for a bad option, and 1 for any other failure.
pub fn main() {
  Options { listen: address, ppm, window, isotopes } = cli.read<Options>("adducts")
  has_listened = serve(
    address.host,
    address.port,
    Settings { ppm, window: window.ms(), isotopes: u8(isotopes) },
    on_ready: port => Console.line("listening on {address.line_with_port(port)}"),
    watch: _ => {},
  )
  if not has_listened { tasks.quit(1) }
}

// Serves one batch until the server is stopped. `watch` is for tests, as in `owner.run`.
pub fn serve(
  host: net.Host,
  port: net.Port,
  settings: Settings,
  on_ready: concurrent fn(Int),
  watch: concurrent nonblocking fn(Batch),
) -> Bool {
  with Owner = mailbox.new(), Latest = Announcement {}, Seats = SeatCount {} {
    listener.serve(
      host,
      port,
      talk.options,
      on_ready,
      connection => talk.handle_connection(edit connection),
      talk.send_goodbye,
      background: () => owner.run(settings, watch),
    )
  }
}
