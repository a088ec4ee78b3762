// Clients that stay connected to the built server, and panic if it cuts them off.
import net
import tasks
import ./harness { check }

// `received` has been read from the socket, and has been taken as lines as far as `taken`.
pub unique type Client { connection: net.Conn, received: List<u8> = [], taken: Size = 0 }

pub fn Client.new(port: net.Port) -> Client {
  :ok(connection) = Net.connect("127.0.0.1", port) else panic("a client couldn't connect")
  Client { connection }
}

pub fn Client.send(self, requests: Str) {
  check(Net.write(@connection, requests) is :sent, "a client to stay connected as it sends")
}

// Closes the sending side, so that the server answers what it has been sent and then closes too.
pub fn Client.finish(self) { _ = Net.shutdown(@connection) }

// It's none at a normal close.
pub fn Client.next_line(edit self) -> Text? {
  loop {
    if @received[@taken..].cut('\n') is (line, some(_)) {
      text = line.utf8_lossy()
      @taken += line.size + 1
      return text
    }

    @received.remove_range(0, @taken)
    @taken = 0
    match Net.read(@connection, edit @received, 64 << 10) {
      :ok(_) => {}
      :closed if @received.is_empty() => return none
      else => panic("a client was cut off")
    }
  }
}

pub fn Client.line(edit self) -> Text { @next_line() else panic("a client was closed too soon") }

pub fn Client.ask(edit self, request: Str) -> Text {
  @send("{request}\n")
  @line()
}

// Sends the features from `first` until the batch is full or they reach `end`, and returns how many
// were accepted.
pub fn Client.acquire(edit self, first: Size, end: Size, feature: fn(Size) -> Text) -> Size {
  var accepted = 0, is_full = false
  for start in first..end by 1000 {
    count = min(1000, end - start)
    @send(List.filled_by(count, at => "FEATURE {feature(start + at)}\n").join(""))
    for _ in 0..count {
      reply = @line()
      check(reply.starts_with("OK 0 ") or reply == "ERR full", "OK or ERR full, and not {reply}")
      if reply == "ERR full" { is_full = true } else { accepted += 1 }
    }

    if is_full { break }
  }

  accepted
}

// More features than any batch here can hold.
pub const until_full = 10_000_000

// Reads the revisions from `first` through `last`, with all of their ions.
pub fn Client.read_revisions(edit self, first: Size, last: Size) {
  for number in first..=last {
    ion_count = @line().trim_prefix("REVISION {number} ").to_int() else panic("a missed revision")
    for _ in 0..ion_count {
      check(@line().starts_with("ION "), "each of a revision's ions")
    }
  }
}

// Has each of the clients read about 20 KB a second for as long as `work` takes.
pub fn while_reading_slowly(edit readers: List<Client>, work: fn()) {
  tasks.cancel_when_with(edit readers, work, lent => {
    while tasks.sleep(100ms) is :woke {
      for edit reader in lent {
        outcome = Net.read_some(reader.connection, edit reader.received, 2000)
        check(outcome is not :broken, "a slow reader to stay connected")
      }
    }
  })
}
