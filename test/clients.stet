// The scripts' client of the built server.
import net
import tasks
import ./harness { check }

// ## Reading lines

// `bytes` has been read from a socket, and has been taken as lines as far as `taken`.
type Inbox { bytes: List<u8> = [], taken: Size = 0 }

type Heard = line(Text) | closed | reset

pub data Received { lines: List<Text>, was_reset: Bool }

// A line that a reset cuts off is left out.
fn Inbox.next(edit self, connection: net.Conn) -> Heard {
  loop {
    if @bytes[@taken..].cut('\n') is (line, some(_)) {
      text = line.utf8_lossy()
      @taken += line.size + 1
      return :line(text)
    }

    @bytes.remove_range(0, @taken)
    @taken = 0
    match Net.read(connection, edit @bytes, 64 << 10) {
      :ok(_) => {}
      :closed if @bytes.is_empty() => return :closed
      :closed => panic("a client was closed in the middle of a line")
      :malformed => return :reset
      :timed_out | :canceled => panic("a client ran out of time")
    }
  }
}

fn Inbox.rest(take self, connection: net.Conn) -> Received {
  var lines = List<Text>()
  loop {
    match @next(connection) {
      :line(text) => lines.push(text)
      :closed => return Received { lines, was_reset: false }
      :reset => return Received { lines, was_reset: true }
    }
  }
}

// ## A client

// A method panics if the server cuts the client off, unless it returns what was `Received`.
pub unique type Client { connection: net.Conn, inbox: Inbox = Inbox {} }

pub fn Client.new(port: net.Port) -> Client {
  :ok(connection) = Net.connect("127.0.0.1", port) else panic("a client couldn't connect")
  Client { connection }
}

pub fn Client.send(self, requests: Str) {
  check(Net.write(@connection, requests) is :sent, "a client to stay connected as it sends")
}

// Closes the sending side, so that the server answers what it has been sent and then closes too.
pub fn Client.finish(self) { _ = Net.shutdown(@connection) }

pub fn Client.line(edit self) -> Text {
  :line(text) = @inbox.next(@connection) else panic("a client was cut off")
  text
}

pub fn Client.check_closed(edit self) {
  check(@inbox.next(@connection) is :closed, "no more lines, and a normal close")
}

// Reads until the server ends the connection.
pub fn Client.rest(self) -> Received { (copy @inbox).rest(@connection) }

pub fn Client.ask(edit self, request: Str) -> Text {
  @send("{request}\n")
  @line()
}

// Sends requests while it reads, until the server ends the connection. That may be before it has
// read them all.
pub fn Client.send_until_ended(self, requests: Str) -> Received {
  tasks.all(() => @rest(), () => Net.write(@connection, requests)).0
}

// Sends the requests as a new client, closes its sending side, and returns every line that comes.
pub fn exchange(port: net.Port, requests: Str) -> List<Text> {
  client = Client(port)
  (received, _) = tasks.all(
    () => client.rest(),
    () => {
      client.send(requests)
      client.finish()
    },
  )
  check(not received.was_reset, "a normal close")
  received.lines
}

// ## Stations

// Sends the features from `first` until the batch is full or they reach `end`, and returns how many
// were accepted.
pub fn Client.acquire(edit self, first: Size, end: Size, feature: fn(Size) -> Text) -> Size {
  var accepted = 0, is_full = false
  for start in first..end by 1000 {
    count = min(1000, end - start)
    @send(List.filled_by(count, at => "FEATURE {feature(start + at)}\n").join(""))
    for _ in 0..count {
      reply = @line()
      check(reply.starts_with("OK 0 ") or reply == "ERR full", "OK or ERR full, and not {reply}")
      if reply == "ERR full" { is_full = true } else { accepted += 1 }
    }

    if is_full { break }
  }

  accepted
}

// More features than any batch here can hold.
pub const until_full = 10_000_000

// Fills the batch with one ion, under the longest names. The first `together` sightings make one
// group, and each of the rest is a group of its own.
pub fn fill_with_one_ion(port: net.Port, together: Size) {
  lines = List.filled_by(30_000, at => {
    "FEATURE {at.zero_pad(64)} 200 4 {if at < together { 0 } else { 6 * at }} {30_000 - at}\n"
  })

  check(exchange(port, lines.join("")).last() == "ERR full", "the memory to fill")
}

// ## Subscribers and slow readers

pub fn subscribe(port: net.Port, first: Size) -> Client {
  var subscriber = Client(port)
  check(subscriber.ask("SUBSCRIBE {first}").starts_with("OK 0 "), "a subscription")
  subscriber
}

// Reads the revisions from `first` through `last`, with all of their ions.
pub fn Client.read_revisions(edit self, first: Size, last: Size) {
  for number in first..=last {
    ion_count = @line().trim_prefix("REVISION {number} ").to_int() else panic("a missed revision")
    for _ in 0..ion_count {
      check(@line().starts_with("ION "), "each of a revision's ions")
    }
  }
}

// Has each of the clients read about 20 KB a second for as long as `work` takes.
pub fn while_reading_slowly(edit readers: List<Client>, work: fn()) {
  tasks.cancel_when_with(edit readers, work, lent => {
    while tasks.sleep(100ms) is :woke {
      for edit reader in lent {
        outcome = Net.read_some(reader.connection, edit reader.inbox.bytes, 2000)
        check(outcome is not :broken, "a slow reader to stay connected")
      }
    }
  })
}
