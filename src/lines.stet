// Reads a connection's requests. When memory is short, the listener ends the connections that have
// left part of a line in its buffer. So that part is kept here instead.
import tasks
import server/listener

const max_size = 256

// A station may be silent for a whole injection, but not in the middle of a line.
const max_pause = 60s

const no_wake = tasks.Notify.new()

// The part of a line that has come, and when the last of that did.
pub type Line { start: List<u8> = [], heard_at: MonotonicTime }

pub fn Line.new() -> Line { Line { heard_at: Clock.monotonic() } }

pub fn Line.has_begun(self) -> Bool { not @start.is_empty() }

// Returns the whole line, without its ending.
pub fn Line.read(edit self, edit connection: listener.Connection) -> List<u8> {
  // Only in this wait can a full listener evict a client that has never sent anything.
  fill(edit connection)
  @read_or(edit connection, no_wake, () => false) else panic("the test is never true")
}

// Like `read`, but it's none if `test` is true before the line has come.
pub fn Line.read_or(
  edit self,
  edit connection: listener.Connection,
  key: tasks.Notify,
  test: concurrent nonblocking fn() -> Bool,
) -> List<u8>? fails listener.EndReason {
  loop {
    is_whole = connection.buffered().has('\n')
    if is_whole and not @has_begun() { return connection.read_line(max_size) }
    if connection.buffered_size() > 0 {
      @start.append(
        if is_whole {
          connection.read_until('\n', max_size + 1)
        } else {
          connection.read_some(max_size + 2)
        }
      )
      @heard_at = Clock.monotonic()
    }

    line = @start.strip_suffix("\r") else @start
    if line.size > max_size { fail listener.EndReason.too_long }
    if is_whole { return copy line }

    limit = if @has_begun() {
      @heard_at + max_pause - Clock.monotonic()
    } else {
      connection.idle_timeout
    }

    match connection.wait_for_input_or(key, limit, test) {
      :input => fill(edit connection)
      :condition_met => return none
      :timed_out => fail listener.EndReason.idle
    }
  }
}

// Waits until there's input in the buffer. `fill_buffer` would let that grow to 64 KB.
fn fill(edit connection: listener.Connection) {
  if connection.buffered_size() == 0 { _ = connection.peek(1) }
}
