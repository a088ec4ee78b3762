// What the scripts share: starting the built server, and talking to it.
import error
import exec
import net
import streams
import tasks
import unix

pub fn check(condition: Bool, what: Str) {
  if not condition { panic("expected {what}") }
}

pub fn start_server(port: net.Port, memory: Setting, isotopes: u8 = 0) -> exec.Child {
  program = Env.get("PROGRAM") else panic("PROGRAM isn't set")
  command = exec.any_program(program, ["--listen", "127.0.0.1:{port}", "--isotopes", "{isotopes}"])
  start = exec.Start {
    output: :pipe,
    error: :inherit,
    settings: [exec.EnvVar { name: "STET_MEMORY", value: memory }],
  }

  :started(server) = exec.start(command, start) else panic("the server didn't start")
  check(Exec.stream(server, :output)?.next() is not none, "the server to start")
  server
}

pub fn stop_server(server: exec.Child, signal: unix.SignalKind, limit: Duration) {
  check(exec.stop(server, signal, limit) is :exited(0), "the server to stop cleanly in {limit}")
}

pub fn with_server(port: net.Port, memory: Setting, scenario: fn() fails error.Error) {
  server = start_server(port, memory)
  scenario()
  stop_server(server, :term, 10s)
}

// Sends the requests on a new connection, closes its sending side, and returns every line that
// comes.
pub fn exchange(port: net.Port, requests: Str) -> List<Text> {
  connection = net.connect("127.0.0.1", port)
  (lines, _) = tasks.all(
    () => read_lines(connection, _ => false),
    () => {
      connection.add(requests)
      _ = Net.shutdown(connection)
    },
  )
  lines
}

pub fn read_lines(connection: net.Conn, is_last: fn(Str) -> Bool) -> List<Text> {
  var reader = streams.LineReader.new(1000), lines = List<Text>()
  while connection.next_line(edit reader) {
    line = reader.line().utf8_lossy()
    lines.push(line)
    if is_last(line) { break }
  }

  lines
}

pub fn check_revisions(lines: [Text], count: Size) {
  numbers = lines.filter_map(line => (try line.strip_prefix("REVISION ")).cut(' ').0.to_int())
  check(numbers == List.filled_by(count, at => at + 1), "every revision once, in order")
}

pub data Received { lines: List<Text>, was_reset: Bool }

// A line that a reset cuts off is left out.
pub fn read_to_end(connection: net.Conn) -> Received {
  var bytes = List<u8>()
  loop {
    outcome = Net.read(connection, edit bytes, 64 << 10)
    if outcome is :ok(_) { continue }
    was_reset = outcome is not :closed
    if was_reset { bytes.truncate((bytes.find_last('\n') else -1) + 1) }
    return Received { lines: bytes.utf8_lossy().lines().map(line => copy line), was_reset }
  }
}

// Sends a request whose reply is one line, and leaves the connection open.
pub fn connect_and_ask(port: net.Port, request: Str) -> net.Conn {
  connection = net.connect("127.0.0.1", port)
  connection.add(request)
  check(connection.next() is some(reply) and reply.starts_with("OK 0 "), "an answer")
  connection
}
