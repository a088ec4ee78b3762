// Stops the built server with real signals, and checks how each client's connection ends.
import exec
import net
import settings
import tasks
import unix
import ./clients { Client, Received, exchange, fill_with_one_ion, subscribe }
import ./grid { Grid }
import ./harness { check, start_server, stop_server }

// Each of up to three stations has times of its own, so that no feature is ever regrouped.
fn requests_of(station: Size, count: Size) -> Text {
  own = Grid { first_time: 20 * station, time_gap: 60 }
  List.filled_by(count, at => "FEATURE {own.feature("s{station}:{at}", at)}\n").join("")
}

fn check_revisions(lines: [Text], count: Size) {
  numbers = lines.filter_map(line => (try line.strip_prefix("REVISION ")).cut(' ').0.to_int())
  check(numbers == List.filled_by(count, at => at + 1), "every revision once, in order")
}

// Returns the name of the feature in each revision that a station was told of, in order.
fn acknowledged_names(replies: [List<Text>]) -> List<Text> {
  var told = List<(Int, Text)>()
  for station, own in replies {
    accepted = own.find("ERR stopping") else own.size
    check(own[accepted..].all(line => line == "ERR stopping"), "nothing else after a refusal")
    for at, line in own[..accepted] {
      number = line.trim_prefix("OK 0 revision=").to_int() else panic("expected no other refusal")
      told.push((number, "s{station}:{at}"))
    }
  }

  told.sort()
  check(told.map(pair => pair.0) == List.filled_by(told.size, at => at + 1), "no gaps")
  told.map(pair => copy pair.1)
}

// SIGTERM comes while the stations are being answered. One subscriber keeps reading, and the other
// begins half a second after the signal.
fn shutdown_under_load(port: net.Port, station_count: Size) {
  requests = List.filled_by(station_count, station => requests_of(station, 400_000))
  server = start_server(port, "1G")
  (prompt, late) = (subscribe(port, 1), subscribe(port, 1))
  (pushed_late, pushed, replies) = tasks.all(
    () => {
      while exchange(port, "HISTORY 20000 20000\n").size < 3 { _ = tasks.sleep(10ms) }
      stop_and_then(server, () => late.rest())
    },
    () => prompt.rest(),
    () => tasks.map(requests, own => Client(port).send_until_ended(own).lines),
  )
  check(replies.any(own => own.has("ERR stopping")), "the signal to come among the features")

  names = acknowledged_names(replies)
  check_revisions(pushed.lines, names.size)
  ions = pushed.lines.filter_map(line => copy (try line.strip_prefix("ION ")).cut(' ').0)
  check(ions == names, "the acknowledged features and no others")
  check(not pushed.was_reset, "a normal close")
  check(pushed_late == pushed, "the same for the late subscriber")
}

// Sends SIGTERM, and runs `client` half a second later.
fn stop_and_then(server: exec.Child, client: concurrent fn() -> Received) -> Received {
  (_, received) = tasks.all(
    () => stop_server(server, :term, 5s),
    () => {
      _ = tasks.sleep(500ms)
      client()
    },
  )
  received
}

fn shutdown_when_full(port: net.Port) {
  server = start_server(port, "16M")
  fill_with_one_ion(port, 1)
  var station = Client(port)
  station.send("STATUS\nFEATU")
  check(station.line().starts_with("OK 0 "), "an answer to STATUS")
  reply = stop_and_then(server, () => {
    station.send("RE new 300 1 60 5\n")
    station.rest()
  })

  check(reply.lines == ["ERR stopping"], "a full batch to say that it's stopping")
}

fn shutdown_with_stalled_subscriber(port: net.Port) {
  server = start_server(port, "1G")
  stalled = subscribe(port, 1)
  replies = exchange(port, requests_of(0, 200_000))
  check(replies.last() == "OK 0 revision=200000", "every feature to be acknowledged")

  stop_server(server, :term, 5s)
  check(stalled.rest().was_reset, "a reset, and not a normal close")
}

// A second Ctrl-C, or a supervisor's SIGKILL, ends the process in the middle of its shutdown.
fn shutdown_cut_short(port: net.Port, second_signal: unix.SignalKind) {
  server = start_server(port, "1G")
  stalled = subscribe(port, 1)
  _ = exchange(port, requests_of(0, 100_000))

  check(Exec.signal(server, :int, false) is :done, "the first signal to be sent")
  _ = tasks.sleep(500ms)
  check(exec.stop(server, second_signal, 10s) is not :exited(0), "the shutdown to be cut short")
  check(stalled.rest().was_reset, "a reset from a server that was killed")
}

fn interrupt_when_idle(port: net.Port) {
  server = start_server(port, "1G")
  var station = Client(port)
  station.send(requests_of(0, 1))
  check(station.line() == "OK 0 revision=1", "the feature to be acknowledged")
  var subscriber = subscribe(port, 2)

  stop_server(server, :int, 1s)
  station.check_closed()
  subscriber.check_closed()
}

fn main() {
  port = settings.port("PORT") else panic("PORT isn't set")
  shutdown_under_load(port, 1)
  shutdown_under_load(port, 3)
  shutdown_when_full(port)
  shutdown_with_stalled_subscriber(port)
  shutdown_cut_short(port, :int)
  shutdown_cut_short(port, :kill)
  interrupt_when_idle(port)
}
