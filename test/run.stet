// Runs the built server, for what a simulation can't show: real sockets, speed and memory.
import exec
import net
import random
import settings
import tasks
import unix
import ./clients { Client, Received, exchange, subscribe }
import ./grid { Grid }
import ./harness { check, start_server, stop_server, with_server }

type Daltons = Decimal(6)

// Each of four stations sees one of these adducts of every molecule.
const shifts = [1_007_276, 22_989_221, 18_033_826, 38_963_158]
const molecule_count = 25_000

// Molecules that elute together are too close in mass to pass for each other's adducts, and too far
// apart to agree. So each makes one group of four, in whatever order its ions come.
fn station_requests(station: Size) -> Text {
  var rng = random.new(u64(station))
  var lines = List.filled_by(molecule_count, molecule => {
    mz = Daltons.units(200_000_000 + molecule % 100 * 10_000 + shifts[station])
    "FEATURE s{station}:{molecule} {mz} 1 {molecule / 100 * 20 + station} {rng.below(1_000_000)}\n"
  })

  rng.shuffle(edit lines)
  lines.join("")
}

// Each station sees one step of every molecule instead. The molecules weigh about 2,400 Da, so any
// of these intensities can be another's parent, and any step can be the apex.
fn peak_requests(station: Size, adduct: Str = "") -> Text {
  var rng = random.new(u64(station))
  var lines = List.filled_by(molecule_count, molecule => {
    mz = Daltons.units(2_400_000_000 + molecule % 10 * 50_000 + station * 1_003_355)
    time = molecule / 10 * 20 + station
    "FEATURE s{station}:{molecule} {mz} 1 {time} {1000 + rng.below(3000)}{adduct}\n"
  })

  rng.shuffle(edit lines)
  lines.join("")
}

// Two of the stations say that their peaks are sodium ions, which have to bring in the other two's.
fn large_batch_of_stated_peaks(port: net.Port) {
  adducts: List<Text> = ["", " [M+Na]+/13C1", "", " [M+Na]+/13C3"]
  large_batch(port, station => peak_requests(station, adducts[station]))
  check(exchange(port, "RANGE 2378 3000\n").size == 1, "no molecule to be 22 Da too heavy")
}

fn large_batch(port: net.Port, requests: concurrent fn(Size) -> Text) {
  total = shifts.size * molecule_count
  var subscriber = subscribe(port, 1)
  (_, replies) = tasks.all(
    () => subscriber.read_revisions(1, total),
    () => tasks.map_index(shifts.size, station => exchange(port, requests(station))),
  )
  check(Set.of(replies.join([])).size == total, "a different revision for each feature")

  var groups = List<Text>(), next: Text? = "0"
  while next is some(low) {
    page = exchange(port, "RANGE {low} 3000\n")
    groups.extend(page[1..])
    next = page[0].cut_text(" next=").1.map(mass => copy mass)
  }

  check(groups.size == molecule_count, "a group for each molecule")
  check(groups.all(line => line.ends_with(" 4")), "four members in each group")
}

// One ion's sightings come in rising intensity, so each takes over the whole group. That's the
// fastest way to grow the history.
fn full_batch(port: net.Port) {
  count = 3000
  replies = exchange(port, List.filled_by(count, at => "FEATURE f{at} 200 1 60 {at}\n").join(""))
  accepted = replies.count(line => line.starts_with("OK"))
  check(500 < accepted < count, "the memory to fill")
  check(replies.count(line => line == "ERR full") == count - accepted, "the rest to be refused")

  check(exchange(port, "GROUP f0\n").size == 1 + accepted, "a full batch to list its group")
  var subscriber = subscribe(port, 1)
  subscriber.finish()
  subscriber.read_revisions(1, accepted)
  subscriber.check_closed()
}

// Each feature is within a window of just its neighbors, so they pair off from the strong end. One
// more at that end gives all of them another partner, in a revision as large as the batch.
fn largest_revision(port: net.Port) {
  count = 46_000
  chain = List.filled_by(count, at => "FEATURE f{at} 200 1 {4 + 4 * at} {count - at}\n")
  replies = exchange(port, "{chain.join("")}FEATURE last 200 1 0 {count + 1}\n")
  check(replies.last() == "OK 0 revision={count + 1}", "the whole chain to fit")

  pushed = exchange(port, "SUBSCRIBE {count + 1}\n")
  check(pushed.get(1) == "REVISION {count + 1} {count + 1}", "a revision that moves every feature")
  names = pushed[2..].map(line => copy line.words().list()[1])
  check(names == ["last"] + List.filled_by(count, at => "f{at}"), "each of its ions, in order")
  check(exchange(port, "HISTORY {count + 1}\n")[1..] == pushed[1..], "the same from the history")
}

// Fills the batch with one ion, under the longest names. The first `together` sightings make one
// group, and each of the rest is a group of its own.
fn fill_with_one_ion(port: net.Port, together: Size) {
  lines = List.filled_by(30_000, at => {
    "FEATURE {at.zero_pad(64)} 200 4 {if at < together { 0 } else { 6 * at }} {30_000 - at}\n"
  })

  check(exchange(port, lines.join("")).last() == "ERR full", "the memory to fill")
}

// Analysts ask for a reply that would list much of a full batch, and don't read it until one of
// them has been refused.
fn check_too_large(port: net.Port, query: Str) {
  var analysts = List<(Client, Int)>()
  loop {
    var analyst = Client(port)
    reply = analyst.ask(query)
    if reply == "ERR too-large" {
      check(analyst.ask("HISTORY 1 1").starts_with("OK 2 "), "a refusal, and then an answer")
      break
    }

    count = reply.trim_prefix("OK ").cut(' ').0.to_int() else panic("expected no {reply}")
    analysts.push((analyst, count))
  }

  for edit (analyst, count) in analysts {
    for _ in 0..count { _ = analyst.line() }
    check(analyst.ask("HISTORY 1 1").starts_with("OK 2 "), "a whole reply, and then an answer")
  }
}

fn largest_group(port: net.Port) {
  fill_with_one_ion(port, 8000)
  check_too_large(port, "GROUP {"0".repeat(64)}")
}

fn most_groups_of_one_mass(port: net.Port) {
  fill_with_one_ion(port, 1)
  check_too_large(port, "RANGE 0 1000")
}

// ## Shutdowns

// Each of up to three stations has times of its own, so that no feature is ever regrouped.
fn requests_of(station: Size, count: Size) -> Text {
  own = Grid { first_time: 20 * station, time_gap: 60 }
  List.filled_by(count, at => "FEATURE {own.feature("s{station}:{at}", at)}\n").join("")
}

fn check_revisions(lines: [Text], count: Size) {
  numbers = lines.filter_map(line => (try line.strip_prefix("REVISION ")).cut(' ').0.to_int())
  check(numbers == List.filled_by(count, at => at + 1), "every revision once, in order")
}

// Returns the name of the feature in each revision that a station was told of, in order.
fn acknowledged_names(replies: [List<Text>]) -> List<Text> {
  var told = List<(Int, Text)>()
  for station, own in replies {
    accepted = own.find("ERR stopping") else own.size
    check(own[accepted..].all(line => line == "ERR stopping"), "nothing else after a refusal")
    for at, line in own[..accepted] {
      number = line.trim_prefix("OK 0 revision=").to_int() else panic("expected no other refusal")
      told.push((number, "s{station}:{at}"))
    }
  }

  told.sort()
  check(told.map(pair => pair.0) == List.filled_by(told.size, at => at + 1), "no gaps")
  told.map(pair => copy pair.1)
}

// SIGTERM comes while the stations are being answered. One subscriber keeps reading, and the other
// begins half a second after the signal.
fn shutdown_under_load(port: net.Port, station_count: Size) {
  requests = List.filled_by(station_count, station => requests_of(station, 400_000))
  server = start_server(port, "1G")
  (prompt, late) = (subscribe(port, 1), subscribe(port, 1))
  (pushed_late, pushed, replies) = tasks.all(
    () => {
      while exchange(port, "HISTORY 20000 20000\n").size < 3 { _ = tasks.sleep(10ms) }
      stop_and_then(server, () => late.rest())
    },
    () => prompt.rest(),
    () => tasks.map(requests, own => Client(port).send_until_ended(own).lines),
  )
  check(replies.any(own => own.has("ERR stopping")), "the signal to come among the features")

  names = acknowledged_names(replies)
  check_revisions(pushed.lines, names.size)
  ions = pushed.lines.filter_map(line => copy (try line.strip_prefix("ION ")).cut(' ').0)
  check(ions == names, "the acknowledged features and no others")
  check(not pushed.was_reset, "a normal close")
  check(pushed_late == pushed, "the same for the late subscriber")
}

// Sends SIGTERM, and runs `client` half a second later.
fn stop_and_then(server: exec.Child, client: concurrent fn() -> Received) -> Received {
  (_, received) = tasks.all(
    () => stop_server(server, :term, 5s),
    () => {
      _ = tasks.sleep(500ms)
      client()
    },
  )
  received
}

fn shutdown_when_full(port: net.Port) {
  server = start_server(port, "16M")
  fill_with_one_ion(port, 1)
  var station = Client(port)
  station.send("STATUS\nFEATU")
  check(station.line().starts_with("OK 0 "), "an answer to STATUS")
  reply = stop_and_then(server, () => {
    station.send("RE new 300 1 60 5\n")
    station.rest()
  })

  check(reply.lines == ["ERR stopping"], "a full batch to say that it's stopping")
}

fn shutdown_with_stalled_subscriber(port: net.Port) {
  server = start_server(port, "1G")
  stalled = subscribe(port, 1)
  replies = exchange(port, requests_of(0, 200_000))
  check(replies.last() == "OK 0 revision=200000", "every feature to be acknowledged")

  stop_server(server, :term, 5s)
  check(stalled.rest().was_reset, "a reset, and not a normal close")
}

// A second Ctrl-C, or a supervisor's SIGKILL, ends the process in the middle of its shutdown.
fn shutdown_cut_short(port: net.Port, second_signal: unix.SignalKind) {
  server = start_server(port, "1G")
  stalled = subscribe(port, 1)
  _ = exchange(port, requests_of(0, 100_000))

  check(Exec.signal(server, :int, false) is :done, "the first signal to be sent")
  _ = tasks.sleep(500ms)
  check(exec.stop(server, second_signal, 10s) is not :exited(0), "the shutdown to be cut short")
  check(stalled.rest().was_reset, "a reset from a server that was killed")
}

fn interrupt_when_idle(port: net.Port) {
  server = start_server(port, "1G")
  var station = Client(port)
  station.send(requests_of(0, 1))
  check(station.line() == "OK 0 revision=1", "the feature to be acknowledged")
  var subscriber = subscribe(port, 2)

  stop_server(server, :int, 1s)
  station.check_closed()
  subscriber.check_closed()
}

fn main() {
  port = settings.port("PORT") else panic("PORT isn't set")
  with_server(port, "1G", () => large_batch(port, station_requests))
  with_server(port, "1G", isotopes: 3, () => large_batch(port, station => peak_requests(station)))
  with_server(port, "1G", isotopes: 3, () => large_batch_of_stated_peaks(port))
  with_server(port, "40M", () => full_batch(port))
  with_server(port, "40M", () => largest_revision(port))
  with_server(port, "16M", () => largest_group(port))
  with_server(port, "16M", () => most_groups_of_one_mass(port))
  shutdown_under_load(port, 1)
  shutdown_under_load(port, 3)
  shutdown_when_full(port)
  shutdown_with_stalled_subscriber(port)
  shutdown_cut_short(port, :int)
  shutdown_cut_short(port, :kill)
  interrupt_when_idle(port)
}
