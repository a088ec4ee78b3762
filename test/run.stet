// Runs the built server, for what a simulation can't show: real sockets, speed and memory.
import error
import exec
import net
import random
import settings
import streams
import tasks

type Daltons = Decimal(6)

// Each of four stations sees one of these adducts of every molecule.
const shifts = [1_007_276, 22_989_221, 18_033_826, 38_963_158]
const molecule_count = 25_000

fn check(condition: Bool, what: Str) {
  if not condition { panic("expected {what}") }
}

fn with_server(port: net.Port, memory: Setting, scenario: fn() fails error.Error) {
  program = Env.get("PROGRAM") else panic("PROGRAM isn't set")
  command = exec.any_program(program, ["--listen", "127.0.0.1:{port}"])
  start = exec.Start {
    output: :pipe,
    error: :inherit,
    settings: [exec.EnvVar { name: "STET_MEMORY", value: memory }],
  }

  :started(server) = exec.start(command, start) else panic("the server didn't start")
  check(Exec.stream(server, :output)?.next() is not none, "the server to start")
  scenario()
  check(exec.stop(server, :term, 10s) is :exited(0), "the server to stop cleanly")
}

// Sends the requests on a new connection, closes its sending side, and returns every line that
// comes.
fn exchange(port: net.Port, requests: Str) -> List<Text> {
  connection = net.connect("127.0.0.1", port)
  (lines, _) = tasks.all(
    () => read_lines(connection, _ => false),
    () => {
      connection.add(requests)
      _ = Net.shutdown(connection)
    },
  )
  lines
}

fn read_lines(connection: net.Conn, is_last: fn(Str) -> Bool) -> List<Text> {
  var reader = streams.LineReader.new(1000), lines = List<Text>()
  while connection.next_line(edit reader) {
    line = reader.line().utf8_lossy()
    lines.push(line)
    if is_last(line) { break }
  }

  lines
}

// Molecules that elute together are too close in mass to pass for each other's adducts, and too far
// apart to agree. So each makes one group of four, in whatever order its ions come.
fn station_requests(station: Size) -> Text {
  var rng = random.new(u64(station))
  var lines = List.filled_by(molecule_count, molecule => {
    mz = Daltons.units(200_000_000 + molecule % 100 * 10_000 + shifts[station])
    "FEATURE s{station}:{molecule} {mz} 1 {molecule / 100 * 20 + station} {rng.below(1_000_000)}\n"
  })

  rng.shuffle(edit lines)
  lines.join("")
}

fn check_revisions(lines: [Text], count: Size) {
  numbers = lines.filter_map(line => (try line.strip_prefix("REVISION ")).cut(' ').0.to_int())
  check(numbers == List.filled_by(count, at => at + 1), "every revision once, in order")
}

fn large_batch(port: net.Port) {
  total = shifts.size * molecule_count
  subscriber = net.connect("127.0.0.1", port)
  subscriber.add("SUBSCRIBE 1\n")
  (pushed, replies) = tasks.all(
    () => read_lines(subscriber, line => line.starts_with("REVISION {total} ")),
    () => tasks.map_index(shifts.size, station => exchange(port, station_requests(station))),
  )
  check_revisions(pushed, total)
  check(Set.of(replies.join([])).size == total, "a different revision for each feature")

  var groups = List<Text>(), next: Text? = "0"
  while next is some(low) {
    page = exchange(port, "RANGE {low} 1000\n")
    groups.extend(page[1..])
    next = page[0].cut_text(" next=").1.map(mass => copy mass)
  }

  check(groups.size == molecule_count, "a group for each molecule")
  check(groups.all(line => line.ends_with(" 4")), "four members in each group")
}

// One ion's sightings come in rising intensity, so each takes over the whole group. That's the
// fastest way to grow the history.
fn full_batch(port: net.Port) {
  count = 3000
  replies = exchange(port, List.filled_by(count, at => "FEATURE f{at} 200 1 60 {at}\n").join(""))
  accepted = replies.count(line => line.starts_with("OK"))
  check(500 < accepted < count, "the memory to fill")
  check(replies.count(line => line == "ERR full") == count - accepted, "the rest to be refused")

  check(exchange(port, "GROUP f0\n").size == 1 + accepted, "a full batch to list its group")
  check_revisions(exchange(port, "SUBSCRIBE 1\n"), accepted)
}

// Each feature is within a window of just its neighbors, so they pair off from the strong end. One
// more at that end gives all of them another partner, in a revision as large as the batch.
fn largest_revision(port: net.Port) {
  count = 46_000
  chain = List.filled_by(count, at => "FEATURE f{at} 200 1 {4 + 4 * at} {count - at}\n")
  replies = exchange(port, "{chain.join("")}FEATURE last 200 1 0 {count + 1}\n")
  check(replies.last() == "OK 0 revision={count + 1}", "the whole chain to fit")

  pushed = exchange(port, "SUBSCRIBE {count + 1}\n")
  check(pushed.get(1) == "REVISION {count + 1} {count + 1}", "a revision that moves every feature")
  names = pushed[2..].map(line => copy line.words().list()[1])
  check(names == ["last"] + List.filled_by(count, at => "f{at}"), "each of its ions, in order")
  check(exchange(port, "HISTORY {count + 1}\n")[1..] == pushed[1..], "the same from the history")
}

// Fills the batch with one ion, under the longest names. The first `together` sightings make one
// group, and each of the rest is a group of its own.
fn fill_with_one_ion(port: net.Port, together: Size) {
  lines = List.filled_by(30_000, at => {
    "FEATURE {at.zero_pad(64)} 200 4 {if at < together { 0 } else { 6 * at }} {30_000 - at}\n"
  })

  check(exchange(port, lines.join("")).last() == "ERR full", "the memory to fill")
}

// Several analysts ask at once for a reply that would list much of a full batch.
fn check_too_large(port: net.Port, query: Str) {
  for replies in tasks.map_index(8, _ => exchange(port, "{query}\nHISTORY 1 1\n")) {
    check(replies.size == 4 and replies[0] == "ERR too-large", "a refusal, and then an answer")
  }
}

fn largest_group(port: net.Port) {
  fill_with_one_ion(port, 8000)
  check_too_large(port, "GROUP {"0".repeat(64)}")
}

fn most_groups_of_one_mass(port: net.Port) {
  fill_with_one_ion(port, 1)
  check_too_large(port, "RANGE 0 1000")
}

fn main() {
  port = settings.port("PORT") else panic("PORT isn't set")
  with_server(port, "1G", () => large_batch(port))
  with_server(port, "40M", () => full_batch(port))
  with_server(port, "40M", () => largest_revision(port))
  with_server(port, "16M", () => largest_group(port))
  with_server(port, "16M", () => most_groups_of_one_mass(port))
}
