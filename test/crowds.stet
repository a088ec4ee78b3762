// Draws batches, memory limits and crowds of clients, which ask for all that they can and then
// don't read it. Whatever they ask for, nobody who has been let in may be cut off.
import net
import random
import settings
import tasks
import ./clients { Client, subscribe, until_full }
import ./harness { check, with_server }

// Each of these makes the largest answers of one kind. A chain's last feature regroups all the
// rest.
type Shape = lone | one_mass | large_groups | chain

fn Shape.feature(self, width: Size, number: Size) -> Text {
  name = number.zero_pad(width)
  match self {
    :lone => "{name} 200.{number.zero_pad(6)} 1 {6 * number} 5"
    :one_mass => "{name} 200 1 {6 * number} 5"
    // The first group is just too large to be sure of an answer, and the second is just not.
    :large_groups => "{name} 200 1 {if number < 1001 { 0 } else { (number + 999) / 1000 * 20 }} 5"
    :chain => "{name} 200 1 {4 + 4 * number} {until_full - number}"
  }
}

// A client sends its request `count` times without waiting.
data Demand { request: Text, count: Size }

fn demands(width: Size) -> List<Demand> {
  [
    Demand { request: "RANGE 0 9000", count: 8 },
    Demand { request: "GROUP {0.zero_pad(width)}", count: 8 },
    Demand { request: "GROUP {1001.zero_pad(width)}", count: 8 },
    Demand { request: "HISTORY 1", count: 8 },
    Demand { request: "SUBSCRIBE 1", count: 1 },
    Demand { request: "STATUS", count: 8000 },
    Demand { request: "ADDUCTS", count: 5000 },
  ]
}

// It's none if the server is busy.
fn join(port: net.Port, demand: Demand) -> Client? {
  var client = Client(port)
  reply = client.ask("STATUS")
  if reply == "ERR busy" { return none }
  check(reply.starts_with("OK 0 "), "a newcomer to get OK or ERR busy, and not {reply}")
  client.send("{demand.request}\n".repeat(demand.count))
  client
}

// Every reply has to be whole, and only one of over 1,000 ions or groups may be refused.
fn read_replies(edit client: Client, demand: Demand, is_long: Bool, latest: Size) {
  client.finish()
  for _ in 0..demand.count {
    reply = client.line()
    if is_long and reply == "ERR too-large" { continue }
    count = reply.trim_prefix("OK ").cut(' ').0.to_int() else panic("{demand.request}: {reply}")
    for _ in 0..count { _ = client.line() }
  }

  if demand.request == "SUBSCRIBE 1" { client.read_revisions(1, latest) }
  client.check_closed()
}

fn is_long(shape: Shape, demand: Demand) -> Bool {
  if demand.request.starts_with("RANGE") { return shape is :one_mass | :chain }
  shape is :large_groups and demand.request.trim_prefix("GROUP ").to_int() == 0
}

// The crowd comes before the batch is full or after, and then the station sends all that it can.
fn check_crowd(port: net.Port, seed: Size, shape: Shape, size: Size) {
  var rng = random.new(u64(seed)), station = Client(port)
  width = if rng.below(3) == 0 { 6 } else { 64 }
  early = if rng.below(2) == 0 { 12_000 } else { until_full }
  _ = station.acquire(0, early, number => shape.feature(width, number))

  // A crowd that's all of one mind is the hardest on the memory.
  var choices = demands(width), crowd = List<(Client, Demand)>()
  rng.shuffle(edit choices)
  choices.truncate(1 + rng.below(3))
  for at in 0..size {
    demand = choices[at % choices.size]
    crowd.push((join(port, demand) else continue, copy demand))
  }

  check(crowd.size >= 12, "a dozen clients to be let in")
  _ = tasks.sleep(300ms)
  _ = station.ask("FEATURE last 200 1 0 {until_full + 1}")
  _ = station.acquire(12_000, until_full, number => shape.feature(width, number))
  status = station.ask("STATUS").trim_prefix("OK 0 revision=").cut(' ').0.to_int()
  latest = status else panic("the station's STATUS wasn't answered")
  tasks.each(edit crowd, (_, member) => {
    read_replies(edit member.0, member.1, is_long(shape, member.1), latest)
  })
}

// Lists that double would all be full at 16,384 features, and the next one regroups nearly all of
// them. `rising` of the features are there to take up memory, since each adds all the others to the
// history.
fn check_costliest_arrival(port: net.Port, rising: Size) {
  var station = Client(port)
  latest = station.acquire(0, 16_384, number => {
    if number < rising {
      "r{number} 900 1 0 {number}"
    } else {
      Shape.chain.feature(64, number - rising)
    }
  })

  var subscriber = subscribe(port, latest + 1)
  if station.acquire(0, 1, _ => "last 200 1 0 {until_full + 1}") == 1 {
    subscriber.read_revisions(latest + 1, latest + 1)
  }

  var newcomer = Client(port)
  check(newcomer.ask("HISTORY 1 1").starts_with("OK 2 "), "the batch to be there for a newcomer")
}

fn main() {
  port = settings.port("PORT") else panic("PORT isn't set")
  for seed in 0..16 {
    Log.line("crowd {seed}")

    // A crowd takes all the listener's slots but the station's.
    shape = Shape.all[seed % 4]
    match seed / 4 {
      0 | 1 => with_server(port, "16M", () => check_crowd(port, seed, shape, 31))
      2 => with_server(port, "17M", () => check_crowd(port, seed, shape, 33))
      else => with_server(port, "20M", () => check_crowd(port, seed, shape, 39))
    }
  }

  for rising in 0..=400 by 100 {
    with_server(port, "16M", () => check_costliest_arrival(port, rising))
    with_server(port, "18M", () => check_costliest_arrival(port, rising))
  }
}
