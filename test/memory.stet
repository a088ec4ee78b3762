// Fills the built server's memory, and asks for answers that are about as large as the batch.
import net
import settings
import ./clients { Client, exchange, fill_with_one_ion, subscribe }
import ./harness { check, with_server }

// One ion's sightings come in rising intensity, so each takes over the whole group. That's the
// fastest way to grow the history.
fn full_batch(port: net.Port) {
  count = 3000
  replies = exchange(port, List.filled_by(count, at => "FEATURE f{at} 200 1 60 {at}\n").join(""))
  accepted = replies.count(line => line.starts_with("OK"))
  check(500 < accepted < count, "the memory to fill")
  check(replies.count(line => line == "ERR full") == count - accepted, "the rest to be refused")

  check(exchange(port, "GROUP f0\n").size == 1 + accepted, "a full batch to list its group")
  var subscriber = subscribe(port, 1)
  subscriber.finish()
  subscriber.read_revisions(1, accepted)
  subscriber.check_closed()
}

// Each feature is within a window of just its neighbors, so they pair off from the strong end. One
// more at that end gives all of them another partner, in a revision as large as the batch.
fn largest_revision(port: net.Port) {
  count = 46_000
  chain = List.filled_by(count, at => "FEATURE f{at} 200 1 {4 + 4 * at} {count - at}\n")
  replies = exchange(port, "{chain.join("")}FEATURE last 200 1 0 {count + 1}\n")
  check(replies.last() == "OK 0 revision={count + 1}", "the whole chain to fit")

  pushed = exchange(port, "SUBSCRIBE {count + 1}\n")
  check(pushed.get(1) == "REVISION {count + 1} {count + 1}", "a revision that moves every feature")
  names = pushed[2..].map(line => copy line.words().list()[1])
  check(names == ["last"] + List.filled_by(count, at => "f{at}"), "each of its ions, in order")
  check(exchange(port, "HISTORY {count + 1}\n")[1..] == pushed[1..], "the same from the history")
}

// Analysts ask for a reply that would list much of a full batch, and don't read it until one of
// them has been refused.
fn check_too_large(port: net.Port, query: Str) {
  var analysts = List<(Client, Int)>()
  loop {
    var analyst = Client(port)
    reply = analyst.ask(query)
    if reply == "ERR too-large" {
      check(analyst.ask("HISTORY 1 1").starts_with("OK 2 "), "a refusal, and then an answer")
      break
    }

    count = reply.trim_prefix("OK ").cut(' ').0.to_int() else panic("expected no {reply}")
    analysts.push((analyst, count))
  }

  for edit (analyst, count) in analysts {
    for _ in 0..count { _ = analyst.line() }
    check(analyst.ask("HISTORY 1 1").starts_with("OK 2 "), "a whole reply, and then an answer")
  }
}

fn largest_group(port: net.Port) {
  fill_with_one_ion(port, 8000)
  check_too_large(port, "GROUP {"0".repeat(64)}")
}

fn most_groups_of_one_mass(port: net.Port) {
  fill_with_one_ion(port, 1)
  check_too_large(port, "RANGE 0 1000")
}

fn main() {
  port = settings.port("PORT") else panic("PORT isn't set")
  with_server(port, "40M", () => full_batch(port))
  with_server(port, "40M", () => largest_revision(port))
  with_server(port, "16M", () => largest_group(port))
  with_server(port, "16M", () => most_groups_of_one_mass(port))
}
