// Has analysts and subscribers share the built server's memory with a large batch and its stations.
import net
import settings
import tasks
import ./clients { Client, subscribe, until_full, while_reading_slowly }
import ./grid { Grid }
import ./harness { check, with_server }

// The features that a batch begins with, and those that a station adds while others read it.
const early = Grid { mz_gap: 7 }
const late = Grid { first_mz: 300 }

// Fills a batch of `count` features, while a subscriber reads each thousand revisions as they come.
fn fill_with_subscriber(port: net.Port, edit station: Client, count: Size) {
  var subscriber = subscribe(port, count + 1), latest = count
  for first in 0..until_full by 1000 {
    added = station.acquire(first, first + 1000, at => late.feature("s:{at}", at))
    subscriber.read_revisions(latest + 1, latest + added)
    latest += added
    if added < 1000 { break }
  }

  check(subscriber.ask("STATUS").starts_with("OK 0 "), "the subscriber to stay connected")
}

// The groups all have one mass, so they make one page.
fn slow_analysts(port: net.Port) {
  count = 110_000
  var station = Client(port), analysts = List<Client>()
  kept = station.acquire(0, count, number => "{number.zero_pad(64)} 200 1 {6 * number} 5")
  check(kept == count, "the groups to fit")
  for at in 0..8 {
    var analyst = Client(port)
    reply = analyst.ask("RANGE 0 250")
    if at > 0 and reply == "ERR too-large" { continue }
    check(reply == "OK {count} revision={count}", "an answer to RANGE, and not {reply}")
    analysts.push(analyst)
    _ = tasks.sleep(300ms)
  }

  while_reading_slowly(edit analysts, () => {
    fill_with_subscriber(port, edit station, count)
    check(station.ask("STATUS").starts_with("OK 0 "), "the station to stay connected")

    var newcomer = Client(port)
    check(newcomer.ask("STATUS").starts_with("OK 0 "), "a new client's STATUS to be answered")
    check(newcomer.ask("HISTORY 1 1").starts_with("OK 2 "), "its HISTORY to be answered")
  })

  for edit analyst in analysts {
    for number in 0..count {
      group = "GROUP {number.zero_pad(64)} 198.992724 {6 * number}.000 1"
      check(analyst.line() == group, "each group as it was when the analyst asked")
    }
  }
}

fn slow_subscribers(port: net.Port) {
  count = 40_000
  var station = Client(port), subscribers = List<Client>(), added = 0
  check(station.acquire(0, count, at => early.feature("f{at}", at)) == count, "the features to fit")
  for _ in 0..100 {
    var subscriber = Client(port)
    reply = subscriber.ask("SUBSCRIBE 1")
    if reply == "ERR busy" { continue }
    check(reply == "OK 0 revision={count}", "a subscription, and not {reply}")
    subscribers.push(subscriber)
  }

  while_reading_slowly(edit subscribers, () => {
    added = station.acquire(0, until_full, at => late.feature("s:{at}", at))
    check(station.ask("STATUS").starts_with("OK 0 "), "the station to stay connected")
  })

  for edit subscriber in subscribers {
    subscriber.finish()
    subscriber.read_revisions(1, count + added)
    subscriber.check_closed()
  }

  check(
    station.acquire(100_000, until_full, at => late.feature("s:{at}", at)) > 1000,
    "their room to go to the batch",
  )
}

fn catching_up(port: net.Port) {
  var station = Client(port)
  count = station.acquire(0, until_full, number => early.feature(number.zero_pad(64), number))
  check(count > 15_000, "a batch with no readers to hold over 15,000 features, and not {count}")
  for _ in 0..4 {
    _ = tasks.map_index(12, _ => {
      var subscriber = Client(port)
      check(subscriber.ask("SUBSCRIBE 1") == "OK 0 revision={count}", "a subscription")
      subscriber.read_revisions(1, count)
    })
  }
}

// A station that writes through a buffer is in the middle of a line whenever it has nothing to
// send.
fn pausing_in_a_line(port: net.Port) {
  var station = Client(port)
  count = station.acquire(0, until_full, number => early.feature(number.zero_pad(64), number))
  _ = tasks.map_index(15, at => {
    var client = Client(port)
    first = if at % 2 == 0 { "STATUS" } else { "SUBSCRIBE {count + 1}" }
    client.send("{first}\n{"STATUS\n".repeat(500)}STA")
    for _ in 0..501 {
      reply = client.line()
      check(reply.starts_with("OK 0 "), "an answer to each whole line, and not {reply}")
    }

    _ = tasks.sleep(4s)
    check(client.ask("TUS").starts_with("OK 0 "), "an answer after a pause in a line")
  })
}

fn main() {
  port = settings.port("PORT") else panic("PORT isn't set")
  with_server(port, "16M", () => catching_up(port))
  with_server(port, "16M", () => pausing_in_a_line(port))
  with_server(port, "256M", () => slow_analysts(port))
  with_server(port, "64M", () => slow_subscribers(port))
}
