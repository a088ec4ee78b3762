// Shutdowns, on a simulated network and clock.
import fake_net
import sim
import tasks
import test_peers { Client, EventKind, Step, with_peers }
import server/fakes { FakeSignal }
import server/scenarios { checkpoint, send_sigterm, write_bytes }
import ./features { Settings }
import ./main
import ./scenes {
  protonated, receive, revision_numbers, send, separate_features, sodiated, with_server,
}

// ## What a shutdown waits for, and how it answers

test "a shutdown doesn't wait for an idle client" with scenarios {
  with_server(() => {
    expect send("analyst", "ADDUCTS\n").starts_with("OK")
    expect send("subscriber", "SUBSCRIBE 1\n").starts_with("OK")
    since = checkpoint()
    send_sigterm()
    expect since.exit_codes() == [0]
    expect checkpoint().at - since.at < 1000
  })
}

test "a shutdown waits for the line that a subscriber has begun" with scenarios {
  with_server(() => {
    _ = send("subscriber", "SUBSCRIBE 1\nSTA")
    _ = send("station", sodiated)
    (_, heard) = tasks.all(
      () => send_sigterm(),
      () => {
        _ = tasks.sleep(500ms)
        send("subscriber", "TUS\n")
      },
    )
    expect revision_numbers(heard) == [1] and heard.contains(" groups=1 ")
  })
}

test "a subscriber that's behind at a shutdown gets the revisions so far" with scenarios {
  with_server(() => {
    _ = send("slow", "SUBSCRIBE 1\n")
    _ = send("station", separate_features(1500))
    _ = send("station", sodiated)
    (_, heard) = tasks.all(
      () => send_sigterm(),
      () => {
        _ = tasks.sleep(500ms)
        receive("slow")
      },
    )
    expect revision_numbers(heard).size == 1501
  })
}

const first_revision = "REVISION 1 1\nION na 203.052609 1 60.000 900 [M+H]+ 202.045333 na\n"

// Sends the first five bytes of each line on a connection of its own, then SIGTERM, and the rest
// half a second later. Returns what each connection gets before it's closed.
fn hold_over_shutdown(lines: [Str]) -> List<Text> {
  for at, line in lines { expect send("held-{at}", line[..5]) == "" }
  since = checkpoint()
  (_, replies) = tasks.all(
    () => send_sigterm(),
    () => tasks.map_index(lines.size, at => {
      _ = tasks.sleep(500ms)
      reply = write_bytes("held-{at}", lines[at][5..], 1s)
      expect reply.is_closed()
      reply.bytes().utf8_lossy()
    }),
  )
  expect since.exit_codes() == [0]
  replies
}

test "a new feature is refused in a shutdown, so a subscriber has them all" with scenarios {
  with_server(() => {
    expect send("subscriber", "SUBSCRIBE 1\n") == "OK 0 revision=0\n"
    expect send("station", sodiated) == "OK 0 revision=1\n"
    expect hold_over_shutdown([protonated]) == ["ERR stopping\n"]

    pushed = write_bytes("subscriber", "", 1s)
    expect pushed.bytes() == first_revision and pushed.is_closed()
  })
}

test "a shutdown changes no answer but that to a new feature" with scenarios {
  with_server(() => {
    expect send("station", sodiated) == "OK 0 revision=1\n"
    replies = hold_over_shutdown([
      sodiated,
      "FEATURE na 203.052609 1 60 901\n",
      "FEATURE c 200 5 60 5\n",
      "FEATURE c 200 1 60 5 [M+H]+/13C1\n",
      "RANGE 202 203\n",
      "SUBSCRIBE 1\n",
    ])
    expect replies == [
      "OK 0 revision=1\n",
      "ERR name-taken\n",
      "ERR bad-charge\n",
      "ERR bad-adduct\n",
      "OK 1 revision=1\nGROUP na 202.045333 60.000 1\n",
      "OK 0 revision=1\n{first_revision}",
    ]
  })
}

// ## A signal anywhere among three stations' requests

const port = 7000
const start_ms = 62_000  // so that a client can have been in the middle of a line for a minute
const stations = ["one", "two", "three"]
const burst_count = 8
const burst_size = 40
const burst_gap_ms = 250

// When the signal comes, after `start_ms`: from before the first burst to after the last.
type SignalTime = Int where 200 <= it <= 2400

// What a client received, and how its connection ended. `last_sent_ms` is when the server last
// sent it anything, after `start_ms`.
data Heard { text: Text = "", end: EventKind? = none, connection: Int = -1, last_sent_ms: Int = 0 }

// With the longest names, the revisions overflow a socket after about a third of the features.
fn name_of(station: Size, at: Size) -> Text { "{station}:{at}".pad_start(64, '0') }

fn mz_of(station: Size, at: Size) -> Int { 200 + stations.size * at + station }

// Each burst but the last ends in the middle of a line, so a shutdown waits for the next, unless
// the network happens to pause at the end of a line.
fn station_client(station: Size) -> Client {
  lines = List.filled_by(burst_count * burst_size, at => {
    "FEATURE {name_of(station, at)} {mz_of(station, at)} 1 {10 * at} 5\n"
  })

  var steps: List<Step> = [Step { after_ms: start_ms, action: :dial(port) }]
  steps.push(test_peers.send(0, "FEATU"))
  for at, burst in lines.chunks(burst_size) {
    next = if at + 1 < burst_count { "FEATU" } else { "" }
    steps.push(test_peers.send(burst_gap_ms, "{burst.join("")[5..]}{next}"))
  }

  Client { name: stations[station], steps }
}

fn subscriber(name: Str, reads_at_ms: Size) -> Client {
  Client {
    name,
    steps: [
      Step { after_ms: start_ms, action: :dial(port) },
      Step { action: :limit_reads(0, 1) },
      test_peers.send(0, "SUBSCRIBE 1\n"),
      Step { after_ms: reads_at_ms, action: :limit_reads(50_000, 10) },
    ],
  }
}

fn run_shutdown(signal_ms: SignalTime, subscribers: [Client]) -> Map<Text, Heard> {
  var heard = Map<Text, Heard>()
  with Signal = FakeSignal { at_ms: start_ms + signal_ms } {
    outcome = with_peers(
      80s,
      [],
      List.filled_by(stations.size, station_client) + subscribers,
      (event, received) => {
        edit own = heard.get_or_insert(event.peer, Heard {})
        own.text.add(received.utf8_lossy())
        received.clear()
        own.connection = event.connection
        if event.kind is :ended | :reset { own.end = event.kind }
        []
      },
      () => main.serve("127.0.0.1", port, Settings { ppm: 5, window: 5000 }, _ => {}, _ => {}),
    )
    expect outcome.result == true
    for _, edit own in heard {
      last_sent = outcome.traffic.last_where(event => {
        event.connection == own.connection and event.side is :server and event.kind is :sent(_)
      })

      own.last_sent_ms = (last_sent else panic("every client is answered")).at - start_ms
    }
  }

  heard
}

// The lines of each revision that a station was told of, in order. Every other feature has to have
// been refused as stopping, and none acknowledged after that.
fn acknowledged(heard: Map<Text, Heard>) -> List<Text> {
  var revisions = List<(Int, Text)>()
  for station, peer in stations {
    replies = heard[peer].text.lines()
    expect heard[peer].end == :ended  // A reset could have lost a reply.
    accepted = replies.find("ERR stopping") else replies.size
    expect replies[accepted..].all(reply => reply == "ERR stopping")
    for at, reply in replies[..accepted] {
      number = reply.trim_prefix("OK 0 revision=").to_int() else panic("another refusal")
      (name, mz) = (name_of(station, at), mz_of(station, at))
      ion = "ION {name} {mz}.000000 1 {10 * at}.000 5 [M+H]+ {mz - 2}.992724 {name}"
      revisions.push((number, "REVISION {number} 1\n{ion}\n"))
    }
  }

  revisions.sort()
  expect revisions.map(revision => revision.0) == List.filled_by(revisions.size, at => at + 1)
  revisions.map(revision => copy revision.1)
}

// The subscriber got the acknowledged revisions and no others, and then a normal close. If it had
// a refusal coming, that's between two of them or at the end.
fn check_complete(heard: Map<Text, Heard>, peer: Str, refusal: Str = "") {
  revisions = acknowledged(heard)
  text = heard[peer].text
  expect heard[peer].end == :ended
  expect text.count("REVISION ") == revisions.size

  before = text.cut_text("ERR ").0.count("REVISION ")
  expect text
    == "OK 0 revision=0\n{revisions[..before].join("")}{refusal}{revisions[before..].join("")}"
}

// How long after the signal a subscriber begins to read, well within the time allowed.
type Delay = Int where 0 <= it <= 2500

test "wherever the signal falls, subscribers get just what was acknowledged" (
  signal: SignalTime,
  delay: Delay,
) with fake_net {
  // Each request is several waits, and longer delays would use up the time allowed for a shutdown.
  sim.set_max_delay(2ms)
  subscribers = [subscriber("prompt", 0), subscriber("late", signal + delay)]
  heard = simulate(only: [], () => run_shutdown(signal, subscribers))
  check_complete(heard, "prompt")
  check_complete(heard, "late")
}

test "the bursts before the signal are kept, and those after it are refused" with fake_net {
  fake_net.Network.set_faults(fake_net.no_faults)  // so that no burst pauses at the end of a line
  bursts_before = each(1..burst_count)
  signal = bursts_before * burst_gap_ms + 125
  heard = run_shutdown(signal, [subscriber("late", signal + 500)])
  expect stations.all(peer => heard[peer].text.lines().size == burst_count * burst_size)
  expect acknowledged(heard).size == stations.size * bursts_before * burst_size
  check_complete(heard, "late")
}

// ## A subscriber that ends its own connection

// What it sends before it closes its sending side, and the refusal that it gets.
data Parting { last_words: Text, refusal: Text = "" }

const partings = [
  Parting { last_words: "" },
  Parting { last_words: "STA" },
  Parting { last_words: "QUIT\n", refusal: "ERR unknown-command\n" },
  Parting { last_words: "{"x".repeat(257)}\n", refusal: "ERR too-long\n" },
]

// The subscriber reads `pace` bytes every 10 ms, until it speeds up half a second after the signal.
fn run_parting(
  signal: SignalTime,
  parts_at_ms: Size,
  pace: Size,
  parting: Parting,
) -> Map<Text, Heard> {
  steps = [
    Step { after_ms: start_ms + 10, action: :limit_reads(pace, 10) },
    test_peers.send(parts_at_ms, parting.last_words),
    Step { action: :shutdown },
  ]
  run_shutdown(signal, [subscriber("parting", signal + 500), Client { name: "parting", steps }])
}

test "a subscriber that's behind at a shutdown gets every revision, despite a bad line"
    with fake_net {
  parting = partings[each(2, 3)]
  check_complete(run_parting(2100, 1500, 0, parting), "parting", parting.refusal)
}

test "a subscriber that has closed its side and is still catching up gets every revision"
    with fake_net {
  heard = run_parting(1875, 1300, 200, partings[0])
  expect heard["parting"].last_sent_ms > 1875
  check_complete(heard, "parting")
}

test "a subscriber whose minute for a line runs out in a shutdown gets every revision"
    with fake_net {
  steps = [
    Step { after_ms: start_ms + 1500 - 60_000, action: :dial(port) },
    Step { action: :limit_reads(100, 1000) },
    test_peers.send(0, "SUBSCRIBE 1\nSTA"),
    Step { after_ms: 61_000, action: :limit_reads(50_000, 10) },
  ]
  check_complete(run_shutdown(2100, [Client { name: "stuck", steps }]), "stuck")
}

// Bytes in 10 ms, from none to about as fast as the revisions come.
type Pace = Int where 0 <= it <= 1000

test "however a subscriber parts, it has every revision if it's still served in the shutdown" (
  signal: SignalTime,
  parts_at: SignalTime,
  pace: Pace,
) with fake_net {
  parting = partings[each(0..partings.size)]

  // Its last words arrive before the signal, so that the server is sure to read them.
  heard = run_parting(signal, min(parts_at, signal - 20), pace, parting)
  if heard["parting"].last_sent_ms > signal { check_complete(heard, "parting", parting.refusal) }
}
