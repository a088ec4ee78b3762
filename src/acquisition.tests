// A whole acquisition on a simulated network. Scripted stations send features late, out of order
// and in pieces, while a slow subscriber follows the revisions.
import fake_net
import random
import sim
import test_peers { Client, Step, with_peers }
import ./adducts { Adduct }
import ./batch { Batch }
import ./features { Feature, Settings }
import ./main
import ./model
import ./pieces
import ./queries

type Daltons = Decimal(6)
type Seconds = Decimal(3)

const port = 7000
const first_dial_ms = 2000  // well after the server listens, even if the simulator starts it late
const defaults = Settings { ppm: 5, window: 5000 }

// ## The server

// A copy of the owner's batch as of its last request, where `always` can see it.
shared port Watched = WatchedBatch { replace, latest, has_one_group_each }
data WatchedBatch { batch: Batch = Batch("test", defaults) }

fn WatchedBatch.replace(edit self, batch: Batch) { @batch = batch }

fn WatchedBatch.latest(self) -> Size { @batch.history.latest() }

// Goes by what an analyst would be told: the groups in the whole mass range, and their members.
fn WatchedBatch.has_one_group_each(self) -> Bool {
  var listed = List<Text>()
  {
    page = queries.range_page(@batch, 0, 1 << 50, 1000, 1000)
    lines = pieces.range_lines(@batch, page.items) else return false
    for group in lines {
      list = queries.group_of(@batch, group.apex, 1000)
      members = pieces.group_lines(@batch, list.apex, list.members) else return false
      for member in members { listed.push(member.feature.name) }
    }
  } catch _ {
    return false
  }

  arrived = @batch.grouper.groups.features.map(feature => Text(feature.name))
  listed.sorted() == arrived.sorted() and Set.of(listed).size == @latest()
}

fn run_server(settings: Settings) -> Bool {
  main.serve("127.0.0.1", port, settings, _ => {}, batch => Watched.replace(batch))
}

// ## The clients

fn feature_line(feature: Feature) -> Text {
  Feature { name, mz, charge, time, intensity, stated } = feature
  line = "FEATURE {name} {Daltons.units(mz)} {charge} {Seconds.units(time)} {intensity}"
  statement = stated else return "{line}\n"
  "{line} {adduct_word(statement.adduct, statement.step)}\n"
}

fn adduct_word(adduct: Adduct, step: Int) -> Text {
  if step > 0 { "{adduct.label}/13C{step}" } else { adduct.label }
}

// Sends each line in two pieces, and now and then is late.
fn sending(edit rng: random.Rng, detected: [Feature]) -> List<Step> {
  var steps = [Step { after_ms: first_dial_ms, action: :dial(port) }] + List<Step>()
  for feature in detected {
    line = feature_line(feature)
    cut = 1 + rng.below(line.size - 1)
    steps.push(test_peers.send(if rng.below(4) == 0 { 2000 } else { rng.below(3) }, line[..cut]))
    steps.push(test_peers.send(rng.below(3), line[cut..]))
  }

  steps
}

// The last station loses its connection in the middle of a line, and then sends everything again.
fn stations(seed: u64, detected: [Feature]) -> List<Client> {
  var rng = random.new(seed)
  third = detected.size / 3
  last = detected[2 * third..]
  interrupted = sending(edit rng, last)[..6] + [Step { action: :close }]
  [
    Client { name: "first", steps: sending(edit rng, detected[..third]) },
    Client { name: "second", steps: sending(edit rng, detected[third..2 * third]) },
    Client { name: "last", steps: interrupted + sending(edit rng, last) },
  ]
}

fn slow_subscriber() -> Client {
  Client {
    name: "subscriber",
    steps: [
      Step { after_ms: first_dial_ms + 1, action: :dial(port) },
      Step { action: :limit_reads(300, 500) },
      test_peers.send(0, "SUBSCRIBE 1\n"),
    ],
  }
}

// Applies each revision that a subscriber received, and compares the result with the model's groups
// for the features that had arrived by then. Returns their names, in the order of arrival.
fn check_revisions(lines: [Str], detected: [Feature], settings: Settings) -> List<Text> {
  var arrived = List<Feature>(), replica = Map<Text, Text>(), at = 0
  while at < lines.size {
    ["REVISION", number, count] = lines[at].words().list() else panic("not a revision")
    expect number.to_int() == arrived.size + 1

    ions = lines[at + 1..at + 1 + (count.to_int() else panic("not a count"))]
    for ion in ions {
      replica[ion.words().list()[1]] = ion.words().list()[6..].join(" ")
    }

    name = ions[0].words().list()[1]
    arrived.push(detected.first_where(feature => feature.name == name) else panic("never sent"))

    expected = model.assign(arrived, settings).map((each_name, own) => {
      (copy each_name, "{adduct_word(own.adduct, own.step)} {Daltons.units(own.mass)} {own.apex}")
    })

    expect replica == Map.of_pairs(expected)
    at += 1 + ions.size
  }

  arrived.map(feature => Text(feature.name))
}

fn check_acquisition(seed: u64, detected: [Feature], settings: Settings, replay: Str = "") {
  var heard = Map<Text, Text>()
  outcome = always(
    () => Watched.has_one_group_each(),
    () => simulate(
      only: [],
      replay: replay,
      () => with_peers(
        55s,
        [],
        stations(seed, detected) + [slow_subscriber()],
        (event, received) => {
          if event.kind is :opened { heard[event.peer] = "" }
          heard.get_or_insert(event.peer, "").add(received.utf8_lossy())
          received.clear()
          []
        },
        () => run_server(settings),
      ),
    ),
  )
  expect outcome.unfinished_steps.is_empty()
  expect Watched.latest() == detected.size

  pushed = heard["subscriber"].lines()
  expect pushed[0].starts_with("OK 0 revision=")
  arrived = check_revisions(pushed[1..], detected, settings)
  expect arrived.size == detected.size

  // Each station was told the revision in which each of its features arrived.
  replies = "{heard["first"]}{heard["second"]}{heard["last"]}".lines()
  expect replies.size == detected.size
  for at, feature in detected {
    revision = replies[at].trim_prefix("OK 0 revision=").to_int() else panic("a refusal")
    expect arrived[revision - 1] == feature.name
  }
}

with fake_net, Watched = WatchedBatch {}

test "each feature is in exactly one group throughout an acquisition" (seed: u64) {
  check_acquisition(seed, model.crowded_features(seed, 15), defaults)
}

test "stations race to send heavy peaks and their parents" (seed: u64) {
  peaks = model.crowded_peaks(seed, 18, 2_400_000_000)
  check_acquisition(seed, peaks, Settings { ..defaults, isotopes: 3 })
}

test "stations race to send peaks, some of which state their adducts" (seed: u64) {
  settings = Settings { ..defaults, isotopes: 3 }
  peaks = model.crowded_peaks(seed, 15, 2_400_000_000)
  check_acquisition(seed, model.with_statements(seed, peaks, settings), settings)
}

// In this order of tasks, the server only listens after 114 ms.
test "an acquisition whose server is slow to start" {
  check_acquisition(0, model.crowded_features(0, 15), defaults, "order(125763139)")
}

// ## A subscriber that leaves

const burst_size = 200  // With the longest names, two bursts' revisions overflow a socket.

// A station sends a burst of features each second for four seconds. The subscriber begins to read
// at `reads_at_ms`, and at `leaves_at_ms` it sends `last_words` and closes its sending side. It has
// to get every revision that the station had been told of by then, whole and in order.
fn check_leaving(reads_at_ms: Size, leaves_at_ms: Size, last_words: Str) {
  names = List.filled_by(4 * burst_size, at => at.zero_pad(64))
  lines = List.filled_by(names.size, at => "FEATURE {names[at]} {200 + at} 1 60 5\n")
  dial = Step { after_ms: first_dial_ms, action: :dial(port) }
  bursts = lines.chunks(burst_size).map(burst => test_peers.send(1000, burst.join("")))
  clients = [
    Client { name: "station", steps: [dial] + bursts },
    Client {
      name: "subscriber",
      steps: [
        dial,
        Step { action: :limit_reads(0, 1) },
        test_peers.send(0, "SUBSCRIBE 1\n"),
        test_peers.send(leaves_at_ms, last_words),
        Step { action: :shutdown },
      ],
    },
    Client {
      name: "subscriber",
      steps: [
        Step { after_ms: first_dial_ms + 1 + reads_at_ms, action: :limit_reads(50_000, 100) },
      ],
    },
  ]

  var heard = "", acknowledged = 0
  _ = with_peers(
    20s,
    [],
    clients,
    (event, received) => {
      if event.peer == "subscriber" {
        heard.add(received.utf8_lossy())
      } else if event.at_ms < first_dial_ms + leaves_at_ms {
        acknowledged += received.count(byte => byte == '\n')
      }

      received.clear()
      []
    },
    () => main.serve("127.0.0.1", port, defaults, _ => {}, _ => {}),
  )

  ions = heard.lines().filter_map(line => copy (try line.strip_prefix("ION ")).cut(' ').0)
  expect ions.size >= acknowledged and ions == names[..ions.size]
  expect heard.count("REVISION ") == ions.size and heard.ends_with("\n")
}

test "a subscriber that's behind as it closes its side gets the revisions so far" {
  check_leaving(reads_at_ms: 6000, leaves_at_ms: 5000, "")
}

type Delay = Int where 0 <= it <= 6000

test "whenever a subscriber leaves, it gets the revisions so far" (reads: Delay, leaves: Delay) {
  check_leaving(reads, leaves, each("", "STATUS\n", "STA"))
}
