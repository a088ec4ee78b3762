// Has four stations send the built server 100,000 features at once, while a subscriber follows.
import net
import random
import settings
import tasks
import ./clients { exchange, subscribe }
import ./harness { check, with_server }

type Daltons = Decimal(6)

// Each of four stations sees one of these adducts of every molecule.
const shifts = [1_007_276, 22_989_221, 18_033_826, 38_963_158]
const molecule_count = 25_000

// Molecules that elute together are too close in mass to pass for each other's adducts, and too far
// apart to agree. So each makes one group of four, in whatever order its ions come.
fn station_requests(station: Size) -> Text {
  var rng = random.new(u64(station))
  var lines = List.filled_by(molecule_count, molecule => {
    mz = Daltons.units(200_000_000 + molecule % 100 * 10_000 + shifts[station])
    "FEATURE s{station}:{molecule} {mz} 1 {molecule / 100 * 20 + station} {rng.below(1_000_000)}\n"
  })

  rng.shuffle(edit lines)
  lines.join("")
}

// Each station sees one step of every molecule instead. The molecules weigh about 2,400 Da, so any
// of these intensities can be another's parent, and any step can be the apex.
fn peak_requests(station: Size, adduct: Str = "") -> Text {
  var rng = random.new(u64(station))
  var lines = List.filled_by(molecule_count, molecule => {
    mz = Daltons.units(2_400_000_000 + molecule % 10 * 50_000 + station * 1_003_355)
    time = molecule / 10 * 20 + station
    "FEATURE s{station}:{molecule} {mz} 1 {time} {1000 + rng.below(3000)}{adduct}\n"
  })

  rng.shuffle(edit lines)
  lines.join("")
}

// Two of the stations say that their peaks are sodium ions, which have to bring in the other two's.
fn large_batch_of_stated_peaks(port: net.Port) {
  adducts: List<Text> = ["", " [M+Na]+/13C1", "", " [M+Na]+/13C3"]
  large_batch(port, station => peak_requests(station, adducts[station]))
  check(exchange(port, "RANGE 2378 3000\n").size == 1, "no molecule to be 22 Da too heavy")
}

fn large_batch(port: net.Port, requests: concurrent fn(Size) -> Text) {
  total = shifts.size * molecule_count
  var subscriber = subscribe(port, 1)
  (_, replies) = tasks.all(
    () => subscriber.read_revisions(1, total),
    () => tasks.map_index(shifts.size, station => exchange(port, requests(station))),
  )
  check(Set.of(replies.join([])).size == total, "a different revision for each feature")

  var groups = List<Text>(), next: Text? = "0"
  while next is some(low) {
    page = exchange(port, "RANGE {low} 3000\n")
    groups.extend(page[1..])
    next = page[0].cut_text(" next=").1.map(mass => copy mass)
  }

  check(groups.size == molecule_count, "a group for each molecule")
  check(groups.all(line => line.ends_with(" 4")), "four members in each group")
}

fn main() {
  port = settings.port("PORT") else panic("PORT isn't set")
  with_server(port, "1G", () => large_batch(port, station_requests))
  with_server(port, "1G", isotopes: 3, () => large_batch(port, station => peak_requests(station)))
  with_server(port, "1G", isotopes: 3, () => large_batch_of_stated_peaks(port))
}
