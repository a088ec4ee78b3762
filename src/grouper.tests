import random
import runtime
import ./masses { Mz }
import ./model { Assignment }
import ./adducts { Adduct }

const defaults = Settings { ppm: 5, window: 5000 }

// Glucose, as three adducts.
const protonated = 181_070_664
const sodiated = 203_052_609
const ammoniated = 198_097_214

fn ion(name: features.Name, mz: Mz, seconds: u8, intensity: u16) -> Feature {
  Feature { name, mz, charge: 1, time: Int(seconds) * 1000, intensity }
}

fn grouper_of(arrivals: [Feature], settings: Settings = defaults) -> Grouper {
  var grouper = Grouper(settings)
  for feature in arrivals { _ = grouper.add(feature) }
  grouper
}

// Gives each feature's name, adduct and apex, in the order of the names.
fn Grouper.describe(self) -> List<Text> {
  List
    .filled_by(@groups.features.size, id => {
      placement = @groups.placements[id]
      apex = @groups.features[placement.apex]
      "{@groups.features[id].name} {placement.reading.adduct.label} {apex.name}"
    })
    .sorted()
}

test "a late feature explains an earlier one better" {
  var grouper = grouper_of([ion("a", sodiated, 60, 900)])
  expect grouper.describe() == ["a [M+H]+ a"]
  expect grouper.add(ion("b", protonated, 61, 100)).map(move => move.id) == [0]
  expect grouper.describe() == ["a [M+Na]+ a", "b [M+H]+ a"]
}

test "a late feature ties two groups together" {
  var grouper = grouper_of([ion("a", sodiated, 56, 200), ion("b", ammoniated, 64, 100)])
  expect grouper.describe() == ["a [M+H]+ a", "b [M+H]+ b"]
  expect grouper.add(ion("c", protonated, 60, 900)).map(move => move.id) == [0, 1]
  expect grouper.describe() == ["a [M+Na]+ c", "b [M+NH4]+ c", "c [M+H]+ c"]
}

test "a new apex sheds a member that's outside its window, which then takes another" {
  var grouper = grouper_of([
    ion("a", protonated, 60, 500),
    ion("b", sodiated, 64, 400),
    ion("c", ammoniated, 68, 300),
  ])
  expect grouper.describe() == ["a [M+H]+ a", "b [M+Na]+ a", "c [M+H]+ c"]
  _ = grouper.add(ion("d", protonated, 56, 900))
  expect grouper.describe() == ["a [M+H]+ d", "b [M+Na]+ b", "c [M+NH4]+ b", "d [M+H]+ d"]
}

test "two stations' sightings of one ion share a group, and a weaker one moves nothing" {
  var grouper = grouper_of([ion("b", protonated, 60, 500), ion("a", protonated + 300, 60, 500)])
  expect grouper.describe() == ["a [M+H]+ a", "b [M+H]+ a"]
  expect grouper.add(ion("c", protonated, 60, 0)).is_empty()
}

test "ions of different charges share a group" {
  doubly_charged = Feature { ..ion("b", 91_038_971, 60, 100), charge: 2 }
  grouper = grouper_of([ion("a", sodiated, 60, 900), doubly_charged])
  expect grouper.describe() == ["a [M+Na]+ a", "b [M+2H]2+ a"]
}

fn Grouper.assignments(self) -> Map<Text, Assignment> {
  var assigned = Map<Text, Assignment>()
  for id, placement in @groups.placements {
    Reading { adduct, step, mass } = placement.reading
    apex = @groups.features[placement.apex].name
    assigned[@groups.features[id].name] = Assignment { adduct, step, mass, apex }
  }

  assigned
}

fn check_each_arrival(arrivals: [Feature], settings: Settings) {
  var grouper = Grouper(settings)
  for at, feature in arrivals {
    before = copy grouper.groups.placements
    moves = grouper.add(feature)
    expect grouper.assignments() == model.assign(arrivals[..at + 1], settings)

    everyone = List.filled_by(at, id => Move { id, from: before[id] })
    expect moves == everyone.filter(move => move.from != grouper.groups.placements[move.id])
  }
}

// The model ignores the order of arrival, so this also shows that the order doesn't matter.
test "after each arrival, the groups are the model's and every move is reported" (seed: u64) {
  check_each_arrival(model.crowded_features(seed, 40), defaults)
}

test "the groups are the model's at the narrowest and widest tolerances" (seed: u64) {
  settings = Settings { ppm: each(0, 1000), window: each(0, 1_000_000_000) }
  check_each_arrival(model.crowded_features(seed, 15), settings)
}

// Arrivals in rising intensity make the most moves, and those in falling intensity the fewest.
// Returns the model's groups, so that a test can check that its crowd has the cases that it's
// about.
fn check_in_any_order(crowd: [Feature], settings: Settings) -> Map<Text, Assignment> {
  expected = model.assign(crowd, settings)
  rising = crowd.sorted_by(feature => feature.intensity)
  for arrivals in [copy crowd, rising, rising.reversed()] {
    expect grouper_of(arrivals, settings).assignments() == expected
  }

  expected
}

test "a dense crowd ends in the model's groups, in any order of arrival" {
  _ = check_in_any_order(model.crowded_features(each(1, 2, 3), 300), defaults)
}

// The batch refuses a step above `--isotopes`, so the grouper never gets one.
test "the groups are the model's for any features" (drawn: List<Feature>, settings: Settings) {
  named = List.filled_by(drawn.size, at => Feature { ..drawn[at], name: "f{at}" })
  check_each_arrival(
    named.filter(feature => not feature.states_step_above(settings.isotopes)),
    settings,
  )
}

// Sodium and ammonium differ by 5 Da, which is within 1,000 ppm of such a mass.
test "a feature that fits as several adducts is read as the first" {
  heavy = [ion("a", 9_000_000_000, 60, 900), ion("b", 9_020_000_000, 60, 100)]
  check_each_arrival(heavy, Settings { ppm: 1000, window: 0 })
}

// Each ion is within a window of just its neighbors, so the pairs form from the strong end.
test "one arrival can regroup a whole chain" {
  chain = List.filled_by(30, at => ion("f{at}", protonated, u8(at * 4), u16(at)))
  check_each_arrival(chain, defaults)

  var grouper = grouper_of(chain[..29])
  expect grouper.add(chain[29]).size == 29
}

fn ion_of(number: Size, mass: Int, adduct: Adduct, seconds: u8, intensity: u16) -> Feature {
  mz = (mass + adduct.shift) / adduct.charge
  Feature { ..ion("f{number}", mz, seconds, intensity), charge: adduct.charge }
}

// Ions around 60 seconds that could each be an adduct of one of a feature's masses. Each has seven
// followers of another mass, which keep most of them from joining each other.
fn lookalikes(feature: Feature) -> List<Feature> {
  var crowd = List<Feature>()
  for own in feature.readings(0) {
    for adduct in Adduct.all.filter(each_one => each_one.charge == 1) {
      for spot in 0..8 {
        seconds = u8(51 + spot / 2 * 6)
        apex = ion_of(crowd.size, own.mass + spot % 2 * 4000 - 2000, adduct, seconds, 1000)
        other = apex.readings(0).last_where(reading => reading.adduct != adduct)
          else panic("there are four adducts of one charge")
        crowd.push(apex)
        for follower in Adduct.all.filter(each_one => each_one.charge > 1) {
          crowd.push(ion_of(crowd.size, other.mass, follower, seconds, 500))
        }
      }
    }
  }

  crowd
}

test "an arrival finds its group among scores of nearby apexes" {
  last = ion("last", 500_000_000, 60, 0)
  crowd = lookalikes(last)
  partner = ion_of(crowd.size, last.readings(0)[each(0..4)].mass, :four_protons, 60, 2000)
  grouper = grouper_of(crowd + [partner, last])
  expect grouper.finder.apexes_near(grouper.groups, crowd.size + 1).size > 60
  expect grouper.assignments()["last"].apex == partner.name
  expect grouper.assignments() == model.assign(crowd + [partner, last], defaults)
}

// ## Heavy peaks

// Heavy apexes begin at about 500 Da. At 2 Da, a step may leave no mass.
test "with heavy peaks, the groups are the model's and every move is reported" (seed: u64) {
  settings = Settings { ..defaults, isotopes: u8(1 + seed % 5) }
  base = each(2_000_000, 200_000_000, 497_000_000, 2_400_000_000)
  check_each_arrival(model.crowded_peaks(seed, 24, base), settings)
}

// At 1,000 ppm, a feature agrees at two steps from about 500 Da, and as two adducts from 2,500.
test "peaks that fit at several steps are grouped as in the model" (seed: u64) {
  settings = Settings { ppm: 1000, window: 5000, isotopes: u8(1 + seed % 5) }
  check_each_arrival(model.crowded_peaks(seed, 20, each(990_000_000, 4_000_000_000)), settings)
}

test "a dense crowd of peaks ends in the model's groups, in any order of arrival" {
  settings = Settings { ..defaults, isotopes: each(1, 3, 5) }
  (seed, base) = each((3, 200_000_000), (0, 900_000_000))
  expected = check_in_any_order(model.crowded_peaks(u64(seed), 200, base), settings)
  expect expected.any((_, own) => own.step == settings.isotopes)
}

// A peak of a molecule of 2,400 Da.
fn peak(name: features.Name, step: u8, seconds: u8, intensity: u16) -> Feature {
  ion(name, 2_401_007_276 + Int(step) * 1_003_355, seconds, intensity)
}

fn Grouper.steps(self) -> List<Text> {
  @assignments().map((name, own) => "{name} {own.step} {own.apex}").sorted()
}

const three_steps = Settings { ..defaults, isotopes: 3 }

test "a heavy apex whose parent is taken away is read afresh, and so are its heavier peaks" {
  var grouper =
    grouper_of([peak("a", 0, 64, 500), peak("b", 1, 60, 900), peak("c", 2, 58, 700)], three_steps)
  expect grouper.steps() == ["a 0 b", "b 1 b", "c 2 b"]
  expect grouper.add(peak("d", 0, 68, 1000)).map(move => move.id) == [0, 1, 2]
  expect grouper.steps() == ["a 0 d", "b 0 b", "c 1 b", "d 0 d"]
}

test "a heavy peak stays while any station's parent is strong enough, and no longer" {
  parents = [peak("a", 0, 60, 900), peak("b", 1, 64, 500), peak("c", 1, 60, 100)]
  children = [peak("weak", 2, 58, 480), peak("strong", 2, 58, 481)]
  var grouper = grouper_of(children[..] + parents, three_steps)
  expect grouper.steps() == ["a 0 a", "b 1 a", "c 1 a", "strong 2 a", "weak 2 a"]
  _ = grouper.add(peak("d", 1, 68, 1000))
  expect grouper.steps() == ["a 0 a", "b 0 d", "c 1 a", "d 0 d", "strong 0 strong", "weak 2 a"]
}

// At 1,000 ppm, each of these agrees with the others as four adducts at six steps.
test "features that are found at every step aren't listed again for each" {
  same = List.filled_by(20, at => ion("f{at}", 900_000_000_000, 60, u16(20 - at)))
  settings = Settings { ppm: 1000, window: 5000, isotopes: 5 }
  check_each_arrival(same, settings)

  grouper = grouper_of(same, settings)
  expect grouper.free_features(0, same[0].plain_reading()).size <= 5 * same.size
}

// ## Stated adducts

fn stating(feature: Feature, adduct: Adduct, step: masses.Step = 0) -> Feature {
  Feature { ..feature, stated: features.Statement { adduct, step } }
}

test "an apex keeps its stated adduct, though another would bring in more" {
  apex = stating(ion("a", sodiated, 60, 900), :proton)
  expect grouper_of([apex, ion("b", protonated, 61, 100)]).describe()
    == ["a [M+H]+ a", "b [M+H]+ b"]
}

test "a stated heavy peak keeps its step before its parent comes, and after it goes" {
  heavy = stating(ion("b", sodiated + 1_003_355, 60, 50), :sodium, 1)
  var grouper = grouper_of([heavy], three_steps)
  alone = Assignment { adduct: :sodium, step: 1, mass: 180_063_388, apex: "b" }
  expect grouper.assignments()["b"] == alone

  _ = grouper.add(ion("a", sodiated, 64, 900))
  expect grouper.assignments()["b"]
    == Assignment { adduct: :sodium, step: 1, mass: 180_063_388, apex: "a" }

  _ = grouper.add(ion("c", protonated, 68, 1000))
  expect grouper.assignments()["b"] == alone
}

test "sightings of a heavy peak with no parent share a group only if both state it, or neither" {
  crowd = [
    peak("a", 2, 60, 900),
    stating(peak("b", 2, 64, 800), :proton, 2),
    stating(peak("c", 2, 64, 700), :proton, 2),
    peak("d", 2, 68, 600),
  ]
  expect grouper_of(crowd, three_steps).steps() == ["a 0 a", "b 2 b", "c 2 b", "d 0 d"]
}

test "a stated heavy peak with no parent is the parent of a stronger apex, within the rule" {
  (intensity, steps) = each((188, "a 3 a, b 2 a"), (187, "a 0 a, b 2 b"))
  crowd = [peak("a", 3, 60, 900), stating(peak("b", 2, 60, u16(intensity)), :proton, 2)]
  expect grouper_of(crowd, three_steps).steps().join(", ") == steps
}

test "an apex keeps its stated step, though another would bring in more" {
  crowd = [peak("a", 0, 60, 500), peak("b", 1, 60, 700), stating(peak("c", 2, 60, 900), :proton, 1)]
  expect grouper_of(crowd, three_steps).steps() == ["a 0 a", "b 0 c", "c 1 c"]
}

test "with stated adducts, the groups are the model's and every move is reported" (seed: u64) {
  crowd = model.crowded_features(seed, 30)
  check_each_arrival(model.with_statements(seed, crowd, defaults), defaults)
}

test "with stated steps, the groups are the model's and every move is reported" (seed: u64) {
  (ppm, base) = each((5, 2_000_000), (5, 200_000_000), (5, 2_400_000_000), (1000, 4_000_000_000))
  settings = Settings { ppm, window: 5000, isotopes: u8(1 + seed % 5) }
  crowd = model.crowded_peaks(seed, 20, base)
  check_each_arrival(model.with_statements(seed, crowd, settings), settings)
}

test "a dense crowd with stated steps ends in the model's groups, in any order of arrival" {
  (seed, base) = each((u64(3), 200_000_000), (u64(0), 900_000_000), (u64(1), 2_400_000_000))
  crowd = model.with_statements(seed, model.crowded_peaks(seed, 200, base), three_steps)
  expected = check_in_any_order(crowd, three_steps)

  // Some stated heavy peaks have a parent, and some don't.
  heavy = crowd.filter(feature => feature.states_step_above(0))
  with_parent = heavy.count(feature => {
    own = expected[feature.name]
    expected.any(
      (_, other) => other.apex == own.apex
        and other.adduct == own.adduct
        and other.step == own.step - 1
    )
  })

  expect 0 < with_parent < heavy.size
}

test "sightings of a stated heavy peak share a group, before and after its parent comes" {
  sightings = List.filled_by(20, at => stating(peak("f{at}", 1, 60, u16(100 + at)), :proton, 1))
  expect grouper_of(sightings, three_steps).groups.member_count(19) == 20

  parent = stating(peak("parent", 0, 60, each(1, 23, 90, 900)), :proton)
  check_each_arrival(sightings + [parent], three_steps)
}

// This doesn't go by the model, but by the molecule that the ions came from. One station states
// everything, and the others see the same ions more or less strongly.
test "a molecule whose ions one station states is listed once, at its mass" (seed: u64) {
  var rng = random.new(seed), sightings = List<Feature>()
  mass = 100_000_000 + rng.below(3_000_000_000)
  for adduct in List.filled_by(1 + rng.below(3), _ => Adduct.all[rng.below(Adduct.all.size)]) {
    for station in 0..3 {
      seen = ion_of(sightings.size, mass, adduct, 60, u16(rng.below(1000)))
      sightings.push(if station == 0 { stating(seen, adduct) } else { seen })
    }
  }

  rng.shuffle(edit sightings)
  division = grouper_of(sightings, each(defaults, three_steps)).groups
  apex = division.placements[0].apex
  expect division.member_count(apex) == sightings.size
  expect masses.agree(division.placements[apex].reading.mass, masses.Mass(mass), 5)
}

// Counts the steps that a test takes to group some features, which unlike the time is repeatable.
fn work_for(arrivals: [Feature]) -> Int {
  before = runtime.read(:test_steps) else panic("a test counts its steps")
  _ = grouper_of(arrivals, three_steps)
  (runtime.read(:test_steps) else panic("a test counts its steps")) - before
}

// There may be a few more groups to settle, but not more for each sighting.
test "stating the adducts of many sightings makes at most a few times the work" (seed: u64) {
  sightings = model.repeated_sightings(seed, 120)
  unstated = sightings.map(feature => Feature { ..feature, stated: none })
  expect work_for(sightings) <= 3 * work_for(unstated)
}
