// A slow, plain version of the grouping rules, which starts afresh from all the features. It shares
// only the adduct table with the real code.
import random
import ./adducts { Adduct }
import ./features { Feature, Statement, Settings }

pub data Assignment { adduct: Adduct, step: Int, mass: Int, apex: Text }

const carbon_13 = 1_003_355

fn implied_masses(feature: Feature, step: Int) -> List<(Adduct, Int)> {
  Adduct.all
    .filter(adduct => adduct.charge == feature.charge)
    .map(adduct => (adduct, feature.mz * feature.charge - adduct.shift - step * carbon_13))
    .filter(((_, mass)) => mass > 0)
}

fn is_as_stated(feature: Feature, adduct: Adduct, step: Int) -> Bool {
  statement = feature.stated else return true
  statement.adduct == adduct and statement.step == step
}

data Member { feature: Feature, own: Assignment }

fn lacks_parent(member: Member, group: [Member], mass: Int) -> Bool {
  member.own.step > 0 and member.feature.stated is none and not group.any(parent => {
    parent.own.adduct == member.own.adduct
      and parent.own.step == member.own.step - 1
      and i128(member.feature.intensity) * 500 * 1_000_000
        <= i128(parent.feature.intensity) * i128(mass)
  })
}

fn group_of(apex: Member, free: [Feature], settings: Settings) -> List<Member> {
  mass = apex.own.mass
  var group: List<Member> = [apex]
  for step in 0..=Int(settings.isotopes) {
    for feature in free {
      if (feature.time - apex.feature.time).abs() > settings.window { continue }
      for (adduct, own) in implied_masses(feature, step) {
        if not is_as_stated(feature, adduct, step) { continue }
        if (own - mass).abs() * 1_000_000 > settings.ppm * max(own, mass) { continue }
        if group.any(member => member.feature.name == feature.name) { continue }
        member = Member {
          feature,
          own: Assignment { adduct, step, mass: own, apex: apex.own.apex },
        }

        if not lacks_parent(member, group, mass) { group.push(member) }
      }
    }
  }

  group
}

// Returns what each feature should be assigned, by its name.
pub fn assign(all: [Feature], settings: Settings) -> Map<Text, Assignment> {
  var assigned = Map<Text, Assignment>()
  var free = all.sorted_by(feature => (-feature.intensity, feature.name[..]))
  while not free.is_empty() {
    feature = free.remove(0)
    var best = List<Member>(), best_score = (0, false, 0)
    for step in 0..=Int(settings.isotopes) {
      for (adduct, mass) in implied_masses(feature, step) {
        if not is_as_stated(feature, adduct, step) { continue }
        apex = Member { feature, own: Assignment { adduct, step, mass, apex: feature.name } }
        group = group_of(apex, free, settings)
        pairs = Set.of(group.map(member => (member.own.adduct, member.own.step)))
        score = (Int(pairs.size), group.any(member => member.feature.stated is not none), step)
        if score > best_score and not lacks_parent(apex, group, mass) {
          best = group
          best_score = score
        }
      }
    }

    for member in best { assigned[member.feature.name] = member.own }
    free.retain(other => not assigned.has(other.name))
  }

  assigned
}

// Makes features that compete for each other. The molecules differ by just what the adducts do, so
// most ions can be explained in several ways, and many are near the edge of 5 ppm or of 5 seconds.
pub fn crowded_features(seed: u64, count: Size) -> List<Feature> {
  var rng = random.new(seed), made = List<Feature>()
  sodium_gap = Adduct.sodium.shift - Adduct.proton.shift
  ammonium_gap = Adduct.ammonium.shift - Adduct.proton.shift
  for number in 0..count {
    mass =
      200_000_000 + rng.below(3) * sodium_gap + rng.below(2) * ammonium_gap + rng.below(4) * 500
    adduct = Adduct.all[rng.below(if rng.below(2) == 0 { 3 } else { Adduct.all.size })]
    made.push(Feature {
      name: "f{number}",
      mz: (mass + adduct.shift) / adduct.charge,
      charge: adduct.charge,
      time: rng.below(10) * 2500 + rng.below(2),
      intensity: rng.below(count),
    })
  }

  rng.shuffle(edit made)
  made
}

// Makes peaks that compete for parents. The molecules weigh about `base`, and differ by just what
// carbon-13 or sodium does. The seed also chooses how steeply the peaks fall with each atom, if at
// all.
pub fn crowded_peaks(seed: u64, count: Size, base: Int) -> List<Feature> {
  var rng = random.new(seed)
  steepness = max(Int(seed % 4) - 1, 0)
  adducts: List<Adduct> = [:sodium, :ammonium, :two_protons]
  List.filled_by(count, number => {
    atoms = rng.below(7)
    sodium_gap = if rng.below(6) == 0 { Adduct.sodium.shift - Adduct.proton.shift } else { 0 }
    mass = base + atoms * carbon_13 + sodium_gap + rng.below(4) * (base / 500_000)
    adduct = adducts.get(rng.below(8)) else :proton
    Feature {
      name: "f{number}",
      mz: (mass + adduct.shift) / adduct.charge,
      charge: adduct.charge,
      time: rng.below(5) * 2500 + rng.below(2),
      intensity: rng.below(count) << (steepness * (6 - atoms)),
    }
  })
}

// Has from a quarter to all of the features state an adduct. Most state the one that they'd be
// given anyway, so that they still fit each other, and the rest have a wrong row or a wrong step.
pub fn with_statements(seed: u64, detected: [Feature], settings: Settings) -> List<Feature> {
  var rng = random.new(seed)
  quarters = 1 + rng.below(4)
  unstated = assign(detected, settings)
  detected.map(feature => {
    own = unstated[feature.name]
    step = if rng.below(4) == 0 { rng.below(Int(settings.isotopes) + 1) } else { own.step }
    rows = implied_masses(feature, step).map(((adduct, _)) => adduct)
    if rows.is_empty() or rng.below(4) >= quarters { return feature }
    is_own_row = rows.has(own.adduct) and rng.below(4) > 0
    adduct = if is_own_row { own.adduct } else { rows[rng.below(rows.size)] }
    Feature { ..feature, stated: Statement { adduct, step: u8(step) } }
  })
}

// Makes many sightings of two or three of a molecule's peaks, which may have no parents. For each
// peak, none, half or all of the sightings state what it is.
pub fn repeated_sightings(seed: u64, count: Size) -> List<Feature> {
  var rng = random.new(seed)
  mass = if rng.below(2) == 0 { 180_063_388 } else { 2_400_000_000 }
  peaks = List.filled_by(2 + rng.below(2), _ => {
    (Statement { adduct: Adduct.all[rng.below(2)], step: u8(rng.below(4)) }, rng.below(3))
  })

  List.filled_by(count, number => {
    (statement, halves) = peaks[number % peaks.size]
    Feature {
      name: "f{number}",
      mz: mass + statement.adduct.shift + Int(statement.step) * carbon_13,
      charge: 1,
      time: 60_000,
      intensity: rng.below(1_000_000) >> (2 * Int(statement.step)),
      stated: if rng.below(2) < halves { statement } else { none },
    }
  })
}
