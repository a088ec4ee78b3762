// A slow, plain version of the grouping rules, which starts afresh from all the features. It shares
// only the adduct table with the real code.
import random
import ./adducts { Adduct }
import ./features { Feature, Tolerances }

pub data Assignment { adduct: Adduct, mass: Int, apex: Text }

fn implied_masses(feature: Feature) -> List<(Adduct, Int)> {
  Adduct.all
    .filter(adduct => adduct.charge == feature.charge)
    .map(adduct => (adduct, feature.mz * feature.charge - adduct.shift))
    .filter(((_, mass)) => mass > 0)
}

fn followers(
  apex: Feature,
  mass: Int,
  free: [Feature],
  limits: Tolerances,
) -> Map<Text, Assignment> {
  var group = Map<Text, Assignment>()
  for other in free {
    if (other.time - apex.time).abs() > limits.window { continue }
    for (adduct, own) in implied_masses(other) {
      if (own - mass).abs() * 1_000_000 <= limits.ppm * max(own, mass) {
        group[other.name] = Assignment { adduct, mass: own, apex: apex.name }
        break
      }
    }
  }

  group
}

// Returns what each feature should be assigned, by its name.
pub fn assign(all: [Feature], limits: Tolerances) -> Map<Text, Assignment> {
  var assigned = Map<Text, Assignment>()
  var free = all.sorted_by(feature => (-feature.intensity, feature.name[..]))
  while not free.is_empty() {
    apex = free.remove(0)
    var best = Map<Text, Assignment>(), best_count = 0
    for (adduct, mass) in implied_masses(apex) {
      var group = followers(apex, mass, free, limits)
      group[apex.name] = Assignment { adduct, mass, apex: apex.name }
      count = Set.of(group.values().map(each_one => each_one.adduct)).size
      if count > best_count {
        best = group
        best_count = count
      }
    }

    for name, assignment in best { assigned[name] = assignment }
    free.retain(feature => not best.has(feature.name))
  }

  assigned
}

// Makes features that compete for each other. The molecules differ by just what the adducts do, so
// most ions can be explained in several ways, and many are near the edge of 5 ppm or of 5 seconds.
pub fn crowded_features(seed: u64, count: Size) -> List<Feature> {
  var rng = random.new(seed), made = List<Feature>()
  sodium_gap = Adduct.sodium.shift - Adduct.proton.shift
  ammonium_gap = Adduct.ammonium.shift - Adduct.proton.shift
  for number in 0..count {
    mass =
      200_000_000 + rng.below(3) * sodium_gap + rng.below(2) * ammonium_gap + rng.below(4) * 500
    adduct = Adduct.all[rng.below(if rng.below(2) == 0 { 3 } else { Adduct.all.size })]
    made.push(Feature {
      name: "f{number}",
      mz: (mass + adduct.shift) / adduct.charge,
      charge: adduct.charge,
      time: rng.below(10) * 2500 + rng.below(2),
      intensity: rng.below(count),
    })
  }

  rng.shuffle(edit made)
  made
}
