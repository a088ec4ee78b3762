type Small = Int where 0 <= it <= 12

const settings = Settings { ppm: 5, window: 5000 }
const sodiated = Feature { name: "f", mz: 203_052_609, charge: 1, time: 60_000, intensity: 1 }

test "a feature is found by each of its masses, until it's removed" {
  var index = IonIndex(settings)
  index.add(7, sodiated)
  mass = each(180_063_388, 202_045_333, 180_063_388 - 900, 180_063_388 + 900)
  expect index.near(60_000, mass) == [7]
  expect index.near(60_000, mass + 2000).is_empty() and index.near(90_000, mass).is_empty()

  index.remove(7, sodiated)
  expect index.near(60_000, mass).is_empty()
}

test "a search can be shifted by carbon-13 atoms, either way" {
  var index = IonIndex(settings)
  index.add(7, sodiated)
  steps = each(-5, -1, 1, 5)
  mass = 180_063_388 - steps * 1_003_355
  expect index.near(60_000, mass, steps) == [7] and index.near(60_000, mass).is_empty()
}

test "nothing within a window is missed" (window: Small, time: Small, other_time: Small) {
  var index = IonIndex(Settings { ppm: 0, window })
  index.add(7, Feature { ..sodiated, time })
  if (time - other_time).abs() <= window { expect index.near(other_time, 180_063_388) == [7] }
}
