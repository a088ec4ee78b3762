fn feature(mz: Mz, charge: Charge) -> Feature {
  Feature { name: "f", mz, charge, time: 60_000, intensity: 100 }
}

test "a feature is read as each adduct of its charge that leaves it a mass" {
  adducts = feature(20_000_000, 1).readings(0).map(reading => reading.adduct)
  expect adducts == [:proton, :ammonium]
  expect feature(20_000_000, 1).readings(2).map(reading => reading.adduct) == [:proton]
}

test "a feature's plain reading is the table's first for its charge" (mz: Mz, charge: Charge) {
  expect feature(mz, charge).plain_reading() == feature(mz, charge).readings(0)[0]
}

test "a feature is explained by the adduct that gives the mass" {
  sodiated = feature(203_052_609, 1)
  expect sodiated.explain(180_063_000, 5, 0, _ => true)
    == Reading { adduct: :sodium, step: 0, mass: 180_063_388 }
  expect sodiated.explain(180_062_000, 5, 0, _ => true) is none
}

test "a heavy peak is explained only at its own step" {
  step = each(0, 1, 2, 3)
  expected = Reading { adduct: :sodium, step: 2, mass: 180_063_388 }
  expect feature(205_059_319, 1).explain(180_063_388, 5, u8(step), _ => true)
    == if step == 2 { expected } else { none }
}

// Sodium and ammonium differ by 5 Da, which is within 1,000 ppm of such a mass.
test "an adduct that a feature may not be leaves it to the next that agrees" {
  large = feature(9_020_000_000, 1)
  expect large.explain(9_000_000_000, 1000, 1, _ => true)?.adduct == :sodium
  expect large.explain(9_000_000_000, 1000, 1, adduct => adduct != :sodium)?.adduct == :ammonium
}

test "the window includes both of its ends" {
  apex = feature(200_000_000, 1)
  offset = each(-5001, -5000, 0, 5000, 5001)
  other = Feature { ..apex, time: apex.time + offset }
  expect other.elutes_with(apex, 5000) == (offset.abs() != 5001)
}

test "of two features, exactly one is the stronger" (a: Intensity, b: Intensity) {
  first = Feature { ..feature(200_000_000, 1), name: "a", intensity: a }
  second = Feature { ..first, name: "b", intensity: b }
  expect first.is_stronger_than(second) == (a >= b)
  expect second.is_stronger_than(first) == (a < b)
}

test is_weak_enough {
  3601, 10_000, 180_063_388 => true
  3602, 10_000, 180_063_388 => false
  7, 7, 500_000_000         => true
  7, 7, 499_999_999         => false
  0, 0, 1                   => true
  1, 0, masses.max_mass     => false
  Int.max_value(), Int.max_value(), masses.max_mass => true
  Int.max_value(), Int.max_value() - 1, 500_000_000 => false
}

test "a feature that states an adduct is read as no other row, and at no other step" {
  heavy = Feature { ..feature(204_055_964, 1), stated: Statement { adduct: :sodium, step: 1 } }
  stated = Reading { adduct: :sodium, step: 1, mass: 180_063_388 }
  expect heavy.masses_with_carbon_13() == [181_066_743]
  expect heavy.readings(1) == [stated] and heavy.readings(each(0, 2)).is_empty()
  expect heavy.plain_reading() == stated
  expect heavy.explain(180_063_388, 5, 1, _ => true)?.adduct == :sodium
  expect heavy.explain(181_066_743, 5, 0, _ => true) is none
  expect heavy.explain(202_045_333, 5, 1, _ => true) is none
}
