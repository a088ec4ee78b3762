// Glucose weighs 180.063388 Da.
test neutral_mass {
  181_070_664, 1, :proton      => 180_063_388
  203_052_609, 1, :sodium      => 180_063_388
  198_097_214, 1, :ammonium    => 180_063_388
  91_038_971, 2, :two_protons  => 180_063_389
  46_023_124, 4, :four_protons => 180_063_390
  181_070_664, 2, :proton      => none
  181_070_664, 1, :two_protons => none
  22_989_221, 1, :sodium       => none
  22_989_222, 1, :sodium       => 1
  max_mz, 4, :four_protons     => 3_999_995_970_894
}

test without_carbon_13 {
  181_066_743, 0 => 181_066_743
  181_066_743, 1 => 180_063_388
  185_080_163, 5 => 180_063_388
  2_006_710, 2   => none
  2_006_711, 2   => 1
}

// 5 ppm of the larger mass is exactly 1,000 micro-daltons, and of the smaller one slightly less.
test agree {
  200_000_000, 199_999_000, 5 => true
  199_999_000, 200_000_000, 5 => true
  200_000_000, 199_998_999, 5 => false
  199_999_999, 199_998_999, 5 => false
  7, 7, 0                     => true
  7, 8, 0                     => false
  1, max_mass, 1000           => false
}

expect agreeing_range(200_000_000, 5) == (199_999_000, 200_001_000)
expect agreeing_range(199_999_000, 5) == (199_998_001, 200_000_000)
