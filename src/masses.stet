// Neutral masses, and when two of them agree. Everything is in whole micro-daltons, so it's exact.
must not panic

import ./adducts { Adduct, Charge }

const million = 1_000_000
const max_mz = million * million  // A million daltons, which no instrument reaches.
pub const max_mass = 4 * max_mz

// An ion that's no heavier than its protons has no molecule in it.
pub type Mz = Int where 1_007_276 < it <= max_mz
pub type Mass = Int where 0 < it <= max_mass
pub type Ppm = Int where 0 <= it <= 1000

// How many carbon-13 atoms an ion holds.
pub type Step = u8 where it <= 5
pub const step_mass = 1_003_355  // what a carbon-13 atom weighs beyond a carbon-12 one

// Returns the mass of the molecule that would be seen at `mz` as this adduct. It's none if the
// adduct has another charge, or would leave no mass for the molecule.
pub fn neutral_mass(mz: Mz, charge: Charge, adduct: Adduct) -> Mass? {
  claim (result is not none) == (adduct.charge == charge and mz * charge > adduct.shift)
  claim if result is some(mass) { mass + adduct.shift == mz * charge }

  if adduct.charge != charge { return none }
  Mass.of(mz * charge - adduct.shift)
}

// Returns what a molecule would weigh with carbon-12 in place of its carbon-13, if that's above 0.
pub fn without_carbon_13(mass: Mass, step: Step) -> Mass? {
  claim (result is not none) == (mass > Int(step) * 1_003_355)
  claim if result is some(lighter) { lighter + Int(step) * 1_003_355 == mass }

  Mass.of(mass - Int(step) * step_mass)
}

// The spec's rule, word for word.
pub spec fn are_within(a: Int, b: Int, tolerance: Int) -> Bool {
  (max(a, b) - min(a, b)) * 1_000_000 <= tolerance * max(a, b)
}

pub fn agree(a: Mass, b: Mass, tolerance: Ppm) -> Bool {
  claim result == are_within(a, b, tolerance)

  (a - b).abs() * million <= tolerance * max(a, b)
}

// Returns the lowest and the highest mass that agree with `mass`, for searching an index.
pub fn agreeing_range(mass: Mass, tolerance: Ppm) -> (Int, Int) {
  // A search of this range misses nothing.
  claim every other: Mass {
    (result.0 <= other <= result.1) == are_within(mass, other, tolerance)
  }

  (mass - mass * tolerance / million, mass * million / (million - tolerance))
}
