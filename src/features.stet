// A detected feature, and the ways in which it can be read as an adduct and a step.
must not panic

import ./adducts { Adduct, Charge }
import ./masses { Mass, Mz, Ppm, Step }

const name_characters =
  ascii_set_where(c => c is 'a'..='z' | 'A'..='Z' | '0'..='9' | '.' | ':' | '_' | '-')

// A station names each feature, so that one that's sent again isn't counted twice.
pub type Name = Text where 1 <= it.size <= 64 and it.bytes.all(byte => name_characters.has(byte))
pub type Millis = Int where 0 <= it <= 1_000_000_000
pub type Intensity = Int where it >= 0

pub data Feature {
  name: Name,
  mz: Mz,
  charge: Charge,
  time: Millis,
  intensity: Intensity,
  stated: Statement? = none,
} where if stated is some(statement) { statement.fits(mz, charge) } else { true }

// What a station says that a feature is.
pub data Statement { adduct: Adduct, step: Step }

// True if the adduct has this charge, and leaves a mass for the molecule at the stated step.
pub fn Statement.fits(self, mz: Mz, charge: Charge) -> Bool {
  masses.neutral_mass(mz, charge, @adduct) is some(mass)
    and masses.without_carbon_13(mass, @step) is not none
}

// The options that decide a batch's groups.
pub data Settings {
  ppm: Ppm,            // how far a member's mass may be from its apex's
  window: Millis,      // how far its retention time may be from its apex's, either way
  isotopes: Step = 0,  // the highest step that it may have
}

// An adduct and a step that a feature might be, and the neutral mass that follows.
pub data Reading { adduct: Adduct, step: Step, mass: Mass }

pub spec fn Reading.is_true_of(self, feature: Feature) -> Bool {
  @adduct.charge == feature.charge
    and @mass == feature.mz * feature.charge - @adduct.shift - Int(@step) * 1_003_355
}

// True if the reading has any row and step that the feature states.
pub spec fn Reading.is_as_stated(self, feature: Feature) -> Bool {
  statement = feature.stated else return true
  @adduct == statement.adduct and @step == statement.step
}

// A heavy peak needs a parent, unless its station has stated what it is.
pub spec fn Reading.needs_parent(self, feature: Feature) -> Bool {
  @step > 0 and feature.stated is none
}

// ## What a statement allows
//
// A feature that states its adduct is only read as that row at that step. Every reading comes from
// `read_as`, which sees to both.

fn Feature.allows_row(self, adduct: Adduct) -> Bool { (@stated?.adduct else adduct) == adduct }
fn Feature.allows_step(self, step: Step) -> Bool { (@stated?.step else step) == step }

// This is also the only step at which the feature needs no parent.
pub fn Feature.lowest_step(self) -> Step { @stated?.step else 0 }

pub fn Feature.states_step_above(self, most: Step) -> Bool { @lowest_step() > most }

// ## Readings

// What the molecule would weigh with any carbon-13 still in it.
fn Feature.mass_as(self, adduct: Adduct) -> Mass? {
  if @allows_row(adduct) { masses.neutral_mass(@mz, @charge, adduct) } else { none }
}

// That mass for each row that the feature may be. It's the same at every step, so an index can keep
// the feature under it.
pub fn Feature.masses_with_carbon_13(self) -> List<Mass> {
  Adduct.all.filter_map(adduct => @mass_as(adduct))
}

pub fn Feature.read_as(self, adduct: Adduct, step: Step) -> Reading? {
  claim if result is some(reading) {
    reading.adduct == adduct
      and reading.step == step
      and reading.is_true_of(self)
      and reading.is_as_stated(self)
  }

  if not @allows_step(step) { return none }
  Reading { adduct, step, mass: try masses.without_carbon_13(try @mass_as(adduct), step) }
}

// All of the feature's readings at a step, in the order of the adduct table.
pub fn Feature.readings(self, step: Step) -> List<Reading> {
  claim if step == @lowest_step() { not result.is_empty() }
  claim every reading in result {
    reading.step == step and reading.is_true_of(self) and reading.is_as_stated(self)
  }

  if not @allows_step(step) { return [] }  // This saves trying each row.
  Adduct.all.filter_map(adduct => @read_as(adduct, step))
}

// With nothing else to go by, a feature is taken to be protonated, unless it states its adduct.
pub fn Feature.plain_reading(self) -> Reading {
  claim result.is_true_of(self) and result.is_as_stated(self) and not result.needs_parent(self)

  protonated: Adduct = match @charge {
    1 => :proton
    2 => :two_protons
    3 => :three_protons
    else => :four_protons
  }

  @read_as(@stated?.adduct else protonated, @lowest_step())
    else panic("every m/z is above a proton's, and fits any stated adduct")
}

// Returns the feature's first reading at a step that agrees with `mass`, of the adducts that it may
// be.
pub fn Feature.explain(
  self,
  mass: Mass,
  tolerance: Ppm,
  step: Step,
  may_be: fn(Adduct) -> Bool,
) -> Reading? {
  claim if result is some(reading) {
    reading.step == step
      and reading.is_true_of(self)
      and reading.is_as_stated(self)
      and masses.are_within(reading.mass, mass, tolerance)
      and may_be(reading.adduct)
  }

  claim if result is none {
    every adduct: Adduct {
      if @read_as(adduct, step) is some(other) and may_be(adduct) {
        not masses.are_within(other.mass, mass, tolerance)
      }
    }
  }

  if not @allows_step(step) { return none }  // This saves trying each row.
  for adduct in Adduct.all {
    reading = @read_as(adduct, step) else continue
    if masses.agree(reading.mass, mass, tolerance) and may_be(adduct) { return reading }
  }

  none
}

// ## Comparing features

pub fn Feature.elutes_with(self, apex: Feature, window: Millis) -> Bool {
  claim result == (apex.time - window <= @time <= apex.time + window)

  (@time - apex.time).abs() <= window
}

// A larger molecule has more carbon, so from 500 Da a heavy peak may be as intense as its parent.
pub fn is_weak_enough(heavy: Intensity, parent: Intensity, group_mass: Mass) -> Bool {
  claim result == (heavy * 500 * 1_000_000 <= parent * group_mass)

  i128(heavy) * 500_000_000 <= i128(parent) * i128(group_mass)
}

// The more intense feature is the stronger. Names settle a tie, since the order of arrival mustn't.
pub fn Feature.is_stronger_than(self, other: Feature) -> Bool {
  if @intensity != other.intensity { @intensity > other.intensity } else { @name < other.name }
}
