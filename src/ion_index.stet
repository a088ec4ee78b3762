// Finds the features that elute near a time and could have a neutral mass.
import sorted { SortedSet }
import ./features { Feature, Millis, Tolerances }
import ./groups { FeatureId }
import ./masses { Mass }

// There's an entry for each reading of a feature, which is its time slot, that mass and its id.
pub type IonIndex {
  tolerances: Tolerances,
  entries: SortedSet<(Int, Int, FeatureId)> = SortedSet.new(),
}

pub fn IonIndex.new(tolerances: Tolerances) -> IonIndex { IonIndex { tolerances } }

pub fn IonIndex.add(edit self, id: FeatureId, feature: Feature) {
  slot = @slot(feature.time)
  for reading in feature.readings() { _ = @entries.add((slot, reading.mass, id)) }
}

pub fn IonIndex.remove(edit self, id: FeatureId, feature: Feature) {
  slot = @slot(feature.time)
  for reading in feature.readings() { _ = @entries.remove((slot, reading.mass, id)) }
}

// Returns every feature within a window of `time` that has a reading which agrees with `mass`. It
// may repeat one, or add some that elute a little further away.
pub fn IonIndex.near(self, time: Millis, mass: Mass) -> List<FeatureId> {
  (low, high) = masses.agreeing_range(mass, @tolerances.ppm)
  var found = List<FeatureId>()
  for slot in @slot(time - @tolerances.window)..=@slot(time + @tolerances.window) {
    for entry in @entries.iter().at_least((slot, low, 0)).less_than((slot, high + 1, 0)) {
      found.push(entry.2)
    }
  }

  found
}

// A slot is as long as a window on both sides of an apex, so a search looks in two at most.
fn IonIndex.slot(self, time: Int) -> Int { time.floor_div(2 * @tolerances.window + 1) }
