// Finds the features that elute near a time and could have a neutral mass.
import sorted { SortedMap }
import ./features { Feature, Millis, Settings }
import ./groups { FeatureId }
import ./masses { Mass }

// There's an entry for each row that a feature may be, which is its time slot, its mass with any
// carbon-13 and its id. Steps are found by shifting the search, so they take no memory.
pub type IonIndex {
  settings: Settings,
  entries: SortedMap<(Int, Int, FeatureId), ()> = SortedMap.new(),
}
  claim @entries.is_valid()

// A difference between two steps.
pub type Steps = Int where -5 <= it <= 5

pub spec fn IonIndex.has_only_ids_below(self, count: Int) -> Bool {
  every entry in @entries.entries() { entry.key.2 < count }
}

pub fn IonIndex.new(settings: Settings) -> IonIndex { IonIndex { settings } }

pub fn IonIndex.add(edit self, id: FeatureId, feature: Feature) {
  claim every count: Size {
    if (old self).has_only_ids_below(count) and id < count { @has_only_ids_below(count) }
  }

  slot = @slot(feature.time)
  for mass in feature.masses_with_carbon_13() { _ = @entries.put((slot, mass, id), ()) }
}

pub fn IonIndex.remove(edit self, id: FeatureId, feature: Feature) {
  claim every count: Size {
    if (old self).has_only_ids_below(count) { @has_only_ids_below(count) }
  }

  slot = @slot(feature.time)
  for mass in feature.masses_with_carbon_13() { _ = @entries.remove((slot, mass, id)) }
}

// Returns every feature within a window of `time` that has a reading which, less `steps` carbon-13
// atoms, agrees with `mass`. It may repeat one, or add some that elute a little further away.
pub fn IonIndex.near(self, time: Millis, mass: Mass, steps: Steps = 0) -> List<FeatureId> {
  claim every count: Size {
    if @has_only_ids_below(count) {
      every id in result { id < count }
    }
  }

  (lightest, heaviest) = masses.agreeing_range(mass, @settings.ppm)
  (low, high) = (lightest + steps * masses.step_mass, heaviest + steps * masses.step_mass)
  var found = List<FeatureId>()
  for slot in @slot(time - @settings.window)..=@slot(time + @settings.window) {
    invariant every count: Size {
      if @has_only_ids_below(count) {
        every id in found { id < count }
      }
    }

    for entry in @entries.iter().at_least((slot, low, 0)).less_than((slot, high + 1, 0)) {
      invariant every count: Size {
        if @has_only_ids_below(count) {
          (every id in found { id < count })
            and every left in _rest.entries() { left.key.2 < count }
        }
      }

      found.push(entry.key.2)
    }
  }

  found
}

// A slot is as long as a window on both sides of an apex, so a search looks in two at most.
fn IonIndex.slot(self, time: Int) -> Int { time.floor_div(2 * @settings.window + 1) }
