// Keeps the groups in order of mass, for queries about a range.
must only panic explicitly

import sorted { SortedMap }
import ./groups { FeatureId, Move, Placement }

// The keys are each group's mass and apex.
pub type MassIndex = SortedMap<(Int, FeatureId), ()>

pub spec fn indexes(by_mass: MassIndex, placements: [Placement]) -> Bool {
  every key: (Int, FeatureId) { by_mass.has(key) == is_group(key, placements) }
}

pub spec fn is_group(key: (Int, FeatureId), placements: [Placement]) -> Bool {
  placements.get(key.1) is some(own) and own.apex == key.1 and own.reading.mass == key.0
}

// Takes out the keys that the moved features had, and puts in those of the changed ones that are
// apexes.
pub fn reindex(
  edit by_mass: MassIndex,
  moves: [Move],
  changed: [FeatureId],
  placements: [Placement],
) {
  proved require by_mass.is_valid() and every id in changed { id < placements.size }
  claim by_mass.is_valid()
  claim every key: (Int, FeatureId) {
    by_mass.has(key)
      == ((changed.has(key.1) and is_group(key, placements))
        or ((old by_mass).has(key)
          and not moves.any(move => (move.from.reading.mass, move.id) == key)))
  }

  for at, move in moves {
    invariant by_mass.is_valid()
    invariant every key: (Int, FeatureId) {
      by_mass.has(key)
        == ((old by_mass).has(key)
          and not moves[..at].any(done => (done.from.reading.mass, done.id) == key))
    }

    _ = by_mass.remove((move.from.reading.mass, move.id))
  }

  spec kept = by_mass
  for at, id in changed {
    invariant by_mass.is_valid()
    invariant every key: (Int, FeatureId) {
      by_mass.has(key)
        == (kept.has(key) or (changed[..at].has(key.1) and is_group(key, placements)))
    }

    Placement { apex, reading } = placements[id]
    if apex == id { _ = by_mass.put((reading.mass, apex), ()) }
  }
}

pub spec fn apexes_of(placements: [Placement]) -> [Int] {
  claim every id in result { 0 <= id < placements.size and placements[id].apex == id }
  claim every id in 0..placements.size {
    if placements[id].apex == id { result.has(id) }
  }

  range_list(0, placements.size).filter(id => placements[id].apex == id)
}

pub proof fn has_an_entry_for_each_group(by_mass: MassIndex, placements: [Placement]) {
  require by_mass.is_valid(), indexes(by_mass, placements)
  claim by_mass.size == apexes_of(placements).size

  apexes = apexes_of(placements)
  entries = by_mass.entries()
  pigeonhole(entries, entry => Int(entry.key.1), apexes)
  listed = entries.map(entry => Int(entry.key.1))
  prove every id in apexes { by_mass.has((placements[id].reading.mass, id)) }
  pigeonhole(apexes, id => id, listed)
}
