// How the grouper avoids looking at every feature. Nothing here is a rule: each function leaves out
// only what couldn't change the groups. The model in model.tests takes none of these shortcuts.
import ./drafts { Merit }
import ./features { Feature, Settings }
import ./groups { FeatureId, Groups, Move }
import ./ion_index { IonIndex }
import ./masses { Mass, Step }

// Finds the few features that are worth looking at.
pub type Finder {
  all: IonIndex,
  // The apexes as of the last arrival. Any that this one makes are queued as they're moved.
  apexes: IonIndex,
  highest_stated_step: Step = 0,  // Above this step, every feature needs a parent.
}

pub spec fn Finder.has_only_ids_below(self, count: Int) -> Bool {
  @all.has_only_ids_below(count) and @apexes.has_only_ids_below(count)
}

pub fn Finder.new(settings: Settings) -> Finder {
  Finder { all: IonIndex(settings), apexes: IonIndex(settings) }
}

// Call this before an arrival is grouped, and `update_apexes` afterward.
pub fn Finder.add(edit self, id: FeatureId, feature: Feature) {
  @all.add(id, feature)
  @highest_stated_step = max(@highest_stated_step, feature.lowest_step())
}

pub fn Finder.update_apexes(edit self, groups: Groups, new_id: FeatureId, moves: [Move]) {
  proved require new_id < groups.features.size
    and every move in moves { move.id < groups.features.size }
  proved require @has_only_ids_below(groups.features.size)
  claim @has_only_ids_below(groups.features.size)

  if groups.is_apex(new_id) { @apexes.add(new_id, groups.features[new_id]) }
  for move in moves {
    if groups.is_apex(move.id) {
      @apexes.add(move.id, groups.features[move.id])
    } else if move.from.apex == move.id {
      @apexes.remove(move.id, groups.features[move.id])
    }
  }
}

// Returns the free features that might join an apex whose group has this mass. They may repeat.
pub fn Finder.candidates(
  self,
  groups: Groups,
  apex: FeatureId,
  mass: Mass,
  is_free: fn(FeatureId) -> Bool,
) -> List<FeatureId> {
  proved require apex < groups.features.size and @has_only_ids_below(groups.features.size)
  claim every id in result { id < groups.features.size }

  var found = List<FeatureId>(), is_step_below_empty = false
  for step in 0..=groups.settings.isotopes {
    // An empty step has no parents, so the next can only have features that state it.
    if is_step_below_empty and step > @highest_stated_step { break }
    free = @all.near(groups.features[apex].time, mass, step).filter(id => {
      (not is_step_below_empty or groups.features[id].lowest_step() == step) and is_free(id)
    })

    is_step_below_empty = free.is_empty()

    // At a wide tolerance each step finds the same features again, which mustn't fill the memory.
    if found.size > groups.features.size {
      found.sort()
      found.dedup()
    }

    found.append(free)
  }

  found
}

// False if no draft of these candidates can beat the rival, so that none need be made. The apex is
// one of them, so they're enough for at most as many pairs.
pub fn could_beat(candidates: [FeatureId], rival: Merit, all: [Feature]) -> Bool {
  proved require every id in candidates { id < all.size }

  if candidates.size != rival.pair_count { return candidates.size > rival.pair_count }
  not rival.has_statement and candidates.any(id => all[id].stated is not none)
}

// Returns the apexes that could share a group with a feature, however either was read.
// Only the difference between their steps matters, since two masses that agree still do with the
// same weight added to both.
pub fn Finder.apexes_near(self, groups: Groups, id: FeatureId) -> List<FeatureId> {
  proved require id < groups.features.size and @has_only_ids_below(groups.features.size)
  claim every other in result { other < groups.features.size }

  feature = groups.features[id]
  most = Int(groups.settings.isotopes)
  var found = List<FeatureId>()
  for mass in feature.masses_with_carbon_13() {
    invariant every apex in found { apex < groups.features.size }

    for steps in -most..=most {
      invariant every apex in found { apex < groups.features.size }

      found.append(@apexes.near(feature.time, mass, steps))
    }
  }

  if feature.stated is not none {
    found.retain(apex => not states_another_mass(groups, apex, feature))
  }

  found
}

// An apex that states its adduct has just one mass, and so has a feature that states its own. If
// those don't agree, the two can never share a group.
fn states_another_mass(groups: Groups, apex: FeatureId, stated: Feature) -> Bool {
  require apex < groups.features.size

  mass = groups.placements[apex].reading.mass
  groups.features[apex].stated is not none
    and stated.explain(mass, groups.settings.ppm, stated.lowest_step(), _ => true) is none
}
