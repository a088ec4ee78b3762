// What's true of every revision in a batch's history. Batch claims these, and they never run.
import ./features { Feature, Settings }
import ./groups { FeatureId }
import ./history { Change, Revision }
import ./masses

// True if the changes are for the feature that came after the earlier revisions, and then for ones
// that those had put somewhere else, in their order of arrival.
pub spec fn is_exact(changes: [Change], earlier: [Revision]) -> Bool {
  changes.size > 0
    and changes[0].id == earlier.size
    and (every change in changes { change.placement().apex <= earlier.size })
    and every j in 1..changes.size {
      changes[j].id < earlier.size
        and history.replayed(earlier, changes[j].id) != changes[j].placement()
        and every i in 1..j { changes[i].id < changes[j].id }
    }
}

// True if the revisions place each feature that had arrived by then, and no other, in a group that
// it fits, as any adduct that it states, and with any parent that it needs.
pub spec fn keeps_the_rules(revisions: [Revision], all: [Feature], settings: Settings) -> Bool {
  every id: FeatureId {
    if history.replayed(revisions, id) is some(own) {
      id < revisions.size <= all.size
        and own.apex < revisions.size
        and own.reading.is_true_of(all[id])
        and own.reading.is_as_stated(all[id])
        and own.reading.step <= settings.isotopes
        and groups.is_near(all[id], all[own.apex], settings)
        and history.replayed(revisions, own.apex) is some(leader)
        and leader.apex == own.apex
        and masses.are_within(own.reading.mass, leader.reading.mass, settings.ppm)
        and (not own.reading.needs_parent(all[id]) or any other in 0..revisions.size {
          history.replayed(revisions, other) is some(parent)
            and parent.apex == own.apex
            and groups.is_parent(
              all[other],
              parent.reading,
              all[id],
              own.reading,
              leader.reading.mass,
            )
        })
    } else {
      id >= revisions.size
    }
  }
}
