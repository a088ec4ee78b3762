// One sample batch: its features, their groups and every revision so far. Only an arrival changes
// it, and `queries` and `pieces` read it. Nothing here waits.
import sorted { SortedMap }
import ./features { Feature, Settings }
import ./grouper { Grouper }
import ./groups { FeatureId }
import ./history { Change, History }
import ./mass_index
import ./refusal { Refusal }
import ./revision_rules

pub type Batch {
  // lets a client that reconnects tell whether its revision numbers still apply
  pub readonly id: Text,
  pub readonly grouper: Grouper,
  pub readonly history: History = History(),
  pub readonly ids: Map<Text, FeatureId> = Map(),
  pub readonly by_mass: mass_index.MassIndex = SortedMap.new(),
  capacity: Size = 0,  // how many features the lists have room for
}
  // **Names.** Each feature is found by its name, and no other name finds anything.
  claim every id, feature in @grouper.groups.features { @ids.get(feature.name) == id }
  claim every name, id in @ids {
    id < @grouper.groups.features.size and @grouper.groups.features[id].name == name
  }

  // **Statements.** No feature states a step above `--isotopes`, so a repeat is never refused for
  // it.
  claim every feature in @grouper.groups.features {
    not feature.states_step_above(@grouper.groups.settings.isotopes)
  }

  // **Masses.** The index has each group under the mass that it has now, and nothing else.
  claim @by_mass.is_valid() and mass_index.indexes(@by_mass, @grouper.groups.placements)

  // **The history is complete.** Replaying it gives the groups that the server holds.
  claim @history.revisions.size == @grouper.groups.features.size
  claim every id: FeatureId {
    history.replayed(@history.revisions, id) == @grouper.groups.placements.get(id)
  }

  // **At every revision.** Wherever a client stops replaying, its groups keep the rules.
  claim every count in 0..=@history.revisions.size {
    revision_rules.keeps_the_rules(
      @history.revisions[..count],
      @grouper.groups.features,
      @grouper.groups.settings,
    )
  }

  // **Just what changed.** A revision has the new feature, and then only those that it moved.
  claim every at, revision in @history.revisions {
    revision_rules.is_exact(revision.changes, @history.revisions[..at])
  }

  // **The past stays.** Nothing changes a revision that has been made, or a feature that arrived.
  claim every method {
    (old @history.revisions).is_prefix_of(@history.revisions)
      and (old @grouper.groups.features).is_prefix_of(@grouper.groups.features)
      and @grouper.groups.settings == old @grouper.groups.settings
      and @id == old @id
  }

// Whether a new feature can be taken now, or else why not.
pub type Intake = open | full | stopping

pub fn Batch.new(id: Str, settings: Settings) -> Batch {
  claim result.history.latest() == 0 and result.grouper.groups.settings == settings

  Batch { id, grouper: Grouper(settings) }
}

// Grows the lists if the next feature wouldn't fit. They'd double if they were left to themselves,
// which can take a sixth of a small memory limit at once.
pub fn Batch.grow_lists(edit self) {
  claim never panics
  claim @grouper.groups.placements == old @grouper.groups.placements
  claim @grouper.groups.features == old @grouper.groups.features
  claim @history.revisions == old @history.revisions

  count = @grouper.groups.features.size
  if count < @capacity { return }
  more = count / 16 + 1
  @capacity = count + more
  @ids.reserve(more)
  @grouper.reserve(more)
  @history.reserve(more)
}

// Adds a feature, and returns the number of the revision that did so. If a station sends the same
// feature again, as after losing its connection, it gets the same number and nothing changes.
pub fn Batch.accept(edit self, feature: Feature, intake: Intake) -> Size fails Refusal {
  claim if fails { identical(self, old self) }

  // **A step above `--isotopes` is refused,** before anything else is looked at.
  spec is_too_heavy =
    feature.stated is some(statement) and statement.step > old @grouper.groups.settings.isotopes
  claim (fails :bad_adduct) == is_too_heavy

  // **Nothing is lost.** Any other new name is accepted if intake is open, and makes exactly one
  // revision.
  spec is_new = every other in old @grouper.groups.features { other.name != feature.name }
  claim if is_new {
    succeeds == (intake is :open and not is_too_heavy)
  } else {
    identical(self, old self)
  }

  claim if is_new and succeeds {
    @grouper.groups.features == old @grouper.groups.features + [feature]
      and @history.latest() == old @history.latest() + 1
      and result == @history.latest()
  }

  // **A repeat is safe.** The reply is always the revision in which this very feature arrived.
  claim if not is_new { succeeds == (old @grouper.groups.features).has(feature) }
  claim if succeeds {
    1 <= result <= @history.latest()
      and @grouper.groups.features[@history.revisions[result - 1].changes[0].id] == feature
  }

  claim if fails and not is_too_heavy {
    if not is_new {
      fails :name_taken
    } else if intake is :stopping {
      fails :stopping
    } else {
      fails :full
    }
  }

  if feature.states_step_above(@grouper.groups.settings.isotopes) { fail Refusal.bad_adduct }
  if @ids.get(feature.name) is some(known) {
    if @grouper.groups.features[known] != feature { fail Refusal.name_taken }
    return known + 1  // Each feature makes one revision.
  }

  match intake {
    :open => {}
    :full => fail Refusal.full
    :stopping => fail Refusal.stopping
  }

  id = @grouper.groups.features.size
  @ids[feature.name] = id
  moves = @grouper.add(feature)
  placements = @grouper.groups.placements
  changed = [id] + moves.map(move => move.id)
  mass_index.reindex(edit @by_mass, moves, changed, placements)
  @history.record(changed.map(each_id => Change(each_id, placements[each_id])))
  prove @history.revisions[..id] == old @history.revisions
  prove every other: FeatureId {
    history.replayed(@history.revisions, other) == placements.get(other)
  }

  prove revision_rules.keeps_the_rules(
    @history.revisions, @grouper.groups.features, @grouper.groups.settings,
  )
  @history.latest()
}
