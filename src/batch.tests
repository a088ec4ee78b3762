import ./groups { Placement }
import ./model
import ./queries

pub const settings = Settings { ppm: 5, window: 5000 }

pub const sodiated = Feature {
  name: "na",
  mz: 203_052_609,
  charge: 1,
  time: 60_000,
  intensity: 900,
}

pub const protonated = Feature {
  name: "h",
  mz: 181_070_664,
  charge: 1,
  time: 61_000,
  intensity: 100,
}

pub fn batch_of(arrivals: [Feature]) -> Batch {
  var batch = Batch("test", settings)
  for feature in arrivals { _ = batch.accept(feature, :open) }
  batch
}

test "each new feature makes the next revision, and one that's sent again makes none" {
  var batch = Batch("test", settings)
  expect batch.accept(sodiated, :open) == 1
  expect batch.accept(protonated, :open) == 2
  expect batch.accept(sodiated, :open) == 1
  expect batch.accept(Feature { ..sodiated, intensity: 901 }, :open) fails :name_taken
  expect batch.history.latest() == 2
}

test "a feature that's sent again gets its own revision, however long ago that was" (seed: u64) {
  arrivals = model.crowded_features(seed, 60)
  var batch = batch_of(arrivals)
  for at, feature in arrivals { expect batch.accept(feature, Intake.all[at % 3]) == at + 1 }
  expect batch.history.latest() == 60
}

test "a name is taken by a feature that differs in any field" {
  var batch = batch_of([sodiated])
  other = each(
    Feature { ..sodiated, mz: sodiated.mz + 1 },
    Feature { ..sodiated, charge: 2 },
    Feature { ..sodiated, time: sodiated.time + 1 },
    Feature { ..sodiated, intensity: sodiated.intensity - 1 },
    Feature { ..sodiated, stated: features.Statement { adduct: :proton, step: 0 } },
  )
  expect batch.accept(other, each(Intake.all)) fails :name_taken
}

test "a step above --isotopes is refused first, even if the batch is full or stopping" {
  var batch = batch_of([sodiated])
  stated = features.Statement { adduct: :sodium, step: 1 }
  heavy = Feature { ..sodiated, name: each("na", "new"), stated }
  expect batch.accept(heavy, each(Intake.all)) fails :bad_adduct
  expect batch.history.latest() == 1
}

test "a full batch refuses only new features" {
  var batch = batch_of([sodiated])
  expect batch.accept(protonated, :full) fails :full
  expect batch.accept(sodiated, :full) == 1
  expect queries.group_of(batch, "h", 1000) fails :unknown_feature
}

test "a batch that's stopping refuses only new features" {
  var batch = batch_of([sodiated])
  expect batch.accept(protonated, :stopping) fails :stopping
  expect batch.accept(sodiated, :stopping) == 1
  expect queries.group_of(batch, "h", 1000) fails :unknown_feature
  expect batch.history.latest() == 1
}

test "replaying the revisions gives the placements as they were at each" (seed: u64) {
  var batch = Batch("test", settings), replica = Map<FeatureId, Placement>()
  for feature in model.crowded_features(seed, 30) {
    number = batch.accept(feature, :open)
    for change in batch.history.revisions[number - 1].changes {
      replica[change.id] = change.placement()
    }

    expect replica.values() == batch.grouper.groups.placements
  }
}
