import ./model

const tolerances = Tolerances { ppm: 5, window: 5000 }
const sodiated = Feature { name: "na", mz: 203_052_609, charge: 1, time: 60_000, intensity: 900 }
const protonated = Feature { name: "h", mz: 181_070_664, charge: 1, time: 61_000, intensity: 100 }

fn batch_of(arrivals: [Feature]) -> Batch {
  var batch = Batch("test", tolerances)
  for feature in arrivals { _ = batch.accept(feature, true) }
  batch
}

test "each new feature makes the next revision, and one that's sent again makes none" {
  var batch = Batch("test", tolerances)
  expect batch.accept(sodiated, true) == 1
  expect batch.accept(protonated, true) == 2
  expect batch.accept(sodiated, true) == 1
  expect batch.accept(Feature { ..sodiated, intensity: 901 }, true) fails :name_taken
  expect batch.history.latest() == 2
}

test "a full batch refuses only new features" {
  var batch = batch_of([sodiated])
  expect batch.accept(protonated, false) fails :full
  expect batch.accept(sodiated, false) == 1
  expect batch.group_of("h") fails :unknown_feature
}

test "a group is found by any of its members, and lists its apex first" {
  batch = batch_of([protonated, sodiated])
  group = batch.group_of(each("h", "na"))
  expect group.map(ion => "{ion.feature.name} {ion.reading.adduct.label} {ion.apex}")
    == ["na [M+Na]+ na", "h [M+H]+ na"]
}

test "replaying the revisions gives the placements as they were at each" (seed: u64) {
  var batch = Batch("test", tolerances), replica = Map<FeatureId, Placement>()
  for feature in model.crowded_features(seed, 30) {
    number = batch.accept(feature, true)
    for change in batch.history.revisions[number - 1].changes {
      replica[change.id] = change.placement
    }

    expect replica.values() == batch.grouper.groups.placements
  }
}

test "a page of history says where the next one begins, until the last" {
  batch = batch_of([sodiated, protonated])
  expect batch.updates(1, 9, 2).next == 2
  expect batch.updates(2, 9, 2).next is none
  expect batch.updates(1, 1, 2).next is none
}

test "the pages of a mass range have each of the model's groups once" (seed: u64) {
  arrivals = model.crowded_features(seed, 40)
  batch = batch_of(arrivals)
  var listed = List<Summary>(), next: Int? = 0
  while next is some(low) {
    page = batch.groups_between(low, masses.max_mass, 2)
    listed.extend(page.items)
    next = page.next
  }

  assigned = model.assign(arrivals, tolerances)
  expected = assigned
    .filter((name, assignment) => assignment.apex == name)
    .map((name, own) => (own.mass, name, assigned.count((_, other) => other.apex == name)))
  expect listed.map(group => group.mass).is_sorted()
  expect listed.map(group => (Int(group.mass), Text(group.apex), Int(group.member_count))).sorted()
    == expected.sorted()
}
