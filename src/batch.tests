import ./model { Assignment }

const settings = Settings { ppm: 5, window: 5000 }
const sodiated = Feature { name: "na", mz: 203_052_609, charge: 1, time: 60_000, intensity: 900 }
const protonated = Feature { name: "h", mz: 181_070_664, charge: 1, time: 61_000, intensity: 100 }

fn batch_of(arrivals: [Feature]) -> Batch {
  var batch = Batch("test", settings)
  for feature in arrivals { _ = batch.accept(feature, :open) }
  batch
}

fn Batch.ions_with(self, name: Str) -> List<Ion> {
  @describe_members(@group_of(name, 1000)) else panic("not listed")
}

fn Ion.assignment(self) -> Assignment {
  Assignment { adduct: @reading.adduct, step: @reading.step, mass: @reading.mass, apex: @apex }
}

test "each new feature makes the next revision, and one that's sent again makes none" {
  var batch = Batch("test", settings)
  expect batch.accept(sodiated, :open) == 1
  expect batch.accept(protonated, :open) == 2
  expect batch.accept(sodiated, :open) == 1
  expect batch.accept(Feature { ..sodiated, intensity: 901 }, :open) fails :name_taken
  expect batch.history.latest() == 2
}

test "a feature that's sent again gets its own revision, however long ago that was" (seed: u64) {
  arrivals = model.crowded_features(seed, 60)
  var batch = batch_of(arrivals)
  for at, feature in arrivals { expect batch.accept(feature, Intake.all[at % 3]) == at + 1 }
  expect batch.history.latest() == 60
}

test "a name is taken by a feature that differs in any field" {
  var batch = batch_of([sodiated])
  other = each(
    Feature { ..sodiated, mz: sodiated.mz + 1 },
    Feature { ..sodiated, charge: 2 },
    Feature { ..sodiated, time: sodiated.time + 1 },
    Feature { ..sodiated, intensity: sodiated.intensity - 1 },
    Feature { ..sodiated, stated: features.Statement { adduct: :proton, step: 0 } },
  )
  expect batch.accept(other, each(Intake.all)) fails :name_taken
}

test "a step above --isotopes is refused first, even if the batch is full or stopping" {
  var batch = batch_of([sodiated])
  stated = features.Statement { adduct: :sodium, step: 1 }
  heavy = Feature { ..sodiated, name: each("na", "new"), stated }
  expect batch.accept(heavy, each(Intake.all)) fails :bad_adduct
  expect batch.history.latest() == 1
}

test "a full batch refuses only new features" {
  var batch = batch_of([sodiated])
  expect batch.accept(protonated, :full) fails :full
  expect batch.accept(sodiated, :full) == 1
  expect batch.group_of("h", 1000) fails :unknown_feature
}

test "a batch that's stopping refuses only new features" {
  var batch = batch_of([sodiated])
  expect batch.accept(protonated, :stopping) fails :stopping
  expect batch.accept(sodiated, :stopping) == 1
  expect batch.group_of("h", 1000) fails :unknown_feature
  expect batch.history.latest() == 1
}

test "a group is found by any of its members, and lists its apex first" {
  batch = batch_of([protonated, sodiated])
  group = batch.ions_with(each("h", "na"))
  expect group.map(ion => "{ion.feature.name} {ion.reading.adduct.label} {ion.apex}")
    == ["na [M+Na]+ na", "h [M+H]+ na"]
}

test "a group is listed whole if there's room, and otherwise refused" {
  batch = batch_of([protonated, sodiated])
  expect batch.group_of("h", 2).size == 2
  expect batch.group_of("h", 1) fails :too_large
}

test "each group is the model's, with its apex and then the rest as they arrived" (seed: u64) {
  arrivals = model.crowded_features(seed, 40)
  batch = batch_of(arrivals)
  assigned = model.assign(arrivals, settings)
  for name, own in assigned {
    followers = arrivals
      .map(feature => Text(feature.name))
      .filter(other => other != own.apex and assigned[other].apex == own.apex)
    group = batch.ions_with(name)
    expect group.map(ion => Text(ion.feature.name)) == [own.apex] + followers
    expect group.all(ion => ion.assignment() == assigned[ion.feature.name])
  }
}

test "a revision has the new feature, and then those that it moved as they arrived" (seed: u64) {
  arrivals = model.crowded_features(seed, 25)
  var before = Map<Text, Assignment>()
  updates = batch_of(arrivals).updates(1, 25, 1000)
  expect updates.size == 25
  for at, update in updates {
    after = model.assign(arrivals[..at + 1], settings)
    moved = arrivals[..at].filter(feature => before[feature.name] != after[feature.name])
    expect update.ions.map(ion => copy ion.feature) == [arrivals[at]] + moved
    expect update.ions.all(ion => ion.assignment() == after[ion.feature.name])
    before = after
  }
}

test "replaying the revisions gives the placements as they were at each" (seed: u64) {
  var batch = Batch("test", settings), replica = Map<FeatureId, Placement>()
  for feature in model.crowded_features(seed, 30) {
    number = batch.accept(feature, :open)
    for change in batch.history.revisions[number - 1].changes {
      replica[change.id] = change.placement()
    }

    expect replica.values() == batch.grouper.groups.placements
  }
}

test "a page of history says where the next one begins, until the last" {
  batch = batch_of([sodiated, protonated])
  expect batch.span(1, 9, 2).next == 2
  expect batch.span(2, 9, 2).next is none
  expect batch.span(1, 1, 2).next is none
}

test "a page of history counts its revisions and their ions" {
  batch = batch_of([sodiated, protonated])
  expect batch.span(1, 9, 3) == Span { first: 1, count: 2, ion_count: 3, next: none }
  expect batch.span(2, 9, 1) == Span { first: 2, count: 1, ion_count: 2, next: none }
  expect batch.span(3, 9, 3) == Span { first: 3, count: 0, ion_count: 0, next: none }
  expect batch.span(4, 9, 3) fails :future_revision
}

test "the pages of a mass range have each of the model's groups once" (seed: u64) {
  arrivals = model.crowded_features(seed, 40)
  batch = batch_of(arrivals)
  var listed = List<Summary>(), next: Int? = 0
  while next is some(low) {
    page = batch.groups_between(low, masses.max_mass, 2, 1000)
    listed.extend(batch.describe_groups(page.items) else panic("not listed"))
    next = page.next
  }

  assigned = model.assign(arrivals, settings)
  expected = assigned
    .filter((name, assignment) => assignment.apex == name)
    .map((name, own) => (own.mass, name, assigned.count((_, other) => other.apex == name)))
  expect listed.map(group => group.mass).is_sorted()
  expect listed.map(group => (Int(group.mass), Text(group.apex), Int(group.member_count))).sorted()
    == expected.sorted()
}

test "groups of equal mass stay on one page, in the order that their apexes arrived" {
  batch = batch_of([
    Feature { ..protonated, name: "c", time: 900_000, intensity: 2 },
    Feature { ..protonated, name: "heavier", mz: protonated.mz + 1 },
    Feature { ..protonated, name: "a", time: 300_000, intensity: 3 },
    Feature { ..protonated, name: "b", time: 600_000, intensity: 1 },
  ])
  page = batch.groups_between(0, masses.max_mass, 1, 3)
  expect (batch.describe_groups(page.items) else panic("not listed")).map(
    group => "{group.apex} {group.time}"
  ) == ["c 900000", "a 300000", "b 600000"]
  expect page.next == 180_063_389
  expect batch.groups_between(0, masses.max_mass, 1, 2) fails :too_large
}

test "what was listed is described as it was, however it has been regrouped since" (seed: u64) {
  arrivals = model.crowded_features(seed, 40)
  var batch = batch_of(arrivals[..20])
  members = batch.group_of(arrivals[0].name, 1000)
  entries = batch.groups_between(0, masses.max_mass, 1000, 1000).items
  before = (batch.describe_members(members), batch.describe_groups(entries))
  expect before is (some(_), some(_))
  for feature in arrivals[20..] { _ = batch.accept(feature, :open) }
  expect (batch.describe_members(members), batch.describe_groups(entries)) == before
}
