import ./batch { batch_of, protonated, settings, sodiated }
import ./features { Feature }
import ./model { Assignment }
import ./pieces { Ion, RangeLine }

fn ions_with(batch: Batch, name: Str) -> List<Ion> {
  group = group_of(batch, name, 1000)
  pieces.group_lines(batch, group.apex, group.members) else panic("not listed")
}

fn Ion.assignment(self) -> Assignment {
  Assignment { adduct: @reading.adduct, step: @reading.step, mass: @reading.mass, apex: @apex }
}

// ## GROUP

test "a group is found by any of its members, and lists its apex first" {
  batch = batch_of([protonated, sodiated])
  group = ions_with(batch, each("h", "na"))
  expect group.map(ion => "{ion.feature.name} {ion.reading.adduct.label} {ion.apex}")
    == ["na [M+Na]+ na", "h [M+H]+ na"]
}

test "a group is listed whole if there's room, and otherwise refused" {
  batch = batch_of([protonated, sodiated])
  expect group_of(batch, "h", 2).members.size == 2
  expect group_of(batch, "h", 1) fails :too_large
}

test "each group is the model's, with its apex and then the rest as they arrived" (seed: u64) {
  arrivals = model.crowded_features(seed, 40)
  batch = batch_of(arrivals)
  assigned = model.assign(arrivals, settings)
  for name, own in assigned {
    followers = arrivals
      .map(feature => Text(feature.name))
      .filter(other => other != own.apex and assigned[other].apex == own.apex)
    group = ions_with(batch, name)
    expect group.map(ion => Text(ion.feature.name)) == [own.apex] + followers
    expect group.all(ion => ion.assignment() == assigned[ion.feature.name])
  }
}

// ## RANGE

test "the pages of a mass range have each of the model's groups once" (seed: u64) {
  arrivals = model.crowded_features(seed, 40)
  batch = batch_of(arrivals)
  var listed = List<RangeLine>(), next: Int? = 0
  while next is some(low) {
    page = range_page(batch, low, masses.max_mass, 2, 1000)
    listed.extend(pieces.range_lines(batch, page.items) else panic("not listed"))
    next = page.next
  }

  assigned = model.assign(arrivals, settings)
  expected = assigned
    .filter((name, assignment) => assignment.apex == name)
    .map((name, own) => (own.mass, name, assigned.count((_, other) => other.apex == name)))
  expect listed.map(group => group.mass).is_sorted()
  expect listed.map(group => (Int(group.mass), Text(group.apex), Int(group.member_count))).sorted()
    == expected.sorted()
}

test "groups of equal mass stay on one page, in the order that their apexes arrived" {
  batch = batch_of([
    Feature { ..protonated, name: "c", time: 900_000, intensity: 2 },
    Feature { ..protonated, name: "heavier", mz: protonated.mz + 1 },
    Feature { ..protonated, name: "a", time: 300_000, intensity: 3 },
    Feature { ..protonated, name: "b", time: 600_000, intensity: 1 },
  ])
  page = range_page(batch, 0, masses.max_mass, 1, 3)
  expect (pieces.range_lines(batch, page.items) else panic("not listed")).map(
    group => "{group.apex} {group.time}"
  ) == ["c 900000", "a 300000", "b 600000"]
  expect page.next == 180_063_389
  expect range_page(batch, 0, masses.max_mass, 1, 2) fails :too_large
}

test "what was listed is described as it was, however it has been regrouped since" (seed: u64) {
  arrivals = model.crowded_features(seed, 40)
  var batch = batch_of(arrivals[..20])
  GroupList { apex, members } = group_of(batch, arrivals[0].name, 1000)
  entries = range_page(batch, 0, masses.max_mass, 1000, 1000).items
  before = (pieces.group_lines(batch, apex, members), pieces.range_lines(batch, entries))
  expect before is (some(_), some(_))
  for feature in arrivals[20..] { _ = batch.accept(feature, :open) }
  expect (pieces.group_lines(batch, apex, members), pieces.range_lines(batch, entries)) == before
}

// ## HISTORY

test "a revision has the new feature, and then those that it moved as they arrived" (seed: u64) {
  arrivals = model.crowded_features(seed, 25)
  var before = Map<Text, Assignment>()
  revisions = pieces.revision_lines(batch_of(arrivals), 1, 25, 1000)
  expect revisions.size == 25
  for at, revision in revisions {
    after = model.assign(arrivals[..at + 1], settings)
    moved = arrivals[..at].filter(feature => before[feature.name] != after[feature.name])
    expect revision.ions.map(ion => copy ion.feature) == [arrivals[at]] + moved
    expect revision.ions.all(ion => ion.assignment() == after[ion.feature.name])
    before = after
  }
}

test "a page of history says where the next one begins, until the last" {
  batch = batch_of([sodiated, protonated])
  expect history_page(batch, 1, 9, 2).next == 2
  expect history_page(batch, 2, 9, 2).next is none
  expect history_page(batch, 1, 1, 2).next is none
}

test "a page of history counts its revisions and their ions" {
  batch = batch_of([sodiated, protonated])
  expect history_page(batch, 1, 9, 3)
    == HistoryPage { first: 1, count: 2, ion_count: 3, next: none }
  expect history_page(batch, 2, 9, 1)
    == HistoryPage { first: 2, count: 1, ion_count: 2, next: none }
  expect history_page(batch, 3, 9, 3)
    == HistoryPage { first: 3, count: 0, ion_count: 0, next: none }
  expect history_page(batch, 4, 9, 3) fails :future_revision
}
