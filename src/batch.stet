// One sample batch: its features, their groups and every revision so far. Nothing here waits.
import sorted { SortedMap }
import ./features { Feature, Millis, Name, Reading, Settings }
import ./grouper { Grouper }
import ./groups { FeatureId, Placement }
import ./history { Change, History, Revision, RevisionNumber }
import ./mass_index
import ./masses { Mass }
import ./refusal { Refusal }
import ./revision_rules

pub type Batch {
  id: Text,  // lets a client that reconnects tell whether its revision numbers still apply
  pub readonly grouper: Grouper,
  pub readonly history: History = History(),
  ids: Map<Text, FeatureId> = Map(),
  by_mass: mass_index.MassIndex = SortedMap.new(),
  capacity: Size = 0,  // how many features the lists have room for
}
  // **Names.** Each feature is found by its name, and no other name finds anything.
  claim every id, feature in @grouper.groups.features { @ids.get(feature.name) == id }
  claim every name, id in @ids {
    id < @grouper.groups.features.size and @grouper.groups.features[id].name == name
  }

  // **Statements.** No feature states a step above `--isotopes`, so a repeat is never refused for
  // it.
  claim every feature in @grouper.groups.features {
    not feature.states_step_above(@grouper.groups.settings.isotopes)
  }

  // **Masses.** The index has each group under the mass that it has now, and nothing else.
  claim @by_mass.is_valid() and mass_index.indexes(@by_mass, @grouper.groups.placements)

  // **The history is complete.** Replaying it gives the groups that the server holds.
  claim @history.revisions.size == @grouper.groups.features.size
  claim every id: FeatureId {
    history.replayed(@history.revisions, id) == @grouper.groups.placements.get(id)
  }

  // **At every revision.** Wherever a client stops replaying, its groups keep the rules.
  claim every count in 0..=@history.revisions.size {
    revision_rules.keeps_the_rules(
      @history.revisions[..count],
      @grouper.groups.features,
      @grouper.groups.settings,
    )
  }

  // **Just what changed.** A revision has the new feature, and then only those that it moved.
  claim every at, revision in @history.revisions {
    revision_rules.is_exact(revision.changes, @history.revisions[..at])
  }

  // **The past stays.** Nothing changes a revision that has been made, or a feature that arrived.
  claim every method {
    (old @history.revisions).is_prefix_of(@history.revisions)
      and (old @grouper.groups.features).is_prefix_of(@grouper.groups.features)
      and @grouper.groups.settings == old @grouper.groups.settings
      and @id == old @id
  }

// A feature and its place in a group, as clients see it.
pub data Ion { feature: Feature, reading: Reading, apex: Name }

// A group as it was when a range was asked for. It has no name, so that a long list of them is
// small.
pub data Entry { apex: FeatureId, mass: Mass, member_count: Size }

// An entry as clients see it.
pub data Summary { apex: Name, mass: Mass, time: Millis, member_count: Size }

// A revision as clients see it. The first ion is the feature that arrived. If the revision is too
// large for a piece, `ions` has only the first of them, and `Batch.ions_of` gives the rest.
pub data Update { number: Size, ion_count: Size, ions: List<Ion> }

// Part of a long answer. If there's more, `next` is where to begin the next query.
pub data Page<T> { items: List<T>, next: Int? }

// A page of the history: `count` revisions from `first`, which have `ion_count` ions between them.
pub data Span { first: RevisionNumber, count: Size, ion_count: Size, next: Int? }

pub data Status { id: Text, group_count: Size, settings: Settings }

// Whether a new feature can be taken now, or else why not.
pub type Intake = open | full | stopping

pub fn Batch.new(id: Str, settings: Settings) -> Batch {
  claim result.history.latest() == 0 and result.grouper.groups.settings == settings

  Batch { id, grouper: Grouper(settings) }
}

pub fn Batch.status(self) -> Status {
  claim result.group_count == mass_index.apexes_of(@grouper.groups.placements).size

  proof mass_index.has_an_entry_for_each_group(@by_mass, @grouper.groups.placements)
  Status { id: @id, group_count: @by_mass.size, settings: @grouper.groups.settings }
}

// Grows the lists if the next feature wouldn't fit. They'd double if they were left to themselves,
// which can take a sixth of a small memory limit at once.
pub fn Batch.make_room(edit self) {
  claim never panics
  claim @grouper.groups.placements == old @grouper.groups.placements
  claim @grouper.groups.features == old @grouper.groups.features
  claim @history.revisions == old @history.revisions

  count = @grouper.groups.features.size
  if count < @capacity { return }
  more = count / 16 + 1
  @capacity = count + more
  @ids.reserve(more)
  @grouper.reserve(more)
  @history.reserve(more)
}

// Adds a feature, and returns the number of the revision that did so. If a station sends the same
// feature again, as after losing its connection, it gets the same number and nothing changes.
pub fn Batch.accept(edit self, feature: Feature, intake: Intake) -> Size fails Refusal {
  claim if fails { identical(self, old self) }

  // **A step above `--isotopes` is refused,** before anything else is looked at.
  spec is_too_heavy =
    feature.stated is some(statement) and statement.step > old @grouper.groups.settings.isotopes
  claim (fails :bad_adduct) == is_too_heavy

  // **Nothing is lost.** Any other new name is accepted if intake is open, and makes exactly one
  // revision.
  spec is_new = every other in old @grouper.groups.features { other.name != feature.name }
  claim if is_new {
    succeeds == (intake is :open and not is_too_heavy)
  } else {
    identical(self, old self)
  }

  claim if is_new and succeeds {
    @grouper.groups.features == old @grouper.groups.features + [feature]
      and @history.latest() == old @history.latest() + 1
      and result == @history.latest()
  }

  // **A repeat is safe.** The reply is always the revision in which this very feature arrived.
  claim if not is_new { succeeds == (old @grouper.groups.features).has(feature) }
  claim if succeeds {
    1 <= result <= @history.latest()
      and @grouper.groups.features[@history.revisions[result - 1].changes[0].id] == feature
  }

  claim if fails and not is_too_heavy {
    if not is_new {
      fails :name_taken
    } else if intake is :stopping {
      fails :stopping
    } else {
      fails :full
    }
  }

  if feature.states_step_above(@grouper.groups.settings.isotopes) { fail Refusal.bad_adduct }
  if @ids.get(feature.name) is some(known) {
    if @grouper.groups.features[known] != feature { fail Refusal.name_taken }
    return known + 1  // Each feature makes one revision.
  }

  match intake {
    :open => {}
    :full => fail Refusal.full
    :stopping => fail Refusal.stopping
  }

  id = @grouper.groups.features.size
  @ids[feature.name] = id
  moves = @grouper.add(feature)
  placements = @grouper.groups.placements
  changed = [id] + moves.map(move => move.id)
  mass_index.reindex(edit @by_mass, moves, changed, placements)
  @history.record(changed.map(each_id => Change(each_id, placements[each_id])))
  prove @history.revisions[..id] == old @history.revisions
  prove every other: FeatureId {
    history.replayed(@history.revisions, other) == placements.get(other)
  }

  prove revision_rules.keeps_the_rules(
    @history.revisions, @grouper.groups.features, @grouper.groups.settings,
  )
  @history.latest()
}

// Returns the members of the group that the named feature is in. Its apex comes first, and then the
// others in the order that they arrived. `Batch.describe_members` makes ions of them.
pub fn Batch.group_of(self, name: Str, max_ions: Size) -> List<Change> fails Refusal {
  claim (fails :unknown_feature) == @grouper.groups.features.all(feature => feature.name != name)
  claim if succeeds { result.size <= max_ions }

  // **The whole group, and nothing else.**
  claim every id, feature in @grouper.groups.features {
    apex = @grouper.groups.placements[id].apex
    if feature.name == name {
      if 1 + groups.followers_of(@grouper.groups.placements, apex).size <= max_ions {
        succeeds and @lists_group(result, apex)
      } else {
        fails :too_large
      }
    }
  }

  id = @ids.get(name) else fail Refusal.unknown_feature
  apex = @placement(id).apex
  if @grouper.groups.member_count(apex) > max_ions { fail Refusal.too_large }
  @grouper.groups.members(apex).map(member => Change(member, @placement(member)))
}

// Features never change, so this shows the members as they were when they were listed.
pub fn Batch.describe_members(self, members: [Change]) -> List<Ion>? {
  spec count = @grouper.groups.features.size
  claim (result is not none)
    == every member in members { member.id < count and member.placement().apex < count }
  claim if result is some(ions) { @shows_all(ions, members) }

  if members.any(
    member => max(member.id, member.placement().apex) >= @grouper.groups.features.size
  ) {
    return none
  }

  @ions(members)
}

// Returns the groups whose masses are from `low` through `high`, lightest first. After
// `page_size`, the page ends as soon as the mass changes, so that the next one can begin at a
// mass. It's refused if that would take it past `max_groups`.
pub fn Batch.groups_between(
  self,
  low: Size,
  high: Size,
  page_size: Size,
  max_groups: Size,
) -> Page<Entry> fails Refusal {
  proved require 1 <= page_size <= max_groups

  // **Just the groups in the range,** as far as the page goes.
  claim if succeeds {
    every group in result.items {
      @is_current(group) and low <= group.mass < (result.next else high + 1)
    }
  }

  claim if succeeds {
    every id, placement in @grouper.groups.placements {
      if placement.apex == id and low <= placement.reading.mass < (result.next else high + 1) {
        result.items.any(group => group.apex == id)
      }
    }
  }

  // **Each once,** by mass and then by when its apex arrived.
  claim if succeeds {
    every j in 1..result.items.size { comes_before(result.items[j - 1], result.items[j]) }
  }

  // Only a full page ends early, so a reader that follows `next` gets to the end.
  claim if succeeds and result.next is some(next) {
    next <= high and result.items.size >= page_size
  }

  // It's refused only if groups of one mass run from the end of the page past `max_groups`.
  spec entries = @by_mass.iter().at_least((low, 0)).less_than((high + 1, 0)).entries()
  claim if succeeds {
    result.items.size <= max_groups
  } else {
    (fails :too_large)
      and entries.size > max_groups
      and entries[max_groups].key.0 == entries[page_size - 1].key.0
  }

  var items = List<Entry>()
  in_range = @by_mass.iter().at_least((low, 0)).less_than((high + 1, 0))
  proof in_range.is_ascending_when_valid()
  prove every j in 0..entries.size {
    every i in 0..j { entries[i].key < entries[j].key }
  }

  prove every entry in entries { @by_mass.has(entry.key) and low <= entry.key.0 <= high }
  prove every id, placement in @grouper.groups.placements {
    if placement.apex == id and low <= placement.reading.mass <= high {
      entries.any(entry => entry.key == (placement.reading.mass, id))
    }
  } by {
    prove if placement.apex == id { @by_mass.has((placement.reading.mass, id)) }
  }

  for entry in in_range {
    invariant items.size <= entries.size and _rest.entries() == entries[items.size..]
    invariant if items.size >= page_size {
      entries[items.size - 1].key.0 == entries[page_size - 1].key.0
    }

    invariant every at, group in items {
      @is_current(group) and group.apex == entries[at].key.1 and group.mass == entries[at].key.0
    }

    (mass, apex) = entry.key
    if items.size >= page_size and items.last()?.mass != mass {
      prove every at, passed in entries {
        if passed.key.0 < mass { at < items.size and items[at].apex == passed.key.1 }
      }

      return Page { items, next: mass }
    }

    if items.size == max_groups { fail Refusal.too_large }
    items.push(@entry(apex))
  }

  Page { items, next: none }
}

// Gives each group its apex's name and time, which never change.
pub fn Batch.describe_groups(self, entries: [Entry]) -> List<Summary>? {
  claim (result is not none)
    == every entry in entries { entry.apex < @grouper.groups.features.size }
  claim if result is some(lines) {
    lines.size == entries.size and every at, entry in entries { @summarizes(lines[at], entry) }
  }

  all = @grouper.groups.features
  if entries.any(entry => entry.apex >= all.size) { return none }
  entries.map(entry => Summary {
    apex: all[entry.apex].name,
    mass: entry.mass,
    time: all[entry.apex].time,
    member_count: entry.member_count,
  })
}

// Measures the revisions from `first` through `last`, or those that fit in `max_ions`. The one
// after the latest may be asked for, since that's where a reader that's up to date would begin.
pub fn Batch.span(self, first: RevisionNumber, last: Size, max_ions: Size) -> Span {
  claim fails == (first > @history.latest() + 1)
  claim if succeeds {
    result.first == first
      and first - 1 + result.count <= @history.latest()
      and (result.count == 0 or first - 1 + result.count <= last)
      and result.ion_count == @history.revisions[first - 1..first - 1 + result.count].sum(
        revision => revision.changes.size
      )
  }

  // A revision that doesn't fit in a page has one to itself.
  claim if succeeds { result.count <= 1 or result.ion_count <= max_ions }

  // **None is left out** by a reader that follows `next`.
  claim if succeeds {
    if result.next is some(next) {
      first < next <= min(last, @history.latest()) and next == first + result.count
    } else {
      first + result.count > min(last, @history.latest())
    }
  }

  if first > @history.latest() + 1 { fail Refusal.future_revision }
  page = @history.page(first, last, max_ions)
  next = first + page.size
  Span {
    first,
    count: page.size,
    ion_count: page.sum(revision => revision.changes.size),
    next: if next <= min(last, @history.latest()) { next } else { none },
  }
}

// Returns the revisions from `first` through `last`, or those that fit in `max_ions`.
pub fn Batch.updates(self, first: RevisionNumber, last: Size, max_ions: Size) -> List<Update> {
  // **Revisions are read as they were made,** in order and with none left out.
  claim result.is_empty() == (first > min(last, @history.latest()))
  claim every at, update in result {
    update.number == first + at
      and update.number <= min(last, @history.latest())
      and @shows_start(update, @history.revisions[update.number - 1].changes, max_ions)
  }

  // A revision that doesn't fit comes by itself.
  claim result.sum(update => update.ions.size) <= max_ions
    and (result.size == 1 or every update in result { update.ions.size == update.ion_count })

  @history.page(first, last, max_ions).map(revision => @update(revision, max_ions))
}

// Returns up to `max_ions` of a revision's ions, from the one at `start`.
pub fn Batch.ions_of(self, number: RevisionNumber, start: Size, max_ions: Size) -> List<Ion>? {
  claim (result is not none)
    == (number <= @history.latest() and start < @history.revisions[number - 1].changes.size)
  claim if result is some(ions) {
    @shows_all(ions, @history.revisions[number - 1].changes[start..].first_items(max_ions))
  }

  revision = try @history.revisions.get(number - 1)
  if start >= revision.changes.size { return none }
  @ions(revision.changes[start..].first_items(max_ions))
}

// True if the ion tells a client that this feature has this placement.
spec fn Batch.shows(self, ion: Ion, id: Int, placement: Placement) -> Bool {
  all = @grouper.groups.features
  0 <= id < all.size
    and placement.apex < all.size
    and ion.feature == all[id]
    and ion.reading == placement.reading
    and ion.apex == all[placement.apex].name
}

spec fn Batch.shows_all(self, ions: [Ion], changes: [Change]) -> Bool {
  ions.size == changes.size
    and every at, change in changes { @shows(ions[at], change.id, change.placement()) }
}

spec fn Batch.shows_start(self, update: Update, changes: [Change], max_ions: Size) -> Bool {
  update.ion_count == changes.size and @shows_all(update.ions, changes.first_items(max_ions))
}

spec fn Batch.lists_group(self, listed: [Change], apex: Int) -> Bool {
  placements = @grouper.groups.placements
  members = [apex] + groups.followers_of(placements, apex)
  listed.size == members.size and every at, id in members {
    listed[at].id == id and placements.get(id) == listed[at].placement()
  }
}

// True if the entry is that of a group which the batch has now.
spec fn Batch.is_current(self, group: Entry) -> Bool {
  placements = @grouper.groups.placements
  group.apex < placements.size
    and placements[group.apex].apex == group.apex
    and group.mass == placements[group.apex].reading.mass
    and group.member_count == 1 + groups.followers_of(placements, group.apex).size
}

spec fn Batch.summarizes(self, summary: Summary, group: Entry) -> Bool {
  @grouper.groups.features.get(group.apex) is some(apex)
    and summary.apex == apex.name
    and summary.time == apex.time
    and summary.mass == group.mass
    and summary.member_count == group.member_count
}

spec fn comes_before(a: Entry, b: Entry) -> Bool { (a.mass, a.apex) < (b.mass, b.apex) }

fn Batch.placement(self, id: FeatureId) -> Placement { @grouper.groups.placements[id] }

fn Batch.entry(self, apex: FeatureId) -> Entry {
  proved require @grouper.groups.placements.get(apex)?.apex == apex
  claim @is_current(result) and result.apex == apex

  Entry {
    apex,
    mass: @placement(apex).reading.mass,
    member_count: @grouper.groups.member_count(apex),
  }
}

fn Batch.update(self, revision: Revision, max_ions: Size) -> Update {
  proved require @history.revisions.get(revision.number - 1) == revision
  claim never panics
  claim result.number == revision.number and @shows_start(result, revision.changes, max_ions)

  Update {
    number: revision.number,
    ion_count: revision.changes.size,
    ions: @ions(revision.changes.first_items(max_ions)),
  }
}

fn Batch.ions(self, changes: [Change]) -> List<Ion> {
  changes.map(change => @ion(change.id, change.placement()))
}

fn Batch.ion(self, id: FeatureId, placement: Placement) -> Ion {
  require id < @grouper.groups.features.size and placement.apex < @grouper.groups.features.size

  all = @grouper.groups.features
  Ion { feature: all[id], reading: placement.reading, apex: all[placement.apex].name }
}
