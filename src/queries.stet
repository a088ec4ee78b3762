// Works out what a query's reply lists, all at one revision. `pieces` then makes lines of that.
import ./batch { Batch }
import ./features { Settings }
import ./groups { FeatureId, Member, Placement }
import ./history { RevisionNumber }
import ./mass_index
import ./masses { Mass }
import ./refusal { Refusal }

// ## STATUS

pub data Status { id: Text, group_count: Size, settings: Settings }

pub fn status(batch: Batch) -> Status {
  claim result.group_count == mass_index.apexes_of(batch.grouper.groups.placements).size

  proof mass_index.has_an_entry_for_each_group(batch.by_mass, batch.grouper.groups.placements)
  Status { id: batch.id, group_count: batch.by_mass.size, settings: batch.grouper.groups.settings }
}

// ## GROUP

// `members` has the apex first, and then the others in the order that they arrived. It has no
// names, so that a long list is small.
pub data GroupList { apex: FeatureId, members: List<Member> }

// Lists the group that the named feature is in.
pub fn group_of(batch: Batch, name: Str, max_ions: Size) -> GroupList fails Refusal {
  claim (fails :unknown_feature)
    == batch.grouper.groups.features.all(feature => feature.name != name)
  claim if succeeds { result.members.size <= max_ions }

  // **The whole group, and nothing else.**
  claim every id, feature in batch.grouper.groups.features {
    apex = batch.grouper.groups.placements[id].apex
    if feature.name == name {
      if 1 + groups.followers_of(batch.grouper.groups.placements, apex).size <= max_ions {
        succeeds and lists_group(batch, result, apex)
      } else {
        fails :too_large
      }
    }
  }

  id = batch.ids.get(name) else fail Refusal.unknown_feature
  placements = batch.grouper.groups.placements
  apex = placements[id].apex
  if batch.grouper.groups.member_count(apex) > max_ions { fail Refusal.too_large }
  ids = batch.grouper.groups.members(apex)
  GroupList {
    apex,
    members: ids.map(member => Member { id: member, reading: placements[member].reading }),
  }
}

spec fn lists_group(batch: Batch, listed: GroupList, apex: Int) -> Bool {
  placements = batch.grouper.groups.placements
  ids = [apex] + groups.followers_of(placements, apex)
  listed.members.size == ids.size and every at, id in ids {
    listed.members[at].id == id
      and placements.get(id) == Placement { apex: listed.apex, reading: listed.members[at].reading }
  }
}

// ## RANGE

// A group as it was when a range was asked for. It has no name, so that a long list of them is
// small.
pub data RangeEntry { apex: FeatureId, mass: Mass, member_count: Size }

// If there's more, `next` is the mass at which to begin the next page.
pub data RangePage { items: List<RangeEntry>, next: Int? }

// Returns the groups whose masses are from `low` through `high`, lightest first. After
// `page_size`, the page ends as soon as the mass changes, so that the next one can begin at a
// mass. It's refused if that would take it past `max_groups`.
pub fn range_page(
  batch: Batch,
  low: Size,
  high: Size,
  page_size: Size,
  max_groups: Size,
) -> RangePage fails Refusal {
  proved require 1 <= page_size <= max_groups

  // **Just the groups in the range,** as far as the page goes.
  claim if succeeds {
    every group in result.items {
      is_current(batch, group) and low <= group.mass < (result.next else high + 1)
    }
  }

  claim if succeeds {
    every id, placement in batch.grouper.groups.placements {
      if placement.apex == id and low <= placement.reading.mass < (result.next else high + 1) {
        result.items.any(group => group.apex == id)
      }
    }
  }

  // **Each once,** by mass and then by when its apex arrived.
  claim if succeeds {
    every j in 1..result.items.size { comes_before(result.items[j - 1], result.items[j]) }
  }

  // Only a full page ends early, so a reader that follows `next` gets to the end.
  claim if succeeds and result.next is some(next) {
    next <= high and result.items.size >= page_size
  }

  // It's refused only if groups of one mass run from the end of the page past `max_groups`.
  spec entries = batch.by_mass.iter().at_least((low, 0)).less_than((high + 1, 0)).entries()
  claim if succeeds {
    result.items.size <= max_groups
  } else {
    (fails :too_large)
      and entries.size > max_groups
      and entries[max_groups].key.0 == entries[page_size - 1].key.0
  }

  var items = List<RangeEntry>()
  in_range = batch.by_mass.iter().at_least((low, 0)).less_than((high + 1, 0))
  proof in_range.is_ascending_when_valid()
  prove every j in 0..entries.size {
    every i in 0..j { entries[i].key < entries[j].key }
  }

  prove every entry in entries { batch.by_mass.has(entry.key) and low <= entry.key.0 <= high }
  prove every id, placement in batch.grouper.groups.placements {
    if placement.apex == id and low <= placement.reading.mass <= high {
      entries.any(entry => entry.key == (placement.reading.mass, id))
    }
  } by {
    prove if placement.apex == id { batch.by_mass.has((placement.reading.mass, id)) }
  }

  for entry in in_range {
    invariant items.size <= entries.size and _rest.entries() == entries[items.size..]
    invariant if items.size >= page_size {
      entries[items.size - 1].key.0 == entries[page_size - 1].key.0
    }

    invariant every at, group in items {
      is_current(batch, group)
        and group.apex == entries[at].key.1
        and group.mass == entries[at].key.0
    }

    (mass, apex) = entry.key
    if items.size >= page_size and items.last()?.mass != mass {
      prove every at, passed in entries {
        if passed.key.0 < mass { at < items.size and items[at].apex == passed.key.1 }
      }

      return RangePage { items, next: mass }
    }

    if items.size == max_groups { fail Refusal.too_large }
    items.push(entry_for(batch, apex))
  }

  RangePage { items, next: none }
}

fn entry_for(batch: Batch, apex: FeatureId) -> RangeEntry {
  proved require batch.grouper.groups.placements.get(apex)?.apex == apex
  claim is_current(batch, result) and result.apex == apex

  RangeEntry {
    apex,
    mass: batch.grouper.groups.placements[apex].reading.mass,
    member_count: batch.grouper.groups.member_count(apex),
  }
}

// True if the entry is that of a group which the batch has now.
spec fn is_current(batch: Batch, group: RangeEntry) -> Bool {
  placements = batch.grouper.groups.placements
  group.apex < placements.size
    and placements[group.apex].apex == group.apex
    and group.mass == placements[group.apex].reading.mass
    and group.member_count == 1 + groups.followers_of(placements, group.apex).size
}

spec fn comes_before(a: RangeEntry, b: RangeEntry) -> Bool { (a.mass, a.apex) < (b.mass, b.apex) }

// ## HISTORY

// `count` revisions from `first`, which have `ion_count` ions between them. If there are more,
// `next` is the revision at which to begin the next page.
pub data HistoryPage { first: RevisionNumber, count: Size, ion_count: Size, next: Int? }

// Measures the revisions from `first` through `last`, or those that fit in `max_ions`. The one
// after the latest may be asked for, since that's where a reader that's up to date would begin.
pub fn history_page(
  batch: Batch,
  first: RevisionNumber,
  last: Size,
  max_ions: Size,
) -> HistoryPage {
  claim fails == (first > batch.history.latest() + 1)
  claim if succeeds {
    result.first == first
      and first - 1 + result.count <= batch.history.latest()
      and (result.count == 0 or first - 1 + result.count <= last)
      and result.ion_count == batch.history.revisions[first - 1..first - 1 + result.count].sum(
        revision => revision.changes.size
      )
  }

  // A revision that doesn't fit in a page has one to itself.
  claim if succeeds { result.count <= 1 or result.ion_count <= max_ions }

  // **None is left out** by a reader that follows `next`.
  claim if succeeds {
    if result.next is some(next) {
      first < next <= min(last, batch.history.latest()) and next == first + result.count
    } else {
      first + result.count > min(last, batch.history.latest())
    }
  }

  if first > batch.history.latest() + 1 { fail Refusal.future_revision }
  page = batch.history.page(first, last, max_ions)
  next = first + page.size
  HistoryPage {
    first,
    count: page.size,
    ion_count: page.sum(revision => revision.changes.size),
    next: if next <= min(last, batch.history.latest()) { next } else { none },
  }
}
