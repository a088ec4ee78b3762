// The numbered revisions of a batch. Revision 0 is the empty batch, and isn't stored.
must only panic explicitly

import ./adducts { Adduct }
import ./features { Reading }
import ./groups { FeatureId, Placement }
import ./masses { Mass }

// No history reaches this revision.
pub const no_end = 1 << 56

pub type RevisionNumber = Int where 1 <= it <= no_end

// Where a feature was put. It stays there until a later revision has a change for it.
pub type Change { pub readonly id: FeatureId, apex: FeatureId, mass: Mass, form: Form }

// An adduct and a step in one byte. A second byte would take a change from 25 bytes to 32, and the
// changes can be most of a batch's memory.
type Form = u8 where it < Adduct.all.size * step_count
const step_count = 6

pub fn Change.new(id: FeatureId, placement: Placement) -> Change {
  claim result.id == id and result.placement() == placement

  Reading { adduct, step, mass } = placement.reading
  Change { id, apex: placement.apex, mass, form: u8(Int(adduct) * step_count + Int(step)) }
}

pub fn Change.placement(self) -> Placement {
  adduct = Adduct.all[@form / step_count]
  Placement { apex: @apex, reading: Reading { adduct, step: @form % step_count, mass: @mass } }
}

// The first change is for the feature that arrived, and the rest are for those that it moved.
pub data Revision { number: Size, changes: List<Change> }

pub type History { pub readonly revisions: List<Revision> = [] }
  // **Rising numbers.** Revisions count up from 1, with no gaps.
  claim every at, revision in @revisions { revision.number == at + 1 }

// Where a feature is, for a client that has kept the latest change for each in these revisions.
pub spec fn replayed(revisions: [Revision], id: Int) -> Placement? {
  last = revisions.last() else return none
  at = last.changes.find_last_where(change => change.id == id)
    else return replayed(revisions[..revisions.size - 1], id)
  last.changes[at].placement()
}

pub fn History.new() -> History { History {} }

pub fn History.latest(self) -> Size {
  claim result == if @revisions.last() is some(revision) { revision.number } else { 0 }

  @revisions.size
}

pub fn History.reserve(edit self, more: Size) { @revisions.reserve_exact(more) }

pub fn History.record(edit self, take changes: List<Change>) {
  claim @latest() == old @latest() + 1
  claim @revisions[..old @latest()] == old @revisions
  claim @revisions[old @latest()].changes == old changes

  @revisions.push(Revision { number: @latest() + 1, changes })
}

// Returns as many of the revisions from `first` through `last` as have `max_changes` between them.
// A revision is never split, so the first is returned whatever its size.
pub fn History.page(self, first: RevisionNumber, last: Size, max_changes: Size) -> [Revision] {
  // **No gaps.** A reader that asks next for the revision after the page misses none.
  claim every at, revision in result { revision.number == first + at and revision.number <= last }
  claim every at, revision in result { revision == @revisions[first - 1 + at] }
  claim result.is_empty() == (first > min(last, @latest()))
  claim result.size <= 1 or result.sum(revision => revision.changes.size) <= max_changes

  limit = min(last, @latest())
  if first > limit { return @revisions[..0] }

  var end = first, room = max_changes - @revisions[first - 1].changes.size
  while end < limit and @revisions[end].changes.size <= room {
    invariant first <= end <= limit and (end == first or room >= 0)
    invariant room
      == max_changes - @revisions[first - 1..end].sum(each_one => each_one.changes.size)

    room -= @revisions[end].changes.size
    end += 1
  }

  @revisions[first - 1..end]
}
