// The numbered revisions of a batch. Revision 0 is the empty batch, and isn't stored.
must only panic explicitly

import ./groups { FeatureId, Placement }

// Where a feature was put. It stays there until a later revision has a change for it.
pub data Change { id: FeatureId, placement: Placement }

// The first change is for the feature that arrived, and the rest are for those that it moved.
pub data Revision { number: Size, changes: List<Change> }

pub type History { pub readonly revisions: List<Revision> = [] }
  // **Rising numbers.** Revisions count up from 1, with no gaps.
  claim every at, revision in @revisions { revision.number == at + 1 }

pub fn History.new() -> History { History {} }

pub fn History.latest(self) -> Size { @revisions.size }

pub fn History.record(edit self, take changes: List<Change>) {
  claim @latest() == old @latest() + 1
  claim @revisions[..old @latest()] == old @revisions

  @revisions.push(Revision { number: @latest() + 1, changes })
}
