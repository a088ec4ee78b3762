// The pieces of a reply. An answer only lists what its lines are about, and the connection then
// fetches those a piece at a time, so that it holds little while it waits for its client to read.
// Features and past revisions never change, so a piece is the same whenever it's fetched.
import ./batch { Batch }
import ./features { Feature, Millis, Name, Reading }
import ./groups { FeatureId, Member, Placement }
import ./history { Change, Revision, RevisionNumber }
import ./masses { Mass }
import ./queries { RangeEntry }

// The most ions or groups in a piece.
pub const piece_size = 64

// What a connection needs next. The last two are for HISTORY and SUBSCRIBE.
pub type Fetch =
  | part_of_group(apex: FeatureId, List<Member>)
  | part_of_range(List<RangeEntry>)
  | revisions(first: RevisionNumber, last: Size)
  | part_of_revision(RevisionNumber, start: Size)

pub type Piece = ions(List<Ion>) | range_lines(List<RangeLine>) | revisions(List<RevisionLines>)

spec fn Piece.item_count(self) -> Int {
  match self {
    :ions(ions) => ions.size
    :range_lines(lines) => lines.size
    :revisions(revisions) => revisions.sum(revision => revision.ions.size)
  }
}

// It's none for something that the batch doesn't have, and so can't have listed.
pub fn make(batch: Batch, fetch: Fetch) -> Piece? {
  // **Every fetch is answered.** A panic or an endless loop here would lose the batch.
  claim never panics
  claim terminates

  // **A piece is small,** however large the batch's groups and revisions.
  claim if result is some(piece) { piece.item_count() <= piece_size }

  // **Each fetch gets the batch's own lines,** so that the claims about those are about replies.
  claim match fetch {
    :part_of_group(apex, members) => if group_lines(batch, apex, members.first_items(piece_size))
        is some(ions) {
      result == Piece.ions(ions)
    } else {
      result is none
    }
    :part_of_range(entries) => if range_lines(batch, entries.first_items(piece_size))
        is some(lines) {
      result == Piece.range_lines(lines)
    } else {
      result is none
    }
    :revisions(first, last) =>
      result == Piece.revisions(revision_lines(batch, first, last, piece_size))
    :part_of_revision(number, start) => if revision_ions(batch, number, start, piece_size)
        is some(ions) {
      result == Piece.ions(ions)
    } else {
      result is none
    }
  }

  match fetch {
    :part_of_group(apex, members) =>
      Piece.ions(try group_lines(batch, apex, members.first_items(piece_size)))
    :part_of_range(entries) =>
      Piece.range_lines(try range_lines(batch, entries.first_items(piece_size)))
    :revisions(first, last) => Piece.revisions(revision_lines(batch, first, last, piece_size))
    :part_of_revision(number, start) =>
      Piece.ions(try revision_ions(batch, number, start, piece_size))
  }
}

// ## Ions

// A feature and its place in a group, as an ION line shows it.
pub data Ion { feature: Feature, reading: Reading, apex: Name }

// True if the ion tells a client that this feature has this placement.
spec fn shows(batch: Batch, ion: Ion, id: Int, placement: Placement) -> Bool {
  all = batch.grouper.groups.features
  0 <= id < all.size
    and placement.apex < all.size
    and ion.feature == all[id]
    and ion.reading == placement.reading
    and ion.apex == all[placement.apex].name
}

fn make_ion(batch: Batch, id: FeatureId, placement: Placement) -> Ion {
  require id < batch.grouper.groups.features.size
    and placement.apex < batch.grouper.groups.features.size

  all = batch.grouper.groups.features
  Ion { feature: all[id], reading: placement.reading, apex: all[placement.apex].name }
}

// ## For GROUP

// Shows the members as they were when they were listed.
pub fn group_lines(batch: Batch, apex: FeatureId, members: [Member]) -> List<Ion>? {
  spec known = batch.grouper.groups.features.size
  claim (result is not none) == every member in members { member.id < known and apex < known }
  claim if result is some(ions) {
    ions.size == members.size and every at, member in members {
      shows(batch, ions[at], member.id, Placement { apex, reading: member.reading })
    }
  }

  if members.any(member => max(member.id, apex) >= batch.grouper.groups.features.size) {
    return none
  }

  members.map(member => make_ion(batch, member.id, Placement { apex, reading: member.reading }))
}

// ## For RANGE

// A group, as a line of the reply to RANGE shows it.
pub data RangeLine { apex: Name, mass: Mass, time: Millis, member_count: Size }

// Gives each group its apex's name and time, which never change.
pub fn range_lines(batch: Batch, entries: [RangeEntry]) -> List<RangeLine>? {
  claim (result is not none)
    == every entry in entries { entry.apex < batch.grouper.groups.features.size }
  claim if result is some(lines) {
    lines.size == entries.size
      and every at, entry in entries { shows_entry(batch, lines[at], entry) }
  }

  all = batch.grouper.groups.features
  if entries.any(entry => entry.apex >= all.size) { return none }
  entries.map(entry => RangeLine {
    apex: all[entry.apex].name,
    mass: entry.mass,
    time: all[entry.apex].time,
    member_count: entry.member_count,
  })
}

spec fn shows_entry(batch: Batch, line: RangeLine, group: RangeEntry) -> Bool {
  batch.grouper.groups.features.get(group.apex) is some(apex)
    and line.apex == apex.name
    and line.time == apex.time
    and line.mass == group.mass
    and line.member_count == group.member_count
}

// ## For HISTORY and SUBSCRIBE

// A revision as clients see it. The first ion is the feature that arrived. If the revision is too
// large for a piece, `ions` has only the first of them, and `revision_ions` gives the rest.
pub data RevisionLines { number: Size, ion_count: Size, ions: List<Ion> }

// Returns the revisions from `first` through `last`, or those that fit in `max_ions`.
pub fn revision_lines(
  batch: Batch,
  first: RevisionNumber,
  last: Size,
  max_ions: Size,
) -> List<RevisionLines> {
  // **Revisions are read as they were made,** in order and with none left out.
  claim result.is_empty() == (first > min(last, batch.history.latest()))
  claim every at, lines in result {
    lines.number == first + at
      and lines.number <= min(last, batch.history.latest())
      and shows_start(batch, lines, batch.history.revisions[lines.number - 1].changes, max_ions)
  }

  // A revision that doesn't fit comes by itself.
  claim result.sum(lines => lines.ions.size) <= max_ions
    and (result.size == 1 or every lines in result { lines.ions.size == lines.ion_count })

  batch.history.page(first, last, max_ions).map(revision => start_of(batch, revision, max_ions))
}

fn start_of(batch: Batch, revision: Revision, max_ions: Size) -> RevisionLines {
  proved require batch.history.revisions.get(revision.number - 1) == revision
  claim never panics
  claim result.number == revision.number and shows_start(batch, result, revision.changes, max_ions)

  RevisionLines {
    number: revision.number,
    ion_count: revision.changes.size,
    ions: make_ions(batch, revision.changes.first_items(max_ions)),
  }
}

spec fn shows_start(batch: Batch, lines: RevisionLines, changes: [Change], max_ions: Size) -> Bool {
  lines.ion_count == changes.size and shows_all(batch, lines.ions, changes.first_items(max_ions))
}

// Returns up to `max_ions` of a revision's ions, from the one at `start`.
pub fn revision_ions(
  batch: Batch,
  number: RevisionNumber,
  start: Size,
  max_ions: Size,
) -> List<Ion>? {
  claim (result is not none)
    == (number <= batch.history.latest()
      and start < batch.history.revisions[number - 1].changes.size)
  claim if result is some(ions) {
    shows_all(
      batch,
      ions,
      batch.history.revisions[number - 1].changes[start..].first_items(max_ions),
    )
  }

  revision = try batch.history.revisions.get(number - 1)
  if start >= revision.changes.size { return none }
  make_ions(batch, revision.changes[start..].first_items(max_ions))
}

fn make_ions(batch: Batch, changes: [Change]) -> List<Ion> {
  changes.map(change => make_ion(batch, change.id, change.placement()))
}

spec fn shows_all(batch: Batch, ions: [Ion], changes: [Change]) -> Bool {
  ions.size == changes.size
    and every at, change in changes { shows(batch, ions[at], change.id, change.placement()) }
}
