// The pieces of a reply. An answer only lists what its lines are about, and the connection then
// fetches those a piece at a time, so that it holds little while it waits for its client to read.
// Features and past revisions never change, so a piece is the same whenever it's fetched.
import ./batch { Batch, Entry, Ion, Summary, Update }
import ./history { Change, RevisionNumber }

// The most ions or groups in a piece.
pub const piece_size = 64

// What a connection needs next. The last two are for HISTORY and SUBSCRIBE.
pub type Fetch =
  | part_of_group(List<Change>)
  | part_of_range(List<Entry>)
  | revisions(first: RevisionNumber, last: Size)
  | part_of_revision(RevisionNumber, start: Size)

pub type Piece = ions(List<Ion>) | range_lines(List<Summary>) | revisions(List<Update>)

spec fn Piece.item_count(self) -> Int {
  match self {
    :ions(ions) => ions.size
    :range_lines(lines) => lines.size
    :revisions(revisions) => revisions.sum(revision => revision.ions.size)
  }
}

// It's none for something that the batch doesn't have, and so can't have listed.
pub fn make(current: Batch, fetch: Fetch) -> Piece? {
  // **Every fetch is answered.** A panic or an endless loop here would lose the batch.
  claim never panics
  claim terminates

  // **A piece is small,** however large the batch's groups and revisions.
  claim if result is some(piece) { piece.item_count() <= piece_size }

  // **Each fetch gets the batch's own lines,** so that the claims about those are about replies.
  claim match fetch {
    :part_of_group(members) => if current.describe_members(members.first_items(piece_size))
        is some(ions) {
      result == Piece.ions(ions)
    } else {
      result is none
    }
    :part_of_range(entries) => if current.describe_groups(entries.first_items(piece_size))
        is some(lines) {
      result == Piece.range_lines(lines)
    } else {
      result is none
    }
    :revisions(first, last) => result == Piece.revisions(current.updates(first, last, piece_size))
    :part_of_revision(number, start) => if current.ions_of(number, start, piece_size)
        is some(ions) {
      result == Piece.ions(ions)
    } else {
      result is none
    }
  }

  match fetch {
    :part_of_group(members) =>
      Piece.ions(try current.describe_members(members.first_items(piece_size)))
    :part_of_range(entries) =>
      Piece.range_lines(try current.describe_groups(entries.first_items(piece_size)))
    :revisions(first, last) => Piece.revisions(current.updates(first, last, piece_size))
    :part_of_revision(number, start) => Piece.ions(try current.ions_of(number, start, piece_size))
  }
}
