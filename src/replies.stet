// Sends a reply from its first line to its last, fetching each piece once the one before has gone.
//
// Take a GROUP. `protocol.parse` makes it a Request, and the owner's Answer has the members that
// `queries.group_of` listed. `send` writes the first line, and then has the owner turn each part of
// that list into a Piece, with `pieces.group_lines`. Other clients are served in between.
import server/listener
import ./history { RevisionNumber }
import ./owner { Answer }
import ./pieces { Piece, piece_size }
import ./protocol

// A piece is formatted this many bytes at a time.
const write_size = 4 << 10

// Anything longer is flushed at once, or the listener would hold back up to 64 KB of it.
const short_size = 512

pub fn send(edit connection: listener.Connection, answer: Answer) {
  connection.send(protocol.first_line(answer))
  match answer {
    :group(_, group) => for part in group.members.chunks(piece_size) {
      send_piece(edit connection, owner.fetch(:part_of_group(group.apex, part)))
    }
    :range(_, page) => for part in page.items.chunks(piece_size) {
      send_piece(edit connection, owner.fetch(:part_of_range(part)))
    }
    :history(_, page) =>
      _ = send_revisions(edit connection, page.first, page.first + page.count - 1)
    :added(_) | :status(_, _) | :refused(_) => {}  // These have just their first line.
  }
}

// Sends the revisions from `first` through `last`, if there are any, and returns the next number.
pub fn send_revisions(
  edit connection: listener.Connection,
  first: RevisionNumber,
  last: Size,
) -> RevisionNumber {
  var next = first
  while next <= last {
    piece = owner.fetch(:revisions(next, last))
    :revisions(revisions) = piece else panic("revisions were fetched")
    send_piece(edit connection, piece)

    // One revision can be as large as the batch. One that's too long for a piece comes by itself.
    if revisions is [only] {
      for start in only.ions.size..only.ion_count by piece_size {
        send_piece(edit connection, owner.fetch(:part_of_revision(only.number, start)))
      }
    }

    next += revisions.size
  }

  next
}

fn send_piece(edit connection: listener.Connection, piece: Piece) {
  var text = ""
  protocol.each_line(piece, line => {
    text.add(line)
    if text.size >= write_size {
      write(edit connection, text)
      text.clear()
    }
  })

  write(edit connection, text)
}

fn write(edit connection: listener.Connection, text: Str) {
  connection.send(text)
  if text.size > short_size { connection.flush() }
}
