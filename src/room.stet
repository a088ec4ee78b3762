// Shares out the memory between the batch, the connections and the longest replies. Near the limit
// the runtime stops any connection that needs more, so each has its share set aside as it comes.
//
// What's *committed* is those shares and all that outlasts a connection, which is the batch and the
// lists for replies. As a part of the limit, it may reach:
// - 70% for a new feature, whose arrival can take it up to about 14% further
// - 80% for a list that's longer than a page
// - 84% for a new connection, which is where the runtime may begin to stop them
import runtime
import server/config

// This has to hold a page's list, a piece and the connection's buffers.
const bytes_per_seat = 80 << 10

// However far the last arrival took the memory, this many clients can still read the batch. They
// fit below the 94% at which the runtime stops every connection, even on the smallest limit.
const sure_seats = 16

// A listed member or group takes about 25 bytes, and a few times that while the list is being made.
const bytes_per_item = 64

pub shared port Seats = SeatCount { taken, add, remove }
pub data SeatCount { count: Size = 0 }

pub fn SeatCount.taken(self) -> Size { @count }
pub fn SeatCount.add(edit self) { @count += 1 }
pub fn SeatCount.remove(edit self) { @count -= 1 }

// A connection's share of the memory, which is given back however the connection ends.
pub unique type Seat {} cleanup Seats.remove()

pub fn take_seat() -> Seat? {
  if Seats.taken() >= sure_seats and spare_below(84) is some(spare) and spare < bytes_per_seat {
    return none
  }

  Seats.add()
  Seat {}
}

pub fn can_take_feature() -> Bool { config.has_memory_for_growth(Seats.taken() * bytes_per_seat) }

// How many members or groups there's memory to list. A seat has room for a page, whatever this
// says.
pub fn items_that_fit() -> Size {
  spare = spare_below(80) else return Size.max_items()
  max(0, spare / bytes_per_item)
}

// How many more bytes can be committed below a part of the limit. It's none if there's no limit.
fn spare_below(percent: Int) -> Int? {
  limit = try runtime.read(:memory_limit)
  lasting = runtime.read(:memory_long_lived) else panic("memory that has a limit is measured")
  limit / 100 * percent - lasting - Seats.taken() * bytes_per_seat
}
