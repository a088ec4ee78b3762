// The memory budget, which is shared by the batch, the connections and the longest replies. Near
// the limit the runtime stops any connection that needs more, so each has a *seat* set aside as it
// comes.
//
// What's *committed* is the seats and all that outlasts a connection, which is the batch and the
// lists for replies. As that nears the limit, new features are refused first, then long lists, and
// then new connections.
import runtime
import server/config

// ## New features

// These are taken until 70% is committed, which is `config.has_memory_for_growth`'s own figure and
// can't be set here. An arrival can take the memory up to about 14% further.
pub fn can_take_feature() -> Bool { config.has_memory_for_growth(bytes_in_seats()) }

// ## Lists that are longer than a page

const max_percent_for_list = 80

// A listed member or group takes about 25 bytes, and a few times that while the list is being made.
const bytes_per_item = 64

// How many members or groups there's memory to list. A seat has room for a page, whatever this
// says.
pub fn items_that_fit() -> Size {
  spare = spare_below(max_percent_for_list) else return Size.max_items()
  max(0, spare / bytes_per_item)
}

// ## New connections

// This is where the runtime may begin to stop connections.
const max_percent_for_seat = 84

// This has to hold a page's list, a piece and the connection's buffers.
const bytes_per_seat = 80 << 10

// The listener lets in as many connections of this size as fit in half of the limit. At 3.2 seats
// each, the seats can't take more than a sixth of it.
pub const bytes_per_listener_slot = bytes_per_seat * 32 / 10

// However far the last arrival took the memory, this many clients can still read the batch. They
// fit below the 94% at which the runtime stops every connection, even on the smallest limit.
const sure_seats = 16

pub shared port Seats = SeatCount { taken, add, remove }
pub data SeatCount { count: Size = 0 }

pub fn SeatCount.taken(self) -> Size { @count }
pub fn SeatCount.add(edit self) { @count += 1 }
pub fn SeatCount.remove(edit self) { @count -= 1 }

// A connection's share of the memory, which is given back however the connection ends.
pub unique type Seat {} cleanup Seats.remove()

pub fn take_seat() -> Seat? {
  if Seats.taken() >= sure_seats
      and spare_below(max_percent_for_seat) is some(spare)
      and spare < bytes_per_seat {
    return none
  }

  Seats.add()
  Seat {}
}

// ## Measuring

fn bytes_in_seats() -> Int { Seats.taken() * bytes_per_seat }

// How many more bytes can be committed below a part of the limit. It's none if there's no limit.
fn spare_below(percent: Int) -> Int? {
  limit = try runtime.read(:memory_limit)
  lasting = runtime.read(:memory_long_lived) else panic("memory that has a limit is measured")
  limit / 100 * percent - lasting - bytes_in_seats()
}
