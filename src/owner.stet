// The one task that holds the batch. Connections send it requests, which it answers in turn, so
// nobody sees a regrouping that's half done.
import codec
import sorted
import tasks
import server/listener
import server/mailbox
import ./batch { Batch, Intake }
import ./budget
import ./features { Feature, Name, Settings }
import ./history { RevisionNumber }
import ./pieces { Fetch, Piece }
import ./queries { GroupList, HistoryPage, RangePage, Status }
import ./refusal { Refusal }

// A long answer comes in pages of about this many lines, so that it doesn't hold up the stations.
const page_size = 1000

// What a client asks of the batch.
pub type Request =
  | add(Feature)
  | group(Name)
  | range(low: Size, high: Size)
  | history(first: RevisionNumber, last: Size)
  | status

// An answer has a reply's first line, and lists what to fetch for the rest. A list that may be long
// is frozen, so it's not copied, and counts with the batch's memory and not its connection's.
pub type Answer =
  | added(revision: Size)
  | group(revision: Size, Frozen<GroupList>)
  | range(revision: Size, Frozen<RangePage>)
  | history(revision: Size, HistoryPage)
  | status(revision: Size, Status)
  | refused(Refusal)

// True if an answer lists at most `max_items` members or groups.
spec fn Answer.fits(self, max_items: Int) -> Bool {
  match self {
    :added(_) | :history(_, _) | :status(_, _) | :refused(_) => true
    :group(_, group) => group.members.size <= max_items
    :range(_, page) => page.items.size <= max_items
  }
}

// Requests and fetches wait in one line. `ask` and `fetch` pair each with its own kind of response.
pub type Call = request(Request) | fetch(Fetch)
pub type Response = answer(Answer) | piece(Piece?)
pub shared port Owner = mailbox.Mailbox<Call, Response>

pub fn ask(take request: Request) -> Answer {
  :answer(reply) = call(:request(request)) else panic("a request gets an answer")
  reply
}

pub fn fetch(take wanted: Fetch) -> Piece {
  :piece(some(piece)) = call(:fetch(wanted)) else panic("the owner has whatever it has listed")
  piece
}

// This only fails as the connection or the server is stopped. A feature may have been added by
// then, so the client gets no reply, and not a refusal.
fn call(take message: Call) -> Response fails listener.EndReason {
  mailbox.call(Owner, message) catch _ { fail listener.EndReason.aborted }
}

// The number of the latest revision, which subscribers can watch without troubling the owner.
pub shared port Latest = Announcement { number, announce }
pub data Announcement { revision: Size = 0 }
pub const revision_added = tasks.Notify.new()

pub fn Announcement.number(self) -> Size { @revision }

pub fn Announcement.announce(edit self, revision: Size) {
  if revision == @revision { return }
  @revision = revision
  revision_added.wake_all()
}

// Runs until it's canceled. `watch` lets a test see the batch after each request.
pub fn run(settings: Settings, watch: nonblocking fn(Batch)) {
  var current = Batch(codec.hex(Random.bytes(8)), settings)
  mailbox.serve(Owner, message => match message {
    :request(request) => {
      reply = handle_request(edit current, request)
      watch(current)
      Response.answer(reply)
    }
    :fetch(wanted) => Response.piece(pieces.make(current, wanted))
  })
}

fn handle_request(edit current: Batch, request: Request) -> Answer {
  // There may not be memory both to grow the lists and to regroup the whole batch. So the lists
  // grow first, and that counts against the next feature.
  if intake_now() is :open { current.grow_lists() }

  // Nothing may wait between here and the announcement. A subscriber that sees the server stopping
  // takes the announced revision for the batch's last.
  reply = answer(edit current, request, intake_now(), max(page_size, budget.items_that_fit()))
  Latest.announce(current.history.latest())
  reply
}

fn intake_now() -> Intake {
  if listener.is_stopping() { return :stopping }
  if budget.can_take_feature() { :open } else { :full }
}

fn answer(edit current: Batch, request: Request, intake: Intake, max_items: Size) -> Answer {
  proved require max_items >= page_size

  // **Every request is answered.** A panic or an endless loop here would lose the batch. The
  // exception is for an index that has 2^48 entries, which no memory holds.
  claim never panics except [sorted.SortedMap.count_one_more]
  claim terminates

  // **An answer fits in the memory that's left,** however large the batch's groups and revisions.
  claim result.fits(max_items)

  // **A query or a refusal changes nothing,** and a feature that's acknowledged is in the batch.
  claim if result is not :added(_) { identical(current, old current) }
  claim if result is :added(revision) {
    request is :add(feature) and current.grouper.groups.features.get(revision - 1) == feature
  }

  // **A shutdown makes no revision,** and a feature that it refuses isn't in the batch.
  claim if intake is :stopping { identical(current, old current) }
  claim (result is :refused(:stopping))
    == (intake is :stopping
      and request is :add(feature)
      and not feature.states_step_above(current.grouper.groups.settings.isotopes)
      and every other in current.grouper.groups.features { other.name != feature.name })

  // **Each request gets the batch's own answer,** so that the batch's claims are about replies.
  spec now = (old current).history.latest()
  claim match request {
    :add(feature) => {
      is_new = every other in old current.grouper.groups.features { other.name != feature.name }
      if feature.states_step_above(current.grouper.groups.settings.isotopes) {
        result == :refused(:bad_adduct)
      } else if is_new {
        (result is :added(_)) == (intake is :open)
      } else {
        (result is :added(_)) == (old current.grouper.groups.features).has(feature)
      }
    }
    :group(name) => if queries.group_of(current, name, max_items) returns group {
      result is :group(revision, listed) and revision == now and listed.value == group
    } else if current.grouper.groups.features.any(feature => feature.name == name) {
      result == :refused(:too_large)
    } else {
      result == :refused(:unknown_feature)
    }
    :range(low, high) => if queries.range_page(
      current, low, high, page_size, max_items,
    ) returns page {
      result is :range(revision, listed) and revision == now and listed.value == page
    } else {
      result == :refused(:too_large)
    }
    :history(first, last) => if queries.history_page(current, first, last, page_size) returns page {
      result == :history(now, page)
    } else {
      result == :refused(:future_revision)
    }
    :status => result == :status(now, queries.status(current))
  }

  latest = current.history.latest()
  match request {
    :add(feature) => Answer.added(current.accept(feature, intake))
    :group(name) => Answer.group(latest, Frozen.of(queries.group_of(current, name, max_items)))
    :range(low, high) =>
      Answer.range(latest, Frozen.of(queries.range_page(current, low, high, page_size, max_items)))
    :history(first, last) =>
      Answer.history(latest, queries.history_page(current, first, last, page_size))
    :status => Answer.status(latest, queries.status(current))
  } catch reason {
    :refused(reason)
  }
}
