// Shares out the server's memory among its connections.
//
// The runtime stops tasks once three quarters of the memory is in use, whoever's using it, and
// `has_memory_for_growth` sees only what's shared or frozen. So a connection books what it will
// need here, and is told beforehand if that wouldn't fit. footprint.stet estimates how much that
// is.
import runtime
import tasks
import server/config

// What any phone may use. One that needs more has to book it.
pub const share = 4 << 20

// What a phone's connection takes besides, for its buffers, its names and its half-used pages.
pub const overhead = 512 << 10

// A phone at every limit books 300 MB, and 64 MB more for its opens, which don't count here.
pub const max_per_connection = 384 << 20

// The bytes that this connection really holds, apart from what's frozen.
pub fn in_use() -> Int {
  left = runtime.read(:memory_left) else return 0  // Only a simulation has no limit.
  max_per_connection - left
}

pub type Need =
  | phone(max_phones: Int)  // a phone's share and its overhead
  | extra(bytes: Size)      // beyond a phone's share
  | answer(bytes: Size)     // while an engineer reads a long one

// The sum of some bookings. All but `phones` are in bytes.
data Booked { phones: Int = 0, extra: Int = 0, answers: Int = 0 }

fn Booked.plus(self, need: Need, times: Int = 1) -> Booked {
  match need {
    :phone(_) => Booked { ..self, phones: @phones + times }
    :extra(bytes) => Booked { ..self, extra: @extra + times * bytes }
    :answer(bytes) => Booked { ..self, answers: @answers + times * bytes }
  }
}

// Whether these bookings, of which the need is the latest, can all be honored.
fn Booked.fits(self, need: Need, cores: Int) -> Bool {
  // Each core has another share, for the phone that's copying its findings there, and the answers
  // always have one between them.
  kept = @phones * (share + overhead) + min(@phones, cores) * share + max(@answers, share)
  match need {
    :phone(max_phones) => @phones <= max_phones and config.has_memory_for_growth(kept + @extra)
    // These may take half of the memory that's left.
    :extra(_) => config.has_memory_for_growth(max(kept, @extra) + @extra)
    :answer(_) => @answers <= share or config.has_memory_for_growth(kept + @extra)
  }
}

pub type Ledger {
  cores: Int,
  needs: Map<Int, Need> = Map(),
  last_id: Int = 0,
  booked: Booked = Booked {},
}
  // The sums are of just the bookings that haven't been canceled.
  claim @booked.phones == @needs.values().count(need => need is :phone(_))
  claim @booked.extra == @needs.values().sum(need => if need is :extra(bytes) { bytes } else { 0 })
  claim @booked.answers
    == @needs.values().sum(need => if need is :answer(bytes) { bytes } else { 0 })
  claim every id, _ in @needs { id <= @last_id }

// This isn't a `shared_state`, which refuses to grow just when memory is short.
pub locked port Bookings = Ledger { book, cancel }

pub fn new(cores: Int) -> Ledger { Ledger { cores } }

// The memory is free for others once this is dropped, however its connection ends.
pub unique type Booking { id: Int } cleanup Bookings.cancel(id)

// Returns none if there's no room.
pub fn Ledger.book(edit self, need: Need) -> Booking? {
  claim if result is not none and need is :phone(max_phones) { @booked.phones <= max_phones }

  booked = @booked.plus(need)
  if not booked.fits(need, @cores) { return none }
  @booked = booked
  @last_id += 1
  @needs[@last_id] = need
  Booking { id: @last_id }
}

// Does nothing the second time, so a cleanup can repeat it.
pub fn Ledger.cancel(edit self, id: Int) {
  need = @needs.swap_remove(id) else return
  @booked = @booked.plus(need, times: -1)
}

// Returns none if there's still no room after that long, or if the task is canceled.
pub fn wait_to_book(need: Need, limit: Duration) -> Booking? {
  deadline = Clock.monotonic() + limit
  loop {
    booking = Bookings.book(need)
    if booking is not none or Clock.monotonic() >= deadline { return booking }

    // This polls, since nothing says when the runtime has freed memory.
    if tasks.sleep(20ms) is not :woke { return none }
  }
}

test "a phone's place is free again once its booking is dropped" with Bookings = new(cores: 1) {
  first = Bookings.book(:phone(2))
  second = Bookings.book(:phone(2))
  expect first is not none and second is not none and Bookings.book(:phone(2)) is none

  _ = take first
  expect Bookings.book(:phone(2)) is not none
}
