// Shares out the server's memory among its connections.
//
// The runtime stops tasks once three quarters of the memory is in use, whoever's using it, and
// `has_memory_for_growth` sees only what's shared or frozen. So a connection books what it will
// need here, and is told beforehand if that wouldn't fit.
import cores
import runtime
import shared_state { SharedState, Table, Visitor }
import server/config

// What any phone may use. One that needs more has to book it.
pub const share = 4 << 20

// What a phone's connection takes besides, for its buffers, its names and its half-used pages.
pub const overhead = 512 << 10

// A phone at every limit books 300 MB, and 64 MB more for its opens, which don't count here.
pub const max_per_connection = 384 << 20

// The bytes that this connection really holds, apart from what's frozen.
pub fn in_use() -> Int {
  left = runtime.read(:memory_left) else return 0  // Only a simulation has no limit.
  max_per_connection - left
}

pub type Need =
  | phone(max_phones: Int)  // a phone's share and its overhead
  | extra(bytes: Size)      // beyond a phone's share

// The sum of some bookings. All but `phones` are in bytes.
data Booked { phones: Int = 0, extra: Int = 0 }

fn Booked.plus(self, need: Need, times: Int = 1) -> Booked {
  match need {
    :phone(_) => Booked { ..self, phones: @phones + times }
    :extra(bytes) => Booked { ..self, extra: @extra + times * bytes }
  }
}

// Whether these bookings, of which the need is the latest, can all be honored.
fn Booked.fits(self, need: Need) -> Bool {
  // Each core has another share, for the phone that's copying its findings there.
  kept = @phones * (share + overhead) + min(@phones, cores.count()) * share
  match need {
    :phone(max_phones) => @phones <= max_phones and config.has_memory_for_growth(kept + @extra)
    // These may take half of the memory that's left.
    :extra(_) => config.has_memory_for_growth(max(kept, @extra) + @extra)
  }
}

pub type Ledger { needs: Table<Int, Need> = Table(), last_id: Int = 0, booked: Booked = Booked {} }

pub locked port Bookings = SharedState<Ledger>

fn Ledger.visit_tables(edit self, edit visitor: Visitor) { @needs.visit(edit visitor) }

pub fn new() -> SharedState<Ledger> { shared_state.new(Ledger {}, Ledger.visit_tables) }

fn Ledger.add(edit self, need: Need) -> Int {
  @last_id += 1
  @needs.put(@last_id, need)
  @booked = @booked.plus(need)
  @last_id
}

// Does nothing the second time, so a cleanup can repeat it.
fn Ledger.remove(edit self, id: Int) {
  need = @needs.get(id) else return
  @booked = @booked.plus(need, times: -1)
  @needs.remove(id)
}

// The memory is free for others once this is dropped, however its connection ends.
pub unique type Booking { id: Int } cleanup cancel(id)

fn cancel(id: Int) {
  shared_state.change(Bookings, (ledger, _) => ledger.remove(id))
}

// Returns none if there's no room.
pub fn book(need: Need) -> Booking? {
  // A change can't ask the runtime, so this starts again if another core has booked meanwhile.
  loop {
    seen = shared_state.read(Bookings, ledger => ledger.booked)
    if not seen.plus(need).fits(need) { return none }
    added = shared_state.change(Bookings, (ledger, _) => {
      if ledger.booked == seen { ledger.add(need) } else { none }
    })

    if added is some(id) { return Booking { id } }
  }
}

test "a phone's place is free again once its booking is dropped" with Bookings = new() {
  first = book(:phone(2))
  second = book(:phone(2))
  expect first is not none and second is not none and book(:phone(2)) is none

  _ = take first
  expect book(:phone(2)) is not none
}
