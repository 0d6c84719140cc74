// The captures, which all connections share. A capture is what one phone sent on one connection.
import shared_state { SharedState, Table, Visitor }
import ./collector { Findings }
import ./names { Name }

const max_captures = 10_000

pub locked port Shared = SharedState<State>

pub type Status = live | ended | disconnected | refused(reason: Text)

pub data Capture {
  phone: Name,
  status: Status = :live,
  findings: Frozen<Findings> = Frozen.of(Findings {}),
}

// The memory that has been promised: a share for each of these phones, and the bytes that they
// booked.
pub data Promised { phones: Size, booked: Int }

pub type State {
  captures: Table<Int, Capture> = Table(),
  last_id: Int = 0,
  // The bytes that each connected phone has booked beyond its own share, by capture. A booking
  // lasts as long as its connection, even if the capture is forgotten.
  bookings: Table<Int, Size> = Table(),
}
  claim @captures.size() <= max_captures
  claim every id: Int { id <= @last_id or not @captures.has(id) }
  claim every method { @last_id >= old @last_id }

// Whether every capture but one is as it was.
spec fn keeps_others(before: State, after: State, id: Int) -> Bool {
  every other: Int {
    other == id or identical(after.captures.get(other), before.captures.get(other))
  }
}

fn State.visit_tables(edit self, edit visitor: Visitor) {
  @captures.visit(edit visitor)
  @bookings.visit(edit visitor)
}

pub fn new() -> SharedState<State> { shared_state.new(State {}, State.visit_tables) }

// Returns the new capture's id, or none if there's no room. An id is never used again.
pub fn State.start(edit self, phone: Name, max_phones: Int) -> Int? {
  claim (result is none) == (old @captures.size() == 10_000 or old @bookings.size() >= max_phones)
  claim if result is some(id) { id == @last_id and id > old @last_id }
  claim if result is some(id) {
    @captures.get(id) is some(capture) and capture.phone == phone and capture.status is :live
  }

  claim keeps_others(old self, self, old @last_id + 1)

  if @captures.size() >= max_captures or @bookings.size() >= max_phones { return none }
  @last_id += 1
  @captures.put(@last_id, Capture { phone })
  @bookings.put(@last_id, 0)
  @last_id
}

// Returns false if the capture has been forgotten.
pub fn State.publish(edit self, id: Int, take findings: Frozen<Findings>) -> Bool {
  claim keeps_others(old self, self, id)
  claim result == (old @captures).has(id) and result == @captures.has(id)
  claim if (old @captures).get(id) is some(was) {
    identical(@captures.at(id), Capture { ..was, findings })
  }

  edit capture = @captures.get_to_edit(id) else return false
  capture.findings = findings
  true
}

// Returns false if there's no such capture.
pub fn State.forget(edit self, id: Int) -> Bool {
  claim keeps_others(old self, self, id)
  claim result == (old @captures).has(id) and not @captures.has(id)

  if not @captures.has(id) { return false }
  @captures.remove(id)
  true
}

// Does nothing if the capture has already ended, so a cleanup can repeat it.
pub fn State.end(edit self, id: Int, take status: Status) {
  claim keeps_others(old self, self, id)
  claim @captures.has(id) == (old @captures).has(id)

  // Ending a capture keeps its findings, and the first reason for its end.
  claim if (old @captures).get(id) is some(was) {
    identical(@captures.at(id), if was.status is :live { Capture { ..was, status } } else { was })
  }

  edit capture = @captures.get_to_edit(id) else return
  if capture.status is :live { capture.status = status }
}

// Replaces a connection's booking, and returns how much is now promised in all.
pub fn State.book(edit self, id: Int, bytes: Size) -> Promised {
  claim identical(@captures, old @captures)

  @bookings.put(id, bytes)
  @promised()
}

pub fn State.cancel_booking(edit self, id: Int) {
  claim identical(@captures, old @captures)

  @bookings.remove(id)
}

pub fn State.promised(self) -> Promised {
  Promised { phones: @bookings.size(), booked: @bookings.keys().sum(id => @bookings.at(id)) }
}

pub fn State.capture(self, id: Int) -> Capture? { @captures.get(id) }

// Returns the captures with their ids, oldest first.
pub fn State.all(self) -> List<(Int, Capture)> {
  @captures.keys().sorted().map(id => (id, @captures.at(id)))
}

test "forgetting a capture makes room for another" {
  var state = State {}
  for _ in 0..10_000 { expect state.start("pixel", 20_000) is not none }

  expect state.start("pixel", 20_000) is none
  expect state.forget(5)
  expect state.start("pixel", 20_000) == 10_001
}
