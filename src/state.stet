// The captures, which all connections share. A capture is what one phone sent on one connection.
import shared_state { SharedState, Table, Visitor }
import ./collector { Findings }
import ./names { Name }

const max_captures = 10_000

pub locked port Shared = SharedState<State>

pub type Status = live | ended | disconnected | refused(reason: Text)

pub data Capture {
  phone: Name,
  status: Status = :live,
  findings: Frozen<Findings> = Frozen.of(Findings {}),
}

// This leaves out the findings, so that a slow reader of the list doesn't keep them in memory.
pub data Listed { id: Int, phone: Name, status: Text }

pub type State { captures: Table<Int, Capture> = Table(), last_id: Int = 0 }
  claim @captures.size() <= max_captures
  claim every id: Int { id <= @last_id or not @captures.has(id) }
  claim every method { @last_id >= old @last_id }

// Whether every capture but one is as it was.
spec fn keeps_others(before: State, after: State, id: Int) -> Bool {
  every other: Int {
    other == id or identical(after.captures.get(other), before.captures.get(other))
  }
}

fn State.visit_tables(edit self, edit visitor: Visitor) { @captures.visit(edit visitor) }

pub fn new() -> SharedState<State> { shared_state.new(State {}, State.visit_tables) }

// Returns the new capture's id, or none if there's no room. An id is never used again.
pub fn State.start(edit self, phone: Name) -> Int? {
  claim (result is none) == (old @captures.size() == 10_000)
  claim if result is some(id) { id == @last_id and id > old @last_id }
  claim if result is some(id) {
    @captures.get(id) is some(capture) and capture.phone == phone and capture.status is :live
  }

  claim keeps_others(old self, self, old @last_id + 1)

  if @captures.size() >= max_captures { return none }
  @last_id += 1
  @captures.put(@last_id, Capture { phone })
  @last_id
}

// Returns false if the capture has been forgotten.
pub fn State.publish(edit self, id: Int, take findings: Frozen<Findings>) -> Bool {
  claim keeps_others(old self, self, id)
  claim result == (old @captures).has(id) and result == @captures.has(id)
  claim if (old @captures).get(id) is some(was) {
    identical(@captures.at(id), Capture { ..was, findings })
  }

  edit capture = @captures.get_to_edit(id) else return false
  capture.findings = findings
  true
}

// Returns false if there's no such capture.
pub fn State.forget(edit self, id: Int) -> Bool {
  claim keeps_others(old self, self, id)
  claim result == (old @captures).has(id) and not @captures.has(id)

  if not @captures.has(id) { return false }
  @captures.remove(id)
  true
}

// Does nothing if the capture has already ended, so a cleanup can repeat it.
pub fn State.end(edit self, id: Int, take status: Status) {
  claim keeps_others(old self, self, id)
  claim @captures.has(id) == (old @captures).has(id)

  // Ending a capture keeps its findings, and the first reason for its end.
  claim if (old @captures).get(id) is some(was) {
    identical(@captures.at(id), if was.status is :live { Capture { ..was, status } } else { was })
  }

  edit capture = @captures.get_to_edit(id) else return
  if capture.status is :live { capture.status = status }
}

pub fn State.capture(self, id: Int) -> Capture? { @captures.get(id) }

pub fn State.count(self) -> Size { @captures.size() }

// Returns the captures, oldest first.
pub fn State.all(self) -> List<Listed> {
  @captures.keys().sorted().map(id => {
    capture = @captures.at(id)
    Listed { id, phone: capture.phone, status: capture.status.name }
  })
}

test "forgetting a capture makes room for another" {
  var state = State {}
  for _ in 0..10_000 { expect state.start("pixel") is not none }

  expect state.start("pixel") is none
  expect state.forget(5)
  expect state.start("pixel") == 10_001
}
