// Handles a connection once a phone has started a capture on it.
import shared_state
import tasks
import server/listener
import ./collector { Collector }
import ./memory { Booking, Bookings }
import ./names { Name }
import ./state { Shared, Status }
import ./wire { Inbox, Record }

const read_size = 64 << 10
const no_room = "error: no room for another capture\n"

// Measuring a connection's memory after every record would slow it down.
const records_per_turn = 16

// The right to write to a capture. However its connection ends, the capture stops being live.
unique type Recording { id: Int } cleanup disconnect(id)

fn disconnect(id: Int) { end(id, :disconnected) }

fn end(id: Int, status: Status) {
  shared_state.change(Shared, (state, _) => state.end(id, status))
}

fn start(phone: Name) -> Recording? {
  Recording { id: try shared_state.change(Shared, (state, _) => state.start(phone)) }
}

// Returns false if the capture has been forgotten.
fn Recording.publish(self, collector: Collector) -> Bool {
  findings = Frozen.of(collector.findings())
  shared_state.change(Shared, (state, _) => state.publish(@id, findings))
}

type ShortOfMemory {}

ShortOfMemory is Shown {
  fn text(self) -> Text { "the server is short of memory" }
}

pub fn record(edit connection: listener.Connection, phone: Name, max_phones: Int) {
  last_line = follow(edit connection, phone, max_phones)
  connection.send(last_line)
}

// Returns the last line for the phone, so that its memory is free again by the time it reads that.
fn follow(edit connection: listener.Connection, phone: Name, max_phones: Int) -> Text {
  share = Bookings.book(:phone(max_phones)) else return no_room
  recording = start(phone) else return no_room
  connection.send("capture {recording.id}\n")

  // Half a record waits here, and not in the connection's buffer. The listener would take that for
  // a stalled request, and drop the phone if memory were short.
  var inbox = Inbox()
  var stream = Stream { bookings: [share] }
  loop {
    connection.mark_idle()
    inbox.add(connection.read_some(read_size))
    ending = stream.apply_all(edit inbox)
    if not recording.publish(stream.collector) { return "error: the capture was forgotten\n" }

    match ending {
      none => {}
      some(:ended) => {
        end(recording.id, :ended)
        return "ok {stream.accepted} records\n"
      }
      some(:refused(reason)) => {
        end(recording.id, :refused(reason))
        return "error: {reason}\n"
      }
    }
  }
}

// The connection owns its collector, so a phone's events are followed without a lock, and a panic
// there can't affect another phone.
type Stream {
  collector: Collector = Collector(),
  accepted: Size = 0,  // how many records it has taken
  bookings: List<Booking>,
  booked: Size = memory.share,
}

type Ending = ended | refused(reason: Text)

// Applies the records that have fully arrived, and lets other connections run between turns.
// Returns none if the stream goes on.
fn Stream.apply_all(edit self, edit inbox: Inbox) -> Ending? {
  while inbox.has_record() {
    has_ended = @take_turn(edit inbox) catch e { return :refused("record {@accepted + 1}: {e}") }
    if has_ended { return :ended }
    if not tasks.yield_now() { fail listener.EndReason.aborted }
  }

  none
}

// Applies a few records, and returns whether the last of them ended the capture.
fn Stream.take_turn(edit self, edit inbox: Inbox) -> Bool {
  while inbox.next_record() is some(decoded) {
    @apply(decoded)
    if decoded is :end { return true }
    if @accepted % records_per_turn == 0 { break }
  }

  // The phone mustn't hold more than it has booked while others run.
  @make_room(@measured_size())
  false
}

inline fn Stream.apply(edit self, decoded: Record) {
  // The estimate covers what the record may add, such as a time in every request's list.
  if decoded is not :end { @make_room(@collector.footprint().to_follow()) }
  match decoded {
    :declare(id, activity) => @collector.declare(id, activity)
    :event(time, event) => @collector.apply(time, event)
    :end => {}
  }

  @accepted += 1
}

// The bytes that the phone really holds. Its footprint is only of what it needs now, while the
// runtime knows what's left over from earlier, in tables that have emptied and on pages that are
// partly free.
fn Stream.measured_size(self) -> Int {
  footprint = @collector.footprint()

  // Publishing copies the findings twice, which the core's share may not cover.
  copying = max(2 * footprint.of_copy() - memory.share, 0)
  memory.in_use() + footprint.of_findings() + copying - memory.overhead
}

// Books a share at a time, so that few records take the lock.
fn Stream.make_room(edit self, needed: Int) {
  if needed <= @booked { return }
  more = (needed - @booked).round_up(memory.share)
  @bookings.push(Bookings.book(:extra(more)) else fail ShortOfMemory {})
  @booked += more
}
