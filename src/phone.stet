// Handles a connection once a phone has started a capture on it.
import shared_state
import tasks
import server/config
import server/listener
import ./collector { Collector }
import ./names { Name }
import ./state { Promised, Shared, Status }
import ./wire

// The memory that any connection may use. A phone that needs more has to book it.
pub const memory_share = 4 << 20

// The right to write to a capture. However its connection ends, the capture stops being live, and
// its memory is free for others to book.
unique type Recording { id: Int } cleanup disconnect(id)

fn disconnect(id: Int) {
  end(id, :disconnected)
  shared_state.change(Shared, (state, _) => state.cancel_booking(id))
}

fn end(id: Int, status: Status) {
  shared_state.change(Shared, (state, _) => state.end(id, status))
}

// A capture's findings may keep most of its phone's share, so there has to be room for every share.
fn start(phone: Name, max_phones: Int) -> Recording? {
  Promised { phones, booked } = shared_state.read(Shared, state => state.promised())
  if not config.has_memory_for_growth(booked + (phones + 1) * memory_share) { return none }
  Recording { id: try shared_state.change(Shared, (state, _) => state.start(phone, max_phones)) }
}

// Returns false if the capture has been forgotten.
fn Recording.publish(self, collector: Collector) -> Bool {
  findings = Frozen.of(collector.findings())
  shared_state.change(Shared, (state, _) => state.publish(@id, findings))
}

type ShortOfMemory {}

ShortOfMemory is Shown {
  fn text(self) -> Text { "the server is short of memory" }
}

// The bookings together may take half of the memory that's left, but none of what's kept for the
// phones' shares. One that fails ends its capture, and is canceled with that.
fn Recording.book(self, bytes: Size) {
  Promised { phones, booked } = shared_state.change(Shared, (state, _) => state.book(@id, bytes))
  kept_free = max(booked, phones * memory_share)
  if not config.has_memory_for_growth(booked + kept_free) { fail ShortOfMemory {} }
}

pub fn record(edit connection: listener.Connection, phone: Name, max_phones: Int) {
  last_line = follow(edit connection, phone, max_phones)
  connection.send(last_line)
}

// Returns the last line for the phone, so that its memory is free again by the time it reads that.
fn follow(edit connection: listener.Connection, phone: Name, max_phones: Int) -> Text {
  recording = start(phone, max_phones) else return "error: no room for another capture\n"
  connection.send("capture {recording.id}\n")

  var stream = Stream {}
  loop {
    ending = stream.apply_buffered(edit connection, recording)
    if not recording.publish(stream.collector) { return "error: the capture was forgotten\n" }

    match ending {
      none => {}
      some(:ended) => {
        end(recording.id, :ended)
        return "ok {stream.records} records\n"
      }
      some(:refused(reason)) => {
        end(recording.id, :refused(reason))
        return "error: {reason}\n"
      }
    }

    connection.mark_idle()
    connection.fill_buffer()
  }
}

// The connection owns its collector, so a phone's events are followed without a lock, and a panic
// there can't affect another phone.
type Stream { collector: Collector = Collector(), records: Size = 0, booked: Size = 0 }

type Ending = ended | refused(reason: Text)

// Applies the records that have fully arrived. Returns none if the stream goes on after them.
fn Stream.apply_buffered(
  edit self,
  edit connection: listener.Connection,
  recording: Recording,
) -> Ending? {
  while wire.first_record(connection.buffered()) is some(bytes) {
    @records += 1
    {
      decoded = wire.decode(bytes)
      if decoded is not :end { @make_room(recording) }
      match decoded {
        :declare(id, activity) => @collector.declare(id, activity)
        :event(time, event) => @collector.apply(time, event)
        :end => return :ended
      }
    } catch e {
      return :refused("record {@records}: {e}")
    }

    connection.skip(1 + bytes.size)
    if not tasks.yield_now() { fail listener.EndReason.aborted }
  }

  none
}

// Books a share at a time, so that few records take the lock.
fn Stream.make_room(edit self, recording: Recording) {
  extra = @collector.memory_needed() - memory_share
  if extra <= @booked { return }
  @booked = extra.round_up(memory_share)
  recording.book(@booked)
}
