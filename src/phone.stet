// Handles a connection once a phone has started a capture on it.
import shared_state
import tasks
import server/config
import server/listener
import ./collector { Collector }
import ./names { Name }
import ./state { Shared, Status }
import ./wire

// The right to write to a capture. However its connection ends, the capture stops being live.
unique type Recording { id: Int } cleanup disconnect(id)

fn disconnect(id: Int) { end(id, :disconnected) }

fn end(id: Int, status: Status) {
  shared_state.change(Shared, (state, _) => state.end(id, status))
}

fn start(phone: Name) -> Recording? {
  if not config.has_memory_for_growth() { return none }
  Recording { id: try shared_state.change(Shared, (state, _) => state.start(phone)) }
}

// Returns false if the capture has been forgotten.
fn Recording.publish(self, collector: Collector) -> Bool {
  findings = Frozen.of(collector.findings())
  shared_state.change(Shared, (state, _) => state.publish(@id, findings))
}

pub fn record(edit connection: listener.Connection, phone: Name) {
  recording = start(phone) else return connection.send("error: no room for another capture\n")
  connection.send("capture {recording.id}\n")

  var stream = Stream {}
  loop {
    ending = stream.apply_buffered(edit connection)
    if not recording.publish(stream.collector) {
      return connection.send("error: the capture was forgotten\n")
    }

    match ending {
      none => {}
      some(:ended) => {
        end(recording.id, :ended)
        return connection.send("ok {stream.records} records\n")
      }
      some(:refused(reason)) => {
        end(recording.id, :refused(reason))
        return connection.send("error: {reason}\n")
      }
    }

    connection.mark_idle()
    connection.fill_buffer()
  }
}

// The connection owns its collector, so a phone's events are followed without a lock, and a panic
// there can't affect another phone.
type Stream { collector: Collector = Collector(), records: Size = 0 }

type Ending = ended | refused(reason: Text)

// Applies the records that have fully arrived. Returns none if the stream goes on after them.
fn Stream.apply_buffered(edit self, edit connection: listener.Connection) -> Ending? {
  while wire.first_record(connection.buffered()) is some(bytes) {
    @records += 1
    {
      match wire.decode(bytes) {
        :declare(id, activity) => @collector.declare(id, activity)
        :event(time, event) => @collector.apply(time, event)
        :end => return :ended
      }
    } catch e {
      return :refused("record {@records}: {e}")
    }

    connection.skip(1 + bytes.size)
    if not tasks.yield_now() { fail listener.EndReason.aborted }
  }

  none
}
