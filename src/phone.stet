// Handles a connection once a phone has started a capture on it.
import shared_state
import server/config
import server/listener
import ./names { Name }
import ./state { Shared, Status }

// The right to write to a capture. However its connection ends, the capture stops being live.
unique type Recording { id: Int } cleanup disconnect(id)

fn disconnect(id: Int) { end(id, :disconnected) }

fn end(id: Int, status: Status) {
  shared_state.change(Shared, (state, _) => state.end(id, status))
}

fn start(phone: Name) -> Recording? {
  if not config.has_memory_for_growth() { return none }
  Recording { id: try shared_state.change(Shared, (state, _) => state.start(phone)) }
}

pub fn record(edit connection: listener.Connection, phone: Name) {
  recording = start(phone) else return connection.send("error: no room for another capture\n")
  connection.send("capture {recording.id}\n")
  loop {
    connection.mark_idle()
    connection.fill_buffer()
    connection.skip(connection.buffered().size)
  }
}
