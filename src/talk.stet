// Reads a connection's commands, which are lines of text, and answers them.
import net
import runtime
import shared_state
import tasks
import server/listener
import ./footprint
import ./memory
import ./names { Name }
import ./phone
import ./reports { Report }
import ./rounding { Decimals, all_decimals }
import ./state { Shared }

const max_line_size = 256
const max_wait_for_memory = 30s
const no_such_capture = "error: no such capture\n"

// The server takes one connection for each 2 MB of its memory, and one phone for each 8 MB. The
// other connections take little memory. They're for engineers, and for phones that are being turned
// away.
const server_memory_per_connection = 2 << 20
const server_memory_per_phone = 8 << 20

// Phones leave these even if it's the file descriptors that run out first.
const connections_for_engineers = 2

pub const options: listener.Options = listener.Options {
  shutdown_timeout: 4s,
  files_per_connection: 0,
  // The listener divides only half of the memory by this.
  memory_per_connection: server_memory_per_connection / 2,
  limits: tasks.Limits { cpu: :per_slice(10s), memory: memory.max_per_connection },
}

fn max_phones() -> Int {
  connections = options.effective_max_connections() - connections_for_engineers
  limit = runtime.read(:memory_limit) else return connections
  min(limit / server_memory_per_phone, connections)
}

type Command = capture(phone: Name) | engineer(Request)

type Request =
  | captures
  | report(Report, capture_id: Int, decimals: Decimals)
  | forget(capture_id: Int)

fn parse_command(line: [u8]) -> Command? {
  words = (try line.utf8()).words().list()
  match words {
    ["capture", name] => :capture(try names.parse(name))
    ["captures"] => :engineer(:captures)
    ["depths", id] => :engineer(:report(:depths, try parse_id(id), all_decimals))
    ["forget", id] => :engineer(:forget(try parse_id(id)))
    [.., "decimals", digit] => {
      :engineer(try parse_with_times(words[..words.size - 2], try parse_decimals(digit)))
    }
    else => :engineer(try parse_with_times(words, all_decimals))
  }
}

// Reads one of the requests whose answers show times.
fn parse_with_times(words: [Str], decimals: Decimals) -> Request? {
  match words {
    ["summary", id] => :report(:summary, try parse_id(id), decimals)
    ["blame", id] => :report(:blame, try parse_id(id), decimals)
    ["delays", id] => :report(:delays, try parse_id(id), decimals)
    ["totals", id] => :report(:totals, try parse_id(id), decimals)
    ["worst", id] => :report(:worst_foreground_reads, try parse_id(id), decimals)
    ["worst", id, "all"] => :report(:worst, try parse_id(id), decimals)
    ["opens", id] => :report(:opens, try parse_id(id), decimals)
    ["open", id, number] => :report(:open(try parse_id(number)), try parse_id(id), decimals)
    else => none
  }
}

fn parse_decimals(word: Str) -> Decimals? {
  if word.size == 1 { Decimals.of(try word.parse_digits(10)) } else { none }
}

fn parse_id(word: Str) -> Int? { Int.of(try word.parse_digits(10)) }

pub fn handle_connection(edit connection: listener.Connection) {
  loop {
    connection.mark_idle()
    line = connection.read_line(max_line_size)
    match parse_command(line) {
      some(:capture(name)) => return phone.record(edit connection, name, max_phones())
      some(:engineer(request)) => {
        lines = answer(edit connection, request)
        connection.send("{lines}\n")
      }
      // This closes the connection, since the client may be speaking some other protocol.
      none => return connection.send("error: not a command\n")
    }
  }
}

// Each line of an answer ends with a newline, and none is blank. A long one is sent in pieces, and
// this returns the last.
fn answer(edit connection: listener.Connection, request: Request) -> Text {
  match request {
    :captures => answer_with_captures(edit connection)
    :report(report, id, decimals) => answer_with_report(edit connection, report, id, decimals)
    :forget(id) => {
      was_there = shared_state.change(Shared, (state, _) => state.forget(id))
      if was_there { "ok\n" } else { no_such_capture }
    }
  }
}

fn answer_with_captures(edit connection: listener.Connection) -> Text {
  needed = footprint.of_captures_list(shared_state.read(Shared, state => state.count()))
  _booking = needed.map(bytes => wait_for_memory(edit connection, bytes))
  all = shared_state.read(Shared, state => state.all())
  reports.captures_table(all, piece => connection.send(piece))
}

fn answer_with_report(
  edit connection: listener.Connection,
  report: Report,
  id: Int,
  decimals: Decimals,
) -> Text {
  var attempt = try_report(edit connection, report, id, decimals, booked: 0)
  loop {
    match take attempt {
      :answered(last_piece) => return last_piece
      :needs(bytes) => {
        _booking = wait_for_memory(edit connection, bytes)
        attempt = try_report(edit connection, report, id, decimals, booked: bytes)
      }
    }
  }
}

type Attempt = answered(last_piece: Text) | needs(bytes: Size)

// Keeping the findings during a wait would take the memory that it's waiting for. So each attempt
// reads them again, and may find that they've outgrown what was booked.
fn try_report(
  edit connection: listener.Connection,
  report: Report,
  id: Int,
  decimals: Decimals,
  booked: Size,
) -> Attempt {
  capture =
    shared_state.read(Shared, state => state.capture(id)) else return :answered(no_such_capture)

  if reports.bytes_to_book(report, capture) is some(bytes) and bytes > booked {
    return :needs(bytes)
  }

  :answered(reports.lay_out(report, capture, decimals, piece => connection.send(piece)))
}

fn wait_for_memory(edit connection: listener.Connection, bytes: Size) -> memory.Booking {
  connection.flush()  // Earlier answers needn't wait for this one.
  memory.wait_to_book(:answer(bytes), max_wait_for_memory) else fail listener.EndReason.full
}

// The listener calls this whenever a connection ends, unless handle_connection returned normally.
pub fn send_goodbye(socket: net.Conn, reason: listener.EndReason) {
  match reason {
    // The bookings should keep the runtime from stopping anyone. If it does, they're still told.
    :full | :stopped(:memory) => _ = Net.write(socket, "error: the server is full\n")
    :too_long => _ = Net.write(socket, "error: not a command\n")
    :draining | :idle | :stopped(_) | :closed | :aborted => {}
  }
}
