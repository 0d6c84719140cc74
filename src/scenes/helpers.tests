// What the scenes share: playing a phone, and asking as an engineer.
import server/scenarios { close, write_bytes }
import /src/encoding { encode }
import /src/model_reports as expected
import /src/shorthand

// The camera's reads are stuck behind a backup's split write, and an update's write is waiting too.
pub const stuck_launch: List<Str> = [
  "1000: A 4 update bg, Q 1 backup write 512, X 1 2 256, D 1",
  "1100: Q 3 camera read 8 on 1, Q 4 camera read 8 on 1, M 4 3. 1200: Q 4 update write 768",
  "1400: C 1, D 2",
]

// The update then gets the device before the camera does.
pub const slow_launch: List<Str> =
  stuck_launch + ["1400: D 4. 1800: C 2, C 4. 1850: D 3. 2000: C 3"]

// The latest time that a phone can send.
pub const latest_ms = "9223372036854.775807"

pub fn bytes_of(moments: [Str]) -> List<u8> { encode(shorthand.records_of(moments)) }

// What a phone sends to start a capture, declare the shorthand's activities and report the events.
pub fn live_capture(moments: [Str]) -> List<u8> {
  concat(["capture pixel\n", encode(shorthand.declarations), bytes_of(moments)])
}

pub fn whole_capture(moments: [Str]) -> List<u8> { live_capture(moments) + encode([:end]) }

// Sends on the named connection, which stays open, and returns what arrives within a second.
pub fn send(connection: Str, bytes: [u8]) -> Text {
  write_bytes(connection, bytes, 1s).bytes().utf8_lossy()
}

// Sends a whole capture on a new connection, and returns what the phone is told.
pub fn play(moments: [Str]) -> Text {
  reply = send("player", whole_capture(moments))
  close("player")
  reply
}

// Returns the lines of an answer, with one space between columns.
pub fn ask(question: Str) -> List<Text> {
  answer = send("engineer", "{question}\n")
  expect answer.ends_with("\n\n")
  expected.lines_of(answer)
}

// Returns an answer's rows without the headings, and with whole milliseconds written as `80`.
pub fn rows(question: Str) -> List<Text> {
  ask(question)[1..].map(row => row.replace(".000000", ""))
}

// Checks that the first capture's summary has these lines, among its others.
pub fn expect_in_summary(lines: [Str]) {
  summary = ask("summary 1")
  for line in lines { expect summary.has(line) }
}
