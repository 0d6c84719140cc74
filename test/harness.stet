// What the scripts share: writing traces, starting the built server, and talking to it.
import error
import exec
import net
import tasks
import unix

pub const max_activities = 256
pub const max_in_flight = 65_536
pub const max_opens = 10_000

// The records that a phone sends. Its clock goes on by `step` nanoseconds after each event.
pub data Trace { bytes: List<u8> = [], records: Int = 0, now: u64 = 0, step: u64 = 1000 }

pub fn Trace.add(edit self, record: [u8]) {
  @bytes.push(u8(record.size))
  @bytes.extend(record)
  @records += 1
}

pub fn Trace.event(edit self, kind: Str, fields: [u8]) {
  @add(concat([kind, @now.le_bytes(), fields]))
  @now += @step
}

pub fn word(number: Int) -> [u8; 4] { u32(number).le_bytes() }

// Makes a read if the tag is even, and a write if it's odd.
pub fn Trace.queue(edit self, tag: Int, activity: Int) {
  @event("Q", concat([
    word(tag),
    [u8(tag % 256)],
    u16(activity).le_bytes(),
    [u8(tag % 2)],
    word(8),
  ]))
}

// Queues a read or a write with any tag, on queue 0.
pub fn Trace.request(edit self, tag: Int, activity: Int, is_write: Bool = false) {
  write: u8 = if is_write { 1 } else { 0 }
  @event("Q", concat([word(tag), [0], u16(activity).le_bytes(), [write], word(8)]))
}

pub fn Trace.serve(edit self, tag: Int) {
  @event("D", word(tag))
  @event("C", word(tag))
}

// Finishes a read and a write, which gives the activity two rows of totals.
pub fn Trace.use(edit self, activity: Int) {
  for is_write in [false, true] {
    @request(max_in_flight, activity, is_write)
    @serve(max_in_flight)
  }
}

// An open of the first activity, in which one read waits and is served.
pub fn Trace.open(edit self) {
  @event("B", concat([word(64), [0, 0]]))
  @queue(0, 0)
  @serve(0)
  @event("S", word(64))
}

// Only the first activity is in the foreground.
pub fn Trace.declare(edit self, count: Int) {
  for id in 0..count {
    name = "app-{id}".pad_end(64, '.')
    @add(concat(["A", u16(id).le_bytes(), [if id == 0 { 1 } else { 0 }], name]))
  }
}

pub fn with_activities(count: Int) -> Trace {
  var trace = Trace {}
  trace.declare(count)
  trace
}

// Each open keeps a time for every activity, so 600 of them nearly fill a share.
pub fn wide_opens(opens: Int, take trace: Trace = Trace {}) -> Trace {
  trace.declare(max_activities)
  trace.request(max_in_flight + 1, max_activities - 1, is_write: true)
  trace.event("D", word(max_in_flight + 1))
  for _ in 0..opens { trace.open() }

  trace
}

pub fn read_until(client: net.Conn, ending: Str) -> Text {
  var bytes = List<u8>()
  while not bytes.ends_with(ending) {
    bytes.append(client.next() else panic("it closed after: {bytes.utf8_lossy()}"))
  }

  bytes.utf8_lossy()
}

// Starts a capture, and returns its id.
pub fn begin(client: net.Conn) -> Int {
  client.add("capture pixel\n")
  read_until(client, "\n").trim().trim_prefix("capture ").to_int() else panic("no capture")
}

// Sends a whole capture, and returns its id and the server's last line.
pub fn stream(port: net.Port, trace: Trace) -> (Int, Text) {
  client = net.connect("127.0.0.1", port)
  id = begin(client)
  client.add(trace.bytes)
  client.add([1, 'E'])
  (id, read_until(client, "\n"))
}

// Sends a capture that should be accepted, and returns its id.
pub fn upload(port: net.Port, trace: Trace) -> Int {
  (id, reply) = stream(port, trace)
  if reply != "ok {trace.records + 1} records\n" { panic("the capture failed: {reply}") }
  id
}

// Returns the lines of an answer, with one space between columns.
pub fn ask(port: net.Port, request: Str) -> List<Text> {
  client = net.connect("127.0.0.1", port)
  client.add("{request}\n")
  read_until(client, "\n\n").trim().lines().map(line => line.words().list().join(" "))
}

pub fn check_line(port: net.Port, request: Str, line: Str) {
  if not ask(port, request).has(line) { panic("`{request}` doesn't have `{line}`") }
}

pub fn timed(what: Str, work: fn() fails error.Error) {
  start = Clock.monotonic()
  work()
  Console.print("{what}: {(Clock.monotonic() - start).ms()} ms")
}

pub fn send_and_await(port: net.Port, phone: net.Conn, id: Int, trace: Trace) -> List<Text> {
  phone.add(trace.bytes) catch _ {}  // The summary says whether it was cut off.
  loop {
    summary = ask(port, "summary {id}")
    if summary.has("events {trace.now / 1000}") or not summary.has("status live") { return summary }
    _ = tasks.sleep(10ms)
  }
}

pub fn with_server(port: net.Port, variables: List<exec.EnvVar>, work: fn() fails error.Error) {
  program = Env.get("PROGRAM") else panic("PROGRAM isn't set")
  command = exec.any_program(program, ["--listen", "127.0.0.1:{port}"])
  options = exec.Start { output: :pipe, error: :inherit, settings: variables }
  :started(server) = exec.start(command, options) else panic("the server didn't start")
  if Exec.stream(server, :output)?.next() is none { panic("the server didn't start") }

  work()

  // On Windows, :term is a kill.
  stopped = exec.stop(server, :term, 10s)
  if stopped is not :exited(0) and Process.system() is not :windows {
    panic("the server didn't stop cleanly")
  }
}

pub fn with_memory(port: net.Port, limit: Setting, work: fn() fails error.Error) {
  with_server(port, [exec.EnvVar { name: "STET_MEMORY", value: limit }], work)
}
