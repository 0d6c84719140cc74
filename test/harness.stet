// What the scripts share: starting the built server, and talking to it.
import error
import exec
import net
import tasks
import unix
import ./traces { Trace }

pub fn read_until(client: net.Conn, ending: Str) -> Text {
  var bytes = List<u8>()
  while not bytes.ends_with(ending) {
    bytes.append(client.next() else panic("it closed after: {bytes.utf8_lossy()}"))
  }

  bytes.utf8_lossy()
}

// Starts a capture, and returns its id.
pub fn begin(client: net.Conn) -> Int {
  client.add("capture pixel\n")
  read_until(client, "\n").trim().trim_prefix("capture ").to_int() else panic("no capture")
}

// Sends a whole capture, and returns its id and the server's last line.
pub fn stream(port: net.Port, trace: Trace) -> (Int, Text) {
  client = net.connect("127.0.0.1", port)
  id = begin(client)
  client.add(trace.bytes)
  client.add([1, 'E'])
  (id, read_until(client, "\n"))
}

// Sends a capture that should be accepted, and returns its id.
pub fn upload(port: net.Port, trace: Trace) -> Int {
  (id, reply) = stream(port, trace)
  if reply != "ok {trace.records + 1} records\n" { panic("the capture failed: {reply}") }
  id
}

// Returns the lines of an answer, with one space between columns.
pub fn ask(port: net.Port, request: Str) -> List<Text> {
  client = net.connect("127.0.0.1", port)
  client.add("{request}\n")
  read_until(client, "\n\n").trim().lines().map(line => line.words().list().join(" "))
}

pub fn check_line(port: net.Port, request: Str, line: Str) {
  if not ask(port, request).has(line) { panic("`{request}` doesn't have `{line}`") }
}

pub fn timed(what: Str, work: fn() fails error.Error) {
  start = Clock.monotonic()
  work()
  Console.print("{what}: {(Clock.monotonic() - start).ms()} ms")
}

// Sends a capture's first records, and returns its summary once the server has taken them all, or
// has stopped taking them.
pub fn send_and_await(port: net.Port, phone: net.Conn, id: Int, trace: Trace) -> List<Text> {
  phone.add(trace.bytes) catch _ {}  // The summary says whether it was cut off.
  loop {
    summary = ask(port, "summary {id}")
    if summary.has("events {trace.events}") or not summary.has("status live") { return summary }
    _ = tasks.sleep(10ms)
  }
}

pub fn with_server(port: net.Port, variables: List<exec.EnvVar>, work: fn() fails error.Error) {
  program = Env.get("PROGRAM") else panic("PROGRAM isn't set")
  command = exec.any_program(program, ["--listen", "127.0.0.1:{port}"])
  options = exec.Start { output: :pipe, error: :inherit, settings: variables }
  :started(server) = exec.start(command, options) else panic("the server didn't start")
  if Exec.stream(server, :output)?.next() is none { panic("the server didn't start") }

  work()

  // On Windows, :term is a kill.
  stopped = exec.stop(server, :term, 10s)
  if stopped is not :exited(0) and Process.system() is not :windows {
    panic("the server didn't stop cleanly")
  }
}

pub fn with_memory(port: net.Port, limit: Setting, work: fn() fails error.Error) {
  with_server(port, [exec.EnvVar { name: "STET_MEMORY", value: limit }], work)
}
