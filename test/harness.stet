// What the scripts share: starting the built server, and talking to it.
import error
import exec
import net
import tasks
import unix
import ./traces { Trace, all_used }

const no_room = "error: no room for another capture\n"

pub fn connect(port: net.Port) -> net.Conn { net.connect("127.0.0.1", port) }

pub fn read_until(client: net.Conn, ending: Str) -> Text {
  var bytes = List<u8>()
  while not bytes.ends_with(ending) {
    bytes.append(client.next() else panic("it closed after: {bytes.utf8_lossy()}"))
  }

  bytes.utf8_lossy()
}

// Starts a capture, and returns its id.
pub fn begin(client: net.Conn) -> Int {
  client.add("capture pixel\n")
  read_until(client, "\n").trim().trim_prefix("capture ").to_int() else panic("no capture")
}

pub fn is_let_in(phone: net.Conn) -> Bool {
  phone.add("capture pixel\n")
  reply = read_until(phone, "\n")
  if reply != no_room and not reply.starts_with("capture ") { panic("a phone was told: {reply}") }
  reply != no_room
}

pub fn connect_phones(port: net.Port, count: Int) -> List<net.Conn> {
  List.filled_by(count, _ => {
    phone = connect(port)
    _ = begin(phone)
    phone
  })
}

// Connects phones, which stay quiet, until one is told that there's no room.
pub fn all_phones(port: net.Port) -> List<net.Conn> {
  var phones = List<net.Conn>()
  loop {
    phone = connect(port)
    if not is_let_in(phone) { return phones }
    phones.push(phone)
  }
}

pub fn check_ends_well(phone: net.Conn, records: Int) {
  phone.add([1, 'E'])
  reply = read_until(phone, "\n")
  if reply != "ok {records} records\n" { panic("a phone was told: {reply}") }
}

// Sends all of a capture that has been started, and ends it.
pub fn check_accepted(phone: net.Conn, trace: Trace) {
  phone.add(trace.bytes)
  check_ends_well(phone, trace.records + 1)
}

// Sends a whole capture that should be accepted, and returns its id.
pub fn upload(port: net.Port, trace: Trace) -> Int {
  phone = connect(port)
  id = begin(phone)
  check_accepted(phone, trace)
  id
}

// Sends whole captures until there's no room for another.
pub fn fill(port: net.Port, activities: Int = 200) {
  trace = all_used(activities)
  loop {
    phone = connect(port)
    if not is_let_in(phone) { return }
    check_accepted(phone, trace)
  }
}

// The runtime takes a moment to give freed memory back, which makes room for a few more captures.
pub fn fill_to_the_brim(port: net.Port) {
  fill(port)
  for _ in 0..2 {
    _ = tasks.sleep(1200ms)
    fill(port, activities: 60)
  }
}

// Returns the lines of an answer, with one space between columns.
pub fn ask(port: net.Port, request: Str) -> List<Text> {
  client = connect(port)
  client.add("{request}\n")
  read_until(client, "\n\n").trim().lines().map(line => line.words().list().join(" "))
}

pub fn check_line(port: net.Port, request: Str, line: Str) {
  if not ask(port, request).has(line) { panic("`{request}` doesn't have `{line}`") }
}

pub fn check_size(port: net.Port, request: Str, rows: Int) {
  found = ask(port, request).size - 1
  if found != rows { panic("`{request}` has {found} rows") }
}

pub fn timed(what: Str, work: fn() fails error.Error) {
  start = Clock.monotonic()
  work()
  Console.print("{what}: {(Clock.monotonic() - start).ms()} ms")
}

pub fn with_server(port: net.Port, variables: List<exec.EnvVar>, work: fn() fails error.Error) {
  program = Env.get("PROGRAM") else panic("PROGRAM isn't set")
  command = exec.any_program(program, ["--listen", "127.0.0.1:{port}"])
  options = exec.Start { output: :pipe, error: :inherit, settings: variables }
  :started(server) = exec.start(command, options) else panic("the server didn't start")
  if Exec.stream(server, :output)?.next() is none { panic("the server didn't start") }

  work()

  // On Windows, :term is a kill.
  stopped = exec.stop(server, :term, 10s)
  if stopped is not :exited(0) and Process.system() is not :windows {
    panic("the server didn't stop cleanly")
  }
}

pub fn with_memory(port: net.Port, limit: Setting, work: fn() fails error.Error) {
  with_server(port, [exec.EnvVar { name: "STET_MEMORY", value: limit }], work)
}
