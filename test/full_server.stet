// Checks what phones and engineers still get from a server that has no room left.
import exec
import net
import random
import settings
import tasks
import ./harness {
  ask, begin, check_line, read_until, send_and_await, timed, upload, with_memory, with_server,
}
import ./traces {
  Operation, Trace, after_burst, all_used, full_share, max_activities, max_opens, ordinary,
  wide_opens, with_activities, word,
}

const no_room = "error: no room for another capture\n"
const server_full = "error: the server is full\n"

// Bursts of requests among more and more activities. A few of each burst stay in flight, so the
// allocator can't reuse the pages that they're on.
fn scattered(burst: Int, take trace: Trace = Trace {}) -> Trace {
  trace.declare(60)
  for round in 1..=15 {
    trace.use(4 * round - 1)
    first = 100_000 * round
    for tag in first..first + burst { trace.queue(tag, 0, :read) }

    for tag in first..first + burst {
      if tag % (400 / (round + 3)) != 0 { trace.serve(tag) }
    }
  }

  trace
}

// Uses memory in several ways in turn, each of which would fit in a share by itself.
fn drawn_heavy(edit rng: random.Rng) -> Trace {
  var trace = with_activities(1)
  burst = 3000 + rng.below(4400)
  is_strays = rng.below(3) == 0
  for tag in 0..burst {
    if not is_strays { trace.queue(tag, 0, :read) }
    trace.event("D", word(tag))
  }

  for tag in 0..burst { trace.event("C", word(tag)) }

  if rng.below(2) == 0 {
    for id in 0..=0xffff {
      trace.add(concat(["A", u16(id).le_bytes(), [1], "app-0".pad_end(64, '.')]))
    }
  }

  match rng.below(4) {
    0 | 1 => scattered(1900, trace)
    2 => all_used(180 + rng.below(28), trace)
    else => wide_opens(500 + rng.below(130), trace)
  }
}

// Many requests in flight, and then many rows of totals.
fn heavy() -> Trace {
  var trace = after_burst(7400)
  trace.declare(max_activities)
  for last in [254, 255] {
    trace.use(last)
    for activity in 0..160 { trace.use(activity) }
  }

  trace
}

// Every activity's read and write wait 0.256 ms, while another write of each is on the device.
fn all_delayed() -> Trace {
  var trace = Trace { step: 0 }
  trace.declare(max_activities)
  for activity in 0..max_activities {
    trace.queue(1000 + activity, activity, :write)
    trace.event("D", word(1000 + activity))
  }

  for tag in 0..2 * max_activities { trace.queue(tag, tag / 2, Operation.all[tag % 2]) }

  trace.now = 256_000
  for activity in 0..max_activities { trace.event("C", word(1000 + activity)) }

  for tag in 0..2 * max_activities { trace.serve(tag) }

  trace
}

fn connect_phones(port: net.Port, count: Int) -> List<net.Conn> {
  List.filled_by(count, _ => {
    phone = net.connect("127.0.0.1", port)
    _ = begin(phone)
    phone
  })
}

// Sends whole captures until there's no room for another.
fn fill(port: net.Port, activities: Int = 200) {
  trace = all_used(activities)
  loop {
    phone = net.connect("127.0.0.1", port)
    if not is_let_in(phone) { return }
    phone.add(trace.bytes)
    check_ends_well(phone, trace.records + 1)
  }
}

// The runtime takes a moment to give freed memory back, which makes room for a few more captures.
fn fill_to_the_brim(port: net.Port) {
  fill(port)
  for _ in 0..2 {
    _ = tasks.sleep(1200ms)
    fill(port, activities: 60)
  }
}

// Connects phones, which stay quiet, until one is told that there's no room.
fn all_phones(port: net.Port) -> List<net.Conn> {
  var phones = List<net.Conn>()
  loop {
    phone = net.connect("127.0.0.1", port)
    if not is_let_in(phone) { return phones }
    phones.push(phone)
  }
}

fn is_let_in(phone: net.Conn) -> Bool {
  phone.add("capture pixel\n")
  reply = read_until(phone, "\n")
  if reply != no_room and not reply.starts_with("capture ") { panic("a phone was told: {reply}") }
  reply != no_room
}

fn check_ends_well(phone: net.Conn, records: Int) {
  phone.add([1, 'E'])
  reply = read_until(phone, "\n")
  if reply != "ok {records} records\n" { panic("a phone was told: {reply}") }
}

fn check_ends_well_or_is_told(phone: net.Conn, records: Int) {
  phone.add([1, 'E']) catch _ {}  // If it has been told, the server may have closed by now.
  reply = read_until(phone, "\n")
  is_told =
    reply.starts_with("error: record ") and reply.ends_with(": the server is short of memory\n")
  if reply != "ok {records} records\n" and not is_told { panic("a phone was told: {reply}") }
}

fn check_heavy_phones(port: net.Port, heavy_count: Int, ordinary_count: Int) {
  heavy_phones = connect_phones(port, heavy_count)
  ordinary_phones = connect_phones(port, ordinary_count)
  fill(port)
  send_in_turn(heavy_phones, heavy())
  send_in_turn(ordinary_phones, ordinary())
  _ = tasks.sleep(500ms)

  for phone in heavy_phones { check_ends_well_or_is_told(phone, 24_390) }

  for at, phone in ordinary_phones {
    check_ends_well(phone, 2567)
    check_line(port, "summary {heavy_count + at + 1}", "status ended")
    check_line(port, "summary {heavy_count + at + 1}", "events 2506")
  }
}

fn send_in_turn(phones: [net.Conn], trace: Trace) {
  for phone in phones {
    phone.add(trace.bytes)
    _ = tasks.sleep(30ms)
  }
}

fn reports_of(port: net.Port, id: Int) -> List<List<Text>> {
  ["summary", "totals", "worst", "depths", "opens"].map(report => ask(port, "{report} {id}"))
}

// On a full server, heavy phones all send at once and stay connected. They're followed or told why
// not, and the phones that then keep to their shares get what they'd get alone.
fn check_drawn_crowd(port: net.Port, heavy_count: Int) {
  var rng = random.new(u64(heavy_count))
  modest: List<Trace> = [ordinary(), all_used(200), wide_opens(600), scattered(1800)]
  alone = modest.map(trace => reports_of(port, upload(port, trace)))
  traces = modest + List.filled_by(heavy_count, _ => drawn_heavy(edit rng))
  phones = connect_phones(port, traces.size)
  fill_to_the_brim(port)
  _ = tasks.map_index(heavy_count, number => {
    at = modest.size + number
    send_and_await(port, phones[at], modest.size + at + 1, traces[at])
  })

  for at, trace in modest { phones[at].add(trace.bytes) }

  for at, phone in phones {
    if at < modest.size {
      check_ends_well(phone, traces[at].records + 1)
      if reports_of(port, modest.size + at + 1) != alone[at] { panic("phone {at} isn't as alone") }
    } else {
      check_ends_well_or_is_told(phone, traces[at].records + 1)
    }
  }
}

// Each tick makes the server copy a phone's findings, on whichever core has the phone.
fn check_copies(port: net.Port) {
  phones = all_phones(port)
  fill_to_the_brim(port)
  trace = full_share()
  var tick = Trace {}
  tick.event("T", [])
  for phone in phones { phone.add(trace.bytes) }

  for _ in 0..300 {
    for phone in phones { phone.add(tick.bytes) }

    _ = tasks.sleep(2ms)
  }

  for phone in phones { check_ends_well(phone, trace.records + 301) }
}

// Returns none if the server says that it's full.
fn read_answer(engineer: net.Conn) -> Text? {
  var bytes = List<u8>()
  while not bytes.ends_with("\n\n") {
    bytes.append(engineer.next() else panic("an engineer was cut off after {bytes.size} bytes"))
    if bytes == server_full.bytes { return none }
  }

  bytes.utf8_lossy()
}

// The phones begin to use their shares just after the largest answer has been asked for.
fn check_large_answer(port: net.Port) {
  _ = upload(port, all_delayed())
  phones = connect_phones(port, 24)
  fill(port)
  trace = wide_opens(600)
  engineer = net.connect("127.0.0.1", port)
  engineer.add("delays 1\n")
  _ = tasks.sleep(20ms)
  for phone in phones { phone.add(trace.bytes) }

  if read_answer(engineer) is some(answer) and answer.trim().lines().size != 1 + 131_072 {
    panic("the answer isn't whole")
  }

  for phone in phones { check_ends_well(phone, 3259) }
}

fn answer_to(port: net.Port, request: Str) -> Text? {
  engineer = net.connect("127.0.0.1", port)
  engineer.add("{request}\n")
  read_answer(engineer)
}

// While the phones on a full server use their shares, engineers ask for every long table at once,
// of ended captures and of a live one. Each gets what it would from a quiet server, or an error.
fn check_busy_engineers(port: net.Port) {
  _ = upload(port, all_delayed())
  var many_opens = with_activities(1)
  for _ in 0..max_opens { many_opens.open() }

  _ = upload(port, many_opens)
  live = net.connect("127.0.0.1", port)
  _ = begin(live)
  live.add(all_delayed().bytes)
  while not ask(port, "summary 3").has("measured 768") { _ = tasks.sleep(10ms) }

  requests = [
    "delays 1", "totals 1", "worst 1 all", "opens 2", "delays 3", "totals 3", "worst 3 all",
  ]
  quiet = requests.map(request => answer_to(port, request))
  phones = all_phones(port)
  check_ends_well(phones[0], 1)  // This leaves a place for the captures that fill the server.
  fill_to_the_brim(port)

  trace = full_share()
  tasks.all(
    () => _ = tasks.map_index(3 * requests.size, number => {
      at = number % requests.size
      answer = answer_to(port, requests[at])
      if answer is not none and answer != quiet[at] { panic("`{requests[at]}` has changed") }
    }),
    () => for phone in phones[1..] { phone.add(trace.bytes) },
  )
  for phone in phones[1..] { check_ends_well(phone, trace.records + 1) }
}

fn check_two_engineers(port: net.Port) {
  engineers = [net.connect("127.0.0.1", port), net.connect("127.0.0.1", port)]
  for (request, heading) in [("captures", "capture "), ("summary 1", "phone ")] {
    for engineer in engineers {
      engineer.add("{request}\n")
      answer = read_until(engineer, "\n\n")
      if not answer.starts_with(heading) { panic("an engineer was told: {answer}") }
    }
  }
}

fn check_quiet_phones(port: net.Port) {
  phones = all_phones(port)
  check_two_engineers(port)
  for phone in phones { check_ends_well(phone, 1) }
}

// Three times as many phones as fit arrive at once, and those that are turned away stay and keep
// sending. Once they've all gone, the next crowd has the same room.
fn check_crowds(port: net.Port) {
  for _ in 0..5 {
    phones = List.filled_by(48, _ => net.connect("127.0.0.1", port))
    let_in = tasks.map(phones, phone => is_let_in(phone))
    if let_in.count(is_in => is_in) != 16 { panic("these phones were let in: {let_in}") }

    var tick = Trace {}
    tick.event("T", [])
    for _ in 0..3 {
      for phone in phones { phone.add(tick.bytes) }

      check_two_engineers(port)
    }

    for at, phone in phones {
      if let_in[at] { check_ends_well(phone, 4) }
    }
  }
}

fn main() {
  port = settings.port("PORT") else panic("PORT isn't set")
  with_memory(port, "128M", () => timed("quiet phones", () => check_quiet_phones(port)))
  with_memory(port, "1G", () => timed("quiet phones", () => check_quiet_phones(port)))
  with_memory(port, "128M", () => timed("crowds", () => check_crowds(port)))
  with_memory(port, "1G", () => timed("heavy phones", () => check_heavy_phones(port, 110, 10)))
  with_memory(port, "256M", () => timed("heavy phones", () => check_heavy_phones(port, 26, 4)))
  with_memory(port, "128M", () => timed("a drawn crowd", () => check_drawn_crowd(port, 10)))
  with_memory(port, "256M", () => timed("a drawn crowd", () => check_drawn_crowd(port, 28)))
  with_memory(port, "512M", () => timed("a drawn crowd", () => check_drawn_crowd(port, 60)))
  with_memory(port, "256M", () => timed("a large answer", () => check_large_answer(port)))
  with_memory(port, "512M", () => timed("a large answer", () => check_large_answer(port)))
  with_memory(port, "256M", () => timed("busy engineers", () => check_busy_engineers(port)))
  with_memory(port, "512M", () => timed("busy engineers", () => check_busy_engineers(port)))

  // So small a server would have just one core by default.
  small_with_cores: List<exec.EnvVar> = [
    exec.EnvVar { name: "STET_MEMORY", value: "64M" },
    exec.EnvVar { name: "STET_CORES", value: "4" },
  ]
  with_server(port, small_with_cores, () => timed("copies", () => check_copies(port)))
}
