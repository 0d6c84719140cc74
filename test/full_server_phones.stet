// Checks that phones keep their shares on a server that has little or no memory left.
import exec
import net
import random
import settings
import tasks
import ./harness {
  all_phones, ask, begin, check_accepted, check_ends_well, check_line, check_size, connect,
  connect_phones, fill, fill_to_the_brim, is_let_in, read_until, timed, upload, with_memory,
  with_server,
}
import ./traces {
  Operation, Trace, after_burst, all_used, backlog, busy_opens, full_share, max_activities,
  max_in_flight, max_opens, max_queues, ordinary, wide_opens, with_activities, word,
}

// Bursts of requests among more and more activities. A few of each burst stay in flight, so the
// allocator can't reuse the pages that they're on.
fn scattered(burst: Int, take trace: Trace = Trace {}) -> Trace {
  trace.declare(60)
  for round in 1..=15 {
    trace.use(4 * round - 1)
    first = 100_000 * round
    for tag in first..first + burst { trace.queue(tag, 0, :read) }

    for tag in first..first + burst {
      if tag % (400 / (round + 3)) != 0 { trace.serve(tag) }
    }
  }

  trace
}

// Fills the room in flight with some of everything that can take it.
fn drawn_greedy(edit rng: random.Rng) -> Trace {
  room = max_in_flight >> rng.below(6)
  requests = room / 2 + rng.below(room / 2)
  var trace = backlog(max_activities >> rng.below(3), requests)
  for tag in requests..room {
    match rng.below(3) {
      0 => trace.event("X", concat([word(tag - requests), word(tag), word(4)]))
      1 => trace.event("D", word(tag))
      else => trace.queue(tag, 0, Operation.all[tag % 2], queue: tag % max_queues)
    }
  }

  // Half of the phones then finish most of their requests with one completion.
  if rng.below(2) == 0 {
    for tag in 1..requests { trace.event("M", concat([word(tag), word(0)])) }

    trace.serve(0)
  }

  trace
}

// Uses memory in several ways in turn, each of which would fit in a share by itself.
fn drawn_heavy(edit rng: random.Rng) -> Trace {
  var trace = with_activities(1)
  burst = 3000 + rng.below(4400)
  is_strays = rng.below(3) == 0
  for tag in 0..burst {
    if not is_strays { trace.queue(tag, 0, :read) }
    trace.event("D", word(tag))
  }

  for tag in 0..burst { trace.event("C", word(tag)) }

  if rng.below(2) == 0 {
    for id in 0..=0xffff {
      trace.add(concat(["A", u16(id).le_bytes(), [1], "app-0".pad_end(64, '.')]))
    }
  }

  match rng.below(4) {
    0 | 1 => scattered(1900, trace)
    2 => all_used(180 + rng.below(28), trace)
    else => wide_opens(500 + rng.below(130), trace)
  }
}

// Many requests in flight, and then many rows of totals.
fn heavy() -> Trace {
  var trace = after_burst(7400)
  trace.declare(max_activities)
  for last in [254, 255] {
    trace.use(last)
    for activity in 0..160 { trace.use(activity) }
  }

  trace
}

fn check_ends_well_or_is_told(phone: net.Conn, records: Int) {
  phone.add([1, 'E']) catch _ {}  // If it has been told, the server may have closed by now.
  reply = read_until(phone, "\n")
  is_told =
    reply.starts_with("error: record ") and reply.ends_with(": the server is short of memory\n")
  if reply != "ok {records} records\n" and not is_told { panic("a phone was told: {reply}") }
}

// Sends a capture's first records, and returns its summary once the server has taken them all, or
// has stopped taking them.
fn send_and_await(port: net.Port, phone: net.Conn, id: Int, trace: Trace) -> List<Text> {
  phone.add(trace.bytes) catch _ {}  // The summary says whether it was cut off.
  loop {
    summary = ask(port, "summary {id}")
    if summary.has("events {trace.events}") or not summary.has("status live") { return summary }
    _ = tasks.sleep(10ms)
  }
}

// Sends a trace without ending it, and returns the capture's summary once the server has taken all
// of it, or has stopped taking it.
fn hold(port: net.Port, phone: net.Conn, trace: Trace) -> List<Text> {
  send_and_await(port, phone, begin(phone), trace)
}

// Together, the greedy phones would need more memory than the server has.
fn check_greedy_phones(port: net.Port) {
  modest = connect(port)
  id = begin(modest)
  var phones = List<net.Conn>()
  for requests in List.filled(8, max_in_flight) + List.filled(16, 4000) + List.filled(16, 800) {
    phone = connect(port)
    _ = hold(port, phone, backlog(max_activities, requests))
    phones.push(phone)
  }

  small = backlog(60, 1000)
  check_accepted(modest, small)
  check_line(port, "summary {id}", "unfinished 1000")
  check_line(port, "summary {upload(port, small)}", "unfinished 1000")
}

// Whatever the phones have in flight, each is either followed or told why not.
fn check_nobody_is_cut_off(port: net.Port) {
  var rng = random.new(1), phones = List<net.Conn>()
  for _ in 0..60 {
    phone = connect(port)
    status = hold(port, phone, drawn_greedy(edit rng))[1]
    if status != "status live" and not status.ends_with("the server is short of memory") {
      panic("a phone has {status}")
    }

    phones.push(phone)
    _ = upload(port, backlog(60, 1000))
  }
}

// Together, these phones' opens would need more memory than the server has. One that's told so
// still has the reports that its accepted records give.
fn check_greedy_opens(port: net.Port) {
  modest = connect(port)
  id = begin(modest)
  trace = busy_opens(max_opens)
  alone = ask(port, "opens {upload(port, trace)}")
  var phones = List<net.Conn>(), refused = 0
  for greedy_id in id + 2..id + 22 {
    phone = connect(port)
    summary = hold(port, phone, trace)
    phones.push(phone)
    if summary[1] != "status live" {
      if not summary[1].ends_with("the server is short of memory") { panic("it has {summary[1]}") }
      refused += 1
    }

    events = summary[2].trim_prefix("events ").to_int() else panic("it has {summary[2]}")
    stopped = min((events - 2 * max_activities) / 5, max_opens)
    measured = ask(port, "opens {greedy_id}").filter(line => not line.contains("unfinished"))
    if measured != alone[..1 + stopped] { panic("capture {greedy_id} has other opens than alone") }
  }

  if refused == 0 { panic("the server was never short of memory") }
  check_accepted(modest, busy_opens(12))
  check_size(port, "opens {id}", 12)
}

// On a server that's half full, more phones connect than there are shares left, and only then use
// them. Each is either followed to its end, or told at the start that there's no room.
fn check_shares_are_kept(port: net.Port) {
  trace = wide_opens(600)
  for _ in 0..20 { _ = upload(port, trace) }

  var phones = List<net.Conn>()
  for _ in 0..15 {
    phone = connect(port)
    if is_let_in(phone) { phones.push(phone) }
  }

  if phones.is_empty() { panic("no phone was let in") }
  for phone in phones { check_accepted(phone, trace) }

  check_size(port, "opens {20 + phones.size}", 600)
}

fn check_smallest_server(port: net.Port) {
  phone = connect(port)
  _ = begin(phone)
  phone.add(ordinary().bytes)
  check_ends_well(phone, 2567)
}

fn check_heavy_phones(port: net.Port, heavy_count: Int, ordinary_count: Int) {
  heavy_phones = connect_phones(port, heavy_count)
  ordinary_phones = connect_phones(port, ordinary_count)
  fill(port)
  send_in_turn(heavy_phones, heavy())
  send_in_turn(ordinary_phones, ordinary())
  _ = tasks.sleep(500ms)

  for phone in heavy_phones { check_ends_well_or_is_told(phone, 24_390) }

  for at, phone in ordinary_phones {
    check_ends_well(phone, 2567)
    check_line(port, "summary {heavy_count + at + 1}", "status ended")
    check_line(port, "summary {heavy_count + at + 1}", "events 2506")
  }
}

fn send_in_turn(phones: [net.Conn], trace: Trace) {
  for phone in phones {
    phone.add(trace.bytes)
    _ = tasks.sleep(30ms)
  }
}

fn reports_of(port: net.Port, id: Int) -> List<List<Text>> {
  ["summary", "totals", "worst", "depths", "opens"].map(report => ask(port, "{report} {id}"))
}

// On a full server, heavy phones all send at once and stay connected. They're followed or told why
// not, and the phones that then keep to their shares get what they'd get alone.
fn check_drawn_crowd(port: net.Port, heavy_count: Int) {
  var rng = random.new(u64(heavy_count))
  modest: List<Trace> = [ordinary(), all_used(200), wide_opens(600), scattered(1800)]
  alone = modest.map(trace => reports_of(port, upload(port, trace)))
  traces = modest + List.filled_by(heavy_count, _ => drawn_heavy(edit rng))
  phones = connect_phones(port, traces.size)
  fill_to_the_brim(port)
  _ = tasks.map_index(heavy_count, number => {
    at = modest.size + number
    send_and_await(port, phones[at], modest.size + at + 1, traces[at])
  })

  for at, trace in modest { phones[at].add(trace.bytes) }

  for at, phone in phones {
    if at < modest.size {
      check_ends_well(phone, traces[at].records + 1)
      if reports_of(port, modest.size + at + 1) != alone[at] { panic("phone {at} isn't as alone") }
    } else {
      check_ends_well_or_is_told(phone, traces[at].records + 1)
    }
  }
}

// Each tick makes the server copy a phone's findings, on whichever core has the phone.
fn check_copies(port: net.Port) {
  phones = all_phones(port)
  fill_to_the_brim(port)
  trace = full_share()
  var tick = Trace {}
  tick.event("T", [])
  for phone in phones { phone.add(trace.bytes) }

  for _ in 0..300 {
    for phone in phones { phone.add(tick.bytes) }

    _ = tasks.sleep(2ms)
  }

  for phone in phones { check_ends_well(phone, trace.records + 301) }
}

fn main() {
  port = settings.port("PORT") else panic("PORT isn't set")
  with_memory(port, "24M", () => timed("the smallest server", () => check_smallest_server(port)))
  with_memory(port, "1G", () => timed("drawn phones", () => check_nobody_is_cut_off(port)))
  with_memory(port, "1G", () => timed("greedy phones", () => check_greedy_phones(port)))
  with_memory(port, "1G", () => timed("greedy opens", () => check_greedy_opens(port)))
  with_memory(port, "128M", () => timed("shares", () => check_shares_are_kept(port)))
  with_memory(port, "1G", () => timed("heavy phones", () => check_heavy_phones(port, 110, 10)))
  with_memory(port, "256M", () => timed("heavy phones", () => check_heavy_phones(port, 26, 4)))
  with_memory(port, "128M", () => timed("a drawn crowd", () => check_drawn_crowd(port, 10)))
  with_memory(port, "256M", () => timed("a drawn crowd", () => check_drawn_crowd(port, 28)))
  with_memory(port, "512M", () => timed("a drawn crowd", () => check_drawn_crowd(port, 60)))

  // So small a server would have just one core by default.
  small_with_cores: List<exec.EnvVar> = [
    exec.EnvVar { name: "STET_MEMORY", value: "64M" },
    exec.EnvVar { name: "STET_CORES", value: "4" },
  ]
  with_server(port, small_with_cores, () => timed("copies", () => check_copies(port)))
}
