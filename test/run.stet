// Checks the built server at its largest sizes, over real sockets.
import net
import random
import settings
import tasks
import ./harness {
  ask, begin, check_line, read_until, send_and_await, stream, timed, upload, with_memory,
  with_server,
}
import ./traces {
  Operation, Trace, backlog, max_activities, max_in_flight, max_opens, max_queues, wide_opens,
  with_activities, word,
}

// A million events, in which each read waits 4 µs for a write, and 3 µs for an idle device.
fn steady() -> Trace {
  var trace = with_activities(30)
  for round in 0..100_000 {
    trace.queue(1, 1 + round % 29, :write, queue: 1)
    trace.queue(0, 0, :read)
    trace.event("X", concat([word(1), word(2), word(4)]))
    trace.event("D", word(1))
    trace.event("D", word(2))
    trace.event("T", [])
    trace.event("C", word(1))
    trace.event("C", word(2))
    trace.serve(0)
  }

  trace
}

// As many requests as fit all wait at once, on every queue. Every activity delays the reads and the
// writes of every other.
fn crowded(take trace: Trace = with_activities(max_activities)) -> Trace {
  for tag in 0..max_activities { trace.queue(tag, tag, Operation.all[tag % 2], queue: tag) }

  for tag in 0..max_activities { trace.serve(tag) }

  for tag in 0..max_in_flight {
    trace.queue(tag, tag / 2 % max_activities, Operation.all[tag % 2], queue: tag % max_queues)
  }

  for tag in 0..max_in_flight { trace.serve(tag) }

  trace
}

// Every activity is on the device throughout these opens, so each open keeps a time for them all.
fn busy_opens(opens: Int, also_under_way: Int = 0) -> Trace {
  var trace = with_activities(max_activities)
  for activity in 0..max_activities {
    trace.queue(1 + activity, activity, :write, queue: activity)
    trace.event("D", word(1 + activity))
  }

  for mark in 0..also_under_way { trace.event("B", concat([word(mark), [0, 0]])) }

  for _ in 0..opens { trace.open() }

  for mark in 0..also_under_way { trace.event("S", word(mark)) }

  for activity in 0..max_activities { trace.event("C", word(1 + activity)) }

  trace
}

// Nearly as many requests as fit are merged into one piece, which is split and merged repeatedly.
fn one_huge_piece() -> Trace {
  var trace = with_activities(1)
  trace.queue(0, 0, :read)
  for _ in 2..max_in_flight {
    trace.queue(2, 0, :read, queue: 2)
    trace.event("F", concat([word(2), word(0)]))
  }

  for _ in 0..1000 {
    trace.event("X", concat([word(0), word(2), word(8)]))
    trace.event("M", concat([word(2), word(0)]))
  }

  trace.serve(0)
  trace
}

// A large piece is split into its requests one at a time, and they all stay in flight.
fn peeled(requests: Int) -> Trace {
  var trace = with_activities(1)
  trace.queue(0, 0, :read)
  for _ in 1..requests {
    trace.queue(2, 0, :read, queue: 2)
    trace.event("M", concat([word(2), word(0)]))
  }

  for tag in 1..requests {
    trace.event("X", concat([word(tag - 1), word(tag), word(8)]))
  }

  trace
}

// Far more requests than fit at once are excluded, half by losses and half by merges with a stray.
fn lossy(rounds: Int) -> Trace {
  var trace = with_activities(1)
  for _ in 0..rounds {
    trace.queue(0, 0, :read)
    trace.event("L", word(3))
  }

  for _ in 0..rounds {
    trace.queue(0, 0, :read)
    trace.event("M", concat([word(0), word(9)]))
  }

  trace
}

// Fills the room in flight with some of everything that can take it.
fn drawn_greedy(edit rng: random.Rng) -> Trace {
  room = max_in_flight >> rng.below(6)
  requests = room / 2 + rng.below(room / 2)
  var trace = backlog(max_activities >> rng.below(3), requests)
  for tag in requests..room {
    match rng.below(3) {
      0 => trace.event("X", concat([word(tag - requests), word(tag), word(4)]))
      1 => trace.event("D", word(tag))
      else => trace.queue(tag, 0, Operation.all[tag % 2], queue: tag % max_queues)
    }
  }

  // Half of the phones then finish most of their requests with one completion.
  if rng.below(2) == 0 {
    for tag in 1..requests { trace.event("M", concat([word(tag), word(0)])) }

    trace.serve(0)
  }

  trace
}

fn check_size(port: net.Port, request: Str, rows: Int) {
  found = ask(port, request).size - 1
  if found != rows { panic("`{request}` has {found} rows") }
}

fn check_phones_at_once(port: net.Port) {
  trace = steady()
  for id in tasks.map_index(8, _ => upload(port, trace)) {
    check_line(port, "summary {id}", "measured 200000")
    check_line(port, "summary {id}", "foreground_read_wait_ms 700.000000")
    check_line(port, "blame {id}", "idle 300.000000 42.9%")
  }
}

fn check_largest_tables(port: net.Port) {
  id = upload(port, crowded())
  check_line(port, "summary {id}", "measured {max_in_flight + max_activities}")
  check_size(port, "blame {id}", max_activities + 1)
  check_size(port, "delays {id}", 2 * max_activities * (max_activities + 1))
  check_size(port, "totals {id}", 2 * max_activities)
  check_size(port, "worst {id} all", 20)
  check_size(port, "depths {id}", 256)
  for decimals in [0, 2, 4] {
    check_size(port, "blame {id} decimals {decimals}", max_activities + 1)
    check_size(port, "delays {id} decimals {decimals}", 2 * max_activities * (max_activities + 1))
    check_size(port, "totals {id} decimals {decimals}", 2 * max_activities)
    check_size(port, "worst {id} all decimals {decimals}", 20)
  }
}

fn check_most_opens(port: net.Port) {
  id = upload(port, busy_opens(max_opens - 63, also_under_way: 63))
  check_size(port, "opens {id}", max_opens)
  check_size(port, "open {id} {max_opens}", 2 * max_activities + 1)
  check_line(port, "open {id} {max_opens}", "other - 0.002000 50.0%")
  check_size(port, "opens {id} decimals 0", max_opens)

  // Each of 256 culprits has 3 or 4 ns of this open's waiting, so one of them has to get the
  // microsecond.
  waiting = ask(port, "open {id} {max_opens} decimals 3").filter(row => row.starts_with("waiting"))
  if waiting.size != max_activities or waiting.count(row => row.contains(" 0.001 ")) != 1 {
    panic("the open's waiting doesn't add up")
  }
}

fn check_largest_piece(port: net.Port) {
  check_line(port, "summary {upload(port, one_huge_piece())}", "measured {max_in_flight - 1}")
  check_line(port, "summary {upload(port, peeled(12_000))}", "unfinished 12000")
}

fn check_refused(port: net.Port, trace: Trace, reason: Str) {
  (_, reply) = stream(port, trace)
  if reply != "error: record {trace.records}: {reason}\n" { panic("the reply was: {reply}") }
}

fn check_limits(port: net.Port) {
  id = upload(port, lossy(100_000))
  check_line(port, "summary {id}", "excluded 200000")
  check_line(port, "summary {id}", "events_lost 300000")

  overfull = backlog(1, max_in_flight + 1)
  check_refused(port, overfull, "more than 65536 requests and pieces are in flight")
  check_refused(port, with_activities(max_activities + 1), "there are more than 256 activities")
}

fn check_most_captures(port: net.Port) {
  for _ in ask(port, "captures").size - 1..10_000 { _ = upload(port, Trace {}) }

  check_size(port, "captures", 10_000)
  client = net.connect("127.0.0.1", port)
  client.add("capture pixel\n")
  if read_until(client, "\n") != "error: no room for another capture\n" { panic("it had room") }
}

// Sends a trace without ending it, and returns the capture's summary once the server has taken all
// of it, or has stopped taking it.
fn hold(port: net.Port, phone: net.Conn, trace: Trace) -> List<Text> {
  send_and_await(port, phone, begin(phone), trace)
}

// Together, the greedy phones would need more memory than the server has.
fn check_greedy_phones(port: net.Port) {
  ordinary = net.connect("127.0.0.1", port)
  id = begin(ordinary)
  var phones = List<net.Conn>()
  for requests in List.filled(8, max_in_flight) + List.filled(16, 4000) + List.filled(16, 800) {
    phone = net.connect("127.0.0.1", port)
    _ = hold(port, phone, backlog(max_activities, requests))
    phones.push(phone)
  }

  ordinary.add(backlog(60, 1000).bytes)
  ordinary.add([1, 'E'])
  if not read_until(ordinary, "\n").starts_with("ok ") { panic("the ordinary phone was refused") }
  check_line(port, "summary {id}", "unfinished 1000")
  check_line(port, "summary {upload(port, backlog(60, 1000))}", "unfinished 1000")
}

// Whatever the phones have in flight, each is either followed or told why not.
fn check_nobody_is_cut_off(port: net.Port) {
  var rng = random.new(1), phones = List<net.Conn>()
  for _ in 0..60 {
    phone = net.connect("127.0.0.1", port)
    status = hold(port, phone, drawn_greedy(edit rng))[1]
    if status != "status live" and not status.ends_with("the server is short of memory") {
      panic("a phone has {status}")
    }

    phones.push(phone)
    _ = upload(port, backlog(60, 1000))
  }
}

// The largest capture fits, and once its phone has gone, the next has the same room.
fn check_largest_in_turn(port: net.Port) {
  trace = crowded()
  for _ in 0..4 {
    check_line(port, "summary {upload(port, trace)}", "measured {max_in_flight + max_activities}")
  }
}

// Together, these phones' opens would need more memory than the server has. One that's told so
// still has the reports that its accepted records give.
fn check_greedy_opens(port: net.Port) {
  ordinary = net.connect("127.0.0.1", port)
  id = begin(ordinary)
  trace = busy_opens(max_opens)
  alone = ask(port, "opens {upload(port, trace)}")
  var phones = List<net.Conn>(), refused = 0
  for greedy_id in id + 2..id + 22 {
    phone = net.connect("127.0.0.1", port)
    summary = hold(port, phone, trace)
    phones.push(phone)
    if summary[1] != "status live" {
      if not summary[1].ends_with("the server is short of memory") { panic("it has {summary[1]}") }
      refused += 1
    }

    events = summary[2].trim_prefix("events ").to_int() else panic("it has {summary[2]}")
    stopped = min((events - 2 * max_activities) / 5, max_opens)
    measured = ask(port, "opens {greedy_id}").filter(line => not line.contains("unfinished"))
    if measured != alone[..1 + stopped] { panic("capture {greedy_id} has other opens than alone") }
  }

  if refused == 0 { panic("the server was never short of memory") }
  ordinary.add(busy_opens(12).bytes)
  ordinary.add([1, 'E'])
  if not read_until(ordinary, "\n").starts_with("ok ") { panic("the ordinary phone was refused") }
  check_size(port, "opens {id}", 12)
}

// On a server that's half full, more phones connect than there are shares left, and only then use
// them. Each is either followed to its end, or told at the start that there's no room.
fn check_shares_are_kept(port: net.Port) {
  trace = wide_opens(600)
  for _ in 0..20 { _ = upload(port, trace) }

  var phones = List<net.Conn>()
  for _ in 0..15 {
    phone = net.connect("127.0.0.1", port)
    phone.add("capture pixel\n")
    if read_until(phone, "\n") != "error: no room for another capture\n" { phones.push(phone) }
  }

  if phones.is_empty() { panic("no phone was let in") }
  for phone in phones {
    phone.add(concat([trace.bytes, [1, 'E']]))
    if not read_until(phone, "\n").starts_with("ok ") { panic("a phone was refused its share") }
  }

  check_size(port, "opens {20 + phones.size}", 600)
}

fn check_every_limit(port: net.Port) {
  id = upload(port, crowded(busy_opens(max_opens - 63, also_under_way: 63)))
  check_size(port, "opens {id}", max_opens)
}

// Each of these engineers asks for the largest table, and stops reading it, as a pager does.
// Together, their answers would need more memory than the server has.
fn check_stalled_readers(port: net.Port) {
  id = upload(port, crowded())
  var engineers = List<net.Conn>()
  for _ in 0..40 {
    engineer = net.connect("127.0.0.1", port)
    engineer.add("delays {id}\n")
    if engineer.next() is none { panic("an engineer was cut off") }
    engineers.push(engineer)
  }

  check_size(port, "delays {id}", 2 * max_activities * (max_activities + 1))
}

fn main() {
  port = settings.port("PORT") else panic("PORT isn't set")
  with_server(port, [], () => {
    timed("eight phones at once", () => check_phones_at_once(port))
    timed("the largest tables", () => check_largest_tables(port))
    timed("the most opens", () => check_most_opens(port))
    timed("the largest piece", () => check_largest_piece(port))
    timed("the limits", () => check_limits(port))
    timed("the most captures", () => check_most_captures(port))
  })

  with_memory(port, "1G", () => timed("the largest in turn", () => check_largest_in_turn(port)))
  with_memory(port, "1G", () => timed("stalled readers", () => check_stalled_readers(port)))
  with_memory(port, "1G", () => timed("drawn phones", () => check_nobody_is_cut_off(port)))
  with_memory(port, "1G", () => timed("greedy phones", () => check_greedy_phones(port)))
  with_memory(port, "1G", () => timed("greedy opens", () => check_greedy_opens(port)))
  with_memory(port, "128M", () => timed("shares", () => check_shares_are_kept(port)))
  with_memory(port, "1200M", () => timed("every limit", () => check_every_limit(port)))
}
