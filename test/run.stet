// Checks the built server at its largest sizes, over real sockets.
import net
import settings
import tasks
import ./harness {
  ask, begin, check_line, check_size, connect, is_let_in, read_until, timed, upload, with_memory,
  with_server,
}
import ./traces {
  Trace, backlog, busy_opens, crowded, max_activities, max_in_flight, max_opens, with_activities,
  word,
}

// A million events, in which each read waits 4 µs for a write, and 3 µs for an idle device.
fn steady() -> Trace {
  var trace = with_activities(30)
  for round in 0..100_000 {
    trace.queue(1, 1 + round % 29, :write, queue: 1)
    trace.queue(0, 0, :read)
    trace.event("X", concat([word(1), word(2), word(4)]))
    trace.event("D", word(1))
    trace.event("D", word(2))
    trace.event("T", [])
    trace.event("C", word(1))
    trace.event("C", word(2))
    trace.serve(0)
  }

  trace
}

// Nearly as many requests as fit are merged into one piece, which is split and merged repeatedly.
fn one_huge_piece() -> Trace {
  var trace = with_activities(1)
  trace.queue(0, 0, :read)
  for _ in 2..max_in_flight {
    trace.queue(2, 0, :read, queue: 2)
    trace.event("F", concat([word(2), word(0)]))
  }

  for _ in 0..1000 {
    trace.event("X", concat([word(0), word(2), word(8)]))
    trace.event("M", concat([word(2), word(0)]))
  }

  trace.serve(0)
  trace
}

// A large piece is split into its requests one at a time, and they all stay in flight.
fn peeled(requests: Int) -> Trace {
  var trace = with_activities(1)
  trace.queue(0, 0, :read)
  for _ in 1..requests {
    trace.queue(2, 0, :read, queue: 2)
    trace.event("M", concat([word(2), word(0)]))
  }

  for tag in 1..requests {
    trace.event("X", concat([word(tag - 1), word(tag), word(8)]))
  }

  trace
}

// Far more requests than fit at once are excluded, half by losses and half by merges with a stray.
fn lossy(rounds: Int) -> Trace {
  var trace = with_activities(1)
  for _ in 0..rounds {
    trace.queue(0, 0, :read)
    trace.event("L", word(3))
  }

  for _ in 0..rounds {
    trace.queue(0, 0, :read)
    trace.event("M", concat([word(0), word(9)]))
  }

  trace
}

fn check_phones_at_once(port: net.Port) {
  trace = steady()
  for id in tasks.map_index(8, _ => upload(port, trace)) {
    check_line(port, "summary {id}", "measured 200000")
    check_line(port, "summary {id}", "foreground_read_wait_ms 700.000000")
    check_line(port, "blame {id}", "idle 300.000000 42.9%")
  }
}

fn check_largest_tables(port: net.Port) {
  id = upload(port, crowded())
  check_line(port, "summary {id}", "measured {max_in_flight + max_activities}")
  check_size(port, "blame {id}", max_activities + 1)
  check_size(port, "delays {id}", 2 * max_activities * (max_activities + 1))
  check_size(port, "totals {id}", 2 * max_activities)
  check_size(port, "worst {id} all", 20)
  check_size(port, "depths {id}", 256)
  for decimals in [0, 2, 4] {
    check_size(port, "blame {id} decimals {decimals}", max_activities + 1)
    check_size(port, "delays {id} decimals {decimals}", 2 * max_activities * (max_activities + 1))
    check_size(port, "totals {id} decimals {decimals}", 2 * max_activities)
    check_size(port, "worst {id} all decimals {decimals}", 20)
  }
}

fn check_most_opens(port: net.Port) {
  id = upload(port, busy_opens(max_opens - 63, also_under_way: 63))
  check_size(port, "opens {id}", max_opens)
  check_size(port, "open {id} {max_opens}", 2 * max_activities + 1)
  check_line(port, "open {id} {max_opens}", "other - 0.002000 50.0%")
  check_size(port, "opens {id} decimals 0", max_opens)

  // Each of 256 culprits has 3 or 4 ns of this open's waiting, so one of them has to get the
  // microsecond.
  waiting = ask(port, "open {id} {max_opens} decimals 3").filter(row => row.starts_with("waiting"))
  if waiting.size != max_activities or waiting.count(row => row.contains(" 0.001 ")) != 1 {
    panic("the open's waiting doesn't add up")
  }
}

fn check_largest_piece(port: net.Port) {
  check_line(port, "summary {upload(port, one_huge_piece())}", "measured {max_in_flight - 1}")
  check_line(port, "summary {upload(port, peeled(12_000))}", "unfinished 12000")
}

fn check_refused(port: net.Port, trace: Trace, reason: Str) {
  phone = connect(port)
  _ = begin(phone)
  phone.add(concat([trace.bytes, [1, 'E']]))
  reply = read_until(phone, "\n")
  if reply != "error: record {trace.records}: {reason}\n" { panic("the reply was: {reply}") }
}

fn check_limits(port: net.Port) {
  id = upload(port, lossy(100_000))
  check_line(port, "summary {id}", "excluded 200000")
  check_line(port, "summary {id}", "events_lost 300000")

  overfull = backlog(1, max_in_flight + 1)
  check_refused(port, overfull, "more than 65536 requests and pieces are in flight")
  check_refused(port, with_activities(max_activities + 1), "there are more than 256 activities")
}

fn check_most_captures(port: net.Port) {
  for _ in ask(port, "captures").size - 1..10_000 { _ = upload(port, Trace {}) }

  check_size(port, "captures", 10_000)
  if is_let_in(connect(port)) { panic("it had room") }
}

// The largest capture fits, and once its phone has gone, the next has the same room.
fn check_largest_in_turn(port: net.Port) {
  trace = crowded()
  for _ in 0..4 {
    check_line(port, "summary {upload(port, trace)}", "measured {max_in_flight + max_activities}")
  }
}

fn check_every_limit(port: net.Port) {
  id = upload(port, crowded(busy_opens(max_opens - 63, also_under_way: 63)))
  check_size(port, "opens {id}", max_opens)
}

fn main() {
  port = settings.port("PORT") else panic("PORT isn't set")
  with_server(port, [], () => {
    timed("eight phones at once", () => check_phones_at_once(port))
    timed("the largest tables", () => check_largest_tables(port))
    timed("the most opens", () => check_most_opens(port))
    timed("the largest piece", () => check_largest_piece(port))
    timed("the limits", () => check_limits(port))
    timed("the most captures", () => check_most_captures(port))
  })

  // README.md says that these are enough memory for the largest captures.
  with_memory(port, "1G", () => timed("the largest in turn", () => check_largest_in_turn(port)))
  with_memory(port, "1200M", () => timed("every limit", () => check_every_limit(port)))
}
