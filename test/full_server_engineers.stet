// Checks what engineers still get from a server whose connections or memory are running out.
import net
import settings
import tasks
import ./harness {
  all_phones, ask, begin, check_ends_well, check_size, connect, connect_phones, fill,
  fill_to_the_brim, is_let_in, read_until, timed, upload, with_memory,
}
import ./traces {
  Operation, Trace, crowded, full_share, max_activities, max_opens, wide_opens, with_activities,
  word,
}

const server_full = "error: the server is full\n"

// Every activity's read and write wait 0.256 ms, while another write of each is on the device.
fn all_delayed() -> Trace {
  var trace = Trace { step: 0 }
  trace.declare(max_activities)
  for activity in 0..max_activities {
    trace.queue(1000 + activity, activity, :write)
    trace.event("D", word(1000 + activity))
  }

  for tag in 0..2 * max_activities { trace.queue(tag, tag / 2, Operation.all[tag % 2]) }

  trace.now = 256_000
  for activity in 0..max_activities { trace.event("C", word(1000 + activity)) }

  for tag in 0..2 * max_activities { trace.serve(tag) }

  trace
}

// Returns none if the server says that it's full.
fn read_answer(engineer: net.Conn) -> Text? {
  var bytes = List<u8>()
  while not bytes.ends_with("\n\n") {
    bytes.append(engineer.next() else panic("an engineer was cut off after {bytes.size} bytes"))
    if bytes == server_full.bytes { return none }
  }

  bytes.utf8_lossy()
}

fn answer_to(port: net.Port, request: Str) -> Text? {
  engineer = connect(port)
  engineer.add("{request}\n")
  read_answer(engineer)
}

// The engineers connect one at a time, and stay.
fn check_most_engineers(port: net.Port, most: Int) {
  engineers = List.filled_by(most, _ => {
    engineer = connect(port)
    check_is_answered(engineer)
    engineer
  })

  if answer_to(port, "forget 1") is some(answer) { panic("one too many was told: {answer}") }
  for engineer in engineers { check_is_answered(engineer) }
}

fn check_is_answered(engineer: net.Conn) {
  engineer.add("forget 1\n")
  if read_answer(engineer) != "error: no such capture\n\n" { panic("an engineer wasn't answered") }
}

fn check_two_engineers(port: net.Port) {
  engineers = [connect(port), connect(port)]
  for (request, heading) in [("captures", "capture "), ("summary 1", "phone ")] {
    for engineer in engineers {
      engineer.add("{request}\n")
      answer = read_until(engineer, "\n\n")
      if not answer.starts_with(heading) { panic("an engineer was told: {answer}") }
    }
  }
}

fn check_quiet_phones(port: net.Port) {
  phones = all_phones(port)
  check_two_engineers(port)
  for phone in phones { check_ends_well(phone, 1) }
}

// Three times as many phones as fit arrive at once, and those that are turned away stay and keep
// sending. Once they've all gone, the next crowd has the same room.
fn check_crowds(port: net.Port) {
  for _ in 0..5 {
    phones = List.filled_by(48, _ => connect(port))
    let_in = tasks.map(phones, phone => is_let_in(phone))
    if let_in.count(is_in => is_in) != 16 { panic("these phones were let in: {let_in}") }

    var tick = Trace {}
    tick.event("T", [])
    for _ in 0..3 {
      for phone in phones { phone.add(tick.bytes) }

      check_two_engineers(port)
    }

    for at, phone in phones {
      if let_in[at] { check_ends_well(phone, 4) }
    }
  }
}

// Each of these engineers asks for the largest table, and stops reading it, as a pager does.
// Together, their answers would need more memory than the server has.
fn check_stalled_readers(port: net.Port) {
  id = upload(port, crowded())
  var engineers = List<net.Conn>()
  for _ in 0..40 {
    engineer = connect(port)
    engineer.add("delays {id}\n")
    if engineer.next() is none { panic("an engineer was cut off") }
    engineers.push(engineer)
  }

  check_size(port, "delays {id}", 2 * max_activities * (max_activities + 1))
}

// The phones begin to use their shares just after the largest answer has been asked for.
fn check_large_answer(port: net.Port) {
  _ = upload(port, all_delayed())
  phones = connect_phones(port, 24)
  fill(port)
  trace = wide_opens(600)
  engineer = connect(port)
  engineer.add("delays 1\n")
  _ = tasks.sleep(20ms)
  for phone in phones { phone.add(trace.bytes) }

  if read_answer(engineer) is some(answer) and answer.trim().lines().size != 1 + 131_072 {
    panic("the answer isn't whole")
  }

  for phone in phones { check_ends_well(phone, 3259) }
}

// While the phones on a full server use their shares, engineers ask for every long table at once,
// of ended captures and of a live one. Each gets what it would from a quiet server, or an error.
fn check_busy_engineers(port: net.Port) {
  _ = upload(port, all_delayed())
  var many_opens = with_activities(1)
  for _ in 0..max_opens { many_opens.open() }

  _ = upload(port, many_opens)
  live = connect(port)
  _ = begin(live)
  live.add(all_delayed().bytes)
  while not ask(port, "summary 3").has("measured 768") { _ = tasks.sleep(10ms) }

  requests = [
    "delays 1", "totals 1", "worst 1 all", "opens 2", "delays 3", "totals 3", "worst 3 all",
  ]
  quiet = requests.map(request => answer_to(port, request))
  phones = all_phones(port)
  check_ends_well(phones[0], 1)  // This leaves a place for the captures that fill the server.
  fill_to_the_brim(port)

  trace = full_share()
  tasks.all(
    () => _ = tasks.map_index(3 * requests.size, number => {
      at = number % requests.size
      answer = answer_to(port, requests[at])
      if answer is not none and answer != quiet[at] { panic("`{requests[at]}` has changed") }
    }),
    () => for phone in phones[1..] { phone.add(trace.bytes) },
  )
  for phone in phones[1..] { check_ends_well(phone, trace.records + 1) }
}

fn main() {
  port = settings.port("PORT") else panic("PORT isn't set")
  with_memory(port, "128M", () => timed("the most engineers", () => check_most_engineers(port, 64)))
  with_memory(port, "128M", () => timed("quiet phones", () => check_quiet_phones(port)))
  with_memory(port, "1G", () => timed("quiet phones", () => check_quiet_phones(port)))
  with_memory(port, "128M", () => timed("crowds", () => check_crowds(port)))
  with_memory(port, "1G", () => timed("stalled readers", () => check_stalled_readers(port)))
  with_memory(port, "256M", () => timed("a large answer", () => check_large_answer(port)))
  with_memory(port, "512M", () => timed("a large answer", () => check_large_answer(port)))
  with_memory(port, "256M", () => timed("busy engineers", () => check_busy_engineers(port)))
  with_memory(port, "512M", () => timed("busy engineers", () => check_busy_engineers(port)))
}
