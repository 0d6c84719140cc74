// Writes the records that the scripts' phones send.

// These are README.md's limits.
pub const max_activities = 256
pub const max_queues = 256
pub const max_in_flight = 65_536
pub const max_opens = 10_000

pub type Operation = read | write

// A phone's records. Its clock goes on by `step` nanoseconds after each event.
pub data Trace {
  bytes: List<u8> = [],
  records: Int = 0,
  events: Int = 0,
  now: u64 = 0,
  step: u64 = 1000,
}

pub fn Trace.add(edit self, record: [u8]) {
  @bytes.push(u8(record.size))
  @bytes.extend(record)
  @records += 1
}

pub fn Trace.event(edit self, kind: Str, fields: [u8]) {
  @add(concat([kind, @now.le_bytes(), fields]))
  @events += 1
  @now += @step
}

pub fn word(number: Int) -> [u8; 4] { u32(number).le_bytes() }

// Every request has 8 sectors.
pub fn Trace.queue(edit self, tag: Int, activity: Int, operation: Operation, queue: Int = 0) {
  write: u8 = if operation is :write { 1 } else { 0 }
  @event("Q", concat([word(tag), [u8(queue)], u16(activity).le_bytes(), [write], word(8)]))
}

pub fn Trace.serve(edit self, tag: Int) {
  @event("D", word(tag))
  @event("C", word(tag))
}

// Finishes a read and a write, which gives the activity two rows of totals.
pub fn Trace.use(edit self, activity: Int) {
  for operation in Operation.all {
    @queue(max_in_flight, activity, operation)
    @serve(max_in_flight)
  }
}

// An open of the first activity, in which one read waits and is served.
pub fn Trace.open(edit self) {
  @event("B", concat([word(64), [0, 0]]))
  @queue(0, 0, :read)
  @serve(0)
  @event("S", word(64))
}

// Only the first activity is in the foreground.
pub fn Trace.declare(edit self, count: Int) {
  for id in 0..count {
    name = "app-{id}".pad_end(64, '.')
    @add(concat(["A", u16(id).le_bytes(), [if id == 0 { 1 } else { 0 }], name]))
  }
}

pub fn with_activities(count: Int) -> Trace {
  var trace = Trace {}
  trace.declare(count)
  trace
}

// Requests that all stay in flight, after the last activity has been on the device. Each of them
// then keeps a time for every activity. They take the operations and the queues in turn.
pub fn backlog(
  activities: Int,
  requests: Int,
  operations: [Operation] = [:read, :write],
  queues: Int = max_queues,
) -> Trace {
  var trace = with_activities(activities)
  trace.use(activities - 1)
  for tag in 0..requests {
    trace.queue(tag, 0, operations[tag % operations.size], tag % queues)
  }

  trace
}

// What README.md says that a phone's 4 MB is enough for.
pub fn ordinary() -> Trace { backlog(60, 2500, operations: [:read], queues: 1) }

// As many requests as fit all wait at once, on every queue. Every activity delays the reads and the
// writes of every other.
pub fn crowded(take trace: Trace = with_activities(max_activities)) -> Trace {
  for tag in 0..max_activities { trace.queue(tag, tag, Operation.all[tag % 2], queue: tag) }

  for tag in 0..max_activities { trace.serve(tag) }

  for tag in 0..max_in_flight {
    trace.queue(tag, tag / 2 % max_activities, Operation.all[tag % 2], queue: tag % max_queues)
  }

  for tag in 0..max_in_flight { trace.serve(tag) }

  trace
}

// Each open keeps a time for every activity, so 600 of them nearly fill a share.
pub fn wide_opens(opens: Int, take trace: Trace = Trace {}) -> Trace {
  trace.declare(max_activities)
  trace.queue(max_in_flight + 1, max_activities - 1, :write)
  trace.event("D", word(max_in_flight + 1))
  for _ in 0..opens { trace.open() }

  trace
}

// Every activity is on the device throughout these opens, so each open keeps a time for them all.
pub fn busy_opens(opens: Int, also_under_way: Int = 0) -> Trace {
  var trace = with_activities(max_activities)
  for activity in 0..max_activities {
    trace.queue(1 + activity, activity, :write, queue: activity)
    trace.event("D", word(1 + activity))
  }

  for mark in 0..also_under_way { trace.event("B", concat([word(mark), [0, 0]])) }

  for _ in 0..opens { trace.open() }

  for mark in 0..also_under_way { trace.event("S", word(mark)) }

  for activity in 0..max_activities { trace.event("C", word(1 + activity)) }

  trace
}

// Each activity is used twice, so that all the rows of totals have a time for every activity.
pub fn all_used(activities: Int, take trace: Trace = Trace { step: 0 }) -> Trace {
  trace.declare(activities)
  for round in 0..2 * activities { trace.use(round % activities) }

  trace
}

// These reads are in flight at once, and leave the server's tables large when they finish.
pub fn after_burst(reads: Int) -> Trace {
  var trace = Trace { step: 0 }
  trace.declare(1)
  for tag in 0..reads { trace.queue(tag, 0, :read) }

  for tag in 0..reads { trace.serve(tag) }

  trace
}

// footprint.stet allows 48 bytes for each time in the totals. These activities have 414 rows of 209
// times, which is 99% of a share, and with one more the phone would have to book more memory.
const most_used_in_a_share = 207

// The largest totals that fit in a share, on top of what a burst has left behind.
pub fn full_share() -> Trace { all_used(most_used_in_a_share, after_burst(4000)) }
