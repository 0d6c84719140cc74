const mail = Activity { name: "mail", is_foreground: true }
const mail_sync = Activity { name: "mail", is_foreground: false }

fn Collector.serve(edit self, tag: u32, from: Time, until: Time) {
  @apply(from, :dispatch(tag))
  @apply(until, :complete(tag))
}

test "a request keeps the activity that its id stood for when it was queued" {
  var collector = Collector()
  collector.declare(7, mail)
  collector.apply(0, :queue(1, 0, 7, :read, 8))
  collector.declare(7, mail_sync)
  collector.apply(0, :queue(2, 0, 7, :read, 8))
  collector.declare(9, mail)
  collector.serve(2, 0, 10)
  collector.serve(1, 10, 11)

  findings = collector.findings()
  expect findings.activities == [mail, mail_sync]
  expect findings.statistics.foreground_reads.waits == [0, 0, 0, 10]
}

test "requests that span a loss are counted, and aren't in the statistics" {
  var collector = Collector()
  collector.declare(1, mail)
  collector.apply(0, :queue(1, 0, 1, :read, 8))
  collector.apply(0, :queue(2, 0, 1, :read, 8))
  collector.serve(1, 1, 3)
  collector.apply(500, :loss(12))
  collector.serve(2, 600, 700)
  collector.apply(700, :queue(2, 0, 1, :read, 8))

  findings = collector.findings()
  expect findings.statistics.foreground_reads.duration == 3
  expect findings.depths.observed == 203
  expect findings.counts == Counts {
    events: 8,
    queued: 3,
    measured: 1,
    excluded: 1,
    unfinished: 1,
    losses: 1,
    events_lost: 12,
    stray_completions: 1,
  }
}

test "activities have to be declared, and only new ones count toward the limit" {
  var collector = Collector()
  expect collector.apply(0, :queue(1, 0, 5, :read, 8)) fails :undeclared_activity(5)

  for number in 0..256 {
    collector.declare(1, Activity { name: "a{number}", is_foreground: true })
  }

  expect collector.declare(2, mail) fails :too_many_activities
  collector.declare(2, Activity { name: "a255", is_foreground: true })
}

test "an open keeps the activity that its id stood for when it began" {
  var collector = Collector()
  expect collector.apply(0, :begin_open(1, 7)) fails :undeclared_activity(7)

  collector.declare(7, mail)
  collector.apply(0, :begin_open(1, 7))
  collector.declare(7, mail_sync)
  collector.declare(9, mail)
  collector.apply(0, :queue(1, 0, 7, :read, 8))
  collector.apply(0, :dispatch(1))
  collector.apply(3, :queue(2, 0, 9, :read, 8))
  collector.apply(10, :stop_open(1))

  [open] = collector.findings().opens else panic("there should be one open")
  expect open.began_with == 2
    and open.status is :measured(breakdown)
    and breakdown.waiting == [0, 0, 0, 7]
    and breakdown.other == 3
}

fn Collector.statuses(self) -> List<Text> { @opens.all.map(open => "{open.status.name}") }

test "a loss excludes the opens under way, and frees their marks" {
  var collector = Collector()
  collector.declare(1, mail)
  collector.apply(0, :begin_open(1, 1))
  collector.apply(0, :begin_open(2, 1))
  collector.apply(5, :stop_open(1))
  collector.apply(9, :loss(0))
  collector.apply(9, :stop_open(2))
  collector.apply(9, :begin_open(2, 1))
  expect collector.statuses() == ["measured", "excluded", "unfinished"]
}

test "a merge excludes an open only when it excludes one of that open's reads" {
  var collector = Collector()
  collector.declare(1, mail)
  collector.declare(2, Activity { name: "backup", is_foreground: false })
  collector.apply(0, :begin_open(1, 1))
  collector.apply(0, :begin_open(2, 1))
  collector.apply(0, :begin_open(3, 2))
  collector.apply(0, :queue(1, 0, 2, :write, 8))
  collector.apply(0, :queue(2, 0, 1, :read, 8))
  collector.apply(0, :merge(2, 1, :back))
  collector.apply(0, :split(1, 2, 12))
  collector.apply(0, each(:merge(1, 9, :back), :merge(9, 1, :front)))
  expect collector.statuses() == ["excluded", "excluded", "unfinished"]

  // The read's other piece is no longer one of the activity's reads.
  collector.apply(0, :begin_open(1, 1))
  collector.apply(5, :merge(2, 9, :back))
  collector.apply(9, :stop_open(1))
  expect collector.opens.all[3].status is :measured(breakdown) and breakdown.other == 9
}

test "unseen work moves the blame of an open under way, and not of one that has stopped" {
  var collector = Collector()
  collector.declare(1, mail)
  collector.apply(0, :begin_open(1, 1))
  collector.apply(0, :begin_open(2, 1))
  collector.apply(0, :queue(1, 0, 1, :read, 8))
  collector.serve(1, 3, 10)
  collector.apply(10, :stop_open(1))
  collector.apply(10, :complete(9))
  collector.apply(10, :stop_open(2))

  [first, second] = collector.opens.all else panic("there should be two opens")
  expect first.status is :measured(kept) and kept.waiting == [3] and kept.service == [0, 0, 7]
  expect second.status is :measured(moved) and moved.waiting == [0, 3] and moved.service == [0, 7]
}
