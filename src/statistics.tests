import ./device { Device }
import ./requests { Job, Request }

const camera = 2
const backup = 3

// A request that waits behind the backup, and is then served at once.
fn life(activity: Culprit, operation: Operation, wait: Nanos, queued_at: Nanos = 0) -> Life {
  var device = Device()
  device.advance(queued_at)
  device.occupy(backup, 8)
  var request = Request(Job { activity, operation, sectors: 8 }, device)
  device.advance(queued_at + wait)
  request.dispatch(8, device)
  request.complete(8, device) else panic("it should have finished")
}

test "only foreground reads count as foreground reads" {
  var statistics = Statistics()
  statistics.add(life(camera, :read, 10), true)
  statistics.add(life(camera, :read, 30), true)
  statistics.add(life(camera, :write, 500), true)
  statistics.add(life(backup, :read, 900), false)

  reads = statistics.foreground_reads
  expect reads.requests == 2 and reads.waits == [0, 0, 0, 40] and reads.longest_wait == 30
  expect statistics.totals.values().map(totals => totals.wait()) == [40, 500, 900]
  expect statistics.worst_foreground_reads.lives.map(one => one.wait()) == [30, 10]
  expect statistics.worst.lives.map(one => one.wait()) == [900, 500, 30, 10]
}

test "the worst waits are the first twenty of a stable sort" (waits: List<u8>) {
  var statistics = Statistics(), all = List<Life>()
  for at, wait in waits + waits + waits {
    all.push(life(camera, :read, wait, queued_at: at))
    statistics.add(all[at], true)
  }

  sorted = all.filter(one => one.wait() > 0).sorted_by(one => -one.wait())
  expect statistics.worst.lives.map(one => one.queued_at)
    == sorted.first_items(20).map(one => one.queued_at)
}

test "the longest waits can be added up" {
  var statistics = Statistics()
  for _ in 0..3 { statistics.add(life(camera, :read, Int.max_value()), true) }

  expect statistics.foreground_reads.wait() == 3 * i128(Int.max_value())
}
