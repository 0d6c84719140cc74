const camera = 2
const backup = 3
const photo = Job { activity: camera, operation: :read, sectors: 8 }
const archive = Job { activity: backup, operation: :write, sectors: 24 }

// Dispatches a piece now, and completes it at the given time.
fn Tracker.serve(edit self, tag: Tag, until: Time) -> List<Life> {
  @dispatch(tag)
  @advance(until)
  @complete(tag).lives
}

// Queues a read, and fails if it's refused.
fn Tracker.admit(edit self, tag: Tag) {
  @check_queue(tag)
  @queue(tag, 0, photo)
}

test "a read waits for the write ahead of it" {
  var tracker = Tracker()
  tracker.queue(1, 0, archive)
  tracker.advance(10)
  tracker.queue(2, 0, photo)
  tracker.advance(12)
  expect tracker.serve(1, 100).map(life => life.job) == [archive]

  [life] = tracker.serve(2, 105) else panic("one request should have finished")
  expect life.waits == [2, 0, 0, 88] and life.service == 5
}

test "merged requests finish together, even though one's tag has been reused" {
  var tracker = Tracker()
  tracker.queue(1, 0, photo)
  tracker.advance(5)
  tracker.queue(2, 0, photo)
  _ = tracker.merge(2, 1, :back)
  tracker.queue(2, 0, archive)
  expect tracker.serve(1, 20).map(life => life.duration()) == [20, 15]
  expect tracker.serve(2, 30).map(life => life.job) == [archive]
  expect tracker.unfinished() == 0
}

test "a split request finishes with its last piece, whichever that is" {
  (first, last) = each((1, 2), (2, 1))
  var tracker = Tracker()
  tracker.queue(1, 0, archive)
  tracker.split(1, 2, 8)
  expect tracker.serve(u32(first), 10).is_empty()
  expect tracker.serve(u32(last), 30).map(life => life.finished_at) == [30]
}

test "a request that was merged and split off again doesn't wait for the other piece" {
  var tracker = Tracker()
  tracker.queue(1, 0, archive)
  tracker.queue(2, 0, photo)
  _ = tracker.merge(2, 1, :front)
  tracker.split(1, 2, 12)
  expect tracker.serve(1, 10).map(life => life.job) == [photo]
  expect tracker.serve(2, 20).map(life => life.job) == [archive]
}

test "events that contradict what's known are refused" {
  var tracker = Tracker()
  tracker.advance(10)
  tracker.queue(1, 0, photo)
  tracker.queue(2, 0, photo)
  tracker.dispatch(2)
  expect tracker.advance(9) fails :time_went_back
  expect tracker.check_queue(1) fails :tag_in_use(1)
  expect tracker.check_split(1, 2, 4) fails :tag_in_use(2)
  expect tracker.check_split(1, 3, 8) fails :split_outside(1)
  expect tracker.check_split(2, 3, 4) fails :on_device(2)
  expect tracker.check_merge(1, 1) fails :merged_into_itself(1)
  expect tracker.check_merge(1, 2) fails :on_device(2)
  expect tracker.check_merge(2, 1) fails :on_device(2)
  expect tracker.check_dispatch(2) fails :on_device(2)
  expect tracker.check_complete(1) fails :not_on_device(1)
}

test "what's in flight is limited, and a completion makes room" {
  var tracker = Tracker()
  tracker.queue(0, 0, photo)
  tracker.split(0, 1, 4)
  for tag in 2..65_536 { tracker.admit(u32(tag)) }

  expect tracker.check_queue(70_000) fails :too_much_in_flight
  expect tracker.check_split(2, 70_000, 4) fails :too_much_in_flight
  _ = tracker.serve(0, 10)
  tracker.admit(70_000)
}

test "a request that's split and merged back takes no more room than it did" {
  side: Side = each(:back, :front)
  var tracker = Tracker()
  tracker.queue(0, 0, archive)
  for tag in 1..65_535 { tracker.admit(u32(tag)) }

  for _ in 0..3 {
    expect tracker.check_split(0, 70_000, 4) succeeds
    tracker.split(0, 70_000, 4)
    _ = tracker.merge(70_000, 0, side)
  }

  tracker.admit(70_000)
}

test "a split that cuts no request needs no room" {
  var tracker = Tracker()
  for tag in 0..65_536 { tracker.admit(u32(tag)) }

  _ = tracker.merge(1, 0, :back)
  expect tracker.check_split(0, 1, each(7, 9)) fails :too_much_in_flight
  expect tracker.check_split(0, 1, 8) succeeds
  expect tracker.check_split(70_000, 70_001, 8) succeeds
}

test "requests that have been excluded take no room" {
  is_by_loss = each(true, false)
  var tracker = Tracker()
  for tag in 0..65_536 { tracker.admit(u32(tag)) }

  if is_by_loss {
    tracker.lose(10)
  } else {
    for tag in 0..65_536 { _ = tracker.merge(u32(tag), 70_000, :back) }
  }

  for tag in 0..65_536 { tracker.admit(u32(tag)) }

  expect tracker.excluded == 65_536 and tracker.unfinished() == 65_536
}

test "a loss excludes what's in flight, and its tags can be used again" {
  var tracker = Tracker()
  tracker.queue(1, 0, archive)
  tracker.split(1, 2, 8)
  tracker.dispatch(1)
  tracker.queue(3, 0, photo)
  tracker.lose(50)
  expect tracker.excluded == 2

  expect tracker.serve(2, 60).is_empty() and tracker.serve(3, 70).is_empty()
  tracker.queue(1, 0, photo)
  tracker.advance(75)
  expect tracker.serve(1, 80).map(life => life.waits) == [[5, 0, 0, 0]]
  expect tracker.excluded == 2 and tracker.finished == 1 and tracker.stray_completions == 2
}

test "a wait behind a stray is charged to the unknown" {
  var tracker = Tracker()
  tracker.queue(1, 0, photo)
  tracker.advance(5)
  tracker.split(8, 9, 100)
  _ = tracker.serve(9, 30)
  expect tracker.serve(1, 40).map(life => life.waits) == [[5, 25, 0]]
}

test "a completion that wasn't seen being dispatched shows that the device wasn't idle" {
  var tracker = Tracker()
  tracker.lose(10)
  tracker.queue(1, 0, photo)
  tracker.advance(900)
  expect tracker.complete(9) == Completion { lives: [], was_unseen: true }
  tracker.queue(2, 0, photo)
  expect tracker.serve(1, 910).map(life => life.waits) == [[0, 890, 0]]
  expect tracker.serve(2, 920).map(life => life.waits) == [[0, 0, 10]]
}

test "a request that merges with a stray is excluded once, and its other piece is still blamed" {
  var tracker = Tracker()
  tracker.queue(1, 0, archive)
  tracker.split(1, 2, 8)
  tracker.split(2, 3, 8)
  expect tracker.merge(1, 8, :back) == [archive]
  expect tracker.merge(9, 2, :front).is_empty()
  expect tracker.excluded == 1

  tracker.queue(1, 0, photo)
  expect tracker.serve(3, 10).is_empty()
  expect tracker.serve(1, 20).map(life => life.waits) == [[0, 0, 0, 10]]
}

test "a stray on the device keeps its tag, and takes room" {
  var tracker = Tracker()
  for tag in 0..65_536 {
    tracker.check_dispatch(u32(tag))
    tracker.dispatch(u32(tag))
  }

  expect tracker.check_dispatch(70_000) fails :too_much_in_flight
  expect tracker.check_dispatch(1) fails :on_device(1)
  expect tracker.check_queue(1) fails :tag_in_use(1)
}

test "depths count pieces, from the first event on, and leave out the time of a loss" {
  var tracker = Tracker()
  tracker.advance(1000)
  tracker.queue(1, 0, archive)
  tracker.queue(2, 1, archive)
  _ = tracker.merge(2, 1, :back)
  tracker.split(1, 2, 8)
  tracker.split(2, 3, 8)
  _ = tracker.serve(1, 1010)
  tracker.lose(5000)
  tracker.advance(5010)

  depths = tracker.depths
  expect depths.observed == 20
  expect depths.queues.values().map(depth => (depth.waiting.peak, depth.on_device.peak))
    == [(3, 1), (1, 0)]
  expect depths.queues.values().map(depth => depths.mean(depth.waiting)) == [100, 0]
}

test "an activity is waiting while any of its reads is, and its writes don't count" {
  var tracker = Tracker(), activities = Activities()
  activities.declare(0, Activity { name: "camera", is_foreground: true })
  activities.declare(1, Activity { name: "backup", is_foreground: false })
  tracker.queue(1, 0, Job { ..photo, operation: :write })
  expect tracker.reads.phase(activities, camera) is :other

  tracker.queue(2, 0, photo)
  tracker.split(2, 3, 4)
  tracker.dispatch(2)
  expect tracker.reads.phase(activities, camera) is :service
    and tracker.reads.phase(activities, backup) is :other

  tracker.queue(4, 0, photo)
  expect tracker.reads.phase(activities, camera) is :waiting

  _ = tracker.serve(4, 10)
  _ = tracker.complete(2)
  expect tracker.reads.phase(activities, camera) is :waiting

  _ = tracker.serve(3, 20)
  expect tracker.reads.phase(activities, camera) is :other
}
