import ./activities { Activity }

const camera = 2
const maps = 3

test "a mark is free again once its open has stopped, and stopping it twice does nothing" {
  var opens = Opens(), activities = Activities()
  activities.declare(0, Activity { name: "camera", is_foreground: true })
  opens.begin(7, camera, 0)
  expect opens.check_begin(7) fails :mark_in_use(7)

  opens.advance(10, Device(), Reads(), activities)
  opens.stop(7)
  stopped = copy opens
  opens.advance(20, Device(), Reads(), activities)
  opens.stop(7)
  expect opens == stopped and opens.check_begin(7) succeeds
  expect opens.all[0].status is :measured(breakdown) and breakdown.other == 10
}

test "only 64 opens can be under way, and only 10,000 can begin" {
  var opens = Opens()
  for mark in 0..64 { opens.begin(u32(mark), maps, 0) }

  expect opens.check_begin(64) fails :too_many_under_way
  for _ in 64..10_000 {
    opens.stop(0)
    opens.check_begin(0)
    opens.begin(0, maps, 0)
  }

  opens.stop(0)
  expect opens.check_begin(0) fails :too_many_opens
}
