const camera = 2
const backup = 3
const photo = Job { activity: camera, operation: :read, sectors: 8 }

test "a wait is charged to whoever had the device, even an activity that's new since it began" {
  var device = Device()
  device.advance(100)
  var request = Request(photo, device)
  device.advance(110)
  device.occupy(backup, 64)
  device.advance(150)
  request.dispatch(8, device)
  device.advance(155)

  life = request.complete(8, device) else panic("it should have finished")
  expect life.waits == [10, 0, 0, 40]
  expect life.service == 5 and life.wait() == 50 and life.duration() == 55
}

test "a request waits again between its pieces, and finishes with the last" {
  var device = Device()
  var request = Request(photo, device)
  request.dispatch(3, device)
  device.advance(5)
  expect request.complete(3, device) is none
  device.occupy(backup, 64)
  device.advance(25)
  request.dispatch(5, device)
  device.advance(32)

  life = request.complete(5, device) else panic("it should have finished")
  expect life.waits == [0, 0, 0, 20] and life.service == 12
}

test "pieces that overlap on the device are served once" {
  var device = Device()
  var request = Request(photo, device)
  request.dispatch(4, device)
  device.advance(5)
  request.dispatch(4, device)
  device.advance(10)
  expect request.complete(4, device) is none
  device.advance(12)

  life = request.complete(4, device) else panic("it should have finished")
  expect life.wait() == 0 and life.service == 12
}

test "a wait can be charged to the unknown instead" {
  var device = Device()
  var request = Request(photo, device)
  device.occupy(backup, 64)
  device.advance(20)
  request.dispatch(8, device)
  device.blame_unknown()

  life = request.complete(8, device) else panic("it should have finished")
  expect life.waits == [0, 20]
}

test "only the wait until the latest revision is charged to the unknown" {
  var device = Device()
  device.occupy(backup, 64)
  device.advance(100)
  var request = Request(photo, device)
  device.advance(105)
  device.blame_unknown()
  request.dispatch(3, device)
  device.advance(107)
  expect request.complete(3, device) is none
  device.advance(110)
  device.blame_unknown()
  device.advance(130)
  request.dispatch(5, device)

  life = request.complete(5, device) else panic("it should have finished")
  expect life.waits == [0, 8, 0, 20] and life.service == 2
}
