const camera = 2
const backup = 3

test "time is idle until something is on the device" {
  var device = Device()
  device.advance(10)
  device.occupy(camera, 8)
  device.advance(25)
  device.vacate(camera, 8)
  device.advance(26)
  expect device.charged == [11, 0, 15]
}

test "activities share the time by their sectors, and rounding loses nothing" {
  var device = Device()
  device.occupy(camera, 8)
  device.occupy(backup, 16)
  device.advance(100)
  expect device.charged == [0, 0, 33, 67]
}

test "nobody is blamed while a stray is on the device" {
  var device = Device()
  device.occupy(camera, 8)
  device.add_stray()
  device.advance(10)
  device.remove_stray()
  device.advance(15)
  expect device.charged == [0, 10, 5]
}

test "a cleared device is idle" {
  var device = Device()
  device.occupy(camera, 8)
  device.add_stray()
  device.clear()
  device.advance(10)
  expect device.charged == [10, 0, 0]
}

test "the longest span can be shared between the largest requests" {
  var device = Device()
  device.occupy(camera, 0xffff_ffff)
  device.occupy(backup, 0xffff_ffff)
  device.advance(Int.max_value())
  expect device.charged == [0, 0, (1 << 62) - 1, 1 << 62]
}

test "a span's shares are what it would be charged as" {
  var device = Device()
  device.advance(7)
  expect device.shares(100) == [100, 0]

  device.occupy(camera, 8)
  device.occupy(backup, 16)
  expect device.shares(100) == [0, 0, 33, 67]

  device.add_stray()
  expect device.shares(100) == [0, 100, 0, 0]
}
