// With 5 decimals the unit is 10, so these times read as tenths of it.
const tens: Decimals = 5

test "a time goes to the nearest, and a half to the even digit" {
  expect [0, 4, 5, 6, 10, 15, 25, 996].map(time => nearest(time, tens))
    == [0, 0, 0, 10, 10, 20, 20, 1000]
  expect List.filled_by(7, decimals => nearest(1_405_316_372, decimals)) == [
    1_405_000_000, 1_405_300_000, 1_405_320_000, 1_405_316_000, 1_405_316_400, 1_405_316_370,
    1_405_316_372,
  ]
}

test "service takes up what the nearest wait and total leave" {
  expect request_times(12, 31, tens) == RequestTimes { wait: 10, service: 30, total: 40 }
  expect request_times(4, 4, tens) == RequestTimes { wait: 0, service: 10, total: 10 }
  expect request_times(6, 6, tens) == RequestTimes { wait: 10, service: 0, total: 10 }
}

test "a service that fits is kept, even between halves that would go opposite ways" {
  expect request_times(5, 10, tens) == RequestTimes { wait: 0, service: 10, total: 10 }
  expect request_times(15, 10, tens) == RequestTimes { wait: 20, service: 10, total: 30 }
}

test "parts go to the nearest when that adds up" {
  expect apportion([5, 15, 0, 32], 50, tens) == [0, 20, 0, 30]
  expect apportion([], 0, tens).is_empty()
}

test "the parts closest to a half go the other way, and the earlier wins a tie" {
  expect apportion([3, 4, 20, 2], 30, tens) == [0, 10, 20, 0]
  expect apportion([7, 6, 20, 8], 40, tens) == [10, 0, 20, 10]
  expect apportion([4, 4, 4, 4, 4], 20, tens) == [10, 10, 0, 0, 0]
  expect apportion([6, 6, 6, 6, 6], 30, tens) == [10, 10, 10, 0, 0]
}

test "the whole needn't be the nearest" {
  expect apportion([10, 1], 20, tens) == [10, 10]
  expect apportion([10, 9], 10, tens) == [10, 0]
}
