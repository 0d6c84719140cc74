// Rounds times to fewer decimals of a millisecond, so that those which added up still do.
//
// A rounded time is still in nanoseconds. It's a multiple of the unit of its last digit.
import ./breakdown { Breakdown }

// How many digits a time has after the point.
pub type Decimals = Int where 0 <= it <= 6

// This shows every nanosecond.
pub const all_decimals: Decimals = 6

// The nanoseconds in one unit of the last digit.
pub table unit_of(decimals: Decimals) -> Int {
  0    => 1_000_000
  1    => 100_000
  2    => 10_000
  3    => 1000
  4    => 100
  5    => 10
  else => 1
}

// A half goes to the even digit.
pub fn nearest(time: i128, decimals: Decimals) -> i128 {
  if decimals == all_decimals { return time }  // The usual case needs no 128-bit division.
  unit = unit_of(decimals)
  units = time.mul_div(1, unit, :half_even) else panic("the unit is positive")
  units * unit
}

// The times of a request, or of many together.
pub data RequestTimes { wait: i128, service: i128, total: i128 }

// The wait is always the nearest, since tables are sorted by it and several of them show it.
pub fn request_times(wait: i128, service: i128, decimals: Decimals) -> RequestTimes {
  rounded_wait = nearest(wait, decimals)

  // If the wait and the total end in halves that go opposite ways, what's between them is a whole
  // unit off. The service fits then, so it's kept, and the total's half goes the other way.
  rounded_service = if service % unit_of(decimals) == 0 {
    service
  } else {
    nearest(wait + service, decimals) - rounded_wait
  }

  RequestTimes {
    wait: rounded_wait,
    service: rounded_service,
    total: rounded_wait + rounded_service,
  }
}

pub data OpenTimes { waiting: i128, service: i128, other: i128, total: i128 }

// The total is always the nearest, since opens are sorted by it.
pub fn open_times(breakdown: Breakdown, decimals: Decimals) -> OpenTimes {
  total = nearest(breakdown.length, decimals)
  parts: [i128; 3] = [breakdown.waiting.sum(), breakdown.service.sum(), breakdown.other]
  rounded = apportion(parts, total, decimals)
  OpenTimes { waiting: rounded[0], service: rounded[1], other: rounded[2], total }
}

// Rounds the parts so that they add up to `whole`, which is their sum rounded up or down. Each goes
// to the nearest, and then those closest to a half go the other way until the sum is right. Of two
// that tie, the earlier gets the unit.
pub fn apportion(parts: [i128], whole: i128, decimals: Decimals) -> List<i128> {
  unit = unit_of(decimals)
  var rounded = parts.map(part => nearest(part, decimals))
  var missing = whole - rounded.sum()
  while missing > 0 {
    rounded[furthest_below(rounded, parts)] += unit
    missing -= unit
  }

  while missing < 0 {
    rounded[furthest_above(rounded, parts)] -= unit
    missing += unit
  }

  rounded
}

// Returns the first of those that tie.
fn furthest_below(rounded: [i128], parts: [i128]) -> Int {
  var found = 0
  for at, part in parts {
    if part - rounded[at] > parts[found] - rounded[found] { found = at }
  }

  found
}

// Returns the last of those that tie.
fn furthest_above(rounded: [i128], parts: [i128]) -> Int {
  var found = 0
  for at, part in parts {
    if rounded[at] - part >= rounded[found] - parts[found] { found = at }
  }

  found
}
