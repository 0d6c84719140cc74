// Rounds times to fewer decimals of a millisecond, so that those which added up still do.
//
// A rounded time is still in nanoseconds. It's a multiple of the unit of its last digit.
import ./breakdown { Breakdown }

// How many digits a time has after the point.
pub type Decimals = Int where 0 <= it <= 6

// This shows every nanosecond.
pub const all_decimals: Decimals = 6

// The nanoseconds in one unit of the last digit.
pub table unit_of(decimals: Decimals) -> Int {
  0    => 1_000_000
  1    => 100_000
  2    => 10_000
  3    => 1000
  4    => 100
  5    => 10
  else => 1
}

claim every decimals: Decimals { unit_of(decimals) == 10.pow(6 - decimals) }

// Whether `rounded` has no more decimals than were asked for, and is less than a unit of its last
// digit from the true time. So a time that fits is kept as it is.
pub spec fn is_rounding(rounded: Int, time: Int, decimals: Decimals) -> Bool {
  unit = unit_of(decimals)
  rounded % unit == 0 and time - unit < rounded < time + unit
}

// Whether it's also the nearest, with a half going to the even digit.
spec fn is_nearest(rounded: Int, time: Int, decimals: Decimals) -> Bool {
  unit = unit_of(decimals)
  twice_the_error = 2 * (rounded - time).abs()
  rounded % unit == 0
    and (twice_the_error < unit or (twice_the_error == unit and rounded / unit % 2 == 0))
}

pub fn nearest(time: i128, decimals: Decimals) -> i128 {
  claim is_nearest(result, time, decimals)

  if decimals == all_decimals { return time }  // The usual case needs no 128-bit division.
  unit = unit_of(decimals)
  units = time.mul_div(1, unit, :half_even) else panic("the unit is positive")
  units * unit
}

// The times of a request, or of many together.
pub data RequestTimes { wait: i128, service: i128, total: i128 }

// The wait is always the nearest, since tables are sorted by it and several of them show it.
pub fn request_times(wait: i128, service: i128, decimals: Decimals) -> RequestTimes {
  claim result.wait + result.service == result.total
  claim is_nearest(result.wait, wait, decimals)
  claim is_rounding(result.service, service, decimals)
  claim is_rounding(result.total, wait + service, decimals)

  rounded_wait = nearest(wait, decimals)

  // If the wait and the total end in halves that go opposite ways, what's between them is a whole
  // unit off. The service fits then, so it's kept, and the total's half goes the other way.
  rounded_service = if service % unit_of(decimals) == 0 {
    service
  } else {
    nearest(wait + service, decimals) - rounded_wait
  }

  RequestTimes {
    wait: rounded_wait,
    service: rounded_service,
    total: rounded_wait + rounded_service,
  }
}

pub data OpenTimes { waiting: i128, service: i128, other: i128, total: i128 }

// The total is always the nearest, since opens are sorted by it.
pub fn open_times(breakdown: Breakdown, decimals: Decimals) -> OpenTimes {
  claim result.waiting + result.service + result.other == result.total
  claim is_nearest(result.total, breakdown.length, decimals)
  claim is_rounding(result.waiting, breakdown.waiting.sum(), decimals)
  claim is_rounding(result.service, breakdown.service.sum(), decimals)
  claim is_rounding(result.other, breakdown.other, decimals)

  total = nearest(breakdown.length, decimals)
  parts: [i128; 3] = [breakdown.waiting.sum(), breakdown.service.sum(), breakdown.other]
  rounded = apportion(parts, total, decimals)
  OpenTimes { waiting: rounded[0], service: rounded[1], other: rounded[2], total }
}

// Rounds the parts so that they add up to `whole`, which is their sum rounded up or down. Each goes
// to the nearest, and then those closest to a half go the other way until the sum is right. Of two
// that tie, the earlier gets the unit.
pub fn apportion(parts: [i128], whole: i128, decimals: Decimals) -> List<i128> {
  proved require is_rounding(whole, parts.sum(), decimals)
  claim result.size == parts.size and result.sum() == whole
  claim every at, part in parts { is_rounding(result[at], part, decimals) }

  unit = unit_of(decimals)
  var rounded = parts.map(part => nearest(part, decimals))
  proof multiples_add_up(rounded, decimals)
  var missing = whole - rounded.sum()
  while missing > 0 {
    invariant rounded.size == parts.size and missing == whole - rounded.sum()
    invariant every at, part in parts { is_rounding(rounded[at], part, decimals) }
    invariant missing % unit == 0

    rounded[furthest_below(rounded, parts)] += unit
    missing -= unit
  }

  while missing < 0 {
    invariant rounded.size == parts.size and missing == whole - rounded.sum()
    invariant every at, part in parts { is_rounding(rounded[at], part, decimals) }
    invariant missing % unit == 0 and missing <= 0

    rounded[furthest_above(rounded, parts)] -= unit
    missing += unit
  }

  rounded
}

proof fn multiples_add_up(times: [Int], decimals: Decimals) {
  require every time in times { time % unit_of(decimals) == 0 }
  claim times.sum() % unit_of(decimals) == 0

  if times.size > 0 { multiples_add_up(times[..times.size - 1], decimals) }
}

// Returns the first of those that tie.
fn furthest_below(rounded: [i128], parts: [i128]) -> Int {
  proved require rounded.size == parts.size and rounded.sum() < parts.sum()
  claim 0 <= result < parts.size and rounded[result] < parts[result]

  var found = 0
  for at, part in parts {
    invariant rounded[found] < parts[found] or rounded[..at].sum() >= parts[..at].sum()

    if part - rounded[at] > parts[found] - rounded[found] { found = at }
  }

  found
}

// Returns the last of those that tie.
fn furthest_above(rounded: [i128], parts: [i128]) -> Int {
  proved require rounded.size == parts.size and rounded.sum() > parts.sum()
  claim 0 <= result < parts.size and rounded[result] > parts[result]

  var found = 0
  for at, part in parts {
    invariant rounded[found] > parts[found] or rounded[..at].sum() <= parts[..at].sum()

    if rounded[at] - part >= rounded[found] - parts[found] { found = at }
  }

  found
}
