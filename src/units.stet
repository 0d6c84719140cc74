// The quantities that the other modules share.

// A reading of the phone's clock, in nanoseconds.
pub type Time = Int where it >= 0

// A length of time, in nanoseconds.
pub type Nanos = Int where it >= 0

// The size of a request, or of a part of one.
pub type Sectors = Int where 1 <= it < 1 << 32

// Whoever is charged for a wait. This is an index into the lists of times, where a capture's
// activities come after the two below.
pub type Culprit = Size

pub const idle: Culprit = 0     // Nothing was seen on the device.
pub const unknown: Culprit = 1  // The device held work whose events were lost.

// A culprit's entry in one of those lists, which may end before the newer activities.
pub spec fn entry(amounts: [Int], culprit: Int) -> Int {
  if 0 <= culprit < amounts.size { amounts[culprit] } else { 0 }
}
