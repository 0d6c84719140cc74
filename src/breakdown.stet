// Where the time of one open went.
import ./reads { Phase }
import ./units { Culprit, Nanos, unknown }

pub type Breakdown {
  pub readonly waiting: List<Nanos> = [],  // by culprit
  pub readonly service: List<Nanos> = [],  // by culprit
  pub readonly other: Nanos = 0,
  pub readonly length: Nanos = 0,
}

pub fn Breakdown.new() -> Breakdown { Breakdown {} }

// Adds a culprit's share of some time that was spent in one phase. Nobody is blamed for `other`.
pub fn Breakdown.add(edit self, phase: Phase, culprit: Culprit, share: Nanos) {
  match phase {
    :waiting => add_share(edit @waiting, culprit, share)
    :service => add_share(edit @service, culprit, share)
    :other => @other += share
  }

  @length += share
}

fn add_share(edit times: List<Nanos>, culprit: Culprit, share: Nanos) {
  times.grow_to(culprit + 1, 0)
  times[culprit] += share
}

// Gives up on saying who had the device during the waiting and the service so far.
pub fn Breakdown.blame_unknown(edit self) {
  @waiting = all_unknown(@waiting)
  @service = all_unknown(@service)
}

fn all_unknown(times: [Nanos]) -> List<Nanos> {
  var moved: List<Nanos> = [0, 0]
  moved[unknown] = times.sum()
  moved
}

test "each phase keeps its own time, even when that's moved to the unknown" {
  var breakdown = Breakdown()
  breakdown.add(:waiting, 3, 10)
  breakdown.add(:waiting, 0, 1)
  breakdown.add(:service, 2, 5)
  breakdown.add(:other, 3, 7)
  expect breakdown == Breakdown { waiting: [1, 0, 0, 10], service: [0, 0, 5], other: 7, length: 23 }

  breakdown.blame_unknown()
  breakdown.add(:waiting, 2, 4)
  expect breakdown == Breakdown { waiting: [0, 11, 4], service: [0, 5], other: 7, length: 27 }
}
