// Where the time of one open went.
import ./activities { Activity, is_own }
import ./device { Device, is_due }
import ./reads { Phase }
import ./units { Culprit, Nanos, entry, unknown }

pub type Breakdown {
  pub readonly waiting: List<Nanos> = [],  // by culprit
  pub readonly service: List<Nanos> = [],  // by culprit
  pub readonly other: Nanos = 0,
  pub readonly length: Nanos = 0,
}
  // The rows add up exactly to the length.
  claim @waiting.sum() + @service.sum() + @other == @length

// Whether a span has passed in one phase, and has been shared among what's on the device.
pub spec fn has_passed(
  was: Breakdown,
  now: Breakdown,
  phase: Phase,
  device: Device,
  span: Int,
) -> Bool {
  now.length == was.length + span
    and now.other == was.other + (if phase is :other { span } else { 0 })
    and every culprit: Culprit {
      waited = entry(now.waiting, culprit) - entry(was.waiting, culprit)
      served = entry(now.service, culprit) - entry(was.service, culprit)
      match phase {
        :waiting => is_due(device, culprit, waited, span) and served == 0
        :service => is_due(device, culprit, served, span) and waited == 0
        :other => waited == 0 and served == 0
      }
    }
}

// Whether the waiting and the service are as long as they were, and are all charged to `unknown`.
pub spec fn is_moved_to_unknown(was: Breakdown, now: Breakdown) -> Bool {
  now.length == was.length and now.other == was.other and every culprit: Int {
    entry(now.waiting, culprit) == (if culprit == unknown { was.waiting.sum() } else { 0 })
      and entry(now.service, culprit) == (if culprit == unknown { was.service.sum() } else { 0 })
  }
}

// Whether these shares, by culprit, have been added in one phase.
pub spec fn has_added(was: Breakdown, now: Breakdown, phase: Phase, shares: [Nanos]) -> Bool {
  now.length == was.length + shares.sum()
    and now.other == was.other + (if phase is :other { shares.sum() } else { 0 })
    and every culprit: Int {
      share = entry(shares, culprit)
      entry(now.waiting, culprit)
          == entry(was.waiting, culprit) + (if phase is :waiting { share } else { 0 })
        and entry(now.service, culprit)
          == entry(was.service, culprit) + (if phase is :service { share } else { 0 })
    }
}

pub spec fn has_one_more(
  was: Breakdown,
  now: Breakdown,
  phase: Phase,
  culprit: Int,
  share: Int,
) -> Bool {
  now.length == was.length + share
    and now.other == was.other + (if phase is :other { share } else { 0 })
    and every other: Int {
      added = if other == culprit { share } else { 0 }
      entry(now.waiting, other)
          == entry(was.waiting, other) + (if phase is :waiting { added } else { 0 })
        and entry(now.service, other)
          == entry(was.service, other) + (if phase is :service { added } else { 0 })
    }
}

pub fn Breakdown.new() -> Breakdown { Breakdown {} }

// Adds a culprit's share of some time that was spent in one phase. Nobody is blamed for `other`.
pub fn Breakdown.add(edit self, phase: Phase, culprit: Culprit, share: Nanos) {
  claim has_one_more(old self, self, phase, culprit, share)

  match phase {
    :waiting => add_share(edit @waiting, culprit, share)
    :service => add_share(edit @service, culprit, share)
    :other => @other += share
  }

  @length += share
}

fn add_share(edit times: List<Nanos>, culprit: Culprit, share: Nanos) {
  claim times.sum() == (old times).sum() + share
  claim every other: Int {
    entry(times, other) == entry(old times, other) + if other == culprit { share } else { 0 }
  }

  times.grow_to(culprit + 1, 0)
  times[culprit] += share
}

// Gives up on saying who had the device during the waiting and the service so far.
pub fn Breakdown.blame_unknown(edit self) {
  claim is_moved_to_unknown(old self, self)

  @waiting = all_unknown(@waiting)
  @service = all_unknown(@service)
}

fn all_unknown(times: [Nanos]) -> List<Nanos> {
  var moved: List<Nanos> = [0, 0]
  moved[unknown] = times.sum()
  moved
}

// How long a culprit held up an open that began with this activity.
spec fn Breakdown.delay_by(self, culprit: Culprit, all: [Activity], began_with: Culprit) -> Int {
  served = if is_own(all, began_with, culprit) { 0 } else { entry(@service, culprit) }
  entry(@waiting, culprit) + served
}

pub fn Breakdown.most_waited_for(self, all: [Activity], began_with: Culprit) -> Culprit? {
  // Someone is named if anyone held the open up. Nobody did so for longer, and a tie goes to the
  // first.
  claim if result is some(named) {
    most = @delay_by(named, all, began_with)
    most > 0 and every other: Culprit {
      delay = @delay_by(other, all, began_with)
      delay < most or (delay == most and other >= named)
    }
  } else {
    every other: Culprit { @delay_by(other, all, began_with) == 0 }
  }

  var named: Culprit? = none, most = 0
  for culprit in 0..max(@waiting.size, @service.size) {
    invariant if named is some(it) {
      it < culprit and 0 < most == @delay_by(it, all, began_with)
    } else {
      most == 0
    }

    invariant every other in 0..culprit {
      delay = @delay_by(other, all, began_with)
      delay < most or (delay == most and other >= (named else 0))
    }

    var delay: Int = @waiting.get(culprit) else 0
    if culprit < @service.size and not is_own(all, began_with, culprit) {
      delay += @service[culprit]
    }

    if delay > most {
      named = culprit
      most = delay
    }
  }

  named
}

test "each phase keeps its own time, even when that's moved to the unknown" {
  var breakdown = Breakdown()
  breakdown.add(:waiting, 3, 10)
  breakdown.add(:waiting, 0, 1)
  breakdown.add(:service, 2, 5)
  breakdown.add(:other, 3, 7)
  expect breakdown == Breakdown { waiting: [1, 0, 0, 10], service: [0, 0, 5], other: 7, length: 23 }

  breakdown.blame_unknown()
  breakdown.add(:waiting, 2, 4)
  expect breakdown == Breakdown { waiting: [0, 11, 4], service: [0, 5], other: 7, length: 27 }
}
