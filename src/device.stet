// Tracks what's on the device, and charges every nanosecond to whoever occupied it.
//
// Each culprit has a running total, so a request's share of the blame for any stretch of time is
// the difference between two readings. An event then costs the same however many requests wait.
import ./units { Culprit, Nanos, Sectors, Time, idle, unknown }

pub type Device {
  pub readonly now: Time = 0,
  pub readonly charged: List<Nanos> = [0, 0],  // by culprit
  pub readonly loads: List<Size> = [0, 0],     // the sectors that each culprit has on the device
  pub readonly strays: Size = 0,               // pieces on the device whose owners aren't known
} where loads.size == charged.size and charged.size >= 2
  // Every nanosecond is charged exactly once.
  claim @charged.sum() == @now

pub fn Device.new() -> Device { Device {} }

pub fn Device.advance(edit self, to: Time) {
  require to >= @now
  claim @now == to and @charged.size == old @charged.size
  claim every culprit, time in @charged { time >= (old @charged)[culprit] }

  // An activity is only blamed while it's on the device, and idleness only while nothing is.
  claim every culprit, time in @charged {
    if culprit > unknown and @loads[culprit] == 0 { time == (old @charged)[culprit] }
  }

  claim if @loads[idle] == 0 and (@strays > 0 or @loads.sum() > 0) {
    @charged[idle] == (old @charged)[idle]
  }

  span = to - @now
  if @strays > 0 {
    // Without the size of a stray, nobody's share can be worked out.
    @charged[unknown] += span
  } else if @loads.sum() == 0 {
    @charged[idle] += span
  } else {
    share_out(edit @charged, span, @loads)
  }

  @now = to
}

// Adds a span to the totals, in proportion to the loads. It rounds the running sum and not each
// share, so that no nanosecond is lost.
fn share_out(edit totals: [Nanos], span: Nanos, loads: [Size]) {
  require totals.size == loads.size
  proved require loads.sum() > 0
  claim totals.sum() == (old totals).sum() + span
  claim every at, total in totals {
    is_fair(total - (old totals)[at], span, loads[at], loads.sum())
  }

  whole = loads.sum()
  var loads_so_far = 0, shared_so_far = 0
  for at, load in loads {
    invariant loads_so_far == loads[..at].sum()
    invariant shared_so_far * whole <= span * loads_so_far < (shared_so_far + 1) * whole
    invariant totals.sum() == (old totals).sum() + shared_so_far
    invariant every done in 0..at {
      is_fair(totals[done] - (old totals)[done], span, loads[done], whole)
    }

    invariant every left in at..loads.size { totals[left] == (old totals)[left] }

    if load == 0 { continue }
    loads_so_far += load
    due = Int(i128(span) * loads_so_far / whole)
    totals[at] += due - shared_so_far
    shared_so_far = due
  }
}

// Whether a share is less than a nanosecond from its exact value, `span * load / whole`.
spec fn is_fair(share: Int, span: Int, load: Int, whole: Int) -> Bool {
  share >= 0
    and (load > 0 or share == 0)
    and (share - 1) * whole < span * load < (share + 1) * whole
}

pub fn Device.occupy(edit self, activity: Culprit, sectors: Sectors) {
  if activity >= @loads.size {
    @loads.grow_to(activity + 1, 0)
    @charged.grow_to(activity + 1, 0)
  }

  @loads[activity] += sectors
}

pub fn Device.vacate(edit self, activity: Culprit, sectors: Sectors) { @loads[activity] -= sectors }

pub fn Device.add_stray(edit self) { @strays += 1 }

pub fn Device.remove_stray(edit self) { @strays -= 1 }

// Forgets what's on the device.
pub fn Device.clear(edit self) {
  for edit load in @loads { load = 0 }

  @strays = 0
}
