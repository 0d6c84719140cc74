// Tracks what's on the device, and charges every nanosecond to whoever occupied it.
//
// Each culprit has a running total, so a request's share of the blame for any stretch of time is
// the difference between two readings. An event then costs the same however many requests wait.
import ./units { Culprit, Nanos, Sectors, Time, entry, idle, unknown }

pub type Device {
  pub readonly now: Time = 0,
  pub readonly charged: List<Nanos> = [0, 0],  // by culprit
  pub readonly loads: List<Size> = [0, 0],     // the sectors that each culprit has on the device
  pub readonly strays: Size = 0,               // pieces on the device whose owners aren't known
  pub readonly revision: Size = 0,             // how often `blame_unknown` has rewritten `charged`
} where loads.size == charged.size and charged.size >= 2
  // Every nanosecond is charged exactly once.
  claim @charged.sum() == @now
  claim every method except [advance] { @now == old @now }
  claim every method except [blame_unknown] { @revision == old @revision }
  // Nothing is charged unless time passes, or unseen work comes to light.
  claim every method except [advance, blame_unknown] {
    every culprit: Int { entry(@charged, culprit) == entry(old @charged, culprit) }
  }

pub fn Device.new() -> Device { Device {} }

pub fn Device.advance(edit self, to: Time) {
  require to >= @now
  claim @now == to and @charged.size == old @charged.size
  claim @loads == old @loads and @strays == old @strays
  claim every culprit, time in @charged { time >= (old @charged)[culprit] }

  // An activity is only blamed while it's on the device, and idleness only while nothing is.
  claim every culprit, time in @charged {
    if culprit > unknown and @loads[culprit] == 0 { time == (old @charged)[culprit] }
  }

  claim if @loads[idle] == 0 and (@strays > 0 or @loads.sum() > 0) {
    @charged[idle] == (old @charged)[idle]
  }

  // The time goes to `unknown` if a stray is there, to `idle` if nothing is, and else by sectors.
  claim every culprit, time in @charged {
    is_due(old self, culprit, time - (old @charged)[culprit], to - old @now)
  }

  charge(edit @charged, to - @now, @loads, @strays)
  @now = to
}

// Returns what each culprit would be charged if a span passed now.
pub fn Device.shares(self, span: Nanos) -> List<Nanos> {
  claim result.sum() == span
  claim every culprit: Culprit { is_due(self, culprit, entry(result, culprit), span) }

  var shares: List<Nanos> = List.filled(@loads.size, 0)
  charge(edit shares, span, @loads, @strays)
  shares
}

fn charge(edit totals: [Nanos], span: Nanos, loads: [Size], strays: Size) {
  if strays > 0 {
    // Without the size of a stray, nobody's share can be worked out.
    totals[unknown] += span
  } else if loads.sum() == 0 {
    totals[idle] += span
  } else {
    share_out(edit totals, span, loads)
  }
}

// Whether a share of a span is the culprit's due, given what's on the device.
pub spec fn is_due(device: Device, culprit: Int, share: Int, span: Int) -> Bool {
  if device.strays > 0 {
    share == if culprit == unknown { span } else { 0 }
  } else if device.loads.sum() == 0 {
    share == if culprit == idle { span } else { 0 }
  } else {
    is_fair(share, span, entry(device.loads, culprit), device.loads.sum())
  }
}

// Adds a span to the totals, in proportion to the loads. It rounds the running sum and not each
// share, so that no nanosecond is lost.
fn share_out(edit totals: [Nanos], span: Nanos, loads: [Size]) {
  require totals.size == loads.size
  proved require loads.sum() > 0
  claim totals.sum() == (old totals).sum() + span
  claim every at, total in totals {
    is_fair(total - (old totals)[at], span, loads[at], loads.sum())
  }

  whole = loads.sum()
  var loads_so_far = 0, shared_so_far = 0
  for at, load in loads {
    invariant loads_so_far == loads[..at].sum()
    invariant shared_so_far * whole <= span * loads_so_far < (shared_so_far + 1) * whole
    invariant totals.sum() == (old totals).sum() + shared_so_far
    invariant every done in 0..at {
      is_fair(totals[done] - (old totals)[done], span, loads[done], whole)
    }

    invariant every left in at..loads.size { totals[left] == (old totals)[left] }

    if load == 0 { continue }
    loads_so_far += load
    due = Int(i128(span) * loads_so_far / whole)
    totals[at] += due - shared_so_far
    shared_so_far = due
  }
}

// Whether a share is less than a nanosecond from its exact value, `span * load / whole`.
spec fn is_fair(share: Int, span: Int, load: Int, whole: Int) -> Bool {
  share >= 0
    and (load > 0 or share == 0)
    and (share - 1) * whole < span * load < (share + 1) * whole
}

pub fn Device.occupy(edit self, activity: Culprit, sectors: Sectors) {
  claim every culprit: Int {
    entry(@loads, culprit)
      == entry(old @loads, culprit) + if culprit == activity { sectors } else { 0 }
  }

  if activity >= @loads.size {
    @loads.grow_to(activity + 1, 0)
    @charged.grow_to(activity + 1, 0)
  }

  @loads[activity] += sectors
}

pub fn Device.vacate(edit self, activity: Culprit, sectors: Sectors) {
  claim every culprit: Int {
    entry(@loads, culprit)
      == entry(old @loads, culprit) - if culprit == activity { sectors } else { 0 }
  }

  @loads[activity] -= sectors
}

pub fn Device.add_stray(edit self) { @strays += 1 }

pub fn Device.remove_stray(edit self) { @strays -= 1 }

// Gives up on saying who has had the device until now. A reading of the totals from an earlier
// revision has to be moved to `unknown` too, before it's compared with a later one.
pub fn Device.blame_unknown(edit self) {
  claim @revision == old @revision + 1 and @loads == old @loads and @strays == old @strays
  claim every culprit: Int {
    entry(@charged, culprit) == if culprit == unknown { @now } else { 0 }
  }

  @charged = List.filled(@charged.size, 0)
  @charged[unknown] = @now
  @revision += 1
}

// Forgets what's on the device.
pub fn Device.clear(edit self) {
  claim @strays == 0 and every culprit: Int { entry(@loads, culprit) == 0 }

  for edit load in @loads { load = 0 }

  @strays = 0
}
