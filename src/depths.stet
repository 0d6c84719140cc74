// How many pieces each of a phone's queues holds, and has on the device.
import ./units { Nanos }

pub type Gauge {
  pub readonly level: Size = 0,
  pub readonly peak: Size = 0,
  area: i128 = 0,  // the level, integrated over time up to `changed_at`
  changed_at: Nanos = 0,
}
  claim @level <= @peak

fn Gauge.area_until(self, now: Nanos) -> i128 { @area + i128(@level) * (now - @changed_at) }

fn Gauge.add(edit self, change: Int, now: Nanos) {
  @area = @area_until(now)
  @changed_at = now
  @level += change
  @peak = max(@peak, @level)
}

pub data Depth { waiting: Gauge = Gauge {}, on_device: Gauge = Gauge {} }

pub type Depths {
  pub readonly queues: Map<u8, Depth> = Map(),
  // How long the queues have been watched, which leaves out the time when events were being lost.
  pub readonly observed: Nanos = 0,
}

pub spec fn Depths.level(self, queue: u8, is_on_device: Bool) -> Int {
  depth = @queues.get(queue) else return 0
  if is_on_device { depth.on_device.level } else { depth.waiting.level }
}

pub fn Depths.new() -> Depths { Depths {} }

pub fn Depths.observe(edit self, span: Nanos) { @observed += span }

pub fn Depths.add(edit self, queue: u8, waiting: Int = 0, on_device: Int = 0) {
  claim every other: u8 {
    @level(other, false)
      == (old self).level(other, false) + if other == queue { waiting } else { 0 }
  }

  claim every other: u8 {
    @level(other, true)
      == (old self).level(other, true) + if other == queue { on_device } else { 0 }
  }

  edit depth = @queues.get_or_insert(queue, Depth {})
  depth.waiting.add(waiting, @observed)
  depth.on_device.add(on_device, @observed)
}

// Empties every queue, and keeps its history.
pub fn Depths.clear(edit self) {
  claim every queue: u8 { @level(queue, false) == 0 and @level(queue, true) == 0 }

  queues = @queues.keys()
  for at, queue in queues {
    invariant every other: u8 {
      queues[at..].has(other) or (@level(other, false) == 0 and @level(other, true) == 0)
    }

    depth = @queues[queue]
    @add(queue, -depth.waiting.level, -depth.on_device.level)
  }
}

// The mean of one of these gauges over time, in hundredths. It's none until some time has passed.
pub fn Depths.mean(self, gauge: Gauge) -> Int? {
  Int(try (100 * gauge.area_until(@observed)).div_round(@observed, :half_even))
}

test "the mean is weighted by time, and the peak outlasts a clearing" {
  var depths = Depths()
  depths.add(3, waiting: 4)
  expect depths.mean(depths.queues[3].waiting) is none

  depths.observe(10)
  depths.add(3, waiting: -1, on_device: 1)
  depths.observe(10)
  depths.clear()
  depths.observe(10)
  Depth { waiting, on_device } = depths.queues[3]
  expect (waiting.level, waiting.peak, depths.mean(waiting)) == (0, 4, 233)
  expect (on_device.level, on_device.peak, depths.mean(on_device)) == (0, 1, 33)
}
