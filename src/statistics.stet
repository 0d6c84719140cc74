// Sums up the lives of the requests that have finished.
import ./requests { Life, Operation }
import ./units { Culprit, Nanos }

const worst_kept = 20

// Many requests wait at once, so these sums can outgrow the clock's own range.
pub type Totals {
  pub readonly requests: Size = 0,
  pub readonly duration: i128 = 0,
  pub readonly service: i128 = 0,
  pub readonly waits: List<i128> = [],  // by culprit
  pub readonly longest_wait: Nanos = 0,
}
  // The totals add up exactly, as each request's times do.
  claim @waits.sum() + @service == @duration

pub fn Totals.wait(self) -> i128 { @duration - @service }

fn Totals.add(edit self, life: Life) {
  claim @requests == old @requests + 1
  claim @duration == old @duration + life.duration() and @service == old @service + life.service

  @requests += 1
  @duration += life.duration()
  @service += life.service
  @longest_wait = max(@longest_wait, life.wait())
  add_waits(edit @waits, life.waits)
}

fn add_waits(edit totals: List<i128>, waits: [Nanos]) {
  claim totals.sum() == (old totals).sum() + waits.sum()

  totals.grow_to(waits.size, 0)
  for culprit, wait in waits { totals[culprit] += wait }
}

// The requests that waited longest, worst first. A tie goes to the one that finished first.
pub type Worst { pub readonly lives: List<Life> = [] }

fn Worst.consider(edit self, life: Life) {
  place = @lives.partition_point(other => other.wait() >= life.wait())
  if life.wait() == 0 or place >= worst_kept { return }
  @lives.insert(place, life)
  @lives.truncate(worst_kept)
}

pub type Statistics {
  pub readonly totals: Map<(Culprit, Operation), Totals> = Map(),  // by who waited, and for what
  pub readonly foreground_reads: Totals = Totals {},
  pub readonly worst: Worst = Worst {},
  pub readonly worst_foreground_reads: Worst = Worst {},
}

pub fn Statistics.new() -> Statistics { Statistics {} }

pub spec fn Statistics.requests(self) -> Int { @totals.values().sum(totals => totals.requests) }

pub fn Statistics.add(edit self, life: Life, is_foreground: Bool) {
  claim @requests() == old @requests() + 1

  @totals.get_or_insert((life.job.activity, life.job.operation), Totals {}).add(life)
  @worst.consider(life)
  if is_foreground and life.job.operation is :read {
    @foreground_reads.add(life)
    @worst_foreground_reads.consider(life)
  }
}
