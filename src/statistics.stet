// Sums up the lives of the requests that have finished.
import ./requests { Life, Operation }
import ./units { Culprit, Nanos, entry }

const worst_kept = 20

// Many requests wait at once, so these sums can outgrow the clock's own range.
pub type Totals {
  pub readonly requests: Size = 0,
  pub readonly duration: i128 = 0,
  pub readonly service: i128 = 0,
  pub readonly waits: List<i128> = [],  // by culprit
  pub readonly longest_wait: Nanos = 0,
}
  // The totals add up exactly, as each request's times do.
  claim @waits.sum() + @service == @duration
  // The longest wait is no less than the mean, and no more than the total.
  claim @longest_wait <= @waits.sum() <= @longest_wait * @requests

pub fn Totals.wait(self) -> i128 { @duration - @service }

spec fn is_added(before: Totals, life: Life, after: Totals) -> Bool {
  after.requests == before.requests + 1
    and after.duration == before.duration + life.finished_at - life.queued_at
    and after.service == before.service + life.service
    and after.longest_wait == max(before.longest_wait, life.waits.sum())
    and every culprit: Int {
      entry(after.waits, culprit) == entry(before.waits, culprit) + entry(life.waits, culprit)
    }
}

fn Totals.add(edit self, life: Life) {
  claim is_added(old self, life, self)

  @requests += 1
  @duration += life.duration()
  @service += life.service
  @longest_wait = max(@longest_wait, life.wait())
  add_waits(edit @waits, life.waits)
}

fn add_waits(edit totals: List<i128>, waits: [Nanos]) {
  claim totals.sum() == (old totals).sum() + waits.sum()
  claim every culprit: Int {
    entry(totals, culprit) == entry(old totals, culprit) + entry(waits, culprit)
  }

  totals.grow_to(waits.size, 0)
  for culprit, wait in waits { totals[culprit] += wait }
}

// The requests that waited longest, worst first. A tie goes to the one that finished first.
pub type Worst { pub readonly lives: List<Life> = [] }

fn Worst.consider(edit self, life: Life) {
  place = @lives.partition_point(other => other.wait() >= life.wait())
  if life.wait() == 0 or place >= worst_kept { return }
  @lives.insert(place, life)
  @lives.truncate(worst_kept)
}

pub type Statistics {
  pub readonly totals: Map<(Culprit, Operation), Totals> = Map(),  // by who waited, and for what
  pub readonly foreground_reads: Totals = Totals {},
  pub readonly worst: Worst = Worst {},
  pub readonly worst_foreground_reads: Worst = Worst {},
}

pub fn Statistics.new() -> Statistics { Statistics {} }

pub spec fn Statistics.requests(self) -> Int { @totals.values().sum(totals => totals.requests) }

pub fn Statistics.add(edit self, life: Life, is_foreground: Bool) {
  claim @requests() == old @requests() + 1

  // The life is added to its own row of the totals, and to no other.
  claim every key: (Culprit, Operation) {
    if key == (life.job.activity, life.job.operation) {
      is_added((old @totals).get(key) else Totals {}, life, @totals[key])
    } else {
      @totals.get(key) == (old @totals).get(key)
    }
  }

  claim if is_foreground and life.job.operation is :read {
    is_added(old @foreground_reads, life, @foreground_reads)
  } else {
    @foreground_reads == old @foreground_reads
      and @worst_foreground_reads == old @worst_foreground_reads
  }

  @totals.get_or_insert((life.job.activity, life.job.operation), Totals {}).add(life)
  @worst.consider(life)
  if is_foreground and life.job.operation is :read {
    @foreground_reads.add(life)
    @worst_foreground_reads.consider(life)
  }
}
