// The life of one request, from when it's queued until all of its sectors have completed.
//
// A request is in service while any of it is on the device, and otherwise it waits. It counts
// sectors and not pieces, so merges and splits don't concern it.
import ./device { Device }
import ./units { Culprit, Nanos, Sectors, Time, entry, unknown }

pub type Operation = read | write

// What a request asks for, and who asked.
pub data Job { activity: Culprit, operation: Operation, sectors: Sectors }

// A request that has finished.
pub type Life {
  pub readonly job: Job,
  pub readonly queued_at: Time,
  pub readonly finished_at: Time,
  pub readonly service: Nanos,
  pub readonly waits: List<Nanos>,  // by culprit
}
  // The attributed waits and the service time add up exactly to the total duration.
  claim @waits.sum() + @service == @finished_at - @queued_at

pub fn Life.duration(self) -> Nanos {
  claim result == @waits.sum() + @service

  @finished_at - @queued_at
}

pub fn Life.wait(self) -> Nanos {
  claim result == @waits.sum()

  @duration() - @service
}

pub type Request {
  pub readonly job: Job,
  pub readonly queued_at: Time,
  pub readonly remaining: Size,      // sectors that haven't completed
  pub readonly on_device: Size = 0,  // those of them that have been dispatched
  service: Nanos = 0,                // up to `served_until`
  served_until: Time = 0,
  // The waits, by culprit. The device's totals are subtracted when a wait begins and added when it
  // ends, which leaves what was charged in between.
  balances: List<Int>,
  pub readonly revision: Size,  // the revision of the device's totals that the balances go with
} where on_device <= remaining
  claim if @on_device == 0 and @remaining > 0 {
    @balances.sum() + @service == -@queued_at
  } else {
    @balances.sum() + @service == @served_until - @queued_at
  }

// The request's service time so far.
pub spec fn Request.served(self, device: Device) -> Int {
  @service + if @on_device > 0 { device.now - @served_until } else { 0 }
}

// How much of the request's wait so far is charged to a culprit.
pub spec fn Request.waited(self, device: Device, culprit: Int) -> Int {
  is_waiting = @on_device == 0 and @remaining > 0
  @balance(device, culprit) + if is_waiting { entry(device.charged, culprit) } else { 0 }
}

// A culprit's balance, as it will be once the request has caught up with the device.
spec fn Request.balance(self, device: Device, culprit: Int) -> Int {
  if @revision == device.revision { return entry(@balances, culprit) }
  if culprit == unknown { @balances.sum() } else { 0 }
}

pub fn Request.new(job: Job, device: Device) -> Request {
  claim result.job == job and result.queued_at == device.now and result.remaining == job.sectors
  claim result.on_device == 0 and result.served(device) == 0 and result.revision == device.revision
  claim every culprit: Int { result.waited(device, culprit) == 0 }

  var balances = List<Int>()
  subtract_totals(edit balances, device.charged)
  Request {
    job,
    queued_at: device.now,
    remaining: job.sectors,
    balances,
    revision: device.revision,
  }
}

// Moves the balances to `unknown` if the device has done that to its totals. This waits until the
// request is next dispatched or completed, so that a revision doesn't have to visit every request.
fn Request.catch_up(edit self, device: Device) {
  claim identical(self, Request { ..old self, balances: @balances, revision: device.revision })
  claim every culprit: Int {
    entry(@balances, culprit) == (old self).balance(device, culprit)
  }

  if @revision == device.revision { return }
  var balances: List<Int> = [0, 0]
  balances[unknown] = @balances.sum()
  @balances = balances
  @revision = device.revision
}

pub fn Request.dispatch(edit self, sectors: Sectors, device: Device) {
  require sectors <= @remaining - @on_device
  claim @on_device == old @on_device + sectors and @remaining == old @remaining
  claim @revision == device.revision
  claim @served(device) == (old self).served(device)
  claim every culprit: Int {
    @waited(device, culprit) == (old self).waited(device, culprit)
  }

  @catch_up(device)
  if @on_device == 0 {
    add_totals(edit @balances, device.charged)
    @served_until = device.now
  }

  @on_device += sectors
}

// Returns the request's life if that has ended it.
pub fn Request.complete(edit self, sectors: Sectors, device: Device) -> Life? {
  require sectors <= @on_device
  proved require every culprit: Int { @waited(device, culprit) >= 0 }

  // A request finishes when its last sector completes, and no sooner.
  claim @remaining == old @remaining - sectors
  claim (result is not none) == (@remaining == 0)
  claim if result is some(life) {
    life.job == @job and life.queued_at == @queued_at and life.finished_at == device.now
  }

  claim @on_device == old @on_device - sectors and @revision == device.revision
  claim @served(device) == (old self).served(device)
  claim every culprit: Int {
    @waited(device, culprit) == (old self).waited(device, culprit)
  }

  claim if result is some(life) {
    life.service == @served(device)
      and every culprit: Int { entry(life.waits, culprit) == @waited(device, culprit) }
  }

  @catch_up(device)
  @service += device.now - @served_until
  @served_until = device.now
  @on_device -= sectors
  @remaining -= sectors
  if @remaining == 0 {
    // The conversion below can't fail.
    prove every culprit, balance in @balances {
      balance == entry(@balances, culprit) and balance >= 0
    }

    waits = @balances.map(balance => Nanos.of(balance) else panic("the device's totals only grow"))
    return Life {
      job: @job,
      queued_at: @queued_at,
      finished_at: device.now,
      service: @service,
      waits,
    }
  }

  if @on_device == 0 { subtract_totals(edit @balances, device.charged) }
  none
}

fn add_totals(edit balances: List<Int>, totals: [Nanos]) {
  claim balances.sum() == (old balances).sum() + totals.sum()
  claim every culprit: Int {
    entry(balances, culprit) == entry(old balances, culprit) + entry(totals, culprit)
  }

  widen(edit balances, totals.size)
  for culprit, total in totals { balances[culprit] += total }
}

fn subtract_totals(edit balances: List<Int>, totals: [Nanos]) {
  claim balances.sum() == (old balances).sum() - totals.sum()
  claim every culprit: Int {
    entry(balances, culprit) == entry(old balances, culprit) - entry(totals, culprit)
  }

  widen(edit balances, totals.size)
  for culprit, total in totals { balances[culprit] -= total }
}

// The allocator keeps separate pages for each size of list, and one request that stays in flight
// keeps its whole page. So short lists come in few sizes, and long ones have nothing to spare.
fn widen(edit balances: List<Int>, size: Size) {
  if size <= balances.size { return }
  room = if size < 64 { 1 << (size - 1).bit_width() } else { size }
  balances.reserve_exact(room - balances.size)
  balances.grow_to(size, 0)
}
