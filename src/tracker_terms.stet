// The terms that the tracker's claims use. None of this runs.
part of tracker

// How many of a request's sectors the pieces hold.
spec fn held(pieces: Map<Tag, Piece>, request: Int) -> Int {
  pieces.values().sum(piece => sectors_of(piece.parts, request))
}

// How many of a request's sectors are on the device.
spec fn serving(pieces: Map<Tag, Piece>, request: Int) -> Int {
  pieces.values()
    .sum(piece => if piece.is_on_device { sectors_of(piece.parts, request) } else { 0 })
}

// How many sectors an activity has on the device.
spec fn load(pieces: Map<Tag, Piece>, activity: Int) -> Int {
  pieces.values()
    .sum(piece => if piece.is_on_device { sectors_for(piece.parts, activity) } else { 0 })
}

spec fn depth(pieces: Map<Tag, Piece>, queue: u8, is_on_device: Bool) -> Int {
  pieces.values().count(piece => piece.queue == queue and piece.is_on_device == is_on_device)
}

spec fn has_counted(reads: Reads, requests: Map<RequestId, Request>) -> Bool {
  every activity: Int {
    every is_in_service: Bool {
      reads.count(activity, is_in_service)
        == requests.values().count(request => counts_as(request, activity, is_in_service))
    }
  }
}

// Whether it's a read of an open that began with this activity.
pub spec fn is_read_of(job: Job, all: [Activity], began_with: Culprit) -> Bool {
  job.operation is :read and is_own(all, began_with, job.activity)
}

// Whether one of such an open's reads was followed before, and isn't now.
pub spec fn drops_read(
  before: Tracker,
  after: Tracker,
  all: [Activity],
  began_with: Culprit,
) -> Bool {
  any id, request in before.requests {
    not after.requests.has(id) and is_read_of(request.job, all, began_with)
  }
}

// Whether these are the jobs of the requests that have gone, and no others.
spec fn lists_excluded(
  before: Map<RequestId, Request>,
  after: Map<RequestId, Request>,
  jobs: [Job],
) -> Bool {
  (every id, request in before { after.has(id) or jobs.has(request.job) }) and every job in jobs {
    any id, request in before { not after.has(id) and request.job == job }
  }
}

spec fn parts_in(pieces: Map<Tag, Piece>) -> Int { pieces.values().sum(piece => piece.parts.size) }

spec fn Tracker.holds(self, tag: Tag, request: Int) -> Bool {
  @pieces.get(tag) is some(piece) and any part in piece.parts { part.request == request }
}

// The limit is README.md's, so that a slip in `max_parts` can't change both.
spec fn Tracker.is_full(self) -> Bool { parts_in(@pieces) + @strays_on_device.size == 65_536 }

pub spec fn Tracker.is_in_use(self, tag: Tag) -> Bool {
  @pieces.has(tag) or @strays_on_device.has(tag)
}

spec fn Tracker.is_on_device(self, tag: Tag) -> Bool {
  if @pieces.get(tag) is some(piece) { piece.is_on_device } else { @strays_on_device.has(tag) }
}

// Whether every request has the times that it had before, or else is new and has none yet.
spec fn keeps_times(before: Tracker, after: Tracker) -> Bool {
  every id, request in after.requests {
    if before.requests.get(id) is some(was) {
      has_same_times(was, before.device, request, after.device)
    } else {
      id == before.queued
        and request.queued_at == after.device.now
        and request.served(after.device) == 0
        and every culprit: Int { request.waited(after.device, culprit) == 0 }
    }
  }
}

spec fn has_same_times(was: Request, then: Device, request: Request, now: Device) -> Bool {
  request.job == was.job
    and request.queued_at == was.queued_at
    and request.served(now) == was.served(then)
    and every culprit: Int { request.waited(now, culprit) == was.waited(then, culprit) }
}

// Whether every request has the service that it had before, and all the rest of its time so far is
// charged to `unknown`.
spec fn moves_waits_to_unknown(before: Tracker, after: Tracker) -> Bool {
  identical(after.requests, before.requests) and every _, request in after.requests {
    wait = after.device.now - request.queued_at - request.served(before.device)
    request.served(after.device) == request.served(before.device) and every culprit: Int {
      request.waited(after.device, culprit) == if culprit == unknown { wait } else { 0 }
    }
  }
}

// Whether a life has the times that a request had reached.
spec fn Tracker.is_life_of(self, request: Request, life: Life) -> Bool {
  life.job == request.job
    and life.queued_at == request.queued_at
    and life.finished_at == @device.now
    and life.service == request.served(@device)
    and every culprit: Int {
      entry(life.waits, culprit) == request.waited(@device, culprit)
    }
}
