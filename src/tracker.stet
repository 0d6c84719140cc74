// Reconstructs requests' lives from the events on their tags.
//
// A tag names a piece until that completes or is merged into another, and may then be reused at
// once. So requests have ids of their own, and one can outlive the tag that it was queued with.
//
// A tag that isn't known belongs to a *stray*, which was queued before the capture began or before
// the latest loss of events ended. Nobody knows its owner or its size.
part tracker_terms

import ./activities { Activities, Activity, is_own }
import ./depths { Depths }
import ./device { Device, is_due }
import ./pieces {
  Part, Piece, RequestId, Side, is_boundary, is_compact, is_merged, is_split, sectors_for,
  sectors_of,
}
import ./reads { Reads, counts_as }
import ./requests { Job, Life, Request }
import ./units { Culprit, Sectors, Time, entry, idle, unknown }

// This bounds a phone's memory. Each request takes one, and each cut inside a request adds one
// until it's merged back. So does a stray while it's on the device.
const max_parts = 65_536

pub type Tag = u32

// Why an event can't be followed.
pub type Refusal =
  | time_went_back
  | tag_in_use(Tag)
  | on_device(Tag)
  | not_on_device(Tag)
  | merged_into_itself(Tag)
  | split_outside(Tag)
  | too_much_in_flight

pub Refusal is Shown {
  fn text(self) -> Text {
    match self {
      :time_went_back => "time went back"
      :tag_in_use(tag) => "tag {tag} is in use"
      :on_device(tag) => "tag {tag} is already on the device"
      :not_on_device(tag) => "tag {tag} hasn't been dispatched"
      :merged_into_itself(tag) => "tag {tag} can't merge into itself"
      :split_outside(tag) => "tag {tag} is too small to split there"
      :too_much_in_flight => "more than {max_parts} requests and pieces are in flight"
    }
  }
}

pub type Tracker {
  pub readonly device: Device = Device(),
  has_begun: Bool = false,  // whether any event has given the time
  pieces: Map<Tag, Piece> = Map(),
  part_count: Size = 0,
  requests: Map<RequestId, Request> = Map(),  // those that haven't finished or been excluded
  strays_on_device: Set<Tag> = Set(),
  pub readonly lost_until: Time = 0,  // when the latest loss ended
  pub readonly depths: Depths = Depths(),
  pub readonly reads: Reads = Reads(),
  pub readonly queued: Size = 0,
  pub readonly finished: Size = 0,
  pub readonly excluded: Size = 0,
  pub readonly stray_completions: Size = 0,
}
  // Every request is counted exactly once.
  claim @queued == @finished + @excluded + @requests.size
  claim every id, _ in @requests { id < @queued }
  claim every method except [queue] { @queued == old @queued }
  // Only a completion finishes a request.
  claim every method except [complete] { @finished == old @finished }
  // Only a loss or a merge excludes a request, and `merge` says which.
  claim every method except [lose, merge, exclude] { @excluded == old @excluded }
  // No request that's still followed spans a loss.
  claim @lost_until <= @device.now
  claim every _, request in @requests { request.queued_at >= @lost_until }
  claim every method except [advance, lose] { @device.now == old @device.now }
  claim every method except [lose] { @lost_until == old @lost_until }
  // What's left of a request is exactly what the pieces hold of it, and they hold something.
  claim every id, request in @requests { 0 < request.remaining == held(@pieces, id) }
  claim every id: Int {
    if id >= @queued { held(@pieces, id) == 0 }
  }
  // A request's sectors stay under its own activity.
  claim every _, piece in @pieces {
    every part in piece.parts {
      part.request < @queued
        and part.activity > unknown
        and if @requests.get(part.request) is some(request) {
          part.activity == request.job.activity
        }
    }
  }
  // The count that limits a phone is of what it has in flight now, and stays within the limit.
  claim @part_count == parts_in(@pieces)
  claim every _, piece in @pieces { is_compact(piece.parts) }
  claim @part_count + @strays_on_device.size <= max_parts
  // Only a dispatch puts anything on the device, and only a completion or a loss takes it off.
  claim every method except [dispatch, dispatch_stray, complete, complete_stray, lose] {
    every tag: Tag { @is_on_device(tag) == (old self).is_on_device(tag) }
  }
  // The device's record is exactly of the pieces and strays that are on it.
  claim every activity: Int { entry(@device.loads, activity) == load(@pieces, activity) }
  claim @device.strays == @strays_on_device.size
  claim every tag in @strays_on_device { not @pieces.has(tag) }
  // So is each request's record of how much of it is there.
  claim every id, request in @requests { request.on_device == serving(@pieces, id) }
  // A request's times begin at zero, and no share is negative. Only `advance` adds to them, and
  // `complete` says when it moves any.
  claim every method except [advance, complete, complete_stray] { keeps_times(old self, self) }
  claim every _, request in @requests {
    request.revision <= @device.revision
      and request.served(@device) <= @device.now - request.queued_at
  }
  claim every _, request in @requests {
    every culprit: Int { request.waited(@device, culprit) >= 0 }
  }
  // A queue's depths are the numbers of its pieces that are waiting and on the device.
  claim every queue: u8 {
    @depths.level(queue, false) == depth(@pieces, queue, false)
      and @depths.level(queue, true) == depth(@pieces, queue, true)
  }
  // The reads that are counted are just those of the requests that are followed.
  claim has_counted(@reads, @requests)

pub fn Tracker.new() -> Tracker { Tracker {} }

// How many requests have been queued and haven't finished or been excluded.
pub fn Tracker.unfinished(self) -> Size { @requests.size }

// How much counts toward the limit on what's in flight.
pub fn Tracker.in_flight(self) -> Size { @part_count + @strays_on_device.size }

// An open is waiting if any of its reads has no piece on the device, or else in service if it has
// any read at all.
pub proof fn phase_follows_reads(tracker: Tracker, activities: Activities, began_with: Culprit) {
  require unknown < began_with <= unknown + activities.all.size
  claim (tracker.reads.phase(activities, began_with) is :waiting)
    == any id, request in tracker.requests {
      is_read_of(request.job, activities.all, began_with) and serving(tracker.pieces, id) == 0
    }

  claim (tracker.reads.phase(activities, began_with) is not :other)
    == any _, request in tracker.requests { is_read_of(request.job, activities.all, began_with) }

  counts_follow_reads(tracker, began_with)
  counts_follow_reads(tracker, activities.twin(began_with))
}

proof fn counts_follow_reads(tracker: Tracker, activity: Culprit) {
  claim (tracker.reads.count(activity, false) > 0)
    == any _, request in tracker.requests { counts_as(request, activity, false) }
  claim (tracker.reads.count(activity, true) > 0)
    == any _, request in tracker.requests { counts_as(request, activity, true) }
}

// Call this with each event's time, before the method for the event.
pub fn Tracker.advance(edit self, to: Time) {
  claim fails == (to < old @device.now)
  claim @device.now == if succeeds { to } else { old @device.now }
  claim identical(@pieces, old @pieces) and identical(@requests, old @requests)
  claim identical(@strays_on_device, old @strays_on_device)

  // A request is served for just the time when some of it is on the device.
  claim every id, request in @requests {
    request.served(@device) - request.served(old @device)
      == if serving(@pieces, id) > 0 { @device.now - old @device.now } else { 0 }
  }

  // Otherwise it waits, and each culprit is blamed for its due share of that time.
  claim every id, request in @requests {
    every culprit: Culprit {
      blamed = request.waited(@device, culprit) - request.waited(old @device, culprit)
      if serving(@pieces, id) > 0 {
        blamed == 0
      } else {
        is_due(old @device, culprit, blamed, @device.now - old @device.now)
      }
    }
  }

  // No wait is put down to an idle device while an activity or a stray is there.
  claim every activity: Culprit {
    if load(@pieces, activity) > 0 or @strays_on_device.size > 0 {
      every _, request in @requests {
        request.waited(@device, idle) == request.waited(old @device, idle)
      }
    }
  }

  // Nobody's wait is blamed on an activity that has no piece on the device.
  claim every activity: Culprit {
    if activity > unknown and load(@pieces, activity) == 0 {
      every _, request in @requests {
        request.waited(@device, activity) == request.waited(old @device, activity)
      }
    }
  }

  @check_time(to)
  prove load(@pieces, idle) == 0 and entry(@device.loads, idle) == 0
  if @has_begun { @depths.observe(to - @device.now) }
  @has_begun = true
  @device.advance(to)
}

// Handles a loss of events that ended at the given time. Call it in place of `advance`.
//
// Any tag may have been completed and reused meanwhile, so all that's in flight is forgotten.
pub fn Tracker.lose(edit self, until: Time) {
  claim fails == (until < old @device.now)
  claim if succeeds {
    @lost_until == until and @requests.size == 0 and @excluded == old @excluded + old @requests.size
  }

  claim if succeeds {
    @pieces.size == 0 and @strays_on_device.size == 0 and @device.now == until
  }

  @check_time(until)
  @has_begun = true
  @device.advance(until)
  @excluded += @requests.size
  @requests.clear()
  @pieces.clear()
  @part_count = 0
  @strays_on_device.clear()
  @device.clear()
  @depths.clear()
  @reads = Reads()
  @lost_until = until
}

pub fn Tracker.queue(edit self, tag: Tag, queue: u8, job: Job) {
  proved require job.activity > unknown
  proved require @check_queue(tag) returns _
  claim @queued == old @queued + 1 and @requests[old @queued].job == job
  claim @pieces[tag].queue == queue and not @pieces[tag].is_on_device
  claim @pieces[tag].parts
    == [Part { request: old @queued, activity: job.activity, sectors: job.sectors }]
  claim every other: Tag {
    other == tag or @pieces.get(other) == (old @pieces).get(other)
  }

  id = @queued
  part = Part { request: id, activity: job.activity, sectors: job.sectors }
  @pieces[tag] = Piece { queue, parts: [part] }
  @part_count += 1
  @depths.add(queue, waiting: 1)
  request = Request(job, @device)
  @reads.add(request)
  @requests[id] = request
  @queued += 1
}

// Joins the piece `tag` to one end of the piece `into`, which frees `tag`. Returns the jobs of the
// requests that this excludes.
pub fn Tracker.merge(edit self, tag: Tag, into: Tag, side: Side) -> List<Job> {
  proved require @check_merge(tag, into) returns _
  claim not @pieces.has(tag)
  claim if (old @pieces).get(tag) is some(joiner) and (old @pieces).get(into) is some(host) {
    @pieces[into].queue == host.queue
      and not @pieces[into].is_on_device
      and is_merged(host, joiner, side, @pieces[into])
  }

  claim every other: Tag {
    other == tag or other == into or @pieces.get(other) == (old @pieces).get(other)
  }

  // A merge excludes just the requests in a piece that meets a stray.
  claim every id, _ in old @requests {
    meets_stray = not (old @pieces).has(tag) or not (old @pieces).has(into)
    is_in_it = (old self).holds(tag, id) or (old self).holds(into, id)
    @requests.has(id) == not (meets_stray and is_in_it)
  }

  claim lists_excluded(old @requests, @requests, result)

  if @pieces.has(tag) and @pieces.has(into) {
    piece = @pieces.swap_remove(tag) else panic("it's there")
    @depths.add(piece.queue, waiting: -1)
    edit host = @pieces[into]
    parts_before = host.parts.size + piece.parts.size
    host.merge(piece, side)
    @part_count -= parts_before - host.parts.size
    []
  } else {
    // Whatever joins a stray becomes one, since a later split couldn't be placed in it.
    @exclude(tag) + @exclude(into)
  }
}

// Forgets a waiting piece, and excludes its requests. Their other pieces are still followed, since
// those will occupy the device. Returns their jobs.
fn Tracker.exclude(edit self, tag: Tag) -> List<Job> {
  proved require not @is_on_device(tag)
  claim every id: RequestId {
    @requests.has(id) == ((old @requests).has(id) and not (old self).holds(tag, id))
  }

  claim lists_excluded(old @requests, @requests, result)
  claim every id, request in @requests { (old @requests).get(id) == request }

  piece = @pieces.swap_remove(tag) else return []
  @part_count -= piece.parts.size
  @depths.add(piece.queue, waiting: -1)
  var jobs = List<Job>()
  for at, part in piece.parts {
    invariant every id: RequestId {
      @requests.has(id)
        == ((old @requests).has(id) and every done in 0..at { piece.parts[done].request != id })
    }

    invariant every id, request in @requests { (old @requests).get(id) == request }

    invariant lists_excluded(old @requests, @requests, jobs)
    invariant has_counted(@reads, @requests)

    request = @requests.swap_remove(part.request) else continue
    @reads.remove(request)
    @excluded += 1
    jobs.push(request.job)
  }

  jobs
}

// Leaves `tag` with its first `kept` sectors, and gives the rest to `new_tag`.
pub fn Tracker.split(edit self, tag: Tag, new_tag: Tag, kept: Sectors) {
  proved require @check_split(tag, new_tag, kept) returns _
  claim if (old @pieces).get(tag) is some(whole) {
    is_split(whole, kept, @pieces[tag], @pieces[new_tag])
  } else {
    @pieces == old @pieces
  }

  claim every other: Tag {
    other == tag or other == new_tag or @pieces.get(other) == (old @pieces).get(other)
  }

  edit piece = @pieces.get(tag) else return  // Both halves of a stray are strays.

  parts_before = piece.parts.size
  rest = piece.split(kept)
  @part_count += piece.parts.size + rest.parts.size - parts_before
  @depths.add(rest.queue, waiting: 1)
  @pieces[new_tag] = rest
}

pub fn Tracker.dispatch(edit self, tag: Tag) {
  proved require @check_dispatch(tag) returns _
  claim @is_on_device(tag)
  claim every other: Tag {
    other == tag or @is_on_device(other) == (old self).is_on_device(other)
  }

  claim every other: Tag { @pieces.get(other)?.parts == (old @pieces).get(other)?.parts }

  if not @pieces.has(tag) { return @dispatch_stray(tag) }

  edit piece = @pieces[tag]
  piece.is_on_device = true
  @depths.add(piece.queue, waiting: -1, on_device: 1)
  for at, part in piece.parts {
    invariant every activity: Int {
      entry(@device.loads, activity)
        == load(old @pieces, activity) + sectors_for(piece.parts[..at], activity)
    }

    invariant every id, request in @requests {
      request.on_device == serving(old @pieces, id) + sectors_of(piece.parts[..at], id)
    }

    invariant every id, request in @requests {
      (old @requests).get(id) is some(was) and has_same_times(was, old @device, request, @device)
    }

    invariant has_counted(@reads, @requests)

    @device.occupy(part.activity, part.sectors)
    edit request = @requests.get(part.request) else continue  // It has been excluded.
    @reads.remove(request)
    request.dispatch(part.sectors, @device)
    @reads.add(request)
  }
}

fn Tracker.dispatch_stray(edit self, tag: Tag) {
  proved require not @is_in_use(tag) and not @is_full()

  @strays_on_device.add(tag)
  @device.add_stray()
}

pub data Completion {
  lives: List<Life> = [],    // of the requests that have no other piece left
  was_unseen: Bool = false,  // whether it was of work that wasn't seen being dispatched
}

// Frees the tag.
pub fn Tracker.complete(edit self, tag: Tag) -> Completion {
  proved require @check_complete(tag) returns _

  // A completion removes just its own piece.
  claim not @is_in_use(tag)
  claim every other: Tag {
    other == tag or @pieces.get(other) == (old @pieces).get(other)
  }

  claim @finished == old @finished + result.lives.size
  claim every life in result.lives { life.queued_at >= @lost_until }

  // A request finishes when no piece holds any of it, and no sooner.
  claim every id, _ in old @requests { @requests.has(id) == (held(@pieces, id) > 0) }

  // The lives are those of the requests that finished, and no others.
  claim every life in result.lives {
    any id, request in old @requests {
      not @requests.has(id) and (old self).is_life_of(request, life)
    }
  }

  claim every id, request in old @requests {
    @requests.has(id) or any life in result.lives { (old self).is_life_of(request, life) }
  }

  // Work that wasn't seen being dispatched puts the waits so far in doubt, and nothing else does.
  claim @device.now == old @device.now
  claim result.was_unseen == not (old self).is_in_use(tag)
  claim (@device.revision == old @device.revision) == (old self).is_in_use(tag)
  claim if (old self).is_in_use(tag) {
    keeps_times(old self, self)
  } else {
    moves_waits_to_unknown(old self, self)
  }

  claim @stray_completions == old @stray_completions + if (old @pieces).has(tag) { 0 } else { 1 }

  piece = @pieces.swap_remove(tag) else return @complete_stray(tag)
  @part_count -= piece.parts.size
  @depths.add(piece.queue, on_device: -1)
  var lives = List<Life>()
  for at, part in piece.parts {
    invariant every id, request in @requests {
      0 < request.remaining == held(@pieces, id) + sectors_of(piece.parts[at..], id)
    }

    invariant every activity: Int {
      entry(@device.loads, activity)
        == load(@pieces, activity) + sectors_for(piece.parts[at..], activity)
    }

    invariant every id, request in @requests {
      request.on_device == serving(@pieces, id) + sectors_of(piece.parts[at..], id)
    }

    invariant every id, request in @requests {
      (old @requests).get(id) is some(was) and has_same_times(was, old @device, request, @device)
    }

    invariant every life in lives {
      any id, request in old @requests {
        not @requests.has(id) and (old self).is_life_of(request, life)
      }
    }

    invariant every id, request in old @requests {
      @requests.has(id) or any life in lives { (old self).is_life_of(request, life) }
    }

    invariant every id, _ in old @requests { @requests.has(id) or held(@pieces, id) == 0 }

    invariant has_counted(@reads, @requests)

    prove every id: Int {
      held(@pieces, id) >= 0 and sectors_of(piece.parts[at + 1..], id) >= 0
    }

    prove every id: Int {
      sectors_of(piece.parts[at..], id)
        == sectors_of(piece.parts[at + 1..], id) + if part.request == id { part.sectors } else { 0 }
    }

    @device.vacate(part.activity, part.sectors)
    edit request = @requests.get(part.request) else continue  // It has been excluded.
    @reads.remove(request)
    life = request.complete(part.sectors, @device) else {
      @reads.add(request)
      continue
    }

    @requests.swap_remove(part.request)
    @finished += 1
    lives.push(life)
  }

  Completion { lives }
}

fn Tracker.complete_stray(edit self, tag: Tag) -> Completion {
  @stray_completions += 1
  if @strays_on_device.has(tag) {
    @strays_on_device.swap_remove(tag)
    @device.remove_stray()
    Completion {}
  } else {
    // It has been on the device all along, so the waits so far were charged to the wrong people.
    @device.blame_unknown()
    Completion { was_unseen: true }
  }
}

// Each of these fails if its event has to be refused. A caller asks before it lets time pass, so
// that a refusal changes nothing.

pub fn Tracker.check_time(self, time: Time) {
  claim fails == (time < @device.now)

  if time < @device.now { fail Refusal.time_went_back }
}

pub fn Tracker.check_queue(self, tag: Tag) {
  claim fails == (@is_in_use(tag) or @is_full())

  @check_is_free(tag)
  @check_has_room()
}

pub fn Tracker.check_merge(self, tag: Tag, into: Tag) {
  claim fails == (tag == into or @is_on_device(tag) or @is_on_device(into))

  if tag == into { fail Refusal.merged_into_itself(tag) }
  @check_is_waiting(tag)
  @check_is_waiting(into)
}

pub fn Tracker.check_split(self, tag: Tag, new_tag: Tag, kept: Sectors) {
  claim fails
    == (tag == new_tag
      or @is_on_device(tag)
      or @is_in_use(new_tag)
      or (@pieces.get(tag) is some(piece)
        and (kept >= piece.parts.sum(part => part.sectors)
          or (@is_full() and not is_boundary(piece.parts, kept)))))

  @check_is_waiting(tag)
  @check_is_free(new_tag)
  if new_tag == tag { fail Refusal.tag_in_use(tag) }
  piece = @pieces.get(tag) else return  // A stray takes no room until it's on the device.
  if kept >= piece.sectors() { fail Refusal.split_outside(tag) }
  if piece.would_cut(kept) { @check_has_room() }
}

pub fn Tracker.check_dispatch(self, tag: Tag) {
  claim fails == (@is_on_device(tag) or (not @pieces.has(tag) and @is_full()))

  @check_is_waiting(tag)
  if not @pieces.has(tag) { @check_has_room() }
}

pub fn Tracker.check_complete(self, tag: Tag) {
  claim fails == (@pieces.has(tag) and not @is_on_device(tag))

  if @pieces.get(tag) is some(piece) and not piece.is_on_device { fail Refusal.not_on_device(tag) }
}

fn Tracker.check_is_free(self, tag: Tag) {
  if @pieces.has(tag) or @strays_on_device.has(tag) { fail Refusal.tag_in_use(tag) }
}

fn Tracker.check_is_waiting(self, tag: Tag) {
  is_on_device = @pieces.get(tag)?.is_on_device else @strays_on_device.has(tag)
  if is_on_device { fail Refusal.on_device(tag) }
}

fn Tracker.check_has_room(self) {
  if @in_flight() >= max_parts { fail Refusal.too_much_in_flight }
}
