// Reconstructs requests' lives from the events on their tags.
//
// A tag names a piece until that completes or is merged into another, and may then be reused at
// once. So requests have ids of their own, and one can outlive the tag that it was queued with.
import ./device { Device }
import ./pieces { Part, Piece, RequestId, Side }
import ./requests { Job, Life, Request }
import ./units { Sectors, Time }

// This bounds a phone's memory. Each request takes one, and each split inside a request adds one.
const max_parts = 65_536

pub type Tag = u32

// Why an event can't be followed. The tracker shouldn't be given any more after one of these.
pub type Refusal =
  | time_went_back
  | unknown_tag(Tag)
  | tag_in_use(Tag)
  | on_device(Tag)
  | not_on_device(Tag)
  | merged_into_itself(Tag)
  | split_outside(Tag)
  | too_much_in_flight

pub type Tracker {
  device: Device = Device(),
  pieces: Map<Tag, Piece> = Map(),
  part_count: Size = 0,  // in all of the pieces
  requests: Map<RequestId, Request> = Map(),
  pub readonly queued: Size = 0,
  pub readonly finished: Size = 0,
}
  // Every request is counted exactly once.
  claim @queued == @finished + @requests.size
  claim every id, _ in @requests { id < @queued }

pub fn Tracker.new() -> Tracker { Tracker {} }

// How many requests have been queued and haven't finished.
pub fn Tracker.open(self) -> Size { @requests.size }

// Call this with each event's time, before the method for the event.
pub fn Tracker.advance(edit self, to: Time) {
  if to < @device.now { fail Refusal.time_went_back }
  @device.advance(to)
}

pub fn Tracker.queue(edit self, tag: Tag, queue: u8, job: Job) {
  @check_is_free(tag)
  @check_has_room()

  id = @queued
  part = Part { request: id, activity: job.activity, sectors: job.sectors }
  @pieces[tag] = Piece { queue, parts: [part] }
  @part_count += 1
  @requests[id] = Request(job, @device)
  @queued += 1
}

// Joins the piece `tag` to one end of the piece `into`, which frees `tag`.
pub fn Tracker.merge(edit self, tag: Tag, into: Tag, side: Side) {
  if tag == into { fail Refusal.merged_into_itself(tag) }
  @check_is_waiting(tag)
  @check_is_waiting(into)

  piece = @pieces.swap_remove(tag) else panic("it's waiting")
  @pieces[into].merge(piece, side)
}

// Leaves `tag` with its first `kept` sectors, and gives the rest to `new_tag`.
pub fn Tracker.split(edit self, tag: Tag, new_tag: Tag, kept: Sectors) {
  @check_is_waiting(tag)
  @check_is_free(new_tag)
  @check_has_room()
  edit piece = @pieces[tag]
  if kept >= piece.sectors() { fail Refusal.split_outside(tag) }

  parts_before = piece.parts.size
  rest = piece.split(kept)
  @part_count += piece.parts.size + rest.parts.size - parts_before
  @pieces[new_tag] = rest
}

pub fn Tracker.dispatch(edit self, tag: Tag) {
  @check_is_waiting(tag)

  edit piece = @pieces[tag]
  piece.is_on_device = true
  for part in piece.parts {
    @device.occupy(part.activity, part.sectors)
    @requests[part.request].dispatch(part.sectors, @device)
  }
}

// Frees the tag, and returns the lives of the requests that have no other piece left.
pub fn Tracker.complete(edit self, tag: Tag) -> List<Life> {
  claim if succeeds { @finished == old @finished + result.size }

  piece = @pieces.swap_remove(tag) else fail Refusal.unknown_tag(tag)
  if not piece.is_on_device { fail Refusal.not_on_device(tag) }

  @part_count -= piece.parts.size
  var lives = List<Life>()
  for part in piece.parts {
    @device.vacate(part.activity, part.sectors)
    life = @requests[part.request].complete(part.sectors, @device) else continue
    @requests.swap_remove(part.request)
    @finished += 1
    lives.push(life)
  }

  lives
}

fn Tracker.check_is_free(self, tag: Tag) {
  if @pieces.has(tag) { fail Refusal.tag_in_use(tag) }
}

fn Tracker.check_is_waiting(self, tag: Tag) {
  piece = @pieces.get(tag) else fail Refusal.unknown_tag(tag)
  if piece.is_on_device { fail Refusal.on_device(tag) }
}

fn Tracker.check_has_room(self) {
  if @part_count >= max_parts { fail Refusal.too_much_in_flight }
}
