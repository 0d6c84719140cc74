// Draws records for the tests that compare with the model. It uses few tags, ids and queues, so
// that they often meet.
import random
import ./activities { Activity }
import ./model { Model }
import ./pieces { Side }
import ./requests { Operation }
import ./wire { Event, Record }

pub type SmallTag = u32 where it < 5
pub type SmallMark = u32 where it < 3
pub type SmallId = u16 where it < 3
pub type SmallQueue = u8 where it < 3
pub type SmallSize = Int where 1 <= it <= 6
pub type App = mail | maps

pub type Action =
  | declare(id: SmallId, app: App, is_foreground: Bool)
  | queue(tag: SmallTag, queue: SmallQueue, id: SmallId, operation: Operation, sectors: SmallSize)
  | merge(tag: SmallTag, into: SmallTag, side: Side)
  | split(tag: SmallTag, new_tag: SmallTag, kept: SmallSize)
  | dispatch(tag: SmallTag)
  | complete(tag: SmallTag)
  | loss(events: u32)
  | tick
  | begin_open(mark: SmallMark, id: SmallId)
  | stop_open(mark: SmallMark)

// A delay of -1 makes time go back.
pub type Delay = Int where -1 <= it <= 255
pub data Step { delay: Delay, action: Action }

// These begin a stream. One id is left undeclared.
pub const opening = [
  Step { delay: 0, action: :declare(0, :mail, true) },
  Step { delay: 0, action: :declare(1, :maps, false) },
]

// Returns the records of some likely steps, without those that should be refused, and the model
// that has followed them. Each delay is multiplied by `scale`.
pub fn accepted_stream(seed: Int, steps: Int, scale: Int = 1) -> (List<Record>, Model) {
  var rng = random.new(u64(seed)), records = List<Record>(), model = Model {}
  for at in 0..steps {
    record: Record = match record_of(opening.get(at) else likely_step(edit rng, model), model) {
      :event(time, event) => :event(model.now + max(time - model.now, 0) * scale, event)
      declaration => declaration
    }

    if not model.allows(record) { continue }
    model.apply(record)
    records.push(record)
  }

  (records, model)
}

// Returns the record for a step that follows what the model has seen.
pub fn record_of(step: Step, model: Model) -> Record {
  event: Event = match step.action {
    :declare(id, app, is_foreground) => {
      return :declare(id, Activity { name: app.name, is_foreground })
    }
    :queue(tag, queue, id, operation, sectors) => :queue(tag, queue, id, operation, sectors)
    :merge(tag, into, side) => :merge(tag, into, side)
    :split(tag, new_tag, kept) => :split(tag, new_tag, kept)
    :dispatch(tag) => :dispatch(tag)
    :complete(tag) => :complete(tag)
    :loss(events) => :loss(events)
    :tick => :tick
    :begin_open(mark, id) => :begin_open(mark, id)
    :stop_open(mark) => :stop_open(mark)
  }

  :event(max(model.now + step.delay, 0), event)
}

// Returns a step on which losses and strays are rare, so that requests live to be merged and split.
pub fn likely_step(edit rng: random.Rng, model: Model) -> Step {
  any_tag = u32(rng.below(5))
  tag = likely_tag(edit rng, model)
  id = u16(rng.below(3))
  size = 1 + rng.below(6)
  is_heads = rng.below(2) == 0
  action: Action = match rng.below(215) {
    0 => :loss(u32(rng.below(100)))
    1..=5 => :declare(id, App.all[rng.below(2)], is_heads)
    6..=20 => :tick
    21..=65 => :queue(any_tag, u8(rng.below(3)), id, if is_heads { :read } else { :write }, size)
    66..=105 => :merge(tag, likely_tag(edit rng, model), if is_heads { :front } else { :back })
    106..=140 => :split(tag, any_tag, size)
    141..=165 => :dispatch(tag)
    166..=199 => :complete(tag)
    200..=207 => :begin_open(u32(rng.below(3)), id)
    else => :stop_open(u32(rng.below(3)))
  }

  Step { delay: if rng.below(2) == 0 { 0 } else { rng.below(100) - 1 }, action }
}

fn likely_tag(edit rng: random.Rng, model: Model) -> u32 {
  known = model.pieces.keys()
  if rng.below(40) == 0 or known.is_empty() {
    u32(rng.below(5))
  } else {
    known[rng.below(known.size)]
  }
}
