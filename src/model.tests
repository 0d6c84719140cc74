// Compares the tracker with a slow model, which follows every sector and charges every waiting
// request as time passes. The model calls nothing of the tracker's.
import random
import ./requests { Job, Life }
import ./tracker { Tracker }

type SmallTag = u32 where it < 5
type SmallSize = Int where 1 <= it <= 6
type Activity = Int where 2 <= it <= 4

type Step =
  | pass(span: u8)
  | lose(span: u8)
  | queue(tag: SmallTag, activity: Activity, sectors: SmallSize)
  | merge(tag: SmallTag, into: SmallTag, at_front: Bool)
  | split(tag: SmallTag, new_tag: SmallTag, kept: SmallSize)
  | dispatch(tag: SmallTag)
  | complete(tag: SmallTag)

data Outcome { queued_at: Int, finished_at: Int = 0, service: Int = 0, waits: List<Int> }

data ModelRequest {
  activity: Int,
  outcome: Outcome,
  is_open: Bool = true,
  met_unseen_work: Bool = false,
}

// `sectors` has the request that each sector belongs to, and is empty for a stray on the device.
data ModelPiece { sectors: List<Int>, is_on_device: Bool = false }

data Model {
  now: Int = 0,
  requests: List<ModelRequest> = [],
  pieces: Map<u32, ModelPiece> = Map(),
  excluded: Int = 0,
}

fn Model.is_on_device(self, tag: u32) -> Bool { @pieces.get(tag)?.is_on_device else false }

fn Model.allows(self, step: Step) -> Bool {
  match step {
    :pass(_) | :lose(_) => true
    :queue(tag, _, _) => not @pieces.has(tag)
    :merge(tag, into, _) => tag != into and not @is_on_device(tag) and not @is_on_device(into)
    :split(tag, new_tag, kept) => {
      fits = not @pieces.has(tag) or kept < @pieces[tag].sectors.size
      fits and tag != new_tag and not @is_on_device(tag) and not @pieces.has(new_tag)
    }
    :dispatch(tag) => not @is_on_device(tag)
    :complete(tag) => not @pieces.has(tag) or @is_on_device(tag)
  }
}

fn Model.pass(edit self, span: Int) {
  busy = @pieces.values().filter(piece => piece.is_on_device)
  served = busy.flat_map(piece => piece.sectors)
  owners = served.map(id => @requests[id].activity)
  shares = if busy.is_empty() {
    [span, 0, 0, 0, 0]
  } else if busy.any(piece => piece.sectors.is_empty()) {
    [0, span, 0, 0, 0]
  } else {
    due = List.filled_by(6, next => span * owners.count(owner => owner < next) / owners.size)
    [0, 0, due[3], due[4] - due[3], span - due[4]]
  }

  @now += span
  for id in 0..@requests.size {
    edit outcome = @requests[id].outcome
    if served.has(id) {
      outcome.service += span
    } else {
      for culprit in 0..5 { outcome.waits[culprit] += shares[culprit] }
    }
  }
}

fn Model.exclude(edit self, ids: [Int]) {
  for id in ids {
    if @requests[id].is_open { @excluded += 1 }
    @requests[id].is_open = false
  }
}

fn Model.complete(edit self, tag: u32) -> List<Outcome> {
  piece = @pieces.swap_remove(tag) else {
    for edit request in @requests {
      if request.outcome.queued_at < @now { request.met_unseen_work = true }
    }

    return []
  }

  var finished = List<Outcome>()
  for id in piece.sectors {
    edit request = @requests[id]
    if not request.is_open or @pieces.any((_, other) => other.sectors.has(id)) { continue }
    request.is_open = false
    request.outcome.finished_at = @now
    if request.met_unseen_work {
      request.outcome.waits = [0, request.outcome.waits.sum(), 0, 0, 0]
    }

    finished.push(request.outcome)
  }

  finished
}

fn Model.take_step(edit self, step: Step) -> List<Outcome> {
  match step {
    :pass(span) => @pass(span)
    :lose(span) => {
      @now += span
      @exclude(List.filled_by(@requests.size, id => id))
      @pieces.clear()
    }
    :queue(tag, activity, sectors) => {
      @pieces[tag] = ModelPiece { sectors: List.filled(sectors, Int(@requests.size)) }
      outcome = Outcome { queued_at: @now, waits: [0, 0, 0, 0, 0] }
      @requests.push(ModelRequest { activity, outcome })
    }
    :merge(tag, into, at_front) => {
      joiner: List<Int> = @pieces.swap_remove(tag)?.sectors else []
      host: List<Int> = @pieces.swap_remove(into)?.sectors else []
      sectors = if at_front { joiner + host } else { host + joiner }
      if joiner.is_empty() or host.is_empty() {
        @exclude(sectors)
      } else {
        @pieces[into] = ModelPiece { sectors }
      }
    }
    :split(tag, new_tag, kept) => if @pieces.has(tag) {
      sectors = @pieces[tag].sectors.split_off(kept)
      @pieces[new_tag] = ModelPiece { sectors }
    }
    :dispatch(tag) => @pieces.get_or_insert(tag, ModelPiece { sectors: [] }).is_on_device = true
    :complete(tag) => return @complete(tag)
  }

  []
}

fn take_step(edit tracker: Tracker, step: Step, now: Int) -> List<Life> {
  match step {
    :pass(span) => tracker.advance(now + span)
    :lose(span) => tracker.lose(now + span)
    :queue(tag, activity, sectors) => {
      tracker.queue(tag, 0, Job { activity, operation: :read, sectors })
    }
    :merge(tag, into, at_front) => tracker.merge(tag, into, if at_front { :front } else { :back })
    :split(tag, new_tag, kept) => tracker.split(tag, new_tag, kept)
    :dispatch(tag) => tracker.dispatch(tag)
    :complete(tag) => return tracker.complete(tag)
  }

  []
}

fn outcome_of(life: Life) -> Outcome {
  waits = List.filled_by(5, culprit => Int(life.waits.get(culprit) else 0))
  Outcome { queued_at: life.queued_at, finished_at: life.finished_at, service: life.service, waits }
}

fn compare(edit tracker: Tracker, edit model: Model, step: Step) {
  if not model.allows(step) {
    var scratch = copy tracker
    expect take_step(edit scratch, step, model.now) fails _
    return
  }

  outcomes = take_step(edit tracker, step, model.now).map(life => outcome_of(life))
  expected = model.take_step(step)
  expect outcomes.size == expected.size
  for one in expected {
    expect outcomes.count(other => other == one) == expected.count(other => other == one)
  }

  expect tracker.excluded == model.excluded
  expect tracker.open() == model.requests.count(request => request.is_open)

  known = model.pieces.values().filter(piece => not piece.sectors.is_empty())
  depths = tracker.depths.queues.values()
  expect depths.sum(depth => depth.on_device.level) == known.count(piece => piece.is_on_device)
  expect depths.sum(depth => depth.waiting.level) == known.count(piece => not piece.is_on_device)
}

test "the tracker agrees with the model on any events" (steps: List<Step>) {
  var tracker = Tracker(), model = Model {}
  for step in steps { compare(edit tracker, edit model, step) }
}

// Returns a step on which losses and strays are rare, so that requests live to be merged and split.
fn likely_step(edit rng: random.Rng, model: Model) -> Step {
  any_tag = u32(rng.below(5))
  known = model.pieces.keys()
  tag = if rng.below(40) == 0 or known.is_empty() { any_tag } else { known[rng.below(known.size)] }
  other = if rng.below(40) == 0 or known.is_empty() {
    any_tag
  } else {
    known[rng.below(known.size)]
  }

  match rng.below(200) {
    0 => :lose(u8(rng.below(100)))
    1..=40 => :pass(u8(rng.below(100)))
    41..=80 => :queue(any_tag, 2 + rng.below(3), 1 + rng.below(6))
    81..=115 => :merge(tag, other, rng.below(2) == 0)
    116..=150 => :split(tag, any_tag, 1 + rng.below(6))
    151..=170 => :dispatch(tag)
    else => :complete(tag)
  }
}

test "the tracker agrees with the model on a long stream" {
  var rng = random.new(u64(each(0..40))), tracker = Tracker(), model = Model {}
  for _ in 0..1500 {
    compare(edit tracker, edit model, likely_step(edit rng, model))
  }

  expect tracker.finished > 50
}
