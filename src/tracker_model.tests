// Compares each request's life, each activity's reads and each queue's depths with the model's,
// after every event.
import random
import ./activities { Activities }
import ./drawn { Step, likely_step, opening, record_of }
import ./model { Model, Outcome, max_culprits }
import ./requests { Job, Life }
import ./tracker { Tracker }
import ./units { Time }
import ./wire { Event }

fn check(tracker: Tracker, time: Time, event: Event) {
  tracker.check_time(time)
  match event {
    :queue(tag, _, _, _, _) => tracker.check_queue(tag)
    :merge(tag, into, _) => tracker.check_merge(tag, into)
    :split(tag, new_tag, kept) => tracker.check_split(tag, new_tag, kept)
    :dispatch(tag) => tracker.check_dispatch(tag)
    :complete(tag) => tracker.check_complete(tag)
    :loss(_) | :tick | :begin_open(_, _) | :stop_open(_) => {}
  }
}

// The tracker doesn't know of declarations, so the model says which activity an id stands for.
fn follow(edit tracker: Tracker, time: Time, event: Event, model: Model) -> List<Life> {
  if event is not :loss(_) { tracker.advance(time) }
  match event {
    :queue(tag, queue, id, operation, sectors) => {
      tracker.queue(tag, queue, Job { activity: model.culprit_by_id[id], operation, sectors })
    }
    :merge(tag, into, side) => _ = tracker.merge(tag, into, side)
    :split(tag, new_tag, kept) => tracker.split(tag, new_tag, kept)
    :dispatch(tag) => tracker.dispatch(tag)
    :complete(tag) => return tracker.complete(tag).lives
    :loss(_) => tracker.lose(time)
    :tick | :begin_open(_, _) | :stop_open(_) => {}
  }

  []
}

fn outcome_of(life: Life) -> Outcome {
  Outcome {
    activity: life.job.activity,
    operation: life.job.operation,
    queued_at: life.queued_at,
    finished_at: life.finished_at,
    service: life.service,
    waits: List.filled_by(max_culprits, culprit => Int(life.waits.get(culprit) else 0)),
  }
}

fn compare(edit tracker: Tracker, edit activities: Activities, edit model: Model, step: Step) {
  record = record_of(step, model)
  if record is :declare(id, activity) { activities.declare(id, activity) }
  :event(time, event) = record else return model.apply(record)
  if event is :queue(_, _, id, _, _) and not model.culprit_by_id.has(id) { return }
  if event is :begin_open(_, _) and not model.allows(record) { return }  // Nor does it know marks.
  if not model.allows(record) {
    expect check(tracker, time, event) fails _
    return
  }

  expect check(tracker, time, event) succeeds
  finished_before = model.finished.size
  lives = follow(edit tracker, time, event, model)
  model.apply(record)
  expect lives.map(life => outcome_of(life)) == model.finished[finished_before..]
  expect tracker.excluded == model.excluded and tracker.unfinished() == model.unfinished()
  expect tracker.stray_completions == model.stray_completions
  for activity in 2..model.culprits.size {
    expect tracker.reads.phase(activities, activity).name
      == model.state_of(model.own_activities(activity))
  }

  depths = tracker.depths
  expect depths.observed == model.observed and depths.queues.size == model.histories.size
  for queue, history in model.histories {
    waiting = depths.queues[queue].waiting
    on_device = depths.queues[queue].on_device
    expect (waiting.level, waiting.peak, depths.mean(waiting)) == model.depth(history.waiting)
    expect (on_device.level, on_device.peak, depths.mean(on_device))
      == model.depth(history.on_device)
  }
}

test "the tracker agrees with the model on any events" (steps: List<Step>) {
  var tracker = Tracker(), activities = Activities(), model = Model {}
  for step in opening + steps { compare(edit tracker, edit activities, edit model, step) }
}

test "the tracker agrees with the model on a long stream" {
  var rng = random.new(u64(each(0..40)))
  var tracker = Tracker(), activities = Activities(), model = Model {}
  for step in opening { compare(edit tracker, edit activities, edit model, step) }

  for _ in 0..1500 {
    compare(edit tracker, edit activities, edit model, likely_step(edit rng, model))
  }

  expect tracker.finished > 50
}
