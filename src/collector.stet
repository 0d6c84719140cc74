// Applies one phone's records, and keeps what they show.
part collector_terms

import ./activities { Activities, Activity, activity_of, first_culprit }
import ./breakdown { Breakdown, has_passed, is_moved_to_unknown }
import ./depths { Depths }
import ./footprint { Footprint }
import ./opens { Open, Opens, keeps_marks, keeps_opens }
import ./pieces { Side }
import ./requests { Job }
import ./statistics { Statistics }
import ./tracker { Completion, Tag, Tracker, drops_read, is_read_of }
import ./units { Time, entry, unknown }
import ./wire { Event }

pub data Counts {
  events: Size = 0,
  queued: Size = 0,
  measured: Size = 0,
  excluded: Size = 0,
  unfinished: Size = 0,
  losses: Size = 0,
  events_lost: i128 = 0,
  stray_completions: Size = 0,
}

// All that engineers can read of a capture, as it was after some event.
pub data Findings {
  counts: Counts = Counts {},
  activities: List<Activity> = [],
  depths: Depths = Depths(),
  statistics: Statistics = Statistics(),
  opens: List<Open> = [],
  size_of_copy: Size = 0,  // in bytes
}

pub type Collector {
  activities: Activities = Activities(),
  tracker: Tracker = Tracker(),
  statistics: Statistics = Statistics(),
  opens: Opens = Opens(),
  events: Size = 0,
  losses: Size = 0,
  events_lost: i128 = 0,
}
  // The statistics have as many requests as have finished, and so none that was excluded.
  claim @statistics.requests() == @tracker.finished
  // An open under way has accounted for all the time since it began, and doesn't span a loss.
  claim every _, open in @opens.under_way {
    began_at = @opens.all[open.index].began_at
    began_at + open.so_far.length == @tracker.device.now and began_at >= @tracker.lost_until
  }
  claim every method except [apply, advance] {
    @tracker.device.now == old @tracker.device.now
      and @tracker.lost_until == old @tracker.lost_until
  }
  claim every method { keeps_opens(old @opens.all, @opens.all) }

pub fn Collector.new() -> Collector { Collector {} }

pub fn Collector.declare(edit self, id: u16, activity: Activity) {
  claim identical(@opens, old @opens)

  @activities.declare(id, activity)
}

pub fn Collector.apply(edit self, time: Time, event: Event) {
  // An event is only refused by `check`, and then leaves no trace, not even of its time.
  claim succeeds == ((old self).check(time, event) returns _)
  claim if fails { identical(self, old self) }

  // A loss excludes every request in flight, and adds nothing to the statistics.
  claim if succeeds and event is :loss(_) {
    @tracker.unfinished() == 0
      and @tracker.excluded == old @tracker.excluded + old @tracker.unfinished()
      and identical(@statistics, old @statistics)
  }

  // Only a completion adds to the statistics, and only a loss or a merge excludes a request.
  claim event is :complete(_) or identical(@statistics, old @statistics)
  claim event is :loss(_) | :merge(_, _, _) or @tracker.excluded == old @tracker.excluded

  claim if succeeds { @events == old @events + 1 }
  claim if succeeds and event is :loss(events) {
    @losses == old @losses + 1 and @events_lost == old @events_lost + events
  } else {
    @losses == old @losses and @events_lost == old @events_lost
  }

  // Only a `B` adds an open, and it's of the activity that the id stands for now.
  claim if succeeds and event is :begin_open(mark, id) {
    @opens.all == old @opens.all + [Open { began_with: @activities.culprit(id), began_at: time }]
      and @opens.under_way[mark].index == old @opens.all.size
  } else {
    @opens.all.size == old @opens.all.size
  }

  claim if succeeds { moves_opens_on(old self, self, time, event) }

  // The tracker is told the event's time, and what the phone sent.
  claim if succeeds and event is not :loss(_) { Tracker.advance(_, time) returned _ }
  claim if succeeds {
    match event {
      :queue(tag, queue, activity_id, operation, sectors) => {
        job = Job { activity: @activities.culprit(activity_id), operation, sectors }
        Tracker.queue(_, tag, queue, job) returned _
      }
      :merge(tag, into, side) => Tracker.merge(_, tag, into, side) returned _
      :split(tag, new_tag, kept) => Tracker.split(_, tag, new_tag, kept) returned _
      :dispatch(tag) => Tracker.dispatch(_, tag) returned _
      :complete(tag) => Tracker.complete(_, tag) returned _
      :loss(_) => Tracker.lose(_, time) returned _
      :tick | :begin_open(_, _) | :stop_open(_) => true
    }
  }

  @check(time, event)
  if event is not :loss(_) { @advance(time) }

  // Passing time doesn't change whether the event would be refused.
  prove @check(time, event) returns _
  match event {
    :queue(tag, queue, activity_id, operation, sectors) => {
      activity = @activities.culprit(activity_id)
      @tracker.queue(tag, queue, Job { activity, operation, sectors })
    }
    :merge(tag, into, side) => @merge(tag, into, side)
    :split(tag, new_tag, kept) => @tracker.split(tag, new_tag, kept)
    :dispatch(tag) => @tracker.dispatch(tag)
    :complete(tag) => @complete(tag)
    :loss(events) => {
      @tracker.lose(time)
      @opens.exclude_all()
      @losses += 1
      @events_lost += events
    }
    :tick => {}
    :begin_open(mark, activity_id) => @opens.begin(mark, @activities.culprit(activity_id), time)
    :stop_open(mark) => @opens.stop(mark)
  }

  @events += 1
}

fn Collector.check(self, time: Time, event: Event) {
  // The only reason that it adds to those of the tracker and the opens is an undeclared activity.
  claim succeeds
    == (@tracker.check_time(time) returns _ and match event {
      :queue(tag, _, id, _, _) =>
        @activities.is_declared(id) and @tracker.check_queue(tag) returns _
      :merge(tag, into, _) => @tracker.check_merge(tag, into) returns _
      :split(tag, new_tag, kept) => @tracker.check_split(tag, new_tag, kept) returns _
      :dispatch(tag) => @tracker.check_dispatch(tag) returns _
      :complete(tag) => @tracker.check_complete(tag) returns _
      :begin_open(mark, id) => @activities.is_declared(id) and @opens.check_begin(mark) returns _
      :loss(_) | :tick | :stop_open(_) => true
    })

  @tracker.check_time(time)
  match event {
    :queue(tag, _, activity_id, _, _) => {
      _ = @activities.culprit(activity_id)
      @tracker.check_queue(tag)
    }
    :merge(tag, into, _) => @tracker.check_merge(tag, into)
    :split(tag, new_tag, kept) => @tracker.check_split(tag, new_tag, kept)
    :dispatch(tag) => @tracker.check_dispatch(tag)
    :complete(tag) => @tracker.check_complete(tag)
    :begin_open(mark, activity_id) => {
      _ = @activities.culprit(activity_id)
      @opens.check_begin(mark)
    }
    :loss(_) | :tick | :stop_open(_) => {}
  }
}

fn Collector.advance(edit self, to: Time) {
  proved require @tracker.check_time(to) returns _
  claim keeps_marks(old @opens, @opens)
  claim every mark, open in @opens.under_way {
    (old self).passes(open.began_with, (old @opens.under_way)[mark].so_far, open.so_far, to)
  }

  @opens.advance(to, @tracker.device, @tracker.reads, @activities)
  @tracker.advance(to)
}

fn Collector.merge(edit self, tag: Tag, into: Tag, side: Side) {
  proved require @tracker.check_merge(tag, into) returns _
  claim @opens.all.size == old @opens.all.size
  claim every mark, open in @opens.under_way { (old @opens.under_way).get(mark) == open }
  claim every mark, was in old @opens.under_way {
    @opens.under_way.has(mark)
      == not drops_read(old @tracker, @tracker, @activities.all, was.began_with)
  }

  claim every index, open in @opens.all {
    was = (old @opens.all)[index]
    is_hit = was.status is :unfinished
      and drops_read(old @tracker, @tracker, @activities.all, was.began_with)
    open == if is_hit { Open { ..was, status: :excluded } } else { was }
  }

  jobs = @tracker.merge(tag, into, side)
  for at, job in jobs {
    invariant @opens.all.size == old @opens.all.size
    invariant every mark, open in @opens.under_way { (old @opens.under_way).get(mark) == open }

    invariant every mark, was in old @opens.under_way {
      @opens.under_way.has(mark)
        == every done in 0..at { not is_read_of(jobs[done], @activities.all, was.began_with) }
    }

    invariant every index, open in @opens.all {
      was = (old @opens.all)[index]
      is_hit = was.status is :unfinished
        and any done in 0..at { is_read_of(jobs[done], @activities.all, was.began_with) }
      open == if is_hit { Open { ..was, status: :excluded } } else { was }
    }

    if job.operation is :read { @opens.exclude(job.activity, @activities) }
  }
}

fn Collector.complete(edit self, tag: Tag) {
  proved require @tracker.check_complete(tag) returns _
  claim keeps_marks(old @opens, @opens)
  claim every mark, open in @opens.under_way {
    was = (old @opens.under_way)[mark].so_far
    if (old @tracker).is_in_use(tag) {
      open.so_far == was
    } else {
      is_moved_to_unknown(was, open.so_far)
    }
  }

  Completion { lives, was_unseen } = @tracker.complete(tag)
  if was_unseen { @opens.blame_unknown() }
  for at, life in lives {
    invariant @statistics.requests() + lives.size - at == @tracker.finished

    owner = activity_of(@activities.all, life.job.activity) else panic("it was declared")
    @statistics.add(life, owner.is_foreground)
  }
}

pub fn Collector.footprint(self) -> Footprint {
  Footprint {
    culprits: first_culprit + @activities.all.size,
    in_flight: @tracker.in_flight(),
    rows_of_totals: @statistics.totals.size,
    queues: @tracker.depths.queues.size,
    opens: @opens.all.size,
    opens_under_way: @opens.under_way.size,
    breakdown_times: @opens.times_kept,
  }
}

pub fn Collector.findings(self) -> Findings {
  // Every request that was queued is counted exactly once.
  claim result.counts.queued
    == result.counts.measured + result.counts.excluded + result.counts.unfinished
  claim result.opens == @opens.all
  claim result.statistics.requests() == result.counts.measured
  claim result.counts.excluded == @tracker.excluded and result.counts.events_lost == @events_lost

  counts = Counts {
    events: @events,
    queued: @tracker.queued,
    measured: @tracker.finished,
    excluded: @tracker.excluded,
    unfinished: @tracker.unfinished(),
    losses: @losses,
    events_lost: @events_lost,
    stray_completions: @tracker.stray_completions,
  }

  Findings {
    counts,
    activities: @activities.all,
    depths: @tracker.depths,
    statistics: @statistics,
    opens: @opens.all,
    size_of_copy: @footprint().of_copy(),
  }
}

// Only proofs use this. A mark that's accepted does just what a tick would to all but the opens.
pub fn acts_as_a_tick(collector: Collector, time: Time, mark: Event) -> ProofOnly<Bool> {
  require mark is :begin_open(_, _) | :stop_open(_)
  claim if succeeds { result }

  var marked = copy collector, ticked = copy collector
  marked.apply(time, mark)
  ticked.apply(time, :tick)
  proof_only(
    identical(marked.tracker, ticked.tracker)
      and identical(marked.statistics, ticked.statistics)
      and identical(marked.activities, ticked.activities)
      and marked.events == ticked.events
      and marked.losses == ticked.losses
      and marked.events_lost == ticked.events_lost
  )
}
