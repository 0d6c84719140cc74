// The terms that the collector's claims use. None of this runs.
part of collector

// What an event does to each open that was under way.
spec fn moves_opens_on(before: Collector, after: Collector, time: Time, event: Event) -> Bool {
  every mark, was in before.opens.under_way {
    is_stopped = event is :stop_open(stopped) and stopped == mark
    is_spoiled = event is :loss(_)
      or (event is :merge(_, _, _)
        and drops_read(before.tracker, after.tracker, before.activities.all, was.began_with))
    is_doubted = event is :complete(tag) and not before.tracker.is_in_use(tag)
    open = after.opens.all[was.index]
    match open.status {
      :excluded => is_spoiled and not after.opens.under_way.has(mark)
      :measured(breakdown) => is_stopped
        and not after.opens.under_way.has(mark)
        and before.passes(was.began_with, was.so_far, breakdown.value, time)
        and breakdown.length == time - open.began_at
        and open.began_at >= after.tracker.lost_until
      :unfinished => not is_stopped
        and not is_spoiled
        and after.opens.under_way.get(mark) is some(now)
        and now.index == was.index
        and if is_doubted {
          blames_only_unknown(now.so_far)
        } else {
          before.passes(was.began_with, was.so_far, now.so_far, time)
        }
    }
  }
}

// Whether the time until then has been added, given the open's reads and the device as they are.
spec fn Collector.passes(
  self,
  began_with: Size,
  was: Breakdown,
  now: Breakdown,
  until: Time,
) -> Bool {
  phase = @tracker.reads.phase(@activities, began_with)
  has_passed(was, now, phase, @tracker.device, until - @tracker.device.now)
}

spec fn blames_only_unknown(breakdown: Breakdown) -> Bool {
  every culprit: Int {
    culprit == unknown
      or (entry(breakdown.waiting, culprit) == 0 and entry(breakdown.service, culprit) == 0)
  }
}
