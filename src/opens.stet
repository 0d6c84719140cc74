// Follows the app opens that a phone marks.
//
// A mark names an open while that's under way, and may then be reused. An open's number is its own.
import ./activities { Activities, is_own }
import ./breakdown { Breakdown, has_added, has_one_more, has_passed, is_moved_to_unknown }
import ./device { Device }
import ./reads { Phase, Reads }
import ./units { Culprit, Nanos, Time, entry, unknown }

const max_under_way = 64
const max_opens = 10_000

pub type Mark = u32

pub type OpenRefusal = mark_in_use(Mark) | too_many_under_way | too_many_opens

pub OpenRefusal is Shown {
  fn text(self) -> Text {
    match self {
      :mark_in_use(mark) => "mark {mark} is in use"
      :too_many_under_way => "more than {max_under_way} opens are under way"
      :too_many_opens => "there are more than {max_opens} opens"
    }
  }
}

// A breakdown is frozen so that each update of the findings shares it, and doesn't copy it.
pub type OpenStatus = unfinished | excluded | measured(Frozen<Breakdown>)

pub data Open { began_with: Culprit, began_at: Time, status: OpenStatus = :unfinished }

pub data UnderWay {
  index: Size,  // the open's place in `Opens.all`
  began_with: Culprit,
  // This only means something during `Opens.advance`, which works it out once for each event. Doing
  // that again for each culprit's share would slow a capture with many opens under way.
  phase: Phase = :other,
  so_far: Breakdown = Breakdown(),
}

// Gives the same answer as `is_own` without comparing names, since a merge may ask this of every
// open for thousands of reads.
fn UnderWay.owns(self, activity: Culprit, activities: Activities) -> Bool {
  twin = activities.twin(@began_with)
  activity == @began_with or activity == twin
}

pub type Opens {
  pub readonly all: List<Open> = [],  // in the order of their numbers
  pub readonly under_way: Map<Mark, UnderWay> = Map(),
  pub readonly times_kept: Size = 0,  // how many times by culprit the measured opens have
}
  claim @all.size <= 10_000 and @under_way.size <= 64
  // Each mark in use stands for an unfinished open of its own.
  claim every _, open in @under_way {
    @all.get(open.index) is some(it)
      and it.began_with == open.began_with
      and it.status is :unfinished
  }
  claim every mark, open in @under_way {
    every other_mark, other in @under_way { mark == other_mark or open.index != other.index }
  }
  claim every index, open in @all {
    open.status is not :unfinished or any _, other in @under_way { other.index == index }
  }
  claim every method { keeps_opens(old @all, @all) }

// Whether each open still has its number, its activity and its beginning, and none that had stopped
// or been excluded has changed at all.
pub spec fn keeps_opens(before: [Open], after: [Open]) -> Bool {
  before.size <= after.size and every index, was in before {
    after[index].began_with == was.began_with
      and after[index].began_at == was.began_at
      and (was.status is :unfinished or after[index] == was)
  }
}

// Whether the same marks stand for the same opens.
pub spec fn keeps_marks(before: Opens, after: Opens) -> Bool {
  after.all == before.all and after.under_way.size == before.under_way.size and every mark: Mark {
    after.under_way.get(mark)?.index == before.under_way.get(mark)?.index
  }
}

pub fn Opens.new() -> Opens { Opens {} }

// Fails if another open can't begin with this mark.
pub fn Opens.check_begin(self, mark: Mark) {
  claim fails == (@under_way.has(mark) or @under_way.size == 64 or @all.size == 10_000)

  if @under_way.has(mark) { fail OpenRefusal.mark_in_use(mark) }
  if @under_way.size >= max_under_way { fail OpenRefusal.too_many_under_way }
  if @all.size >= max_opens { fail OpenRefusal.too_many_opens }
}

// Call this with each event's time, while the device and the reads are still as they were.
pub fn Opens.advance(edit self, to: Time, device: Device, reads: Reads, activities: Activities) {
  proved require to >= device.now
  claim keeps_marks(old self, self)
  claim every mark, open in @under_way {
    was = (old @under_way)[mark].so_far
    has_passed(was, open.so_far, reads.phase(activities, open.began_with), device, to - device.now)
  }

  // No open blames an activity that has nothing on the device.
  claim every mark, open in @under_way {
    was = (old @under_way)[mark].so_far
    every activity: Culprit {
      if activity > unknown and entry(device.loads, activity) == 0 {
        entry(open.so_far.waiting, activity) == entry(was.waiting, activity)
          and entry(open.so_far.service, activity) == entry(was.service, activity)
      }
    }
  }

  if @under_way.is_empty() or to == device.now { return }
  for _, edit open in @under_way { open.phase = reads.phase(activities, open.began_with) }

  shares = device.shares(to - device.now)
  for culprit, share in shares {
    invariant keeps_marks(old self, self)
    invariant every mark, open in @under_way {
      was = (old @under_way)[mark]
      open.began_with == was.began_with
        and open.phase == reads.phase(activities, open.began_with)
        and has_added(was.so_far, open.so_far, open.phase, shares[..culprit])
    }

    if share == 0 { continue }  // Few activities are on the device at once.
    @add_share(culprit, share)
  }
}

fn Opens.add_share(edit self, culprit: Culprit, share: Nanos) {
  claim keeps_marks(old self, self)
  claim every mark, open in @under_way {
    was = (old @under_way)[mark]
    open.began_with == was.began_with
      and open.phase == was.phase
      and has_one_more(was.so_far, open.so_far, open.phase, culprit, share)
  }

  for _, edit open in @under_way { open.so_far.add(open.phase, culprit, share) }
}

pub fn Opens.begin(edit self, mark: Mark, began_with: Culprit, now: Time) {
  proved require @check_begin(mark) returns _
  claim @all == old @all + [Open { began_with, began_at: now }]
  claim @under_way[mark].index == old @all.size and @under_way[mark].so_far.length == 0
  claim every other: Mark {
    other == mark or @under_way.get(other) == (old @under_way).get(other)
  }

  @under_way[mark] = UnderWay { index: @all.size, began_with }
  @all.push(Open { began_with, began_at: now })
}

// Does nothing if the mark isn't in use.
pub fn Opens.stop(edit self, mark: Mark) {
  claim not @under_way.has(mark) and @all.size == old @all.size
  claim every other: Mark {
    other == mark or @under_way.get(other) == (old @under_way).get(other)
  }

  // The mark's open is measured as it stands, and no other changes.
  claim every index, open in @all {
    if (old @under_way).get(mark) is some(stopped) and stopped.index == index {
      open.status is :measured(breakdown) and breakdown.value == stopped.so_far
    } else {
      open == (old @all)[index]
    }
  }

  open = @under_way.swap_remove(mark) else return
  @times_kept += open.so_far.waiting.size + open.so_far.service.size
  @all[open.index].status = :measured(Frozen.of(copy open.so_far))  // A copy has no spare room.
}

// Gives up on saying who has had the device during the opens under way.
pub fn Opens.blame_unknown(edit self) {
  claim keeps_marks(old self, self)
  claim every mark, open in @under_way {
    is_moved_to_unknown((old @under_way)[mark].so_far, open.so_far)
  }

  for _, edit open in @under_way { open.so_far.blame_unknown() }
}

// Excludes the opens under way that have this among their own activities, and frees their marks.
pub fn Opens.exclude(edit self, activity: Culprit, activities: Activities) {
  claim @all.size == old @all.size
  claim every index, open in @all {
    was = (old @all)[index]
    is_hit = was.status is :unfinished and is_own(activities.all, was.began_with, activity)
    open == if is_hit { Open { ..was, status: :excluded } } else { was }
  }

  claim every mark: Mark {
    was = (old @under_way).get(mark)
    is_hit = was is some(open) and is_own(activities.all, open.began_with, activity)
    @under_way.get(mark) == if is_hit { none } else { was }
  }

  for _, open in @under_way {
    if open.owns(activity, activities) { @all[open.index].status = :excluded }
  }

  @under_way.retain((_, open) => not open.owns(activity, activities))
}

pub fn Opens.exclude_all(edit self) {
  claim @under_way.size == 0 and @all.size == old @all.size
  claim every index, open in @all {
    was = (old @all)[index]
    open == if was.status is :unfinished { Open { ..was, status: :excluded } } else { was }
  }

  for _, open in @under_way { @all[open.index].status = :excluded }

  @under_way.clear()
}
