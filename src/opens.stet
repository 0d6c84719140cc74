// Follows the app opens that a phone marks.
//
// A mark names an open while that's under way, and may then be reused. An open's number is its own.
import ./breakdown { Breakdown }
import ./device { Device }
import ./reads { Reads }
import ./units { Culprit, Time }

const max_under_way = 64
const max_opens = 10_000

pub type Mark = u32

pub type OpenRefusal = mark_in_use(Mark) | too_many_under_way | too_many_opens

pub OpenRefusal is Shown {
  fn text(self) -> Text {
    match self {
      :mark_in_use(mark) => "mark {mark} is in use"
      :too_many_under_way => "more than {max_under_way} opens are under way"
      :too_many_opens => "there are more than {max_opens} opens"
    }
  }
}

// A breakdown is frozen so that each update of the findings shares it, and doesn't copy it.
pub type OpenStatus = unfinished | excluded | measured(Frozen<Breakdown>)

pub data Open { activity: Culprit, began_at: Time, status: OpenStatus = :unfinished }

// `index` is the open's place in `Opens.all`.
type UnderWay { index: Size, activity: Culprit, so_far: Breakdown = Breakdown() }

pub type Opens {
  pub readonly all: List<Open> = [],  // in the order of their numbers
  under_way: Map<Mark, UnderWay> = Map(),
  times_kept: Size = 0,  // how many times by culprit the measured opens have
}

pub fn Opens.new() -> Opens { Opens {} }

// Fails if another open can't begin with this mark.
pub fn Opens.check_begin(self, mark: Mark) {
  if @under_way.has(mark) { fail OpenRefusal.mark_in_use(mark) }
  if @under_way.size >= max_under_way { fail OpenRefusal.too_many_under_way }
  if @all.size >= max_opens { fail OpenRefusal.too_many_opens }
}

// Call this with each event's time, while the device and the reads are still as they were.
pub fn Opens.advance(edit self, to: Time, device: Device, reads: Reads) {
  if @under_way.is_empty() or to == device.now { return }
  for culprit, share in device.shares(to - device.now) {
    if share == 0 { continue }  // Few activities are on the device at once.
    for _, edit open in @under_way { open.so_far.add(reads.phase(open.activity), culprit, share) }
  }
}

pub fn Opens.begin(edit self, mark: Mark, activity: Culprit, now: Time) {
  @under_way[mark] = UnderWay { index: @all.size, activity }
  @all.push(Open { activity, began_at: now })
}

// Does nothing if the mark isn't in use.
pub fn Opens.stop(edit self, mark: Mark) {
  open = @under_way.swap_remove(mark) else return
  @times_kept += open.so_far.waiting.size + open.so_far.service.size
  @all[open.index].status = :measured(Frozen.of(copy open.so_far))  // A copy has no spare room.
}

// Gives up on saying who has had the device during the opens under way.
pub fn Opens.blame_unknown(edit self) {
  for _, edit open in @under_way { open.so_far.blame_unknown() }
}

// Excludes an activity's opens under way, and frees their marks.
pub fn Opens.exclude(edit self, activity: Culprit) {
  for _, open in @under_way {
    if open.activity == activity { @all[open.index].status = :excluded }
  }

  @under_way.retain((_, open) => open.activity != activity)
}

pub fn Opens.exclude_all(edit self) {
  for _, open in @under_way { @all[open.index].status = :excluded }

  @under_way.clear()
}

// An estimate, on the high side, of the bytes that the opens take. A time takes 8, and the
// allocator adds less than half of that. An open under way may get two for every culprit, and as
// much to spare.
pub fn Opens.memory_needed(self, culprits: Size) -> Size {
  @all.size * 320 + @times_kept * 12 + @under_way.size * 32 * culprits
}
