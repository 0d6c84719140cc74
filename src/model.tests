// A slow model of one capture, which follows every sector and charges every waiting request and
// every open as time passes. It takes the same records as the server, and calls none of its code.
import ./requests { Operation }
import ./wire { Event, Record }

// There's room for `idle`, `unknown` and four activities.
pub const max_culprits = 6

pub data Outcome {
  activity: Int,
  operation: Operation,
  queued_at: Int,
  finished_at: Int = 0,
  service: Int = 0,
  waits: List<Int> = List.filled(max_culprits, 0),
}

pub data ModelRequest { outcome: Outcome, is_unfinished: Bool = true }

// `sectors` has the request that each sector belongs to, and is empty for a stray on the device.
pub data ModelPiece { queue: u8 = 0, sectors: List<Int>, is_on_device: Bool = false }

// How many pieces there were after each event, and how long that lasted.
pub data Sample { level: Int, span: Int = 0 }
pub data History { waiting: List<Sample> = [], on_device: List<Sample> = [] }

// Some of an open's time. `state` is "waiting", "service" or "other".
pub data Stretch { state: Text, culprit: Int, time: Int }

pub data ModelOpen {
  mark: u32,
  began_with: Int,
  began_at: Int,
  stopped_at: Int = 0,
  status: Text = "unfinished",
  stretches: List<Stretch> = [],
}

pub data Model {
  now: Int = 0,
  culprits: List<Text> = ["idle", "unknown"],
  culprit_by_id: Map<u16, Int> = Map(),
  requests: List<ModelRequest> = [],
  pieces: Map<u32, ModelPiece> = Map(),
  finished: List<Outcome> = [],
  histories: Map<u8, History> = Map(),  // by queue
  opens: List<ModelOpen> = [],
  observed: Int = 0,
  events: Int = 0,
  excluded: Int = 0,
  losses: List<Int> = [],
  stray_completions: Int = 0,
}

fn Model.is_on_device(self, tag: u32) -> Bool { @pieces.get(tag)?.is_on_device else false }

pub fn Model.unfinished(self) -> Int { @requests.count(request => request.is_unfinished) }

// Returns an open's own activities, among those that have been declared so far.
pub fn Model.own_activities(self, began_with: Int) -> List<Int> {
  name = @culprits[began_with].strip_prefix("bg:") else return [began_with]
  if @culprits.find("fg:{name}") is some(other) { [began_with, other] } else { [began_with] }
}

// Returns "waiting", "service" or "other", for some activities' reads.
pub fn Model.state_of(self, activities: [Int]) -> Text {
  served = @pieces.values().filter(piece => piece.is_on_device).flat_map(piece => piece.sectors)
  var state: Text = "other"
  for id, request in @requests {
    is_its_read = activities.has(request.outcome.activity) and request.outcome.operation is :read
    if not is_its_read or not request.is_unfinished { continue }
    if not served.has(id) { return "waiting" }
    state = "service"
  }

  state
}

pub fn Model.allows(self, record: Record) -> Bool {
  :event(time, event) = record else return true
  if time < @now { return false }
  match event {
    :tick | :loss(_) | :stop_open(_) => true
    :begin_open(mark, id) => {
      marks = @opens.filter(open => open.status == "unfinished").map(open => open.mark)
      @culprit_by_id.has(id) and not marks.has(mark) and marks.size < 64 and @opens.size < 10_000
    }
    :queue(tag, _, id, _, _) => @culprit_by_id.has(id) and not @pieces.has(tag)
    :merge(tag, into, _) => tag != into and not @is_on_device(tag) and not @is_on_device(into)
    :split(tag, new_tag, kept) => {
      fits = not @pieces.has(tag) or kept < @pieces[tag].sectors.size
      fits and tag != new_tag and not @is_on_device(tag) and not @pieces.has(new_tag)
    }
    :dispatch(tag) => not @is_on_device(tag)
    :complete(tag) => not @pieces.has(tag) or @is_on_device(tag)
  }
}

// Takes a record that `allows` accepts.
pub fn Model.apply(edit self, record: Record) {
  match record {
    :declare(id, activity) => {
      label = if activity.is_foreground { "fg:{activity.name}" } else { "bg:{activity.name}" }
      @culprits.push_unique(label)
      @culprit_by_id[id] = @culprits.find(label) else panic("it was just added")
    }
    :event(time, event) => {
      if @events > 0 and event is not :loss(_) { @pass(time - @now) }
      @now = time
      @events += 1
      @follow(event)
      @sample_depths()
    }
    :end => {}
  }
}

fn Model.pass(edit self, span: Int) {
  busy = @pieces.values().filter(piece => piece.is_on_device)
  served = busy.flat_map(piece => piece.sectors)
  owners = served.map(id => @requests[id].outcome.activity)
  var shares = List.filled(max_culprits, 0)
  if busy.is_empty() {
    shares[0] = span
  } else if busy.any(piece => piece.sectors.is_empty()) {
    shares[1] = span
  } else {
    for culprit in 0..max_culprits {
      due = span * owners.count(owner => owner <= culprit) / owners.size
      shares[culprit] = due - shares.sum()
    }
  }

  for id, edit request in @requests {
    if not request.is_unfinished { continue }
    if served.has(id) {
      request.outcome.service += span
    } else {
      for culprit, share in shares { request.outcome.waits[culprit] += share }
    }
  }

  for at in 0..@opens.size {
    if @opens[at].status != "unfinished" { continue }
    state = @state_of(@own_activities(@opens[at].began_with))
    for culprit, time in shares {
      if time > 0 { @opens[at].stretches.push(Stretch { state, culprit, time }) }
    }
  }

  @observed += span
  for _, edit history in @histories {
    history.waiting[history.waiting.size - 1].span = span
    history.on_device[history.on_device.size - 1].span = span
  }
}

fn Model.sample_depths(edit self) {
  for queue, edit history in @histories {
    known = @pieces.values().filter(piece => piece.queue == queue and not piece.sectors.is_empty())
    history.waiting.push(Sample { level: known.count(piece => not piece.is_on_device) })
    history.on_device.push(Sample { level: known.count(piece => piece.is_on_device) })
  }
}

fn Model.follow(edit self, event: Event) {
  match event {
    :tick => {}
    :begin_open(mark, id) => {
      @opens.push(ModelOpen { mark, began_with: @culprit_by_id[id], began_at: @now })
    }
    :stop_open(mark) => for edit open in @opens {
      if open.status != "unfinished" or open.mark != mark { continue }
      open.status = "measured"
      open.stopped_at = @now
    }
    :loss(events) => {
      @losses.push(events)
      @exclude(List.filled_by(@requests.size, id => id))
      @pieces.clear()
      for activity in 0..max_culprits { @exclude_opens(activity) }
    }
    :queue(tag, queue, id, operation, sectors) => {
      @pieces[tag] = ModelPiece { queue, sectors: List.filled(sectors, Int(@requests.size)) }
      outcome = Outcome { activity: @culprit_by_id[id], operation, queued_at: @now }
      @requests.push(ModelRequest { outcome })
      if not @histories.has(queue) { @histories[queue] = History {} }
    }
    :merge(tag, into, side) => {
      joiner = @pieces.swap_remove(tag) else ModelPiece { sectors: [] }
      host = @pieces.swap_remove(into) else ModelPiece { sectors: [] }
      sectors = match side {
        :front => joiner.sectors + host.sectors
        :back => host.sectors + joiner.sectors
      }

      if joiner.sectors.is_empty() or host.sectors.is_empty() {
        @exclude(sectors)
      } else {
        @pieces[into] = ModelPiece { queue: host.queue, sectors }
      }
    }
    :split(tag, new_tag, kept) => if @pieces.has(tag) {
      sectors = @pieces[tag].sectors.split_off(kept)
      @pieces[new_tag] = ModelPiece { queue: @pieces[tag].queue, sectors }
    }
    :dispatch(tag) => @pieces.get_or_insert(tag, ModelPiece { sectors: [] }).is_on_device = true
    :complete(tag) => @complete(tag)
  }
}

fn Model.exclude(edit self, ids: [Int]) {
  for id in ids {
    if not @requests[id].is_unfinished { continue }
    @excluded += 1
    @requests[id].is_unfinished = false
    if @requests[id].outcome.operation is :read { @exclude_opens(@requests[id].outcome.activity) }
  }
}

fn Model.exclude_opens(edit self, activity: Int) {
  for at in 0..@opens.size {
    if @opens[at].status != "unfinished" { continue }
    if @own_activities(@opens[at].began_with).has(activity) { @opens[at].status = "excluded" }
  }
}

fn Model.complete(edit self, tag: u32) {
  piece = @pieces.swap_remove(tag) else {
    @stray_completions += 1

    // It has been on the device all along, so nobody's share until now is known.
    for edit request in @requests {
      if not request.is_unfinished { continue }
      wait = request.outcome.waits.sum()
      request.outcome.waits = List.filled(max_culprits, 0)
      request.outcome.waits[1] = wait
    }

    for edit open in @opens {
      if open.status != "unfinished" { continue }
      for edit stretch in open.stretches { stretch.culprit = 1 }
    }

    return
  }

  if piece.sectors.is_empty() { @stray_completions += 1 }

  // Requests that share a piece finish in the order of their last sectors.
  for at, id in piece.sectors {
    edit request = @requests[id]
    has_more = piece.sectors[at + 1..].has(id) or @pieces.any((_, other) => other.sectors.has(id))
    if has_more or not request.is_unfinished { continue }
    request.is_unfinished = false
    request.outcome.finished_at = @now
    @finished.push(request.outcome)
  }
}

// Returns the level now, at its peak, and on average in hundredths.
pub fn Model.depth(self, samples: [Sample]) -> (Int, Int, Int?) {
  levels = samples.map(sample => sample.level)
  area = samples.sum(sample => sample.level * sample.span)
  (levels[levels.size - 1], levels.max() else 0, area.mul_div(100, @observed, :half_even))
}
