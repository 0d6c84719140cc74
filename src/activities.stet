// The activities that a phone has declared.
import ./names { Name }
import ./units { Culprit, unknown }

// This bounds a phone's memory, since each request in flight keeps a time for every activity.
const max_activities = 256

pub const first_culprit = unknown + 1

// An app that moves to the background becomes another activity with the same name.
pub data Activity { name: Name, is_foreground: Bool }

pub type ActivityRefusal = undeclared_activity(u16) | too_many_activities

pub ActivityRefusal is Shown {
  fn text(self) -> Text {
    match self {
      :undeclared_activity(id) => "activity {id} hasn't been declared"
      :too_many_activities => "there are more than {max_activities} activities"
    }
  }
}

// Like tags, the ids on the wire may be reused. An activity's number as a culprit is its own.
pub type Activities {
  pub readonly all: List<Activity> = [],
  by_id: Map<u16, Culprit> = Map(),
  // Each activity's twin, in the same order as `all`. `is_own` compares names, which is too slow to
  // do for every open at every event, so the answer is worked out when an activity is declared.
  twins: List<Culprit> = [],
}
  claim @all.size <= max_activities and @twins.size == @all.size
  claim every at in 0..@all.size {
    every earlier in 0..at { @all[earlier] != @all[at] }
  }
  claim every at, twin in @twins { is_twin(@all, first_culprit + at, twin) }
  // An id stands for a declared activity, and never for `idle` or `unknown`.
  claim every _, culprit in @by_id { unknown < culprit < first_culprit + @all.size }
  // A culprit keeps its name, so earlier waits are never shown under another.
  claim every method { (old @all).is_prefix_of(@all) }

pub fn Activities.new() -> Activities { Activities {} }

pub fn Activities.declare(edit self, id: u16, activity: Activity) {
  claim fails == (old @all.size >= 256 and not (old @all).has(activity))
  claim if succeeds { activity_of(@all, @by_id[id]) == activity }
  claim every other: u16 { other == id or @by_id.get(other) == (old @by_id).get(other) }

  position = @all.find(activity) else @all.size
  if position >= max_activities { fail ActivityRefusal.too_many_activities }
  if position == @all.size { @add(activity) }
  @by_id[id] = first_culprit + position
}

fn Activities.add(edit self, activity: Activity) {
  proved require @all.size < max_activities and not @all.has(activity)

  twin = first_culprit + (@all.find(Activity { ..activity, is_foreground: true }) else @all.size)
  if @all.find(Activity { ..activity, is_foreground: false }) is some(at) { @twins[at] = twin }
  @all.push(activity)
  @twins.push(twin)
}

// Returns the foreground activity with the same name, or the activity itself if there's none yet.
pub fn Activities.twin(self, activity: Culprit) -> Culprit {
  claim is_twin(@all, activity, result)

  @twins[activity - first_culprit]
}

// Whether an open that began with the activity has just that and the twin as its own.
spec fn is_twin(all: [Activity], began_with: Culprit, twin: Culprit) -> Bool {
  every other: Culprit {
    is_own(all, began_with, other) == (other == began_with or other == twin)
  }
}

// An open's own activities are the one that it began with, and the foreground one of the same name.
// Claims and reports use this definition. Events use `Activities.twin`, which is proved to agree.
pub fn is_own(all: [Activity], began_with: Culprit, culprit: Culprit) -> Bool {
  first = all.get(began_with - first_culprit) else return false
  other = all.get(culprit - first_culprit) else return false
  culprit == began_with or (other.is_foreground and other.name == first.name)
}

pub spec fn Activities.is_declared(self, id: u16) -> Bool { @by_id.has(id) }

pub fn Activities.culprit(self, id: u16) -> Culprit {
  claim succeeds == @is_declared(id)
  claim if succeeds { result == @by_id[id] }

  @by_id.get(id) else fail ActivityRefusal.undeclared_activity(id)
}

// Looks a culprit up in `Activities.all`. It's none for `idle` and `unknown`.
pub fn activity_of(all: [Activity], culprit: Culprit) -> read Activity? {
  if culprit < first_culprit { none } else { all[culprit - first_culprit] }
}
