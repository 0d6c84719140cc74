// The activities that a phone has declared.
import ./names { Name }
import ./units { Culprit, unknown }

// This bounds a phone's memory, since each request in flight keeps a time for every activity.
const max_activities = 256

const first_culprit = unknown + 1

// An app that moves to the background becomes another activity with the same name.
pub data Activity { name: Name, is_foreground: Bool }

pub type ActivityRefusal = undeclared_activity(u16) | too_many_activities

pub ActivityRefusal is Shown {
  fn text(self) -> Text {
    match self {
      :undeclared_activity(id) => "activity {id} hasn't been declared"
      :too_many_activities => "there are more than {max_activities} activities"
    }
  }
}

// Like tags, the ids on the wire may be reused. An activity's number as a culprit is its own.
pub type Activities { pub readonly all: List<Activity> = [], by_id: Map<u16, Culprit> = Map() }
  claim @all.size <= max_activities
  // An id stands for a declared activity, and never for `idle` or `unknown`.
  claim every _, culprit in @by_id { unknown < culprit < first_culprit + @all.size }
  // A culprit keeps its name, so earlier waits are never shown under another.
  claim every method { (old @all).is_prefix_of(@all) }

pub fn Activities.new() -> Activities { Activities {} }

pub fn Activities.declare(edit self, id: u16, activity: Activity) {
  claim fails == (old @all.size >= 256 and not (old @all).has(activity))
  claim if succeeds { activity_of(@all, @by_id[id]) == activity }
  claim every other: u16 { other == id or @by_id.get(other) == (old @by_id).get(other) }

  position = @all.find(activity) else @all.size
  if position >= max_activities { fail ActivityRefusal.too_many_activities }
  if position == @all.size { @all.push(activity) }
  @by_id[id] = first_culprit + position
}

pub spec fn Activities.is_declared(self, id: u16) -> Bool { @by_id.has(id) }

pub fn Activities.culprit(self, id: u16) -> Culprit {
  claim succeeds == @is_declared(id)
  claim if succeeds { result == @by_id[id] }

  @by_id.get(id) else fail ActivityRefusal.undeclared_activity(id)
}

// Looks a culprit up in `Activities.all`. It's none for `idle` and `unknown`.
pub fn activity_of(all: [Activity], culprit: Culprit) -> read Activity? {
  if culprit < first_culprit { none } else { all[culprit - first_culprit] }
}
