// Reads records from a shorthand, such as "0: B 7 camera, Q 1 camera read 8. 10: D 1".
//
// A time is in milliseconds, and stands before its colon. Every request goes in queue 0.
// "A camera bg" declares the camera's id again, in the background.
import ./activities { Activity }
import ./requests { Operation }
import ./wire { Event, Record }

const declared: List<Activity> = [
  Activity { name: "camera", is_foreground: true },
  Activity { name: "backup", is_foreground: false },
  Activity { name: "maps", is_foreground: true },
]

// Returns the three declarations, and then the events.
pub fn records_of(moments: [Str]) -> List<Record> {
  var records = List<Record>()
  for activity in declared { records.push(:declare(id_of(activity.name), activity)) }

  for moment in moments.flat_map(line => line.split_text(". ").list()) {
    (ms, events) = moment.cut(':')
    for event in (events else panic("no colon in {moment}")).split(',') {
      records.push(match event.words().list() {
        ["A", name, "fg"] => declaration(name, is_foreground: true)
        ["A", name, "bg"] => declaration(name, is_foreground: false)
        else => :event(nanos_of(ms), event_of(event))
      })
    }
  }

  records
}

// Reads milliseconds with up to six decimals.
pub fn nanos_of(ms: Str) -> Int {
  (whole, fraction) = ms.cut('.')
  "{whole}{(fraction else "").pad_end(6, '0')}".to_int() else panic("{ms} isn't a time")
}

fn declaration(name: Str, is_foreground: Bool) -> Record {
  :declare(id_of(name), Activity { name, is_foreground })
}

fn event_of(text: Str) -> Event {
  match text.words().list() {
    ["Q", tag, name, operation, sectors] => {
      known = Operation.from_name(operation) else panic("{operation} isn't an operation")
      :queue(number(tag), 0, id_of(name), known, number(sectors))
    }
    ["M", tag, into] => :merge(number(tag), number(into), :back)
    ["X", tag, new_tag, kept] => :split(number(tag), number(new_tag), number(kept))
    ["D", tag] => :dispatch(number(tag))
    ["C", tag] => :complete(number(tag))
    ["L", events] => :loss(number(events))
    ["T"] => :tick
    ["B", mark, name] => :begin_open(number(mark), id_of(name))
    ["S", mark] => :stop_open(number(mark))
    else => panic("{text} isn't an event")
  }
}

fn number(word: Str) -> u32 { u32(word.to_int() else panic("{word} isn't a number")) }

fn id_of(name: Str) -> u16 {
  u16(1 + (declared.find_where(activity => activity.name == name) else panic("who is {name}?")))
}
