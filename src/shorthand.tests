// Reads records from a shorthand, such as "0: B 7 camera, Q 1 camera read 8. 10: D 1".
//
// A time is in milliseconds, and stands before its colon. The letters are those in README.md.
// - "Q 1 camera read 8" queues tag 1 with 8 sectors on queue 0. End it with "on 2" for queue 2.
// - "A 1 camera bg" declares id 1 as the camera, in the background.
// - An activity is written as a name, which stands for the first id that has it, or as "#4".
import ./activities { Activity }
import ./requests { Operation }
import ./wire { Event, Record }

// Every capture in the shorthand begins with these.
pub const declarations: List<Record> = [
  :declare(1, Activity { name: "camera", is_foreground: true }),
  :declare(2, Activity { name: "backup", is_foreground: false }),
  :declare(3, Activity { name: "maps", is_foreground: true }),
]

// Returns records that can follow the declarations.
pub fn records_of(moments: [Str]) -> List<Record> {
  var records = List<Record>(), names = Map<u16, Text>()
  for record in declarations { note_name(edit names, record) }

  for moment in moments.flat_map(line => line.split_text(". ").list()) {
    (ms, events) = moment.cut(':')
    for text in (events else panic("no colon in {moment}")).split(',') {
      record: Record = match text.words().list() {
        ["A", id, name, "fg"] => :declare(u16(number(id)), Activity { name, is_foreground: true })
        ["A", id, name, "bg"] => :declare(u16(number(id)), Activity { name, is_foreground: false })
        else => :event(nanos_of(ms), event_of(text, names))
      }

      note_name(edit names, record)
      records.push(record)
    }
  }

  records
}

// Reads milliseconds with up to six decimals.
pub fn nanos_of(ms: Str) -> Int {
  (whole, fraction) = ms.cut('.')
  "{whole}{(fraction else "").pad_end(6, '0')}".to_int() else panic("{ms} isn't a time")
}

fn note_name(edit names: Map<u16, Text>, record: Record) {
  if record is :declare(id, activity) { names[id] = activity.name }
}

fn event_of(text: Str, names: Map<u16, Text>) -> Event {
  match text.words().list() {
    ["Q", _, _, _, _] => event_of("{text} on 0", names)
    ["Q", tag, activity, operation, sectors, "on", queue] => {
      known = Operation.from_name(operation) else panic("{operation} isn't an operation")
      :queue(number(tag), u8(number(queue)), id_of(activity, names), known, number(sectors))
    }
    ["M", tag, into] => :merge(number(tag), number(into), :back)
    ["F", tag, into] => :merge(number(tag), number(into), :front)
    ["X", tag, new_tag, kept] => :split(number(tag), number(new_tag), number(kept))
    ["D", tag] => :dispatch(number(tag))
    ["C", tag] => :complete(number(tag))
    ["L", events] => :loss(number(events))
    ["T"] => :tick
    ["B", mark, activity] => :begin_open(number(mark), id_of(activity, names))
    ["S", mark] => :stop_open(number(mark))
    else => panic("{text} isn't an event")
  }
}

fn number(word: Str) -> u32 { u32(word.to_int() else panic("{word} isn't a number")) }

fn id_of(word: Str, names: Map<u16, Text>) -> u16 {
  if word.strip_prefix("#") is some(id) { return u16(number(id)) }
  names.keys().first_where(id => names[id] == word) else panic("who is {word}?")
}
