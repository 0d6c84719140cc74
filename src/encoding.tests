// Writes records as a phone does, for the other tests.
import ./wire { Event, Record }

pub fn encode(records: [Record]) -> List<u8> {
  var stream = List<u8>()
  for record in records {
    body = body_of(record)
    stream.push(u8(body.size))
    stream.extend(body)
  }

  stream
}

fn body_of(record: Record) -> List<u8> {
  match record {
    :declare(id, activity) =>
      concat(["A", id.le_bytes(), flag(activity.is_foreground), activity.name])
    :event(time, event) => {
      (kind, fields) = kind_and_fields(event)
      concat([kind, u64(time).le_bytes(), fields])
    }
    :end => ['E']
  }
}

fn kind_and_fields(event: Event) -> (Text, List<u8>) {
  match event {
    :queue(tag, queue, id, operation, sectors) => {
      is_write = flag(operation is :write)
      ("Q", concat([tag.le_bytes(), [queue], id.le_bytes(), is_write, u32(sectors).le_bytes()]))
    }
    :merge(tag, into, :back) => ("M", words([tag, into]))
    :merge(tag, into, :front) => ("F", words([tag, into]))
    :split(tag, new_tag, kept) => ("X", words([tag, new_tag, u32(kept)]))
    :dispatch(tag) => ("D", words([tag]))
    :complete(tag) => ("C", words([tag]))
    :loss(events) => ("L", words([events]))
    :tick => ("T", [])
    :begin_open(mark, id) => ("B", concat([mark.le_bytes(), id.le_bytes()]))
    :stop_open(mark) => ("S", words([mark]))
  }
}

fn flag(is_set: Bool) -> List<u8> {
  if is_set { [1] } else { [0] }
}

fn words(values: [u32]) -> List<u8> {
  var bytes = List<u8>()
  for value in values { bytes.put_le32(value) }

  bytes
}
